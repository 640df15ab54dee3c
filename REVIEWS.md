# Reviews

## 2027-01-08, at aca66f2

**No bug found.** I tried these on the built server:
- About 15,000 random changes, with 94 kills and restarts, against a model written for this review. After each change it checked `STATUS`, `ROWS`, `LIMITS`, `CIRCUITS` and both `REPAIRS`, with forecasts.
- Odd text, the edges of numbers and of a line's length, a hang-up in mid-line, HTTP, strangers and 100 wrong tokens.
- Inspections against tags and the opposite approach. Floods of queries and reports, with 400 watchers, didn't slow a ramp.
- Data that's old, cut short, replaced or removed while in use, reached through a link, opened twice, or can't be written.

### For the owner to decide, worst first

1. **A tag can be lost if the data file is cut short after a crash.** Send `SELECT 09`, wait for step 5, get `OK` for `TAG north a`, kill the server, and cut `state.1` to 3,107 bytes, which is the end of the record before the tag. The server starts with no warning, even with `DATA_THERE=1`, and shows `north a step=5 … tagged=no`. A cut inside a record does the same, with one line in the log. After a clean stop, a file that's cut short is refused (exit 4). I don't count it as a bug, since it's how Stet's store starts, and it takes a bad copy or a disk that loses what it had synced. Should the circuits stay dead after a crash until you've checked the tags?
2. **A forgotten inspection stays at full brightness for a landing.** After `INSPECT approach27`, `VISIBILITY 9000` and `SELECT 27`, the tower is told `usable` with that approach at step 5 and the runway at 1, which could dazzle a pilot at night. Its `INSPECT off` gets `ERR denied`. The ticket asks for this. Should the tower be able to end one?
3. **Anyone can reopen a closed runway by reporting a repair.** With `north 7` and `north 8` failed, a stranger's `REPAIR LAMP north 8` turns `unusable` into `usable`. Should `REPAIR` need the sign-in, as `LIMIT` does?
4. **An inspected row may be dark, and light up later by itself.** With `09` selected, the status line ends `inspect=approach27` while that row is at 0, and the tower's `SELECT off` brings it up to 5. This is the open question in NOTES.md. A row with both circuits tagged is also called `inspecting`, and `UNTAG` sends that circuit to 5 with the runway off.
5. **A repeated `UNTAG` takes off a newer tag.** `UNTAG north a`, then `TAG north a` from another connection, then the first line again, leaves no tag. Is README.md's warning enough?
6. **An inspection interrupts `usable`.** On a runway in use at 9,000 m, `INSPECT center` gives the tower `ramping` for two seconds. Could that send a plane around?

You've already settled these, which could also hurt, and they work as README.md says. A wrong or stale `VISIBILITY` keeps the easier limits through a restart. While nothing can be saved, `FAIL SUPPLY a` and `TAG` get `ERR down` and the tower is still told `usable`. 448 quiet callers fill the server. `REPAIRS` can list an `UNTAG` that changing a different lamp would spare. `marginal` warns of lamps only, and each row is judged alone.
