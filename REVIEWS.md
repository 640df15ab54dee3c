# Reviews

## 2027-01-08, at aca66f2

**No bug found.** I tried these on the built server:
- About 15,000 random changes, with 94 kills and restarts, against a model written for this review. After each change it checked `STATUS`, `ROWS`, `LIMITS`, `CIRCUITS` and both `REPAIRS`, with forecasts.
- Odd text, the edges of numbers and of a line's length, a hang-up in mid-line, HTTP, strangers and 100 wrong tokens.
- Inspections against tags and the opposite approach. Floods of queries and reports, with 400 watchers, didn't slow a ramp.
- Data that's old, cut short, replaced or removed while in use, reached through a link, opened twice, or can't be written.

### For the owner to decide, worst first

1. **A tag can be lost if the data file is cut short after a crash.** Send `SELECT 09`, wait for step 5, get `OK` for `TAG north a`, kill the server, and cut `state.1` to 3,107 bytes, which is the end of the record before the tag. The server starts with no warning, even with `DATA_THERE=1`, and shows `north a step=5 … tagged=no`. A cut inside a record does the same, with one line in the log. After a clean stop, a file that's cut short is refused (exit 4). I don't count it as a bug, since it's how Stet's store starts, and it takes a bad copy or a disk that loses what it had synced. Should the circuits stay dead after a crash until you've checked the tags?
2. **A forgotten inspection stays at full brightness for a landing.** After `INSPECT approach27`, `VISIBILITY 9000` and `SELECT 27`, the tower is told `usable` with that approach at step 5 and the runway at 1, which could dazzle a pilot at night. Its `INSPECT off` gets `ERR denied`. The ticket asks for this. Should the tower be able to end one?
3. **Anyone can reopen a closed runway by reporting a repair.** With `north 7` and `north 8` failed, a stranger's `REPAIR LAMP north 8` turns `unusable` into `usable`. Should `REPAIR` need the sign-in, as `LIMIT` does?
4. **An inspected row may be dark, and light up later by itself.** With `09` selected, the status line ends `inspect=approach27` while that row is at 0, and the tower's `SELECT off` brings it up to 5. This is the open question in NOTES.md. A row with both circuits tagged is also called `inspecting`, and `UNTAG` sends that circuit to 5 with the runway off.
5. **A repeated `UNTAG` takes off a newer tag.** `UNTAG north a`, then `TAG north a` from another connection, then the first line again, leaves no tag. Is README.md's warning enough?
6. **An inspection interrupts `usable`.** On a runway in use at 9,000 m, `INSPECT center` gives the tower `ramping` for two seconds. Could that send a plane around?

You've already settled these, which could also hurt, and they work as README.md says. A wrong or stale `VISIBILITY` keeps the easier limits through a restart. While nothing can be saved, `FAIL SUPPLY a` and `TAG` get `ERR down` and the tower is still told `usable`. 448 quiet callers fill the server. `REPAIRS` can list an `UNTAG` that changing a different lamp would spare. `marginal` warns of lamps only, and each row is judged alone.

## 2027-01-08, second review, at b60e30f

**No bug found.** I looked where the first review didn't, on the built server:
- **Callers at once.** In 10,000 rounds, six callers sent limits, removals, tags and untags together, and over a quarter were refused. Each round's replies and result fitted some order of its commands. When eight sent the same `TAG` while writes failed on and off, `OK` always meant that the tag was on.
- **Long use.** 267,000 changes with every part failed, every circuit tagged and 35 limits, and then 16,000 watchers that came and went. Memory stayed under 7 MB, and the data didn't keep growing.
- **Restarts while busy.** 120 kills and stops, 39 of them kills while the store was rewriting its file, lost nothing that was confirmed. I also tried a disk that recovers, a pause of 35 s in mid-ramp, a handover to a second server, and saving while the server is full.
- **Going back** to the two earlier versions, and forward again. Each kept the tags or refused to start, as README.md says. So did this version, with a data file missing or a bit flipped.
- **Odd tokens and settings,** half-closed connections, stalled watchers, and the time limits on a real clock.

### For the owner to decide, worst first

The six cases above are still open. These are new:

1. **`REPAIRS` can send you to a live circuit.** After `SELECT 09`, with `north 7` and `north 8` failed, the whole list is `REPAIR LAMP north 8`, while `north b` is at `step=5` and `tagged=no`. README.md says to tag first, but the list doesn't. Should it?
2. **A script that hangs up without reading its replies loses most of its reports.** I sent `FAIL LAMP center 1` to `20` in one write, and closed the connection. `STATUS` then had `dark=2`. A caller that closes only its sending side has every line obeyed. README.md says that a change with no reply may not have been saved. Is that warning enough?
3. **Tightening with a plain `LIMIT` leaves an easier limit in force.** After `LIMIT north 8 2`, `LIMIT north 16 2 FROM 1500` and `VISIBILITY 2000`, with `north 7` and `north 8` failed, `LIMIT north 4 1` gets `OK`, and `SELECT 09` still leads to `state=usable`. Your ticket asked for this, but that line used to set the limit for all weather. Should README.md warn of it?
4. **Visibility that hovers at a band's edge keeps interrupting `usable`.** On a sound runway in use, reports of 800, 799 and 800 each gave the tower `ramping` until the next beat. NOTES.md allows it. As with case 6 above, could that send a plane around?
5. **A flood can keep a new caller waiting.** With every part failed, one caller sent 3,000 lines of `REPAIRS 09 AT 9000` and hung up. Two seconds later, 20 callers each sent the same and stayed. A caller who connected 50 ms after them waited 14 to 19 s for its first reply, in five tries of five. One that was already connected waited under 10 ms, and so did new ones at the other timings that I tried for this flood. I don't count it, since Stet's listener makes new callers wait when it's overloaded. Should README.md tell you and the tower to stay connected?
6. **A token with a space in it can never sign in.** With `ELECTRICIAN_TOKENS='nikos:correct horse battery staple'`, the server starts with no warning about it, and `SIGNIN correct horse battery staple` gets `ERR args`, so nothing can be tagged. I don't count it, since README.md asks for a random token, and the first sign-in shows the trouble. Should the server refuse to start?

Two things about watchers are looser than they read. One that falls behind skips ahead only once its connection is full, so a paused one read 1,000 old `usable` events before `unusable`. And when one caller fails a lamp just as another repairs it, a watcher often hears of neither. Neither left a watcher with the wrong last status.

## 2027-01-08, the owner's decisions

All twelve cases above are settled. The first review's 2, 3 and 6, and the second's 2 and 6, were faults and are fixed. In the second's 4, better visibility no longer interrupts `usable`, but worse visibility does while the lights are too dim. The rest stay as built, and the first review's 4 is now rule 20 in NOTES.md.
