# Notes

## What must always hold
1. The approach lights for opposite directions are never on together, not even while one set fades.
2. A circuit that's tagged stays dead until the electrician takes the tag off, whatever the tower does, and through an inspection or a restart.
3. The runway is called usable exactly when its dark lamps are within the limits of mine that apply at the reported visibility. Neighbors go by position on the ground along each row, and each dark lamp counts once.
4. If I do the repairs that are listed, the runway is usable again, and none of them was needless.
5. Worse visibility never gets dimmer lights, and a circuit ramps one step at a time.
6. I'm warned while the runway is still usable, once one more failed lamp could close it.
7. A direction is never called usable or marginal while a row that it needs is wholly dark, whatever limits were set or saved.
8. Nothing that a caller can send without signing in changes a limit. A report of the visibility only chooses among my limits.
9. The repairs never have me take off a tag where mending regulators and supplies would do instead.
10. Better visibility never closes a direction, whatever limits were set or removed.
11. A direction is unusable exactly when its least visibility is `none`, or the reported visibility is below it.
12. Rules 4, 6, 7 and 9 hold at every visibility.
13. Every row has a limit from 0, and at most five in all. Neither `total` nor `together` is ever smaller at a better visibility than at a worse one.
14. An inspection never changes `09`, `27`, `dark`, the least visibilities, `ROWS` or `REPAIRS`.
15. The tower is never told `off` while a lamp is alight.
16. Nothing that a caller can send without signing in starts or moves an inspection. Only `INSPECT off` ends one, and any caller may send it.
17. Hanging up never cancels a whole line that the server has received, within the limit that README.md gives.
18. Nothing that a caller can send without signing in clears a failure.
19. The tower is never told `usable` while the opposite approach is alight, or while a circuit that it needs, and that isn't cut off, is below the step for the visibility.
20. An inspection of the far approach gets `OK` and stays on, with target 0 until the tower selects that direction or `off`. That holds whichever came first, and even if the selected approach is wholly cut off.

## Other rules
- A new airfield has its lights off, and takes the visibility as 0 until the first report. A report never expires.
- A total that an earlier version saved, and that equals the row's number of lamps, counts as one less everywhere, and `ROWS` and `LIMITS` show it so.
- A first limit counts like one that I set, for `ERR order` and `ERR many`.
- A line with several things wrong gets `ERR args` if its words don't fit the command, and otherwise the error for its first bad word.
- A tag, or a failed regulator or supply, cuts a live circuit at once, even if that closes the runway. When it's cleared, the circuit ramps up from 0.
- A command that's already in effect, such as failing a failed lamp, is answered `OK`.
- In `state`, `unusable` comes before `ramping`.
- Rule 15 is about `state`. `runway=off` only says that no direction is selected.
- A row may be inspected even if both of its circuits are cut off. With no direction selected, `state` is then `inspecting`, though nothing is alight.
- `dark` in the status line counts the whole airfield, with both approaches.
- The repairs change as few lamps as possible, even if that means more work on regulators, supplies or tags. After that they spare tags, even if that means mending more regulators and supplies. They reach the limits and no further, so the direction may be left marginal. Tags are listed last.
- After a restart, each circuit carries on from its saved step.
- A watcher that falls behind skips to the latest status. A caller whose connection stays full of unread lines for a minute is dropped, and since it hasn't hung up, its later lines aren't obeyed. An event never comes in the middle of a listing.
- A quiet connection is kept open, but a line that has begun has to end within 30 seconds. When the server is full, one that has never sent a line may lose its place to a new caller.
- The server won't start if a token has a tab or a line break in it, or spaces around it. One with a comma or a quote has to be set as JSON, as in `{"one, two":"nikos"}`.
- A connection whose first line looks like a web browser's is closed with no reply, even if it's a `SIGNIN` with a token such as `word HTTP/1.1`.
- Commands and names are case-sensitive.
