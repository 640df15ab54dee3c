# Notes

## What must always hold
1. The approach lights for opposite directions are never on together, not even while one set fades.
2. A circuit that's tagged stays dead until the electrician takes the tag off, whatever the tower does, and through an inspection or a restart.
3. Nothing that a caller can send without signing in changes a limit, clears a failure, or starts or moves an inspection. A report of the visibility only chooses among my limits.
4. Worse visibility never gets dimmer lights, and a circuit ramps one step at a time.
5. A direction is unusable exactly when its dark lamps are over a limit of mine that applies at the reported visibility. That's exactly when its least visibility is `none`, or the report is below it. Neighbors go by position on the ground along each row, and each dark lamp counts once.
6. At any visibility, a direction is unusable while a row that it needs is wholly dark, whatever limits were set or saved.
7. Every row has a limit from 0, and at most five in all. Neither `total` nor `together` is ever smaller at a better visibility than at a worse one, so better visibility never closes a direction.
8. At any visibility, I'm warned while the runway is still usable, once one more failed lamp could close it.
9. At any visibility, doing the listed repairs makes the runway usable again, and none of them is needless. They never have me take off a tag where mending regulators and supplies would do instead.
10. The tower's `state` is never `off` while a lamp is alight. It's never `usable` while the opposite approach is alight, or while a circuit that the tower needs, and that isn't cut off, is below the step for the visibility.
11. An inspection never changes `09`, `27`, `dark`, the least visibilities, `ROWS` or `REPAIRS`. Only `INSPECT off` ends one, and any caller may send it.
12. An inspection of the far approach gets `OK` and stays on, with target 0 until the tower selects that direction or `off`. That holds whichever came first, and even if the selected approach is wholly cut off.
13. Hanging up never cancels a whole line that the server has received, within the limit that README.md gives.

## Other rules
- A new airfield has its lights off, and takes the visibility as 0 until the first report.
- After a restart, each circuit carries on from its saved step.
- In an earlier version's data, a row's single limit starts from 0, and no inspection is on. A saved total that equals the row's number of lamps counts as one less, and `ROWS` and `LIMITS` show it so.
- A tag, or a failed regulator or supply, cuts a live circuit at once, even if that closes the runway. When it's cleared, the circuit ramps up from 0.
- A row may be inspected even if both of its circuits are cut off. With no direction selected, `state` is then `inspecting`, though nothing is alight.
- `dark` in the status line counts the whole airfield, with both approaches.
- A first limit counts like one that I set, for `ERR order` and `ERR many`.
- The repairs spare lamps before anything else, and then tags, even if that means more work on other parts. They reach the limits and no further, so the direction may be left marginal.
- Commands and names are case-sensitive.
- A command that's already in effect, such as failing a failed lamp, is answered `OK`.
- A line with several things wrong gets `ERR args` if its words don't fit the command, and otherwise the error for its first bad word.
- A caller whose connection stays full of unread lines for a minute is dropped. It hasn't hung up, so its later lines aren't obeyed.
- A line that has begun has to end within 30 seconds.
- When the server is full, a connection that has never sent a line may lose its place to a new caller. When it's flooded with requests, a new caller may wait many seconds while those already connected are answered.
- The server won't start if a token has a tab or a line break in it, or spaces around it. One with a comma or a quote has to be set as JSON, as in `{"one, two":"nikos"}`.
- A connection whose first line looks like a web browser's is closed with no reply, even if it's a `SIGNIN` with a token such as `word HTTP/1.1`.
