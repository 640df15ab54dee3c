# Notes

## Open questions about the spec
- **Which lamps are neighbors?** Those that follow one another along one row, whichever circuits feed them. Lamps in different rows, such as two that face each other across the runway, aren't.
- **What does a limit cover?** Each row has its own two limits, so the runway's two edges are counted apart. There's no limit on the airfield as a whole.
- **May a limit excuse a whole row?** Yes. It can be from 0 up to the row's number of lamps, so at the top that row may be wholly dark and the runway still usable. Any caller can set it.
- **Who is the tower?** The spec names no sign-in, but a tag would protect nobody if the tower could take it off. So tags need the electrician's token, and every other command is open to any caller.

## What must always hold
1. The approach lights for opposite directions are never on together, not even while one set fades.
2. A circuit that's tagged stays dead until the electrician takes the tag off, whatever the tower does, and through a restart.
3. The runway is called usable exactly when its dark lamps are within my limits. Neighbors go by position on the ground, and each dark lamp counts once.
4. If I do the repairs that are listed, the runway is usable again, and none of them was needless.
5. Worse visibility never gets dimmer lights, and a circuit ramps one step at a time.
6. I'm warned while the runway is still usable, once one more failed lamp could close it.

## Other rules
- A new airfield has its lights off, and takes the visibility as 0 until the first report. A report never expires.
- A tag, or a failed regulator or supply, cuts a live circuit at once, even if that closes the runway. When it's cleared, the circuit ramps up from 0.
- A command that's already in effect, such as failing a failed lamp, is answered `OK`.
- `state` is `ramping` while any circuit is off its target, even if it's only dimming. `unusable` comes before `ramping`.
- `dark` in the status line counts the whole airfield, with both approaches.
- The repairs change as few lamps as possible, even if that means more work on regulators, supplies or tags. They reach the limits and no further, so the direction may be left marginal. Tags are listed last.
- After a restart, each circuit carries on from its saved step. While nothing can be saved, commands get `ERR down` and ramps wait.
- Any of the tokens can take off any tag. With no token set, nobody can hang a tag or take one off.
- A watcher that falls behind skips to the latest status. A caller whose connection stays full of unread lines for a minute is dropped. An event never comes in the middle of a listing.
- A quiet connection is kept open, but a line that has begun has to end within 30 seconds. When the server is full, one that has never sent a line may lose its place to a new caller.
- Commands and names are case-sensitive.
