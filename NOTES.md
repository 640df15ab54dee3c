# Notes

## Open questions about the spec
- **Which lamps are neighbors?** Those that follow one another along one row, whichever circuits feed them. Lamps in different rows, such as two that face each other across the runway, aren't.
- **What does a limit cover?** Each row has its own two limits, so the runway's two edges are counted apart. There's no limit on the airfield as a whole.
- **Who is the tower?** The spec names no sign-in, but a tag would protect nobody if the tower could take it off. So tags need the electrician's token, and every other command is open to any caller.

## What must always hold
1. The approach lights for opposite directions are never on together, not even while one set fades.
2. A circuit that's tagged stays dead until the electrician takes the tag off, whatever the tower does, and through a restart.
3. The runway is called usable exactly when its dark lamps are within my limits. Neighbors go by position on the ground, and each dark lamp counts once.
4. If I do the repairs that are listed, the runway is usable again, and none of them was needless.
5. Worse visibility never gets dimmer lights, and a circuit ramps one step at a time.
6. I'm warned while the runway is still usable, once one more failed lamp could close it.
