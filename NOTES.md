# Notes

## Open questions
SPEC.md is a short brief, so these were decided without the owner.

1. **Two side-by-side states both want to move on one hit, and one move would leave the other's
   state. Which wins?** The state that was declared first, and the other move is dropped. So put a
   drain or a tilt on a switch of its own, or in the first region.
2. **What if the player changes while a mode that remembers is still active?** It would be saved for
   the wrong player, so such rules are refused when they're built.
3. **What if the rules overflow a number, or raise events without end?** The machine stops, gives
   none of that hit's commands and says why. The host has to release any coil that's held.

## Rules that must always hold
1. An inner state's transition beats its parent's.
2. One event finishes before the next begins.
3. States are left from the inside out and entered from the outside in, each exactly once.
4. A returning player gets back exactly the modes that were remembered, and never another player's.
5. The table is always in a state that makes sense: one child of each active ordinary state is
   active, all the children of an active parallel one are, and nothing else is.
6. A hit takes a few table reads and bit operations, however many rules have nothing to do with it,
   and it never hangs the table.
