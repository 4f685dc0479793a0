# Notes

## Open questions
SPEC.md is a short brief, so these were decided without the owner.

1. **Two side-by-side states both want to move on one hit, and one move would leave the other's
   state. Which wins?** The one in the region that was declared first, and the other move is
   dropped. So a move that must never be lost, such as a tilt, belongs in the first region, or on a
   switch that nothing else listens for.
2. **What if the player changes while a mode that remembers is still active?** It would be saved for
   the wrong player, so such rules are refused when they're built.
3. **What if the rules overflow a number, or raise events without end?** The machine stops, gives
   none of that hit's commands and says why. The host has to release any coil that's held.
4. **Does rule 6 cover idle states that listen for the switch, or that lie inside a state that's
   left?** It's taken not to, since they have something to do with the hit. They do add time, as do
   player variables when the player changes, though it only shows in the thousands. README.md has
   the figures. Removing that cost would take another design, with more work in every move.
6. **Whose is the rest of a hit that changes the player?** The incoming player's. That includes later
   actions in other regions, and all raised events, even those that the outgoing player's exit
   actions raised. So a bonus that's scored there goes to the wrong player. The change could wait
   for the end of the hit instead, but the move's entries need the incoming player's memory.
7. **How large do rules have to be?** Compiling grows with the moves times the states that each one
   crosses, which only shows among thousands of modes. README.md has the figures. Working out long
   paths as they're taken would avoid that, but SPEC.md asks for precomputed ones.

## Rules that must always hold
1. An inner state's transition beats its parent's.
2. One event finishes before the next begins.
3. States are left from the inside out and entered from the outside in, each exactly once. None is
   entered on the way only to be left again.
4. A returning player gets back exactly the modes that were remembered, apart from what the move
   itself names, and never another player's.
5. The table is always in a state that makes sense: one child of each active ordinary state is
   active, all the children of an active parallel one are, and nothing else is.
6. A hit takes a few table reads and bit operations, however many rules have nothing to do with it,
   and it never hangs the table.

## Other rules
- All of an event's conditions are tested before any of its actions run. A condition has no short
  cut, so `both` and `either` work out both sides, and a division by zero in either is a fault.
- A move that's dropped for another region's still keeps the hit from the states around it.
- A move to its own source, or to a state around the source, leaves and re-enters just that state.
- A move to a state inside its source doesn't leave the source, unless the source is parallel.
- A move from one region to another leaves and re-enters the parallel state that holds both.
- A state counts as active during its own entry and exit actions.
- A move's exit actions see the outgoing player, and its entry actions the incoming one.
- Of two nested memories, an outer `:everything` decides for the states that a plain return to it
  would enter, and the inner one for the rest. An outer `:child` leaves all below that child to the
  inner one. A parallel state can't remember just `:child`, and asking for that panics.
- A move that names a state inside a mode that remembers just its `:child` gets nothing from that
  memory.
- `forget` doesn't move an active state, which is remembered again when it's left.
- `new_game` leaves the table's own variables alone, and `start` resets them too.
- The machine keeps no scores and no lamp states. It reports each command, even a repeated one, and
  the last command for a lamp that two states share is the one that shows.
- Switches, lamps and coils are numbered up to 65,535, and there can be up to 255 players.
