# Notes

## Open questions
None.

## Rules that must always hold
1. An inner state's transition beats its parent's.
2. One event finishes before the next begins.
3. States are left from the inside out and entered from the outside in, each exactly once. None is
   entered on the way only to be left again.
4. A returning player gets back exactly the modes that were remembered, apart from what the move
   itself names, and never another player's.
5. The table is always in a state that makes sense: one child of each active ordinary state is
   active, all the children of an active parallel one are, and nothing else is.
6. A hit takes a few table reads and bit operations, however many rules have nothing to do with it.
   Idle states that listen for the switch or lie inside a state that's left have something to do with
   it, as do player variables when the player changes. A step with nothing due takes a few table reads,
   however many timers are running. Rules pay nothing for timers, or for `add_time`, unless they use
   them.
7. Every coil that the machine has told the host to hold is among the releases.
8. However the host slices the time between two hits, the table gives the same commands in the same
   order and ends up the same, unless it faults.
9. A timer fires only while its state is active, and just when its time is up. One that's left with no
   time fires in that same hit, step or start, unless it's put off or its state is left first.
10. A returning player's timers go on from the time remembered, or start afresh, and never get another
    player's. The entry actions of the move that brings that time back can't change it. A spent timer
    starts afresh if its action releases a coil that its state's entry action holds. A state starts
    afresh if that stay's own timer ended it, by its move or on an event that its firing raised,
    directly or not.
11. No call hangs the table. A call faults if one hit or firing raises more than `max_raised` events, or
    if one millisecond has more firings than the rules have timers plus `max_raised`, even if that chain
    would have ended. A step, unlike a hit or the start, also faults if it needs more than
    `max_step_events` events, counting each timer's turn and each raised event.
12. A change of time affects only the timer that it names, and never the time remembered for a state
    that isn't active.

## Other rules
- All of an event's conditions are tested before any of its actions run. A condition has no short
  cut, so `both` and `either` work out both sides, and a division by zero in either is a fault.
- Of two moves on one hit that would leave the same state, the first declared region's wins, and the
  other is dropped.
- A move that's dropped for another region's still keeps the hit from the states around it.
- A move to its own source, or to a state around the source, leaves and re-enters just that state.
- A move to a state inside its source doesn't leave the source, unless the source is parallel.
- A move from one region to another leaves and re-enters the parallel state that holds both.
- A state counts as active during its own entry and exit actions.
- A move's exit actions see the outgoing player, and its entry actions the incoming one.
- The rest of a hit that changes the player is the incoming player's. That includes later actions in
  other regions, and all raised events, even those that the outgoing player's exit actions raised.
- Rules that could change the player while a mode that remembers is still active are refused when
  they're built.
- Of two nested memories, an outer `:everything` decides for the states that a plain return to it
  would enter, and the inner one for the rest. An outer `:child` leaves all below that child to the
  inner one. A parallel state can't remember just `:child`, and asking for that panics.
- A move that names a state inside a mode that remembers just its `:child` gets nothing from that
  memory.
- `forget` doesn't move an active state, which is remembered again when it's left.
- `new_game` leaves the table's own variables alone, and `start` resets them too.
- A fault stops the machine and its timers. It gives none of that hit's or step's commands, even
  those of timers that fired earlier in the step, and says why. The host then sends the releases.
- A timer of less than 1 ms or more than 86,400,000 is refused with a `BadRule`, as other flaws are.
- A timer's move is like any other for memory and for changes of player. Since each firing is an
  event of its own, it's never dropped for another region's, and its condition sees what earlier
  firings did.
- When a timer ends its state, only that state starts afresh. The states inside and around it keep their time.
  An event counts as the firing's even if an exit or entry action of its move raised it, but not if it
  came from another timer that the firing left with no time.
- A state that memory brings back gets its time back even if it's the first child, or a region.
- `forget` clears the time of the states inside a state, and not that state's own.
- For the coil in rule 10, any `hold` in the entry action and any `release` in the timer's own action
  count, whatever follows them. The timer's condition still has to hold when its turn comes.
- A timer is already spent, or has already started over, when its own action runs. So its firing can't
  give more time to a timer that fires once, and changes the next round of one that repeats.
- A move's action runs between its exits and its entries, so it can't change the timers of the states
  that the move leaves or enters.
- Remembered time is only safe from the move that brings it back. On the same hit, a later region's move
  can change that timer.
- A timer that's left with no time, and whose state is left before its turn, doesn't fire. If memory
  brings it back, it has 1 ms.
- Each change is held between 0 and 86,400,000 by itself. So taking away more than is left and then
  adding 5,000 leaves 5,000.
- There's no limit on how long a machine runs.
- If the same event would pass both a step's limit and another, the fault is `too_many_raised` or
  `too_many_firings`, and not `too_many_events`. With a limit of 0, a step faults if any timer is due
  in it.
- The releases are one for each coil that a `hold` anywhere in the rules names, whether or not it's
  held, lowest number first. Asking for them can't fail and changes nothing, and they're the same
  before the start, during play and after a fault.
- The machine keeps no scores and no lamp states. It reports each command, even a repeated one, and
  the last command for a lamp that two states share is the one that shows.
- Switches, lamps and coils are numbered up to 65,535, and there can be up to 255 players.
- Tables don't have thousands of modes, so it's fine that hits and compiling slow down among that
  many. So does starting or stopping a timer, a little, among thousands of timers. README.md has the
  figures.
- A state, a variable or a timer from other rules is the caller's mistake.
