# Notes

## Open questions
None.

## Rules that must always hold
1. An inner state's transition beats its parent's.
2. One event finishes before the next begins.
3. States are left from the inside out and entered from the outside in, each exactly once. None is
   entered on the way only to be left again.
4. A returning player gets back exactly the modes that were remembered, apart from what the move
   itself names, and never another player's.
5. The table is always in a state that makes sense: one child of each active ordinary state is
   active, all the children of an active parallel one are, and nothing else is.
6. A hit takes a few table reads and bit operations, however many rules have nothing to do with it.
   Idle states that listen for the switch or lie inside a state that's left have something to do with
   it, as do player variables when the player changes. A step with nothing due takes a few table reads,
   however many timers are running. Rules pay nothing for timers, or for `add_time`, unless they use
   them.
7. Every coil that the machine has told the host to hold is among the releases.
8. However the host slices the time between two hits, the table gives the same commands in the same
   order and ends up the same, unless it faults.
9. A timer fires only while its state is active, and just when its time is up. One that's left with no
   time fires in that same hit, step or start, unless it's put off or its state is left first.
10. A returning player's timers go on from the time remembered, or start afresh, and never get another
    player's. The entry actions of the move that brings that time back can't change it. A spent timer
    starts afresh if its action releases a coil that its state's entry action holds. A state starts
    afresh if that stay's own timer ended it, by its move or on an event that its firing raised,
    directly or not.
11. No call hangs the table. A call faults if one hit or firing raises more than `max_raised` events, or
    if one millisecond has more firings than the rules have timers plus `max_raised`, even if that chain
    would have ended. A step, unlike a hit or the start, also faults if it needs more than
    `max_step_events` events, counting each timer's turn and each raised event.
12. A change of time affects only the timer that it names, and never the time remembered for a state
    that isn't active.

## Other rules
### Moves
- All of an event's conditions are tested before any of its actions run.
- A move that's dropped for another region's still keeps the hit from the states around it.
- A move to its own source, or to a state around the source, leaves and re-enters just that state. A move
  to a state inside its source doesn't leave the source, unless the source is parallel.
- A state counts as active, and its timers as running, during its own entry and exit actions. So a move's
  action, which runs between those, can't change the timers of the states that it leaves either.

### Memory and players
- Of two nested memories, an outer `:everything` decides for the states that a plain return to it
  would enter, and the inner one for the rest. An outer `:child` leaves all below that child to the
  inner one. A parallel state can't remember just `:child`, and asking for that panics.
- A move gets nothing from a mode's memory if it stays inside that mode, or if it names a state inside a
  mode that remembers just its `:child`.
- `forget` doesn't move an active state, which is remembered again when it's left. It clears the time of
  the states inside a state, and not that state's own.
- `new_game` leaves the table's own variables alone, and `start` resets them too.
- A change of player, `new_game` and `forget` don't touch a timer whose state stays active.
- A move's exit actions see the outgoing player, and its entry actions the incoming one. Later actions in
  other regions see the incoming one too.

### Timers
- A timer's move is like any other for memory and for changes of player. Each firing is an event of its
  own that no other state can take, so it's never dropped for another region's, and its condition sees
  what earlier firings did.
- A step includes its last millisecond, and a timer that starts during a step may fire in it.
- Of timers that are due together, regions' go in the order they were declared, and one state's in the
  order they were added. One that's stopped, restarted or given more time meanwhile doesn't fire then.
- A timer is already spent, or has already started over, when its own action runs. So its firing can't
  give more time to a timer that fires once, and changes the next round of one that repeats.
- A timer's action can only name timers that were added before it. To change itself or a later one, it
  has to raise an event.
- `add_time` accepts any number, and does nothing to a timer that's spent or whose state isn't active.
  `time_left` is 0 for those. Each change is held between 0 and a day by itself, so taking away more than
  is left and then adding 5,000 leaves 5,000.
- There's no limit on how long a machine runs.

### Remembered time
- A state that memory brings back gets its time back even if it's the first child, or a region.
- A state times out only in the stay in which its timer fired, and only until that firing and its raised
  events have finished. The states inside and around it keep their time. An event counts as the firing's
  even if an exit or entry action of its move raised it, but not if it came from another timer that the
  firing left with no time.
- For the coil in rule 10, any `hold` in the entry action and any `release` in the timer's own action
  count, whatever follows them. The timer then runs its whole action, if its condition holds.
- When an entry action's `add_time` does nothing, the rest of that action still runs. A later region's move
  on the same hit can change that timer, since remembered time is only safe from the move that brings it
  back.

### Faults and limits
- A step that faults gives none of its commands, even those of timers that fired earlier in it.
- Each step has its own count of events, and a timer's turn counts even if its condition fails. So a long
  step can fault where the same time in short ones wouldn't. With a limit of 0, a step faults if any timer
  is due in it.
- If the same event would pass both a step's limit and another, the fault is `too_many_raised` or
  `too_many_firings`, and not `too_many_events`. Only rules with an `add_time` can have too many firings.
- The releases come lowest number first, whether or not each coil is held. Asking for them can't fail and
  changes nothing, and they're the same before the start, during play and after a fault.
- A timer's length that's out of range, and a change of player that could leave a mode active, are refused
  with a `BadRule`.
- A state, a variable or a timer from other rules is the caller's mistake. It panics if it's out of range,
  and otherwise isn't noticed.

### Commands and sizes
- The machine keeps no scores and no lamp states. It reports each command, even a repeated one.
- Switches, lamps and coils are numbered up to 65,535.
- A step keeps all of its commands in memory until it ends.
- Tables don't have thousands of modes, so it's fine that some things slow down among that many. `forget`
  and `new_game` take time for all that they clear, and starting or stopping a timer slows a little among
  thousands. Compiling grows with the square of the rules' size if many moves each cross most of them.
