# Reviews

## 2027-01-07, after `add_time`
**No bug found.**

### What was tried
- Read the package, and read the plain model against the tickets for memory, timers and `add_time`.
- Compared 40,000 new random rules with that model in an optimized build, for 120 hits each, with
  steps between. They mixed what the tests mostly try apart: timers, changes of time, deep memories,
  changes of player, edge numbers, over 4,096 variables, far-apart states, and a `max_raised` of 0 or 1.
- From another project, by `stet add`: README.md's first program, 255 players who each keep their own
  time, 151 days of steps (the clock wraps three times), a day-long timer, switch 65,535 and odd names.
- 200,000 timers made due by one hit, on one state and on 200,000 nested ones, and 200,000 conditions
  for one switch. Each gave the right commands in order, in under 0.4 s with compiling.
- Played the demo with tilts, ball saves and a fifth player's start.
- Put slips into a copy of the code, to see which the proofs catch. Every claim was still proved when
  a timer's raised events were dropped, when a timer's reaction didn't run, when a hit's commands were
  dropped before its timers fired, when a transition's action overwrote remembered time, and when
  `is_active` was negated.

### For the owner to decide
README.md or NOTES.md names each of these, so none counts as a bug. Each was run, and could hurt a
player or a table.

1. **Should an entry action's `add_time` apply again when memory brings the state back?** It does. A
   remembered 30,000 ms mode adds 5,000 as it's entered. A player who drains with 27,000 comes back
   with 32,000, and gains again on every ball. If it takes 15,000 away, a player who drains with 7,000
   loses the mode on the hit that brings them back. Only NOTES.md warns of this.
2. **Should a mode that its timer ends by a raised event come back with no end?** A 30,000 ms timer
   raises an event that leaves a remembered mode. After a plain return the timer is spent, and the mode
   is still running 100 minutes later. README.md says to use `move_after`, but nothing refuses this.
3. **Should a chain of firings that would end stop the table?** (This is NOTES.md's open question.) A
   repeating timer counts a bonus down, and a hit hurries it by cutting its time after each firing. A
   bonus of 1,001 units is paid. One of 1,002 faults with `too_many_firings`, and pays nothing.
4. **Should a step have a limit on all its work?** The limits on firings and on raised events multiply.
   Rules that fire 1,000 times in each millisecond, and raise 1,000 events each time, don't fault. A
   step of 100 ms took 5.3 s, so one of 65,535 would take about an hour, though NOTES.md's rule 11 says
   that a step never hangs the table. It takes contrived rules.
5. **Should a step that faults lose its earlier commands?** One timer scores 500 and pulses a coil at
   10 ms, and another divides by zero at 20. Two steps of 10 give the score and the pulse, and one step
   of 20 gives neither. The ticket for timers asked for this.
6. **Should an `add_time` that can never work be refused?** A move into a 30,000 ms mode adds 5,000 to
   that mode's timer in its own action. It's accepted, and the timer reads 30,000, since the action
   runs before the entry. Only NOTES.md warns of this.
7. **Should a `Timer` from other rules be noticed?** If its number is in range, `add_time` changes
   whichever timer has that number here, with no warning.
