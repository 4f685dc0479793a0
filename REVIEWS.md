# Reviews

## 2027-01-07, after `add_time`
**No bug found.**

### What was tried
- Read the package, and read the plain model against the tickets for memory, timers and `add_time`.
- Compared 40,000 new random rules with that model in an optimized build, for 120 hits each, with
  steps between. They mixed what the tests mostly try apart: timers, changes of time, deep memories,
  changes of player, edge numbers, over 4,096 variables, far-apart states, and a `max_raised` of 0 or 1.
- From another project, by `stet add`: README.md's first program, 255 players who each keep their own
  time, 151 days of steps (the clock wraps three times), a day-long timer, switch 65,535 and odd names.
- 200,000 timers made due by one hit, on one state and on 200,000 nested ones, and 200,000 conditions
  for one switch. Each gave the right commands in order, in under 0.4 s with compiling.
- Played the demo with tilts, ball saves and a fifth player's start.
- Put slips into a copy of the code, to see which the proofs catch. Every claim was still proved when
  a timer's raised events were dropped, when a timer's reaction didn't run, when a hit's commands were
  dropped before its timers fired, when a transition's action overwrote remembered time, and when
  `is_active` was negated.

### For the owner to decide
README.md or NOTES.md names each of these, so none counts as a bug. Each was run, and could hurt a
player or a table.

1. **Should an entry action's `add_time` apply again when memory brings the state back?** It does. A
   remembered 30,000 ms mode adds 5,000 as it's entered. A player who drains with 27,000 comes back
   with 32,000, and gains again on every ball. If it takes 15,000 away, a player who drains with 7,000
   loses the mode on the hit that brings them back. Only NOTES.md warns of this.
2. **Should a mode that its timer ends by a raised event come back with no end?** A 30,000 ms timer
   raises an event that leaves a remembered mode. After a plain return the timer is spent, and the mode
   is still running 100 minutes later. README.md says to use `move_after`, but nothing refuses this.
3. **Should a chain of firings that would end stop the table?** (This is NOTES.md's open question.) A
   repeating timer counts a bonus down, and a hit hurries it by cutting its time after each firing. A
   bonus of 1,001 units is paid. One of 1,002 faults with `too_many_firings`, and pays nothing.
4. **Should a step have a limit on all its work?** The limits on firings and on raised events multiply.
   Rules that fire 1,000 times in each millisecond, and raise 1,000 events each time, don't fault. A
   step of 100 ms took 5.3 s, so one of 65,535 would take about an hour, though NOTES.md's rule 11 says
   that a step never hangs the table. It takes contrived rules.
5. **Should a step that faults lose its earlier commands?** One timer scores 500 and pulses a coil at
   10 ms, and another divides by zero at 20. Two steps of 10 give the score and the pulse, and one step
   of 20 gives neither. The ticket for timers asked for this.
6. **Should an `add_time` that can never work be refused?** A move into a 30,000 ms mode adds 5,000 to
   that mode's timer in its own action. It's accepted, and the timer reads 30,000, since the action
   runs before the entry. Only NOTES.md warns of this.
7. **Should a `Timer` from other rules be noticed?** If its number is in range, `add_time` changes
   whichever timer has that number here, with no warning.

## 2027-01-07, a second look
**No bug found.**

### What was tried
- Read the package again, against the earlier tickets too, and looked where the first review didn't.
- A million sets of random bytecode, from another project, against a checker and an interpreter written
  for this review. Nearly half were malformed, and just those were refused. The rest gave the same
  commands, variables, faults and releases, before and after a restart. They had edge numbers, remainders
  by 0 to 257, long actions and far registers, in entries, exits, moves, timers and conditions.
- Against the plain model: 40 rules of 1,100 or 2,200 states with 300 timers and no idle padding, and
  2,000 smaller ones. Machines were copied in mid-game, with both played on, and restarted at random.
- As JavaScript, 50,000 of those sets of bytecode and the cases below gave the same answers. A host
  builds for 64-bit ARM, but couldn't be run here.
- Compiled twelve odd shapes of rules, with up to 16,000 of each part. Ten took under 25 ms. The two that
  grow with the square took 2 to 3 s, and no table has them: 16,000 nested states that each leave them
  all, and 16,000 moves into a state with 16,000 lamps.
- Ran the benchmarks. They're near README.md's figures, except that the row that misses the cache took
  620 ns here, and not 270.

### For the owner to decide
These go on from the seven above. Each follows from README.md or NOTES.md, so none counts as a bug. Each
was run, and only the last gives any warning.

8. **Should memory bring back a `hold` without the timer that releases it?** A remembered child holds a
   magnet as it's entered, and releases it by a 2,000 ms timer and as it's left. A player drains after
   3,000 ms. On their return the entry action gives `hold(5)` again, but the timer is spent, so 100
   minutes of steps gave no release. **That can burn a coil,** and README.md doesn't point it out.
9. **Should a timer that fires once be able to fire forever?** A parallel `ball` pulses the trough as
   it's entered, and has `move_after(ball, 10_000, spent)` to end its saver. That move enters `ball` again
   and restarts the timer, so a step of 60,000 kicked out six balls. If `ball` isn't parallel, it's none.
10. **Should a move from one region to another start the whole ball again?** With such a `ball`, a shot in
    one region that moves to another's `lit` kicked out a second ball, and armed a spent saver again.
11. **Should a drain be dropped for a small move in an earlier region?** The first region puts out a combo
    on the drain, and the second ends the ball on it. Only the combo moved, so the flippers stayed held
    with no ball in play. README.md warns of this just for a tilt.
12. **Should a remembered mode's own timer be remembered?** `rush` remembers everything, is a region of the
    ball, and has the 30,000 ms timer itself. A player who drains after 8,000 comes back with 30,000. The
    ticket's "remembered 30-second mode" only comes back with 22,000 if the timer is on a state inside it.
13. **Should a mode that timed out come back with the timers inside it spent?** `rush` remembers
    everything and ends by its own timer, and its child pulses a coil after 5,000 ms. The player's second
    rush had its full 30,000 ms, but no pulse.
14. **Should a mode whose timer's condition failed run on with no end?** A `move_after` that's meant to
    wait while the game is paused is spent if its time is up during the pause. The mode was still running
    100 minutes later, and across drains. It takes `repeats: true` to try again.
15. **Should one player's points go to the next?** Player 0's exit action raises an event that scores a
    bonus, and it was player 1's bonus, paid to player 1. And 50,000 that player 0 earned, paid by a
    2,000 ms timer in a region that the drain doesn't leave, went to player 1.
16. **Should a lamp go out while a state that lights it is active?** Two regions `light` lamp 7. Leaving
    one's state turned it off, with the other's still active.
17. **Should a condition be able to guard a division?** `both` of `n` and `100 / n` faults when `n` is 0,
    and stops the table.
