# statechart
Nested and parallel state machines for the rules of a pinball table. You build states by calls, and
write conditions and actions in a small bytecode. The package compiles those to flat tables, and
turns each switch hit or step of time into lamp, coil and score commands. It does no input or output
of its own, and reads no clock.

Add it to a Stet project with `stet add PATH pinball/statechart`. This is a whole program:

```stet
import pinball/statechart { Coil, Event, Lamp, Machine, Rules }

const target = Event(12)  // These are your table's own numbers.
const drain = Event(40)

fn main() {
  var rules = Rules()
  ball = rules.parallel(rules.top(), "ball")
  rules.on_entry(ball, [:pulse(Coil(1), 30)])

  // Each player's progress toward the jackpot is remembered.
  jackpot = rules.state(ball, "jackpot", remembers: :child)
  dark = rules.state(jackpot, "dark")
  lit = rules.state(jackpot, "lit")
  rules.light(lit, Lamp(7), :flashing)
  rules.move(dark, target, lit, [:push(500), :score])
  rules.move(lit, target, dark, [:push(50_000), :score])

  // A drain ends the ball, and starts the other player's.
  rules.move(ball, drain, ball, [:push(1), :player, :subtract, :set_player])

  var machine = Machine(rules)
  Console.print("{machine.start()}")
  for switch in [target, drain, drain, target] { Console.print("{machine.hit(switch)}") }
}
```
```text
[pulse(1, 30)]
[score(0, 500), lamp(7, flashing)]
[lamp(7, off), pulse(1, 30)]
[pulse(1, 30), lamp(7, flashing)]
[lamp(7, off), score(0, 50000)]
```

demo/gold_mine.stet is a full game for four players, with a ball saver, a tilt and a bonus. To play
it, name the switches that are hit:

    stet build demo/main.stet -o tmp/demo
    tmp/demo start lane_a scoop drain drain

## Writing rules
| Call on `Rules` | What it adds |
|-|-|
| `state(parent, name)` | A state with one active child at a time. It starts in its first. |
| `parallel(parent, name)` | A state whose children, or regions, are all active side by side. |
| `on_entry(state, action)`, `on_exit(state, action)` | Bytecode to run when a state is entered or left. |
| `light(state, lamp)` | A lamp that goes on at entry, and off at exit. |
| `move(from, event, to, action, when)` | A transition to a state. The last two are optional. |
| `react(state, event, action, when)` | A transition that leaves no state. `when` is optional. |
| `move_after(from, ms, to, action, when, repeats)` | A timer that makes a move. The last three are optional. |
| `react_after(state, ms, action, when, repeats)` | A timer that leaves no state. The last two are optional. |
| `variable(initial)`, `player_variable(initial)` | A number for the table, or one for each player. |

**A hit** goes to the innermost active states first. Each takes its first transition whose `when`
holds, and a state only gets the hit if nothing inside it took it. Then the reactions run, and then
each move: its exits, its action and its entries. Regions always go in the order they were declared.
If two moves would leave the same state, the later one is dropped. Raised events come afterward, in
turn.

**A tilt** mustn't be the move that's dropped. Give it a switch that no other state listens for, as
the demo does. If others have to listen too, put the tilt on a region of its own that has no children,
and declare that first in the outermost parallel state. Nothing inside it can then take the hit, and
no earlier region's move can clash with it.

**Memory.** A state with `remembers: :child` goes back to the child that this player left it in. With
`:everything`, it goes back to every state inside it, at any depth. A move that names the mode itself
is a plain return.

A move that enters an `:everything` mode and names a state inside it chooses only the way down to that
state. Everywhere else, each state that a plain return would have entered goes to the same child as it
would have then. That covers the other regions and the inside of the named state, so a drain can go
straight to the ball saver. Any other state starts by its own memory, or else in its first child, so a
multiball that had ended doesn't come back half played. A move from one region to another enters the
mode again, and a move that stays inside the mode doesn't use that mode's memory. To start afresh, put
`forget` in the move's action.

**Players.** A transition that changes the player has to leave every state that remembers. The rest
of that hit is the incoming player's, including every raised event, so score a bonus before then.

**Bytecode** works on a stack of 64-bit integers. A condition leaves one number, and holds if that
isn't 0. In an action, each effect has to leave the stack empty.

| Ops | What they do |
|-|-|
| `push(n)`, `load(variable)`, `active(state)`, `player` | Push a number. Players count from 0. |
| `add`, `subtract`, `multiply`, `divide`, `remainder` | Replace two numbers with one. |
| `equal`, `less`, `at_least`, `both`, `either`, `is_zero` | Replace two, or for the last one, with 1 or 0. |
| `store(variable)`, `score` | Take a number, and store it or give it to the current player. |
| `add_time(timer)` | Takes a number, and adds that many milliseconds to a running timer. |
| `lamp(lamp, light)`, `pulse(coil, ms)`, `hold(coil)`, `release(coil)` | Send that command. |
| `raise(event)` | Queues an event. |
| `forget(state)` | Clears the current player's memory of what's inside a state, and of those states' time. |
| `set_player` | Takes a number, and makes it that player's turn. |
| `new_game` | Clears every player's memory, remembered time and variables, and goes to player 0. |

The last three are only for a transition's or a timer's action.

## Running them
`Machine(rules, options)` compiles the rules, or fails with a `BadRule` that says what's wrong and
where. The options are `players` (4), `max_raised` (1,000 events for one hit, or one firing of a timer)
and `max_step_events` (1,000,000 events in all for one step). Call `start()` once, `hit(event)` for each
switch, and `step(ms)` as time passes. For a display, there are `is_active(state)`, `active_names()`,
`player()`, `value(variable)`, `value_for(player, variable)` and `time_left(timer)`.

If the rules overflow, divide by zero, choose a player who has no place, raise too many events, keep
making timers due or do too much in one step, the call fails with a `Fault`, and the machine stops until
it's started again. **Send `releases()` when that happens,** or a held coil will burn, since no exit
action runs. Here `send` is your own code that drives the table:

```stet
fn on_switch(edit machine: Machine, switch: Event) {
  commands = machine.hit(switch) catch fault {
    for release in machine.releases() { send(release) }
    Log.line("the rules have stopped: {fault}")
    return
  }

  for command in commands { send(command) }
}
```

`releases()` has a `release` for each coil that a `hold` anywhere in the rules names, lowest number
first, whether or not it's held now. It can't fail, and its answer never changes. Send it too before
you start again in the middle of a game.

## Timers
A timer is a move or a reaction that happens after 1 to 86,400,000 ms. Entering its state starts it,
and leaving stops it. It fires once, unless you say `repeats: true`. Its `when` is tested when its
turn comes, and whether or not that holds, it's then spent or starts over. `time_left(timer)` is 0
if it's spent, or its state isn't active.

Here is a 30-second mode that each player comes back to, with an "add time" shot, and its host:

```stet
import pinball/statechart { Event, Lamp, Machine, Rules }

const scoop = Event(12)
const ramp = Event(13)
const drain = Event(40)

// `played` is how much time the machine has been given since it started.
type Host { machine: Machine, played: Duration = 0s }

// Call this every few milliseconds, and before each hit, with the time since the start. Any part of
// a millisecond is kept for the next call, so the timers don't drift.
fn Host.catch_up(edit self, now: Duration) {
  while now - @played >= 1ms {
    ms = u16(min((now - @played).ms(), 65_535))
    @played += Duration.from_ms(ms)
    commands = @machine.step(ms) catch fault {
      for release in @machine.releases() { Console.print("{release}") }
      fail fault
    }

    for command in commands { Console.print("{command}") }
  }
}

fn Host.on_switch(edit self, now: Duration, switch: Event) {
  @catch_up(now)
  commands = @machine.hit(switch) catch fault {
    for release in @machine.releases() { Console.print("{release}") }
    fail fault
  }

  for command in commands { Console.print("{command}") }
}

fn main() {
  var rules = Rules()
  mine = rules.state(rules.top(), "mine", remembers: :child)
  shaft = rules.state(mine, "shaft")
  rush = rules.state(mine, "rush")
  rules.light(rush, Lamp(7))
  rules.move(shaft, scoop, rush)
  rules.move(mine, drain, mine, [:push(1), :player, :subtract, :set_player])

  // The rush scores every 12 seconds, and ends after 30.
  _ = rules.react_after(rush, 12_000, [:push(1000), :score], repeats: true)
  countdown = rules.move_after(rush, 30_000, shaft)

  // The ramp adds 5 seconds.
  rules.react(rush, ramp, [:push(5000), :add_time(countdown)])

  var host = Host { machine: Machine(rules) }
  for command in host.machine.start() { Console.print("{command}") }

  // On a real table, these times are `Clock.monotonic() - began`.
  host.on_switch(2s, scoop)
  host.on_switch(6s, ramp)
  host.on_switch(10s, drain)
  host.on_switch(90s, drain)
  Console.print("player 0 is back, with {host.machine.time_left(countdown)} ms")
  host.catch_up(120s)
}
```
```text
lamp(7, on)
lamp(7, off)
lamp(7, on)
player 0 is back, with 27000 ms
score(0, 1000)
score(0, 1000)
lamp(7, off)
```

**A step** is 0 to 65,535 ms, and how you slice the time between two hits makes no difference. Hits
take no time. Timers fire in the order that they fall due, up to and including the step's last
millisecond, and one that starts during a step may fire in it. Of those that are due together, inner
states' go first, regions go in the order they were declared, and one state's go in the order they
were added. One that's been stopped or restarted meanwhile doesn't fire then. Each firing is an event
that no other state can take, and it and the events that it raises finish before the next. A step
faults as a hit does, and then gives none of its commands.

**A step may handle `max_step_events` events in all.** Each timer's turn counts as one, whether or not
its condition holds, and so does each raised event as it's handled. A step that needs one more faults
with `too_many_events`. Each step has its own count, so a long step can fault where the same time in
short ones wouldn't. **Hits and the start have no such count,** even for the timers that they fire.

**Adding time.** `add_time` changes a timer's time left, and a negative number takes time away. It
accepts any number, and the time left stays from 0 to 86,400,000. It does nothing if the timer is spent
or its state isn't active, and a state's timers are running during its own entry and exit actions. The
timer's length doesn't change, so it starts over or afresh as usual, but memory keeps the changed time.
An entry action can't change remembered time, as explained below.

A timer that's left with no time is due. It fires in that same hit, step or start, in the usual order,
once the current event and those that it raises have finished. Adding time before then puts it off.
A timer's action can only name timers that were added before it. To change itself or a later one, have
it raise an event whose reaction does that.

Timers that kept making each other due would hang the table. So a call faults with `too_many_firings`
if it has more firings in one millisecond than the rules have timers, plus `max_raised`. A chain that long
faults even if it would have ended.

**Remembered time.** A state that memory brings back goes on with the time that this player had left
on each of its timers. Spent ones stay spent, unless they release a coil as below, and one that was due
but hadn't fired has 1 ms. Memory brings back a mode's remembered child and, when a move enters an
`:everything` mode, each state inside it that a plain return would have entered. All others start afresh,
and so do:

- The state that a move names, and those on the way down to it.
- A state that timed out. That's one that was last left by its own timer's move, or on an event that
  its own timer's firing raised, directly or through other raised events. All its timers start afresh,
  and no other state's. It covers only the stay in which the timer fired, and only until that firing
  and its raised events have finished. **A timer that's only a warning counts too,** if its event leaves
  the state.
- The states inside one that this player has had forgotten, and all states after `new_game` or `start`.

**A coil that's held again is let go again.** When memory brings a state back, a spent timer of that
state starts afresh if its action releases a coil that the same state's entry action holds. It then
fires as usual, with its whole action. **A release by another state's timer, or by a raised event, isn't
covered,** so put the `release` in a timer of the state that holds the coil.

**A player comes back with the time that they had.** An entry action's `add_time` does nothing to a timer
that the same move has brought back with remembered time, whichever state's entry action it is. The rest
of the action runs. It still changes a timer that starts afresh, for any of the reasons above, or whose
state stayed active. **A change made on an event that the entry action raises still applies each time,**
and so does an exit action's.

A change of player, `new_game` and `forget` don't touch a timer whose state stays active.

## Speed
The active states are a set of bits. A hit tests them against its switch's listeners 1,024 at a time,
with vector instructions. Most conditions are then two comparisons and a table, and most actions are
one block of up to six commands and three multiply-adds, so neither takes a branch that the processor
could guess wrongly. A move follows exit masks and an entry list that were worked out beforehand, and
a short one is a single flip of bits. Only the inside of a remembered mode is looked up as it's
entered.

Some rules take a slower path, with the same answers: a condition that has arithmetic or more than
two comparisons, an action that divides, compares or changes a timer, and code that uses a variable or
a constant past the first 4,000 or so.

bench/games.stet plays whole four-player games under deep rules, with 1,000 states and 3,000
transitions, and reads every command. On one core of a shared server, a hit takes about 140 ns, of
which about 40 ns is the caller's own reading of its four commands. The rules compile in under 5 ms,
and the whole program peaks at 1.2 MB.

    stet build bench/games.stet -o tmp/games
    tmp/games

These are bench/main.stet's times for random hits on other rules, on the same server:

| Rules | A hit |
|-|-|
| A switch that no active state wants | 9 ns |
| Gold Mine | 65 ns |
| 900 states, with a move and three commands for each hit | 55 ns |
| 90,000 states, with the same, and 8 switches in use | 45 ns |
| 90,000 states, with 10,000 switches in use, which misses the cache | 270 ns |

### What a hit's time depends on
States, transitions and variables that a hit doesn't touch cost nothing, apart from room in the
cache. But it takes longer with each of these, some of which may be idle:

- The active states that listen for it, the conditions and actions that run, the states that it
  leaves and enters, and the events that it raises.
- Each run of 1,024 states in which any state listens for the switch, **even if none is active**.
- Every 64 states inside a move's source, or in the other regions that it leaves, **active or not**.
- For `set_player`, every player variable. For `forget`, every state and timer inside that state. For
  `new_game`, every state, timer and player variable, for each player who has a place.
- The timers of the states that it leaves and enters. Each takes up to one more comparison for every
  doubling of the rules' timers, **running or not**, and such a move is never a single flip of bits.
  An `add_time` costs about what starting one timer does.
- The timers that it leaves with no time, and all that their firings do.

bench/idle.stet measures that. Each mode here has nine states:

| A hit | 40 modes | 10,000 modes |
|-|-|-|
| A short move in one mode, with the rest active beside it | 47 ns | 48 ns |
| A switch that they all listen for, with one active | 41 ns | 320 ns |
| A drain that leaves the state around them all, with one active | 100 ns | 1,200 ns |
| That drain, with 2,000 player variables | 3,500 ns | |

### What a step's time depends on
The running timers are in a tree that has the next one due at its root, so a step with nothing due
reads just that. Here each mode has a timer running:

| A call | 40 modes | 10,000 modes |
|-|-|-|
| A step with nothing due | 2 ns | 2 ns |
| A step that fires one timer | 35 ns | 65 ns |
| A hit that restarts two | 90 ns | 140 ns |
| A hit that changes one twice | 80 ns | 115 ns |

A step keeps all of its commands until it ends. One of 65,535 ms takes 3 ms with one timer that scores
every millisecond. With a thousand, it meets the usual limit on a step's events after about 90 ms and
12 MB, and with that limit lifted it takes 6 s and 640 MB. Rules with no timers make their moves by a
copy of the code that never looks for any, and a hit looks for timers that are due only if the rules have
an `add_time`.

### What compiling depends on
Paths are worked out beforehand, so each move costs time and memory for all the states that it can
leave or enter. **Many moves that each cross most of the rules make that grow with the square of
their size.** Here the modes are side by side, and each has nine states:

| Rules | 1,000 modes | 10,000 modes |
|-|-|-|
| Each mode has a move that leaves them all | 5 ms | 0.2 s and 170 MB |
| Each has one that also changes the player | 15 ms | 2 s and 170 MB |
| Each has a move to a state inside it, from outside them all | 20 ms | 2 s and 870 MB |

## What's proved, and what isn't
The proofs hold for every machine that `Machine(rules)` returns, through any hits and steps.
proved.stet has the claims on `start`, `hit`, `step` and `releases`, and `stet prove --list-claims`
lists them all.

**These are only tested, and limit every rule below:**
- **Compiling.** The proofs are about the compiled tables. Nothing proves that those have the states,
  switches, targets, conditions, actions and timers that you wrote, in your order.
- **What an action does:** that it carries out each op with the number that you gave it, and that its
  commands all reach you, in order. So nothing proves that a lamp, a coil or a score is right.
- **The calls for a display,** such as `is_active` and `time_left`.
- **That a call faults just when its rules should,** apart from the arithmetic below.

The first four rules hold for any call, and the rest are about calls that don't fault.

| Proved | Only tested |
|-|-|
| **`start`, `hit` and `step` always end, and never panic,** unless memory runs out. Rules that would go on forever are stopped by a fault. | How long a call takes, and just where the limits on raised events and firings fall. |
| **A step handles no more events than `max_step_events`,** counting timers' turns and raised events. | That it isn't stopped any sooner, that it then faults with `too_many_events`, and that hits and the start have no such limit. |
| **Faults.** A fault stops the machine, with no state active and no timer running. A hit or a step fails with `not_running` just if the machine is stopped, and then changes nothing. | |
| **Releases.** Every coil that you're told to hold is among the `releases()`. They're just the coils that the compiled actions can hold, once each and lowest first. They never change, even after a fault, and asking for them never panics. | |
| **The active states make sense** after every event. The top is active, with one child of each active ordinary state, all the children of an active parallel one, and nothing else. | |
| **An inner state beats its parent.** Only active states take an event, and never both a state and one inside it. An active state that listens is only passed over if one inside it took the event. Each chosen reaction is run, and so is each chosen move if none clash. | That a state takes its first transition that holds, and which moves are made when some clash. |
| **One event at a time.** A hit goes first, and then each event that it raises, once and in order. None begins halfway through a move. A hit or a start has no event or command left from an earlier call. | That the events which a timer raises are handled at all, and finish before the next timer fires. That a step has no command left from an earlier call. |
| **Exits and entries.** A state is left only after all that's inside it, and entered only after its parent. Its exit or entry action runs once as that happens. A move leaves all that's active in its part of the tree and changes no state outside, and one event's moves leave or enter no state twice. | That a move's action comes between its exits and its entries, and that nothing else runs a state's actions. Also this whole rule for most short moves, from a state with no children or timers. They take a short cut, which is only proved to end in the right states. |
| **Memory.** Leaving states records them for the current player alone. A move chooses only the way down to its target, and elsewhere enters the recorded child where memory applies, or else the first. Changing player keeps everyone's memory and variables. The clearing for `new_game` resets every player's, and `start` resets those and the table's variables. | The whole round trip, from leaving a mode to getting it back, since its parts are proved separately. What `forget` clears, that a short move has nothing to record, and the refusal to change player inside a mode. |
| **Timers.** A timer runs only while its state is active. Entering a state starts just its own timers, and those that start afresh do so before its entry action. Leaving stops just those, after its exit action. A step takes exactly its time off every running timer, and a hit or a start takes none. A timer gets its turn just when its time is up, inner states' first, and no call leaves one due. | What a timer does in its turn: that it tests its condition, makes its move or runs its action, and starts over if it repeats. That nothing else touches a timer, and that slicing the time makes no difference. |
| **Changes of time.** A change adds its number to one running timer, held between 0 and 86,400,000, and touches no other timer and no remembered time. It does nothing to one that isn't running. No action starts or stops a timer, or changes one that no `add_time` names. Timers that a hit makes due wait for its raised events. Rules with no `add_time` never reach the limit on firings. | That running an `add_time` makes that change. |
| **Remembered time.** Leaving a state records its timers for the current player alone: the time left, that it's spent, or 1 ms if due. One that's found to have timed out has its records cleared instead. A state that memory brings back ends the move with just the time in this player's record, whatever the entry actions do. Any other starts afresh, as do a move's target and those on the way to it. Changing player keeps everyone's records, and entry and exit actions can't touch them. `start` and the clearing for `new_game` reset them all. | The whole round trip, and that nothing else changes a record meanwhile. What `forget` clears, finding that a state has timed out, and how much is recorded for a timer that an `add_time` names. |
| **Coils that are held again.** After a move, every timer of the states that it entered is running, unless it's remembered as spent. Even then it starts afresh if it was found to release a coil that its state's entry action holds. | Finding those timers, which is part of compiling. |
| **Arithmetic.** Each operator gives the exact answer, or faults just when there's none that fits. The quick forms of a condition and of a multiply-add give the same answers and faults as the plain ones. | Joining the quick forms into a whole action, and that nothing overwrites the constants 0 and 1 that they rely on. |

**Checked when a machine is made:** Bytecode, changes of player and timers' lengths, which fail with
a `BadRule`. The proofs also rest on checks of the compiled tables (tree.stet and checks.stet). Those
panic if the compiler has slipped, and that valid rules always pass them is only tested.

A `State`, a `Variable` or a `Timer` from other rules is a caller's mistake, which panics if it's
out of range and otherwise isn't noticed.

**How the rest is tested:**
- Random rules, and whole games of the benchmark's, are compared command by command with a plain
  model that walks the tree (tests/support/model.tests). Some are deep, some have thousands of variables,
  some are spread over thousands of states, and some have timers, which the model counts down a
  millisecond at a time, and actions that change them.
- Other tests don't use the model's answers. They watch the order of exits and entries, that each
  raised event finishes before the next, and what a returning player gets back. tests/random/plain_returns.tests
  compares each move that names a state with plain returns, in random trees, and tests/random/slicing.tests
  compares whole steps with sliced ones. tests/random/harms.tests checks, under random rules, that no magnet
  outlasts its timer, that no timed mode is left with no end, and that coming back changes no time.
- test/games.sh checks the benchmark's totals in an optimized build, and test/windows.sh runs the
  tests of large rules in one. test/readme.sh runs the timed mode above, and test/storm.sh checks that
  a runaway step is stopped within a second.
- That unrelated rules don't slow a hit isn't proved. draft.tests counts the rows that a hit has to
  read, and test/idle.sh fails if a hit, or a step with nothing due, takes three times as long among
  10,000 modes as among 40.
