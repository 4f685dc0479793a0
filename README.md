# statechart
This package runs the rules of a pinball table, for a restorer who has to replace a lost control
board. You write the rules as states, which can be nested inside one another or active side by side.
Your own program, the *host*, reports each switch hit and the time that passes, and gets back commands
for the lamps, the coils and the score. The package does no input or output, and reads no clock.

## A first table
Add the package to a Stet project with `stet add PATH pinball/statechart`. Here is a whole program, and
what it prints.

```stet
import pinball/statechart { Coil, Event, Lamp, Machine, Rules }

const target = Event(12)  // These are your table's own numbers.
const drain = Event(40)

fn main() {
  var rules = Rules()
  ball = rules.parallel(rules.top(), "ball")
  rules.on_entry(ball, [:pulse(Coil(1), 30)])

  // Each player's progress toward the jackpot is remembered.
  jackpot = rules.state(ball, "jackpot", remembers: :child)
  dark = rules.state(jackpot, "dark")
  lit = rules.state(jackpot, "lit")
  rules.light(lit, Lamp(7), :flashing)
  rules.move(dark, target, lit, [:push(500), :score])
  rules.move(lit, target, dark, [:push(50_000), :score])

  // A drain ends the ball, and starts the other player's.
  rules.move(ball, drain, ball, [:push(1), :player, :subtract, :set_player])

  var machine = Machine(rules)
  Console.print("{machine.start()}")
  for switch in [target, drain, drain, target] { Console.print("{machine.hit(switch)}") }
}
```
```text
[pulse(1, 30)]
[score(0, 500), lamp(7, flashing)]
[lamp(7, off), pulse(1, 30)]
[pulse(1, 30), lamp(7, flashing)]
[lamp(7, off), score(0, 50000)]
```

There is a full game for four players in demo/gold_mine.stet. To play it, name the switches that are
hit:

```sh
stet build demo/main.stet -o tmp/demo
tmp/demo start lane_a scoop drain drain
```

## Writing rules
| Call on `Rules` | What it adds |
|-|-|
| `state(parent, name)` | A state with one active child at a time. It starts in its first. |
| `parallel(parent, name)` | A state whose children, or *regions*, are all active side by side. |
| `on_entry(state, action)`, `on_exit(state, action)` | An action to run when a state is entered or left. |
| `light(state, lamp)` | A lamp that goes on at entry, and off at exit. |
| `move(from, event, to, action, when)` | A transition to a state. The last two are optional. |
| `react(state, event, action, when)` | A transition that leaves no state. `when` is optional. |
| `move_after(from, ms, to, action, when, repeats)` | A timer that makes a move. The last three are optional. |
| `react_after(state, ms, action, when, repeats)` | A timer that leaves no state. The last two are optional. |
| `variable(initial)`, `player_variable(initial)` | A number for the table, or one for each player. |

### What a hit does
A hit goes to the innermost active states first. Each takes its first transition whose `when` holds, and
a state only gets the hit if nothing inside it took it. The reactions run first. Then each move leaves
its states from the inside out, runs its action, and enters states from the outside in. Regions go in
the order that they were declared, and if two moves would leave the same state, the later one is dropped.
Any events that the actions raised are handled afterward, one at a time.

### Conditions and actions
Both are lists of ops that work on a stack of 64-bit integers. A condition has no effects. It leaves one
number, and holds if that isn't 0. In an action, each effect has to leave the stack empty.

| Ops | What they do |
|-|-|
| `push(n)`, `load(variable)`, `active(state)`, `player` | Push a number. Players count from 0. |
| `add`, `subtract`, `multiply`, `divide`, `remainder` | Replace two numbers with one. |
| `equal`, `less`, `at_least`, `both`, `either`, `is_zero` | Replace two, or for the last one, with 1 or 0. |
| `store(variable)`, `score` | Take a number, and store it or give it to the current player. |
| `add_time(timer)` | Takes a number, and adds that many milliseconds to a running timer. |
| `lamp(lamp, light)`, `pulse(coil, ms)`, `hold(coil)`, `release(coil)` | Send that command. |
| `raise(event)` | Queues an event. |
| `forget(state)` | Clears the current player's memory of what's inside a state, and of those states' time. |
| `set_player` | Takes a number, and makes it that player's turn. |
| `new_game` | Clears every player's memory, remembered time and variables, and goes to player 0. |

The last three can't be used in an entry or exit action.

### Memory and players
A *mode* is a state that remembers where each player left it. With `remembers: :child`, it goes back to
the same child. With `remembers: :everything`, it goes back to the same states at any depth. A move that
names the mode itself is a *plain return*. To start the mode afresh, put `forget` in the move's action.

A move can also enter an `:everything` mode by naming a state inside it. The move then chooses only the
way down to that state, and everything else comes back as it would on a plain return. So a drain can go
straight to the ball saver and still bring back the player's progress in the other regions. A state that
a plain return wouldn't have entered starts by its own memory, or else in its first child, so a multiball
that had ended doesn't come back half played.

A transition that changes the player has to leave every mode that could be active.

### Timers
A timer is a move or a reaction that happens after 1 to 86,400,000 ms, which is a day. Entering its state
starts it, and leaving stops it. When its time is up it tests its `when`, and fires if that holds. Either
way it is then *spent*, unless you said `repeats: true`, in which case it starts over.

`add_time` changes the time left on a running timer, and a negative number takes time away. The result
is held between 0 and a day, and the timer's usual length doesn't change. A timer that's left with no
time fires in the same call, once the current event and those that it raises have finished.

This is a 30-second rush that each player comes back to, with a shot that adds time.

```stet
import pinball/statechart { Event, Lamp, Machine, Rules }

const scoop = Event(12)
const ramp = Event(13)
const drain = Event(40)

fn main() {
  var rules = Rules()
  mine = rules.state(rules.top(), "mine", remembers: :child)
  shaft = rules.state(mine, "shaft")
  rush = rules.state(mine, "rush")
  rules.light(rush, Lamp(7))
  rules.move(shaft, scoop, rush)
  rules.move(mine, drain, mine, [:push(1), :player, :subtract, :set_player])

  // The rush scores every 12 seconds, and ends after 30. The ramp adds 5.
  _ = rules.react_after(rush, 12_000, [:push(1000), :score], repeats: true)
  countdown = rules.move_after(rush, 30_000, shaft)
  rules.react(rush, ramp, [:push(5000), :add_time(countdown)])

  var machine = Machine(rules)
  _ = machine.start()
  for switch in [scoop, ramp] { _ = machine.hit(switch) }
  _ = machine.step(8000)
  for switch in [drain, drain] { _ = machine.hit(switch) }
  Console.print("player {machine.player()} is back, with {machine.time_left(countdown)} ms")
  Console.print("{machine.step(27_000)}")
}
```
```text
player 0 is back, with 27000 ms
[score(0, 1000), score(0, 1000), lamp(7, off)]
```

### What a timer has when its state comes back
When a state is left, its timers' time is recorded for the current player. Memory *brings back* a mode's
remembered child, and each state inside an `:everything` mode that a plain return would enter. As a state
is entered, each of its timers follows the first row that fits.

| The case | What the timer has |
|-|-|
| Memory doesn't bring the state back, or the move names that state or one inside it. | Its whole length. |
| The player hasn't left the state since `start`, `new_game` or a `forget` of a state around it. | Its whole length. |
| The state *timed out* when the player last left it. | Its whole length. |
| The timer was spent, and its action releases a coil that the state's entry action holds. | Its whole length. |
| The timer was spent. | No time, so it stays spent. |
| The timer was due, but hadn't fired. | 1 ms. |
| The timer was running. | The time that it had left. |

A state times out if it's left by its own timer's move, or on an event that its own timer raised, directly
or through other events. A timer that's only a warning counts too, if its event leaves the state.

The fourth row makes sure that a magnet which is held again is let go again. It doesn't cover a release by
another state's timer or by a raised event, so put the `release` in a timer of the state that holds the coil.

In the last two rows, no entry action of that move can change the time, so a bonus that's added on entry
isn't added again on every ball. An `add_time` in an exit action, or on an event that an entry action
raises, does apply each time.

## Running the rules
`Machine(rules, options)` compiles the rules, or fails with a `BadRule` that says what's wrong and where.
Call `start()` once, `hit(event)` for each switch, and `step(ms)` as time passes. Each returns the commands
to carry out, in order. For a display, there are `is_active(state)`, `active_names()`, `player()`,
`value(variable)`, `value_for(player, variable)` and `time_left(timer)`.

A step is 0 to 65,535 ms long, and a hit takes no time. Timers fire in the order that they fall due, and
each finishes, with the events that it raises, before the next. Of those that are due together, inner
states' go first. How you slice the time between two hits makes no difference, unless a step faults.

| Option | Its default | What it sets |
|-|-|-|
| `players` | 4 | How many players have a place, up to 255. |
| `max_raised` | 1,000 | How many events one hit or one firing may raise. One millisecond may also have this many more firings than the rules have timers. |
| `max_step_events` | 1,000,000 | How many timers' turns and raised events one step may handle in all. |

A call fails with a `Fault` if the rules pass one of those limits, overflow, divide by zero or choose a
player who has no place. It then gives none of its commands, and the machine stops until it's started
again. **No exit action runs, so send `releases()`, or a held coil will burn.** That returns a `release`
for each coil that the rules can ever hold. Send it too before you start again in the middle of a game.

This host keeps the machine in time with a clock, and lets go of a magnet when the rules fault.

```stet
import pinball/statechart { Coil, Command, Event, Machine, Rules }

const scoop = Event(12)

// On a real table, this drives the lamps and the coils.
fn send(commands: [Command]) {
  for command in commands { Console.print("{command}") }
}

// `played` is how much time the machine has been given since it started.
type Host { machine: Machine, played: Duration = 0s }

// Call this every few milliseconds with the time since the start. Any part of a millisecond is kept
// for the next call, so the timers don't drift.
fn Host.catch_up(edit self, now: Duration) {
  while now - @played >= 1ms {
    ms = u16(min((now - @played).ms(), 65_535))
    @played += Duration.from_ms(ms)
    send(@machine.step(ms))
  }
}

fn Host.on_switch(edit self, now: Duration, switch: Event) {
  @catch_up(now)
  send(@machine.hit(switch))
}

// On a real table, this is a loop that reads the switches and `Clock.monotonic()`.
fn Host.play(edit self) {
  send(@machine.start())
  @on_switch(2s, scoop)
  @catch_up(10s)
}

fn main() {
  var rules = Rules()
  rules.react(rules.top(), scoop, [:hold(Coil(4))])

  // This rule has a mistake.
  _ = rules.react_after(rules.top(), 5000, [:push(1), :push(0), :divide, :score])

  var host = Host { machine: Machine(rules) }
  host.play() catch fault {
    send(host.machine.releases())
    Console.print("the table has stopped: {fault}")
  }
}
```
```text
hold(4)
release(4)
the table has stopped: the rules divided by zero
```

NOTES.md has the finer points of all these rules.

## Traps
Rules that fall into these are accepted without a warning.

1. **A move can enter a parallel state again, and kick out a second ball.** A move from a parallel state to
   a state inside it, or from one of its regions to another, leaves it and enters it again. That runs its
   entry action and restarts its timers. So put each move or timer inside the region that it changes. To
   reach another region, raise an event that the other region moves on.
2. **A drain or a tilt can be lost to another region's move.** If an earlier region moves on the same hit,
   the move that would end the ball is dropped. Give it a switch that no other state listens for. If others
   have to listen too, put it on a region of its own that has no children, and declare that region first in
   the outermost parallel state.
3. **A mode doesn't remember its own timer,** only those inside it. Put the timer on a state inside the
   mode, as the rush above is inside the mine.
4. **Spent timers inside a mode that timed out stay spent.** Only the mode's own timers start afresh. Put
   `forget` for the mode in the action of the move that starts it.
5. **A timer that fires once is spent if its condition fails.** Its mode may then never end, or its coil
   may stay held. Say `repeats: true`, so that it tries again after its whole length, and give no condition
   to a timer that releases a coil.
6. **A move's action can't change the timers of a state that it enters,** since they haven't started yet.
   Have the action raise an event, and add the time in a reaction to that.
7. **Points that are scored after a change of player go to the incoming one.** That includes every event
   raised on the same hit, and any timer whose state stays active. Score a bonus in an exit action, or in
   the move's action before `set_player`.
8. **A lamp that two states share goes out when either is left.** Have each raise an event as it's left,
   and have each react to that event by turning the lamp on.
9. **`both` and `either` can't guard a division.** They work out both sides, so a division by zero still
   faults. Keep the divisor from being 0, as `[:load(n), :load(n), :is_zero, :add]` does by making it 1.

## Speed
The rules are compiled to flat tables, and each move's exits and entries are worked out beforehand. So a
hit takes a few table reads and bit operations, and rules that it doesn't touch cost nothing but room in
the processor's cache.

The times below are the medians of 15 runs on one core of a shared server, where single runs took up to
twice as long. The first row is from bench/games.stet, the next three are from bench/main.stet, and the
second table is from bench/idle.stet. To run one, build it as you did the demo.

| The rules | A hit |
|-|-|
| Whole games with 1,000 states and 3,000 transitions, which compile in 3 ms | 120 ns |
| The demo | 75 ns |
| 90,000 states, with 8 switches in use | 40 ns |
| 90,000 states, with 10,000 switches in use, which misses the cache | 160 ns |

The last row depends most on the cache, and on what else is using it. It took from 130 to 220 ns in these
runs, and has been seen to take 620 ns.

| The call | Among 40 modes | Among 10,000 |
|-|-|-|
| A short move in one mode | 40 ns | 40 ns |
| A switch that they all listen for, with one active | 30 ns | 240 ns |
| A drain that leaves them all, with one active | 75 ns | 900 ns |
| A step with nothing due, with a timer in each | 2 ns | 2 ns |
| A step that fires one of those timers | 35 ns | 70 ns |
| A move that restarts two of them | 100 ns | 150 ns |

So idle states do slow a hit if they listen for its switch, or lie inside a state that it leaves. A change
of player also takes longer with each player variable, and 2,000 of those make a drain take 2,500 ns.

## What is proved, and what is only tested
The proofs cover every machine that `Machine(rules)` returns, through any hits and steps. The claims on
the public calls are in proved.stet, and `stet prove --list-claims` lists them all.

Three things are only tested, and they limit everything below.
- **Compiling is only tested.** The proofs are about the compiled tables, and nothing proves that those
  hold the rules that you wrote. `Machine(rules)` checks its tables each time, and panics if they're unsound.
- **What an action does is only tested.** Nothing proves that a lamp, a coil, a score or an `add_time`
  comes out as you wrote it, or that all the commands reach you.
- **The calls for a display are only tested,** such as `is_active` and `time_left`.

These are proved for every call.
- **`start`, `hit` and `step` always end and never panic,** unless memory runs out. A step handles no more
  events than `max_step_events`. How long a call takes, and that a limit faults no sooner than it should,
  are only tested.
- **A fault stops the machine,** with no state active and no timer running. A stopped machine refuses hits
  and steps, and they change nothing. Except for the arithmetic below, it's only tested that a call faults
  just when it should.
- **Every coil that you're told to hold is among the releases,** which never change, even after a fault.

These are proved for calls that don't fault.
- **The active states make sense after every event.** The top is active, with one child of each active
  ordinary state, all the children of an active parallel one, and nothing else.
- **An inner state beats its parent.** A state and one inside it never both take an event, and an active
  state that listens is only passed over for one inside it. It's only tested that a state takes its first
  transition that holds, and which moves are made when two clash.
- **A hit is handled first, and then each event that it raises,** once and in order. No event begins
  halfway through a move. It's only tested that a timer's raised events are handled before the next timer.
- **States are left from the inside out and entered from the outside in,** and each runs its exit or entry
  action once as that happens. It's only tested that those run at no other time, and that a move's own
  action comes in between. Most short moves from a state with no children or timers take a short cut, and
  for those the order and the actions are only tested.
- **Leaving states records them and their timers for the current player alone,** and a change of player
  keeps everyone's records and variables. It's only tested that the short cut has nothing to record, how
  much time is recorded for a timer that `add_time` can change, and which states have timed out.
- **Entering a mode goes to the states in that player's record.** A timer that's brought back with time
  has just the recorded time, whatever the entry actions do. That the record is kept safe in between is
  only tested, so the whole trip from leaving to coming back is too. So is what `forget` clears.
- **A timer runs only while its state is active,** and gets its turn just when its time is up, with inner
  states' first. A step takes exactly its time off each running timer, a hit takes none, and no call leaves
  a timer due. It's only tested what a timer does in its turn, that nothing else touches it, and that
  slicing the time makes no difference.
- **A move leaves each timer of the states that it enters running,** unless that timer was remembered as
  spent. Even a spent one runs if it was found to release a coil that its state holds. Finding those is
  part of compiling, so it's only tested.
- **A change of time touches one running timer,** and holds it between 0 and a day. No action can start or
  stop a timer.
- **Each arithmetic op gives the exact answer,** or faults just when no answer fits. Joining ops into a
  whole action is only tested.

The main tests play random rules on both the package and a slow, plain model, and compare every command.
Others watch random games for harm, such as a magnet that outlasts its timer or a timed mode that has no
end. Both kinds are in tests/random. The scripts in test/ run the examples on this page, and check that
unrelated rules don't slow a hit. `stet test --scripts` runs them all.
