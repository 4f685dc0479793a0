# statechart
Nested and parallel state machines for the rules of a pinball table. You build states by calls, and
write conditions and actions in a small bytecode. The package compiles those to flat tables, and
turns each switch hit into lamp, coil and score commands. It does no input or output of its own.

Add it to a Stet project with `stet add PATH pinball/statechart`. This is a whole program:

```stet
import pinball/statechart { Coil, Event, Lamp, Machine, Rules }

const target = Event(12)  // These are your table's own numbers.
const drain = Event(40)

fn main() {
  var rules = Rules()
  ball = rules.parallel(rules.top(), "ball")
  rules.on_entry(ball, [:pulse(Coil(1), 30)])

  // Each player's progress toward the jackpot is remembered.
  jackpot = rules.state(ball, "jackpot", remembers: :child)
  dark = rules.state(jackpot, "dark")
  lit = rules.state(jackpot, "lit")
  rules.light(lit, Lamp(7), :flashing)
  rules.move(dark, target, lit, [:push(500), :score])
  rules.move(lit, target, dark, [:push(50_000), :score])

  // A drain ends the ball, and starts the other player's.
  rules.move(ball, drain, ball, [:push(1), :player, :subtract, :set_player])

  var machine = Machine(rules)
  Console.print("{machine.start()}")
  for switch in [target, drain, drain, target] { Console.print("{machine.hit(switch)}") }
}
```
```text
[pulse(1, 30)]
[score(0, 500), lamp(7, flashing)]
[lamp(7, off), pulse(1, 30)]
[pulse(1, 30), lamp(7, flashing)]
[lamp(7, off), score(0, 50000)]
```

demo/gold_mine.stet is a full game for four players, with a ball saver, a tilt and a bonus. To play
it, name the switches that are hit:

    stet build demo/main.stet -o tmp/demo
    tmp/demo start lane_a scoop drain drain

## Writing rules
| Call on `Rules` | What it adds |
|-|-|
| `state(parent, name)` | A state with one active child at a time. It starts in its first. |
| `parallel(parent, name)` | A state whose children, or regions, are all active side by side. |
| `on_entry(state, action)`, `on_exit(state, action)` | Bytecode to run when a state is entered or left. |
| `light(state, lamp)` | A lamp that goes on at entry, and off at exit. |
| `move(from, event, to, action, when)` | A transition to a state. The last two are optional. |
| `react(state, event, action, when)` | A transition that leaves no state. `when` is optional. |
| `variable(initial)`, `player_variable(initial)` | A number for the table, or one for each player. |

**A hit** goes to the innermost active states first. Each takes its first transition whose `when`
holds, and a state only gets the hit if nothing inside it took it. Then the reactions run, and then
each move: its exits, its action and its entries. Regions always go in the order they were declared.
If two moves would leave the same state, the later one is dropped. Raised events come afterward, in
turn. For a timer, send an event from your own clock, as the demo's `second` does.

**Memory.** A state with `remembers: :child` goes back to the child that this player left it in. With
`:everything`, it goes back to every state inside it, at any depth. A move that names a state inside
it overrides that. A transition that changes the player has to leave every state that remembers.

**Bytecode** works on a stack of 64-bit integers. A condition leaves one number, and holds if that
isn't 0. In an action, each effect has to leave the stack empty.

| Ops | What they do |
|-|-|
| `push(n)`, `load(variable)`, `active(state)`, `player` | Push a number. Players count from 0. |
| `add`, `subtract`, `multiply`, `divide`, `remainder` | Replace two numbers with one. |
| `equal`, `less`, `at_least`, `both`, `either`, `is_zero` | Replace two, or for the last one, with 1 or 0. |
| `store(variable)`, `score` | Take a number, and store it or give it to the current player. |
| `lamp(lamp, light)`, `pulse(coil, ms)`, `hold(coil)`, `release(coil)` | Send that command. |
| `raise(event)` | Queues an event. |
| `forget(state)` | Clears the current player's memory of what's inside a state. |
| `set_player` | Takes a number, and makes it that player's turn. |
| `new_game` | Clears every player's memory and variables, and goes to player 0. |

The last three are only for a transition's action.

## Running them
`Machine(rules, options)` compiles the rules, or fails with a `BadRule` that says what's wrong and
where. The options are `players` (4) and `max_raised` (1,000 events for one hit). Call `start()` once,
and `hit(event)` for each switch. For a display, there are `is_active(state)`, `active_names()`,
`player()`, `value(variable)` and `value_for(player, variable)`.

If the rules overflow, divide by zero, choose a player who has no place or raise too many events, the
call fails with a `Fault`, and the machine stops until it's started again. **Turn every coil off when
that happens,** since no exit action will.

## Speed
The active states are a set of bits. A hit tests them against its switch's listeners 1,024 at a time,
with vector instructions. Most conditions are then two comparisons and a table, and most actions are
one block of up to six commands and three multiply-adds, so neither takes a branch that the processor
could guess wrongly. A move follows exit masks and an entry list that were worked out beforehand, and
a short one is a single flip of bits. Only the inside of a remembered mode is looked up as it's
entered.

Some rules take a slower path, with the same answers: a condition that has arithmetic or more than
two comparisons, an action that divides or compares, and code that uses a variable or a constant past
the first 4,000 or so.

bench/games.stet plays whole four-player games under deep rules, with 1,000 states and 3,000
transitions, and reads every command. On one core of a shared server, a hit takes about 140 ns, of
which about 40 ns is the caller's own reading of its four commands. The rules compile in 4 ms, and
the whole program peaks at 1.2 MB.

    stet build bench/games.stet -o tmp/games
    tmp/games

These are bench/main.stet's times for random hits on other rules, on the same server:

| Rules | A hit |
|-|-|
| A switch that no active state wants | 9 ns |
| Gold Mine | 65 ns |
| 900 states, with a move and three commands for each hit | 55 ns |
| 90,000 states, with the same, and 8 switches in use | 45 ns |
| 90,000 states, with 10,000 switches in use, which misses the cache | 270 ns |

## What's proved, and what isn't
**Proved:** A fault stops the machine and leaves no state active, and a stopped machine refuses hits
and doesn't change. `divide` and `remainder` give the exact answer, or a fault just when there's no
answer that fits. Compiling bytecode so that they get the right numbers is only tested. Three
helpers do what they say for every input: those that make a state's bit, make a run of bits, and
take the lowest bit of a word.

**Only tested:** Everything else, including the priority of inner states, that one event finishes
before the next, the order of exits and entries, and each player's memory. Random rules, and whole
games of the benchmark's, are compared command by command with a plain model that walks the tree
(tests/model.tests). test/games.sh checks the benchmark's totals in an optimized build. Separate
tests, which don't use the model's answers, watch the order of exits and entries and what a
returning player gets back. That a hit doesn't slow down with unrelated rules is only measured.

**Checked as it runs:** Bytecode, and changes of player, are checked when a machine is made. Table
indexes keep their bounds checks, unless the compiler has proved them needless. A `State` or a
`Variable` from other rules is a caller's mistake, which panics if it's out of range and otherwise
isn't noticed.
