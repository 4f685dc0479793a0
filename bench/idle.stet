// Times hits and steps among few idle rules and among many. It fails if a hit, or a step with
// nothing due, is slowed by rules that have nothing to do with it, and then shows the kinds of hit
// that do depend on idle rules.
import statechart { Event, Lamp, Machine, Op, Rules }

const few = 40
const many = 10_000

// This leaves room for a busy machine. If a hit just looked at each word of `many` modes, the
// quickest kind would take nine times as long.
const most_slowdown = 3.0

const short_move = Event(0)
const long_move = Event(1)
const reaction = Event(2)
const unheard = Event(3)
const drain = Event(4)
const shared_switch = Event(5)
const first_own_switch = 6

type Call = hit(Event) | step(u16)

// Returns a mode that the first three switches play, among others that are active beside it, and
// that each have a switch and a variable of their own.
fn side_by_side(mode_count: Int) -> Rules {
  var rules = Rules()
  hits = rules.player_variable()
  game = rules.parallel(rules.top(), "game")
  for number in 0..mode_count {
    mode = rules.state(game, "mode", remembers: :child)
    (dark, lit) = (rules.state(mode, "dark"), rules.state(mode, "lit"))
    for _ in 0..6 { _ = rules.state(mode, "stage") }
    rules.light(lit, Lamp(0))
    if number == 0 {
      rules.move(dark, short_move, lit)
      rules.move(lit, short_move, dark)
      rules.move(mode, long_move, mode)
      count: List<Op> = [:load(hits), :push(1), :add, :store(hits)]
      rules.react(mode, reaction, count, when: [:load(hits), :push(0), :at_least])
    } else {
      rules.move(dark, Event(first_own_switch + number), lit, when: [
        :load(rules.player_variable()),
      ])
    }
  }

  rules
}

// Returns modes of which only the first is active. They all listen for one switch, and a drain
// leaves the state that holds them, and changes the player.
fn one_at_a_time(mode_count: Int, variable_count: Int) -> Rules {
  var rules = Rules()
  for _ in 0..variable_count { _ = rules.player_variable() }
  ball = rules.state(rules.top(), "ball")
  for _ in 0..mode_count {
    mode = rules.state(ball, "mode", remembers: :child)
    for _ in 0..8 { _ = rules.state(mode, "stage") }
    rules.react(mode, shared_switch, [:push(10), :score])
  }

  rules.move(ball, drain, ball, [:push(1), :player, :subtract, :set_player])
  rules
}

// Returns modes that are active side by side, and that each have a long timer running. The first
// also has one that repeats every `beat`, and the first switch restarts that mode.
fn all_timed(mode_count: Int, beat: Int) -> Rules {
  var rules = Rules()
  game = rules.parallel(rules.top(), "game")
  for number in 0..mode_count {
    mode = rules.state(game, "mode")
    _ = rules.react_after(mode, 86_400_000, [:push(10), :score])
    if number == 0 {
      _ = rules.react_after(mode, beat, [:push(1), :score], repeats: true)
      rules.move(mode, short_move, mode)
    }
  }

  rules
}

// Returns the same modes, but with a switch that takes a second from the next timer due and then
// gives it back.
fn with_changes(mode_count: Int) -> Rules {
  var rules = all_timed(mode_count, 1_000_000)
  timer = rules.react_after(rules.top(), 30_000, [])
  rules.react(rules.top(), reaction, [
    :push(-1000),
    :add_time(timer),
    :push(1000),
    :add_time(timer),
  ])
  rules
}

fn nanoseconds(edit machine: Machine, call: Call) -> F64 {
  count = 2000
  before = Clock.monotonic()
  match call {
    :hit(event) => {
      for _ in 0..count { _ = machine.hit(event) }
    }
    :step(ms) => {
      for _ in 0..count { _ = machine.step(ms) }
    }
  }

  (Clock.monotonic() - before).float_seconds() * 1e9 / F64(count)
}

// Returns how many times as long a call takes on the larger rules. The two take turns, and only the
// best time of each counts, so that other work on the machine doesn't.
fn slowdown(title: Str, smaller: Rules, larger: Rules, call: Call) -> F64 {
  var machines = [Machine(smaller), Machine(larger)], best = [F64.infinity(); 2]
  for edit machine in machines { _ = machine.start() }
  for _ in 0..100 {
    for size in 0..2 {
      best[size] = min(best[size], nanoseconds(edit machines[size], call))
    }
  }

  times = best.map(time => "{time.to_fixed(0).pad_start(8)} ns").join("")
  Console.print("{title.pad_end(52)}{times}")
  best[1] / best[0]
}

fn main() -> u8 {
  Console.print("Among {few} modes, and among {many}:")
  (smaller, larger) = (side_by_side(few), side_by_side(many))
  unrelated = [
    slowdown("a short move", smaller, larger, :hit(short_move)),
    slowdown("a move that resumes a mode", smaller, larger, :hit(long_move)),
    slowdown("a reaction with a condition", smaller, larger, :hit(reaction)),
    slowdown("a switch that nothing listens for", smaller, larger, :hit(unheard)),
    slowdown(
      "a step with nothing due, with a timer in each",
      all_timed(few, 1_000_000),
      all_timed(many, 1_000_000),
      :step(1),
    ),
  ]

  (small, large) = (one_at_a_time(few, 0), one_at_a_time(many, 0))
  _ = slowdown("a drain that leaves them all, with one active", small, large, :hit(drain))
  _ = slowdown(
    "a switch that they all listen for, with one active",
    small,
    large,
    :hit(shared_switch),
  )
  (few_timed, many_timed) = (all_timed(few, 1), all_timed(many, 1))
  _ = slowdown("a step that fires one of those timers", few_timed, many_timed, :step(1))
  _ = slowdown("a move that restarts two of them", few_timed, many_timed, :hit(short_move))
  _ = slowdown(
    "a reaction that changes a timer twice",
    with_changes(few),
    with_changes(many),
    :hit(reaction),
  )
  Console.print("With no player variables, and with 2000:")
  _ = slowdown("a drain", small, one_at_a_time(few, 2000), :hit(drain))
  if unrelated.all(ratio => ratio <= most_slowdown) { return 0 }
  Log.line("a hit or a step was slowed by rules that have nothing to do with it")
  1
}
