// How timers are declared, started and stopped, and when and in what order they fire.
import statechart { BadRule, Coil, Command, Event, Lamp, Machine, Op, Rules }
import ./support/helpers { readings, score, scores, started }

const target = Event(0)
const drain = Event(1)

test "a timer is from 1 ms to a day long" {
  var rules = Rules()
  _ = rules.react_after(rules.top(), each(1, 86_400_000), [])
  expect Machine(rules) succeeds

  ms = each(Int.min_value(), -1, 0, 86_400_001, (1 << 32) + 1, Int.max_value())
  _ = rules.move_after(rules.state(rules.top(), "armed"), ms, rules.top())
  expect Machine(rules) fails BadRule { state: "armed", part: :timer(ms), flaw: :bad_length }
}

fn refusal(rules: Rules) -> Text {
  _ = Machine(rules) catch bad { return "{bad}" }
  "accepted"
}

test "a refusal says which timer is wrong, and how" {
  (ms, action, when, message) = each(
    (0, List<Op>(), List<Op>(), "a timer of 0 ms isn't from 1 to 86,400,000 ms long"),
    (5, [:score], [], "the action of a timer of 5 ms takes a number that it hasn't pushed"),
    (
      6,
      [],
      [:player, :player],
      "the condition of a timer of 6 ms pushes a number that it doesn't use",
    ),
  )
  var rules = Rules()
  _ = rules.react_after(rules.top(), ms, action, when)
  expect refusal(rules) == "in top, {message}"
}

test "a timer can only change the player if it leaves every mode" {
  var rules = Rules()
  ball = rules.parallel(rules.top(), "ball", remembers: :everything)
  away = rules.state(rules.top(), "away")
  (saver, mine) = (rules.state(ball, "saver"), rules.state(ball, "mine"))
  (armed, spent) = (rules.state(saver, "armed"), rules.state(saver, "spent"))
  for name in ["shaft", "rush"] { _ = rules.state(mine, name) }
  _ = rules.move_after(armed, 10, away, [:push(1), :set_player])
  expect Machine(rules) succeeds

  _ = rules.move_after(armed, 20, spent, [:push(1), :set_player])
  expect Machine(rules) fails BadRule {
    state: "armed",
    part: :timer_action(20),
    flaw: :mode_stays_active("ball"),
  }
}

test "entering a state starts its timers, and leaving it stops them" {
  var rules = Rules()
  (dark, lit) = (rules.state(rules.top(), "dark"), rules.state(rules.top(), "lit"))
  timers = [
    rules.react_after(rules.top(), 30, []),
    rules.react_after(lit, 10, []),
    rules.move_after(lit, 20, dark),
  ]

  // These moves are short enough to be hops, but for the timers.
  rules.move(dark, target, lit)
  rules.move(lit, target, dark)
  var machine = Machine(rules)
  expect timers.map(timer => machine.time_left(timer)) == [0, 0, 0]
  _ = machine.start()
  expect timers.map(timer => machine.time_left(timer)) == [30, 0, 0]
  _ = machine.hit(target)
  expect timers.map(timer => machine.time_left(timer)) == [30, 10, 20]
  _ = if each(true, false) { machine.hit(target).size } else { machine.start().size }
  expect timers.map(timer => machine.time_left(timer)) == [30, 0, 0]
}

test "a timer fires on its last millisecond, counted from its state's latest entry" {
  var rules = Rules()
  (armed, spent) = (rules.state(rules.top(), "armed"), rules.state(rules.top(), "spent"))
  timer = rules.move_after(armed, 10_000, spent)
  rules.move(armed, target, armed)
  var machine = started(rules)
  if each(false, true) {
    _ = machine.step(6000)
    _ = machine.hit(target)
  }

  _ = machine.step(9999)
  expect machine.is_active(armed) and machine.time_left(timer) == 1
  _ = machine.step(1)
  expect machine.is_active(spent) and machine.time_left(timer) == 0
}

test "timers fire in the order that they fall due, however the time is sliced" {
  var rules = Rules()
  blink = rules.state(rules.top(), "blink")
  (lit, dark) = (rules.state(blink, "lit"), rules.state(blink, "dark"))
  rules.light(lit, Lamp(1))
  timers = [
    rules.move_after(lit, 250, dark),
    rules.move_after(dark, 250, lit),
    rules.react_after(blink, 400, score(10), repeats: true),
  ]

  var machine = started(rules), sent = List<Command>()
  steps: List<u16> = each([1000], [333, 0, 667], List.filled(1000, u16(1)))
  for ms in steps { sent.extend(machine.step(ms)) }
  (off, on) = (Command.lamp(Lamp(1), :off), Command.lamp(Lamp(1), :on))
  expect sent == [off, :score(0, 10), on, off, :score(0, 10), on]
  expect readings(machine, timers) == [250, 0, 200]
}

test "a timer that's restarted while it waits its turn doesn't fire then" {
  var rules = Rules()
  mode = rules.state(rules.top(), "mode")
  timer = rules.react_after(mode, 100, score(2))
  _ = rules.move_after(rules.state(mode, "inner"), 100, mode, score(1))
  var machine = started(rules)
  expect machine.step(100) == scores([1]) and machine.time_left(timer) == 100
}

test "a timer whose condition fails is spent or starts over, and a change of player leaves it" {
  var rules = Rules()
  is_set = rules.variable()
  single = rules.react_after(rules.top(), 500, score(1), when: [:load(is_set)])
  repeating = rules.react_after(rules.top(), 500, score(2), when: [:load(is_set)], repeats: true)
  rules.react(rules.top(), target, [:push(1), :store(is_set)])
  rules.react(rules.top(), drain, [:push(1), :set_player])
  var machine = started(rules)
  expect machine.step(700).is_empty()
  _ = machine.hit(target)
  expect machine.step(300) == scores([2])
  _ = machine.step(200)
  _ = machine.hit(drain)
  expect readings(machine, [single, repeating]) == [0, 300]
  expect machine.step(300) == [:score(1, 2)]
}

test "a timer's move to a state inside its own enters that again, if it's parallel" {
  (is_parallel, pulse_count, left) = each((true, 6, 10_000), (false, 0, 0))
  var rules = Rules()
  top = rules.top()
  ball = if is_parallel { rules.parallel(top, "ball") } else { rules.state(top, "ball") }
  saver = rules.state(ball, "saver")
  (_, spent) = (rules.state(saver, "armed"), rules.state(saver, "spent"))
  rules.on_entry(ball, [:pulse(Coil(1), 30)])
  timer = rules.move_after(ball, 10_000, spent)
  var machine = Machine(rules)
  expect machine.start() == [:pulse(Coil(1), 30)]
  expect machine.step(60_000) == List.filled(pulse_count, Command.pulse(Coil(1), 30))
  expect machine.time_left(timer) == left and machine.is_active(spent)
}

test "a step gives nothing under rules with no timers, not even the last hit's commands" {
  var rules = Rules()
  rules.react(rules.top(), target, score(1))
  var machine = started(rules)
  _ = machine.hit(target)
  expect machine.step(each(0, 65_535)).is_empty()
}

// The machine's clock goes round on the fiftieth day.
test "a daily timer keeps its time for months" {
  var rules = Rules()
  timer = rules.react_after(rules.top(), 86_400_000, score(1), repeats: true)
  var machine = started(rules)
  for _ in 0..60 {
    for _ in 0..1439 { expect machine.step(60_000).is_empty() }
    expect machine.step(59_999).is_empty() and machine.time_left(timer) == 1
    expect machine.step(1) == scores([1])
  }
}
