import statechart { Coil, Command, Event, Lamp, Machine, Options, Rules }
import ./support/helpers { readings, score, scores, started }

const target = Event(0)
const drain = Event(1)
const raised = Event(2)

test "a timer fires on its last millisecond, counted from its state's latest entry" {
  var rules = Rules()
  (armed, spent) = (rules.state(rules.top(), "armed"), rules.state(rules.top(), "spent"))
  timer = rules.move_after(armed, 10_000, spent)
  rules.move(armed, target, armed)
  var machine = started(rules)
  if each(false, true) {
    _ = machine.step(6000)
    _ = machine.hit(target)
  }

  _ = machine.step(9999)
  expect machine.is_active(armed) and machine.time_left(timer) == 1
  _ = machine.step(1)
  expect machine.is_active(spent) and machine.time_left(timer) == 0
}

test "timers fire in the order that they fall due, however the time is sliced" {
  var rules = Rules()
  blink = rules.state(rules.top(), "blink")
  (lit, dark) = (rules.state(blink, "lit"), rules.state(blink, "dark"))
  rules.light(lit, Lamp(1))
  timers = [
    rules.move_after(lit, 250, dark),
    rules.move_after(dark, 250, lit),
    rules.react_after(blink, 400, score(10), repeats: true),
  ]

  var machine = started(rules), sent = List<Command>()
  steps: List<u16> = each([1000], [333, 0, 667], List.filled(1000, u16(1)))
  for ms in steps { sent.extend(machine.step(ms)) }
  (off, on) = (Command.lamp(Lamp(1), :off), Command.lamp(Lamp(1), :on))
  expect sent == [off, :score(0, 10), on, off, :score(0, 10), on]
  expect readings(machine, timers) == [250, 0, 200]
}

test "a timer that's restarted while it waits its turn doesn't fire then" {
  var rules = Rules()
  mode = rules.state(rules.top(), "mode")
  timer = rules.react_after(mode, 100, score(2))
  _ = rules.move_after(rules.state(mode, "inner"), 100, mode, score(1))
  var machine = started(rules)
  expect machine.step(100) == scores([1]) and machine.time_left(timer) == 100
}

test "a timer whose condition fails is spent or starts over, and a change of player leaves it" {
  var rules = Rules()
  is_set = rules.variable()
  single = rules.react_after(rules.top(), 500, score(1), when: [:load(is_set)])
  repeating = rules.react_after(rules.top(), 500, score(2), when: [:load(is_set)], repeats: true)
  rules.react(rules.top(), target, [:push(1), :store(is_set)])
  rules.react(rules.top(), drain, [:push(1), :set_player])
  var machine = started(rules)
  expect machine.step(700).is_empty()
  _ = machine.hit(target)
  expect machine.step(300) == scores([2])
  _ = machine.step(200)
  _ = machine.hit(drain)
  expect readings(machine, [single, repeating]) == [0, 300]
  expect machine.step(300) == [:score(1, 2)]
}

test "a timer's move to a state inside its own enters that again, if it's parallel" {
  (is_parallel, pulse_count, left) = each((true, 6, 10_000), (false, 0, 0))
  var rules = Rules()
  top = rules.top()
  ball = if is_parallel { rules.parallel(top, "ball") } else { rules.state(top, "ball") }
  saver = rules.state(ball, "saver")
  (_, spent) = (rules.state(saver, "armed"), rules.state(saver, "spent"))
  rules.on_entry(ball, [:pulse(Coil(1), 30)])
  timer = rules.move_after(ball, 10_000, spent)
  var machine = Machine(rules)
  expect machine.start() == [:pulse(Coil(1), 30)]
  expect machine.step(60_000) == List.filled(pulse_count, Command.pulse(Coil(1), 30))
  expect machine.time_left(timer) == left and machine.is_active(spent)
}

test "the limit on raised events is for each firing" {
  var rules = Rules()
  _ = rules.react_after(rules.top(), 1, [:raise(raised)], repeats: true)
  rules.react(rules.top(), raised, score(1))
  var machine = started(rules, Options { max_raised: 1 })
  expect machine.step(65_535) == scores(List.filled(65_535, 1))

  _ = rules.react_after(rules.top(), 5, [:raise(raised), :raise(raised)])
  machine = started(rules, Options { max_raised: 1 })
  expect machine.step(5) fails :too_many_raised
}

test "a step faults as a hit does, and a stopped machine refuses steps" {
  var rules = Rules()
  timers = [
    rules.react_after(rules.top(), 10, [:hold(Coil(4))]),
    rules.react_after(rules.top(), 20, [:push(1), :push(0), :divide, :score]),
    rules.react_after(rules.top(), 30, []),
  ]

  var machine = Machine(rules)
  expect machine.step(10) fails :not_running
  _ = machine.start()
  expect machine.step(20) fails :division_by_zero
  expect machine.step(each(0, 1)) fails :not_running
  expect readings(machine, timers) == [0, 0, 0] and machine.active_names().is_empty()
  expect machine.releases() == [:release(Coil(4))]
  _ = machine.start()
  expect readings(machine, timers) == [10, 20, 30]
}

test "a hit that faults stops the timers too" {
  var rules = Rules()
  timer = rules.react_after(rules.top(), 10, [])
  rules.react(rules.top(), target, [:push(9), :set_player])
  var machine = started(rules)
  expect machine.hit(target) fails :no_such_player(9)
  expect machine.time_left(timer) == 0
}

test "a step gives nothing under rules with no timers, not even the last hit's commands" {
  var rules = Rules()
  rules.react(rules.top(), target, score(1))
  var machine = started(rules)
  _ = machine.hit(target)
  expect machine.step(each(0, 65_535)).is_empty()
}

// The machine's clock goes round on the fiftieth day.
test "a daily timer keeps its time for months" {
  var rules = Rules()
  timer = rules.react_after(rules.top(), 86_400_000, score(1), repeats: true)
  var machine = started(rules)
  for _ in 0..60 {
    for _ in 0..1439 { expect machine.step(60_000).is_empty() }
    expect machine.step(59_999).is_empty() and machine.time_left(timer) == 1
    expect machine.step(1) == scores([1])
  }
}
