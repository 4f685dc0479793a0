// What a fault does to the machine, and how it reads. The tests of each cause are with its subject.
import statechart { Coil, Event, Fault, Machine, Rules }
import ./support/helpers { add_time, readings, score, started }

const target = Event(0)
const drain = Event(1)
const penalty = Event(2)

test "a fault stops the machine until it's started again" {
  var rules = Rules()
  jackpot = rules.variable(1 << 61)
  rules.react(rules.top(), target, [
    :load(jackpot),
    :score,
    :load(jackpot),
    :push(2),
    :multiply,
    :store(jackpot),
  ])

  var machine = Machine(rules)
  expect machine.hit(target) fails :not_running
  for _ in 0..2 {
    _ = machine.start()
    expect machine.hit(target) == [:score(0, 1 << 61)]
    expect machine.hit(target) fails :overflow
    expect not machine.is_running and machine.active_names().is_empty()
    expect machine.hit(drain) fails :not_running
  }
}

test "a hit that faults stops the timers too" {
  var rules = Rules()
  timer = rules.react_after(rules.top(), 10, [])
  rules.react(rules.top(), target, [:push(9), :set_player])
  var machine = started(rules)
  expect machine.hit(target) fails :no_such_player(9)
  expect machine.time_left(timer) == 0
}

test "a step faults as a hit does, and a stopped machine refuses steps" {
  var rules = Rules()
  timers = [
    rules.react_after(rules.top(), 10, [:hold(Coil(4))]),
    rules.react_after(rules.top(), 20, [:push(1), :push(0), :divide, :score]),
    rules.react_after(rules.top(), 30, []),
  ]

  var machine = Machine(rules)
  expect machine.step(10) fails :not_running
  _ = machine.start()
  expect machine.step(20) fails :division_by_zero
  expect machine.step(each(0, 1)) fails :not_running
  expect readings(machine, timers) == [0, 0, 0] and machine.active_names().is_empty()
  expect machine.releases() == [:release(Coil(4))]
  _ = machine.start()
  expect readings(machine, timers) == [10, 20, 30]
}

test "a hit faults if a timer that it leaves with no time does" {
  var rules = Rules()
  timer = rules.react_after(rules.top(), 1000, [:push(9), :set_player])
  rules.react(rules.top(), penalty, score(1) + add_time(timer, -1000))
  var machine = started(rules)
  expect machine.hit(penalty) fails :no_such_player(9)
  expect not machine.is_running and machine.active_names().is_empty()
}

fn fault_text(fault: Fault) -> Text { "{fault}" }

test fault_text {
  :not_running       => "the machine isn't running"
  :overflow          => "a number in the rules doesn't fit in 64 bits"
  :division_by_zero  => "the rules divided by zero"
  :too_many_raised   => "the rules raised more than max_raised events for one hit or timer"
  :no_such_player(9) => "the rules chose player 9, who has no place at this table"
  :too_many_firings  => "timers made each other due more than max_raised times in 1 ms"
  :too_many_events   => "one step needed more than max_step_events events"
}
