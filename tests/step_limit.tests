// The limit on all the events of one step.
import statechart { Coil, Command, Event, Machine, Op, Options, Rules }
import ../bench/storm { storm }
import ./support/helpers { add_time, score, scores, started }

test "a step can have a million events, and no more" {
  var rules = Rules()
  rules.on_entry(rules.top(), [:hold(Coil(4))])
  timers = List.filled_by(16, _ => rules.react_after(rules.top(), 1, score(1), repeats: true))
  var machine = started(rules)
  expect machine.step(62_500).size == 1_000_000
  expect machine.step(1) == scores(List.filled(16, 1))

  _ = machine.start()
  expect machine.step(62_501) fails :too_many_events
  expect machine.step(0) fails :not_running
  expect machine.active_names().is_empty() and machine.time_left(timers[0]) == 0
  expect machine.releases() == [:release(Coil(4))]
}

test "rules that stay inside the other limits can't hang a step" {
  var machine = started(storm())
  expect machine.step(1).is_empty()
  expect machine.step(each(2, 65_535)) fails :too_many_events
}

test "each timer's turn and each raised event counts, in its own step and not in a hit" {
  (raised, target) = (Event(0), Event(1))
  var rules = Rules()
  _ = rules.react_after(rules.top(), 10, [:raise(raised)], repeats: true)
  _ = rules.react_after(rules.top(), 25, score(9), when: [:push(0)], repeats: true)
  rules.react(rules.top(), raised, score(1))
  rules.react(rules.top(), target, List.filled(6, Op.raise(raised)))
  var machine = started(rules, Options { max_step_events: 5 })
  expect machine.step(29) == scores([1, 1]) and machine.step(1) == scores([1])
  _ = machine.start()
  expect machine.step(30) fails :too_many_events
  _ = machine.start()
  expect machine.hit(target) == scores(List.filled(6, 1))

  machine = started(rules, Options { max_step_events: 4 })
  expect machine.step(24) == scores([1, 1])
  _ = machine.start()
  expect machine.step(25) fails :too_many_events
}

test "with a limit of 0, a hit or the start can still fire a timer, but a step can't" {
  raised = Event(0)
  var rules = Rules()
  timer = rules.react_after(rules.top(), 10, [:raise(raised)], repeats: true)
  rules.react(rules.top(), raised, score(1))
  rules.on_entry(rules.top(), add_time(timer, -10))
  rules.react(rules.top(), Event(1), add_time(timer, -10))
  var machine = Machine(rules, Options { max_step_events: 0 })
  expect machine.start() == scores([1]) and machine.hit(Event(1)) == scores([1])
  expect machine.step(9).is_empty()
  expect machine.step(1) fails :too_many_events
}

fn step_with_two_raised(max_raised: Size, max_step_events: Size) -> List<Command> {
  var rules = Rules()
  _ = rules.react_after(rules.top(), 10, [:raise(Event(0)), :raise(Event(1))])
  var machine = started(rules, Options { max_raised, max_step_events })
  machine.step(10).list()
}

test "an event that passes both limits faults for too many raised, and one nobody takes counts" {
  expect step_with_two_raised(1, 1) fails :too_many_raised
  expect step_with_two_raised(2, each(1, 2)) fails :too_many_events
  expect step_with_two_raised(2, 3).is_empty()
}
