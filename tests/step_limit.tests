// The limit on all the events of one step.
import statechart { Coil, Event, Machine, Op, Options, Rules }
import ./added_time { add_time }
import ./steps { score, scores, started }

test "a step can have a million events, and no more" {
  var rules = Rules()
  rules.on_entry(rules.top(), [:hold(Coil(4))])
  timers = List.filled_by(16, _ => rules.react_after(rules.top(), 1, score(1), repeats: true))
  var machine = started(rules)
  expect machine.step(62_500).size == 1_000_000
  expect machine.step(1) == scores(List.filled(16, 1))

  _ = machine.start()
  expect machine.step(62_501) fails :too_many_events
  expect machine.step(0) fails :not_running
  expect machine.active_names().is_empty() and machine.time_left(timers[0]) == 0
  expect machine.releases() == [:release(Coil(4))]
}

// Returns rules whose timer fires 999 times in each millisecond, and raises 999 events each time.
fn storm() -> Rules {
  var rules = Rules()
  fired = rules.variable()
  count: List<Op> = [:load(fired), :push(1), :add, :push(999), :remainder, :store(fired)]
  timer = rules.react_after(rules.top(), 1, count + [:raise(Event(1))], repeats: true)
  for event in 1..999 {
    rules.react(rules.top(), Event(event), [:raise(Event(event + 1))])
  }

  rules.react(rules.top(), Event(999), add_time(timer, -1), when: [:load(fired)])
  rules
}

test "rules that stay inside the other limits can't hang a step" {
  var machine = started(storm())
  expect machine.step(1).is_empty()
  expect machine.step(2) fails :too_many_events
}
