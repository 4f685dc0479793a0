// Timers that make each other due, with no time passing.
import statechart { Coil, Event, Machine, Op, Options, Rules }
import ./support/helpers { add_time, score, scores, started }

const again = Event(0)

// Returns rules with a timer that repeats every 10 ms, and then fires that many more times at once.
fn volleys(extra: Int) -> Rules {
  var rules = Rules()
  fired = rules.variable()
  count: List<Op> = [:load(fired), :push(1), :add, :push(extra + 1), :remainder, :store(fired)]
  timer = rules.react_after(rules.top(), 10, score(1) + count + [:raise(again)], repeats: true)
  rules.react(rules.top(), again, add_time(timer, -10), when: [:load(fired)])
  rules
}

test "a timer that keeps making itself due faults, and doesn't hang a step or a hit" {
  var rules = Rules()
  timer = rules.react_after(rules.top(), 10, [:hold(Coil(4)), :raise(again)], repeats: true)
  rules.react(rules.top(), again, add_time(timer, -10))
  var machine = started(rules)
  if each(true, false) {
    expect machine.step(10) fails :too_many_firings
  } else {
    expect machine.hit(again) fails :too_many_firings
  }

  expect not machine.is_running and machine.time_left(timer) == 0
  expect machine.releases() == [:release(Coil(4))]
}

test "nor does a state that times out as it's entered hang the start" {
  var rules = Rules()
  armed = rules.state(rules.top(), "armed")
  timer = rules.move_after(armed, 10, armed)
  rules.on_entry(armed, add_time(timer, -10))
  var machine = Machine(rules)
  expect machine.start() fails :too_many_firings
  expect machine.active_names().is_empty()
}

test "hits with no step between them don't share the limit" {
  var rules = Rules()
  timer = rules.react_after(rules.top(), 10, score(1), repeats: true)
  rules.react(rules.top(), again, add_time(timer, -10))
  var machine = started(rules, Options { max_raised: 0 })
  for _ in 0..5 { expect machine.hit(again) == scores([1]) }
}

test "the limit is for each millisecond, however the time is sliced" {
  (max_raised, slice) = (each(1, 5, 1000), each(u16(1), 10, 30))
  var machine = started(volleys(max_raised), Options { max_raised }), fired = 0
  for _ in 0..30 / slice { fired += machine.step(slice).size }
  expect fired == 3 * (1 + max_raised)

  machine = started(volleys(max_raised + 1), Options { max_raised })
  expect machine.step(10) fails :too_many_firings
}

test "every timer can fire once in a millisecond, whatever the limit" {
  var rules = Rules()
  for number in 0..50 {
    _ = rules.react_after(rules.top(), 1, score(number), repeats: true)
  }

  var machine = started(rules, Options { max_raised: 0 })
  expect machine.step(3) == scores(List.filled_by(150, index => index % 50))
}
