// The three limits that stop rules from hanging the table.
import statechart { Coil, Command, Event, Machine, Op, Options, Rules }
import ../bench/storm { storm }
import ./support/helpers { add_time, score, scores, started }

const target = Event(0)
const raised = Event(1)
const again = Event(2)

// First comes the limit on the events that one hit or firing raises.

// Returns a machine in which a hit raises that many events, one after another.
fn countdown(count: Int, options: Options) -> Machine {
  var rules = Rules()
  left = rules.variable(count)
  rules.react(
    rules.top(),
    target,
    [:load(left), :push(1), :subtract, :store(left), :raise(target)],
    when: [:load(left)],
  )

  started(rules, options)
}

test "a hit may raise max_raised events, and no more" {
  limit = each(0, 1, 1000)
  var within = countdown(limit, Options { max_raised: limit })
  var over = countdown(limit + 1, Options { max_raised: limit })
  expect within.hit(target).is_empty()
  expect over.hit(target) fails :too_many_raised
}

test "events that raise each other without end are a fault, and not a hang" {
  var machine = countdown(-1, Options {})
  expect machine.hit(target) fails :too_many_raised
  expect machine.start().is_empty()
}

test "the limit on raised events is for each firing" {
  var rules = Rules()
  _ = rules.react_after(rules.top(), 1, [:raise(raised)], repeats: true)
  rules.react(rules.top(), raised, score(1))
  var machine = started(rules, Options { max_raised: 1 })
  expect machine.step(65_535) == scores(List.filled(65_535, 1))

  _ = rules.react_after(rules.top(), 5, [:raise(raised), :raise(raised)])
  machine = started(rules, Options { max_raised: 1 })
  expect machine.step(5) fails :too_many_raised
}

// Next is the limit on the firings in one millisecond, for timers that make each other due.

// Returns rules with a timer that repeats every 10 ms, and then fires that many more times at once.
fn volleys(extra: Int) -> Rules {
  var rules = Rules()
  fired = rules.variable()
  count: List<Op> = [:load(fired), :push(1), :add, :push(extra + 1), :remainder, :store(fired)]
  timer = rules.react_after(rules.top(), 10, score(1) + count + [:raise(again)], repeats: true)
  rules.react(rules.top(), again, add_time(timer, -10), when: [:load(fired)])
  rules
}

test "a timer that keeps making itself due faults, and doesn't hang a step or a hit" {
  var rules = Rules()
  timer = rules.react_after(rules.top(), 10, [:hold(Coil(4)), :raise(again)], repeats: true)
  rules.react(rules.top(), again, add_time(timer, -10))
  var machine = started(rules)
  if each(true, false) {
    expect machine.step(10) fails :too_many_firings
  } else {
    expect machine.hit(again) fails :too_many_firings
  }

  expect not machine.is_running and machine.time_left(timer) == 0
  expect machine.releases() == [:release(Coil(4))]
}

test "a state that times out as it's entered faults, and doesn't hang the start" {
  var rules = Rules()
  armed = rules.state(rules.top(), "armed")
  timer = rules.move_after(armed, 10, armed)
  rules.on_entry(armed, add_time(timer, -10))
  var machine = Machine(rules)
  expect machine.start() fails :too_many_firings
  expect machine.active_names().is_empty()
}

test "hits with no step between them don't share the limit on firings" {
  var rules = Rules()
  timer = rules.react_after(rules.top(), 10, score(1), repeats: true)
  rules.react(rules.top(), again, add_time(timer, -10))
  var machine = started(rules, Options { max_raised: 0 })
  for _ in 0..5 { expect machine.hit(again) == scores([1]) }
}

test "the limit on firings is for each millisecond, however the time is sliced" {
  (max_raised, slice) = (each(1, 5, 1000), each(u16(1), 10, 30))
  var machine = started(volleys(max_raised), Options { max_raised }), fired = 0
  for _ in 0..30 / slice { fired += machine.step(slice).size }
  expect fired == 3 * (1 + max_raised)

  machine = started(volleys(max_raised + 1), Options { max_raised })
  expect machine.step(10) fails :too_many_firings
}

test "every timer can fire once in a millisecond, whatever max_raised is" {
  var rules = Rules()
  for number in 0..50 {
    _ = rules.react_after(rules.top(), 1, score(number), repeats: true)
  }

  var machine = started(rules, Options { max_raised: 0 })
  expect machine.step(3) == scores(List.filled_by(150, index => index % 50))
}

// Last is the limit on all the events of one step.

test "a step can have a million events, and no more" {
  var rules = Rules()
  rules.on_entry(rules.top(), [:hold(Coil(4))])
  timers = List.filled_by(16, _ => rules.react_after(rules.top(), 1, score(1), repeats: true))
  var machine = started(rules)
  expect machine.step(62_500).size == 1_000_000
  expect machine.step(1) == scores(List.filled(16, 1))

  _ = machine.start()
  expect machine.step(62_501) fails :too_many_events
  expect machine.step(0) fails :not_running
  expect machine.active_names().is_empty() and machine.time_left(timers[0]) == 0
  expect machine.releases() == [:release(Coil(4))]
}

test "rules that stay inside the limits on raised events and firings can't hang a step" {
  var machine = started(storm())
  expect machine.step(1).is_empty()
  expect machine.step(each(2, 65_535)) fails :too_many_events
}

test "each timer's turn and raised event counts toward its own step's limit, and a hit has none" {
  var rules = Rules()
  _ = rules.react_after(rules.top(), 10, [:raise(raised)], repeats: true)
  _ = rules.react_after(rules.top(), 25, score(9), when: [:push(0)], repeats: true)
  rules.react(rules.top(), raised, score(1))
  rules.react(rules.top(), target, List.filled(6, Op.raise(raised)))
  var machine = started(rules, Options { max_step_events: 5 })
  expect machine.step(29) == scores([1, 1]) and machine.step(1) == scores([1])
  _ = machine.start()
  expect machine.step(30) fails :too_many_events
  _ = machine.start()
  expect machine.hit(target) == scores(List.filled(6, 1))

  machine = started(rules, Options { max_step_events: 4 })
  expect machine.step(24) == scores([1, 1])
  _ = machine.start()
  expect machine.step(25) fails :too_many_events
}

test "with max_step_events at 0, a hit or the start can still fire a timer, but a step can't" {
  var rules = Rules()
  timer = rules.react_after(rules.top(), 10, [:raise(raised)], repeats: true)
  rules.react(rules.top(), raised, score(1))
  rules.on_entry(rules.top(), add_time(timer, -10))
  rules.react(rules.top(), target, add_time(timer, -10))
  var machine = Machine(rules, Options { max_step_events: 0 })
  expect machine.start() == scores([1]) and machine.hit(target) == scores([1])
  expect machine.step(9).is_empty()
  expect machine.step(1) fails :too_many_events
}

fn step_with_two_raised(max_raised: Size, max_step_events: Size) -> List<Command> {
  var rules = Rules()
  _ = rules.react_after(rules.top(), 10, [:raise(target), :raise(raised)])
  var machine = started(rules, Options { max_raised, max_step_events })
  machine.step(10).list()
}

test "max_raised faults before a step's limit does, and events that nothing takes count for both" {
  expect step_with_two_raised(1, 1) fails :too_many_raised
  expect step_with_two_raised(2, each(1, 2)) fails :too_many_events
  expect step_with_two_raised(2, 3).is_empty()
}
