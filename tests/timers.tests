import statechart { BadRule, Event, Machine, Op, Rules }

const target = Event(0)

test "a timer is from 1 ms to a day long" {
  var rules = Rules()
  _ = rules.react_after(rules.top(), each(1, 86_400_000), [])
  expect Machine(rules) succeeds

  ms = each(Int.min_value(), -1, 0, 86_400_001, (1 << 32) + 1, Int.max_value())
  _ = rules.move_after(rules.state(rules.top(), "armed"), ms, rules.top())
  expect Machine(rules) fails BadRule { state: "armed", part: :timer(ms), flaw: :bad_length }
}

fn refusal(rules: Rules) -> Text {
  _ = Machine(rules) catch bad { return "{bad}" }
  "accepted"
}

test "a refusal says which timer is wrong, and how" {
  (ms, action, when, message) = each(
    (0, List<Op>(), List<Op>(), "a timer of 0 ms isn't from 1 to 86,400,000 ms long"),
    (5, [:score], [], "the action of a timer of 5 ms takes a number that it hasn't pushed"),
    (
      6,
      [],
      [:player, :player],
      "the condition of a timer of 6 ms pushes a number that it doesn't use",
    ),
  )
  var rules = Rules()
  _ = rules.react_after(rules.top(), ms, action, when)
  expect refusal(rules) == "in top, {message}"
}

test "a timer can only change the player if it leaves every mode" {
  var rules = Rules()
  ball = rules.parallel(rules.top(), "ball", remembers: :everything)
  away = rules.state(rules.top(), "away")
  (saver, mine) = (rules.state(ball, "saver"), rules.state(ball, "mine"))
  (armed, spent) = (rules.state(saver, "armed"), rules.state(saver, "spent"))
  for name in ["shaft", "rush"] { _ = rules.state(mine, name) }
  _ = rules.move_after(armed, 10, away, [:push(1), :set_player])
  expect Machine(rules) succeeds

  _ = rules.move_after(armed, 20, spent, [:push(1), :set_player])
  expect Machine(rules) fails BadRule {
    state: "armed",
    part: :timer_action(20),
    flaw: :mode_stays_active("ball"),
  }
}

test "entering a state starts its timers, and leaving it stops them" {
  var rules = Rules()
  (dark, lit) = (rules.state(rules.top(), "dark"), rules.state(rules.top(), "lit"))
  timers = [
    rules.react_after(rules.top(), 30, []),
    rules.react_after(lit, 10, []),
    rules.move_after(lit, 20, dark),
  ]

  // These moves are short enough to be hops, but for the timers.
  rules.move(dark, target, lit)
  rules.move(lit, target, dark)
  var machine = Machine(rules)
  expect timers.map(timer => machine.time_left(timer)) == [0, 0, 0]
  _ = machine.start()
  expect timers.map(timer => machine.time_left(timer)) == [30, 0, 0]
  _ = machine.hit(target)
  expect timers.map(timer => machine.time_left(timer)) == [30, 10, 20]
  _ = if each(true, false) { machine.hit(target).size } else { machine.start().size }
  expect timers.map(timer => machine.time_left(timer)) == [30, 0, 0]
}
