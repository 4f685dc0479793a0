// Which states get back the time that a player had left, and which start afresh.
import statechart { Event, Op, Rules, Timer }
import ../support/helpers { readings, score, scores, started }
import ../support/mine { drain, scoop }
import ../support/timed_ball { TimedBall, leave }

const come_back = Event(0)
const raised = Event(1)

test "each player comes back to their own time" {
  table = TimedBall()
  var machine = started(table.rules)
  _ = machine.hit(scoop)
  expect machine.step(8000) == scores([1])
  _ = machine.hit(drain)
  expect machine.is_active(table.states["shaft"])
    and readings(machine, table.timers) == [10_000, 0, 0]
  _ = machine.hit(scoop)
  expect machine.step(20_000) == [:score(1, 1)]
  _ = machine.hit(drain)
  expect readings(machine, table.timers) == [10_000, 22_000, 0]
  expect machine.step(21_999).is_empty() and machine.is_active(table.states["rush"])
  expect machine.step(1).is_empty() and machine.is_active(table.states["shaft"])
  _ = machine.hit(drain)
  expect machine.player() == 1 and readings(machine, table.timers) == [10_000, 10_000, 0]
}

test "a state that's named or forgotten starts afresh, and time away doesn't count" {
  (target, forgotten, times) = each(
    ("ball", "away", [2000, 22_000, 0]),
    ("rush", "away", [2000, 30_000, 5000]),
    ("mine", "away", [2000, 22_000, 0]),
    ("ball", "saver", [10_000, 22_000, 0]),
    ("ball", "rush", [2000, 22_000, 0]),
    ("ball", "ball", [10_000, 0, 0]),
  )
  var table = TimedBall()
  table.rules.move(table.states["away"], come_back, table.states[target], [
    :forget(table.states[forgotten]),
  ])
  var machine = started(table.rules)
  _ = machine.hit(scoop)
  _ = machine.step(8000)
  _ = machine.hit(leave)
  expect machine.step(60_000).is_empty()
  _ = machine.hit(come_back)
  expect readings(machine, table.timers) == times
}

test "a new game and a new start clear every player's time" {
  var table = TimedBall()
  table.rules.move(table.states["ball"], come_back, table.states["ball"], [:new_game])
  table.rules.move(table.states["ball"], raised, table.states["ball"], [:push(1), :set_player])
  var machine = started(table.rules)
  _ = machine.step(3000)
  _ = machine.hit(raised)
  _ = machine.step(4000)
  _ = if each(true, false) { machine.hit(come_back).size } else { machine.start().size }
  expect machine.time_left(table.timers[0]) == 10_000
  _ = machine.hit(raised)
  expect machine.time_left(table.timers[0]) == 10_000
}

test "forgetting and a new game don't touch a timer whose state stays active" {
  var rules = Rules()
  timer = rules.react_after(rules.state(rules.top(), "attract"), 100, [])
  rules.react(rules.top(), scoop, [each(Op.forget(rules.top()), :new_game)])
  var machine = started(rules)
  _ = machine.step(30)
  _ = machine.hit(scoop)
  expect machine.time_left(timer) == 70
}

test "timers that are due together go from the inside out, and one that missed its turn has 1 ms" {
  var rules = Rules()
  ball = rules.parallel(rules.top(), "ball", remembers: :everything)
  away = rules.state(rules.top(), "away")
  (left, right) = (rules.state(ball, "left"), rules.state(ball, "right"))
  inner = rules.state(left, "inner")
  var timers: List<Timer> = [
    rules.react_after(ball, 1000, score(5)),
    rules.react_after(right, 1000, score(4)),
    rules.react_after(left, 1000, score(3)),
    rules.react_after(inner, 1000, score(1) + [:raise(raised)]),
  ]

  rules.react(rules.top(), raised, score(9))
  rules.move(away, come_back, ball)
  var staying = copy rules
  _ = staying.react_after(inner, 1000, score(2))
  var machine = started(staying)
  expect machine.step(1000) == scores([1, 9, 2, 3, 4, 5])

  timers.push(rules.move_after(inner, 1000, away, score(2)))
  machine = started(rules)
  expect machine.step(1000) == scores([1, 9, 2])
  _ = machine.hit(come_back)
  expect readings(machine, timers) == [1000, 1, 1, 1000, 1000]
  expect machine.step(1) == scores([3, 4])
}

test "a mode that remembers its child brings back just that child's time" {
  var rules = Rules()
  ball = rules.parallel(rules.top(), "ball")
  mode = rules.state(ball, "mode", remembers: :child)
  child = rules.state(mode, "child")
  grandchild = rules.state(child, "grandchild", remembers: :child)
  states = [mode, child, grandchild, rules.state(ball, "beside")]
  timers = states.map(state => rules.react_after(state, 100, []))
  rules.move(ball, drain, ball)
  var machine = started(rules)
  _ = machine.step(30)
  _ = machine.hit(drain)
  expect readings(machine, timers) == [100, 70, 100, 100]
}

// Memory has no child to choose here, so without the timer this move would be a hop.
test "a region with no children comes back with its time, beside one that's named" {
  var rules = Rules()
  away = rules.state(rules.top(), "away")
  ball = rules.parallel(rules.top(), "ball", remembers: :everything)
  named = rules.state(ball, "named")
  timer = rules.react_after(rules.state(ball, "beside"), 100, [])
  rules.move(away, come_back, named)
  rules.move(ball, leave, away)
  var machine = started(rules)
  _ = machine.hit(come_back)
  _ = machine.step(30)
  for event in [leave, come_back] { _ = machine.hit(event) }
  expect machine.time_left(timer) == 70
}
