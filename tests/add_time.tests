// How `add_time` changes a running timer, and when one that's left with no time fires.
import statechart { BadRule, Event, Flaw, Lamp, Machine, Op, Options, Rules, Timer }
import ./support/helpers { add_time, readings, score, scores, started }
import ./support/mine { Mine, drain, scoop }

const bonus = Event(1)
const penalty = Event(2)
const target = Event(4)
const raised = Event(5)

// Has the rush light a lamp and end on a timer, with a shot that adds to that and one that takes
// from it.
fn Mine.add_shots(edit self) -> Timer {
  @rules.light(@rush, Lamp(7))
  countdown = @rules.move_after(@rush, 30_000, @shaft, score(7))
  @rules.react(@rules.top(), bonus, add_time(countdown, 5000))
  @rules.react(@rules.top(), penalty, add_time(countdown, -5000))
  countdown
}

test "a shot adds to a running timer, and a penalty takes from it" {
  var mine = Mine(remembers: :nothing)
  countdown = mine.add_shots()
  var machine = started(mine.rules)
  expect machine.hit(bonus).is_empty() and machine.time_left(countdown) == 0
  _ = machine.hit(scoop)
  expect machine.time_left(countdown) == 30_000
  _ = machine.step(8000)
  expect machine.hit(bonus).is_empty() and machine.time_left(countdown) == 27_000
  for _ in 0..2 { _ = machine.hit(penalty) }
  expect machine.time_left(countdown) == 17_000
  expect machine.step(16_999).is_empty() and machine.is_active(mine.rush)
  expect machine.step(1) == [:lamp(Lamp(7), :off), :score(0, 7)] and machine.is_active(mine.shaft)

  // Its length is as it was.
  _ = machine.hit(scoop)
  expect machine.time_left(countdown) == 30_000
}

test "a player comes back to the changed time, which another player's shots don't touch" {
  var mine = Mine()
  countdown = mine.add_shots()
  var machine = mine.in_rush()
  _ = machine.step(8000)
  for event in [bonus, drain] { _ = machine.hit(event) }
  expect machine.player() == 1 and machine.is_active(mine.shaft)
  for event in [bonus, scoop] { _ = machine.hit(event) }
  expect machine.time_left(countdown) == 30_000
  _ = machine.hit(drain)
  expect machine.player() == 0 and machine.is_active(mine.rush)
  expect machine.time_left(countdown) == 27_000
}

test "a player's own shots don't change a mode's remembered time while it isn't active" {
  var rules = Rules()
  mode = rules.state(rules.top(), "mode", remembers: :child)
  away = rules.state(rules.top(), "away")
  timer = rules.react_after(rules.state(mode, "rush"), 100, score(1))
  change = add_time(timer, each(50, -50, -500))
  rules.move(mode, drain, away, change)
  rules.react(away, bonus, change)
  rules.move(away, scoop, mode, change)

  // The mode is active during these, but its child isn't.
  rules.on_entry(mode, change)
  rules.on_exit(mode, change)
  var machine = started(rules)
  _ = machine.step(30)
  for event in [drain, bonus, scoop] { expect machine.hit(event).is_empty() }
  expect machine.time_left(timer) == 70
}

test "a state's entry and exit actions can change its own timers" {
  var rules = Rules()
  mode = rules.state(rules.top(), "mode", remembers: :child)
  rush = rules.state(mode, "rush")
  timers = [rules.react_after(rush, 100, []), rules.react_after(rush, 100, [])]
  rules.on_entry(rush, add_time(timers[0], 20))
  rules.on_exit(rush, add_time(timers[1], -3))
  rules.move(mode, drain, mode)
  var machine = started(rules)
  expect readings(machine, timers) == [120, 100]
  _ = machine.hit(drain)
  expect readings(machine, timers) == [120, 97]
}

// The child's timer scores 1 and changes the top's, which scores 2.
fn nested_timers(childs_length: Int, change: Int) -> (Machine, Timer) {
  var rules = Rules()
  outer = rules.react_after(rules.top(), 1000, score(2))
  child = rules.state(rules.top(), "child")
  _ = rules.react_after(child, childs_length, score(1) + add_time(outer, change))
  (started(rules), outer)
}

test "adding to a timer that's due puts it off" {
  var (machine, outer) = nested_timers(1000, 300)
  expect machine.step(1000) == scores([1]) and machine.time_left(outer) == 300
  expect machine.step(300) == scores([2])
}

test "a timer that another leaves with no time fires in the same step" {
  var (machine, _) = nested_timers(800, -300)
  expect machine.step(800) == scores([1, 2])
}

test "a short move's actions change just the timer that they name" {
  var rules = Rules()
  (dark, lit) = (rules.state(rules.top(), "dark"), rules.state(rules.top(), "lit"))
  timers = [rules.react_after(rules.top(), 100, []), rules.react_after(rules.top(), 100, [])]
  rules.on_exit(dark, add_time(timers[1], 1))
  rules.move(dark, target, lit, [:push(4), :push(5), :multiply, :add_time(timers[1])])
  rules.on_entry(lit, add_time(timers[1], 300))
  var machine = started(rules)
  _ = machine.hit(target)
  expect readings(machine, timers) == [100, 421]
}

test "a timer that a hit leaves with no time fires in that hit, after its raised events" {
  var mine = Mine(remembers: :nothing)
  countdown = mine.add_shots()
  mine.rules.react(mine.rush, target, add_time(countdown, -40_000) + score(1) + [:raise(raised)])
  mine.rules.react(mine.rules.top(), raised, score(2))
  var machine = mine.in_rush()
  expect machine.hit(target) == scores([1, 2]) + [:lamp(Lamp(7), :off), :score(0, 7)]
  expect machine.is_active(mine.shaft) and machine.time_left(countdown) == 0
}

test "a repeating timer starts over with its usual length, and can fire twice with no step" {
  var rules = Rules()
  timer = rules.react_after(rules.top(), 1000, score(1), repeats: true)
  rules.react(rules.top(), bonus, add_time(timer, 500))
  rules.react(rules.top(), penalty, add_time(timer, -5000))
  var machine = started(rules)
  expect machine.hit(bonus).is_empty() and machine.step(1499).is_empty()
  expect machine.step(1) == scores([1]) and machine.time_left(timer) == 1000
  for _ in 0..2 {
    expect machine.hit(penalty) == scores([1]) and machine.time_left(timer) == 1000
  }
}

test "a repeating timer can add to its own next round, by an event that it raises" {
  var rules = Rules()
  timer = rules.react_after(rules.top(), 1000, score(1) + [:raise(raised)], repeats: true)
  rules.react(rules.top(), raised, add_time(timer, 500))
  var machine = started(rules)
  expect machine.step(1000) == scores([1]) and machine.time_left(timer) == 1500
  expect machine.step(1499).is_empty()
  expect machine.step(1) == scores([1])
}

test "the start can add to a timer, or fire it" {
  (change, left, state) = each((5000, 15_000, "armed"), (-10_000, 0, "spent"))
  var rules = Rules()
  (armed, spent) = (rules.state(rules.top(), "armed"), rules.state(rules.top(), "spent"))
  timer = rules.move_after(armed, 10_000, spent)
  rules.on_entry(armed, [:load(rules.variable(change)), :add_time(timer)])
  machine = started(rules)
  expect machine.time_left(timer) == left and machine.active_names() == ["top", state]
}

test "add_time accepts any number, and a spent timer stays spent" {
  var rules = Rules()
  timer = rules.react_after(rules.top(), 1000, score(1))
  rules.react(rules.top(), bonus, add_time(timer, Int.max_value()))
  rules.react(rules.top(), penalty, add_time(timer, Int.min_value()))
  var machine = started(rules)
  expect machine.hit(bonus).is_empty() and machine.time_left(timer) == 86_400_000
  expect machine.hit(penalty) == scores([1])
  expect machine.hit(each(bonus, penalty)).is_empty() and machine.time_left(timer) == 0
}

test "a raised event can put off a timer that the hit made due, and the excess is gone" {
  var mine = Mine(remembers: :nothing)
  countdown = mine.add_shots()
  mine.rules.react(mine.rush, target, add_time(countdown, -40_000) + [:raise(bonus)])
  var machine = mine.in_rush()
  expect machine.hit(target).is_empty() and machine.time_left(countdown) == 5000
}

test "a timer that's made due and then left doesn't fire, and comes back with 1 ms" {
  var mine = Mine()
  countdown = mine.add_shots()
  mine.rules.react(mine.rush, target, add_time(countdown, -40_000) + [:raise(drain)])
  var machine = mine.in_rush()
  expect machine.hit(target) == [:lamp(Lamp(7), :off)]
  expect machine.hit(drain) == [:lamp(Lamp(7), :on)] and machine.time_left(countdown) == 1
}

test "timers that are made due go in the usual order, each with its own raised events" {
  var rules = Rules()
  child = rules.state(rules.top(), "child")
  inner = rules.react_after(child, 900, score(2) + [:raise(raised)])
  last = rules.react_after(child, 700, score(1) + [:raise(raised)], when: [:push(0)])
  first = rules.react_after(rules.top(), 500, score(3) + add_time(inner, -900))
  second = rules.react_after(rules.top(), 100, score(4) + [:raise(raised)])
  cuts = [second, last, first].flat_map(timer => add_time(timer, -1000))
  rules.react(rules.top(), penalty, cuts + [:raise(raised)])
  rules.react(rules.top(), raised, score(9))
  var machine = started(rules, Options { max_raised: 1 })
  expect machine.hit(penalty) == scores([9, 3, 2, 9, 4, 9])
  expect readings(machine, [inner, last, first, second]) == [0, 0, 0, 0]
}

test "a condition can't change a timer" {
  var rules = Rules()
  timer = rules.react_after(rules.top(), 1000, score(1))
  when = add_time(timer, 5) + [:push(1)]
  var timed = copy rules
  rules.react(rules.top(), target, [], when)
  expect Machine(rules) fails BadRule { part: :condition(_), flaw: :effect_in_condition, .. }
  _ = timed.react_after(timed.top(), 10, [], when)
  expect Machine(timed) fails BadRule { part: :timer_condition(10), flaw: :effect_in_condition, .. }
}

test "add_time takes the stack's one number" {
  var rules = Rules()
  timer = rules.react_after(rules.top(), 1000, [])
  (pushes, flaw) = each((0, Flaw.missing_value), (2, :unused_value))
  rules.react(rules.top(), target, List.filled(pushes, Op.push(5)) + [:add_time(timer)])
  expect Machine(rules) fails BadRule { state: "top", part: :action(target), flaw }
}
