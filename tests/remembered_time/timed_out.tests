// A state that its own timer ended starts afresh when memory brings it back, and no other does.
import statechart { Coil, Command, Event, Op, Rules, Timer }
import ../support/helpers { add_time, other_player, readings, score, scores, started }
import ../support/mine { Mine, scoop }
import ../support/timed_ball { TimedBall }

const come_back = Event(0)
const unheard = Event(1)
const relay = Event(2)
const time_up = Event(3)

test "a mode that timed out doesn't come back endless" {
  var table = TimedBall(after_rush: "away")
  table.rules.move(table.states["away"], come_back, table.states["ball"])
  var machine = started(table.rules)
  _ = machine.hit(scoop)
  _ = machine.step(30_000)
  _ = machine.hit(come_back)
  expect machine.is_active(table.states["spent"])
    and readings(machine, table.timers) == [0, 30_000, 5000]
}

test "a state starts afresh if its timer goes straight back to it, even for another player" {
  var table = TimedBall()
  action: List<Op> = each([], other_player)
  short = table.rules.move_after(table.states["armed"], 4000, table.states["ball"], action)
  var machine = started(table.rules)
  for _ in 0..3 {
    _ = machine.step(4000)
    expect readings(machine, [table.timers[0], short]) == [10_000, 4000]
  }
}

test "a spent timer inside a mode that timed out stays spent, unless it's forgotten" {
  pulse = Command.pulse(Coil(4), 30)
  (forgets, left, pulse_count) = each((false, 0, 0), (true, 5000, 1))
  var rules = Rules()
  shaft = rules.state(rules.top(), "shaft")
  rush = rules.state(rules.top(), "rush", remembers: :everything)
  timers = [
    rules.move_after(rush, 30_000, shaft),
    rules.react_after(rules.state(rush, "slow"), 5000, [:pulse(Coil(4), 30)]),
  ]

  action: List<Op> = if forgets { [:forget(rush)] } else { [] }
  rules.move(shaft, scoop, rush, action)
  var machine = started(rules)
  _ = machine.hit(scoop)
  expect machine.step(30_000) == [pulse]
  _ = machine.hit(scoop)
  expect readings(machine, timers) == [30_000, left]
  expect machine.step(8000) == List.filled(pulse_count, pulse)
}

// Has the rush end on an event. Returns a timer that raises the given one, and a warning.
fn Mine.add_ending(edit self, raised: Event) -> List<Timer> {
  @rules.move(@mine, time_up, @away)
  @rules.move(@away, come_back, @mine)
  @rules.react(@rules.top(), relay, [:raise(time_up)])
  [
    @rules.react_after(@rush, 30_000, [:raise(raised)]),
    @rules.react_after(@rush, 5000, score(1) + [:raise(unheard)]),
  ]
}

test "a mode that's ended by an event that its timer raised starts afresh" {
  var mine = Mine()
  timers = mine.add_ending(each(time_up, relay))
  var machine = mine.in_rush()
  expect machine.step(30_000) == scores([1]) and machine.is_active(mine.away)
  _ = machine.hit(come_back)
  expect machine.is_active(mine.rush) and readings(machine, timers) == [30_000, 5000]
  expect machine.step(29_999) == scores([1]) and machine.is_active(mine.rush)
  expect machine.step(1).is_empty() and machine.is_active(mine.away)
}

test "a mode that a hit ends keeps its time, even just after its warning" {
  (played, left) = each((u16(8000), 22_000), (5000, 25_000))
  var mine = Mine()
  timers = mine.add_ending(time_up)
  var machine = mine.in_rush()
  _ = machine.step(played)
  for event in [time_up, come_back] { _ = machine.hit(event) }
  expect readings(machine, timers) == [left, 0]
}

test "a mode that another state's timer ends keeps its time, even as its warning fires" {
  var mine = Mine()
  timers = mine.add_ending(time_up)
  _ = mine.rules.react_after(mine.rules.top(), 5000, [:raise(time_up)])
  var machine = mine.in_rush()
  expect machine.step(5000) == scores([1]) and machine.is_active(mine.away)
  _ = machine.hit(come_back)
  expect readings(machine, timers) == [25_000, 0]
}

test "a mode keeps its time if it's ended by another state's timer that its own made due" {
  var mine = Mine()
  mine.rules.move(mine.mine, time_up, mine.away)
  mine.rules.move(mine.away, come_back, mine.mine)
  outer = mine.rules.react_after(mine.rules.top(), 60_000, [:raise(time_up)])
  timers = [
    mine.rules.react_after(mine.rush, 5000, add_time(outer, -60_000)),
    mine.rules.react_after(mine.rush, 30_000, []),
  ]

  var machine = mine.in_rush()
  _ = machine.step(5000)
  expect machine.is_active(mine.away)
  _ = machine.hit(come_back)
  expect machine.is_active(mine.rush) and readings(machine, timers) == [0, 25_000]
}

test "a timer that's only a warning times its state out, if its event leaves the state" {
  var mine = Mine()
  timers = mine.add_ending(time_up)
  mine.rules.move(mine.mine, unheard, mine.away)
  var machine = mine.in_rush()
  _ = machine.step(5000)
  _ = machine.hit(come_back)
  expect readings(machine, timers) == [30_000, 5000]
}

test "the states inside, beside and around the one that timed out are as they were" {
  var rules = Rules()
  ball = rules.parallel(rules.top(), "ball", remembers: :everything)
  away = rules.state(rules.top(), "away")
  (saver, rush) = (rules.state(ball, "saver"), rules.state(ball, "rush"))
  timers = [
    rules.react_after(rush, 30_000, [:raise(time_up)]),
    rules.react_after(rules.state(rush, "slow"), 45_000, []),
    rules.react_after(saver, 50_000, []),
    rules.react_after(ball, 60_000, []),
  ]

  rules.move(ball, time_up, away)
  rules.move(away, come_back, ball)
  var machine = started(rules)
  _ = machine.step(30_000)
  _ = machine.hit(come_back)
  expect readings(machine, timers) == [30_000, 15_000, 20_000, 60_000]
}

// The exit action takes 100 from each stay, so only a stay that's remembered comes back with less.
test "only the stay in which the timer fired starts afresh" {
  var mine = Mine()
  timer = if each(true, false) {
    mine.rules.react_after(mine.rush, 1000, [:raise(scoop), :raise(time_up)])
  } else {
    mine.rules.move_after(mine.rush, 1000, mine.rush, [:raise(time_up)])
  }

  mine.rules.on_exit(mine.rush, add_time(timer, -100))
  mine.rules.move(mine.rush, scoop, mine.rush)
  _ = mine.add_ending(time_up)
  var machine = mine.in_rush()
  _ = machine.step(1000)
  _ = machine.hit(come_back)
  expect machine.time_left(timer) == 900
}

test "an entry action changes the timers of a state that timed out" {
  var mine = Mine()
  timers = mine.add_ending(time_up)
  mine.rules.on_entry(mine.rush, add_time(timers[0], 5000))
  var machine = mine.in_rush()
  _ = machine.step(35_000)
  _ = machine.hit(come_back)
  expect readings(machine, timers) == [35_000, 5000]
}
