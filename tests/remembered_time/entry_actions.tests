// An entry action can't change the time that its move brings back, but can change any other.
import statechart { Event, Op, Rules, Timer }
import ../support/helpers { add_time, score, scores, started }
import ../support/mine { Mine, come_back_after, drain, scoop }

const relay = Event(0)

// Has the rush end after 30,000, with that much added as it's entered.
fn Mine.add_countdown(edit self, added: Int) -> Timer {
  countdown = @rules.move_after(@rush, 30_000, @shaft)
  @rules.on_entry(@rush, add_time(countdown, added))
  countdown
}

test "an entry action adds its time once for each player, and not on every ball" {
  var mine = Mine()
  countdown = mine.add_countdown(5000)
  mine.rules.on_entry(mine.rush, score(1))
  var machine = mine.in_rush()
  expect machine.time_left(countdown) == 35_000
  _ = machine.step(8000)
  for event in [drain, scoop] { _ = machine.hit(event) }
  expect machine.player() == 1 and machine.time_left(countdown) == 35_000

  // The rest of the action still runs.
  expect machine.hit(drain) == scores([1]) and machine.time_left(countdown) == 27_000
  _ = come_back_after(edit machine, 0)
  expect machine.time_left(countdown) == 27_000

  _ = machine.step(27_000)
  _ = machine.hit(scoop)
  expect machine.time_left(countdown) == 35_000
}

test "a player comes back with what they had, even if that's just the timer's length" {
  (added, played, left) = each((5000, u16(5000), 30_000), (-15_000, 8000, 7000))
  var mine = Mine()
  countdown = mine.add_countdown(added)
  var machine = mine.in_rush()
  _ = come_back_after(edit machine, played)
  expect machine.is_active(mine.rush) and machine.time_left(countdown) == left
}

test "an inner state's entry action can't change remembered time, but an event it raises can" {
  (is_raised, left) = each((false, 27_000), (true, 32_000))
  var mine = Mine()
  countdown = mine.rules.move_after(mine.rush, 30_000, mine.shaft)
  if is_raised {
    mine.rules.on_entry(mine.rush, [:raise(relay)])
    mine.rules.react(mine.rules.top(), relay, add_time(countdown, 5000))
  } else {
    mine.rules.on_entry(mine.rules.state(mine.rush, "slow"), add_time(countdown, 5000))
  }

  var machine = mine.in_rush()
  expect machine.time_left(countdown) == 35_000
  _ = come_back_after(edit machine, 8000)
  expect machine.time_left(countdown) == left
}

test "an entry action still changes a timer whose state stayed active" {
  var mine = Mine()
  _ = mine.rules.move_after(mine.rush, 30_000, mine.shaft)
  timer = mine.rules.react_after(mine.rules.top(), 60_000, [])
  mine.rules.on_entry(mine.rush, add_time(timer, 5000))
  var machine = mine.in_rush()
  expect machine.time_left(timer) == 65_000
  _ = come_back_after(edit machine, 8000)
  expect machine.time_left(timer) == 62_000
}

test "an entry action changes a first child's timer, for a player who has nothing remembered" {
  var mine = Mine()
  timer = mine.rules.react_after(mine.shaft, 100, [])
  mine.rules.on_entry(mine.shaft, add_time(timer, 20))
  mine.rules.move(mine.mine, relay, mine.mine, [each(Op.forget(mine.mine), :new_game)])
  var machine = started(mine.rules)
  for event in [drain, relay] {
    _ = machine.step(30)
    _ = machine.hit(event)
    expect machine.time_left(timer) == 120
  }
}

test "an entry action changes a timer that an earlier move on the same hit brought back" {
  var rules = Rules()
  ball = rules.parallel(rules.top(), "ball")
  mode = rules.state(rules.state(ball, "left"), "mode", remembers: :child)
  timer = rules.react_after(rules.state(mode, "rush"), 100, [])
  right = rules.state(ball, "right")
  (dark, lit) = (rules.state(right, "dark"), rules.state(right, "lit"))
  rules.on_entry(lit, add_time(timer, 5))
  rules.move(mode, scoop, mode)
  rules.move(dark, scoop, lit)

  // With a timer, the second move is no longer a short one.
  if each(false, true) { _ = rules.react_after(lit, 100, []) }
  var machine = started(rules)
  _ = machine.step(30)
  _ = machine.hit(scoop)
  expect machine.time_left(timer) == 75
}
