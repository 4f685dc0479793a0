// What a timed mode's timers do when a player drains, and memory brings the mode back.
import statechart { Coil, Command, Event, Op, Rules, Timer }
import ./support/helpers { add_time, readings, score, scores, started }
import ./support/mine { Mine, come_back_after, drain, scoop }

const plain_return = Event(2)
const unheard = Event(3)
const relay = Event(8)
const time_up = Event(9)

const magnet = Coil(5)

// Has the rush hold the magnet, and returns its three timers. The first has the given action.
fn Mine.add_magnet(edit self, action: [Op]) -> List<Timer> {
  @rules.on_entry(@rush, [:hold(magnet)])
  @rules.on_exit(@rush, [:release(magnet)])
  [
    @rules.react_after(@rush, 2000, action),
    @rules.react_after(@rush, 1000, score(1)),
    @rules.move_after(@rush, 30_000, @shaft),
  ]
}

test "a magnet that's held again is let go again, with all of that timer's action" {
  (extra, scored) = each((List<Op>(), List<Command>()), (score(2), scores([2])))
  var mine = Mine()
  timers = mine.add_magnet([Op.release(magnet)] + extra)
  var machine = mine.in_rush()
  expect come_back_after(edit machine, 3000) == [:hold(magnet)]
  expect readings(machine, timers) == [2000, 0, 27_000]
  expect machine.step(1999).is_empty()
  expect machine.step(1) == [Command.release(magnet)] + scored
}

test "a timer that hasn't let go yet goes on with its time" {
  var mine = Mine()
  timers = mine.add_magnet([:release(magnet)])
  var machine = mine.in_rush()
  _ = come_back_after(edit machine, 1500)
  expect readings(machine, timers) == [500, 0, 28_500]
}

test "a magnet's timer that was spent on a failed condition starts afresh too" {
  var mine = Mine()
  is_ready = mine.rules.variable()
  mine.rules.on_entry(mine.rush, [:hold(magnet)])
  timer = mine.rules.react_after(mine.rush, 2000, [:release(magnet)], when: [:load(is_ready)])
  mine.rules.react(mine.rules.top(), relay, [:push(1), :store(is_ready)])
  var machine = mine.in_rush()
  expect machine.step(3000).is_empty() and machine.time_left(timer) == 0
  _ = machine.hit(relay)
  expect come_back_after(edit machine, 0) == [:hold(magnet)] and machine.time_left(timer) == 2000
  expect machine.step(1999).is_empty()
  expect machine.step(1) == [:release(magnet)]
}

test "a timer stays spent unless its own action releases what its own state's entry holds" {
  var mine = Mine()
  other = Coil(6)
  timers = mine.add_magnet([each(Op.release(other), :hold(magnet), :raise(relay))])
  mine.rules.react(mine.rush, relay, [:release(magnet)])
  mine.rules.on_entry(mine.mine, [:hold(other)])
  mine.rules.on_exit(mine.rush, [:hold(other)])
  var machine = mine.in_rush()
  _ = come_back_after(edit machine, 3000)
  expect readings(machine, timers) == [0, 0, 27_000]
}

// Has the rush end on an event. Returns a timer that raises the given one, and a warning.
fn Mine.add_ending(edit self, raised: Event) -> List<Timer> {
  @rules.move(@mine, time_up, @away)
  @rules.move(@away, plain_return, @mine)
  @rules.react(@rules.top(), relay, [:raise(time_up)])
  [
    @rules.react_after(@rush, 30_000, [:raise(raised)]),
    @rules.react_after(@rush, 5000, score(1) + [:raise(unheard)]),
  ]
}

test "a mode that's ended by an event that its timer raised starts afresh" {
  var mine = Mine()
  timers = mine.add_ending(each(time_up, relay))
  var machine = mine.in_rush()
  expect machine.step(30_000) == scores([1]) and machine.is_active(mine.away)
  _ = machine.hit(plain_return)
  expect machine.is_active(mine.rush) and readings(machine, timers) == [30_000, 5000]
  expect machine.step(29_999) == scores([1]) and machine.is_active(mine.rush)
  expect machine.step(1).is_empty() and machine.is_active(mine.away)
}

test "one that a hit ends keeps its time, even just after its warning" {
  (played, left) = each((u16(8000), 22_000), (5000, 25_000))
  var mine = Mine()
  timers = mine.add_ending(time_up)
  var machine = mine.in_rush()
  _ = machine.step(played)
  for event in [time_up, plain_return] { _ = machine.hit(event) }
  expect readings(machine, timers) == [left, 0]
}

test "so does one that another state's timer ends, in the same millisecond as its warning" {
  var mine = Mine()
  timers = mine.add_ending(time_up)
  _ = mine.rules.react_after(mine.rules.top(), 5000, [:raise(time_up)])
  var machine = mine.in_rush()
  expect machine.step(5000) == scores([1]) and machine.is_active(mine.away)
  _ = machine.hit(plain_return)
  expect readings(machine, timers) == [25_000, 0]
}

test "a mode keeps its time if it's ended by another state's timer that its own made due" {
  var mine = Mine()
  mine.rules.move(mine.mine, time_up, mine.away)
  mine.rules.move(mine.away, plain_return, mine.mine)
  outer = mine.rules.react_after(mine.rules.top(), 60_000, [:raise(time_up)])
  timers = [
    mine.rules.react_after(mine.rush, 5000, add_time(outer, -60_000)),
    mine.rules.react_after(mine.rush, 30_000, []),
  ]

  var machine = mine.in_rush()
  _ = machine.step(5000)
  expect machine.is_active(mine.away)
  _ = machine.hit(plain_return)
  expect machine.is_active(mine.rush) and readings(machine, timers) == [0, 25_000]
}

test "a warning counts too, if its event leaves the state" {
  var mine = Mine()
  timers = mine.add_ending(time_up)
  mine.rules.move(mine.mine, unheard, mine.away)
  var machine = mine.in_rush()
  _ = machine.step(5000)
  _ = machine.hit(plain_return)
  expect readings(machine, timers) == [30_000, 5000]
}

test "the states inside, beside and around the one that timed out are as they were" {
  var rules = Rules()
  ball = rules.parallel(rules.top(), "ball", remembers: :everything)
  away = rules.state(rules.top(), "away")
  (saver, rush) = (rules.state(ball, "saver"), rules.state(ball, "rush"))
  timers = [
    rules.react_after(rush, 30_000, [:raise(time_up)]),
    rules.react_after(rules.state(rush, "slow"), 45_000, []),
    rules.react_after(saver, 50_000, []),
    rules.react_after(ball, 60_000, []),
  ]

  rules.move(ball, time_up, away)
  rules.move(away, plain_return, ball)
  var machine = started(rules)
  _ = machine.step(30_000)
  _ = machine.hit(plain_return)
  expect readings(machine, timers) == [30_000, 15_000, 20_000, 60_000]
}

// The exit action takes 100 from each stay, so only a stay that's remembered comes back with less.
test "only the stay in which the timer fired starts afresh" {
  var mine = Mine()
  timer = if each(true, false) {
    mine.rules.react_after(mine.rush, 1000, [:raise(scoop), :raise(time_up)])
  } else {
    mine.rules.move_after(mine.rush, 1000, mine.rush, [:raise(time_up)])
  }

  mine.rules.on_exit(mine.rush, add_time(timer, -100))
  mine.rules.move(mine.rush, scoop, mine.rush)
  _ = mine.add_ending(time_up)
  var machine = mine.in_rush()
  _ = machine.step(1000)
  _ = machine.hit(plain_return)
  expect machine.time_left(timer) == 900
}

// Has the rush end after 30,000, with that much added as it's entered.
fn Mine.add_countdown(edit self, added: Int) -> Timer {
  countdown = @rules.move_after(@rush, 30_000, @shaft)
  @rules.on_entry(@rush, add_time(countdown, added))
  countdown
}

test "an entry action adds its time once for each player, and not on every ball" {
  var mine = Mine()
  countdown = mine.add_countdown(5000)
  mine.rules.on_entry(mine.rush, score(1))
  var machine = mine.in_rush()
  expect machine.time_left(countdown) == 35_000
  _ = machine.step(8000)
  for event in [drain, scoop] { _ = machine.hit(event) }
  expect machine.player() == 1 and machine.time_left(countdown) == 35_000

  // The rest of the action still runs.
  expect machine.hit(drain) == scores([1]) and machine.time_left(countdown) == 27_000
  _ = come_back_after(edit machine, 0)
  expect machine.time_left(countdown) == 27_000

  _ = machine.step(27_000)
  _ = machine.hit(scoop)
  expect machine.time_left(countdown) == 35_000
}

test "a player comes back with what they had, even if that's just the timer's length" {
  (added, played, left) = each((5000, u16(5000), 30_000), (-15_000, 8000, 7000))
  var mine = Mine()
  countdown = mine.add_countdown(added)
  var machine = mine.in_rush()
  _ = come_back_after(edit machine, played)
  expect machine.is_active(mine.rush) and machine.time_left(countdown) == left
}

test "an inner state's entry action can't change that time, but an event that it raises can" {
  (is_raised, left) = each((false, 27_000), (true, 32_000))
  var mine = Mine()
  countdown = mine.rules.move_after(mine.rush, 30_000, mine.shaft)
  if is_raised {
    mine.rules.on_entry(mine.rush, [:raise(relay)])
    mine.rules.react(mine.rules.top(), relay, add_time(countdown, 5000))
  } else {
    mine.rules.on_entry(mine.rules.state(mine.rush, "slow"), add_time(countdown, 5000))
  }

  var machine = mine.in_rush()
  expect machine.time_left(countdown) == 35_000
  _ = come_back_after(edit machine, 8000)
  expect machine.time_left(countdown) == left
}

test "an entry action still changes a timer whose state stayed active" {
  var mine = Mine()
  _ = mine.rules.move_after(mine.rush, 30_000, mine.shaft)
  timer = mine.rules.react_after(mine.rules.top(), 60_000, [])
  mine.rules.on_entry(mine.rush, add_time(timer, 5000))
  var machine = mine.in_rush()
  expect machine.time_left(timer) == 65_000
  _ = come_back_after(edit machine, 8000)
  expect machine.time_left(timer) == 62_000
}

test "it changes a magnet's timer that starts afresh, and not one that goes on" {
  (played, left) = each((u16(3000), 2500), (1500, 1000))
  var mine = Mine()
  timers = mine.add_magnet([:release(magnet)])
  mine.rules.on_entry(mine.rush, add_time(timers[0], 500))
  var machine = mine.in_rush()
  expect machine.time_left(timers[0]) == 2500
  _ = come_back_after(edit machine, played)
  expect machine.time_left(timers[0]) == left
}

test "it changes the timers of a state that timed out" {
  var mine = Mine()
  timers = mine.add_ending(time_up)
  mine.rules.on_entry(mine.rush, add_time(timers[0], 5000))
  var machine = mine.in_rush()
  _ = machine.step(35_000)
  _ = machine.hit(plain_return)
  expect readings(machine, timers) == [35_000, 5000]
}

test "it changes a mode's first child's, for a player who has nothing remembered" {
  var mine = Mine()
  timer = mine.rules.react_after(mine.shaft, 100, [])
  mine.rules.on_entry(mine.shaft, add_time(timer, 20))
  mine.rules.move(mine.mine, relay, mine.mine, [each(Op.forget(mine.mine), :new_game)])
  var machine = started(mine.rules)
  for event in [drain, relay] {
    _ = machine.step(30)
    _ = machine.hit(event)
    expect machine.time_left(timer) == 120
  }
}

test "it changes a timer that an earlier move on the same hit brought back" {
  var rules = Rules()
  ball = rules.parallel(rules.top(), "ball")
  mode = rules.state(rules.state(ball, "left"), "mode", remembers: :child)
  timer = rules.react_after(rules.state(mode, "rush"), 100, [])
  right = rules.state(ball, "right")
  (dark, lit) = (rules.state(right, "dark"), rules.state(right, "lit"))
  rules.on_entry(lit, add_time(timer, 5))
  rules.move(mode, scoop, mode)
  rules.move(dark, scoop, lit)

  // With a timer, the second move is no longer a short one.
  if each(false, true) { _ = rules.react_after(lit, 100, []) }
  var machine = started(rules)
  _ = machine.step(30)
  _ = machine.hit(scoop)
  expect machine.time_left(timer) == 75
}
