// A coil that memory has a state hold again is let go again, by that state's spent timer.
import statechart { Coil, Command, Event, Op, Timer }
import ../support/helpers { add_time, readings, score, scores }
import ../support/mine { Mine, come_back_after }

const relay = Event(0)
const magnet = Coil(5)

// Has the rush hold the magnet, and returns its three timers. The first has the given action.
fn Mine.add_magnet(edit self, action: [Op]) -> List<Timer> {
  @rules.on_entry(@rush, [:hold(magnet)])
  @rules.on_exit(@rush, [:release(magnet)])
  [
    @rules.react_after(@rush, 2000, action),
    @rules.react_after(@rush, 1000, score(1)),
    @rules.move_after(@rush, 30_000, @shaft),
  ]
}

test "a magnet that's held again is let go again, with all of that timer's action" {
  (extra, scored) = each((List<Op>(), List<Command>()), (score(2), scores([2])))
  var mine = Mine()
  timers = mine.add_magnet([Op.release(magnet)] + extra)
  var machine = mine.in_rush()
  expect come_back_after(edit machine, 3000) == [:hold(magnet)]
  expect readings(machine, timers) == [2000, 0, 27_000]
  expect machine.step(1999).is_empty()
  expect machine.step(1) == [Command.release(magnet)] + scored
}

test "a magnet's timer that hasn't let go yet goes on with its time" {
  var mine = Mine()
  timers = mine.add_magnet([:release(magnet)])
  var machine = mine.in_rush()
  _ = come_back_after(edit machine, 1500)
  expect readings(machine, timers) == [500, 0, 28_500]
}

test "a magnet's timer that was spent on a failed condition starts afresh" {
  var mine = Mine()
  is_ready = mine.rules.variable()
  mine.rules.on_entry(mine.rush, [:hold(magnet)])
  timer = mine.rules.react_after(mine.rush, 2000, [:release(magnet)], when: [:load(is_ready)])
  mine.rules.react(mine.rules.top(), relay, [:push(1), :store(is_ready)])
  var machine = mine.in_rush()
  expect machine.step(3000).is_empty() and machine.time_left(timer) == 0
  _ = machine.hit(relay)
  expect come_back_after(edit machine, 0) == [:hold(magnet)] and machine.time_left(timer) == 2000
  expect machine.step(1999).is_empty()
  expect machine.step(1) == [:release(magnet)]
}

test "a timer stays spent unless its own action releases what its own state's entry holds" {
  var mine = Mine()
  other = Coil(6)
  timers = mine.add_magnet([each(Op.release(other), :hold(magnet), :raise(relay))])
  mine.rules.react(mine.rush, relay, [:release(magnet)])
  mine.rules.on_entry(mine.mine, [:hold(other)])
  mine.rules.on_exit(mine.rush, [:hold(other)])
  var machine = mine.in_rush()
  _ = come_back_after(edit machine, 3000)
  expect readings(machine, timers) == [0, 0, 27_000]
}

test "an entry action changes a magnet's timer that starts afresh, and not one that goes on" {
  (played, left) = each((u16(3000), 2500), (1500, 1000))
  var mine = Mine()
  timers = mine.add_magnet([:release(magnet)])
  mine.rules.on_entry(mine.rush, add_time(timers[0], 500))
  var machine = mine.in_rush()
  expect machine.time_left(timers[0]) == 2500
  _ = come_back_after(edit machine, played)
  expect machine.time_left(timers[0]) == left
}
