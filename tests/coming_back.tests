// What a timed mode's timers do when a player drains, and memory brings the mode back.
import statechart { Coil, Command, Event, Machine, Op, Options, Rules, State, Timer }
import ./steps { readings, score, scores, started }

const scoop = Event(0)
const drain = Event(1)

const magnet = Coil(5)

data Mine { rules: Rules, mine: State, away: State, shaft: State, rush: State }

fn Mine.new() -> Mine {
  var rules = Rules()
  mine = rules.state(rules.top(), "mine", remembers: :child)
  away = rules.state(rules.top(), "away")
  (shaft, rush) = (rules.state(mine, "shaft"), rules.state(mine, "rush"))
  rules.move(shaft, scoop, rush)
  rules.move(mine, drain, mine, [:push(1), :player, :subtract, :set_player])
  Mine { rules, mine, away, shaft, rush }
}

// Returns a machine whose first player has just entered the rush.
fn Mine.in_rush(self) -> Machine {
  var machine = started(@rules, Options { players: 2 })
  _ = machine.hit(scoop)
  machine
}

// Plays for a while, drains, and has the other player drain at once. Returns the last commands.
fn come_back_after(edit machine: Machine, ms: u16) -> List<Command> {
  _ = machine.step(ms)
  _ = machine.hit(drain)
  machine.hit(drain).list()
}

// Has the rush hold the magnet, and returns its three timers. The first has the given action.
fn Mine.add_magnet(edit self, action: [Op]) -> List<Timer> {
  @rules.on_entry(@rush, [:hold(magnet)])
  @rules.on_exit(@rush, [:release(magnet)])
  [
    @rules.react_after(@rush, 2000, action),
    @rules.react_after(@rush, 1000, score(1)),
    @rules.move_after(@rush, 30_000, @shaft),
  ]
}

test "a magnet that's held again is let go again, with all of that timer's action" {
  (extra, scored) = each((List<Op>(), List<Command>()), (score(2), scores([2])))
  var mine = Mine()
  timers = mine.add_magnet([Op.release(magnet)] + extra)
  var machine = mine.in_rush()
  expect come_back_after(edit machine, 3000) == [:hold(magnet)]
  expect readings(machine, timers) == [2000, 0, 27_000]
  expect machine.step(1999).is_empty()
  expect machine.step(1) == [Command.release(magnet)] + scored
}

test "a timer that hasn't let go yet goes on with its time" {
  var mine = Mine()
  timers = mine.add_magnet([:release(magnet)])
  var machine = mine.in_rush()
  _ = come_back_after(edit machine, 1500)
  expect readings(machine, timers) == [500, 0, 28_500]
}

test "a timer stays spent unless its own action releases what its own state's entry holds" {
  var mine = Mine()
  other = Coil(6)
  timers = mine.add_magnet([each(Op.release(other), :hold(magnet), :raise(Event(2)))])
  mine.rules.react(mine.rush, Event(2), [:release(magnet)])
  mine.rules.on_entry(mine.mine, [:hold(other)])
  mine.rules.on_exit(mine.rush, [:hold(other)])
  var machine = mine.in_rush()
  _ = come_back_after(edit machine, 3000)
  expect readings(machine, timers) == [0, 0, 27_000]
}
