// A small table that tests of timed modes add their own timers to.
import statechart { Command, Event, Machine, Memory, Options, Rules, State }
import ./helpers { other_player, started }

pub const scoop = Event(100)
pub const drain = Event(101)

// The top holds `mine` and `away`, and `mine` holds `shaft` and `rush`. The scoop starts the rush,
// and a drain leaves the mine and enters it again for the other of two players.
pub data Mine { rules: Rules, mine: State, away: State, shaft: State, rush: State }

pub fn Mine.new(remembers: Memory = :child) -> Mine {
  var rules = Rules()
  mine = rules.state(rules.top(), "mine", remembers)
  away = rules.state(rules.top(), "away")
  (shaft, rush) = (rules.state(mine, "shaft"), rules.state(mine, "rush"))
  rules.move(shaft, scoop, rush)
  rules.move(mine, drain, mine, other_player)
  Mine { rules, mine, away, shaft, rush }
}

// Returns a machine whose first player has just entered the rush.
pub fn Mine.in_rush(self) -> Machine {
  var machine = started(@rules, Options { players: 2 })
  _ = machine.hit(scoop)
  machine
}

// Plays for a while, drains, and has the other player drain at once. Returns the last commands.
pub fn come_back_after(edit machine: Machine, ms: u16) -> List<Command> {
  _ = machine.step(ms)
  _ = machine.hit(drain)
  machine.hit(drain).list()
}
