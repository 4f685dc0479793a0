// Short forms for what most tests write.
import statechart { Command, Machine, Op, Options, Rules, Timer }

pub fn started(rules: Rules, options: Options = Options {}) -> Machine {
  var machine = Machine(rules, options)
  _ = machine.start()
  machine
}

pub fn readings(machine: Machine, timers: [Timer]) -> List<Int> {
  timers.map(timer => machine.time_left(timer))
}

pub fn score(points: Int) -> List<Op> { [:push(points), :score] }

// Returns the commands that give player 0 each of those scores.
pub fn scores(points: [Int]) -> List<Command> { points.map(each => Command.score(0, each)) }

pub fn add_time(timer: Timer, ms: Int) -> List<Op> { [:push(ms), :add_time(timer)] }

// An action that passes the turn between players 0 and 1.
pub const other_player: List<Op> = [:push(1), :player, :subtract, :set_player]
