// Runs a compiled chart.
import ./bits
import ./blocks
import ./bytecode { register_of }
import ./chart { Chart }
import ./choice { Choice }
import ./commands { Coil, Command, Event, Player }
import ./draft { BadRule }
import ./faults { Fault }
import ./game { Game }
import ./rules { Rules, State, Timer, Variable }
import ./sense { makes_sense }

pub type PlayerCount = u8 where it >= 1

pub data Options {
  // How many players there are places for. How many are playing is up to the rules.
  players: PlayerCount = 4,

  // The most events that the rules may raise for one hit, or one firing of a timer. Without a
  // limit, events that raised each other would hang the table. So would timers that made each other
  // due, so one millisecond can have only this many more firings than the rules have timers.
  max_raised: Size = 1000,

  // The most events that one step may handle in all. Each timer's turn is one, and so is each
  // raised event. Hits and the start have no such limit.
  max_step_events: Size = 1_000_000,
}

pub type Machine {
  internal readonly options: Options,
  chart: Chart,
  game: Game,
  choice: Choice,
  coil_releases: List<Command>,
  pub readonly is_running: Bool = false,
}
  claim @game.has_room(@chart) and @choice.has_room(@chart)
  // Between calls, the active states of a running machine make sense, and a stopped one has none.
  claim if @is_running { @makes_sense() } else { @is_idle() }
  claim @game.runner.alarms.is_settled() and @game.firing_in is none
  claim blocks.are_releases(@coil_releases)
  claim every coil: Coil {
    @coil_releases.has(:release(coil)) == @chart.program.can_send(:hold(coil))
  }

// Compiles the rules. No state is active until `start` is called.
pub fn Machine.new(rules: Rules, options: Options = Options {}) -> Machine fails BadRule {
  compiled = draft.compile(rules)
  Machine {
    options,
    game: Game(compiled, options.players),
    choice: Choice(compiled.states.size),
    coil_releases: compiled.program.releases(),
    chart: compiled,
  }
}

// Starts from the beginning, as at power-on, and returns the commands of the states that it enters.
// It runs no exit actions, so if the machine has run before, turn the table's outputs off first.
pub fn Machine.start(edit self) -> edit [Command] fails Fault {
  @run(:start)
  @game.runner.sent()
}

// Handles a switch hit, the events that it raises and any timers that those leave with no time, and
// returns their commands in order. An event that no active state has a transition for does nothing.
pub fn Machine.hit(edit self, event: Event) -> edit [Command] fails Fault {
  @run(:hit(event))
  @game.runner.sent()
}

// Lets that many milliseconds pass, and returns the commands of the timers that fire, in order.
pub fn Machine.step(edit self, ms: u16) -> edit [Command] fails Fault {
  @run(:step(ms))
  @game.runner.sent()
}

// Returns a release for each coil that a `hold` anywhere in the rules names, lowest number first,
// whether or not it's held now. Send them after a fault, since no exit action will.
pub fn Machine.releases(self) -> [Command] { @coil_releases }

pub fn Machine.player(self) -> Player { @game.runner.player }

// Returns a variable as the current player sees it.
pub fn Machine.value(self, variable: Variable) -> Int {
  require variable.index < @chart.variable_count

  @game.runner.registers[register_of(variable)]
}

// Returns a variable as any player would see it.
pub fn Machine.value_for(self, player: Player, variable: Variable) -> Int {
  require player < @options.players
  require variable.index < @chart.variable_count

  @game.runner.value_for(@chart, player, register_of(variable))
}

pub fn Machine.is_active(self, state: State) -> Bool {
  bits.has(@game.active, @chart.positions[state.index])
}

// Returns how many milliseconds a timer has left, which is 0 if it's spent or its state isn't
// active.
pub fn Machine.time_left(self, timer: Timer) -> Int {
  @game.runner.alarms.left(@chart.timer_numbers[timer.index]) else 0
}

// Returns the names of the active states, in the order that they were declared.
pub fn Machine.active_names(self) -> List<Text> {
  var names = List<Text>()
  for index, position in @chart.positions {
    if bits.has(@game.active, position) { names.push(@chart.names.at(index)) }
  }

  names
}

type Call = start | hit(Event) | step(u16)

// Carries out one of the host's calls, and stops the machine if that faults.
inline fn Machine.run(edit self, call: Call) {
  spec is_refused = call is not :start and not old @is_running
  claim never panics
  claim terminates
  claim (fails Fault.not_running) == is_refused
  claim if is_refused { identical(self, old self) }
  claim @is_running == succeeds
  claim if succeeds { @game.fits(@chart) }

  // Only a step takes any time.
  claim if succeeds and call is not :step(_) {
    @game.runner.alarms.elapsed == old @game.runner.alarms.elapsed
  }

  // No timer fires until a hit or the start has finished, along with the events that it raises.
  claim before Game.fire_due(_, _, _, _) { Game.start returned _ or Game.hit returned _ }

  if call is not :start and not @is_running { fail Fault.not_running }
  {
    match call {
      :start => @game.start(@chart, edit @choice, @options.max_raised)
      :hit(event) => @game.hit(@chart, edit @choice, event, @options.max_raised)
      :step(ms) =>
        @game.step(@chart, edit @choice, ms, @options.max_raised, @options.max_step_events)
    }

    // A step leaves no timer due, but the others may.
    if call is not :step(_) and @chart.changes_timers {
      @game.fire_due(@chart, edit @choice, @options.max_raised)
    }
  } catch stop {
    // A fault can come halfway through a move, so nothing is left for a later call to build on.
    @is_running = false
    @game.halt(proof_only(@chart))
    fail stop.fault
  }

  if call is :start { @is_running = true }
}

pub spec fn Machine.makes_sense(self) -> Bool { makes_sense(@chart.tree, @game.active) }

// No timer is running with no time left.
pub spec fn Machine.has_none_due(self) -> Bool {
  every timer in 0..@chart.timers.size { @game.runner.alarms.time_of(timer) != 0 }
}

// No state is active, and no timer is running.
pub spec fn Machine.is_idle(self) -> Bool {
  @game.runner.alarms.is_idle() and every word in @game.active { word == 0 }
}
