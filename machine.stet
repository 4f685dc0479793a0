// Runs a compiled chart.
import ./bits
import ./bytecode { Span, register_of }
import ./chart { Chart, window_size }
import ./choice { Choice }
import ./commands { Command, Event, Player }
import ./draft { BadRule }
import ./faults { Fault }
import ./rules { Rules, State, Variable }
import ./runner { Runner }

pub type PlayerCount = u8 where it >= 1

pub data Options {
  // How many players there are places for. How many are playing is up to the rules.
  players: PlayerCount = 4,

  // The most events that the rules may raise for one hit. Without a limit, events that raised each
  // other would hang the table.
  max_raised: Size = 1000,
}

pub type Machine {
  options: Options,
  chart: Chart,
  game: Game,
  pub readonly is_running: Bool = false,
}

// All that changes as a machine runs. It's apart from the chart, so that one can be edited while
// the other is read.
type Game {
  // One bit for each position.
  active: List<u64>,
  choice: Choice,
  runner: Runner,
}

// Compiles the rules. No state is active until `start` is called.
pub fn Machine.new(rules: Rules, options: Options = Options {}) -> Machine fails BadRule {
  compiled = draft.compile(rules)

  // A window that starts in the last word is still read whole.
  active = List.filled(bits.words_for(compiled.states.size) + window_size - 1, u64(0))
  game = Game {
    active,
    choice: Choice(compiled.states.size),
    runner: Runner(compiled, options.players),
  }

  Machine { options, chart: compiled, game }
}

// Starts from the beginning, as at power-on, and returns the commands of the states that it enters.
// It runs no exit actions, so if the machine has run before, turn the table's outputs off first.
pub fn Machine.start(edit self) -> edit [Command] fails Fault {
  @is_running = true
  @game.active.fill(0)
  @game.runner.reset(@chart)
  @run_to_completion(none)
  @game.runner.sent()
}

// Handles a switch hit and the events that it raises, and returns their commands in order. An event
// that no active state has a transition for does nothing.
pub fn Machine.hit(edit self, event: Event) -> edit [Command] fails Fault {
  @run_to_completion(event)
  @game.runner.sent()
}

pub fn Machine.player(self) -> Player { @game.runner.player }

// Returns a variable as the current player sees it.
pub fn Machine.value(self, variable: Variable) -> Int {
  require variable.index < @chart.variable_count

  @game.runner.registers[register_of(variable)]
}

// Returns a variable as any player would see it.
pub fn Machine.value_for(self, player: Player, variable: Variable) -> Int {
  require player < @options.players
  require variable.index < @chart.variable_count

  @game.runner.value_for(@chart, player, register_of(variable))
}

pub fn Machine.is_active(self, state: State) -> Bool {
  bits.has(@game.active, @chart.positions[state.index])
}

// Returns the names of the active states, in the order that they were declared.
pub fn Machine.active_names(self) -> List<Text> {
  var names = List<Text>()
  for index, position in @chart.positions {
    if bits.has(@game.active, position) { names.push(@chart.names.at(index)) }
  }

  names
}

// Handles a hit, or the start if there's none, and then each raised event in turn.
inline fn Machine.run_to_completion(edit self, hit: Event?) {
  claim if not old @is_running { fails and identical(self, old self) }
  claim @is_running == succeeds
  claim if fails and old @is_running { @is_idle() }

  if not @is_running { fail Fault.not_running }
  @game.runner.clear_output()
  {
    if hit is some(event) { @game.handle(@chart, event) } else { @game.begin(@chart) }
    var handled = 0
    while handled < @game.runner.raised.size {
      if @game.runner.raised.size > @options.max_raised { fail Fault.too_many_raised }
      @game.handle(@chart, @game.runner.raised[handled])
      handled += 1
    }
  } catch fault {
    // A fault can come halfway through a move, so nothing is left for a later hit to build on.
    @is_running = false
    @game.active.fill(0)
    fail fault
  }
}

// No state is active.
pub spec fn Machine.is_idle(self) -> Bool {
  every word in @game.active { word == 0 }
}

// All of an event's transitions are chosen before any is taken, so each condition sees things as
// the event found them, and a state that it enters doesn't get it too.
simd fn Game.handle(edit self, chart: Chart, event: Event) {
  if Int(event) >= chart.event_count { return }
  @choice.make(chart, event, @active, edit @runner.registers)
  if @choice.move_count > 0 { @choice.settle_moves(chart, edit @active) }

  // Reactions go first, so that each runs before its state's exit action.
  for index in 0..@choice.action_count { @runner.run(chart, @choice.actions[index]) }
  if @choice.move_count > 0 { @make_moves(chart) }
}

simd fn Game.make_moves(edit self, chart: Chart) {
  for index in 0..@choice.move_count {
    move = chart.routes.moves[@choice.moves[index]]
    match move.route {
      :hop(flips) => {
        @active[flips.word] ^= flips.bits
        @runner.run(chart, move.action)
      }
      :paths(exit_path, entry_path) => {
        @leave(chart, exit_path)
        @runner.run(chart, move.action)
        @enter(chart, entry_path)
      }
    }
  }
}

fn Game.begin(edit self, chart: Chart) { @enter(chart, chart.routes.first_path) }

inline fn Game.leave(edit self, chart: Chart, path: Span) {
  for mask in chart.routes.exits[path.start..path.end] {
    var leaving = @active[mask.word] & mask.bits
    while leaving != 0 {
      state = Int(mask.word) * 64 + bits.pop_lowest(edit leaving)
      row = chart.states[state]
      @runner.run_state_action(chart, row.exit)
      @runner.links[row.link] = u32(state)
      bits.remove(edit @active, state)
    }
  }
}

inline fn Game.enter(edit self, chart: Chart, path: Span) {
  for step in chart.routes.steps[path.start..path.end] {
    bits.add(edit @active, step.state)
    @runner.run_state_action(chart, step.entry)
    if step.resumes { @resume(chart, step.state) }
  }
}

// Enters the contents of a mode that has just been entered, by following links until they lead out.
inline fn Game.resume(edit self, chart: Chart, mode: u32) {
  // This is the outermost state so far that remembers everything. What's entered later is inside it
  // exactly if its position is lower.
  var recalling = -1, state = mode
  loop {
    remembers = chart.states[state].remembers
    if remembers is :everything { recalling = max(recalling, Int(state)) }
    state = if state <= recalling or remembers is :child {
      @runner.links[state]
    } else {
      chart.links[state]
    }

    if state > mode { return }
    bits.add(edit @active, state)
    @runner.run_state_action(chart, chart.states[state].entry)
  }
}
