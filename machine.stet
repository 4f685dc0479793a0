// Runs a compiled chart.
import ./bits
import ./bytecode { Span }
import ./chart { Chart }
import ./commands { Command }
import ./rules { Rules, State }

pub type Machine { chart: Chart, game: Game }

// All that changes as a machine runs. It's apart from the chart, so that one can be edited while
// the other is read.
type Game {
  // One bit for each position.
  active: List<u64>,

  // What the latest call asked of the table. The list is reused, so it soon stops allocating.
  commands: List<Command> = [],
}

// Compiles the rules. No state is active until `start` is called.
pub fn Machine.new(rules: Rules) -> Machine {
  compiled = chart.compile(rules)
  active = List.filled(bits.words_for(compiled.states.size), u64(0))
  Machine { chart: compiled, game: Game { active } }
}

// Starts from the beginning, as at power-on, and returns the commands of the states that it enters.
// It runs no exit actions, so if the machine has run before, turn the table's outputs off first.
pub fn Machine.start(edit self) -> edit [Command] {
  @game.active.fill(0)
  @game.commands.clear()
  @game.enter(@chart, @chart.first_path)
  @game.commands
}

pub fn Machine.is_active(self, state: State) -> Bool {
  bits.has(@game.active, @chart.positions[state.index])
}

// Returns the names of the active states, in the order that they were declared.
pub fn Machine.active_names(self) -> List<Text> {
  @chart.positions.filter(at => bits.has(@game.active, at)).map(at => @chart.names[at])
}

fn Game.enter(edit self, chart: Chart, path: Span) {
  for step in chart.steps[path.start..path.end] {
    bits.add(edit @active, step.state)
    @run(chart, step.entry)
  }
}

fn Game.run(edit self, chart: Chart, span: Span) {
  for instruction in chart.code[span.start..span.end] {
    match instruction {
      :send(command) => @commands.push(command)
    }
  }
}
