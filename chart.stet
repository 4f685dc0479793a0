// Compiles rules to flat tables, so that a hit has no searching left to do.
import ./bytecode { Compiler, Instruction, Span }
import ./rules { Rules }
import ./tree { Declared, Position, Tree }

// What a machine needs to enter or leave a state.
pub data StateRow { entry: Span, exit: Span }

// A state on an entry path.
pub data Step { state: u32, entry: Span }

pub data Chart {
  // This is indexed by a State, and the next two by a position.
  positions: List<Position>,
  names: List<Text>,
  states: List<StateRow>,
  steps: List<Step>,
  code: List<Instruction>,

  // The steps that start the machine.
  first_path: Span,
}

pub fn compile(rules: Rules) -> Chart {
  tree = Tree(rules.states.map(state => Declared { parent: state.parent?.index, kind: state.kind }))
  var compiler = Compiler(), names = List<Text>(), states = List<StateRow>()
  for index in tree.positions.sorted_indexes((a, b) => a < b) {
    state = rules.states[index]
    names.push(state.name)
    states.push(StateRow { entry: compiler.action(state.entry), exit: compiler.action(state.exit) })
  }

  top = tree.top()
  path = tree.entry_path(tree.scope(top, top), top)
  steps = path.map(state => Step { state: u32(state), entry: states[state].entry })
  first_path = Span { start: 0, end: u32(steps.size) }
  Chart { positions: tree.positions, names, states, steps, code: compiler.code, first_path }
}
