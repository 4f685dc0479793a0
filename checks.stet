// Checks a chart's tables once they're compiled. The machine's proofs rest on these checks, so they
// don't have to follow the compiler, and a slip there is found before the first hit.
import ./blocks { Block, Program, commands_in_block }
import ./bytecode { Instruction, Span, current_player }
import ./chart { Chart }
import ./tree { Tree }

pub fn passes(chart: Chart, tree: Tree) -> Bool {
  has_sound_actions(chart) and has_sound_states(chart, tree)
}

// Every action stays inside the tables and the registers, and comes to an end.
pub fn has_sound_actions(chart: Chart) -> Bool {
  program = chart.program
  0 < program.blocks.size <= u32.max_value()
    and chart.registers.size > current_player
    and (every index in 0..program.blocks.size { is_sound_block(program, index) })
    and (every index in 0..program.detours.size { is_code(program, program.detours[index].code) })
    and (every index in 0..program.code.size { is_sound_instruction(chart, program.code[index]) })
    and (every index in 0..program.state_actions.size {
      program.state_actions[index].rest < program.blocks.size
    })
    and every index in 0..chart.player_variables.size {
      current_player < chart.player_variables[index] < chart.registers.size
    }
}

fn is_sound_block(program: Program, index: Size) -> Bool {
  require index < program.blocks.size

  block = program.blocks[index]
  has_template(program, block)
    and block.detour < program.detours.size
    and (index + 1 < program.blocks.size or not program.detours[block.detour].continues)
}

pub fn has_template(program: Program, block: Block) -> Bool {
  Int(block.first_template) + commands_in_block <= program.templates.size
}

pub fn is_code(program: Program, span: Span) -> Bool { span.start <= span.end <= program.code.size }

fn is_sound_instruction(chart: Chart, instruction: Instruction) -> Bool {
  count = chart.registers.size
  match instruction {
    :calculate(_, operands) =>
      operands.to < count and operands.left < count and operands.right < count
    :wrap(to, from, _) | :set(to, from) => to < count and from < count
    :score(from) | :set_player(from) => from < count
    :forget(states) => states.start <= states.end <= chart.links.size
    :send(_) | :raise(_) | :new_game => true
  }
}

// Each state's row and link say what the tree does.
pub fn has_sound_states(chart: Chart, tree: Tree) -> Bool {
  count = tree.nodes.size
  chart.states.size == count
    and count <= u32.max_value()
    and chart.links.size == count + 1
    and every state in 0..count {
      chart.links[state] == tree.nodes[state].next and is_sound_row(chart, tree, state)
    }
}

fn is_sound_row(chart: Chart, tree: Tree, state: Size) -> Bool {
  require state < chart.states.size, state < tree.nodes.size

  (row, node) = (chart.states[state], tree.nodes[state])
  link = if node.parent is some(parent) and tree.nodes.get(parent)?.kind == :exclusive {
    parent
  } else {
    tree.nodes.size
  }

  row.link == link
    and row.remembers == node.remembers
    and max(row.entry, row.exit) < chart.program.state_actions.size
}
