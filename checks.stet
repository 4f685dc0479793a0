// Checks a chart's tables once they're compiled. The machine's proofs rest on these checks, so they
// don't have to follow the compiler, and a slip there is found before the first hit.
import ./bits { Mask, Word }
import ./blocks { Block, Program, commands_in_block }
import ./bytecode { Instruction, Span, current_player }
import ./chart { Alternative, Chart, Handler, Window, window_size }
import ./conditions { Outcome, Test }
import ./tree { Position, Scope, Tree }

pub fn passes(chart: Chart, tree: Tree) -> Bool {
  has_sound_actions(chart)
    and has_sound_states(chart, tree)
    and has_sound_moves(chart)
    and has_sound_windows(chart, tree)
    and has_sound_timers(chart)
}

// Every action stays inside the tables and the registers, and comes to an end.
pub fn has_sound_actions(chart: Chart) -> Bool {
  program = chart.program
  0 < program.blocks.size <= u32.max_value()
    and chart.registers.get(current_player) == 0
    and (every index in 0..program.blocks.size { is_sound_block(program, index) })
    and (every index in 0..program.detours.size { is_code(program, program.detours[index].code) })
    and (every index in 0..program.code.size { is_sound_instruction(chart, program.code[index]) })
    and (every index in 0..program.state_actions.size {
      program.state_actions[index].rest < program.state_block_count
    })
    and program.state_block_count <= program.blocks.size
    and (every index in 0..program.state_block_count { is_state_block(program, index) })
    and (every index in 1..chart.player_variables.size {
      chart.player_variables[index - 1] < chart.player_variables[index]
    })
    and every index in 0..chart.player_variables.size {
      current_player < chart.player_variables[index] < chart.registers.size
    }
}

fn is_sound_block(program: Program, index: Size) -> Bool {
  require index < program.blocks.size

  block = program.blocks[index]
  has_template(program, block)
    and block.detour < program.detours.size
    and (index + 1 < program.blocks.size or not program.detours[block.detour].continues)
}

// An entry or exit action changes neither the player nor what anyone remembers.
fn is_state_block(program: Program, index: Size) -> Bool {
  block = program.blocks.get(index) else return false
  detour = program.detours.get(block.detour) else return false
  (not detour.continues or index + 1 < program.state_block_count)
    and is_code(program, detour.code)
    and every at in detour.code.start..detour.code.end {
      program.code[at] is not (:forget(_) | :set_player(_) | :new_game)
    }
}

pub fn has_template(program: Program, block: Block) -> Bool {
  Int(block.first_template) + commands_in_block <= program.templates.size
}

pub fn is_code(program: Program, span: Span) -> Bool { span.start <= span.end <= program.code.size }

fn is_sound_instruction(chart: Chart, instruction: Instruction) -> Bool {
  count = chart.registers.size
  match instruction {
    :calculate(_, operands) =>
      operands.to < count and operands.left < count and operands.right < count
    :wrap(to, from, _) | :set(to, from) => to < count and from < count
    :score(from) | :set_player(from) => from < count
    :add_time(timer, from) => chart.changes_timers and timer < chart.timers.size and from < count
    :forget(states) => can_forget(chart, states)
    :send(_) | :raise(_) | :new_game => true
  }
}

pub fn can_forget(chart: Chart, states: Scope) -> Bool {
  states.first < states.end <= min(chart.links.size, chart.first_timers.size)
    and chart.timers_inside(states).start <= chart.timers_inside(states).end <= chart.lengths.size
}

// Each state's row, parent and link say what the tree does.
pub fn has_sound_states(chart: Chart, tree: Tree) -> Bool {
  count = tree.nodes.size
  chart.states.size == count
    and count <= u32.max_value()
    and chart.parents.size == count
    and chart.links.size == count + 1
    and every state in 0..count {
      chart.parents[state] == (tree.nodes[state].parent else state)
        and chart.links[state] == tree.nodes[state].next
        and is_sound_row(chart, tree, state)
    }
}

fn is_sound_row(chart: Chart, tree: Tree, state: Size) -> Bool {
  require state < chart.states.size, state < tree.nodes.size

  (row, node) = (chart.states[state], tree.nodes[state])
  link = if node.parent is some(parent) and tree.nodes.get(parent)?.kind == :exclusive {
    parent
  } else {
    tree.nodes.size
  }

  row.link == link
    and row.remembers == node.remembers
    and (node.kind is :exclusive or node.remembers is not :child)
    and max(row.entry, row.exit) < chart.program.state_actions.size
}

// Each move has an action, and each waypoint runs its own state's entry action. routes.stet proves
// the rest of what a move needs.
pub fn has_sound_moves(chart: Chart) -> Bool {
  routes = chart.routes
  (every index in 0..routes.moves.size { routes.moves[index].action < chart.program.blocks.size })
    and every index in 0..routes.waypoints.size {
      chart.states.get(routes.waypoints[index].state)?.entry == routes.waypoints[index].entry
    }
}

// Each timer is among its own state's and no other's, takes some time, and does something that its
// state can do. No hop leaves or enters a state that has any.
pub fn has_sound_timers(chart: Chart) -> Bool {
  chart.lengths.size == chart.timers.size <= u32.max_value()
    and chart.first_timers.size == chart.states.size + 1
    and (every state in 0..chart.states.size { has_own_timers(chart, state) })
    and (every timer in 0..chart.timers.size { is_sound_timer(chart, timer) })
    and every timer in 1..chart.timers.size {
      chart.timers[timer - 1].state <= chart.timers[timer].state
    }
    and every index in 0..chart.routes.moves.size {
      if chart.routes.moves[index].route is :hop(flips) {
        has_no_timers(chart, flips)
      } else {
        true
      }
    }
}

pub fn has_no_timers(chart: Chart, states: Mask) -> Bool {
  chart.timers.is_empty() or every offset in 0..64 {
    not bits.is_set(states.bits, offset)
      or chart.states.get(64 * Int(states.word) + offset)?.has_timers == false
  }
}

fn has_own_timers(chart: Chart, state: Position) -> Bool {
  require state < chart.states.size < chart.first_timers.size

  own = chart.timers_of(state)
  own.start <= own.end <= chart.timers.size
    and chart.states[state].has_timers == not own.is_empty()
    and every timer in own.start..own.end { chart.timers[timer].state == state }
}

fn is_sound_timer(chart: Chart, timer: Size) -> Bool {
  require timer < chart.timers.size == chart.lengths.size,
    chart.states.size < chart.first_timers.size

  row = chart.timers[timer]
  row.state < chart.states.size
    and chart.timers_of(row.state).start <= timer < chart.timers_of(row.state).end
    and chart.lengths[timer] > 0
    and are_sound_alternatives(chart, row.state, row.alternative, may_decline: true)
}

// An event's windows go upward through the states, and each listener's bit finds a sound handler.
pub fn has_sound_windows(chart: Chart, tree: Tree) -> Bool {
  chart.event_count <= chart.windows.size
    and every index in 0..chart.windows.size { is_sound_window(chart, tree, chart.windows[index]) }
}

pub fn is_sound_window(chart: Chart, tree: Tree, window: Window) -> Bool {
  (first_word, first_mask) = (Int(window.first_word), Int(window.first_mask))
  64 * first_word < tree.nodes.size
    and first_mask + window_size <= min(chart.listeners.size, chart.first_handlers.size)
    and (window.next == 0
      or (window.next < chart.windows.size
        and chart.windows[window.next].first_word >= first_word + window_size))
    and every lane in 0..window_size {
      not bits.is_set(window.used, lane)
        or is_sound_word(
          chart,
          tree,
          first_word + lane,
          chart.listeners[first_mask + lane],
          chart.first_handlers[first_mask + lane],
        )
    }
}

pub fn is_sound_word(chart: Chart, tree: Tree, word: Word, listeners: u64, first: u32) -> Bool {
  every offset in 0..64 {
    not bits.is_set(listeners, offset)
      or (chart.handlers.get(Int(first) + bits.rank(listeners, offset)) is some(handler)
        and is_sound_handler(chart, tree, 64 * word + offset, handler))
  }
}

pub fn is_sound_handler(chart: Chart, tree: Tree, state: Position, handler: Handler) -> Bool {
  state < tree.nodes.size
    and handler.first_inside == tree.nodes[state].first
    and beats_only_ancestors(tree, state, handler.beats)
    and has_sound_targets(chart, state, handler)
}

pub fn beats_only_ancestors(tree: Tree, state: Position, beats: u64) -> Bool {
  first = state - state % 64
  beats == 0 or every offset in 0..64 {
    not bits.is_set(beats, offset)
      or (state < first + offset < tree.nodes.size and tree.holds(first + offset, state))
  }
}

// Each outcome leads to something that this state can do. If it beats others, none declines.
pub fn has_sound_targets(chart: Chart, state: Position, handler: Handler) -> Bool {
  may_decline = handler.beats == 0
  are_sound_outcomes(chart, state, handler.test, handler.targets, may_decline)
    and (not handler.test.can_give(conditions.defers)
      or are_sound_alternatives(chart, state, handler.targets[1], may_decline))
}

// The alternatives from `first` come to one that doesn't defer.
pub fn are_sound_alternatives(
  chart: Chart,
  state: Position,
  first: u32,
  may_decline: Bool,
) -> Bool {
  any last in Int(first)..chart.alternatives.size {
    not chart.alternatives[last].test.can_give(conditions.defers)
      and every index in Int(first)..last + 1 {
        is_sound_alternative(chart, state, chart.alternatives[index], may_decline)
      }
  }
}

fn is_sound_alternative(
  chart: Chart,
  state: Position,
  alternative: Alternative,
  may_decline: Bool,
) -> Bool {
  (code, target) = (alternative.code, alternative.target)
  is_code(chart.program, code)
    and (every index in code.start..code.end {
      chart.program.code[index] is :calculate(_, _) | :wrap(_, _, _)
    })
    and are_sound_outcomes(chart, state, alternative.test, [target, target], may_decline)
}

fn are_sound_outcomes(
  chart: Chart,
  state: Position,
  test: Test,
  targets: [u32; 2],
  may_decline: Bool,
) -> Bool {
  every outcome in 0..8 {
    outcome == conditions.defers
      or is_sound_answer(chart, state, outcome, targets[outcome / conditions.defers], may_decline)
      or not test.can_give(outcome)
  }
}

pub fn is_sound_answer(
  chart: Chart,
  state: Position,
  outcome: Outcome,
  target: u32,
  may_decline: Bool,
) -> Bool {
  match outcome % conditions.defers {
    conditions.reacts => target < chart.program.blocks.size
    conditions.moves => chart.routes.moves.get(target) is some(move) and move.source == state
    else => outcome == conditions.declines and may_decline
  }
}
