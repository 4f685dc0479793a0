// Chooses the transitions that an event takes.
part proofs/choice

import masks
import ./bits { Offset, Word, is_in, is_set }
import ./blocks { Action }
import ./bytecode { Instruction, Register, near_count }
import ./chart { Chart, Handler, Window, window_size }
import ./checks
import ./commands { Event }
import ./conditions { Outcome }
import ./faults { calculated, remainder }
import ./meaning { value_after }
import ./routes
import ./sense { makes_sense }
import ./timers { has_same_timed_states }
import ./tree { Position, Tree }

pub type Choice {
  // The actions to run first, and the indexes of the moves to make after them. Each list has room
  // for one from every state.
  pub readonly actions: List<Action>,
  pub readonly moves: List<u32>,
  pub readonly action_count: Size = 0,
  pub readonly move_count: Size = 0,

  // The latest state to take the event. They're tried in order, so it stands for all before it.
  last_taker: Int = -1,

  // For the proofs: the active states as the event found them, those that have taken it, and those
  // that were offered it and had no transition that held.
  pub readonly found: ProofOnly<List<u64>> = proof_only([]),
  pub readonly takers: ProofOnly<List<Position>> = proof_only([]),
  decliners: ProofOnly<List<Position>> = proof_only([]),
}

pub fn Choice.new(state_count: Size) -> Choice {
  claim result.actions.size == state_count and result.moves.size == state_count

  Choice { actions: List.filled(state_count, 0), moves: List.filled(state_count, 0) }
}

// Offers an event to each active state that listens for it, from the inside out.
pub inline fn Choice.make(
  edit self,
  chart: Chart,
  event: Event,
  active: [u64],
  edit registers: [Int],
) {
  proved require can_offer(chart, active, registers), @has_room(chart)
  proved require Int(event) < chart.event_count

  claim never panics
  claim terminates
  claim @has_room(chart)

  // Each state that takes the event has one action or move.
  claim if succeeds { @has_offered(chart, event, active) and @is_sound(chart) }

  (@action_count, @move_count, @last_taker) = (0, 0, -1)
  (@found, @takers, @decliners) = (proof_only(active), proof_only([]), proof_only([]))
  window = chart.windows[Int(event)]
  @offer(chart, window, active, edit registers)
  if window.next != 0 { @offer_further(chart, window.next, active, edit registers) }
}

// Drops each move that would leave a state that an earlier one leaves. Hops that come before any
// other move are made here, and their actions join the reactions, since no code reads `active`.
pub inline fn Choice.settle_moves(edit self, chart: Chart, edit active: [u64]) {
  proved require chart.is_sound(),
    @is_sound(chart),
    @found == active,
    makes_sense(chart.tree, active)

  claim never panics
  claim @has_room(chart) and @has_actions(chart) and makes_sense(chart.tree, active)
  claim @has_moves(chart, active, 0, @move_count)

  // No state that has timers is left or entered here.
  claim has_same_timed_states(chart, old active, active)

  // No reaction is dropped, and nor is a move unless two of them clash.
  claim @action_count == old @action_count + routes.hop.calls.size
  claim @actions[..old @action_count] == (old @actions)[..old @action_count]
  claim if (old self).has_moves(chart, old active, 0, old @move_count) {
    routes.hop.calls.size + @move_count == old @move_count
  }

  var moved_up_to = u32(0), kept = 0
  for index in 0..@move_count {
    // Without this, the proof needs a long search.
    invariant 0 <= kept <= index and @action_count <= old @action_count + index

    // A hop flips no state that has timers.
    invariant has_same_timed_states(chart, old active, active)

    // Each hop adds one action after the reactions.
    invariant @action_count == old @action_count + routes.hop.calls.size

    // Without this, the proof needs a long search.
    invariant @actions[..old @action_count] == (old @actions)[..old @action_count]

    // If no moves clash, each so far has been made or kept.
    invariant if (old self).has_moves(chart, old active, 0, old @move_count) {
      routes.hop.calls.size + kept == index
        and moved_up_to
          == if index == 0 { 0 } else { chart.routes.moves[(old @moves)[index - 1]].scope.end }
    }

    // The moves that are kept are from active states, and their scopes are apart.
    invariant @has_moves(chart, active, 0, kept)
    invariant every each in 0..kept { chart.routes.moves[@moves[each]].scope.end <= moved_up_to }
    invariant every each in index..@move_count { @moves[each] == (old @moves)[each] }
    invariant every state: Position {
      state < moved_up_to or is_in(active, state) == is_in(old active, state)
    }

    move = chart.routes.moves[@moves[index]]
    if move.scope.first < moved_up_to { continue }
    prove is_in(active, move.source)
    moved_up_to = move.scope.end
    if kept == 0 and move.route is :hop(flips) {
      proof timers.hop_keeps_timed_states(chart, active, flips)
      routes.hop(chart.tree, proof_only(move), flips, edit active)
      @actions[@action_count] = move.action
      @action_count += 1
    } else {
      @moves[kept] = @moves[index]
      kept += 1
    }
  }

  @move_count = kept
}

// Only very large rules have further windows, so the first is handled without this loop.
simd fn Choice.offer_further(
  edit self,
  chart: Chart,
  first: u32,
  active: [u64],
  edit registers: [Int],
) {
  proved require can_offer(chart, active, registers), @found == active, @is_sound(chart)
  proved require 0 < first < chart.windows.size, @last_taker < 64 * chart.windows[first].first_word

  claim never panics
  claim terminates
  claim if succeeds {
    @is_sound(chart) and @follows(chart, old self) and @has_settled_from(chart, first)
  }

  var index = first
  while index != 0 {
    invariant index == 0 or @last_taker < 64 * chart.windows[index].first_word
    invariant every state in 0..chart.states.size {
      if is_in(active, state) and chart.listens_from(first, state) {
        @has_settled(chart, state) or (index != 0 and chart.listens_from(index, state))
      }
    }

    decreases if index == 0 { 0 } else { chart.states.size - chart.windows[index].first_word }

    @offer(chart, chart.windows[index], active, edit registers)
    index = chart.windows[index].next
  }
}

inline fn Choice.offer(
  edit self,
  chart: Chart,
  window: Window,
  active: [u64],
  edit registers: [Int],
) {
  require registers.size >= near_count
  proved require can_offer(chart, active, registers), @found == active, @is_sound(chart)
  proved require checks.is_sound_window(chart, chart.tree, window)
  proved require @last_taker < 64 * window.first_word

  claim never panics
  claim terminates
  claim if succeeds { @is_sound(chart) and @follows(chart, old self) }
  claim if succeeds { @last_taker < 64 * (window.first_word + window_size) }
  claim if succeeds {
    every state in 0..chart.states.size {
      if is_in(active, state) and chart.listens_in(window, state) { @has_settled(chart, state) }
    }
  }

  (first_word, first_mask) = (Int(window.first_word), Int(window.first_mask))
  words = active[first_word..first_word + window_size]
  listeners = chart.listeners[first_mask..first_mask + window_size]
  first_handlers = chart.first_handlers[first_mask..first_mask + window_size]
  var lanes = masks.bitmask_x16(lane => words[lane] & listeners[lane] != 0) & window.used
  spec wanted = lanes

  while lanes != 0 {
    invariant every lane in 0..window_size {
      if is_set(lanes, lane) {
        is_set(wanted, lane) and @last_taker < 64 * (first_word + lane)
      } else if is_set(wanted, lane) {
        @has_settled_word(chart, first_word + lane, words[lane] & listeners[lane])
      }
    }

    decreases lanes

    lane = pop_lane(edit lanes)
    @offer_word(
      chart,
      first_word + lane,
      words[lane],
      listeners[lane],
      first_handlers[lane],
      edit registers,
    )
  }
}

// This is `bits.pop_lowest` for a window's lanes, whose width shows that the lane is in range.
inline fn pop_lane(edit lanes: u16) -> Int {
  require lanes != 0

  claim 0 <= result < window_size and is_set(old lanes, result) and lanes < old lanes
  claim every lane in 0..16 {
    is_set(lanes, lane) == (is_set(old lanes, lane) and lane > result)
      and (lane >= result or not is_set(old lanes, lane))
  }

  lane = lanes.trailing_zeros()
  lanes &= lanes - 1
  lane
}

// Offers the event to the listeners in one word, of which at least one is active.
inline fn Choice.offer_word(
  edit self,
  chart: Chart,
  word: Word,
  active: u64,
  listeners: u64,
  first_handler: u32,
  edit registers: [Int],
) {
  require registers.size >= near_count

  proved require has_registers(chart, registers), @is_sound(chart), @last_taker < 64 * word
  proved require checks.is_sound_word(chart, chart.tree, word, listeners, first_handler)
  proved require @found.get(word) == active, active & listeners != 0

  claim never panics
  claim terminates
  claim if succeeds { @is_sound(chart) and @follows(chart, old self) }
  claim if succeeds {
    @last_taker < 64 * (word + 1) and @has_settled_word(chart, word, active & listeners)
  }

  var waiting = active & listeners
  loop {
    invariant waiting != 0
    invariant @last_taker < 64 * (word + 1) and @is_sound(chart) and @follows(chart, old self)
    invariant every offset in 0..64 {
      if is_set(waiting, offset) {
        is_set(active & listeners, offset) and @last_taker < 64 * word + offset
      } else if is_set(active & listeners, offset) {
        @has_settled(chart, 64 * word + offset)
      }
    }

    decreases waiting

    offset = bits.pop_lowest(edit waiting)
    handler = chart.handlers[first_handler + bits.rank(listeners, offset)]
    spec state = 64 * word + offset
    prove is_set(active, offset) and is_set(listeners, offset)
    prove is_in(@found, state) by { unfold is_in(@found, state) }
    prove checks.is_sound_handler(chart, chart.tree, state, handler)
    if @last_taker < handler.first_inside {
      @offer_state(chart, 64 * word + offset, handler, edit registers)
    }

    prove @has_settled(chart, state)
    prove every other in 0..64 {
      if is_set(handler.beats, other) { @has_settled(chart, 64 * word + other) }
    } by {
      @ancestor_is_settled(chart, state, handler.beats, other)
    }

    // This changes no answer, since those states would be passed over, but it usually ends the
    // loop.
    spec unbeaten = waiting
    waiting &= ~handler.beats
    prove every other in 0..64 {
      is_set(waiting, other) == (is_set(unbeaten, other) and not is_set(handler.beats, other))
    }

    if waiting == 0 { break }
  }
}

inline fn Choice.offer_state(
  edit self,
  chart: Chart,
  state: Position,
  handler: Handler,
  edit registers: [Int],
) {
  require registers.size >= near_count

  proved require has_registers(chart, registers), @is_sound(chart), is_in(@found, state)
  proved require checks.is_sound_handler(chart, chart.tree, state, handler)
  proved require @last_taker < handler.first_inside

  claim never panics
  claim terminates
  claim if succeeds {
    @is_sound(chart) and @follows(chart, old self) and @has_settled(chart, state)
  }

  claim if succeeds {
    @last_taker == state or (@last_taker == old @last_taker and handler.beats == 0)
  }

  var outcome = handler.test.outcome(registers[..near_count])
  var target = handler.targets[outcome / conditions.defers]
  if outcome == conditions.defers {
    (outcome, target) = try_alternatives(
      chart,
      proof_only(state),
      proof_only(handler.beats == 0),
      target,
      edit registers,
    )
  }

  prove checks.is_sound_answer(chart, state, outcome, target, handler.beats == 0)

  // The outcome is hard to predict, so none of this branches on it.
  @actions[@action_count] = target
  @action_count += outcome & conditions.reacts
  @moves[@move_count] = target
  @move_count += (outcome & conditions.moves) / conditions.moves

  // This becomes `state` unless that declined. An `if` here compiles to a branch.
  @last_taker ^= (@last_taker ^ state) & -Int(outcome != conditions.declines)
  prove @last_taker == if outcome != conditions.declines { state } else { old @last_taker } by {
    cases outcome != conditions.declines
  }

  @takers = proof_only(if outcome != conditions.declines { @takers + [state] } else { @takers })
  @decliners =
    proof_only(if outcome == conditions.declines { @decliners + [state] } else { @decliners })
}

// Returns the outcome and the target of the first alternative that doesn't defer.
pub fn try_alternatives(
  chart: Chart,
  state: ProofOnly<Position>,
  may_decline: ProofOnly<Bool>,
  first: u32,
  edit registers: [Int],
) -> (Outcome, u32) {
  proved require has_registers(chart, registers)
  proved require checks.are_sound_alternatives(chart, state, first, may_decline)

  claim never panics
  claim terminates
  claim if succeeds {
    checks.is_sound_answer(chart, state, result.0, result.1, may_decline)
  }

  for index, alternative in chart.alternatives[first..] {
    invariant every earlier in first..first + index {
      chart.alternatives[earlier].test.can_give(conditions.defers)
    }

    work_out(chart.program.code[alternative.code.start..alternative.code.end], edit registers)
    outcome = alternative.test.outcome(registers[..near_count])
    if outcome != conditions.defers { return (outcome, alternative.target) }
  }

  panic("a handler's last alternative doesn't defer")
}

// Runs a condition's code.
inline fn work_out(code: [Instruction], edit registers: [Int]) {
  claim fails == meaning.has_fault(code, old registers)
  claim if succeeds {
    every register: Register {
      value_after([], registers, register) == value_after(code, old registers, register)
    }
  }

  for index, instruction in code {
    invariant every register: Register {
      (registers.get(register) else 0) == value_after(code[..index], old registers, register)
    }

    match instruction {
      :wrap(to, from, modulus) => registers[to] = remainder(registers[from], modulus)
      :calculate(operator, operands) => registers[operands.to] =
        calculated(registers[operands.left], operator, registers[operands.right])
      else => panic("a condition has no effects")
    }
  }
}

pub spec fn can_offer(chart: Chart, active: [u64], registers: [Int]) -> Bool {
  has_registers(chart, registers) and 64 * active.size >= chart.states.size + 64 * (window_size - 1)
}

spec fn has_registers(chart: Chart, registers: [Int]) -> Bool {
  chart.is_sound() and registers.size >= max(near_count, chart.registers.size)
}

pub spec fn Choice.has_room(self, chart: Chart) -> Bool {
  @actions.size == chart.states.size and @moves.size == chart.states.size
}

// Only active states took the event, and none that holds another. An active listener was only
// passed over if a state inside it took the event.
pub spec fn Choice.has_offered(self, chart: Chart, event: Event, active: [u64]) -> Bool {
  @found == active
    and (every taker in @takers { is_in(active, taker) })
    and are_apart(chart.tree, @takers)
    and @has_settled_from(chart, Int(event))
}

pub spec fn Choice.is_sound(self, chart: Chart) -> Bool {
  @has_room(chart)
    and @action_count + @move_count == @takers.size <= @last_taker + 1 <= chart.states.size
    and (@last_taker == -1 or @takers.has(@last_taker))
    and (every taker in @takers { taker <= @last_taker and is_in(@found, taker) })
    and are_apart(chart.tree, @takers)
    and @has_actions(chart)
    and every index in 0..@move_count {
      chart.routes.moves.get(@moves[index]) is some(move) and @takers.has(move.source)
    }
}

// Whether some states are in order, and none is inside another.
spec fn are_apart(tree: Tree, states: [Position]) -> Bool {
  every later in 0..states.size {
    states[later] < tree.nodes.size
      and every earlier in 0..later { states[earlier] < tree.nodes[states[later]].first }
  }
}

pub spec fn Choice.has_actions(self, chart: Chart) -> Bool {
  @action_count <= @actions.size
    and every index in 0..@action_count { @actions[index] < chart.program.blocks.size }
}

// Whether some of the moves are from active states, and have no state of their scopes in common.
pub spec fn Choice.has_moves(self, chart: Chart, active: [u64], first: Size, end: Int) -> Bool {
  end <= @moves.size
    and (every index in first..end {
      chart.routes.moves.get(@moves[index]) is some(move) and is_in(active, move.source)
    })
    and every later in first..end {
      every earlier in first..later {
        chart.routes.moves[@moves[earlier]].scope.end
          <= chart.routes.moves[@moves[later]].scope.first
      }
    }
}

// Whether a state has taken the event or declined it, or has lost it to a state inside it.
spec fn Choice.has_settled(self, chart: Chart, state: Int) -> Bool {
  0 <= state < chart.tree.nodes.size
    and (@decliners.has(state)
      or any taker in @takers { chart.tree.nodes[state].first <= taker <= state })
}

spec fn Choice.has_settled_from(self, chart: Chart, window: Int) -> Bool {
  every state in 0..chart.states.size {
    if is_in(@found, state) and chart.listens_from(window, state) { @has_settled(chart, state) }
  }
}
