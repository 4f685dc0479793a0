// Chooses the transitions that an event takes.
import masks
import ./bits
import ./blocks { Action }
import ./bytecode { near_count }
import ./chart { Chart, Handler, Window, window_size }
import ./commands { Event }
import ./conditions { Outcome }
import ./faults { calculated, remainder }
import ./tree { Position }

pub type Choice {
  // The actions to run first, and the indexes of the moves to make after them. Each list has room
  // for one from every state.
  pub readonly actions: List<Action>,
  pub readonly moves: List<u32>,
  pub readonly action_count: Size = 0,
  pub readonly move_count: Size = 0,

  // The latest state to take the event. They're tried in order, so it stands for all before it.
  last_taker: Int = -1,
}

pub fn Choice.new(state_count: Size) -> Choice {
  Choice { actions: List.filled(state_count, 0), moves: List.filled(state_count, 0) }
}

// Offers an event to each active state that listens for it, from the inside out.
pub inline fn Choice.make(
  edit self,
  chart: Chart,
  event: Event,
  active: [u64],
  edit registers: [Int],
) {
  (@action_count, @move_count, @last_taker) = (0, 0, -1)
  window = chart.windows[Int(event)]
  @offer(chart, window, active, edit registers)
  if window.next != 0 { @offer_further(chart, window.next, active, edit registers) }
}

// Drops each move that would leave a state that an earlier one leaves. Hops that come before any
// other move are made here, and their actions join the reactions, since no code reads `active`.
pub inline fn Choice.settle_moves(edit self, chart: Chart, edit active: [u64]) {
  var moved_up_to = u32(0), kept = 0
  for index in 0..@move_count {
    move = chart.routes.moves[@moves[index]]
    if move.scope.start < moved_up_to { continue }
    moved_up_to = move.scope.end
    if kept == 0 and move.route is :hop(flips) {
      active[flips.word] ^= flips.bits
      @actions[@action_count] = move.action
      @action_count += 1
    } else {
      @moves[kept] = @moves[index]
      kept += 1
    }
  }

  @move_count = kept
}

// Only very large rules have further windows, so the first is handled without this loop.
simd fn Choice.offer_further(
  edit self,
  chart: Chart,
  first: u32,
  active: [u64],
  edit registers: [Int],
) {
  var index = first
  while index != 0 {
    @offer(chart, chart.windows[index], active, edit registers)
    index = chart.windows[index].next
  }
}

inline fn Choice.offer(
  edit self,
  chart: Chart,
  window: Window,
  active: [u64],
  edit registers: [Int],
) {
  require registers.size >= near_count

  (first_word, first_mask) = (Int(window.first_word), Int(window.first_mask))
  words = active[first_word..first_word + window_size]
  listeners = chart.listeners[first_mask..first_mask + window_size]
  first_handlers = chart.first_handlers[first_mask..first_mask + window_size]
  var lanes = masks.bitmask_x16(lane => words[lane] & listeners[lane] != 0) & window.used
  while lanes != 0 {
    lane = lanes.trailing_zeros()
    lanes &= lanes - 1
    @offer_word(
      chart,
      first_word + lane,
      words[lane],
      listeners[lane],
      first_handlers[lane],
      edit registers,
    )
  }
}

// Offers the event to the listeners in one word, of which at least one is active.
inline fn Choice.offer_word(
  edit self,
  chart: Chart,
  word: Size,
  active: u64,
  listeners: u64,
  first_handler: u32,
  edit registers: [Int],
) {
  require registers.size >= near_count

  var waiting = active & listeners
  loop {
    offset = bits.pop_lowest(edit waiting)
    handler = chart.handlers[first_handler + bits.rank(listeners, offset)]
    if @last_taker < handler.first_inside {
      @offer_state(chart, 64 * word + offset, handler, edit registers)
    }

    // This changes no answer, since those states would be passed over, but it usually ends the
    // loop.
    waiting &= ~handler.beats
    if waiting == 0 { break }
  }
}

inline fn Choice.offer_state(
  edit self,
  chart: Chart,
  state: Position,
  handler: Handler,
  edit registers: [Int],
) {
  require registers.size >= near_count

  var outcome = handler.test.outcome(registers[..near_count])
  var target = handler.targets[outcome / conditions.defers]
  if outcome == conditions.defers {
    (outcome, target) = try_alternatives(chart, target, edit registers)
  }

  // The outcome is hard to predict, so none of this branches on it.
  @actions[@action_count] = target
  @action_count += outcome & conditions.reacts
  @moves[@move_count] = target
  @move_count += (outcome & conditions.moves) / conditions.moves
  @last_taker = if outcome != conditions.declines { state } else { @last_taker }
}

// Returns the outcome and the target of the first alternative that doesn't defer.
fn try_alternatives(chart: Chart, first: u32, edit registers: [Int]) -> (Outcome, u32) {
  for alternative in chart.alternatives[first..] {
    for instruction in chart.program.code[alternative.code.start..alternative.code.end] {
      match instruction {
        :wrap(to, from, modulus) => registers[to] = remainder(registers[from], modulus)
        :calculate(operator, operands) => registers[operands.to] =
          calculated(registers[operands.left], operator, registers[operands.right])
        else => panic("a condition has no effects")
      }
    }

    outcome = alternative.test.outcome(registers[..near_count])
    if outcome != conditions.defers { return (outcome, alternative.target) }
  }

  panic("a handler's last alternative doesn't defer")
}
