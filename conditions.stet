// Turns a condition into two comparisons and a table of outcomes, which take no branch to test.
import ./bytecode {
  Condition, Instruction, Near, Operands, Operator, Register, near_count, unread, zero,
}

// What comes of offering an event to a state. It's a sum of the bits below, so that a machine can
// count with it instead of branching.
pub type Outcome = Int where 0 <= it < 8

pub const declines: Outcome = 0
pub const reacts: Outcome = 1
pub const moves: Outcome = 2

// It's the next transition that reacts or moves. By itself, this says that the next has to be
// tried.
pub const defers: Outcome = 4

pub data Pair { left: Near, right: Near }

// `outcomes` has three bits for each of the nine ways that the two pairs can be ordered.
pub data Test { first: Pair, second: Pair, outcomes: u32 }

// Left is below right, equal to it or above it.
type Order = Int where 0 <= it <= 2

pub inline fn Test.outcome(self, registers: [Int]) -> Outcome {
  require registers.size == near_count

  claim @can_give(result)

  @outcome_for(@first.order(registers), @second.order(registers))
}

inline fn Test.outcome_for(self, first: Order, second: Order) -> Outcome {
  (@outcomes >> offset_of(first, second)) & 7
}

// Whether an outcome is anywhere in the table.
pub fn Test.can_give(self, outcome: Int) -> Bool {
  any first in 0..3 {
    any second in 0..3 { @outcome_for(first, second) == outcome }
  }
}

inline fn Pair.order(self, registers: [Int]) -> Order {
  require registers.size == near_count

  (left, right) = (registers[@left], registers[@right])
  Int(left >= right) + Int(left > right)
}

inline fn offset_of(first: Order, second: Order) -> Int { 3 * (first + 3 * second) }

// `holds` says what it gives for each Order.
data Comparison { left: Register, right: Register, holds: [Bool; 3] }

const equal = [false, true, false]
const unequal = [true, false, true]

// Returns a test for a condition, and whatever code still has to run before it. That's none for a
// comparison of variables, constants and active states, or for `both` or `either` of two such.
pub fn split(
  condition: Condition,
  if_true: Outcome,
  if_false: Outcome,
) -> (List<Instruction>, Test) {
  var code = copy condition.code
  var first = pop_comparison(edit code, condition.answer), second = first, needs_both = true
  var is_negated = false
  if last_step(code, first) is some((operator, operands)) and operator is :both | :either {
    _ = code.pop()
    (needs_both, is_negated) = (operator is :both, first.holds == equal)
    second = pop_comparison(edit code, operands.right)
    first = pop_comparison(edit code, operands.left)
  }

  if (first.pair(), second.pair()) is (some(a), some(b)) {
    outcomes = tabulated((i, j) => {
      holds = if needs_both {
        first.holds[i] and second.holds[j]
      } else {
        first.holds[i] or second.holds[j]
      }

      if holds != is_negated { if_true } else { if_false }
    })

    return (code, Test { first: a, second: b, outcomes })
  }

  // A pair can't name those registers, so the code works out the answer and puts it in a near one.
  pair = Pair { left: u16(unread), right: u16(zero) }
  outcomes = tabulated((order, _) => if unequal[order] { if_true } else { if_false })
  copying = Operands { to: unread, left: condition.answer, right: zero }
  (condition.code + [:calculate(:add, copying)], Test { first: pair, second: pair, outcomes })
}

pub fn always(outcome: Outcome) -> Test {
  pair = Pair { left: u16(zero), right: u16(zero) }
  Test { first: pair, second: pair, outcomes: tabulated((_, _) => outcome) }
}

fn tabulated(outcome: fn(Order, Order) -> Outcome) -> u32 {
  var outcomes = u32(0)
  for i in 0..3 {
    for j in 0..3 { outcomes |= u32(outcome(i, j)) << offset_of(i, j) }
  }

  outcomes
}

fn Comparison.pair(self) -> Pair? {
  Pair { left: try Near.of(@left), right: try Near.of(@right) }
}

// Returns a comparison that holds when a register isn't 0, and removes the last instructions of the
// code if they only work that out. None of those can fault, so that changes no answer.
fn pop_comparison(edit code: List<Instruction>, answer: Register) -> Comparison {
  var found = Comparison { left: answer, right: zero, holds: unequal }
  while last_step(code, found) is some((operator, operands)) {
    holds = match operator {
      :less => [true, false, false]
      :equal => equal
      :at_least => [false, true, true]
      else => break
    }

    is_negated = found.holds == equal
    found = Comparison {
      left: operands.left,
      right: operands.right,
      holds: if is_negated { [not holds[0], not holds[1], not holds[2]] } else { holds },
    }

    _ = code.pop()
  }

  found
}

// Returns the last instruction of some code, if a comparison just asks whether its result is 0.
fn last_step(code: [Instruction], comparison: Comparison) -> (Operator, Operands)? {
  :calculate(operator, operands) = try code.last() else return none
  asks_if_zero =
    comparison.right == zero and (comparison.holds == equal or comparison.holds == unequal)
  if asks_if_zero and operands.to == comparison.left { (operator, operands) } else { none }
}
