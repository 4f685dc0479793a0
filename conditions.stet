// Turns a condition into two comparisons and a table of outcomes, which take no branch to test.
import ./bytecode {
  Condition, Instruction, Near, Operands, Operator, Register, near_count, unread, writes, zero,
}
import ./meaning { has_fault, keeps_constants, value_after }

// What comes of offering an event to a state. It's a sum of the bits below, so that a machine can
// count with it instead of branching.
pub type Outcome = Int where 0 <= it < 8

pub const declines: Outcome = 0
pub const reacts: Outcome = 1
pub const moves: Outcome = 2

// It's the next transition that reacts or moves. By itself, this says that the next has to be
// tried.
pub const defers: Outcome = 4

pub data Pair { left: Near, right: Near }

// `outcomes` has three bits for each of the nine ways that the two pairs can be ordered.
pub data Test { first: Pair, second: Pair, outcomes: u32 }

// Left is below right, equal to it or above it.
type Order = Int where 0 <= it <= 2

pub inline fn Test.outcome(self, registers: [Int]) -> Outcome {
  require registers.size == near_count

  claim @can_give(result)
  claim result == @outcome_after([], registers)

  @outcome_for(@first.order(registers), @second.order(registers))
}

inline fn Test.outcome_for(self, first: Order, second: Order) -> Outcome {
  (@outcomes >> offset_of(first, second)) & 7
}

// Whether an outcome is anywhere in the table.
pub fn Test.can_give(self, outcome: Int) -> Bool {
  any first in 0..3 {
    any second in 0..3 { @outcome_for(first, second) == outcome }
  }
}

inline fn Pair.order(self, registers: [Int]) -> Order {
  require registers.size == near_count

  (left, right) = (registers[@left], registers[@right])
  Int(left >= right) + Int(left > right)
}

inline fn offset_of(first: Order, second: Order) -> Int { 3 * (first + 3 * second) }

// What a test gives once some code has run.
pub spec fn Test.outcome_after(self, code: [Instruction], registers: [Int]) -> Outcome {
  @outcome_for(
    order_after(code, registers, @first.left, @first.right),
    order_after(code, registers, @second.left, @second.right),
  )
}

spec fn order_after(
  code: [Instruction],
  registers: [Int],
  left: Register,
  right: Register,
) -> Order {
  spec (a, b) = (value_after(code, registers, left), value_after(code, registers, right))
  if a < b { 0 } else if a == b { 1 } else { 2 }
}

// `holds` says what it gives for each Order.
data Comparison { left: Register, right: Register, holds: [Bool; 3] }

spec fn Comparison.holds_after(self, code: [Instruction], registers: [Int]) -> Bool {
  @holds[order_after(code, registers, @left, @right)]
}

// Two comparisons, and how they're joined.
data Logic {
  first: Comparison,
  second: Comparison,
  needs_both: Bool = true,
  is_negated: Bool = false,
}

fn Logic.holds(self, first: Order, second: Order) -> Bool {
  (a, b) = (@first.holds[first], @second.holds[second])
  (if @needs_both { a and b } else { a or b }) != @is_negated
}

const equal = [false, true, false]
const unequal = [true, false, true]

// Returns a test for a condition, and whatever code still has to run before it. That's none for a
// comparison of variables, constants and active states, or for `both` or `either` of two such.
pub fn split(
  condition: Condition,
  if_true: Outcome,
  if_false: Outcome,
) -> (List<Instruction>, Test) {
  // Running that code and reading the table gives what the whole condition would, faults included.
  claim every registers: List<Int> {
    if keeps_constants(condition.code, registers) {
      spec holds = value_after(condition.code, registers, condition.answer) != 0
      result.1.outcome_after(result.0, registers) == (if holds { if_true } else { if_false })
        and (has_fault(result.0, registers) == has_fault(condition.code, registers))
    }
  }

  var code = copy condition.code
  if pop_logic(edit code, condition.answer) is some(logic)
      and (logic.first.pair(), logic.second.pair()) is (some(first), some(second)) {
    outcomes = tabulated((i, j) => if logic.holds(i, j) { if_true } else { if_false })
    return (code, Test { first, second, outcomes })
  }

  // A pair can't name those registers, so the code works out the answer and puts it in a near one.
  pair = Pair { left: u16(unread), right: u16(zero) }
  outcomes = tabulated((order, _) => if unequal[order] { if_true } else { if_false })
  copying = Operands { to: unread, left: condition.answer, right: zero }
  whole = condition.code + [:calculate(:add, copying)]
  prove whole[..condition.code.size] == condition.code
  prove every registers: List<Int> {
    if keeps_constants(condition.code, registers) {
      value_after(condition.code, registers, zero) == 0
        and (has_fault(condition.code, registers)
          or meaning.fits(value_after(condition.code, registers, condition.answer)))
    }
  } by {
    meaning.always_fits(condition.code, registers, condition.answer)
  }

  (whole, Test { first: pair, second: pair, outcomes })
}

pub fn always(outcome: Outcome) -> Test {
  claim every other in 0..8 { result.can_give(other) == (other == outcome) }

  pair = Pair { left: u16(zero), right: u16(zero) }
  Test { first: pair, second: pair, outcomes: tabulated((_, _) => outcome) }
}

fn tabulated(outcome: fn(Order, Order) -> Outcome) -> u32 {
  claim every i in 0..3 {
    every j in 0..3 { (result >> offset_of(i, j)) & 7 == outcome(i, j) }
  }

  var outcomes = u32(0)
  for i in 0..3 {
    for j in 0..3 { outcomes |= u32(outcome(i, j)) << offset_of(i, j) }
  }

  outcomes
}

fn Comparison.pair(self) -> Pair? {
  Pair { left: try Near.of(@left), right: try Near.of(@right) }
}

// Returns logic that holds when a register isn't 0, and removes the instructions that it replaces.
fn pop_logic(edit code: List<Instruction>, answer: Register) -> Logic? {
  claim every registers: List<Int> {
    if result is some(logic) and keeps_constants(old code, registers) {
      has_fault(code, registers) == has_fault(old code, registers)
        and logic.holds(
          order_after(code, registers, logic.first.left, logic.first.right),
          order_after(code, registers, logic.second.left, logic.second.right),
        ) == (value_after(old code, registers, answer) != 0)
    }
  }

  last = pop_comparison(edit code, answer)
  (operator, operands) = last_calculation(code, last)
    else return Logic { first: last, second: last }
  if operator is not (:both | :either) { return Logic { first: last, second: last } }
  spec joined = code
  _ = code.pop()
  both_sides = copy code
  second = pop_comparison(edit code, operands.right)
  left_side = copy code
  first = pop_comparison(edit code, operands.left)

  // The sides are now compared at the same moment, so neither may write what the other reads. The
  // stack keeps them apart in compiled bytecode.
  if writes(both_sides[left_side.size..], operands.left) { return none }
  if writes(left_side[code.size..], second.left) or writes(left_side[code.size..], second.right) {
    return none
  }

  prove every registers: List<Int> {
    if keeps_constants(old code, registers) {
      keeps_constants(both_sides, registers)
        and keeps_constants(left_side, registers)
        and value_after(joined, registers, zero) == 0
        and first.holds_after(code, registers)
          == (value_after(both_sides, registers, operands.left) != 0)
        and second.holds_after(code, registers)
          == (value_after(both_sides, registers, operands.right) != 0)
    }
  } by {
    prove keeps_constants(joined, registers)
      and keeps_constants(both_sides, registers)
      and keeps_constants(left_side, registers)
    meaning.is_kept(joined, 0, registers, zero)
    meaning.is_kept(both_sides, left_side.size, registers, operands.left)
    meaning.is_kept(left_side, code.size, registers, second.left)
    meaning.is_kept(left_side, code.size, registers, second.right)
  }

  Logic { first, second, needs_both: operator is :both, is_negated: last.holds == equal }
}

// Returns a comparison that holds when a register isn't 0, and removes the last instructions of the
// code if they only work that out. None of those can fault, so that changes no answer.
fn pop_comparison(edit code: List<Instruction>, answer: Register) -> Comparison {
  claim code.is_prefix_of(old code)
  claim every registers: List<Int> {
    if keeps_constants(old code, registers) {
      result.holds_after(code, registers) == (value_after(old code, registers, answer) != 0)
        and has_fault(code, registers) == has_fault(old code, registers)
    }
  }

  var found = Comparison { left: answer, right: zero, holds: unequal }
  while last_calculation(code, found) is some((operator, operands)) {
    invariant code.is_prefix_of(old code)
    invariant every registers: List<Int> {
      if keeps_constants(old code, registers) {
        value_after(code, registers, zero) == 0
          and found.holds_after(code, registers) == (value_after(old code, registers, answer) != 0)
          and has_fault(code, registers) == has_fault(old code, registers)
      }
    }

    holds = match operator {
      :less => [true, false, false]
      :equal => equal
      :at_least => [false, true, true]
      else => break
    }

    is_negated = found.holds == equal
    found = Comparison {
      left: operands.left,
      right: operands.right,
      holds: if is_negated { [not holds[0], not holds[1], not holds[2]] } else { holds },
    }

    _ = code.pop()
  }

  found
}

// Returns the last instruction of some code, if a comparison just asks whether its result is 0.
fn last_calculation(code: [Instruction], comparison: Comparison) -> (Operator, Operands)? {
  :calculate(operator, operands) = try code.last() else return none
  asks_if_zero =
    comparison.right == zero and (comparison.holds == equal or comparison.holds == unequal)
  if asks_if_zero and operands.to == comparison.left { (operator, operands) } else { none }
}
