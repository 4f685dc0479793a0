// What instructions mean, said plainly and in exact arithmetic. The quick forms of conditions and
// actions are proved against this. None of it is compiled.
import ./bytecode { Instruction, Operator, Register, one, writes, zero }

pub spec fn exact(a: Int, operator: Operator, b: Int) -> Int {
  match operator {
    :add => a + b
    :subtract => a - b
    :multiply => a * b
    :divide => if b == 0 { 0 } else { a / b }
    :remainder => if b == 0 { 0 } else { a % b }
    :equal => Int(a == b)
    :less => Int(a < b)
    :at_least => Int(a >= b)
    :both => Int(a != 0 and b != 0)
    :either => Int(a != 0 or b != 0)
  }
}

pub spec fn fits(number: Int) -> Bool { Int.min_value() <= number <= Int.max_value() }

pub spec fn is_fault(a: Int, operator: Operator, b: Int) -> Bool {
  (b == 0 and operator is :divide | :remainder) or not fits(exact(a, operator, b))
}

// What a register holds once some code has run, unless that faults or changes the player.
pub spec fn value_after(code: [Instruction], registers: [Int], register: Register) -> Int {
  last = code.last() else return registers.get(register) else 0
  earlier = code[..code.size - 1]
  match last {
    :calculate(operator, operands) if operands.to == register => exact(
      value_after(earlier, registers, operands.left),
      operator,
      value_after(earlier, registers, operands.right),
    )
    :wrap(to, from, modulus) if to == register => value_after(earlier, registers, from) % modulus
    :set(to, from) if to == register => value_after(earlier, registers, from)
    else => value_after(earlier, registers, register)
  }
}

// Whether any of some code's arithmetic faults.
pub spec fn has_fault(code: [Instruction], registers: [Int]) -> Bool {
  last = code.last() else return false
  earlier = code[..code.size - 1]
  has_fault(earlier, registers)
    or (last is :calculate(operator, operands)
      and is_fault(
        value_after(earlier, registers, operands.left),
        operator,
        value_after(earlier, registers, operands.right),
      ))
}

// The quick forms count on the registers `zero` and `one` to hold those numbers throughout.
pub spec fn keeps_constants(code: [Instruction], registers: [Int]) -> Bool {
  registers.get(zero) == 0
    and registers.get(one) == 1
    and not writes(code, zero)
    and not writes(code, one)
}

// A register stays as it is through code that doesn't write to it.
pub proof fn is_kept(code: [Instruction], from: Size, registers: [Int], register: Register) {
  require from <= code.size
  decreases code.size

  claim if not writes(code[from..], register) {
    value_after(code, registers, register) == value_after(code[..from], registers, register)
  }

  if from < code.size { is_kept(code[..code.size - 1], from, registers, register) }
}

// Code that doesn't fault only works out numbers that fit.
pub proof fn always_fits(code: [Instruction], registers: [Int], register: Register) {
  require every number in registers { fits(number) }
  decreases code.size

  claim has_fault(code, registers) or fits(value_after(code, registers, register))

  if code.last() is some(last) {
    always_fits(code[..code.size - 1], registers, register)
    if last is :set(_, from) { always_fits(code[..code.size - 1], registers, from) }
  }
}
