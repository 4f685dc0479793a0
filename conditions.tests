import ./bytecode { one }

const temporary: Register = 6

fn calculation(operator: Operator, to: Register, left: Register, right: Register) -> Instruction {
  :calculate(operator, Operands { to, left, right })
}

test "two comparisons need no code, and give the right outcome in every order" {
  // This is `not (a < b or a == 1)`, where a and b are in registers 4 and 5.
  (code, test) = split(
    Condition {
      code: [
        calculation(:less, temporary, 4, 5),
        calculation(:equal, temporary + 1, 4, one),
        calculation(:either, temporary, temporary, temporary + 1),
        calculation(:equal, temporary, temporary, zero),
      ],
      answer: temporary,
    },
    moves,
    declines,
  )

  var registers = List.filled(near_count, 0)
  (a, b) = (each(Int.min_value(), 0, 1, 2, Int.max_value()), each(Int.min_value(), 1, 2))
  (registers[one], registers[4], registers[5]) = (1, a, b)
  expect code.is_empty()
  expect test.outcome(registers) == if a < b or a == 1 { declines } else { moves }
}

test "arithmetic stays as code, since it can fault" {
  remainder = calculation(:remainder, temporary, 4, 5)
  condition = Condition {
    code: [remainder, calculation(:equal, temporary, temporary, zero)],
    answer: temporary,
  }

  expect split(condition, reacts, declines).0 == [remainder]
}

// The compiler gives each side a register of its own, so only code that's written by hand is like
// this.
test "sides that share a register stay as code" {
  code = [calculation(:less, temporary, 4, 5), calculation(:both, temporary, temporary, temporary)]
  expect split(Condition { code, answer: temporary }, reacts, declines).0.starts_with(code)
}
