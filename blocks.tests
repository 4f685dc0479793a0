import ./bytecode { Operator }
import ./commands { Coil }

const counter: Register = 4
const temporary: Register = 5
const ten: Register = 6

fn calculation(operator: Operator, left: Register, right: Register) -> Instruction {
  :calculate(operator, Operands { to: temporary, left, right })
}

// Returns how many blocks an action takes, and how many instructions it leaves for detours.
fn cost(code: [Instruction]) -> (Int, Int) {
  var packer = Packer(first_temporary: temporary)
  _ = packer.add_action(code)
  (packer.program.blocks.size - 1, packer.program.code.size)
}

test "a usual action takes one block, and no detour" {
  count = [
    calculation(:add, counter, one),
    :wrap(temporary, temporary, 8),
    :set(counter, temporary),
  ]
  score = [
    calculation(:multiply, counter, ten),
    calculation(:add, ten, temporary),
    :score(temporary),
  ]
  expect cost(count + [:send(:hold(Coil(1)))] + score + [:score(ten)]) == (1, 0)
}

test "what doesn't fit goes on to a detour or to another block" {
  expect cost([]) == (0, 0)
  expect cost(List.filled(formulas_in_block + 1, Instruction.score(ten))) == (2, 0)
  expect cost(List.filled(commands_in_block + 1, Instruction.send(:hold(Coil(1))))) == (2, 0)
  expect cost([:score(ten), :new_game]) == (1, 1)
  expect cost([:score(70_000)]) == (1, 1)
}

test "blocks share their commands, and scores at either end take no room" {
  var packer = Packer(first_temporary: temporary)
  before = packer.program.templates.size
  hold: Instruction = :send(:hold(Coil(1)))
  _ = packer.add_action([:score(ten), hold])
  _ = packer.add_action([hold, :score(ten), :score(one)])
  _ = packer.add_action([:score(ten)])
  expect packer.program.templates.size == before + 1
}

// The compiler reads each temporary once, so only code that's written by hand is like this.
test "a formula doesn't add a register that it has changed" {
  doubled = [calculation(:multiply, counter, ten), calculation(:add, temporary, temporary)]
  expect leading_formula(doubled, temporary)?.length == 1
}
