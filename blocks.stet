// Packs actions into blocks, which all run the same instructions.
//
// Actions are short and all different, so a processor that ran them an instruction at a time would
// keep guessing wrongly what comes next. One wrong guess costs more than a whole block does, even
// if most of the block is padding. Nearly every real action fits in one.
import ./bytecode {
  Instruction, Near, Operands, Register, Span, destination, near_count, one, unread, writes, zero,
}
import ./commands { Coil, Command }
import ./faults { fitted, remainder }
import ./meaning { has_fault, fits, keeps_constants, value_after }

pub const formulas_in_block = 3
pub const commands_in_block = 6

// A formula stands for at most a product, a sum, a remainder, and a store or a score.
const most_in_formula = 4

// A place among a block's commands. The last is just past them, where nothing is read.
pub type Slot = u8 where it <= commands_in_block

// Works out `left * right + addend`, and both stores it and scores it. One that should only store
// scores in the last slot, and one that should only score stores to a register that nothing reads.
pub data Formula { to: Near, left: Near, right: Near, addend: Near }

// A formula's answer, which is its remainder by `modulus` unless that's 0.
pub inline fn Formula.answer(self, modulus: u8, registers: [Int]) -> Int {
  require registers.size == near_count

  claim fails == @sum(modulus).has_fault(registers)
  claim if succeeds { result == @sum(modulus).answer(registers) }

  product = fitted(registers[@left].checked_mul(registers[@right]))
  total = fitted(product.checked_add(registers[@addend]))
  if modulus == 0 { total } else { remainder(total, modulus) }
}

const padding = Formula { to: u16(unread), left: u16(zero), right: u16(zero), addend: u16(zero) }

// A block copies out its commands from `templates`, and then runs its formulas, which fill in the
// scores among them. Then it takes its detour, unless that's 0.
pub data Block {
  formulas: [Formula; formulas_in_block] = [padding; formulas_in_block],
  slots: [Slot; formulas_in_block] = [commands_in_block; formulas_in_block],

  // Rules often count round and round, so a formula's answer is its remainder by this, unless 0.
  moduli: [u8; formulas_in_block] = [0; formulas_in_block],
  command_count: Slot = 0,
  first_template: u32 = 0,
  detour: u32 = 0,
}

// Instructions that a block has no form for, and whether the action goes on to the next block.
pub data Detour { code: Span = Span {}, continues: Bool = false }

// The index of an action's first block, or 0 if it does nothing.
pub type Action = u32

// An entry or exit action. Most just switch one lamp, so a first command is sent without a block.
pub data StateAction { command: Command = blank, sends: Bool = false, rest: Action }

pub const no_action: Action = 0
pub const blank = Command.score(0, 0)

// All of a chart's actions.
pub data Program {
  blocks: List<Block> = [Block {}],
  state_actions: List<StateAction> = [],

  // The blocks of entry and exit actions are this many, and come before any transition's.
  state_block_count: Size = 1,
  detours: List<Detour> = [Detour {}],
  code: List<Instruction> = [],

  // This has a block's worth of blanks at each end, since a block reads past its own commands.
  templates: List<Command> = List.filled(2 * commands_in_block, blank),
}

// Returns a release for each coil that any action can hold, lowest number first.
pub fn Program.releases(self) -> List<Command> {
  claim every coil: Coil { result.has(:release(coil)) == @can_send(:hold(coil)) }
  claim are_releases(result)

  commands = @templates
    + @state_actions.map(action => action.command)
    + @code.filter_map(instruction => if instruction is :send(command) { command } else { none })
  var coils = commands.filter_map(command => if command is :hold(coil) { coil } else { none })
  spec held = coils
  prove every coil: Coil { held.has(coil) == @can_send(:hold(coil)) }
  coils.sort()
  coils.dedup()
  prove every coil: Coil { coils.has(coil) == held.has(coil) }
  coils.map(coil => Command.release(coil))
}

// Whether a command is written anywhere in the actions.
pub spec fn Program.can_send(self, command: Command) -> Bool {
  @templates.has(command)
    or (any action in @state_actions { action.command == command })
    or @code.has(:send(command))
}

// Whether an `add_time` anywhere in the actions names a timer.
pub spec fn Program.can_change(self, timer: Int) -> Bool {
  any instruction in @code { instruction is :add_time(named, _) and named == timer }
}

// Whether each hold among the first `count` commands is one of the program's.
pub spec fn Program.has_holds(self, commands: [Command], count: Size) -> Bool {
  opaque
  every index, command in commands {
    index >= count or command is not :hold(_) or @can_send(command)
  }
}

// Whether some commands are all releases, each of a higher coil than the one before.
pub spec fn are_releases(commands: [Command]) -> Bool {
  every index, command in commands {
    command is :release(coil)
      and (index == 0 or (commands[index - 1] is :release(lower) and lower < coil))
  }
}

// Temporaries come after the register that nothing reads, so a formula ends once it has scored.
pub type Temporary = Register where it > unread

pub type Packer {
  pub readonly program: Program = Program {},
  first_temporary: Temporary,

  // Where each command is among the templates, so that blocks with only that one can share it.
  template_starts: Map<Command, Size> = Map(),

  // Many states do just the same, so they share an action too.
  state_actions: Map<List<Instruction>, u32> = Map(),
}
  claim @program.templates.size >= 2 * commands_in_block
  claim every command, start in @template_starts {
    commands_in_block <= start < @program.templates.size - commands_in_block
      and @program.templates[start] == command
  }

pub fn Packer.new(first_temporary: Temporary, block_count: Size = 0) -> Packer {
  var program = Program {}
  program.blocks.reserve_exact(block_count)
  Packer { program, first_temporary }
}

pub fn Packer.finish(take self) -> Program { take @program }

// Adds code that will be run an instruction at a time.
pub fn Packer.add_code(edit self, code: [Instruction]) -> Span {
  start = u32(@program.code.size)
  @program.code.extend(code)
  Span { start, end: u32(@program.code.size) }
}

pub fn Packer.add_action(edit self, code: [Instruction]) -> Action {
  if code.is_empty() { return no_action }
  action = u32(@program.blocks.size)
  var rest = code
  while not rest.is_empty() { rest = rest[@add_block(rest)..] }
  action
}

// Returns the index of an entry or exit action.
pub fn Packer.add_state_action(edit self, code: [Instruction]) -> u32 {
  if @state_actions.get(code) is some(known) { return known }
  action = match code {
    [:send(command), ..] => StateAction { command, sends: true, rest: @add_action(code[1..]) }
    else => StateAction { rest: @add_action(code) }
  }

  index = u32(@program.state_actions.size)
  @program.state_actions.push(action)
  @program.state_block_count = @program.blocks.size
  @state_actions[copy code] = index
  index
}

// Adds a block for as much of some code as will fit, and returns how many instructions that is.
fn Packer.add_block(edit self, code: [Instruction]) -> Size {
  var block = Block {}, commands = List<Command>(), formula_count = 0, used = 0
  while used < code.size and commands.size < commands_in_block {
    if code[used] is :send(command) {
      commands.push(command)
      used += 1
      continue
    }

    if formula_count == formulas_in_block { break }
    found = leading_formula(code[used..], @first_temporary) else break
    block.formulas[formula_count] = found.formula
    block.moduli[formula_count] = found.modulus
    if found.scores {
      block.slots[formula_count] = u8(commands.size)
      commands.push(blank)
    }

    formula_count += 1
    used += found.length
  }

  block.command_count = u8(commands.size)
  block.first_template = @add_template(commands)
  if used < code.size {
    first = used
    while used < code.size and needs_detour(code[used..], @first_temporary) { used += 1 }
    block.detour = u32(@program.detours.size)
    @program.detours.push(Detour {
      code: @add_code(code[first..used]),
      continues: used < code.size,
    })
  }

  @program.blocks.push(block)
  used
}

// Returns where a block's commands can be copied from. Scores are filled in afterward, so any
// command will do in their place, and those at either end take up no room.
fn Packer.add_template(edit self, commands: [Command]) -> u32 {
  require commands.size <= commands_in_block

  // The block finds each of its commands, and no earlier block's are moved.
  claim every index, command in commands {
    command == blank or @program.templates.get(result + index) == command
  }

  spec kept = old @program.templates.size - commands_in_block
  claim @program.templates[..kept] == (old @program.templates)[..kept]

  first = commands.find_where(command => command != blank) else return 0
  last = commands.find_last_where(command => command != blank) else return 0
  if first == last and @template_starts.get(commands[first]) is some(known) {
    return u32(known - first)
  }

  start = @program.templates.size - commands_in_block
  @program.templates.replace_range(start, start, copy commands[first..last + 1])
  _ = @template_starts.get_or_insert(commands[first], start)
  u32(start - first)
}

fn needs_detour(code: [Instruction], first_temporary: Temporary) -> Bool {
  code[0] is not :send(_) and leading_formula(code, first_temporary) is none
}

// A formula that does the work of `length` instructions.
data Found { formula: Formula, modulus: u8, scores: Bool, length: Size }

// A formula whose registers may be too large for a block.
pub data Sum { to: Register, left: Register, right: Register, addend: Register, modulus: u8 = 0 }

fn Sum.is_product(self) -> Bool { @addend == zero and @modulus == 0 }

// Finds the formula that does the most of some code's first instructions. A result in a temporary
// register is read just once, so it needn't be stored if the next instruction reads it.
fn leading_formula(code: [Instruction], first_temporary: Temporary) -> Found? {
  claim if result is some(found) {
    0 < found.length <= code.size and every registers: List<Int> {
      spec done = code[..found.length]
      if keeps_constants(code, registers) {
        found.formula.sum(found.modulus).does(done, found.scores, registers, first_temporary)
      }
    }
  }

  var sum = try as_sum(code[0]), scores = code[0] is :score(_), length = 1
  while length < most_in_formula and sum.to >= first_temporary and code.get(length) is some(next) {
    // The search starts again at each instruction of an action, so it mustn't look far ahead.
    invariant length <= most_in_formula
    invariant every registers: List<Int> {
      if keeps_constants(code, registers) {
        sum.does(code[..length], scores, registers, first_temporary)
      }
    }

    // A formula reads all its registers at the start, so it can't add one that it has changed.
    match next {
      :calculate(:add, Operands { to, left, right }) if sum.is_product() => {
        addend = if left == sum.to { right } else if right == sum.to { left } else { break }
        if writes(code[..length], addend) { break }
        prove every registers: List<Int> {
          value_after(code[..length], registers, addend) == value_after([], registers, addend)
        } by {
          meaning.is_kept(code[..length], 0, registers, addend)
        }

        (sum.to, sum.addend) = (to, addend)
      }
      :wrap(to, from, modulus) if from == sum.to and sum.modulus == 0 =>
        (sum.to, sum.modulus) = (to, modulus)
      :set(to, from) if from == sum.to => sum.to = to
      :score(points) if points == sum.to => (sum.to, scores) = (unread, true)
      else => break
    }

    length += 1
  }

  formula = Formula {
    to: try Near.of(sum.to),
    left: try Near.of(sum.left),
    right: try Near.of(sum.right),
    addend: try Near.of(sum.addend),
  }

  Found { formula, modulus: sum.modulus, scores, length }
}

fn as_sum(instruction: Instruction) -> Sum? {
  match instruction {
    :calculate(:add, Operands { to, left, right }) => Sum { to, left, right: one, addend: right }
    :calculate(:multiply, Operands { to, left, right }) => Sum { to, left, right, addend: zero }
    :set(to, from) => Sum { to, left: from, right: one, addend: zero }
    :wrap(to, from, modulus) => Sum { to, left: from, right: one, addend: zero, modulus }
    :score(points) => Sum { to: unread, left: points, right: one, addend: zero }
    else => none
  }
}

pub spec fn Formula.sum(self, modulus: u8) -> Sum {
  Sum { to: @to, left: @left, right: @right, addend: @addend, modulus }
}

spec fn Sum.product(self, registers: [Int]) -> Int {
  (registers.get(@left) else 0) * (registers.get(@right) else 0)
}

spec fn Sum.total(self, registers: [Int]) -> Int {
  @product(registers) + (registers.get(@addend) else 0)
}

pub spec fn Sum.answer(self, registers: [Int]) -> Int {
  if @modulus == 0 { @total(registers) } else { @total(registers) % @modulus }
}

pub spec fn Sum.has_fault(self, registers: [Int]) -> Bool {
  not (fits(@product(registers)) and fits(@total(registers)))
}

// Whether a sum does all that some code does. It faults just when the code would, stores or scores
// the same number, and leaves out no effect, nor any change to a register that isn't temporary.
spec fn Sum.does(
  self,
  code: [Instruction],
  scores: Bool,
  registers: [Int],
  first_temporary: Temporary,
) -> Bool {
  require code.size > 0

  spec (earlier, last) = (code[..code.size - 1], code[code.size - 1])
  @has_fault(registers) == has_fault(code, registers)
    and (every instruction in earlier {
      destination(instruction) is some(to) and to >= first_temporary
    })
    and if last is :score(points) {
      scores and @to == unread and value_after(earlier, registers, points) == @answer(registers)
    } else {
      not scores
        and destination(last) == @to
        and value_after(code, registers, @to) == @answer(registers)
    }
}
