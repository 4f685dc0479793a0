// The bytecode that rules are written in, and the instructions that it's compiled to.
//
// Bytecode works on a stack of Ints. It has no jumps, so the stack's depth is known at each op. The
// compiler uses that to check the code once, and to turn it into instructions that name registers.
// A constant or a variable is already in a register, so pushing one costs nothing at run time.
import ./commands { Coil, Command, Event, Lamp, Light }
import ./rules { State, Timer, Variable, longest_timer }
import ./tree { Scope, Tree }

pub type Op =
  // These push a number. `active` gives 1 if the state is active, and 0 if it isn't.
  | push(Int)
  | load(Variable)
  | active(State)
  | player
  // These replace the top two numbers with one. The one that was pushed first is on the left.
  // Division rounds toward 0. Anything but 0 counts as true, and a true answer is 1.
  | add
  | subtract
  | multiply
  | divide
  | remainder
  | equal
  | less
  | at_least
  | both
  | either
  // This replaces the top number with 1 if it's 0, and otherwise with 0.
  | is_zero
  // The rest are effects, which only an action can have. These take the stack's one number.
  | store(Variable)
  | score
  // Adds that many milliseconds to a running timer's time left, which stays from 0 to 86,400,000.
  // One that's left with none fires once the current event and those that it raises have finished.
  // In an entry action, it does nothing to a timer that the same move brought back with its time.
  | add_time(Timer)
  // These need the stack to be empty.
  | lamp(Lamp, Light)
  | pulse(Coil, u16)
  | hold(Coil)
  | release(Coil)
  // Queues an event, to be handled once the current one has finished.
  | raise(Event)
  // Only a transition's action can have the last three. This one clears the current player's memory
  // of what was active inside a state, and of the time that those states had left.
  | forget(State)
  // Takes a player's number from the stack, and brings in their memory and their variables.
  | set_player
  // Clears every player's memory and variables, and makes it player 0's turn.
  | new_game

pub fn changes_player(op: Op) -> Bool { op is :set_player | :new_game }
fn changes_memory(op: Op) -> Bool { op is :forget(_) or changes_player(op) }

// What's wrong with some bytecode, or with a timer's length. `mode_stays_active` has the mode's
// name.
pub type Flaw =
  | missing_value
  | unused_value
  | effect_in_condition
  | outside_transition
  | mode_stays_active(Text)
  | bad_length

Flaw is Shown {
  fn text(self) -> Text {
    match self {
      :missing_value => "takes a number that it hasn't pushed"
      :unused_value => "pushes a number that it doesn't use"
      :effect_in_condition => "has an effect, which only an action can have"
      :outside_transition => "changes memory or the player, which only a transition's action can do"
      :mode_stays_active(mode) => "changes the player without leaving {mode}, which remembers"
      :bad_length => "isn't from 1 to {longest_timer.with_commas()} ms long"
    }
  }
}

pub type Register = u32

// The quick forms of actions and conditions name only the first registers. A machine always has
// that many, so those need no bounds checks. The rest are left to the plain instructions.
pub const near_count = 4096
pub type Near = u16 where it < near_count

pub data Operands { to: Register, left: Register, right: Register }

pub type Operator =
  | add
  | subtract
  | multiply
  | divide
  | remainder
  | equal
  | less
  | at_least
  | both
  | either

pub type Modulus = u8 where it > 0

pub type Instruction =
  | calculate(Operator, Operands)
  // Takes the remainder of the second register by a small constant, which can't fault.
  | wrap(Register, Register, Modulus)
  | send(Command)
  | score(Register)
  | raise(Event)
  | set(Register, Register)
  // Has the timer's number in the chart, and then the milliseconds' register.
  | add_time(u32, Register)
  // Has the run of a state and all that's inside it.
  | forget(Scope)
  | set_player(Register)
  | new_game

// Whether some code works out a number for a register.
pub fn writes(code: [Instruction], register: Register) -> Bool {
  any index in 0..code.size { destination(code[index]) == register }
}

pub fn destination(instruction: Instruction) -> Register? {
  match instruction {
    :calculate(_, operands) => operands.to
    :wrap(to, _, _) | :set(to, _) => to
    else => none
  }
}

// A run of items in one of a chart's tables. `end` isn't included.
pub data Span { start: u32 = 0, end: u32 = 0 }

pub fn Span.is_empty(self) -> Bool { @start == @end }

// A condition holds if its register isn't 0 once its code has run.
pub data Condition { code: List<Instruction>, answer: Register }

// The registers that every chart has. The variables come next, in order.
pub const zero: Register = 0
pub const one: Register = 1
pub const unread: Register = 2
pub const current_player: Register = 3
const first_variable: Register = 4

pub fn register_of(variable: Variable) -> Register { first_variable + u32(variable.index) }

// Gives out the registers for all of a chart's code.
pub type Compiler {
  // Each register's starting value.
  pub readonly registers: List<Int>,

  // The registers from here up are constants, or hold a result until one instruction reads it.
  pub readonly first_temporary: Register,
  variable_count: Size,
  tree: read Tree,

  // Each Timer's number in the chart.
  timer_numbers: List<u32>,
  constants: Map<Int, Register> = Map.of_pairs([(0, zero), (1, one)]),

  // Each state that bytecode asks about has a register, which is 1 while it's active. So a block
  // or a test reads that as it would a variable.
  flags: Map<Size, Register>,

  // The register for a result at each depth of the stack.
  scratch: Map<Size, Register> = Map(),

  // Where each number on the stack will be at run time.
  stack: List<Register> = [],
}

// `watched` has the index of each state that an `active` op names.
pub fn Compiler.new(
  variables: [Int],
  take watched: Set<Size>,
  tree: Tree,
  timer_numbers: [u32],
) -> Compiler {
  var registers: List<Int> = [0, 1, 0, 0], flags = Map<Size, Register>()
  registers.extend(variables)
  for state in watched { flags[state] = allocate(edit registers, 0) }
  first_temporary = u32(registers.size)
  Compiler {
    registers,
    first_temporary,
    variable_count: variables.size,
    tree,
    timer_numbers,
    flags,
  }
}

pub fn Compiler.entry_action(edit self, state: Size, ops: [Op]) -> List<Instruction> {
  @flag_change(state, one) + @state_action(ops)
}

pub fn Compiler.exit_action(edit self, state: Size, ops: [Op]) -> List<Instruction> {
  @state_action(ops) + @flag_change(state, zero)
}

// An entry or exit action runs while memory is half read or half written, so it can't change that.
fn Compiler.state_action(edit self, ops: [Op]) -> List<Instruction> {
  if ops.any(changes_memory) { fail Flaw.outside_transition }
  @action(ops)
}

fn Compiler.flag_change(self, state: Size, value: Register) -> List<Instruction> {
  if @flags.get(state) is some(flag) { [:set(flag, value)] } else { [] }
}

pub fn Compiler.action(edit self, ops: [Op]) -> List<Instruction> {
  code = @compile(ops, allows_effects: true)
  if not @stack.is_empty() { fail Flaw.unused_value }
  code
}

// An empty condition always holds.
pub fn Compiler.condition(edit self, ops: [Op]) -> Condition {
  if ops.is_empty() { return Condition { code: [], answer: one } }
  code = @compile(ops, allows_effects: false)
  answer = @pop()
  if not @stack.is_empty() { fail Flaw.unused_value }
  Condition { code, answer }
}

fn Compiler.compile(edit self, ops: [Op], allows_effects: Bool) -> List<Instruction> {
  var code = List<Instruction>()
  for op in ops {
    instruction = @translate(op) else continue
    if instruction is not (:calculate(_, _) | :wrap(_, _, _)) {
      if not allows_effects { fail Flaw.effect_in_condition }

      // A number that waited on the stack could be a variable that the effect changes.
      if not @stack.is_empty() { fail Flaw.unused_value }
    }

    code.push(instruction)
  }

  code
}

// Follows an op's use of the stack, and returns its instruction if it needs one.
fn Compiler.translate(edit self, op: Op) -> Instruction? {
  match op {
    :push(number) => @push(@constant(number))
    :load(variable) => @push(@variable(variable))
    :active(state) => @push(@flag(state))
    :player => @push(current_player)
    :add => :calculate(:add, @operands())
    :subtract => @subtraction()
    :multiply => :calculate(:multiply, @operands())
    :divide => :calculate(:divide, @operands())
    :remainder => @remainder()
    :equal => :calculate(:equal, @operands())
    :less => :calculate(:less, @operands())
    :at_least => :calculate(:at_least, @operands())
    :both => :calculate(:both, @operands())
    :either => :calculate(:either, @operands())
    :is_zero => {
      @stack.push(zero)
      :calculate(:equal, @operands())
    }
    :store(variable) => :set(@variable(variable), @pop())
    :score => :score(@pop())
    :add_time(timer) => :add_time(@timer_numbers[timer.index], @pop())
    :lamp(lamp, light) => :send(:lamp(lamp, light))
    :pulse(coil, ms) => :send(:pulse(coil, ms))
    :hold(coil) => :send(:hold(coil))
    :release(coil) => :send(:release(coil))
    :raise(event) => :raise(event)
    :set_player => :set_player(@pop())
    :new_game => :new_game
    :forget(state) => :forget(@tree.whole(@tree.positions[state.index]))
  }
}

// Pushes a number that's already in a register, which takes no instruction.
fn Compiler.push(edit self, register: Register) -> Instruction? {
  @stack.push(register)
  none
}

// Taking away a constant becomes adding its opposite, which is quicker to run.
fn Compiler.subtraction(edit self) -> Instruction {
  operands = @operands()
  if @constant_in(operands.right) is some(number) and number != Int.min_value() {
    :calculate(:add, Operands { ..operands, right: @constant(-number) })
  } else {
    :calculate(:subtract, operands)
  }
}

fn Compiler.remainder(edit self) -> Instruction {
  operands = @operands()
  if @constant_in(operands.right) is some(number) and Modulus.of(number) is some(modulus) {
    :wrap(operands.to, operands.left, modulus)
  } else {
    :calculate(:remainder, operands)
  }
}

fn Compiler.constant_in(self, register: Register) -> Int? {
  number = @registers[register]
  if @constants.get(number) == register { number } else { none }
}

fn Compiler.pop(edit self) -> Register { @stack.pop() else fail Flaw.missing_value }

fn Compiler.operands(edit self) -> Operands {
  right = @pop()
  left = @pop()
  Operands { to: @push_result(), left, right }
}

fn Compiler.push_result(edit self) -> Register {
  register = @scratch.get_or_insert_by(@stack.size, () => allocate(edit @registers, 0))
  @stack.push(register)
  register
}

fn Compiler.constant(edit self, number: Int) -> Register {
  @constants.get_or_insert_by(number, () => allocate(edit @registers, number))
}

fn Compiler.variable(self, variable: Variable) -> Register {
  require variable.index < @variable_count

  register_of(variable)
}

fn Compiler.flag(self, state: State) -> Register {
  require state.index < @tree.positions.size

  @flags.get(state.index) else panic("each state that an op names is watched")
}

fn allocate(edit registers: List<Int>, value: Int) -> Register {
  registers.push(value)
  u32(registers.size - 1)
}
