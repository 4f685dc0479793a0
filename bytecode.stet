// The bytecode that rules are written in, and the instructions that it's compiled to.
//
// Bytecode works on a stack of Ints. It has no jumps, so the stack's depth is known at each op. The
// compiler uses that to check the code once, and to turn it into instructions that name registers.
// A constant or a variable is already in a register, so pushing one costs nothing at run time.
import ./commands { Coil, Command, Event, Lamp, Light }
import ./rules { State, Variable }
import ./tree { Tree }

pub type Op =
  // These push a number. `active` gives 1 if the state is active, and 0 if it isn't.
  | push(Int)
  | load(Variable)
  | active(State)
  | player
  // These replace the top two numbers with one. The one that was pushed first is on the left.
  // Division rounds toward 0. Anything but 0 counts as true, and a true answer is 1.
  | add
  | subtract
  | multiply
  | divide
  | remainder
  | equal
  | less
  | at_least
  | both
  | either
  // This replaces the top number with 1 if it's 0, and otherwise with 0.
  | is_zero
  // The rest are effects, which only an action can have. These take the stack's one number.
  | store(Variable)
  | score
  // These need the stack to be empty.
  | lamp(Lamp, Light)
  | pulse(Coil, u16)
  | hold(Coil)
  | release(Coil)
  // Queues an event, to be handled once the current one has finished.
  | raise(Event)
  // Only a transition's action can have the last three. This one clears the current player's memory
  // of what was active inside a state.
  | forget(State)
  // Takes a player's number from the stack, and brings in their memory and their variables.
  | set_player
  // Clears every player's memory and variables, and makes it player 0's turn.
  | new_game

pub fn changes_player(op: Op) -> Bool { op is :set_player | :new_game }

// What's wrong with some bytecode. `mode_stays_active` has the mode's name.
pub type Flaw =
  | missing_value
  | unused_value
  | effect_in_condition
  | outside_transition
  | mode_stays_active(Text)

Flaw is Shown {
  fn text(self) -> Text {
    match self {
      :missing_value => "takes a number that it hasn't pushed"
      :unused_value => "pushes a number that it doesn't use"
      :effect_in_condition => "has an effect, which only an action can have"
      :outside_transition => "changes memory or the player, which only a transition's action can do"
      :mode_stays_active(mode) => "changes the player without leaving {mode}, which remembers"
    }
  }
}

pub type Register = u32
pub data Operands { to: Register, left: Register, right: Register }

pub type Instruction =
  | send(Command)
  | score(Register)
  | raise(Event)
  | set(Register, Register)
  | forget(Span)
  | set_player(Register)
  | new_game
  | test_state(Register, u32)
  | add(Operands)
  | subtract(Operands)
  | multiply(Operands)
  | divide(Operands)
  | remainder(Operands)
  | equal(Operands)
  | less(Operands)
  | at_least(Operands)
  | both(Operands)
  | either(Operands)

// A run of items in one of a chart's tables. `end` isn't included.
pub data Span { start: u32 = 0, end: u32 = 0 }

pub fn Span.is_empty(self) -> Bool { @start == @end }

// A condition holds if its register isn't 0 once its code has run.
pub data Condition { code: Span, answer: Register }

// Collects all of a chart's instructions in one list.
pub type Compiler {
  pub readonly code: List<Instruction> = [],

  // Each register's starting value. The variables come first, at their own indexes, and then the
  // current player.
  pub readonly registers: List<Int>,
  variable_count: Size,
  tree: Tree,
  constants: Map<Int, Register> = Map(),

  // The register for a result at each depth of the stack.
  scratch: Map<Size, Register> = Map(),

  // Where each number on the stack will be at run time.
  stack: List<Register> = [],
}

pub fn Compiler.new(variables: [Int], take tree: Tree) -> Compiler {
  Compiler { registers: variables + [0], variable_count: variables.size, tree }
}

pub fn Compiler.player_register(self) -> Register { u32(@variable_count) }

// Compiles an entry or exit action. It runs while memory is half read or half written, so it can't
// change that.
pub fn Compiler.state_action(edit self, ops: [Op]) -> Span {
  if ops.any(op => op is :forget(_) or changes_player(op)) { fail Flaw.outside_transition }
  @action(ops)
}

pub fn Compiler.action(edit self, ops: [Op]) -> Span {
  code = @compile(ops, allows_effects: true)
  if not @stack.is_empty() { fail Flaw.unused_value }
  code
}

// An empty condition always holds.
pub fn Compiler.condition(edit self, ops: [Op]) -> Condition {
  if ops.is_empty() { return Condition { code: Span {}, answer: @constant(1) } }
  code = @compile(ops, allows_effects: false)
  answer = @pop()
  if not @stack.is_empty() { fail Flaw.unused_value }
  Condition { code, answer }
}

fn Compiler.compile(edit self, ops: [Op], allows_effects: Bool) -> Span {
  start = u32(@code.size)
  for op in ops {
    instruction = @translate(op) else continue
    if is_effect(instruction) {
      if not allows_effects { fail Flaw.effect_in_condition }

      // A number that waited on the stack could be a variable that the effect changes.
      if not @stack.is_empty() { fail Flaw.unused_value }
    }

    @code.push(instruction)
  }

  Span { start, end: u32(@code.size) }
}

fn is_effect(instruction: Instruction) -> Bool {
  instruction is :send(_)
    | :score(_)
    | :raise(_)
    | :set(_, _)
    | :forget(_)
    | :set_player(_)
    | :new_game
}

// Follows an op's use of the stack, and returns its instruction if it needs one.
fn Compiler.translate(edit self, op: Op) -> Instruction? {
  match op {
    :push(number) => @push(@constant(number))
    :load(variable) => @push(@variable(variable))
    :active(state) => :test_state(@push_result(), u32(@tree.positions[state.index]))
    :player => @push(@player_register())
    :add => :add(@operands())
    :subtract => :subtract(@operands())
    :multiply => :multiply(@operands())
    :divide => :divide(@operands())
    :remainder => :remainder(@operands())
    :equal => :equal(@operands())
    :less => :less(@operands())
    :at_least => :at_least(@operands())
    :both => :both(@operands())
    :either => :either(@operands())
    :is_zero => {
      @stack.push(@constant(0))
      :equal(@operands())
    }
    :store(variable) => :set(@variable(variable), @pop())
    :score => :score(@pop())
    :lamp(lamp, light) => :send(:lamp(lamp, light))
    :pulse(coil, ms) => :send(:pulse(coil, ms))
    :hold(coil) => :send(:hold(coil))
    :release(coil) => :send(:release(coil))
    :raise(event) => :raise(event)
    :set_player => :set_player(@pop())
    :new_game => :new_game
    :forget(state) => {
      position = @tree.positions[state.index]
      :forget(Span { start: u32(@tree.nodes[position].first), end: u32(position + 1) })
    }
  }
}

// Pushes a number that's already in a register, which takes no instruction.
fn Compiler.push(edit self, register: Register) -> Instruction? {
  @stack.push(register)
  none
}

fn Compiler.pop(edit self) -> Register { @stack.pop() else fail Flaw.missing_value }

fn Compiler.operands(edit self) -> Operands {
  right = @pop()
  left = @pop()
  Operands { to: @push_result(), left, right }
}

fn Compiler.push_result(edit self) -> Register {
  register = @scratch.get_or_insert_by(@stack.size, () => allocate(edit @registers, 0))
  @stack.push(register)
  register
}

fn Compiler.constant(edit self, number: Int) -> Register {
  @constants.get_or_insert_by(number, () => allocate(edit @registers, number))
}

fn Compiler.variable(self, variable: Variable) -> Register {
  require variable.index < @variable_count

  u32(variable.index)
}

fn allocate(edit registers: List<Int>, value: Int) -> Register {
  registers.push(value)
  u32(registers.size - 1)
}
