// Runs a compiled chart.
import hint
import masks
import ./bits
import ./blocks { Action, Block, commands_in_block, formulas_in_block }
import ./bytecode { Instruction, Operator, Span, current_player, near_count, register_of }
import ./chart { BadRule, Chart, Window, window_size }
import ./commands { Command, Event, Player }
import ./conditions { Outcome }
import ./rules { Rules, State, Variable }

// Why a machine has stopped. The call that meets a fault gives no commands, and leaves no state
// active. Each later hit fails with `not_running`, as one before `start` does.
pub type Fault = not_running | overflow | division_by_zero | too_many_raised | no_such_player(Int)

Fault is Shown {
  fn text(self) -> Text {
    match self {
      :not_running => "the machine isn't running"
      :overflow => "a number in the rules doesn't fit in 64 bits"
      :division_by_zero => "the rules divided by zero"
      :too_many_raised => "the rules raised more than max_raised events for one hit"
      :no_such_player(number) => "the rules chose player {number}, who has no place at this table"
    }
  }
}

pub type PlayerCount = u8 where it >= 1

pub data Options {
  // How many players there are places for. How many are playing is up to the rules.
  players: PlayerCount = 4,

  // The most events that the rules may raise for one hit. Without a limit, events that raised each
  // other would hang the table.
  max_raised: Size = 1000,
}

pub type Machine {
  options: Options,
  chart: Chart,
  game: Game,
  pub readonly is_running: Bool = false,
}

// All that changes as a machine runs. It's apart from the chart, so that one can be edited while
// the other is read.
type Game {
  // One bit for each position.
  active: List<u64>,
  registers: List<Int>,

  // The current player's memory. It's the chart's links, but with each exclusive state's pointing
  // at the child that was last left.
  links: List<u32>,
  player: Player = 0,
  places: List<Place>,

  // The events that the latest call raised, and what it asked of the table. The lists are reused,
  // so they soon stop allocating.
  raised: List<Event> = [],
  commands: List<Command> = [],

  // How many of `commands` are real. The rest are room for a block to write in.
  command_count: Size = 0,

  chosen: Chosen,
}

// Where a player's links and variables wait during other players' turns. The current player's are
// swapped out of theirs, so that a hit reads them with no offset.
type Place { links: List<u32>, variables: List<Int> }

// Compiles the rules. No state is active until `start` is called.
pub fn Machine.new(rules: Rules, options: Options = Options {}) -> Machine fails BadRule {
  compiled = chart.compile(rules)

  // A window that starts in the last word is still read whole.
  active = List.filled(bits.words_for(compiled.states.size) + window_size - 1, u64(0))
  place = Place {
    links: compiled.links,
    variables: compiled.player_variables.map(register => compiled.registers[register]),
  }

  places = List.filled(options.players, place)
  var registers = compiled.registers
  registers.grow_to(near_count, 0)
  moves = List.filled(compiled.states.size, u32(0))
  game = Game {
    active,
    registers,
    links: compiled.links,
    places,
    chosen: Chosen { reactions: moves, moves },
  }

  Machine { options, chart: compiled, game }
}

// Starts from the beginning, as at power-on, and returns the commands of the states that it enters.
// It runs no exit actions, so if the machine has run before, turn the table's outputs off first.
pub fn Machine.start(edit self) -> edit [Command] fails Fault {
  @is_running = true
  @game.active.fill(0)
  @game.registers[..@chart.registers.size].copy_from(@chart.registers)
  @game.clear_players(@chart)
  @run_to_completion(none)
  @game.commands[..@game.command_count]
}

// Handles a switch hit and the events that it raises, and returns their commands in order. An event
// that no active state has a transition for does nothing.
pub fn Machine.hit(edit self, event: Event) -> edit [Command] fails Fault {
  @run_to_completion(event)
  @game.commands[..@game.command_count]
}

pub fn Machine.player(self) -> Player { @game.player }

// Returns a variable as the current player sees it.
pub fn Machine.value(self, variable: Variable) -> Int {
  require variable.index < @chart.variable_count

  @game.registers[register_of(variable)]
}

// Returns a variable as any player would see it.
pub fn Machine.value_for(self, player: Player, variable: Variable) -> Int {
  require player < @options.players

  if player != @game.player and @chart.player_variables.find(register_of(variable)) is some(index) {
    return @game.places[player].variables[index]
  }

  @value(variable)
}

pub fn Machine.is_active(self, state: State) -> Bool {
  bits.has(@game.active, @chart.positions[state.index])
}

// Returns the names of the active states, in the order that they were declared.
pub fn Machine.active_names(self) -> List<Text> {
  @chart.positions.filter(at => bits.has(@game.active, at)).map(at => @chart.names[at])
}

// Handles a hit, or the start if there's none, and then each raised event in turn.
inline fn Machine.run_to_completion(edit self, hit: Event?) {
  tested claim if not old @is_running { fails and identical(self, old self) }
  tested claim @is_running == succeeds
  tested claim if fails and old @is_running { @game.is_idle() }

  if not @is_running { fail Fault.not_running }
  @game.command_count = 0
  @game.raised.clear()
  {
    if hit is some(event) { @game.handle(@chart, event) } else { @game.begin(@chart) }

    var handled = 0
    while handled < @game.raised.size {
      if @game.raised.size > @options.max_raised { fail Fault.too_many_raised }
      @game.handle(@chart, @game.raised[handled])
      handled += 1
    }
  } catch fault {
    // A fault can come halfway through a move, so nothing is left for a later hit to build on.
    @is_running = false
    @game.active.fill(0)
    fail fault
  }
}

// All of an event's transitions are chosen before any is taken, so each condition sees things as
// the event found them, and a state that it enters doesn't get it too.
simd fn Game.handle(edit self, chart: Chart, event: Event) {
  if Int(event) >= chart.event_count { return }
  @chosen.clear()
  window = chart.windows[Int(event)]
  @chosen.offer(chart, window, @active, edit @registers)
  if window.next != 0 { @offer_further(chart, window.next) }

  // Reactions go first, so that each runs while its state is still active.
  for index in 0..@chosen.reaction_count { @run(chart, @chosen.reactions[index]) }
  if @chosen.move_count > 0 { @make_moves(chart, @chosen.move_count) }
}

simd fn Game.offer_further(edit self, chart: Chart, first: u32) {
  hint.no_inline()
  var index = first
  while index != 0 {
    @chosen.offer(chart, chart.windows[index], @active, edit @registers)
    index = chart.windows[index].next
  }
}

data Chosen {
  // The actions of the reactions, and the indexes of the moves. Each has room for one from every
  // state.
  reactions: List<Action>,
  moves: List<u32>,
  reaction_count: Size = 0,
  move_count: Size = 0,
  last_taker: Int = -1,
}

fn Chosen.clear(edit self) { (@reaction_count, @move_count, @last_taker) = (0, 0, -1) }

inline fn Chosen.offer(
  edit self,
  chart: Chart,
  window: Window,
  states: [u64],
  edit registers: [Int],
) {
  require registers.size >= near_count

  (first_word, first_mask) = (Int(window.first_word), Int(window.first_mask))
  active = states[first_word..first_word + window_size]
  listeners = chart.listeners[first_mask..first_mask + window_size]
  first_handlers = chart.first_handlers[first_mask..first_mask + window_size]
  var lanes = shared_words(active, listeners) & window.used
  while lanes != 0 {
    lane = lanes.trailing_zeros()
    lanes &= lanes - 1
    var waiting = active[lane] & listeners[lane]
    loop {
      index = first_handlers[lane] + bits.rank(listeners[lane], bits.pop_lowest(edit waiting))
      handler = chart.handlers[index]
      if @last_taker < handler.first_inside {
        var outcome = handler.test.outcome(registers[..near_count])
        var target = handler.targets[outcome / conditions.defers]
        if outcome == conditions.defers {
          hint.cold_path()
          (outcome, target) = try_alternatives(chart, target, edit registers)
        }

        // The outcome is hard to predict, so none of this branches on it.
        @reactions[@reaction_count] = target
        @reaction_count += outcome & 1
        @moves[@move_count] = target
        @move_count += (outcome >> 1) & 1
        is_taken = outcome != conditions.declines
        @last_taker = if is_taken { index } else { @last_taker }
        waiting &= ~(handler.around * u64(is_taken))
      }

      if waiting == 0 { break }
    }
  }
}

simd fn Game.make_moves(edit self, chart: Chart, count: Size) {
  hint.no_inline()
  var moved_up_to = u32(0)
  for index in 0..count {
    // A move is dropped if it would leave a state that an earlier one leaves.
    move = chart.moves[@chosen.moves[index]]
    if move.scope.start < moved_up_to { continue }
    moved_up_to = move.scope.end
    @leave(chart, move.exit_path)
    @run(chart, move.action)
    @enter(chart, move.entry_path)
  }
}

// Returns a bit for each word of a window in which two sets have a state in common.
inline fn shared_words(a: [u64], b: [u64]) -> u16 {
  require a.size == window_size, b.size == window_size

  masks.bitmask_x16(lane => a[lane] & b[lane] != 0)
}

spec fn Game.is_idle(self) -> Bool {
  every word in @active { word == 0 }
}

// Returns the outcome and the target of the first alternative that doesn't defer.
fn try_alternatives(chart: Chart, first: u32, edit registers: [Int]) -> (Outcome, u32) {
  hint.no_inline()
  for alternative in chart.alternatives[first..] {
    for instruction in chart.program.code[alternative.code.start..alternative.code.end] {
      match instruction {
        :wrap(to, from, modulus) => registers[to] = registers[from] % modulus
        :calculate(operator, operands) => registers[operands.to] =
          calculated(registers[operands.left], operator, registers[operands.right])
        else => panic("a condition has no effects")
      }
    }

    outcome = alternative.test.outcome(registers[..near_count])
    if outcome != conditions.defers { return (outcome, alternative.target) }
  }

  panic("a handler's last alternative doesn't defer")
}

fn Game.begin(edit self, chart: Chart) { @enter(chart, chart.first_path) }

inline fn Game.leave(edit self, chart: Chart, path: Span) {
  for mask in chart.exits[path.start..path.end] {
    var leaving = @active[mask.word] & mask.bits
    while leaving != 0 {
      state = Int(mask.word) * 64 + bits.pop_lowest(edit leaving)
      row = chart.states[state]
      @run_state_action(chart, row.exit)
      @links[row.link] = u32(state)
      bits.remove(edit @active, state)
    }
  }
}

inline fn Game.enter(edit self, chart: Chart, path: Span) {
  for step in chart.steps[path.start..path.end] {
    bits.add(edit @active, step.state)
    @run_state_action(chart, step.entry)
    if step.resumes { @resume(chart, step.state) }
  }
}

// Enters the contents of a mode that has just been entered, by following links until they lead out.
inline fn Game.resume(edit self, chart: Chart, mode: u32) {
  // This is the outermost state so far that remembers everything. What's entered later is inside it
  // exactly if its position is lower.
  var recalling = -1, state = mode
  loop {
    remembers = chart.states[state].remembers
    if remembers is :everything { recalling = max(recalling, Int(state)) }
    state = if state <= recalling or remembers is :child {
      @links[state]
    } else {
      chart.links[state]
    }

    if state > mode { return }
    bits.add(edit @active, state)
    @run_state_action(chart, chart.states[state].entry)
  }
}

inline fn Game.run_state_action(edit self, chart: Chart, action: Action) {
  block = chart.program.blocks[action]
  if block.only_sends { _ = @copy_commands(chart, block) } else { @run_apart(chart, action) }
}

fn Game.run_apart(edit self, chart: Chart, action: Action) {
  hint.no_inline()
  @run(chart, action)
}

inline fn Game.run(edit self, chart: Chart, action: Action) {
  block = chart.program.blocks[action]
  @run_block(chart, block)
  if block.detour != 0 {
    hint.cold_path()
    @finish_action(chart, action)
  }
}

// Runs the rest of an action whose first block has run.
fn Game.finish_action(edit self, chart: Chart, action: Action) {
  hint.no_inline()
  var index = action
  loop {
    detour = chart.program.detours[chart.program.blocks[index].detour]
    @run_code(chart, detour.code)
    if not detour.continues { return }
    index += 1
    @run_block(chart, chart.program.blocks[index])
  }
}

inline fn Game.run_block(edit self, chart: Chart, block: Block) {
  first = @copy_commands(chart, block)
  edit out = @commands[first..first + commands_in_block + 1]
  edit near = @registers[..near_count]
  for k in 0..formulas_in_block {
    formula = block.formulas[k]
    product = fitted(near[formula.left].checked_mul(near[formula.right]))
    var answer = fitted(product.checked_add(near[formula.addend]))
    if block.moduli[k] != 0 {
      hint.cold_path()
      answer %= block.moduli[k]
    }

    near[formula.to] = answer
    out[block.slots[k]] = :score(@player, answer)
  }
}

// Sends a block's commands, and returns where they start.
inline fn Game.copy_commands(edit self, chart: Chart, block: Block) -> Size {
  first = @command_count
  @make_room()
  template = Int(block.first_template)
  @commands[first..first + commands_in_block].copy_from(
    chart.program.templates[template..template + commands_in_block]
  )
  @command_count = first + block.command_count
  first
}

inline fn Game.make_room(edit self) {
  if @commands.size <= @command_count + commands_in_block {
    hint.cold_path()
    grow(edit @commands, @command_count + commands_in_block + 1)
  }
}

fn grow(edit commands: List<Command>, size: Size) {
  claim commands.size >= size

  hint.no_inline()
  commands.grow_to(size, blocks.blank)
}

fn Game.send(edit self, command: Command) {
  @make_room()
  @commands[@command_count] = command
  @command_count += 1
}

fn Game.run_code(edit self, chart: Chart, code: Span) {
  hint.no_inline()
  for instruction in chart.program.code[code.start..code.end] {
    match instruction {
      :calculate(operator, operands) => @registers[operands.to] =
        calculated(@registers[operands.left], operator, @registers[operands.right])
      :wrap(to, from, modulus) => @registers[to] = @registers[from] % modulus
      :send(command) => @send(command)
      :score(points) => @send(:score(@player, @registers[points]))
      :raise(event) => @raised.push(event)
      :set(to, from) => @registers[to] = @registers[from]
      :forget(states) =>
        @links[states.start..states.end].copy_from(chart.links[states.start..states.end])
      :set_player(number) => @set_player(chart, @registers[number])
      :new_game => @clear_players(chart)
    }
  }
}

fn Game.set_player(edit self, chart: Chart, number: Int) {
  if not 0 <= number < @places.size { fail Fault.no_such_player(number) }
  @swap_with_place(chart)
  @player = u8(number)
  @registers[current_player] = number
  @swap_with_place(chart)
}

fn Game.swap_with_place(edit self, chart: Chart) {
  edit place = @places[@player]
  swap(edit @links, edit place.links)
  for index, register in chart.player_variables {
    swap(edit @registers[register], edit place.variables[index])
  }
}

fn Game.clear_players(edit self, chart: Chart) {
  @player = 0
  @registers[current_player] = 0
  @links.copy_from(chart.links)
  for register in chart.player_variables { @registers[register] = chart.registers[register] }
  for edit place in @places {
    place.links.copy_from(chart.links)
    for index, register in chart.player_variables {
      place.variables[index] = chart.registers[register]
    }
  }
}

inline fn calculated(a: Int, operator: Operator, b: Int) -> Int {
  match operator {
    :add => fitted(a.checked_add(b))
    :subtract => fitted(a.checked_sub(b))
    :multiply => fitted(a.checked_mul(b))
    :divide => quotient(a, b)
    :remainder => remainder(a, b)
    :equal => Int(a == b)
    :less => Int(a < b)
    :at_least => Int(a >= b)
    :both => Int(a != 0 and b != 0)
    :either => Int(a != 0 or b != 0)
  }
}

fn fitted(number: Int?) -> Int { number else fail Fault.overflow }

fn quotient(a: Int, b: Int) -> Int {
  claim never panics
  claim fails == (b == 0 or a / b > Int.max_value())
  claim if succeeds { result == a / b }

  if b == 0 { fail Fault.division_by_zero }
  fitted(a.checked_div(b))
}

fn remainder(a: Int, b: Int) -> Int {
  claim never panics
  claim fails == (b == 0)
  claim if succeeds { result == a % b }

  if b == 0 { fail Fault.division_by_zero }

  // The processor would trap on the lowest Int over -1, though that remainder is 0 like any other.
  if b == -1 { 0 } else { a % b }
}
