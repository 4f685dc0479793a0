// Runs actions, and holds all that they can change.
import ./alarms { Alarms }
import ./blocks { Action, Block, commands_in_block, formulas_in_block }
import ./bytecode { Instruction, Register, Span, current_player, near_count }
import ./chart { Chart }
import ./checks
import ./commands { Command, Event, Player }
import ./faults { Stop, calculated, remainder }
import ./timers as timing { Record }
import ./tree { Scope, Tree }

pub type Runner {
  pub registers: List<Int>,
  pub alarms: Alarms,

  // The current player's memory. It's the chart's links, but with each exclusive state's pointing
  // at the child that was last left.
  pub links: List<u32>,

  // What each timer goes on with if memory brings its state back for the current player.
  pub times: List<Record>,
  pub readonly player: Player = 0,
  places: List<Place>,

  // The events that the latest hit or timer raised, and what the call asked of the table. The lists
  // are reused, so they soon stop allocating.
  pub readonly raised: List<Event> = [],
  commands: List<Command> = [],

  // How many of `commands` are real. The rest are room for a block to write in.
  command_count: Size = 0,
} where command_count <= commands.size

// Where a player's memory and variables wait during other players' turns. The current player's are
// swapped out of theirs, so that a hit reads them with no offset.
type Place { links: List<u32>, times: List<Record>, variables: List<Int> }

pub fn Runner.new(chart: Chart, players: Size) -> Runner {
  proved require chart.is_sound(), 1 <= players <= 255

  claim result.fits(chart) and result.alarms.is_idle() and result.alarms.is_settled()

  place = Place {
    links: chart.links,
    times: List.filled(chart.timers.size, :nothing),
    variables: chart.player_variables.map(register => chart.registers[register]),
  }

  var registers = chart.registers
  registers.grow_to(near_count, 0)
  Runner {
    registers,
    alarms: Alarms(u32(chart.timers.size)),
    links: chart.links,
    times: place.times,
    places: List.filled(players, place),
  }
}

// Sets every variable and every player's memory back to how they began.
pub fn Runner.reset(edit self, chart: Chart) {
  proved require @fits(chart)

  claim never panics
  claim terminates
  claim @fits(chart)
  claim @is_reset(chart) and identical(@alarms, old @alarms)

  @registers[..chart.registers.size].copy_from(chart.registers)
  @clear_players(chart)
}

pub fn Runner.clear_output(edit self) {
  @command_count = 0
  @clear_queue()
}

pub fn Runner.clear_queue(edit self) { @raised.clear() }

pub fn Runner.sent(self) -> edit [Command] { @commands[..@command_count] }

// Returns a variable's register as a player would see it.
pub fn Runner.value_for(self, chart: Chart, player: Player, register: Register) -> Int {
  if player != @player and chart.player_variables.find(register) is some(index) {
    return @places[player].variables[index]
  }

  @registers[register]
}

pub inline fn Runner.run_state_action(edit self, chart: Chart, index: u32) {
  proved require @fits(chart), index < chart.program.state_actions.size

  claim never panics
  claim terminates
  claim @fits(chart) and @has_queue_of(old self)
  claim timing.has_only_changes(old @alarms, @alarms, chart)
  claim @has_same_memory(old self)

  action = chart.program.state_actions[index]
  @make_room()
  @commands[@command_count] = action.command
  @command_count += Int(action.sends)
  if action.rest != blocks.no_action { @run(chart, action.rest) }
}

pub inline fn Runner.run_each(edit self, chart: Chart, actions: [Action]) {
  proved require @fits(chart), every action in actions { action < chart.program.blocks.size }

  claim never panics
  claim terminates
  claim @fits(chart) and @has_queue_of(old self)
  claim timing.has_only_changes(old @alarms, @alarms, chart)

  // Each runs once, in order.
  claim before Runner.run(_, _, action) { action == actions.get(Runner.run.calls.size) }
  claim if succeeds { Runner.run.calls.size == actions.size }

  for action in actions { @run(chart, action) }
}

pub inline fn Runner.run(edit self, chart: Chart, action: Action) {
  proved require @fits(chart), action < chart.program.blocks.size

  claim never panics
  claim terminates
  claim @fits(chart) and @has_queue_of(old self)
  claim timing.has_only_changes(old @alarms, @alarms, chart)
  claim if action < chart.program.state_block_count { @has_same_memory(old self) }

  block = chart.program.blocks[action]
  @run_block(chart, block)
  if block.detour != 0 { @finish_action(chart, action) }
}

// Runs the rest of an action whose first block has run.
fn Runner.finish_action(edit self, chart: Chart, action: Action) {
  proved require @fits(chart), action < chart.program.blocks.size

  claim never panics
  claim terminates
  claim @fits(chart) and @has_queue_of(old self)
  claim timing.has_only_changes(old @alarms, @alarms, chart)
  claim if action < chart.program.state_block_count { @has_same_memory(old self) }

  var index = action
  loop {
    // Without this, the search for a proof can reach its limit.
    invariant @fits(chart) and @has_queue_of(old self)

    // However many changes of time an action has, they start no timer and stop none.
    invariant timing.has_only_changes(old @alarms, @alarms, chart)
    invariant if action < chart.program.state_block_count {
      index < chart.program.state_block_count and @has_same_memory(old self)
    }

    decreases chart.program.blocks.size - index

    detour = chart.program.detours[chart.program.blocks[index].detour]
    @run_code(chart, detour.code)
    if not detour.continues { return }
    index += 1
    @run_block(chart, chart.program.blocks[index])
  }
}

inline fn Runner.run_block(edit self, chart: Chart, block: Block) {
  proved require @fits(chart), checks.has_template(chart.program, block)

  claim never panics
  claim terminates
  claim @fits(chart)
  claim @has_same_memory(old self)

  @make_room()
  (first, template) = (@command_count, Int(block.first_template))
  @command_count += block.command_count
  edit out = @commands[first..first + commands_in_block + 1]
  out[..commands_in_block].copy_from(
    chart.program.templates[template..template + commands_in_block]
  )
  edit near = @registers[..near_count]
  for k in 0..formulas_in_block {
    formula = block.formulas[k]
    answer = formula.answer(block.moduli[k], near)
    near[formula.to] = answer
    out[block.slots[k]] = :score(@player, answer)
  }
}

// Makes sure that a block can write to all its slots.
inline fn Runner.make_room(edit self) {
  if @commands.size <= @command_count + commands_in_block {
    grow(edit @commands, @command_count + commands_in_block + 1)
  }
}

fn grow(edit commands: List<Command>, size: Size) {
  claim commands.size >= size

  commands.grow_to(size, blocks.blank)
}

fn Runner.send(edit self, command: Command) {
  @make_room()
  @commands[@command_count] = command
  @command_count += 1
}

// If this were left as a call, `finish_action` would be inlined instead, which slows each detour.
inline fn Runner.run_code(edit self, chart: Chart, code: Span) {
  proved require @fits(chart), checks.is_code(chart.program, code)

  spec instructions = chart.program.code[code.start..code.end]
  claim never panics
  claim terminates
  claim @fits(chart) and @has_queue_of(old self)
  claim timing.has_only_changes(old @alarms, @alarms, chart)

  // Code that doesn't change the player can't touch another's memory, and nor this one's unless it
  // forgets.
  claim if keeps_player(instructions) { @has_same_turn(old self) }
  claim if keeps_player(instructions) and forgets_nothing(instructions) {
    @links == old @links and @times == old @times
  }

  for instruction in chart.program.code[code.start..code.end] {
    invariant @fits(chart) and @has_queue_of(old self)
    invariant timing.has_only_changes(old @alarms, @alarms, chart)

    // Only `forget` and a change of player write to the links and the times.
    invariant if keeps_player(instructions) and forgets_nothing(instructions) {
      @links == old @links and @times == old @times
    }

    match instruction {
      :calculate(operator, operands) => @registers[operands.to] =
        calculated(@registers[operands.left], operator, @registers[operands.right])
      :wrap(to, from, modulus) => @registers[to] = remainder(@registers[from], modulus)
      :send(command) => @send(command)
      :score(points) => @send(:score(@player, @registers[points]))
      :raise(event) => @raised.push(event)
      :set(to, from) => @registers[to] = @registers[from]
      :add_time(timer, ms) => @alarms.add(timer, @registers[ms])
      :forget(states) => @forget(chart, states)
      :set_player(number) => @set_player(chart, @registers[number])
      :new_game => @clear_players(chart)
    }
  }
}

// Clears the current player's memory of what's inside a state, given the run of it and its
// contents.
fn Runner.forget(edit self, chart: Chart, states: Scope) {
  proved require @fits(chart), checks.can_forget(chart, states)

  claim never panics
  claim terminates
  claim @fits(chart)

  @links[states.first..states.end].copy_from(chart.links[states.first..states.end])
  @forget_times(chart.timers_inside(states))
}

// Makes some timers start afresh for the current player, even if memory brings their states back.
pub inline fn Runner.forget_times(edit self, timers: Span) {
  proved require timers.end <= @times.size

  claim never panics
  claim @times.size == old @times.size and every timer in 0..@times.size {
    @times[timer] == if timers.start <= timer < timers.end { :nothing } else { (old @times)[timer] }
  }

  for timer in timers.start..timers.end { @times[timer] = :nothing }
}

fn Runner.set_player(edit self, chart: Chart, number: Int) {
  proved require @fits(chart)

  claim never panics
  claim terminates
  claim @fits(chart)
  claim succeeds == (0 <= number < @places.size)
  claim if succeeds { @player == number and @registers[current_player] == number }

  // Every player, coming or going, has just the memory, the times and the variables that they had.
  claim @places.size == old @places.size and every player in 0..@places.size {
    @memory_of(player) == (old self).memory_of(player)
      and @times_of(player) == (old self).times_of(player)
      and every index in 0..chart.player_variables.size {
        @variable_of(chart, player, index) == (old self).variable_of(chart, player, index)
      }
  }

  if not 0 <= number < @places.size { fail Stop { fault: :no_such_player(number) } }
  @swap_with_place(chart)
  @player = u8(number)
  @registers[current_player] = number
  @swap_with_place(chart)
}

fn Runner.swap_with_place(edit self, chart: Chart) {
  proved require @fits(chart)

  claim never panics
  claim terminates
  claim @fits(chart)
  claim @player == old @player and @places.size == old @places.size
  claim every other in 0..@places.size {
    other == @player or @places[other] == (old @places)[other]
  }

  claim @links == (old @places)[@player].links and @places[@player].links == old @links
  claim @times == (old @places)[@player].times and @places[@player].times == old @times
  claim @registers[current_player] == (old @registers)[current_player]
  claim every index, register in chart.player_variables {
    @registers[register] == (old @places)[@player].variables[index]
      and @places[@player].variables[index] == (old @registers)[register]
  }

  edit place = @places[@player]
  swap(edit @links, edit place.links)
  swap(edit @times, edit place.times)
  for index, register in chart.player_variables {
    invariant every at, each in chart.player_variables {
      spec was = ((old @registers)[each], (old @places)[@player].variables[at])
      (@registers[each], place.variables[at]) == if at < index { (was.1, was.0) } else { was }
    }

    swap(edit @registers[register], edit place.variables[index])
  }
}

fn Runner.clear_players(edit self, chart: Chart) {
  proved require @fits(chart)

  claim never panics
  claim terminates
  claim @fits(chart)
  claim @has_new_players(chart)
  claim every register in 0..chart.registers.size {
    @registers[register] == (old @registers)[register]
      or @registers[register] == chart.registers[register]
  }

  @player = 0
  @registers[current_player] = 0
  @links.copy_from(chart.links)
  @times.fill(:nothing)
  for index, register in chart.player_variables {
    invariant @registers[current_player] == 0
    invariant every done in chart.player_variables[..index] {
      @registers[done] == chart.registers[done]
    }

    @registers[register] = chart.registers[register]
  }

  for edit place in @places { place.clear(chart) }
}

inline fn Place.clear(edit self, chart: Chart) {
  proved require chart.is_sound(), @links.size == chart.links.size
  proved require @variables.size == chart.player_variables.size

  claim never panics
  claim @links == chart.links and @variables.size == old @variables.size
  claim @times.size == old @times.size and has_no_records(@times)
  claim every index, register in chart.player_variables {
    @variables[index] == chart.registers[register]
  }

  @links.copy_from(chart.links)
  @times.fill(:nothing)
  for index, register in chart.player_variables { @variables[index] = chart.registers[register] }
}

pub spec fn Runner.fits(self, chart: Chart) -> Bool { @has_room(chart) and @has_own_holds(chart) }

// Whether each hold that has been sent is one of a chart's.
pub spec fn Runner.has_own_holds(self, chart: Chart) -> Bool {
  chart.program.has_holds(@commands, @command_count)
}

// Whether this has room for all that a sound chart's actions can do.
pub spec fn Runner.has_room(self, chart: Chart) -> Bool {
  chart.is_sound()
    and @registers.size >= max(near_count, chart.registers.size)
    and @alarms.count == chart.timers.size
    and @player < @places.size <= 255
    and are_links(chart.tree, @links)
    and @times.size == chart.lengths.size
    and every place in @places {
      are_links(chart.tree, place.links)
        and place.times.size == chart.lengths.size
        and place.variables.size == chart.player_variables.size
    }
}

// Whatever a player remembers, each link leads to a state that may be entered next.
pub spec fn are_links(tree: Tree, links: [u32]) -> Bool {
  links.size == tree.nodes.size + 1
    and every state in 0..tree.nodes.size { tree.can_follow(state, links[state]) }
}

// What a player remembers, whether or not it's their turn.
spec fn Runner.memory_of(self, player: Int) -> [u32] {
  require 0 <= player < @places.size

  if player == @player { @links } else { @places[player].links }
}

spec fn Runner.times_of(self, player: Int) -> [Record] {
  require 0 <= player < @places.size

  if player == @player { @times } else { @places[player].times }
}

spec fn Runner.variable_of(self, chart: Chart, player: Int, index: Int) -> Int {
  require @fits(chart), 0 <= player < @places.size, 0 <= index < chart.player_variables.size

  if player == @player {
    @registers[chart.player_variables[index]]
  } else {
    @places[player].variables[index]
  }
}

pub spec fn Runner.is_reset(self, chart: Chart) -> Bool {
  @fits(chart) and @registers[..chart.registers.size] == chart.registers and @has_new_players(chart)
}

// It's player 0's turn, nobody remembers anything, and everyone's variables are as they began.
spec fn Runner.has_new_players(self, chart: Chart) -> Bool {
  require @fits(chart)

  @player == 0 and every player in 0..@places.size {
    @memory_of(player) == chart.links
      and has_no_records(@times_of(player))
      and every index, register in chart.player_variables {
        @variable_of(chart, player, index) == chart.registers[register]
      }
  }
}

spec fn has_no_records(times: [Record]) -> Bool {
  every record in times { record is :nothing }
}

// It's the same player's turn, and the other players' places are as they were.
pub spec fn Runner.has_same_turn(self, earlier: Runner) -> Bool {
  @player == earlier.player and @places == earlier.places
}

// Whether the queue has only had events added to its end.
pub spec fn Runner.has_queue_of(self, earlier: Runner) -> Bool {
  earlier.raised.is_prefix_of(@raised)
}

// Nothing is queued, and no command has been given.
pub spec fn Runner.has_no_output(self) -> Bool { @raised.is_empty() and @command_count == 0 }

pub spec fn Runner.has_same_memory(self, earlier: Runner) -> Bool {
  @has_same_turn(earlier) and @links == earlier.links and @times == earlier.times
}

spec fn keeps_player(code: [Instruction]) -> Bool {
  every instruction in code { instruction is not (:set_player(_) | :new_game) }
}

spec fn forgets_nothing(code: [Instruction]) -> Bool {
  every instruction in code { instruction is not :forget(_) }
}
