// Makes up rules at random, as both the package's Rules and the model's Plan.
//
// Each state has the lamp with its own index, which is on while it's active. Each transition
// or timer pulses a coil of its own. So the commands tell all that happened, in order.
import random { Rng }
import statechart { Coil, Event, Lamp, Memory, Op, Options, Rules }
import ./model {
  Plan, PlannedState, PlannedTimer, PlannedTransition, PlannedVariable, player_count,
}

// With so few, most events interest several active states at once.
pub const event_count = 4

// A number of states or timers, for a test to generate.
pub type SmallCount = Int where 1 <= it <= 24

// Random rules are run with these, so that events which raise each other soon fault.
pub const random_options = Options { players: player_count, max_raised: 20 }

pub data Style {
  // If this is false, each `raise` is replaced by a pulse of 0 ms on the coil with the event's
  // number, and the rules are otherwise the same.
  raises: Bool = true,
  raise_chance: F64 = 0.04,

  // The chance that an action has another effect, and that a number is one of `edges`.
  more_effects: F64 = 0.4,
  edge_numbers: F64 = 0.005,

  // How many coils are held and released.
  coil_count: Int = 1,

  // How many variables come before the plan's, and are never used.
  spare_variables: Int = 0,

  // The most idle states that follow each child of an exclusive state. Nothing enters them, so the
  // plan leaves them out, and a few states can lie far apart without slowing the model.
  most_idle: Int = 0,

  // If this is set, a state's parent is one of the latest that many, which makes the tree deep.
  latest_parents: Int? = none,

  // If this is true, any action may be empty, or may go on after it raises, forgets or changes the
  // player. The commands then no longer tell all that happened.
  is_irregular: Bool = false,

  // How many timers there are. They're at most `longest_timer` long, so many fall due together.
  timer_count: Int = 0,
  longest_timer: Int = 8,

  // The chance that an action changes a timer's time, and then that it changes another.
  change_chance: F64 = 0.0,
}

const edges = [Int.min_value(), Int.max_value(), Int.max_value() - 1, 1 << 62, 1 << 31, -1 << 31]

pub data Table { rules: Rules, plan: Plan, style: Style }

pub fn Table.random(edit rng: Rng, state_count: Int, style: Style = Style {}) -> Table {
  rules = Rules()
  var table = Table {
    rules,
    style,
    plan: Plan { states: [PlannedState { handle: rules.top(), parent: none }] },
  }

  for _ in 1..state_count { table.add_state(edit rng) }
  for _ in 0..style.spare_variables { _ = table.rules.variable() }
  for _ in 0..3 { table.add_variable(edit rng) }

  // An action can only name a timer that has been added.
  early_count = if style.change_chance > 0.0 { style.timer_count } else { 0 }
  for _ in 0..early_count { table.add_timer(edit rng) }
  for state in 0..state_count { table.add_actions(edit rng, state) }
  for _ in 0..state_count * rng.between(1, 3) { table.add(table.random_transition(edit rng)) }
  for _ in early_count..style.timer_count { table.add_timer(edit rng) }
  table
}

fn Table.add_state(edit self, edit rng: Rng) {
  count = @plan.states.size
  parent = rng.between(max(0, count - (@style.latest_parents else count)), count - 1)
  outer = @plan.states[parent].handle
  name = "s{count}"
  is_parallel = rng.chance(0.4)
  remembers = pick(edit rng, [
    Memory.nothing,
    :nothing,
    :everything,
    if is_parallel { :nothing } else { :child },
  ])
  handle = if is_parallel {
    @rules.parallel(outer, name, remembers)
  } else {
    @rules.state(outer, name, remembers)
  }

  @plan.states.push(PlannedState { handle, parent, is_parallel, remembers })
  if @style.most_idle > 0 and not @plan.states[parent].is_parallel and rng.chance(0.6) {
    for _ in 0..rng.between(1, @style.most_idle) { _ = @rules.state(outer, "idle") }
  }
}

fn Table.add_variable(edit self, edit rng: Rng) {
  initial = rng.below(4)
  is_per_player = rng.chance(0.5)
  handle = if is_per_player { @rules.player_variable(initial) } else { @rules.variable(initial) }
  @plan.variables.push(PlannedVariable { handle, initial, is_per_player })
}

fn Table.add_actions(edit self, edit rng: Rng, index: Int) {
  for _ in 0..@part_count(edit rng) {
    entry = @random_action(edit rng, :lamp(Lamp(index), :on))
    @rules.on_entry(@plan.states[index].handle, entry)
    @plan.states[index].entry.append(entry)
  }

  for _ in 0..@part_count(edit rng) {
    exit = @random_action(edit rng, :lamp(Lamp(index), :off))
    @rules.on_exit(@plan.states[index].handle, exit)
    @plan.states[index].exit.append(exit)
  }
}

// How many random actions are joined to make one.
fn Table.part_count(self, edit rng: Rng) -> Int {
  if @style.is_irregular { pick(edit rng, [0, 0, 1, 2, 3]) } else { 1 }
}

fn Table.add_timer(edit self, edit rng: Rng) {
  transition = @random_transition(edit rng)
  PlannedTransition { source, target, action, when, .. } = copy transition
  (from, ms, repeats) =
    (@plan.states[source].handle, rng.between(1, @style.longest_timer), rng.chance(0.4))
  handle = if target is some(to) {
    @rules.move_after(from, ms, @plan.states[to].handle, action, when, repeats)
  } else {
    @rules.react_after(from, ms, action, when, repeats)
  }

  @plan.timers.push(PlannedTimer { handle, ms, repeats, transition })
}

fn Table.random_transition(self, edit rng: Rng) -> PlannedTransition {
  source = rng.below(@plan.states.size)
  event = Event(rng.below(event_count))
  target = @random_target(edit rng, source)
  var action = List<Op>()
  for _ in 0..@part_count(edit rng) {
    action.append(@random_transition_action(edit rng, source, target))
  }

  when = if rng.chance(0.4) { @random_condition(edit rng, depth: 2) } else { [] }
  PlannedTransition { source, event, target, action, when }
}

fn Table.random_transition_action(self, edit rng: Rng, source: Int, target: Int?) -> List<Op> {
  var action = @random_action(edit rng, :pulse(Coil(@plan.transitions.size + @plan.timers.size), 1))
  if rng.chance(0.15) {
    // Forgetting shows most often when it's the state that's about to be entered.
    forgotten = pick(edit rng, [target else source, rng.below(@plan.states.size)])
    action.push(:forget(@plan.states[forgotten].handle))
  }

  if rng.chance(0.4) and @plan.leaves_every_mode(source, target) {
    action.append(match rng.below(40) {
      0 => @random_number(edit rng) + [:set_player]
      1..=3 => [:new_game]
      else => [:push(rng.below(player_count)), :set_player]
    })
  }

  action
}

pub fn Table.add(edit self, planned: PlannedTransition) {
  from = @plan.states[planned.source].handle
  if planned.target is some(to) {
    @rules.move(from, planned.event, @plan.states[to].handle, planned.action, planned.when)
  } else {
    @rules.react(from, planned.event, planned.action, planned.when)
  }

  @plan.transitions.push(planned)
}

// Most moves are to a sibling, since a distant one would leave no room for another region's.
pub fn Table.random_target(self, edit rng: Rng, source: Int) -> Int? {
  match rng.below(5) {
    0 => none
    1 | 2 => rng.below(@plan.states.size)
    else => rng.choice(@plan.children(@plan.states[source].parent else 0))
  }
}

fn Table.random_action(self, edit rng: Rng, marker: Op) -> List<Op> {
  var ops: List<Op> = [marker]
  while rng.chance(@style.more_effects) {
    effect: List<Op> = match rng.below(5) {
      0 => List.filled_by(rng.between(1, 3), _ => pick(edit rng, [
        Op.hold(Coil(rng.between(1, @style.coil_count))),
        :release(Coil(rng.between(1, @style.coil_count))),
      ]))
      1 | 2 => @random_number(edit rng) + [:score]
      else => @random_number(edit rng) + [:store(pick(edit rng, @plan.variables).handle)]
    }

    ops = if rng.chance(0.8) { ops + effect } else { effect + ops }
  }

  while @style.change_chance > 0.0
      and not @plan.timers.is_empty()
      and rng.chance(@style.change_chance) {
    change = @random_change(edit rng)
    ops = if rng.chance(0.5) { ops + change } else { change + ops }
  }

  if rng.chance(@style.raise_chance) {
    event = rng.below(event_count)
    ops.push(if @style.raises { :raise(Event(event)) } else { :pulse(Coil(event), 0) })
  }

  ops
}

fn Table.random_change(self, edit rng: Rng) -> List<Op> {
  ms: List<Op> = match rng.below(20) {
    0 => [:push(pick(edit rng, edges))]
    1..=4 => @random_number(edit rng)
    else => [:push(rng.between(-@style.longest_timer, @style.longest_timer))]
  }

  ms + [:add_time(pick(edit rng, @plan.timers).handle)]
}

// Most real conditions are comparisons and logic, which have a quick form of their own.
fn Table.random_condition(self, edit rng: Rng, depth: Int) -> List<Op> {
  if depth == 0 { return @random_number(edit rng) }
  match rng.below(4) {
    0 => @random_number(edit rng)
    1 => @random_condition(edit rng, depth - rng.below(2)) + [:is_zero]
    else => {
      op = pick(edit rng, [Op.equal, :less, :at_least, :both, :either])
      @random_condition(edit rng, depth - 1) + @random_condition(edit rng, depth - 1) + [op]
    }
  }
}

// Returns bytecode that pushes one number. Division mostly has a constant divisor, so that faults
// don't end most games early.
fn Table.random_number(self, edit rng: Rng) -> List<Op> {
  if rng.chance(@style.edge_numbers) { return [:push(pick(edit rng, edges))] }
  match rng.below(200) {
    0..=5 => [:player]
    6..=40 => [:push(rng.between(-1, 3))]
    41..=100 => [:load(pick(edit rng, @plan.variables).handle)]
    101..=125 => [:active(pick(edit rng, @plan.states).handle)]
    126..=135 => @random_number(edit rng) + [:is_zero]
    136..=150 => {
      divisor = if rng.chance(0.05) { rng.between(-1, 1) } else { 3 }
      @random_number(edit rng) + [:push(divisor), pick(edit rng, [Op.divide, :remainder])]
    }
    else => {
      op = pick(edit rng, [Op.add, :subtract, :multiply, :equal, :less, :at_least, :both, :either])
      @random_number(edit rng) + @random_number(edit rng) + [op]
    }
  }
}

fn pick<T: Copy>(edit rng: Rng, items: [T]) -> T { items[rng.below(items.size)] }
