// Makes up rules at random, as both the package's Rules and the model's Plan.
//
// Each state has the lamp with its own index, which is on while it's active. Each transition begins
// by pulsing the coil with its index. So the commands tell all that happened, in order.
import random { Rng }
import statechart { Coil, Event, Lamp, Op, Rules }
import ./model { Plan, PlannedState, PlannedTransition }

// With so few, most events interest several active states at once.
pub const event_count = 4

pub data Table { rules: Rules, plan: Plan }

pub fn Table.random(edit rng: Rng, state_count: Int) -> Table {
  rules = Rules()
  var table = Table {
    rules,
    plan: Plan { states: [PlannedState { handle: rules.top(), parent: none }] },
  }

  for _ in 1..state_count { table.add_state(edit rng) }
  for state in 0..state_count { table.add_actions(state) }
  for _ in 0..state_count * rng.between(1, 3) { table.add_transition(edit rng) }
  table
}

fn Table.add_state(edit self, edit rng: Rng) {
  parent = rng.below(@plan.states.size)
  outer = @plan.states[parent].handle
  name = "s{@plan.states.size}"
  is_parallel = rng.chance(0.4)
  handle = if is_parallel { @rules.parallel(outer, name) } else { @rules.state(outer, name) }
  @plan.states.push(PlannedState { handle, parent, is_parallel })
}

fn Table.add_actions(edit self, index: Int) {
  edit state = @plan.states[index]
  state.entry = [:lamp(Lamp(index), :on)]
  state.exit = [:lamp(Lamp(index), :off)]
  @rules.on_entry(state.handle, state.entry)
  @rules.on_exit(state.handle, state.exit)
}

fn Table.add_transition(edit self, edit rng: Rng) {
  source = rng.below(@plan.states.size)
  event = Event(rng.below(event_count))
  target = @random_target(edit rng, source)
  action: List<Op> = [:pulse(Coil(@plan.transitions.size), 1)]
  from = @plan.states[source].handle
  if target is some(to) {
    @rules.move(from, event, @plan.states[to].handle, action)
  } else {
    @rules.react(from, event, action)
  }

  @plan.transitions.push(PlannedTransition { source, event, target, action })
}

// Most moves are to a sibling, since a distant one would leave no room for another region's.
fn Table.random_target(self, edit rng: Rng, source: Int) -> Int? {
  match rng.below(5) {
    0 => none
    1 | 2 => rng.below(@plan.states.size)
    else => rng.choice(@plan.children(@plan.states[source].parent else 0))
  }
}
