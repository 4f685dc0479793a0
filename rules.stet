// A table's rules as they're written, one call at a time.
import ./bytecode { Op }
import ./commands { Event, Lamp, Light }
import ./tree { Kind, Memory }

// One of the states of a Rules. Use it only with those rules, and with what's built from them.
pub type State { internal index: Size }

pub State is Equal

// One of the numbers that a Rules keeps. Like a State, it belongs to those rules.
pub type Variable { internal index: Size }

pub Variable is Equal

internal data StateRule {
  name: Text,
  parent: State?,
  kind: Kind,
  remembers: Memory = :nothing,
  entry: List<Op> = [],
  exit: List<Op> = [],
}

// A transition with no target is a reaction.
internal data TransitionRule {
  source: State,
  event: Event,
  target: State?,
  action: List<Op>,
  when: List<Op>,
}

pub type Rules {
  internal readonly states: List<StateRule>,
  internal readonly transitions: List<TransitionRule> = [],
  internal readonly variables: List<Int> = [],
  internal readonly player_variables: List<Variable> = [],
}

// Returns rules that have just the top state, which holds all the others.
pub fn Rules.new() -> Rules {
  Rules { states: [StateRule { name: "top", parent: none, kind: :exclusive }] }
}

pub fn Rules.top(self) -> State { State { index: 0 } }

// Adds a state that has one active child at a time, if it has any. It starts in its first.
pub fn Rules.state(edit self, parent: State, name: Str, remembers: Memory = :nothing) -> State {
  @add(StateRule { name, parent, kind: :exclusive, remembers })
}

// Adds a state whose children, or regions, are all active side by side.
pub fn Rules.parallel(edit self, parent: State, name: Str, remembers: Memory = :nothing) -> State {
  // It has no one child to remember. Give that memory to its regions.
  require remembers is not :child

  @add(StateRule { name, parent, kind: :parallel, remembers })
}

fn Rules.add(edit self, take state: StateRule) -> State {
  require state.parent is some(parent) and parent.index < @states.size

  @states.push(state)
  State { index: @states.size - 1 }
}

// Adds a number for bytecode to load and store.
pub fn Rules.variable(edit self, initial: Int = 0) -> Variable {
  @variables.push(initial)
  Variable { index: @variables.size - 1 }
}

// Adds a number that each player has their own of. Bytecode sees the current player's.
pub fn Rules.player_variable(edit self, initial: Int = 0) -> Variable {
  variable = @variable(initial)
  @player_variables.push(variable)
  variable
}

// Adds to what a state does when it's entered.
pub fn Rules.on_entry(edit self, state: State, action: [Op]) {
  @states[state.index].entry.extend(action)
}

// Adds to what a state does when it's left.
pub fn Rules.on_exit(edit self, state: State, action: [Op]) {
  @states[state.index].exit.extend(action)
}

// Lights a lamp whenever a state is entered, and turns it off when the state is left.
pub fn Rules.light(edit self, state: State, lamp: Lamp, light: Light = :on) {
  @on_entry(state, [:lamp(lamp, light)])
  @on_exit(state, [:lamp(lamp, :off)])
}

// Adds a transition that moves to another state, or that leaves and re-enters the same one. Its
// action runs after the exit actions and before the entry actions. Of a state's transitions for an
// event, it takes the first whose `when` holds.
pub fn Rules.move(
  edit self,
  from: State,
  on: Event,
  to: State,
  action: [Op] = [],
  when: [Op] = [],
) {
  @transitions.push(TransitionRule { source: from, event: on, target: to, action, when })
}

// Adds a transition that runs an action, and leaves no state. Like any other, it keeps the event
// from the states around it, so one with an empty action makes them ignore a switch.
pub fn Rules.react(edit self, state: State, on: Event, action: [Op], when: [Op] = []) {
  @transitions.push(TransitionRule { source: state, event: on, target: none, action, when })
}
