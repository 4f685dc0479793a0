// A table's rules as they're written, one call at a time.
import ./bytecode { Op, Span }
import ./commands { Event, Lamp, Light }
import ./names { Names }
import ./tree { Kind, Memory }

// One of the states of a Rules. Use it only with those rules, and with what's built from them.
pub type State { internal index: Size }

pub State is Equal

// One of the numbers that a Rules keeps. Like a State, it belongs to those rules.
pub type Variable { internal index: Size }

pub Variable is Equal

// One of the timers of a Rules. Like a State, it belongs to those rules.
pub type Timer { internal index: Size }

pub Timer is Equal

// A timer can run for a day, in milliseconds.
pub const longest_timer = 86_400_000

// In all of these, a state is its index, and a Span is a run of the rules' ops.
internal data StateRule { parent: u32?, kind: Kind, remembers: Memory = :nothing }

// What one call added to a state's entry or exit action.
internal data StateOps { state: u32, is_exit: Bool, ops: Span }

// What a state does on an event, or when a timer fires. With no target, it's a reaction.
internal data Transition { source: u32, target: u32?, action: Span, when: Span }

internal data EventRule { event: Event, transition: Transition }
internal data TimerRule { ms: Int, repeats: Bool, transition: Transition }

pub type Rules {
  internal readonly states: List<StateRule> = [],
  internal readonly names: Names = Names(),
  internal readonly state_ops: List<StateOps> = [],
  internal readonly event_rules: List<EventRule> = [],
  internal readonly timers: List<TimerRule> = [],
  internal readonly variables: List<Int> = [],
  internal readonly player_variables: List<Variable> = [],

  // Rules repeat the same few ops, so each is kept once, and all the code is one list of numbers.
  internal readonly distinct_ops: List<Op> = [],
  numbers: Map<Op, u32> = Map(),
  code: List<u32> = [],
}

// Returns rules that have just the top state, which holds all the others.
pub fn Rules.new() -> Rules {
  var rules = Rules { states: [StateRule { parent: none, kind: :exclusive }] }
  rules.names.push("top")
  rules
}

pub fn Rules.top(self) -> State { State { index: 0 } }

// Adds a state that has one active child at a time, if it has any. It starts in its first.
pub fn Rules.state(edit self, parent: State, name: Str, remembers: Memory = :nothing) -> State {
  @add(parent, name, :exclusive, remembers)
}

// Adds a state whose children, or regions, are all active side by side.
pub fn Rules.parallel(edit self, parent: State, name: Str, remembers: Memory = :nothing) -> State {
  // It has no one child to remember. Give that memory to its regions.
  require remembers is not :child

  @add(parent, name, :parallel, remembers)
}

fn Rules.add(edit self, parent: State, name: Str, kind: Kind, remembers: Memory) -> State {
  require parent.index < @states.size

  @states.push(StateRule { parent: u32(parent.index), kind, remembers })
  @names.push(name)
  State { index: @states.size - 1 }
}

// Adds a number for bytecode to load and store.
pub fn Rules.variable(edit self, initial: Int = 0) -> Variable {
  @variables.push(initial)
  Variable { index: @variables.size - 1 }
}

// Adds a number that each player has their own of. Bytecode sees the current player's.
pub fn Rules.player_variable(edit self, initial: Int = 0) -> Variable {
  variable = @variable(initial)
  @player_variables.push(variable)
  variable
}

// Adds to what a state does when it's entered.
pub fn Rules.on_entry(edit self, state: State, action: [Op]) {
  @add_state_ops(state, action, is_exit: false)
}

// Adds to what a state does when it's left.
pub fn Rules.on_exit(edit self, state: State, action: [Op]) {
  @add_state_ops(state, action, is_exit: true)
}

fn Rules.add_state_ops(edit self, state: State, action: [Op], is_exit: Bool) {
  require state.index < @states.size

  ops = @keep(action)
  @state_ops.push(StateOps { state: u32(state.index), is_exit, ops })
}

// Lights a lamp whenever a state is entered, and turns it off when the state is left.
pub fn Rules.light(edit self, state: State, lamp: Lamp, light: Light = :on) {
  @on_entry(state, [:lamp(lamp, light)])
  @on_exit(state, [:lamp(lamp, :off)])
}

// Adds a transition that moves to another state, or that leaves and re-enters the same one. Its
// action runs after the exit actions and before the entry actions. Of a state's transitions for an
// event, it takes the first whose `when` holds.
pub fn Rules.move(
  edit self,
  from: State,
  on: Event,
  to: State,
  action: [Op] = [],
  when: [Op] = [],
) {
  @add_event_rule(on, @transition(from, to, action, when))
}

// Adds a transition that runs an action, and leaves no state. Like any other, it keeps the event
// from the states around it, so one with an empty action makes them ignore a switch.
pub fn Rules.react(edit self, state: State, on: Event, action: [Op], when: [Op] = []) {
  @add_event_rule(on, @transition(state, none, action, when))
}

fn Rules.add_event_rule(edit self, event: Event, transition: Transition) {
  @event_rules.push(EventRule { event, transition })
}

// Adds a timer that starts whenever `from` is entered, and makes a move after 1 to 86,400,000 ms
// if its `when` holds then. Whether or not it does, the timer is then spent, unless it repeats.
pub fn Rules.move_after(
  edit self,
  from: State,
  ms: Int,
  to: State,
  action: [Op] = [],
  when: [Op] = [],
  repeats: Bool = false,
) -> Timer {
  @add_timer(ms, repeats, @transition(from, to, action, when))
}

// Adds a timer that runs an action, and leaves no state.
pub fn Rules.react_after(
  edit self,
  state: State,
  ms: Int,
  action: [Op],
  when: [Op] = [],
  repeats: Bool = false,
) -> Timer {
  @add_timer(ms, repeats, @transition(state, none, action, when))
}

fn Rules.add_timer(edit self, ms: Int, repeats: Bool, transition: Transition) -> Timer {
  @timers.push(TimerRule { ms, repeats, transition })
  Timer { index: @timers.size - 1 }
}

fn Rules.transition(edit self, from: State, to: State?, action: [Op], when: [Op]) -> Transition {
  Transition {
    source: u32(from.index),
    target: to.map(state => u32(state.index)),
    action: @keep(action),
    when: @keep(when),
  }
}

fn Rules.keep(edit self, ops: [Op]) -> Span {
  start = u32(@code.size)
  for op in ops {
    number = @numbers.get_or_insert(op, u32(@distinct_ops.size))
    if number == @distinct_ops.size { @distinct_ops.push(op) }
    @code.push(number)
  }

  Span { start, end: u32(@code.size) }
}

internal fn Rules.ops(self, span: Span) -> List<Op> {
  @code[span.start..span.end].map(number => @distinct_ops[number])
}
