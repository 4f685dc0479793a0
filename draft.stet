// Compiles rules to a chart.
import ./bits { Mask }
import ./blocks { Packer }
import ./bytecode { Compiler, Condition, Flaw, Instruction, Op, Span }
import ./chart { Alternative, Chart, Handler, StateRow, TimerRow, Window, window_size }
import ./checks
import ./commands { Coil, Event }
import ./conditions { Outcome, Test }
import ./routes { Router }
import ./rules { EventRule, Rules, StateOps, TimerRule, Transition, longest_timer }
import ./tree { Declared, Position, Scope, Tree }

// Why some rules can't be compiled: the name of a state, the part of it that's wrong, and how.
pub data BadRule { state: Text, part: Part, flaw: Flaw }

// A timer's parts have its length.
pub type Part =
  | entry
  | exit
  | condition(Event)
  | action(Event)
  | timer(Int)
  | timer_condition(Int)
  | timer_action(Int)

BadRule is Shown {
  fn text(self) -> Text {
    part = match @part {
      :entry => "the entry action"
      :exit => "the exit action"
      :condition(event) => "a condition for event {event}"
      :action(event) => "an action for event {event}"
      :timer(ms) => "a timer of {ms} ms"
      :timer_condition(ms) => "the condition of a timer of {ms} ms"
      :timer_action(ms) => "the action of a timer of {ms} ms"
    }

    "in {@state}, {part} {@flaw}"
  }
}

// A hop has its own copy of its states' actions, so it's only made if they have this few ops.
const most_ops_copied = 24

// A transition that's compiled, apart from its condition.
type Compiled { when: Condition, outcome: Outcome, target: u32 }

fn Compiled.is_certain(self) -> Bool { @when.answer == bytecode.one }

// A certain transition's test has only the one outcome, so its table shows that it never declines.
fn Compiled.split(self, otherwise: Outcome) -> (List<Instruction>, Test) {
  conditions.split(@when, @outcome, if @is_certain() { @outcome } else { otherwise })
}

// A chart that's being compiled.
type Draft {
  rules: read Rules,
  tree: read Tree,

  // Each position's index among the rules' states.
  indexes: List<u32>,

  // The rules' own, but with each state's entry ops together, and then its exit ops.
  state_ops: List<StateOps>,
  chart: Chart,
  compiler: Compiler,
  packer: Packer,
  router: Router,
}

pub fn compile(rules: Rules) -> Chart {
  claim if succeeds { result.is_sound() }

  tree = Tree(rules.states.map(state => Declared {
    parent: state.parent.map(parent => Size(parent)),
    kind: state.kind,
    remembers: state.remembers,
  }))

  var draft = Draft(rules, tree)
  draft.add_states()
  draft.add_events()
  draft.add_timers()

  // This is `tree`, as the proofs about the routes know it.
  routed = draft.router.tree
  routes = (take draft.router).finish(draft.chart.states)
  compiled = Chart {
    ..take draft.chart,
    tree: proof_only(routed),
    program: (take draft.packer).finish(),
    registers: draft.compiler.registers,
    routes,
  }

  if not checks.passes(compiled, routed) { panic("the compiler's tables pass their checks") }
  compiled
}

fn Draft.new(rules: Rules, tree: Tree) -> Draft {
  var indexes = List.filled(rules.states.size, u32(0))
  for index, position in tree.positions { indexes[position] = u32(index) }
  var empty = Chart {
    tree: proof_only(tree),
    positions: tree.positions.map(position => u32(position)),
    names: rules.names,
    timer_numbers: timer_numbers(rules, tree),
    first_timers: first_timers(rules, tree),
    changes_timers: rules.distinct_ops.any(op => op is :add_time(_)),
    variable_count: rules.variables.size,
    player_variables: rules.player_variables.map(bytecode.register_of),
  }

  // A list that grows leaves its old memory behind, so the largest get their room at the start.
  compiler = Compiler(rules.variables, watched_states(rules), tree, empty.timer_numbers)
  packer = Packer(compiler.first_temporary, rules.event_rules.size + rules.state_ops.size)
  empty.states.reserve_exact(rules.states.size)
  empty.handlers.reserve_exact(rules.event_rules.size)
  move_count = rules.event_rules.count(rule => rule.transition.target is not none)
    + rules.timers.count(rule => rule.transition.target is not none)
  router = Router(tree, move_count)
  state_ops = rules.state_ops.sorted_by(part => (part.state, part.is_exit))
  Draft { rules, tree, indexes, state_ops, chart: empty, compiler, packer, router }
}

// Returns the index of each state that an `active` op names.
fn watched_states(rules: Rules) -> Set<Size> {
  Set.of(rules.distinct_ops.filter_map(op => if op is :active(state) { state.index } else { none }))
}

// Returns the index of each of the rules' timers, in the order that the chart numbers them.
fn timer_order(rules: Rules, tree: Tree) -> List<Int> {
  // The sort is stable, so one state's timers stay in the order they were added.
  var order = List.filled_by(rules.timers.size, index => index)
  order.sort_by(index => tree.positions[rules.timers[index].transition.source])
  order
}

// Any action can name any timer, so they're all numbered before the first is compiled.
fn timer_numbers(rules: Rules, tree: Tree) -> List<u32> {
  var numbers = List.filled(rules.timers.size, u32(0))
  for number, index in timer_order(rules, tree) { numbers[index] = u32(number) }
  numbers
}

// Returns how many timers come before each position's, and then how many there are in all.
fn first_timers(rules: Rules, tree: Tree) -> List<u32> {
  var counts = List.filled(tree.nodes.size + 1, u32(0))
  for rule in rules.timers { counts[tree.positions[rule.transition.source] + 1] += 1 }
  for position in 1..counts.size { counts[position] += counts[position - 1] }
  counts
}

fn Draft.add_states(edit self) {
  spare_link = @tree.nodes.size
  for position in 0..@tree.nodes.size {
    node = @tree.nodes[position]
    state = @rules.states[@indexes[position]]
    entry = @packer.add_state_action(@entry_code(position))
    exit = @packer.add_state_action(@exit_code(position))
    link = if node.parent is some(parent) and @tree.nodes[parent].kind is :exclusive {
      parent
    } else {
      spare_link
    }

    has_timers = not @chart.timers_of(position).is_empty()
    @chart.states.push(StateRow {
      entry,
      exit,
      remembers: state.remembers,
      link: u32(link),
      has_timers,
    })

    @chart.parents.push(u32(node.parent else position))
    @chart.links.push(u32(node.next))
  }

  @chart.links.push(0)
}

fn Draft.add_events(edit self) {
  // The sort is stable, so one state's transitions for an event stay in the order they were added.
  written = @rules.event_rules
  var order = List.filled_by(written.size, index => u32(index))
  order.sort_by(index => (written[index].event, @tree.positions[written[index].transition.source]))
  @chart.event_count = order.last().map(index => Int(written[index].event) + 1) else 0
  @chart.windows.grow_to(@chart.event_count, Window {})
  for of_event in order.chunks_by(index => written[index].event) {
    @add_event(of_event.map(index => written[index]))
  }

  // The last window is read whole too.
  @chart.listeners.grow_by(window_size, 0)
  @chart.first_handlers.grow_by(window_size, 0)
}

fn Draft.add_timers(edit self) {
  timers = timer_order(@rules, @tree).map(index => @rules.timers[index])
  for of_state in timers.chunks_by(rule => rule.transition.source) {
    entry = @ops_of(@tree.positions[of_state[0].transition.source], is_exit: false)
    held = Set.of(entry.filter_map(op => if op is :hold(coil) { coil } else { none }))
    for rule in of_state { @add_timer(rule, held) }
  }
}

// `held` has the coils that its state's entry action holds.
fn Draft.add_timer(edit self, rule: TimerRule, held: Set<Coil>) {
  TimerRule { ms, repeats, transition } = rule
  if not 1 <= ms <= longest_timer {
    fail BadRule { state: @rules.names.at(transition.source), part: :timer(ms), flaw: :bad_length }
  }

  state = u32(@tree.positions[transition.source])
  compiled = @transition(transition, :timer_condition(ms), :timer_action(ms))
  alternative = @add_alternatives([compiled])
  lets_go = @rules.ops(transition.action).any(op => op is :release(coil) and held.has(coil))
  @chart.timers.push(TimerRow { state, repeats, lets_go, alternative })
  @chart.lengths.push(u32(ms))
}

// Adds all the transitions of one event, which come in the order of their sources' positions.
fn Draft.add_event(edit self, of_event: [EventRule]) {
  first_handler = @chart.handlers.size
  var sources = List<Mask>()
  for of_state in of_event.chunks_by(rule => rule.transition.source) {
    source = @tree.positions[of_state[0].transition.source]
    bits.append_run(edit sources, source, source + 1)
    @add_handler(source, of_state)
  }

  @add_windows(of_event[0].event, sources, first_handler)
}

fn Draft.add_handler(edit self, source: Position, of_state: [EventRule]) {
  compiled =
    of_state.map(rule => @transition(rule.transition, :condition(rule.event), :action(rule.event)))
  (test, targets) = @quick_test(compiled)
  beats = if compiled.any(each => each.is_certain()) { @ancestors_in_word(source) } else { 0 }
  @chart.handlers.push(Handler {
    beats,
    test,
    targets,
    first_inside: u32(@tree.nodes[source].first),
  })
}

// Returns a test that decides as much as it can without running any code, and its targets.
fn Draft.quick_test(edit self, compiled: [Compiled]) -> (Test, [u32; 2]) {
  first = compiled[0]
  (otherwise, settled) = match compiled[1..] {
    [] => (conditions.declines, u32(0))
    [next, ..] if next.is_certain() => (conditions.defers + next.outcome, next.target)
    else => (conditions.defers, u32(0))
  }

  (code, test) = first.split(otherwise)
  if not code.is_empty() {
    return (conditions.always(conditions.defers), [0, @add_alternatives(compiled)])
  }

  second = if otherwise == conditions.defers { @add_alternatives(compiled[1..]) } else { settled }
  (test, [first.target, second])
}

fn Draft.add_alternatives(edit self, compiled: [Compiled]) -> u32 {
  first = u32(@chart.alternatives.size)
  for index, transition in compiled {
    otherwise = if index + 1 < compiled.size { conditions.defers } else { conditions.declines }
    (code, test) = transition.split(otherwise)
    span = @packer.add_code(code)
    @chart.alternatives.push(Alternative { code: span, test, target: transition.target })
  }

  first
}

fn Draft.ancestors_in_word(self, position: Position) -> u64 {
  var found = u64(0), state = position
  while @tree.nodes[state].parent is some(parent) and parent / 64 == position / 64 {
    found |= bits.bit(parent)
    state = parent
  }

  found
}

fn Draft.add_windows(edit self, event: Event, sources: [Mask], first_handler: Size) {
  var index = Int(event), handler = first_handler
  @chart.windows[index] = @empty_window(sources[0].word)
  for mask in sources {
    if mask.word - @chart.windows[index].first_word >= window_size {
      @chart.windows[index].next = u32(@chart.windows.size)
      index = @chart.windows.size
      @chart.windows.push(@empty_window(mask.word))
    }

    edit window = @chart.windows[index]
    lane = mask.word - window.first_word
    window.used |= u16(1) << lane
    @chart.listeners.grow_to(window.first_mask + lane, 0)
    @chart.first_handlers.grow_to(window.first_mask + lane, 0)
    @chart.listeners.push(mask.bits)
    @chart.first_handlers.push(u32(handler))
    handler += mask.bits.count_ones()
  }
}

fn Draft.empty_window(self, first_word: u32) -> Window {
  Window { first_word, first_mask: u32(@chart.listeners.size) }
}

// The two parts are the ones to blame for a flaw in its code.
fn Draft.transition(edit self, rule: Transition, when_part: Part, action_part: Part) -> Compiled {
  (source, name) = (@tree.positions[rule.source], @rules.names.at(rule.source))
  ops = @rules.ops(rule.action)
  when = in_part(name, when_part, () => @compiler.condition(@rules.ops(rule.when)))
  code = in_part(name, action_part, () => @compiler.action(ops))
  goal = rule.target.map(state => @tree.positions[state])
  scope = goal.map(target => @tree.scope(source, target)) else Scope(0, 0)

  // A mode that one player entered and another left would be remembered for the wrong one.
  if ops.any(bytecode.changes_player) and @tree.mode_outside(source, scope) is some(mode) {
    fail BadRule {
      state: name,
      part: action_part,
      flaw: :mode_stays_active(@rules.names.at(@indexes[mode])),
    }
  }

  target = goal
    else return Compiled { when, outcome: conditions.reacts, target: @packer.add_action(code) }
  Compiled { when, outcome: conditions.moves, target: @add_move(source, target, code) }
}

fn Draft.add_move(edit self, source: Position, target: Position, code: [Instruction]) -> u32 {
  // A hop only flips bits, so it can't start or stop a timer.
  if @router.hop_entries(source, target) is some(entered)
      and not ([source] + entered).any(state => @chart.states[state].has_timers)
      and @ops_copied(source, entered) <= most_ops_copied {
    var joined = @exit_code(source) + code
    for state in entered { joined.append(@entry_code(state)) }
    return @router.add_hop(source, target, entered, @packer.add_action(joined))
  }

  @router.add_paths(source, target, @packer.add_action(code), @chart.states)
}

fn Draft.ops_copied(self, source: Position, entered: [Position]) -> Int {
  @ops_of(source, is_exit: true).size + entered.sum(state => @ops_of(state, is_exit: false).size)
}

fn Draft.ops_of(self, position: Position, is_exit: Bool) -> List<Op> {
  key = (@indexes[position], is_exit)
  start = @state_ops.partition_point(part => (part.state, part.is_exit) < key)
  end = @state_ops.partition_point(part => (part.state, part.is_exit) <= key)
  @state_ops[start..end].flat_map(part => @rules.ops(part.ops))
}

fn Draft.entry_code(edit self, position: Position) -> List<Instruction> {
  (index, ops) = (@indexes[position], @ops_of(position, is_exit: false))
  in_part(@rules.names.at(index), :entry, () => @compiler.entry_action(index, ops))
}

fn Draft.exit_code(edit self, position: Position) -> List<Instruction> {
  (index, ops) = (@indexes[position], @ops_of(position, is_exit: true))
  in_part(@rules.names.at(index), :exit, () => @compiler.exit_action(index, ops))
}

// Compiles a part of a state, and says where any flaw is.
fn in_part<T: Owned>(state: Str, part: Part, work: fn() -> T fails Flaw) -> T {
  work() catch flaw { fail BadRule { state, part, flaw } }
}
