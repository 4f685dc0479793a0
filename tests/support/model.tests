// A slow, plain statechart, written from the rules' words. It walks the tree on every event, and
// shares nothing with the package but the types of its ops and commands.
import statechart { Coil, Command, Event, Fault, Memory, Op, State, Timer, Variable }

// A state is an index into the plan's states, and 0 is the top.
pub data PlannedState {
  handle: State,
  parent: Int?,
  is_parallel: Bool = false,
  remembers: Memory = :nothing,
  entry: List<Op> = [],
  exit: List<Op> = [],
}

pub data PlannedTransition {
  source: Int,
  event: Event,
  target: Int?,
  action: List<Op>,
  when: List<Op>,
}

// Its transition's event means nothing.
pub data PlannedTimer { handle: Timer, ms: Int, repeats: Bool, transition: PlannedTransition }

pub data PlannedVariable { handle: Variable, initial: Int, is_per_player: Bool }

pub data Plan {
  states: List<PlannedState>,
  transitions: List<PlannedTransition> = [],
  timers: List<PlannedTimer> = [],
  variables: List<PlannedVariable> = [],
}

pub fn Plan.children(self, state: Int) -> List<Int> {
  var found = List<Int>()
  for index, other in @states {
    if other.parent == state { found.push(index) }
  }

  found
}

fn Plan.timers_of(self, state: Int) -> List<Int> {
  var found = List<Int>()
  for index, timer in @timers {
    if timer.transition.source == state { found.push(index) }
  }

  found
}

// Whether a timer's action releases a coil that its state's entry action holds.
fn Plan.lets_go(self, timer: Int) -> Bool {
  transition = @timers[timer].transition
  entry = @states[transition.source].entry
  transition.action.any(op => op is :release(coil) and entry.has(:hold(coil)))
}

// Whether `inner` is `outer` or is inside it.
pub fn Plan.holds(self, outer: Int, inner: Int) -> Bool {
  inner == outer or (@states[inner].parent is some(parent) and @holds(outer, parent))
}

fn Plan.has_inside(self, outer: Int, inner: Int) -> Bool { inner != outer and @holds(outer, inner) }

fn Plan.shared(self, a: Int, b: Int) -> Int {
  if @holds(a, b) {
    a
  } else {
    @shared(@states[a].parent else panic("the top holds all"), b)
  }
}

// Whether a transition leaves each mode that remembers and could be active with its source.
pub fn Plan.leaves_every_mode(self, source: Int, target: Int?) -> Bool {
  for mode, state in @states {
    if state.remembers is :nothing { continue }
    around = @shared(mode, source)
    if around != mode and around != source and not @states[around].is_parallel { continue }
    goal = target else return false
    pivot = @shared(source, goal)
    is_restarted = pivot == goal or @states[pivot].is_parallel
    if not (@has_inside(pivot, mode) or (mode == pivot and is_restarted)) { return false }
  }

  true
}

// Returns a release for each coil that a hold in any action names, lowest first.
pub fn Plan.releases(self) -> List<Command> {
  ops = @states.flat_map(state => state.entry + state.exit)
    + @transitions.flat_map(each => each.action)
    + @timers.flat_map(each => each.transition.action)
  numbers = Set.of(ops.filter_map(op => if op is :hold(coil) { Int(coil) } else { none }))
  numbers.keys().sorted().map(number => Command.release(Coil(number)))
}

fn Plan.state(self, handle: State) -> Int {
  @states.find_where(state => state.handle == handle) else panic("a state is in its plan")
}

fn Plan.variable(self, handle: Variable) -> Int {
  @variables.find_where(each => each.handle == handle) else panic("a variable is in its plan")
}

fn Plan.timer(self, handle: Timer) -> Int {
  @timers.find_where(each => each.handle == handle) else panic("a timer is in its plan")
}

pub const player_count = 3

data Stay { state: Int, number: Int }

pub data Model {
  plan: Plan,
  max_raised: Int,
  max_step_events: Int = 1_000_000,
  players: Int = player_count,

  // How many events the step under way has had. A hit or the start has no count.
  step_events: Int? = none,
  queue: Deque<Event> = Deque(),
  active: Set<Int> = Set(),
  player: Int = 0,

  // The variables that have been stored, by their owner and their index. The table's have no owner.
  values: Map<(Int?, Int), Int> = Map(),

  // For each player and each mode that they have left, the states inside it that it remembers.
  snapshots: Map<(Int, Int), List<Int>> = Map(),

  // The time left on each timer that's running, by its index.
  countdowns: Map<Int, Int> = Map(),

  // For each player, what each timer had left when they last left its state. A spent one has none.
  times_left: Map<(Int, Int), Int?> = Map(),

  // Each player and state that was last left by its own timer's move, or on an event that the same
  // stay's timer raised.
  timed_out: Set<(Int, Int)> = Set(),

  // How many times each state has been entered, which tells its stays apart.
  stays: Map<Int, Int> = Map(),

  // The timers that the move under way has brought back with remembered time.
  brought_back: Set<Int> = Set(),
  commands: List<Command> = [],
}

pub fn Model.start(edit self) -> List<Command> {
  @step_events = none
  @active = Set()
  @commands.clear()
  @queue.clear()
  @snapshots.clear()
  @values.clear()
  @countdowns.clear()
  @brought_back.clear()
  @player = 0
  @enter(0, 0, [])
  @finish() + @fire_due()
}

pub fn Model.hit(edit self, event: Event) -> List<Command> {
  @step_events = none
  @handle(event)
  @finish() + @fire_due()
}

// Time passes a millisecond at a time.
pub fn Model.step(edit self, ms: Int) -> List<Command> {
  @step_events = 0
  var sent = List<Command>()
  for _ in 0..ms {
    for _, edit left in @countdowns { left -= 1 }
    sent.append(@fire_due())
  }

  sent
}

// Fires each timer that has no time left, with no time passing.
fn Model.fire_due(edit self) -> List<Command> {
  var sent = List<Command>(), fired = 0
  while @countdowns.any((_, left) => left == 0) {
    fired += 1
    if fired > @plan.timers.size + @max_raised { fail Fault.too_many_firings }
    @count_event()
    timer = @due_in(0)[0]
    stay = @stay_of(@plan.timers[timer].transition.source)
    @fire(timer)
    sent.append(@finish(stay))
  }

  sent
}

fn Model.count_event(edit self) {
  @step_events = @step_events.map(count => count + 1)
  if @step_events is some(count) and count > @max_step_events { fail Fault.too_many_events }
}

fn Model.stay_of(self, state: Int) -> Stay { Stay { state, number: @stays[state] } }

// Returns the timers that are due in a state and inside it, in the order of their turns.
fn Model.due_in(self, state: Int) -> List<Int> {
  @active_children(state).flat_map(child => @due_in(child))
    + @plan.timers_of(state).filter(timer => @countdowns.get(timer) == 0)
}

fn Model.fire(edit self, index: Int) {
  PlannedTimer { ms, repeats, transition, .. } = copy @plan.timers[index]
  if repeats { @countdowns[index] = ms } else { _ = @countdowns.swap_remove(index) }
  if not transition.when.is_empty() and @evaluate(transition.when) == 0 { return }
  if transition.target is none {
    @run(transition.action)
  } else {
    @make(transition, @stay_of(transition.source))
  }
}

// Handles the raised events. If a timer's firing set them off, `fired_in` is the stay that it was
// in.
fn Model.finish(edit self, fired_in: Stay? = none) -> List<Command> {
  var handled = 0
  while not @queue.is_empty() {
    if handled + @queue.size > @max_raised { fail Fault.too_many_raised }
    @count_event()
    @handle(@queue.pop_front() else panic("the queue isn't empty"), fired_in)
    handled += 1
  }

  replace(edit @commands, [])
}

fn Model.handle(edit self, event: Event, fired_in: Stay? = none) {
  takers = @offer(0, event)
  var moves = List<PlannedTransition>(), leaving = Set<Int>()
  for taker in takers {
    if taker.target is none { continue }
    outermost = @outermost_left(taker)
    left = Set.of(@active.keys().filter(state => @plan.holds(outermost, state)))
    if left.has_any(leaving) { continue }
    leaving.add_all(left)
    moves.push(taker)
  }

  for taker in takers {
    if taker.target is none { @run(taker.action) }
  }

  for move in moves { @make(move, fired_in) }
}

// A state only gets an event that nothing inside it takes.
fn Model.offer(self, state: Int, event: Event) -> List<PlannedTransition> {
  inner = @active_children(state).flat_map(child => @offer(child, event))
  if not inner.is_empty() { return inner }
  own = @plan.transitions.filter(each => each.source == state and each.event == event)
  own.first_where(each => each.when.is_empty() or @evaluate(each.when) != 0).map(each => [each])
    else []
}

fn Model.active_children(self, state: Int) -> List<Int> {
  @plan.children(state).filter(child => @active.has(child))
}

fn Model.outermost_left(self, move: PlannedTransition) -> Int {
  target = move.target else panic("a move has a target")
  shared = @plan.shared(move.source, target)
  if shared == target or @plan.states[shared].is_parallel { return shared }
  @active_children(shared)[0]
}

fn Model.parent(self, state: Int) -> Int {
  @plan.states[state].parent else panic("the top has no parent")
}

fn Model.make(edit self, move: PlannedTransition, fired_in: Stay?) {
  target = move.target else panic("a move has a target")
  @leave(@outermost_left(move), fired_in)
  @run(move.action)
  var outermost = target
  while outermost != 0 and not @active.has(@parent(outermost)) { outermost = @parent(outermost) }
  @enter(outermost, target, [])
  @brought_back.clear()
}

fn Model.leave(edit self, state: Int, fired_in: Stay?) {
  match @plan.states[state].remembers {
    :nothing => {}
    :child => @snapshots[(@player, state)] = @active_children(state)
    :everything =>
      @snapshots[(@player, state)] = @active.keys().filter(other => @plan.has_inside(state, other))
  }

  for child in @active_children(state) { @leave(child, fired_in) }
  @run(@plan.states[state].exit)
  _ = @active.swap_remove(state)
  _ = @timed_out.swap_remove((@player, state))
  if fired_in == @stay_of(state) { _ = @timed_out.add((@player, state)) }
  for timer in @plan.timers_of(state) {
    @times_left[(@player, timer)] = @countdowns.swap_remove(timer).map(left => max(left, 1))
  }
}

// `recalled` has the states that a plain return to any mode that this move has entered would enter.
// The target only chooses the way down to itself. A state that's forgotten is in no snapshot, so
// its time is forgotten too.
fn Model.enter(edit self, state: Int, target: Int, recalled: [Int]) {
  @active.add(state)
  @stays.increment(state)
  is_brought_back = recalled.has(state) and not @plan.holds(state, target)
  for timer in @plan.timers_of(state) {
    if not is_brought_back or @timed_out.has((@player, state)) {
      @countdowns[timer] = @plan.timers[timer].ms
    } else if @times_left[(@player, timer)] is some(left) {
      @countdowns[timer] = left
      @brought_back.add(timer)
    } else if @plan.lets_go(timer) {
      @countdowns[timer] = @plan.timers[timer].ms
    }
  }

  @run(@plan.states[state].entry)
  var wanted = copy recalled
  if @snapshots.get((@player, state)) is some(own) { wanted.extend(own) }
  children = @plan.children(state)
  if @plan.states[state].is_parallel {
    for child in children { @enter(child, target, wanted) }
  } else if not children.is_empty() {
    toward_target = children.first_where(child => @plan.holds(child, target))
    remembered = wanted.first_where(other => children.has(other))
    @enter(toward_target else remembered else children[0], target, wanted)
  }
}

fn Model.forget(edit self, state: Int) {
  for (player, _), edit snapshot in @snapshots {
    if player == @player { snapshot.retain(other => not @plan.has_inside(state, other)) }
  }
}

fn Model.key(self, player: Int, variable: Variable) -> (Int?, Int) {
  index = @plan.variable(variable)
  (if @plan.variables[index].is_per_player { player } else { none }, index)
}

pub fn Model.value_for(self, player: Int, variable: Variable) -> Int {
  @values.get(@key(player, variable)) else @plan.variables[@plan.variable(variable)].initial
}

fn Model.run(edit self, ops: [Op]) {
  var sum = List<Op>()
  for op in ops {
    if op is :set_player | :new_game {
      expect @active.all(state => @plan.states[state].remembers is :nothing)
    }

    match op {
      :lamp(lamp, light) => @commands.push(:lamp(lamp, light))
      :pulse(coil, ms) => @commands.push(:pulse(coil, ms))
      :hold(coil) => @commands.push(:hold(coil))
      :release(coil) => @commands.push(:release(coil))
      :raise(event) => @queue.push_back(event)
      :forget(state) => @forget(@plan.state(state))
      :score => @commands.push(:score(u8(@player), @evaluate(sum)))
      :store(variable) => @values[@key(@player, variable)] = @evaluate(sum)
      :add_time(timer) => {
        (index, ms) = (@plan.timer(timer), @evaluate(sum))
        if not @brought_back.has(index) and edit @countdowns.get(index) is some(left) {
          left = Int(max(0, min(i128(left) + ms, 86_400_000)))
        }
      }
      :set_player => {
        number = @evaluate(sum)
        if number < 0 or number >= @players { fail Fault.no_such_player(number) }
        @player = number
      }
      :new_game => {
        @player = 0
        @snapshots.clear()
        @values.retain(((owner, _), _) => owner is none)
      }
      else => {
        sum.push(op)
        continue
      }
    }

    sum.clear()
  }
}

fn Model.evaluate(self, ops: [Op]) -> Int {
  var stack = List<Int>()
  for op in ops {
    stack.push(match op {
      :push(number) => number
      :load(variable) => @value_for(@player, variable)
      :player => @player
      :active(state) => Int(@active.has(@plan.state(state)))
      :is_zero => Int(pop(edit stack) == 0)
      else => {
        right = pop(edit stack)
        Int.of(exactly(pop(edit stack), op, right)) else fail Fault.overflow
      }
    })
  }

  pop(edit stack)
}

fn pop(edit stack: List<Int>) -> Int { stack.pop() else panic("the bytecode is sound") }

fn exactly(a: i128, op: Op, b: i128) -> i128 {
  if op is :divide | :remainder and b == 0 { fail Fault.division_by_zero }
  match op {
    :add => a + b
    :subtract => a - b
    :multiply => a * b
    :divide => a / b
    :remainder => a % b
    :equal => Int(a == b)
    :less => Int(a < b)
    :at_least => Int(a >= b)
    :both => Int(a != 0 and b != 0)
    :either => Int(a != 0 or b != 0)
    else => panic("the op takes two numbers")
  }
}
