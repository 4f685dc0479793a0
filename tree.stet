// The shape of a chart: which states are inside which.
//
// States are numbered in post-order, so each comes straight after everything inside it, and
// siblings keep the order in which they were declared. Two things follow, and the machine relies on
// both. A state and its contents are one run of numbers, and counting upward visits inner states
// before outer ones.

part proofs/tree

import ./bits { is_in }
import ./sense { makes_sense }

// A state's number in post-order.
pub type Position = Size

// An exclusive state has one active child at a time, and a parallel one has them all active.
pub type Kind = exclusive | parallel

// What a state goes back to when it's entered again: nothing but its start, the child that it was
// left in, or every state inside it that was active then.
pub type Memory = nothing | child | everything

// A state as it was declared. Its parent is an index among the declarations.
pub data Declared { parent: Size?, kind: Kind, remembers: Memory = :nothing }

// The states from `first` up to `end`, which isn't included. Each move of a chart keeps one, so its
// numbers are no wider than the chart's others.
pub data Scope { first: u32, end: u32 }

pub fn Scope.new(first: Position, end: Position) -> Scope {
  Scope { first: u32(first), end: u32(end) }
}

pub fn Scope.has(self, state: Int) -> Bool { @first <= state < @end }

pub data Node {
  kind: Kind = :exclusive,
  remembers: Memory = :nothing,
  parent: Position?,

  // The lowest position inside this state, or its own if it has no children.
  first: Position,

  // The state to enter once this one and its contents have been entered. That's the next region of
  // the nearest parallel state that has one left, or else a position past the end of the tree.
  after: Position,

  // The state to enter straight after this one: its first child, or `after` if it has none.
  next: Position,
}

pub type Tree { pub readonly nodes: List<Node>, pub readonly positions: List<Position> }
  claim is_numbered(@nodes)

// Numbers the states. The first declaration is the top, and each other one follows its parent. None
// of this recurses, so states can be nested to any depth.
pub fn Tree.new(states: [Declared]) -> Tree {
  count = states.size
  var sizes = List.filled(count, 1)
  var first_child = List<Size?>.filled(count, none), next_sibling = List<Size?>.filled(count, none)
  for index, state in reverse states {
    parent = state.parent else continue
    sizes[parent] += sizes[index]
    next_sibling[index] = first_child[parent]
    first_child[parent] = index
  }

  var firsts = List<Position>.filled(count, 0), positions = List<Position>()
  for index in 0..count {
    position = firsts[index] + sizes[index] - 1
    positions.push(position)
    if first_child[index] is some(child) { firsts[child] = firsts[index] }
    if next_sibling[index] is some(sibling) { firsts[sibling] = position + 1 }
  }

  blank = Node { parent: none, first: 0, after: count, next: count }
  var nodes = List.filled(count, blank)
  for index, state in states {
    var after = count
    if state.parent is some(parent) {
      after = nodes[positions[parent]].after
      if states[parent].kind is :parallel and next_sibling[index] is some(region) {
        after = positions[region]
      }
    }

    nodes[positions[index]] = Node {
      kind: state.kind,
      remembers: state.remembers,
      parent: state.parent.map(parent => positions[parent]),
      first: firsts[index],
      after,
      next: first_child[index].map(child => positions[child]) else after,
    }
  }

  if not is_numbered(nodes) { panic("the states are numbered in post-order") }
  Tree { nodes, positions }
}

// The proofs rest on this check, and not on how the numbers were worked out. It only compares each
// state with its neighbors, and proofs/tree.stet has what follows for the whole tree.
fn is_numbered(nodes: [Node]) -> Bool {
  0 < nodes.size <= u32.max_value()
    and every state in 0..nodes.size { fits_children(nodes, state) and fits_parent(nodes, state) }
}

fn fits_children(nodes: [Node], state: Position) -> Bool {
  require state < nodes.size

  node = nodes[state]
  if node.first >= state { return node.first == state and node.next == node.after }
  nodes[state - 1].parent == state
    and node.next < state
    and nodes[node.next].parent == state
    and nodes[node.next].first == node.first
}

fn fits_parent(nodes: [Node], state: Position) -> Bool {
  require state < nodes.size

  node = nodes[state]
  parent =
    node.parent else return state == nodes.size - 1 and node.first == 0 and node.after == nodes.size
  if not (node.first <= state < parent < nodes.size) { return false }
  outer = nodes[parent]
  follows_sibling = node.first > outer.first and nodes[node.first - 1].parent == parent
  if node.first != outer.first and not follows_sibling { return false }
  if outer.kind is :exclusive or state + 1 == parent { return node.after == outer.after }
  node.after < parent
    and nodes[node.after].parent == parent
    and nodes[node.after].first == state + 1
}

pub fn Tree.top(self) -> Position { @nodes.size - 1 }

// Returns the run of a state and all that's inside it.
pub fn Tree.whole(self, state: Position) -> Scope {
  require state < @nodes.size

  Scope(@nodes[state].first, state + 1)
}

// Returns the run of just what's inside a state.
pub fn Tree.contents(self, state: Position) -> Scope {
  require state < @nodes.size

  Scope(@nodes[state].first, state)
}

pub fn Tree.all(self) -> Scope { Scope(0, @nodes.size) }

// A state's parent. The top's is a position past the end of the tree.
pub spec fn Tree.parent(self, state: Int) -> Int {
  require 0 <= state < @nodes.size

  @nodes[state].parent else @nodes.size
}

// Whether a state's parent is parallel.
pub spec fn Tree.is_region(self, state: Int) -> Bool {
  require 0 <= state < @nodes.size

  @nodes[state].parent is some(parent) and @nodes[parent].kind is :parallel
}

// Whether `next` may be entered straight after `state`. That's any child of an exclusive state, and
// otherwise there's no choice.
pub fn Tree.can_follow(self, state: Position, next: Position) -> Bool {
  require state < @nodes.size

  next == @nodes[state].next
    or (@nodes[state].kind is :exclusive and next < state and @nodes[next].parent == state)
}

// Whether `inner` is `outer` or is somewhere inside it.
pub fn Tree.holds(self, outer: Position, inner: Position) -> Bool {
  require outer < @nodes.size

  @nodes[outer].first <= inner <= outer
}

// Whether a move to `target` goes through this state on its way down.
pub fn Tree.leads_to(self, state: Position, target: Position) -> Bool {
  require state < @nodes.size

  state != target and @holds(state, target)
}

// Whether `outer` remembers everything, and holds `inner`.
pub spec fn Tree.passes_memory(self, outer: Int, inner: Int) -> Bool {
  require 0 <= outer < @nodes.size

  @nodes[outer].remembers is :everything and @nodes[outer].first <= inner <= outer
}

// Whether a state is inside a mode that remembers everything, and that's `root` or is inside that.
pub spec fn Tree.is_in_mode(self, root: Position, state: Int) -> Bool {
  require state >= 0, root < @nodes.size

  any mode in state + 1..=root { @passes_memory(mode, state) }
}

// Returns the innermost state that holds both.
pub fn Tree.common_ancestor(self, a: Position, b: Position) -> Position {
  require a < @nodes.size, b < @nodes.size

  claim never panics
  claim terminates
  claim result < @nodes.size and @holds(result, a) and @holds(result, b)

  var state = a
  while not @holds(state, b) {
    decreases @nodes.size - state

    state = @nodes[state].parent else panic("the top holds every state")
  }

  state
}

// A move's scope is a state with its contents, or just the contents of an exclusive one.
pub spec fn Tree.is_scope(self, scope: Scope) -> Bool { @is_whole(scope) or @is_contents(scope) }

spec fn Tree.is_whole(self, scope: Scope) -> Bool {
  0 < scope.end <= @nodes.size and @nodes[scope.end - 1].first == scope.first
}

pub spec fn Tree.is_contents(self, scope: Scope) -> Bool {
  scope.first < scope.end < @nodes.size
    and @nodes[scope.end].first == scope.first
    and @nodes[scope.end].kind is :exclusive
}

// Whether a move from this state can have that scope.
pub spec fn Tree.is_source(self, state: Position, scope: Scope) -> Bool {
  scope.has(state) or (state == scope.end and @is_contents(scope))
}

// Whether a state is one of the outermost in a scope.
pub spec fn Tree.is_root(self, state: Position, scope: Scope) -> Bool {
  state < @nodes.size and scope.has(state) and @parent(state) >= scope.end
}

// Returns the states that a move leaves, if they're active.
pub fn Tree.scope(self, source: Position, target: Position) -> Scope {
  require source < @nodes.size, target < @nodes.size

  claim @is_scope(result) and @is_source(source, result) and result.has(target)

  ancestor = @common_ancestor(source, target)

  // An exclusive state can swap one child for another and stay active. A parallel one can't.
  stays = ancestor != target and @nodes[ancestor].kind is :exclusive
  if stays { @contents(ancestor) } else { @whole(ancestor) }
}

// Returns the runs of states in a scope that can be active while `source` is, from the inside out.
// These are all that a move from it has to look at, however many others the scope has.
pub fn Tree.exit_path(self, source: Position, scope: Scope) -> List<Scope> {
  proved require @is_scope(scope), @is_source(source, scope)

  claim are_in_order(result, scope)
  claim every active: List<u64> {
    if makes_sense(self, active) and is_in(active, source) { have_all(result, active, scope) }
  }

  var runs = Deque<Scope>(), state = source
  runs.push_back(Scope(@nodes[source].first, min(source + 1, scope.end)))
  while @nodes[state].parent is some(parent) and parent < scope.end {
    spec done = Scope(@nodes[state].first, min(state + 1, scope.end))

    invariant @is_source(state, scope) and are_in_order(runs.items(), done)
    invariant every active: List<u64> {
      if makes_sense(self, active) and is_in(active, source) {
        is_in(active, state) and have_all(runs.items(), active, done)
      }
    }

    spec earlier = runs.items()
    match @nodes[parent].kind {
      :exclusive => runs.push_back(Scope(parent, parent + 1))
      :parallel => {
        before = Scope(@nodes[parent].first, @nodes[state].first)
        if before.first < before.end { runs.push_front(before) }
        runs.push_back(Scope(state + 1, parent + 1))
      }
    }

    prove every other: Position {
      if any_has(earlier, other) { any_has(runs.items(), other) }
    }

    prove every other in @nodes[parent].first..=parent {
      if other == parent or (@is_region(state) and not @holds(state, other)) {
        any_has(runs.items(), other)
      }
    }

    prove every active: List<u64> {
      if makes_sense(self, active) and is_in(active, source) {
        is_in(active, parent) and have_all(runs.items(), active, @whole(parent))
      }
    } by {
      sense.around_active_child(self, active, state)
    }

    state = parent
  }

  proof @scope_has(scope, state)
  prove every active: List<u64> {
    if makes_sense(self, active) and is_in(active, source) { have_all(runs.items(), active, scope) }
  } by {
    sense.around_active_child(self, active, state)
  }

  runs.map(run => run)
}

// Whether some runs are in a scope, and each ends before the next starts.
pub spec fn are_in_order(runs: [Scope], scope: Scope) -> Bool {
  every later in 0..runs.size {
    scope.first <= runs[later].first < runs[later].end <= scope.end
      and every earlier in 0..later { runs[earlier].end <= runs[later].first }
  }
}

// Whether some runs have all of a scope's active states.
pub spec fn have_all(runs: [Scope], active: [u64], scope: Scope) -> Bool {
  every state in scope.first..scope.end {
    if is_in(active, state) { any_has(runs, state) }
  }
}

pub spec fn any_has(runs: [Scope], state: Int) -> Bool {
  any run in runs { run.has(state) }
}

// Returns a state that remembers, and that could still be active once a transition from `source`
// has left its scope.
pub fn Tree.mode_outside(self, source: Position, scope: Scope) -> Position? {
  require source < @nodes.size

  for run in @exit_path(source, @all()) {
    for state in run.first..run.end {
      is_left = scope.first <= state < scope.end
      if @nodes[state].remembers is not :nothing and not is_left { return state }
    }
  }

  none
}

// Where a move is going. If it enters any modes that remember everything on its way to the target,
// `remembered` is the contents of the outermost.
pub data Goal { target: Position, remembered: Scope }

pub fn Tree.goal(self, scope: Scope, target: Position) -> Goal {
  require target < @nodes.size

  claim result.target == target and @is_goal(result, scope.end)

  var remembered = Scope(0, 0), state = target
  while @nodes[state].parent is some(parent) and parent < scope.end {
    invariant @holds(state, target) and (state == target or state < scope.end)
    invariant @is_goal(Goal { target, remembered }, state + 1)

    proof @holders_of_parent(state)
    if @nodes[parent].remembers is :everything { remembered = @contents(parent) }

    state = parent
  }

  proof {
    if state < @top() { @holders_of_parent(state) }
  }

  Goal { target, remembered }
}

// Whether a goal has the outermost of the target's modes that come before `end`.
pub spec fn Tree.is_goal(self, goal: Goal, end: Int) -> Bool {
  spec (target, mode) = (goal.target, goal.remembered.end)
  (mode == 0
      or (target < mode < min(end, @nodes.size)
        and @passes_memory(mode, target)
        and goal.remembered.first == @nodes[mode].first))
    and every outer in max(target, mode) + 1..min(end, @nodes.size) {
      not @passes_memory(outer, target)
    }
}

// Whether a move that enters this state lets memory decide what's entered inside it. That may be
// its own, or a mode's around it. If the target is inside the state, the move chooses the way.
pub fn Tree.resumes(self, state: Position, goal: Goal) -> Bool {
  node = @nodes[state]
  has_memory = node.remembers is not :nothing or (goal.remembered.has(state) and node.first < state)
  has_memory and not @leads_to(state, goal.target)
}

// Returns the states that a move enters once it has left its scope, from the outside in. It leaves
// out the contents of any state that resumes, since those are only known at run time.
pub fn Tree.entry_path(self, scope: Scope, goal: Goal) -> List<Position> {
  proved require @is_scope(scope), scope.has(goal.target), @is_goal(goal, scope.end)

  claim result.size > 0 and @is_root(result[0], scope)
  claim every index, state in result {
    @holds(result[0], state)
      and @can_come_next(
        state,
        @resumes(state, goal),
        result.get(index + 1) else @nodes[state].after,
      )
  }

  claim @nodes[result[result.size - 1]].after > result[0]

  // It goes toward the target, and makes no choice that memory could have a say in.
  claim @holds(result[0], goal.target)
  claim every state in result {
    @is_fixed(result[0], goal.target, state)
      and goal.remembered.has(state) == @is_in_mode(result[0], state)
  }

  // The target's ancestors in the scope each have to choose the child that leads to it.
  var choices = Map<Position, Position>(), outermost = goal.target
  while @nodes[outermost].parent is some(parent) and parent < scope.end {
    invariant scope.has(outermost) and @holds(outermost, goal.target)
    invariant every state in goal.target + 1..=outermost {
      if @holds(state, goal.target) and @nodes[state].kind is :exclusive { choices.has(state) }
    }

    invariant every state, child in choices {
      child < state < @nodes.size
        and @can_follow(state, child)
        and @parent(child) == state
        and @holds(child, goal.target)
    }

    proof {
      @holders_of_parent(outermost)
      @holders_nest(outermost, goal.target)
    }

    if @nodes[parent].kind is :exclusive { choices[parent] = outermost }
    outermost = parent
  }

  var path = List<Position>(), state = outermost
  while state <= outermost {
    invariant @nodes[outermost].first <= state
    invariant (path.first() else state) == outermost
    invariant every index, entered in path {
      @holds(outermost, entered)
        and @can_come_next(entered, @resumes(entered, goal), path.get(index + 1) else state)
    }

    invariant every entered in path {
      @is_fixed(outermost, goal.target, entered)
        and goal.remembered.has(entered) == @is_in_mode(outermost, entered)
    }

    invariant state > outermost or @is_on_path(outermost, goal, state)

    proof {
      @nests(outermost, state)
      @leads_out(outermost, state)
      @knows_modes(scope, outermost, goal, state)
    }

    spec latest = state
    path.push(state)
    node = @nodes[state]
    state = if @resumes(state, goal) { node.after } else { choices.get(state) else node.next }
    proof @stays_on_path(outermost, goal, latest, state)
  }

  path
}

// Whether a move should enter this state along with its parent, whatever the player remembers.
pub spec fn Tree.is_fixed(self, root: Position, target: Position, state: Position) -> Bool {
  require state <= root < @nodes.size

  spec parent = @parent(state)
  state == root
    or @is_region(state)
    or if @leads_to(parent, target) {
      @holds(state, target)
    } else {
      state == @nodes[parent].next
        and @nodes[parent].remembers is :nothing
        and not @is_in_mode(root, parent)
    }
}

// Whether an entry path can go from one state to the next. It skips the contents of one that
// resumes.
pub spec fn Tree.can_come_next(self, state: Position, resumes: Bool, next: Position) -> Bool {
  require state < @nodes.size

  if resumes { next == @nodes[state].after } else { @can_follow(state, next) }
}
