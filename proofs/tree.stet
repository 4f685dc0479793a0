// What follows for a whole tree from the checks in `is_numbered`.
part of tree

// A state holds all that its contents hold, and their parents.
pub proof fn Tree.nests(self, outer: Position, inner: Position) {
  require outer < @nodes.size, inner < @nodes.size

  claim if @nodes[outer].first <= inner < outer {
    @nodes[outer].first <= @nodes[inner].first and @parent(inner) <= outer
  }

  if @nodes[outer].first <= inner < outer { @nests_up_to(outer, outer - 1, inner) }
}

proof fn Tree.nests_up_to(self, outer: Position, child: Position, inner: Position) {
  require child < outer < @nodes.size, @parent(child) == outer
  require @nodes[outer].first <= inner <= child
  decreases child

  claim @nodes[outer].first <= @nodes[inner].first and @parent(inner) <= outer

  if inner < @nodes[child].first {
    @nests_up_to(outer, @nodes[child].first - 1, inner)
  } else if inner < child {
    @nests_up_to(child, child - 1, inner)
  }
}

// Whether `region` comes after `state`, in a parallel state that holds both.
pub spec fn Tree.is_later_region(self, state: Int, region: Int) -> Bool {
  require 0 <= region < @nodes.size

  @is_region(region) and @nodes[@parent(region)].first <= state < @nodes[region].first
}

// A child's later regions are its parent's, and any of its own later siblings that are regions.
pub proof fn Tree.later_than_child(self, child: Position, region: Position) {
  require child < @nodes.size - 1, region < @nodes.size

  claim @is_later_region(child, region)
    == (@is_later_region(@parent(child), region)
      or (@is_region(child) and @parent(region) == @parent(child) and child < region))

  @nests(region, child)
  @nests(region, @parent(child))
  @nests(@parent(child), region)
  if region < @nodes.size - 1 {
    @nests(@parent(region), child)
    @nests(@parent(region), @parent(child))
  }
}

// A state's `after` is the first of its later regions, and leads to the rest.
pub proof fn Tree.later_from_after(self, state: Position, region: Position) {
  require state < @nodes.size, region < @nodes.size
  decreases @nodes.size - state

  spec after = @nodes[state].after
  claim after == @nodes.size or (state < after < @nodes.size and @is_region(after))
  claim @is_later_region(state, region)
    == (after < @nodes.size and (region == after or @is_later_region(after, region)))

  if state < @nodes.size - 1 {
    @later_than_child(state, region)
    @later_from_after(@parent(state), region)
    if @is_region(state) and state + 1 < @parent(state) {
      @later_than_child(after, region)
      @nests(after, region)
    }
  }
}

// Entering a state's contents can only lead out of it to its own `after`.
pub proof fn Tree.leads_out(self, outer: Position, inner: Position) {
  require outer < @nodes.size, @nodes[outer].first <= inner <= outer
  decreases outer - inner

  claim @nodes[outer].after > outer and @nodes[inner].after > inner
  claim @nodes[inner].after < outer or @nodes[inner].after == @nodes[outer].after

  @later_from_after(outer, outer)
  @nests(outer, inner)
  if inner < outer { @leads_out(outer, @parent(inner)) }
}

// A scope has the contents of each of its states, and its roots have only siblings beside them.
pub proof fn Tree.scope_has(self, scope: Scope, state: Position) {
  require @is_scope(scope), @is_source(state, scope)

  claim state < @nodes.size and scope.first <= @nodes[state].first
  claim if @is_root(state, scope) {
    if @is_contents(scope) { @parent(state) == scope.end } else { state == scope.end - 1 }
  }

  if @is_contents(scope) { @nests(scope.end, state) } else { @nests(scope.end - 1, state) }
}

// What follows a state in `outer` is further down, or to the right, or out to the `after` of
// `outer`.
pub proof fn Tree.follows_inside(self, outer: Position, state: Position, next: Position) {
  require outer < @nodes.size, @holds(outer, state), @can_follow(state, next)

  claim if next > outer { next == @nodes[outer].after } else { @nodes[outer].first <= next < outer }
  claim if next <= outer {
    @nodes[next].first > @nodes[state].first
      or (@nodes[next].first == @nodes[state].first and next < state)
  }

  // It never skips a level on the way down.
  claim every holder in next + 1..=outer {
    if @holds(holder, next) { @holds(holder, state) }
  } by {
    @nests(holder, next)
    @nests(holder, @parent(next))
    @later_from_after(state, next)
  }

  @nests(outer, state)
  @leads_out(outer, state)
  if next < @nodes.size { @later_from_after(state, next) }
}

// What follows a state is one of its children, or else a later region.
pub proof fn Tree.goes_down_or_across(self, state: Position, next: Position) {
  require state < @nodes.size, next < @nodes.size, @can_follow(state, next)

  claim if next < state { @parent(next) == state } else { next > state and @is_region(next) }

  @skips_outward(state)
}

// The states around a state are its parent, and those around that.
pub proof fn Tree.holders_of_parent(self, state: Position) {
  require state < @nodes.size - 1

  claim every holder in state + 1..@nodes.size {
    @holds(holder, state) == @holds(holder, @parent(state))
  } by {
    @nests(holder, state)
    @nests(holder, @parent(state))
  }
}

// Skipping a state's contents leads to a region of a state around it.
pub proof fn Tree.skips_outward(self, state: Position) {
  require state < @nodes.size

  spec after = @nodes[state].after
  claim after > state and (after == @nodes.size or @is_region(after))
  claim every holder in after + 1..@nodes.size {
    if @holds(holder, after) { @holds(holder, state) }
  } by {
    @later_from_after(state, after)
    @nests(holder, after)
    @nests(holder, @parent(after))
  }

  @later_from_after(state, state)
}

// A later state holds a state's contents just if it holds that state.
pub proof fn Tree.holders_nest(self, state: Position, inner: Position) {
  require state < @nodes.size, @holds(state, inner)

  claim every holder in state..@nodes.size { @holds(holder, inner) == @holds(holder, state) } by {
    @nests(holder, state)
  }
}

// Whether an entry path can come to this state, since none of those around it resumes.
spec fn Tree.is_on_path(self, root: Position, goal: Goal, state: Position) -> Bool {
  require state <= root < @nodes.size

  @is_fixed(root, goal.target, state) and every outer in state + 1..=root {
    if @holds(outer, state) { not @resumes(outer, goal) }
  }
}

// Any mode around a state on the path is on the way to the target, so the goal knows of it.
proof fn Tree.knows_modes(self, scope: Scope, root: Position, goal: Goal, state: Position) {
  require @is_root(root, scope), @holds(root, goal.target), @is_goal(goal, scope.end)
  require @holds(root, state), @is_on_path(root, goal, state)

  claim goal.remembered.has(state) == @is_in_mode(root, state)

  spec mode = goal.remembered.end
  if mode > 0 { @nests(mode, root) }

  prove every outer in state + 1..=root {
    if @passes_memory(outer, state) { goal.remembered.has(state) }
  } by {
    @nests(mode, outer)
  }
}

proof fn Tree.stays_on_path(self, root: Position, goal: Goal, state: Position, next: Position) {
  require root < @nodes.size, @holds(root, state), @is_on_path(root, goal, state)
  require goal.remembered.has(state) == @is_in_mode(root, state)
  require @can_come_next(state, @resumes(state, goal), next)
  require @resumes(state, goal)
    or if @leads_to(state, goal.target) and @nodes[state].kind is :exclusive {
      @holds(next, goal.target)
    } else {
      next == @nodes[state].next
    }

  claim next > root or @is_on_path(root, goal, next)

  @skips_outward(state)
  if next < state { @holders_of_parent(next) }
}
