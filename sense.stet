// What it means for a set of active states to make sense, and why leaving and entering keep it so.
// None of this is compiled.
part proofs/sense

import ./bits { is_in }
import ./tree { Position, Scope, Tree }

// The top is active, with one child of each active exclusive state, all the children of each active
// parallel one, and nothing else.
pub spec fn makes_sense(tree: Tree, active: [u64]) -> Bool {
  opaque
  has_no_extras(tree, active)
    and every state in 0..tree.nodes.size { not is_vacant(tree, active, state) }
}

// That's rule 5 of NOTES.md, as this shows by saying it again in the rule's own words.
pub proof fn is_the_rule(tree: Tree, active: [u64], state: Position) {
  require makes_sense(tree, active), state < tree.top()

  spec parent = tree.parent(state)
  claim is_in(active, tree.top())
  claim if is_in(active, state) { is_in(active, parent) }
  claim if is_in(active, parent) and tree.is_region(state) { is_in(active, state) }
  claim if is_in(active, parent) and not tree.is_region(state) {
    any chosen in 0..tree.top() {
      tree.parent(chosen) == parent and every sibling in 0..tree.top() {
        if tree.parent(sibling) == parent { is_in(active, sibling) == (sibling == chosen) }
      }
    }
  }

  unfold makes_sense(tree, active)
  prove not is_vacant(tree, active, state) and not is_vacant(tree, active, tree.top())
}

// Each active state's parent is active, and only regions have active siblings. This holds even in
// the middle of a move.
pub spec fn has_no_extras(tree: Tree, active: [u64]) -> Bool {
  every state in 0..tree.top() {
    if is_in(active, state) {
      is_in(active, tree.parent(state)) and every other in 0..tree.top() {
        if is_in(active, other) and tree.parent(other) == tree.parent(state) {
          other == state or tree.is_region(state)
        }
      }
    }
  }
}

// Whether a state can be entered: it isn't active, its parent is, and no sibling has its place.
pub spec fn is_vacant(tree: Tree, active: [u64], state: Int) -> Bool {
  require 0 <= state < tree.nodes.size

  spec parent = tree.parent(state)
  not is_in(active, state)
    and (state == tree.top()
      or (is_in(active, parent) and (tree.is_region(state) or not has_child(tree, active, parent))))
}

pub spec fn has_child(tree: Tree, active: [u64], state: Int) -> Bool {
  any child in 0..tree.top() { tree.parent(child) == state and is_in(active, child) }
}

// Whether a move is partway through entering `root`, and has got to `next`. The only vacant states
// are then those that it's still to come to.
pub spec fn is_entering(tree: Tree, active: [u64], root: Position, next: Position) -> Bool {
  opaque
  root < tree.nodes.size
    and tree.nodes[root].first <= next
    and has_no_extras(tree, active)
    and every state in 0..tree.nodes.size {
      is_vacant(tree, active, state) == (next <= root and is_pending(tree, root, next, state))
    }
}

spec fn is_pending(tree: Tree, root: Position, next: Position, state: Int) -> Bool {
  require next < tree.nodes.size, 0 <= state < tree.nodes.size

  state == next
    or if tree.is_region(state) {
      state <= root and tree.is_later_region(next, state)
    } else {
      tree.parent(state) == tree.parent(next)
    }
}

// Whether two sets have the same states, apart from any in a scope.
pub spec fn agree_outside(before: [u64], after: [u64], scope: Scope) -> Bool {
  every state: Position {
    scope.has(state) or is_in(after, state) == is_in(before, state)
  }
}

pub spec fn has_entered(before: [u64], after: [u64], state: Int) -> Bool {
  every other: Position {
    is_in(after, other) == (other == state or is_in(before, other))
  }
}

// Whether the states from `first` up to `end` are no longer active, and nothing else has changed.
pub spec fn has_left(before: [u64], after: [u64], first: Int, end: Int) -> Bool {
  every state: Position {
    is_in(after, state) == (is_in(before, state) and not first <= state < end)
  }
}

// Only regions have active siblings.
pub spec fn has_lone_children(tree: Tree, active: [u64]) -> Bool {
  every state in 0..tree.top() {
    every other in 0..tree.top() {
      if is_in(active, state)
          and is_in(active, other)
          and tree.parent(other) == tree.parent(state) {
        other == state or tree.is_region(state)
      }
    }
  }
}
