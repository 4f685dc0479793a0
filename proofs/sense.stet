// Each stage of a move, as a fact about the active states before and after it.
part of sense

pub proof fn ancestor_is_active(tree: Tree, active: [u64], outer: Position, inner: Position) {
  require has_no_extras(tree, active), outer < tree.nodes.size
  decreases tree.nodes.size - inner

  claim if tree.holds(outer, inner) and is_in(active, inner) { is_in(active, outer) }

  if tree.nodes[outer].first <= inner < outer and is_in(active, inner) {
    tree.nests(outer, inner)
    ancestor_is_active(tree, active, outer, tree.parent(inner))
  }
}

// An active state's parent is active, and if that's exclusive, nothing else inside it is.
pub proof fn around_active_child(tree: Tree, active: [u64], child: Position) {
  spec applies = child < tree.top() and makes_sense(tree, active) and is_in(active, child)
  claim if applies { is_in(active, tree.parent(child)) }
  claim if applies and not tree.is_region(child) {
    every inner in tree.nodes[tree.parent(child)].first..tree.parent(child) {
      if is_in(active, inner) { tree.holds(child, inner) }
    }
  }

  if applies and not tree.is_region(child) {
    prove every inner in tree.nodes[tree.parent(child)].first..tree.parent(child) {
      if is_in(active, inner) { tree.holds(child, inner) }
    } by {
      is_in_active_child(tree, active, child, inner)
    }
  }
}

proof fn is_in_active_child(tree: Tree, active: [u64], child: Position, inner: Position) {
  require has_no_extras(tree, active), child < tree.top(), not tree.is_region(child)
  require is_in(active, child), is_in(active, inner)
  require tree.nodes[tree.parent(child)].first <= inner < tree.parent(child)
  decreases tree.nodes.size - inner

  claim tree.holds(child, inner)

  tree.nests(tree.parent(child), inner)
  if tree.parent(inner) != tree.parent(child) {
    is_in_active_child(tree, active, child, tree.parent(inner))
    tree.nests(child, tree.parent(inner))
  }
}

// Once a move has left its scope, the only vacancy is where its root goes.
pub proof fn leaving_opens(
  tree: Tree,
  before: [u64],
  after: [u64],
  source: Position,
  scope: Scope,
  root: Position,
) {
  require tree.is_scope(scope), tree.is_source(source, scope), tree.is_root(root, scope)
  require makes_sense(tree, before), is_in(before, source), agree_outside(before, after, scope)
  require every state in scope.first..scope.end { not is_in(after, state) }

  claim is_entering(tree, after, root, root)

  unfold makes_sense(tree, before)
  spec outer = if tree.is_contents(scope) { scope.end } else { scope.end - 1 }
  tree.nests(outer, root)
  ancestor_is_active(tree, before, outer, source)
  prove every state in 0..tree.top() {
    (scope.first <= state < outer) == (scope.first <= tree.parent(state) <= outer)
  } by {
    tree.nests(outer, state)
    tree.nests(outer, tree.parent(state))
  }

  prove has_no_extras(tree, after)
  prove every state in 0..tree.nodes.size {
    is_vacant(tree, after, state) == is_pending(tree, root, root, state)
  } by {
    prove not is_vacant(tree, before, state)
    cases scope.has(state)
  }

  unfold is_entering(tree, after, root, root)
}

// A state with no children is all that's active in a scope that it's a root of.
pub proof fn leaving_a_leaf_opens(
  tree: Tree,
  before: [u64],
  after: [u64],
  leaf: Position,
  scope: Scope,
  root: Position,
) {
  require tree.is_scope(scope), tree.is_root(leaf, scope), tree.is_root(root, scope)
  require makes_sense(tree, before), is_in(before, leaf), tree.nodes[leaf].first == leaf
  require every state: Position {
    is_in(after, state) == (state != leaf and is_in(before, state))
  }

  claim is_entering(tree, after, root, root)

  tree.scope_has(scope, leaf)
  around_active_child(tree, before, leaf)
  leaving_opens(tree, before, after, leaf, scope, root)
}

// Entering a state leaves its children vacant, and its later regions.
pub proof fn entering_advances(
  tree: Tree,
  before: [u64],
  after: [u64],
  root: Position,
  state: Position,
  next: Position,
) {
  require state <= root < tree.nodes.size, tree.can_follow(state, next)
  require is_entering(tree, before, root, state)
  require every other: Position {
    is_in(after, other) == (other == state or is_in(before, other))
  }

  claim is_entering(tree, after, root, next)

  unfold is_entering(tree, before, root, state)
  prove is_vacant(tree, before, state)
  prove has_no_extras(tree, after)
  prove every other in 0..tree.nodes.size {
    is_vacant(tree, after, other) == (next <= root and is_pending(tree, root, next, other))
  } by {
    prove is_vacant(tree, before, other) == is_pending(tree, root, state, other)
    pending_after_entering(tree, root, state, next, other)
  }

  tree.nests(root, state)
  unfold is_entering(tree, after, root, next)
}

proof fn pending_after_entering(
  tree: Tree,
  root: Position,
  state: Position,
  next: Position,
  other: Position,
) {
  require state <= root < tree.nodes.size, other < tree.nodes.size, tree.can_follow(state, next)

  claim (next <= root and is_pending(tree, root, next, other))
    == (tree.parent(other) == state or (other <= root and tree.is_later_region(state, other)))

  if tree.nodes[state].first == state {
    tree.later_from_after(state, other)
  } else {
    tree.later_than_child(next, other)
    tree.nests(next, other)
  }
}

// The state that a move has got to is vacant. Once it's past its root, none is.
pub proof fn entering_stands(tree: Tree, active: [u64], root: Position, next: Position) {
  require is_entering(tree, active, root, next)

  claim root < tree.nodes.size and tree.nodes[root].first <= next and has_no_extras(tree, active)
  claim if next <= root { is_vacant(tree, active, next) } else { makes_sense(tree, active) }
}
