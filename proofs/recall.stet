// Why a move can work out what's recalled one level at a time.
part of recall

// A state is recalled just if its parent passes a memory on, and is linked to it.
proof fn by_parent(tree: Tree, links: [u32], root: Position, state: Position) {
  require root < tree.nodes.size < links.size, tree.nodes[root].first <= state < root

  spec parent = tree.parent(state)
  claim parent <= root
  claim is_recalled(tree, links, root, state)
    == (is_linked(tree, links, state)
      and (tree.nodes[parent].remembers is :everything or is_recalled(tree, links, root, parent)))

  tree.holders_of_parent(state)
  unfold is_recalled(tree, links, root, parent)
}

// Inside a resumed state, all that a mode's memory holds is recalled.
proof fn resumed_is_due(
  tree: Tree,
  links: [u32],
  active: [u64],
  root: Position,
  target: Position,
  mode: Position,
  state: Position,
) {
  require root < tree.nodes.size, are_links(tree, links), has_no_extras(tree, active)
  require tree.holds(root, mode), tree.holds(mode, state), not tree.leads_to(mode, target)
  require is_in(active, state)
  require every inner in tree.nodes[mode].first..=mode {
    has_recalled(tree, links, active, mode, is_recalled(tree, links, root, mode), inner)
  }

  decreases mode - state

  claim state == mode or is_due(tree, links, root, target, state)
  claim (tree.nodes[state].remembers is :everything or is_recalled(tree, links, root, state))
    == (is_recalled(tree, links, root, mode)
      or any outer in state..=mode { tree.passes_memory(outer, state) })

  prove tree.passes_memory(state, state) == (tree.nodes[state].remembers is :everything)

  if state < mode {
    spec parent = tree.parent(state)
    tree.nests(root, mode)
    tree.nests(mode, state)
    tree.nests(mode, parent)
    tree.holders_of_parent(state)
    resumed_is_due(tree, links, active, root, target, mode, parent)
    by_parent(tree, links, root, state)
    prove has_recalled(tree, links, active, mode, is_recalled(tree, links, root, mode), parent)
    prove tree.can_follow(parent, links[parent])
    prove every outer in state + 1..=mode {
      tree.passes_memory(outer, state) == (outer >= parent and tree.passes_memory(outer, parent))
    }
  }
}

pub proof fn nothing_is_entered(
  tree: Tree,
  links: [u32],
  root: Position,
  target: Position,
  active: [u64],
  notes: [Bool],
) {
  require root < tree.nodes.size < links.size, notes.size == tree.nodes.size
  require is_entering(tree, active, root, root)

  claim has_due_states(tree, links, root, target, active)
    and has_notes(tree, links, root, notes, root)

  prove every inner in tree.nodes[root].first..root { not is_in(active, inner) } by {
    sense.ancestor_is_active(tree, active, root, inner)
  }
}

// Only a state inside a mode is recalled, so a fixed state is due whatever the links are.
pub proof fn entering_is_due(
  tree: Tree,
  links: [u32],
  root: Position,
  target: Position,
  before: [u64],
  after: [u64],
  state: Position,
) {
  require root < tree.nodes.size < links.size,
    tree.holds(root, state),
    tree.is_fixed(root, target, state)
  require has_due_states(tree, links, root, target, before), has_entered(before, after, state)

  claim has_due_states(tree, links, root, target, after)
}

// Resuming a state that's off the way to the target enters just what's due inside it.
pub proof fn resuming_is_due(
  tree: Tree,
  links: [u32],
  root: Position,
  target: Position,
  before: [u64],
  after: [u64],
  mode: Position,
) {
  require root < tree.nodes.size, are_links(tree, links), has_no_extras(tree, after)
  require tree.holds(root, mode), not tree.leads_to(mode, target)
  require has_due_states(tree, links, root, target, before)
  require agree_outside(before, after, Scope { first: tree.nodes[mode].first, end: mode })
  require every inner in tree.nodes[mode].first..=mode {
    has_recalled(tree, links, after, mode, is_recalled(tree, links, root, mode), inner)
  }

  claim has_due_states(tree, links, root, target, after)

  prove every inner in tree.nodes[mode].first..mode {
    if is_in(after, inner) { is_due(tree, links, root, target, inner) }
  } by {
    resumed_is_due(tree, links, after, root, target, mode, inner)
  }
}

// Whether the notes say what's recalled, for each state in a mode that's around the next waypoint.
pub spec fn has_notes(
  tree: Tree,
  links: [u32],
  root: Position,
  notes: [Bool],
  next: Position,
) -> Bool {
  opaque

  require root < tree.nodes.size < links.size, notes.size == tree.nodes.size

  every outer in next + 1..=root {
    if tree.holds(outer, next) and tree.is_in_mode(root, outer) {
      notes[outer] == is_recalled(tree, links, root, outer)
    }
  }
}

pub spec fn note_for(tree: Tree, links: [u32], notes: [Bool], state: Position) -> Bool {
  require state < tree.top(), notes.size == tree.nodes.size < links.size

  spec parent = tree.parent(state)
  (tree.nodes[parent].remembers is :everything or notes[parent]) and is_linked(tree, links, state)
}

// A waypoint's note is right if its parent's is, and the next waypoint's parent is this state or
// around it.
pub proof fn noting_advances(
  tree: Tree,
  links: [u32],
  root: Position,
  waypoint: Waypoint,
  before: [Bool],
  after: [Bool],
  next: Position,
) {
  spec state = waypoint.state

  require root < tree.nodes.size < links.size, before.size == tree.nodes.size
  require tree.holds(root, state), tree.can_come_next(state, waypoint.role.resumes, next)
  require waypoint.role.is_in_mode == tree.is_in_mode(root, state),
    has_notes(tree, links, root, before, state)
  require after
    == if waypoint.role.is_in_mode {
      before.with_item_at(state, note_for(tree, links, before, state))
    } else {
      before
    }

  claim is_recalled(tree, links, root, state) == (waypoint.role.is_in_mode and after[state])
  claim has_notes(tree, links, root, after, next)

  prove is_recalled(tree, links, root, state) == (waypoint.role.is_in_mode and after[state]) by {
    if waypoint.role.is_in_mode {
      by_parent(tree, links, root, state)
      tree.holders_of_parent(state)
      prove tree.nodes[tree.parent(state)].remembers is :everything
        or tree.is_in_mode(root, tree.parent(state))
    }
  }

  tree.skips_outward(state)
  if not waypoint.role.resumes { tree.follows_inside(root, state, next) }
}
