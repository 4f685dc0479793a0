// Why a move can work out what's recalled one level at a time.
part of recall

// A state is recalled just if its parent passes a memory on, and is linked to it.
proof fn by_parent(tree: Tree, links: [u32], root: Position, state: Position) {
  require root < tree.nodes.size < links.size, tree.nodes[root].first <= state < root

  spec parent = tree.parent(state)
  claim parent <= root
  claim is_recalled(tree, links, root, state)
    == (is_linked(tree, links, state)
      and (tree.nodes[parent].remembers is :everything or is_recalled(tree, links, root, parent)))

  tree.holders_of_parent(state)
  unfold is_recalled(tree, links, root, parent)
}

// Inside a resumed state, all that a mode's memory holds is recalled.
proof fn resumed_is_due(
  tree: Tree,
  links: [u32],
  active: [u64],
  root: Position,
  target: Position,
  mode: Position,
  state: Position,
) {
  require root < tree.nodes.size, are_links(tree, links), has_no_extras(tree, active)
  require tree.holds(root, mode), tree.holds(mode, state), not tree.leads_to(mode, target)
  require is_in(active, state)
  require every inner in tree.nodes[mode].first..=mode {
    has_recalled(tree, links, active, mode, is_recalled(tree, links, root, mode), inner)
  }

  decreases mode - state

  claim state == mode or is_due(tree, links, root, target, state)
  claim (tree.nodes[state].remembers is :everything or is_recalled(tree, links, root, state))
    == (is_recalled(tree, links, root, mode)
      or any outer in state..=mode { tree.passes_memory(outer, state) })

  prove tree.passes_memory(state, state) == (tree.nodes[state].remembers is :everything)

  if state < mode {
    spec parent = tree.parent(state)
    tree.nests(root, mode)
    tree.nests(mode, state)
    tree.nests(mode, parent)
    tree.holders_of_parent(state)
    resumed_is_due(tree, links, active, root, target, mode, parent)
    by_parent(tree, links, root, state)
    prove has_recalled(tree, links, active, mode, is_recalled(tree, links, root, mode), parent)
    prove tree.can_follow(parent, links[parent])
    prove every outer in state + 1..=mode {
      tree.passes_memory(outer, state) == (outer >= parent and tree.passes_memory(outer, parent))
    }
  }
}

// Before a move follows its entry path, nothing inside the path's first state is active.
pub proof fn path_begins(
  tree: Tree,
  links: [u32],
  active: [u64],
  notes: [Bool],
  path: [Waypoint],
  scope: Scope,
  target: Position,
) {
  spec root = path[0].state

  require path.size > 0, tree.nodes.size < links.size, notes.size == tree.nodes.size
  require routes.is_entry_path(tree, path, scope), routes.heads_for(tree, path, target)
  require tree.is_scope(scope), is_entering(tree, active, root, root)

  claim tree.is_root(root, scope) and scope.first <= tree.nodes[root].first
  claim has_due_states(tree, links, root, target, active)
    and has_notes(tree, links, root, notes, root)

  tree.scope_has(scope, root)
  prove every inner in tree.nodes[root].first..root { not is_in(active, inner) } by {
    sense.ancestor_is_active(tree, active, root, inner)
  }
}

// Entering a waypoint, and resuming it if memory has a say, enters just what's due before the next.
pub proof fn waypoint_ends(
  tree: Tree,
  links: [u32],
  before: [u64],
  after: [u64],
  root: Position,
  target: Position,
  waypoint: Waypoint,
  next: Position,
) {
  spec state = waypoint.state

  require root < tree.nodes.size, are_links(tree, links)
  require routes.is_waypoint(tree, root, target, waypoint)
  require tree.can_come_next(state, waypoint.role.resumes, next)
  require is_entering(tree, before, root, state), has_due_states(tree, links, root, target, before)
  require if waypoint.role.resumes {
    is_entering(tree, after, root, next)
      and agree_outside(before, after, tree.whole(state))
      and every inner in tree.nodes[state].first..=state {
        has_recalled(tree, links, after, state, is_recalled(tree, links, root, state), inner)
      }
  } else {
    has_entered(before, after, state)
  }

  claim is_entering(tree, after, root, next) and has_due_states(tree, links, root, target, after)

  if waypoint.role.resumes {
    prove every inner in tree.nodes[state].first..state {
      if is_in(after, inner) { is_due(tree, links, root, target, inner) }
    } by {
      resumed_is_due(tree, links, after, root, target, state, inner)
    }
  } else {
    // Only a state inside a mode is recalled, so a fixed state is due whatever the links are.
    sense.entering_advances(tree, before, after, root, state, next)
  }
}

// Whether the notes say what's recalled, for each state in a mode that's around the next waypoint.
pub spec fn has_notes(
  tree: Tree,
  links: [u32],
  root: Position,
  notes: [Bool],
  next: Position,
) -> Bool {
  opaque

  require root < tree.nodes.size < links.size, notes.size == tree.nodes.size

  every outer in next + 1..=root {
    if tree.holds(outer, next) and tree.is_in_mode(root, outer) {
      notes[outer] == is_recalled(tree, links, root, outer)
    }
  }
}

pub spec fn note_for(tree: Tree, links: [u32], notes: [Bool], state: Position) -> Bool {
  require state < tree.top(), notes.size == tree.nodes.size < links.size

  spec parent = tree.parent(state)
  (tree.nodes[parent].remembers is :everything or notes[parent]) and is_linked(tree, links, state)
}

// A waypoint's note is right if its parent's is, and the next waypoint's parent is this state or
// around it.
pub proof fn waypoint_begins(
  tree: Tree,
  links: [u32],
  active: [u64],
  notes: [Bool],
  root: Position,
  waypoint: Waypoint,
  next: Position,
) {
  spec state = waypoint.state

  require root < tree.nodes.size < links.size, notes.size == tree.nodes.size
  require tree.holds(root, state), tree.can_come_next(state, waypoint.role.resumes, next)
  require waypoint.role.is_in_mode == tree.is_in_mode(root, state)
  require is_entering(tree, active, root, state), has_notes(tree, links, root, notes, state)

  spec after = if waypoint.role.is_in_mode {
    notes.with_item_at(state, note_for(tree, links, notes, state))
  } else {
    notes
  }

  claim sense.is_vacant(tree, active, state) and tree.nodes[root].first <= tree.nodes[state].first
  claim is_recalled(tree, links, root, state) == (waypoint.role.is_in_mode and after[state])
  claim has_notes(tree, links, root, after, next)

  sense.entering_stands(tree, active, root, state)
  tree.nests(root, state)
  prove is_recalled(tree, links, root, state) == (waypoint.role.is_in_mode and after[state]) by {
    if waypoint.role.is_in_mode {
      by_parent(tree, links, root, state)
      tree.holders_of_parent(state)
      prove tree.nodes[tree.parent(state)].remembers is :everything
        or tree.is_in_mode(root, tree.parent(state))
    }
  }

  tree.skips_outward(state)
  if not waypoint.role.resumes { tree.follows_inside(root, state, next) }
}
