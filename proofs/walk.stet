// Why following links, as `Game.resume` does, enters just what a mode remembers.
part of recall

// A walk through the contents of `mode`, by a move whose outermost state is `root`.
pub spec data Walk { root: Position, mode: Position, is_recalled: Bool }

// Whether the walk has just entered `state`, and has put each state before that in the right child.
pub spec fn Walk.has_come_to(
  self,
  tree: Tree,
  links: [u32],
  before: [u64],
  after: [u64],
  recalling: Int,
  state: Position,
) -> Bool {
  opaque

  require @mode <= @root < tree.nodes.size < links.size

  tree.holds(@mode, state)
    and is_entering(tree, before, @root, state)
    and has_entered(before, after, state)
    and @knows_modes(tree, recalling, state)
    and every other in tree.nodes[@mode].first..=@mode {
      other == state or has_recalled(tree, links, after, @mode, @is_recalled, other)
    }
}

// Whether `recalling` is the outermost state so far that remembers everything, or -1 if none does.
spec fn Walk.knows_modes(self, tree: Tree, recalling: Int, state: Position) -> Bool {
  require state <= @mode < tree.nodes.size

  (every outer in state + 1..=@mode {
    if tree.passes_memory(outer, state) { outer <= recalling }
  })
    and if @is_recalled {
      recalling == @mode
    } else {
      recalling == -1
        or (0 <= recalling <= @mode
          and tree.nodes[recalling].remembers is :everything
          and tree.nodes[recalling].first <= tree.nodes[state].first)
    }
}

// Whether `next` is to the right of `state`, or is on the way down through its first children.
pub spec fn is_further_on(tree: Tree, state: Position, next: Position) -> Bool {
  require state < tree.nodes.size, next < tree.nodes.size

  spec (was, now) = (tree.nodes[state].first, tree.nodes[next].first)
  now <= next and (was < now or (was == now and next < state))
}

// Nothing inside a state that has just been entered is active yet.
pub proof fn Walk.begins(self, tree: Tree, links: [u32], before: [u64], after: [u64]) {
  require @mode <= @root < tree.nodes.size < links.size
  require is_entering(tree, before, @root, @mode), has_entered(before, after, @mode)

  claim @has_come_to(tree, links, before, after, if @is_recalled { @mode } else { -1 }, @mode)

  prove every inner in tree.nodes[@mode].first..@mode { not is_in(before, inner) } by {
    sense.ancestor_is_active(tree, before, @mode, inner)
  }
}

// A state's link leads out of the mode, or else to the next state to enter inside it.
pub proof fn Walk.advances(
  self,
  tree: Tree,
  links: [u32],
  before: [u64],
  after: [u64],
  was_recalling: Int,
  state: Position,
) {
  require @mode <= @root < tree.nodes.size, are_links(tree, links)
  require tree.holds(@mode, state), @has_come_to(tree, links, before, after, was_recalling, state)

  spec node = tree.nodes[state]
  spec recalling = if node.remembers is :everything {
    max(was_recalling, state)
  } else {
    was_recalling
  }

  spec next = if state <= recalling or node.remembers is :child { links[state] } else { node.next }
  claim is_entering(tree, after, @root, next)

  // Once it leads out, every state of the mode is in the right child.
  claim if next > @mode {
    next == tree.nodes[@mode].after and every inner in tree.nodes[@mode].first..=@mode {
      has_recalled(tree, links, after, @mode, @is_recalled, inner)
    }
  }

  // Until then, the walk goes on by entering the state that it leads to.
  claim if next <= @mode {
    tree.nodes[@mode].first <= next < @mode
      and sense.is_vacant(tree, after, next)
      and every later: List<u64> {
        if has_entered(after, later, next) {
          @has_come_to(tree, links, after, later, recalling, next)
        }
      }
  }

  claim if next <= @mode { is_further_on(tree, state, next) }
  claim if next <= @mode and (node.kind is :exclusive or node.remembers is not :child) {
    is_brought_back(tree, @mode, @is_recalled, next)
      == (next < recalling or (node.remembers is :child and next < state))
  }

  unfold @has_come_to(tree, links, before, after, was_recalling, state)
  prove (state <= recalling)
      == (@is_recalled or any outer in state..=@mode { tree.passes_memory(outer, state) }) by {
    prove @is_recalled or state > recalling or tree.passes_memory(recalling, state)
    prove tree.passes_memory(state, state) == (node.remembers is :everything)
  }

  sense.entering_advances(tree, before, after, @root, state, next)
  tree.follows_inside(@mode, state, next)
  if next <= @mode {
    sense.entering_stands(tree, after, @root, next)
    prove (next < recalling) == (@is_recalled or tree.is_in_mode(@mode, next)) by {
      prove @is_recalled or next >= recalling or tree.passes_memory(recalling, next)
    }

    tree.goes_down_or_across(state, next)
    prove @knows_modes(tree, recalling, next)
  }
}
