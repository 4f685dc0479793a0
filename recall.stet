// What it means for a move to enter the right states, given what the player remembers. `root` is
// the outermost state that it enters, and `links` has the child that each state was last left in.
// None of this is compiled.
part proofs/recall, proofs/walk

import ./bits { is_in }
import ./routes { Waypoint }
import ./runner { are_links }
import ./sense { agree_outside, has_entered, has_no_extras, is_entering }
import ./tree { Position, Scope, Tree }

// Whether each active state inside the root is the one that's due there.
pub spec fn has_due_states(
  tree: Tree,
  links: [u32],
  root: Position,
  target: Position,
  active: [u64],
) -> Bool {
  opaque

  require root < tree.nodes.size < links.size

  every state in tree.nodes[root].first..root {
    if is_in(active, state) { is_due(tree, links, root, target, state) }
  }
}

// The move chooses only the way down to its target. Any other state goes back to the child that it
// was left in if it remembers or is recalled, and otherwise starts in its first.
pub spec fn is_due(tree: Tree, links: [u32], root: Position, target: Position, state: Int) -> Bool {
  require 0 <= state < root < tree.nodes.size < links.size

  spec parent = tree.parent(state)
  tree.is_region(state)
    or if tree.leads_to(parent, target) {
      tree.holds(state, target)
    } else if tree.nodes[parent].remembers is not :nothing
        or is_recalled(tree, links, root, parent) {
          state == links[parent]
        } else {
          state == tree.nodes[parent].next
        }
}

// Whether the move enters a mode that remembers everything, and a plain return to that mode would
// have entered this state inside it.
pub spec fn is_recalled(tree: Tree, links: [u32], root: Position, state: Int) -> Bool {
  opaque

  require state >= 0, root < tree.nodes.size < links.size

  any mode in state + 1..=root {
    tree.passes_memory(mode, state) and is_on_return(tree, links, mode, state)
  }
}

// Whether a mode's links lead all the way down to a state inside it.
spec fn is_on_return(tree: Tree, links: [u32], mode: Int, state: Int) -> Bool {
  require 0 <= state <= mode < tree.nodes.size < links.size

  every level in state..mode {
    if tree.holds(level, state) { is_linked(tree, links, level) }
  }
}

pub spec fn is_linked(tree: Tree, links: [u32], state: Int) -> Bool {
  require 0 <= state < tree.nodes.size < links.size

  tree.is_region(state) or links[tree.parent(state)] == state
}

// Whether a state in a resumed mode is in the right child, if it's active and has any.
pub spec fn has_recalled(
  tree: Tree,
  links: [u32],
  active: [u64],
  mode: Position,
  is_mode_recalled: Bool,
  state: Int,
) -> Bool {
  require 0 <= state <= mode < tree.nodes.size < links.size

  spec node = tree.nodes[state]
  spec recalls = is_mode_recalled
    or node.remembers is :child
    or any outer in state..=mode { tree.passes_memory(outer, state) }
  node.first == state
    or not is_in(active, state)
    or is_in(active, if recalls { links[state] } else { node.next })
}

// Whether memory brings back a state that's entered inside a resumed mode. It does if a mode that
// remembers everything is around it, or if it's the child that its parent remembers.
pub spec fn is_brought_back(
  tree: Tree,
  mode: Position,
  is_mode_recalled: Bool,
  state: Int,
) -> Bool {
  require 0 <= state < mode < tree.nodes.size

  is_mode_recalled
    or tree.is_in_mode(mode, state)
    or (not tree.is_region(state) and tree.nodes[tree.parent(state)].remembers is :child)
}
