// Gives a returning player back the states that they left, and the time that those had.
part of game

// Returns whether a plain return to a mode around a state would have entered it, and notes that for
// its children. Links can't say so alone, since a state that had already ended still has its own.
inline fn Game.note_recall(edit self, chart: Chart, state: u32) -> Bool {
  proved require @fits(chart), state < chart.tree.top()

  claim never panics
  claim @fits(chart)
  claim result == recall.note_for(chart.tree, @runner.links, old @is_recalled, state)
  claim @is_recalled == (old @is_recalled).with_item_at(state, result)

  parent = chart.parents[state]
  is_region = chart.states[state].link != parent
  @is_recalled[state] = (chart.states[parent].remembers is :everything or @is_recalled[parent])
    and (is_region or @runner.links[parent] == state)
  @is_recalled[state]
}

// Enters the contents of a state that has just been entered, by following links until they lead
// out. If it's recalled by a mode around it, that's as if it remembered everything itself.
inline fn Game.resume(
  edit self,
  chart: Chart,
  mode: u32,
  is_recalled: Bool,
  root: ProofOnly<Position>,
  before: ProofOnly<List<u64>>,
) {
  spec tree = chart.tree
  proved require @fits(chart), mode <= root < tree.nodes.size, is_entering(tree, before, root, mode)
  proved require has_entered(before, @active, mode)

  spec contents = tree.contents(mode)
  claim never panics
  claim terminates
  claim @follows_in_entry(chart, old self) and @is_recalled == old @is_recalled

  // Each state that remembers, or is inside one that remembers everything, goes back to the child
  // that this player left it in, as they all do if this one is recalled. Each other starts in its
  // first.
  claim if succeeds {
    every state in contents.first..=mode {
      has_recalled(tree, @runner.links, @active, mode, is_recalled, state)
    }
  }

  claim if succeeds {
    is_entering(tree, @active, root, tree.nodes[mode].after)
      and agree_outside(old @active, @active, contents)
  }

  // Just the states that memory chose, and the regions that it covers, come back with their time.
  claim before Game.enter_state(_, _, inner, _, comes_back) {
    inner < mode and comes_back == recall.is_brought_back(tree, mode, is_recalled, inner)
  }

  // This is the outermost state so far that remembers everything. What's entered later is inside it
  // exactly if its position is lower.
  var recalling = if is_recalled { Int(mode) } else { -1 }, state = mode
  spec var earlier = before
  spec walk = recall.Walk { root, mode, is_recalled }
  proof walk.begins(tree, @runner.links, before, @active)

  loop {
    invariant @follows_in_entry(chart, old self) and @is_recalled == old @is_recalled
    invariant tree.holds(mode, state) and agree_outside(old @active, @active, contents)
    invariant walk.has_come_to(tree, @runner.links, earlier, @active, recalling, state)
    decreases (tree.nodes.size - tree.nodes[state].first, state)

    (entered, remembers) = (state, chart.states[state].remembers)
    proof walk.advances(tree, @runner.links, earlier, @active, recalling, entered)
    spec earlier = @active

    if remembers is :everything { recalling = max(recalling, Int(entered)) }
    state = if entered <= recalling or remembers is :child {
      @runner.links[entered]
    } else {
      chart.links[entered]
    }

    if state > mode { return }

    // Each link leads to the right, or down to a first child, so the walk ends.
    prove recall.is_further_on(tree, entered, state)

    // A state with no children links onward to a later region, which isn't its remembered child.
    comes_back = state < recalling or (remembers is :child and state < entered)
    @enter_state(chart, state, chart.states[state].entry, comes_back)
  }
}

// Gives the states that a move has brought back their remembered time.
inline fn Game.restore_timers(edit self, chart: Chart) {
  proved require @fits(chart), are_among(@brought_back, chart, @active)

  claim never panics
  claim terminates
  claim @fits(chart)
  claim timers.has_restored(old @runner.alarms, @runner.alarms, chart, @brought_back, @runner.times)

  for state in @brought_back {
    timers.restore(edit @runner.alarms, chart, state, @runner.times)
  }
}
