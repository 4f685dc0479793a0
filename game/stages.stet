// What the claims say of a game partway through an event, compared with an earlier stage of it.
// None of this is compiled.
part of game

// Whether this is a later stage of the same event, in which no time passes.
spec fn Game.follows(self, chart: Chart, earlier: Game) -> Bool {
  @runner.has_queue_of(earlier.runner)
    and timers.is_same_moment(earlier.runner.alarms, @runner.alarms, chart)
    and (@firing_in == earlier.firing_in or @firing_in is none)
}

// Whether the only change of memory is that the current player's links lead to the states that
// have been left since `earlier`.
spec fn Game.has_recorded(self, tree: Tree, earlier: Game) -> Bool {
  @runner.has_same_turn(earlier.runner)
    and @runner.links.size == earlier.runner.links.size == tree.nodes.size + 1
    and (every state in 0..tree.top() {
      if is_in(earlier.active, state) and not is_in(@active, state) and not tree.is_region(state) {
        @runner.links[tree.parent(state)] == state
      }
    })
    and every outer in 0..tree.nodes.size {
      spec child = @runner.links[outer]
      child == earlier.runner.links[outer]
        or (child < outer
          and tree.parent(child) == outer
          and is_in(earlier.active, child)
          and not is_in(@active, child))
    }
}

// Whether this is a later stage of the same entry, in which nobody's memory changes.
spec fn Game.follows_in_entry(self, chart: Chart, earlier: Game) -> Bool {
  @fits(chart)
    and @follows(chart, earlier)
    and @runner.has_same_memory(earlier.runner)
    and @keeps_timers_of(chart, earlier)
}

// Whether a move has entered just the states that are due on its way from `root` to `next`.
spec fn Game.has_come_to(
  self,
  chart: Chart,
  root: Position,
  target: Position,
  next: Position,
) -> Bool {
  require @fits(chart), root < chart.tree.nodes.size

  is_entering(chart.tree, @active, root, next)
    and has_due_states(chart.tree, @runner.links, root, target, @active)
    and has_notes(chart.tree, @runner.links, root, @is_recalled, next)
}

// Whether no timer has stopped, and each that a state entered since then is owed is either running
// or waiting for the end of the move.
spec fn Game.keeps_timers_of(self, chart: Chart, earlier: Game) -> Bool {
  earlier.brought_back.is_prefix_of(@brought_back)
    and (not are_among(earlier.brought_back, chart, earlier.active)
      or are_among(@brought_back, chart, @active))
    and every timer, row in chart.timers {
      if earlier.runner.alarms.time_of(timer) is not none {
        @runner.alarms.time_of(timer) is not none
      } else if @is_owed(row, timer, earlier.active) {
        @runner.alarms.time_of(timer) is not none
          or (@brought_back.has(row.state) and @runner.times.get(timer) is some(:left(_)))
      }
    }
}

// Whether a timer's state has just been entered, and the timer isn't one that may stay spent.
spec fn Game.is_owed(self, row: TimerRow, timer: Int, before: [u64]) -> Bool {
  is_in(@active, row.state)
    and not is_in(before, row.state)
    and (row.lets_go or @runner.times.get(timer) is not some(:spent))
}

spec fn are_among(states: [u32], chart: Chart, active: [u64]) -> Bool {
  every state in states { state < chart.states.size and is_in(active, state) }
}
