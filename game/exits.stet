// Leaves the states of a move's scope from the inside out, and records them for the current player.
part of game

inline fn Game.leave(edit self, chart: Chart, path: [Mask], move: ProofOnly<Move>) {
  spec scope = move.scope
  proved require @fits(chart), routes.is_ready(chart.tree, @active, move.source)
  proved require chart.tree.is_scope(scope),
    routes.is_exit_path(chart.tree, path, move.source, scope)

  claim never panics
  claim terminates
  claim @fits(chart) and @follows(chart, old self)

  // It leaves all of the scope, and nothing else.
  claim if succeeds { has_left(old @active, @active, scope.first, scope.end) }

  // This player now remembers each child that was left, and nobody else's memory has changed.
  claim if succeeds { @has_recorded(chart.tree, old self) }

  prove every state in scope.first..scope.end {
    if is_in(@active, state) { bits.covers(path, state) }
  }

  for index, mask in path {
    invariant has_left(
      old @active,
      @active,
      scope.first,
      if index == 0 { 0 } else { min(scope.end, 64 * path[index - 1].word + 64) },
    )

    @leave_word(chart, mask, proof_only(scope))
  }
}

inline fn Game.leave_word(edit self, chart: Chart, mask: Mask, scope: ProofOnly<Scope>) {
  spec base = 64 * Int(mask.word)
  proved require @fits(chart), chart.tree.is_scope(scope), base < scope.end
  proved require has_lone_children(chart.tree, @active)
  proved require every state in scope.first..min(scope.end, base) { not is_in(@active, state) }
  proved require every state in base..base + 64 {
    if is_in(@active, state) { mask.has(state) == scope.has(state) }
  }

  claim never panics
  claim terminates
  claim @fits(chart) and @follows(chart, old self)
  claim if succeeds { @has_recorded(chart.tree, old self) }
  claim if succeeds {
    has_left(old @active, @active, scope.first, min(scope.end, base + 64))
  }

  var leaving = @active[mask.word] & mask.bits

  while leaving != 0 {
    invariant @fits(chart) and @follows(chart, old self) and @has_recorded(chart.tree, old self)
    invariant every offset in 0..64 {
      bits.is_set(leaving, offset) == (is_in(@active, base + offset) and scope.has(base + offset))
    }

    invariant every state: Position {
      is_in(@active, state) == is_in(old @active, state)
        or (scope.has(state) and base <= state < base + 64 and not is_in(@active, state))
    }

    decreases leaving

    state = Int(mask.word) * 64 + bits.pop_lowest(edit leaving)
    proof chart.tree.scope_has(scope, state)
    prove every inner in max(base, scope.first)..state { not is_in(@active, base + (inner - base)) }

    // No sibling's record is overwritten. Without this, the proof needs a long search.
    prove every other in 0..chart.tree.top() {
      if is_in(old @active, other) and other != state and not chart.tree.is_region(other) {
        chart.tree.parent(other) != chart.tree.parent(state)
      }
    }

    @leave_state(chart, state)
  }
}

inline fn Game.leave_state(edit self, chart: Chart, state: Position) {
  proved require @fits(chart), state < chart.states.size

  // A state is only left if it's active, and once everything inside it has been left.
  proved require is_in(@active, state)
  proved require every inner in chart.tree.nodes[state].first..state { not is_in(@active, inner) }

  claim never panics
  claim terminates
  claim @fits(chart) and @follows(chart, old self)
  claim @runner.has_same_turn(old @runner)
  claim if succeeds {
    every outer in 0..chart.states.size {
      spec is_chooser = outer == chart.tree.parent(state) and not chart.tree.is_region(state)
      @runner.links[outer] == if is_chooser { state } else { (old @runner.links)[outer] }
    }
  }

  claim if succeeds {
    every other: Position {
      is_in(@active, other) == (other != state and is_in(old @active, other))
    }
  }

  // Its timers stop, and the time that they had left is recorded for this player. Its exit action
  // may have changed that time. If it has timed out, they'll start afresh instead.
  claim if succeeds {
    timers.has_stopped_on_exit(
      old @runner.alarms,
      @runner.alarms,
      chart,
      state,
      old @firing_in == state,
      old @runner.times,
      @runner.times,
    )
  }

  // A later stay can't time out on the same firing, and leaving another state makes no difference.
  claim if succeeds and chart.states[state].has_timers {
    @firing_in == if old @firing_in == state { none } else { old @firing_in }
  }

  // Its own exit action runs, once, while its timers are still running.
  claim before timers.stop(_, _, _, _) { Runner.run_state_action returned _ }
  claim before Runner.run_state_action(_, _, action) { action == chart.states[state].exit }
  claim Runner.run_state_action.calls.size == 1

  row = chart.states[state]
  @runner.run_state_action(chart, row.exit)
  if chart.state_has_timers(state) {
    timers.stop(edit @runner.alarms, chart, state, edit @runner.times)
    if @firing_in == state {
      proof timers.are_in_range(chart, state)
      @runner.forget_times(chart.timers_of(state))
      @firing_in = none
    }
  }

  @runner.links[row.link] = u32(state)
  bits.remove(edit @active, state)
}
