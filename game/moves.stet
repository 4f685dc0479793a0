// Makes the moves that an event or a timer has chosen: the exits, the action and then the entries.
part of game

simd fn Game.make_moves(edit self, chart: Chart, choice: Choice) {
  proved require @fits(chart), makes_sense(chart.tree, @active)
  proved require choice.has_moves(chart, @active, 0, choice.move_count)

  claim never panics
  claim terminates
  claim @fits(chart) and @follows(chart, old self)
  claim if succeeds { makes_sense(chart.tree, @active) }

  // Each is made once, in order.
  claim before Game.make_move(_, _, move) {
    choice.moves.get(Game.make_move.calls.size) is some(index)
      and chart.routes.moves.get(index) == move
  }

  claim if succeeds { Game.make_move.calls.size == choice.move_count }

  for index in 0..choice.move_count {
    // A move changes only its own scope, so the later moves' sources are still active.
    invariant choice.has_moves(chart, @active, index, choice.move_count)

    // The two branches are alike on purpose. Each gets its own copy of the code for a move, and the
    // compiler drops every question about timers from the copy for rules that have none. Asking
    // them would slow a long move by a sixth.
    move = chart.routes.moves[choice.moves[index]]
    if chart.has_timers() { @make_move(chart, move) } else { @make_move(chart, move) }
  }
}

inline fn Game.make_move(edit self, chart: Chart, move: Move) {
  spec scope = move.scope
  proved require @fits(chart), routes.is_ready(chart.tree, @active, move.source)
  proved require chart.routes.has_route(chart.tree, move.source, move.target, scope, move.route)
  proved require move.action < chart.program.blocks.size
  proved require if move.route is :hop(flips) { checks.has_no_timers(chart, flips) }

  claim never panics
  claim terminates
  claim @fits(chart) and @follows(chart, old self)
  claim if succeeds {
    makes_sense(chart.tree, @active) and agree_outside(old @active, @active, scope)
  }

  // It takes its route, and runs its action.
  claim if succeeds {
    Runner.run(_, _, move.action) called and match move.route {
      :hop(flips) => @active == bits.flipped(old @active, flips)
      :paths(_, _) => Game.leave.calls.size == 1 and Game.enter.calls.size == 1
    }
  }

  // What it enters is due to the player whose turn it is after that action.
  claim if succeeds and move.route is :paths(_, path) {
    spec root = chart.routes.waypoints[path.start].state
    chart.tree.holds(root, move.target)
      and has_due_states(chart.tree, @runner.links, root, move.target, @active)
  }

  match move.route {
    :hop(flips) => {
      routes.hop(chart.tree, proof_only(move), flips, edit @active)
      proof timers.hop_keeps_timed_states(chart, old @active, flips)
      @runner.run(chart, move.action)
    }
    :paths(exit_path, entry_path) => {
      spec waypoints = chart.routes.waypoints[entry_path.start..entry_path.end]
      @leave(chart, chart.routes.exits[exit_path.start..exit_path.end], proof_only(move))
      proof sense.leaving_opens(
        chart.tree,
        old @active,
        @active,
        move.source,
        scope,
        waypoints[0].state,
      )

      @runner.run(chart, move.action)
      @enter(chart, entry_path, proof_only(scope), move.target)
    }
  }
}
