// Enters the states of a move's entry path from the outside in, and starts their timers.
part of game

// Enters the states of a path, and then gives back the time of those that memory has brought back.
inline fn Game.enter(
  edit self,
  chart: Chart,
  path: Span,
  scope: ProofOnly<Scope>,
  target: ProofOnly<Position>,
) {
  spec waypoints = chart.routes.waypoints[path.start..path.end]
  spec root = waypoints[0].state
  proved require @fits(chart), chart.tree.is_scope(scope)
  proved require routes.has_entry_path(chart.tree, chart.routes.waypoints, path, scope, target)
  proved require waypoints.size > 0 and is_entering(chart.tree, @active, root, root)

  claim never panics
  claim terminates
  claim @fits(chart) and @follows(chart, old self) and @runner.has_same_memory(old @runner)
  claim if succeeds {
    makes_sense(chart.tree, @active) and agree_outside(old @active, @active, scope)
  }

  // It goes the way of its target, and everywhere else gives this player what they left.
  claim if succeeds {
    chart.tree.holds(root, target)
      and has_due_states(chart.tree, @runner.links, root, target, @active)
  }

  // A timer that it brings back has just the time remembered, whatever the entry actions did.
  claim if succeeds {
    every timer, row in chart.timers {
      if @brought_back.has(row.state) and @runner.times[timer] is :left(ms) {
        @runner.alarms.time_of(timer) == ms
      }
    }
  }

  // Each timer of a state that it enters is running, unless it was spent and lets go of no coil.
  claim if succeeds {
    every timer, row in chart.timers {
      if @is_owed(row, timer, old @active) { @runner.alarms.time_of(timer) is not none }
    }
  }

  spec (tree, links) = (chart.tree, @runner.links)
  proof recall.path_begins(tree, links, @active, @is_recalled, waypoints, scope, target)

  if chart.has_timers() { @brought_back.clear() }
  spec cleared = self

  for index, waypoint in chart.routes.waypoints[path.start..path.end] {
    invariant @follows_in_entry(chart, cleared) and agree_outside(old @active, @active, scope)
    invariant @has_come_to(chart, root, target, routes.state_at(tree, waypoints, index))

    spec next = routes.state_at(tree, waypoints, index + 1)
    @enter_waypoint(chart, waypoint, proof_only(root), target, proof_only(next))
  }

  if chart.has_timers() { @restore_timers(chart) }
}

// Enters one state of an entry path, and its contents if they're left to memory.
inline fn Game.enter_waypoint(
  edit self,
  chart: Chart,
  waypoint: Waypoint,
  root: ProofOnly<Position>,
  target: ProofOnly<Position>,
  next: ProofOnly<Position>,
) {
  spec tree = chart.tree
  proved require @fits(chart),
    root < tree.nodes.size,
    routes.is_waypoint(tree, root, target, waypoint)
  proved require waypoint.entry == chart.states[waypoint.state].entry
  proved require tree.can_come_next(waypoint.state, waypoint.role.resumes, next)
  proved require @has_come_to(chart, root, target, waypoint.state)

  claim never panics
  claim terminates
  claim @follows_in_entry(chart, old self)
  claim if succeeds { @has_come_to(chart, root, target, next) }
  claim if succeeds { agree_outside(old @active, @active, tree.whole(root)) }

  // The state comes back with its time just if a mode recalls it, and it's off the way to the
  // target.
  claim before Game.enter_state(_, _, state, _, comes_back) {
    state != waypoint.state
      or comes_back
        == (recall.is_recalled(tree, old @runner.links, root, state)
          and not tree.holds(state, target))
  }

  spec links = @runner.links
  proof recall.waypoint_begins(tree, links, @active, @is_recalled, root, waypoint, next)

  // Most waypoints are plain, and have nothing to do with memory.
  if waypoint.role is :plain {
    @enter_state(chart, waypoint.state, waypoint.entry, comes_back: false)
  } else {
    is_recalled = waypoint.role.is_in_mode and @note_recall(chart, waypoint.state)
    comes_back = is_recalled and waypoint.role.can_come_back
    @enter_state(chart, waypoint.state, waypoint.entry, comes_back)
    if waypoint.role.resumes {
      @resume(chart, waypoint.state, is_recalled, root, proof_only(old @active))
    }
  }

  proof recall.waypoint_ends(tree, links, old @active, @active, root, target, waypoint, next)
}

// A state that memory brings back goes on with this player's time, and any other starts afresh.
inline fn Game.enter_state(edit self, chart: Chart, state: u32, entry: u32, comes_back: Bool) {
  proved require @fits(chart), state < chart.states.size, entry == chart.states[state].entry

  // A state is only entered if it isn't active, its parent is, and no sibling has its place.
  proved require sense.is_vacant(chart.tree, @active, state)

  claim never panics
  claim terminates
  claim @follows_in_entry(chart, old self) and @is_recalled == old @is_recalled
  claim has_entered(old @active, @active, state)

  // Those of its timers that start afresh have their whole lengths.
  claim timers.has_started_on_entry(
    old @runner.alarms,
    @runner.alarms,
    chart,
    state,
    comes_back,
    @runner.times,
  )

  // They have just that time when its entry action begins.
  claim before Runner.run_state_action(runner, _, _) {
    timers.has_started(old @runner.alarms, runner.alarms, chart, state, comes_back, runner.times)
  }

  // Any remembered time is given back at the end of the move.
  claim if comes_back and chart.states[state].has_timers {
    @brought_back == old @brought_back + [state]
  } else {
    @brought_back == old @brought_back
  }

  // Its own entry action runs, once.
  claim before Runner.run_state_action(_, _, action) { action == chart.states[state].entry }
  claim Runner.run_state_action.calls.size == 1

  bits.add(edit @active, state)
  if chart.state_has_timers(state) {
    timers.start(edit @runner.alarms, chart, state, comes_back, @runner.times)
    if comes_back { @brought_back.push(state) }
  }

  @runner.run_state_action(chart, entry)
}
