// Lets time pass, and fires the timers that fall due.
part of game

// Lets time pass, with no command left over from an earlier call.
pub inline fn Game.step(
  edit self,
  chart: Chart,
  edit choice: Choice,
  ms: u16,
  max_raised: Size,
  max_events: Size,
) {
  proved require @has_room(chart), choice.has_room(chart), makes_sense(chart.tree, @active)

  claim never panics
  claim terminates
  claim @fits(chart) and choice.has_room(chart)
  claim if succeeds { makes_sense(chart.tree, @active) }

  // Just that much time passes, and no timer is left due.
  claim if succeeds {
    @runner.alarms.elapsed.ms == old @runner.alarms.elapsed.ms + ms
  }

  claim if succeeds {
    every timer in 0..chart.timers.size { @runner.alarms.time_of(timer) != 0 }
  }

  claim if succeeds { @runner.alarms.is_settled() }
  claim if succeeds and old @firing_in is none { @firing_in is none }

  // A timer fires only when its time is up, and each whose time is up does.
  claim before Game.fire(_, _, timer) {
    last Alarms.wait returned some(Due { timer: due, .. }) and due == timer
  }

  claim if succeeds { Game.fire.calls.size == Alarms.wait.calls.size - 1 }

  // Each firing starts with an empty queue.
  claim before Game.fire(game, _, _) { game.runner.raised.is_empty() }

  // It handles no more events than its limit.
  claim Game.fire.calls.size + Game.handle.calls.size <= max_events

  @runner.clear_output()
  @fire_within(chart, edit choice, ms, max_raised, max_events)
}

// Fires the timers that a hit or the start has left with no time. It's a call of its own, so that
// other rules' hits don't carry its code.
pub fn Game.fire_due(edit self, chart: Chart, edit choice: Choice, max_raised: Size) {
  proved require @fits(chart), choice.has_room(chart), makes_sense(chart.tree, @active)

  claim never panics
  claim terminates
  claim @fits(chart) and choice.has_room(chart)
  claim if succeeds { makes_sense(chart.tree, @active) }
  claim if succeeds {
    @runner.alarms.elapsed == old @runner.alarms.elapsed and @runner.alarms.is_settled()
  }

  claim if succeeds and old @firing_in is none { @firing_in is none }

  @fire_within(chart, edit choice, 0, max_raised, max_events: none)
}

// Lets time pass, and fires each timer that falls due. Its events finish before the next one fires.
inline fn Game.fire_within(
  edit self,
  chart: Chart,
  edit choice: Choice,
  ms: u16,
  max_raised: Size,
  max_events: Allowance,
) {
  proved require @fits(chart), choice.has_room(chart), makes_sense(chart.tree, @active)

  claim never panics
  claim terminates
  claim @fits(chart) and choice.has_room(chart)
  claim if succeeds { makes_sense(chart.tree, @active) }

  // Just that much time passes, and no timer is left due.
  claim if succeeds {
    @runner.alarms.elapsed.ms == old @runner.alarms.elapsed.ms + ms
  }

  claim if succeeds { @runner.alarms.is_settled() }
  claim if succeeds and old @firing_in is none { @firing_in is none }

  // A timer fires only when its time is up, and each whose time is up does.
  claim before Game.fire(_, _, timer) {
    last Alarms.wait returned some(Due { timer: due, .. }) and due == timer
  }

  claim if succeeds { Game.fire.calls.size == Alarms.wait.calls.size - 1 }

  // Each firing starts with an empty queue.
  claim before Game.fire(game, _, _) { game.runner.raised.is_empty() }

  // Each timer's turn and each raised event counts toward the limit.
  claim if max_events is some(most) { Game.fire.calls.size + Game.handle.calls.size <= most }

  var remaining = ms, fired = 0, allowance = max_events
  loop {
    invariant @fits(chart) and choice.has_room(chart) and makes_sense(chart.tree, @active)

    // No time is lost or counted twice.
    invariant @runner.alarms.elapsed.ms + remaining == old @runner.alarms.elapsed.ms + ms
    invariant Game.fire.calls.size == Alarms.wait.calls.size
    invariant has_spent(max_events, allowance, Game.fire.calls.size + Game.handle.calls.size)
    invariant 0 <= fired and (chart.changes_timers or fired <= @runner.alarms.turn)

    // Each firing takes some time, or is one of the few that a millisecond can have.
    decreases (remaining, chart.timers.size + max_raised - fired)

    due = @runner.alarms.wait(remaining) else return
    remaining -= due.waited

    // The count starts again whenever time passes, so it doesn't depend on how the time is sliced.
    if due.waited > 0 { fired = 0 }
    limits.check_firings(chart, fired, max_raised)
    fired += 1
    limits.count_event(edit allowance)
    @runner.clear_queue()
    @fire(chart, due.timer)
    @handle_raised(chart, edit choice, max_raised, edit allowance)
    @firing_in = none
  }
}

// Takes the transition of a timer whose time is up, if its condition holds. This sets `firing_in`,
// and the caller clears that once the raised events have been handled.
simd fn Game.fire(edit self, chart: Chart, timer: u32) {
  proved require @fits(chart), makes_sense(chart.tree, @active), timer < chart.timers.size

  // A timer fires only while its state is active.
  spec state = chart.timers[timer].state
  proved require is_in(@active, state)

  claim never panics
  claim terminates
  claim @fits(chart) and @follows(chart, Game { ..old self, firing_in: state })
  claim if succeeds { makes_sense(chart.tree, @active) }

  // Only its own state can time out on it, by its move or on the events that it raises.
  claim before Game.make_move(game, _, _) { game.firing_in == state }
  claim if Game.make_move.calls.size == 0 { @firing_in == state }

  row = chart.timers[timer]
  @firing_in = row.state
  if row.repeats { @runner.alarms.start(timer, chart.lengths[timer]) }
  (outcome, target) = try_alternatives(
    chart,
    proof_only(row.state),
    proof_only(true),
    row.alternative,
    edit @runner.registers,
  )

  match outcome % conditions.defers {
    conditions.reacts => @runner.run(chart, target)
    conditions.moves => @make_move(chart, chart.routes.moves[target])
    else => {}
  }
}
