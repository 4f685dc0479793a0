// Handles a hit or the start, and the queue of events that it raises.
part of game

// Goes back to the beginning, and then handles each event that the entry actions raise.
pub inline fn Game.start(edit self, chart: Chart, edit choice: Choice, max_raised: Size) {
  proved require @has_room(chart), choice.has_room(chart)

  claim never panics
  claim terminates
  claim @fits(chart) and choice.has_room(chart)
  claim if succeeds { makes_sense(chart.tree, @active) }

  // It takes no time, only a change of time can leave a timer due, and no state can time out on it.
  claim @runner.alarms.elapsed == old @runner.alarms.elapsed
  claim if succeeds { chart.changes_timers or @runner.alarms.is_settled() }
  claim @firing_in is none

  // It begins once, with no event or command left over from an earlier call.
  claim Game.begin.calls.size == 1
  claim before Game.begin(game, _) { game.runner.has_no_output() }

  // Each raised event is handled once, in the order of the queue, with none left.
  claim before Game.handle(game, _, _, event) {
    event == game.runner.raised.get(Game.handle.calls.size)
  }

  claim if succeeds { Game.handle.calls.size == @runner.raised.size }

  @runner.clear_output()
  @begin(chart)
  var unlimited: Allowance = none
  @handle_raised(chart, edit choice, max_raised, edit unlimited)
}

// Handles a switch's event, and then each raised event in turn.
pub inline fn Game.hit(edit self, chart: Chart, edit choice: Choice, hit: Event, max_raised: Size) {
  proved require @has_room(chart), choice.has_room(chart), makes_sense(chart.tree, @active)

  claim never panics
  claim terminates
  claim @fits(chart) and choice.has_room(chart)
  claim if succeeds { makes_sense(chart.tree, @active) }

  // It takes no time, only a change of time can leave a timer due, and no state can time out on it.
  claim @runner.alarms.elapsed == old @runner.alarms.elapsed
  claim if succeeds and old @runner.alarms.is_settled() {
    chart.changes_timers or @runner.alarms.is_settled()
  }

  claim if old @firing_in is none { @firing_in is none }

  // The hit goes first, with no event or command left over from an earlier call. Then each raised
  // event is handled once, in the order of the queue, with none left.
  claim before Game.handle(game, _, _, event) {
    if Game.handle.calls.size == 0 {
      event == hit and game.runner.has_no_output()
    } else {
      event == game.runner.raised.get(Game.handle.calls.size - 1)
    }
  }

  claim if succeeds { Game.handle.calls.size == 1 + @runner.raised.size }
  claim Game.begin never called

  @runner.clear_output()
  @handle(chart, edit choice, hit)
  var unlimited: Allowance = none
  @handle_raised(chart, edit choice, max_raised, edit unlimited)
}

inline fn Game.handle_raised(
  edit self,
  chart: Chart,
  edit choice: Choice,
  max_raised: Size,
  edit allowance: Allowance,
) {
  proved require @fits(chart), choice.has_room(chart), makes_sense(chart.tree, @active)

  claim never panics
  claim terminates
  claim @fits(chart) and @follows(chart, old self) and choice.has_room(chart)
  claim if succeeds { makes_sense(chart.tree, @active) }

  // Each is handled once, in the order of the queue, with none left.
  claim before Game.handle(game, _, _, event) {
    event == game.runner.raised.get(Game.handle.calls.size)
  }

  claim if succeeds { Game.handle.calls.size == @runner.raised.size }
  claim has_spent(old allowance, allowance, Game.handle.calls.size)

  var handled = 0
  while handled < @runner.raised.size {
    // Each event has finished, and left a state that makes sense, before the next is taken.
    invariant makes_sense(chart.tree, @active)
    invariant Game.handle.calls.size == handled and 0 <= handled <= @runner.raised.size
    invariant has_spent(old allowance, allowance, handled)
    decreases max_raised - handled

    limits.check_raised(@runner.raised.size, max_raised)
    limits.count_event(edit allowance)
    @handle(chart, edit choice, @runner.raised[handled])
    handled += 1
  }
}

// All of an event's transitions are chosen before any is taken, so each condition sees things as
// the event found them, and a state that it enters doesn't get it too.
simd fn Game.handle(edit self, chart: Chart, edit choice: Choice, event: Event) {
  // No event begins while another is halfway through a move.
  proved require @fits(chart), choice.has_room(chart), makes_sense(chart.tree, @active)

  claim never panics
  claim terminates
  claim @fits(chart) and @follows(chart, old self) and choice.has_room(chart)
  claim if succeeds { makes_sense(chart.tree, @active) }

  // No event that has listeners is ignored.
  claim if succeeds and Int(event) < chart.event_count {
    choice.has_offered(chart, event, old @active)
  }

  // What it chose is carried out.
  claim if succeeds and Int(event) < chart.event_count {
    Runner.run_each(_, _, choice.actions[..choice.action_count]) called
      and Runner.run_each.calls.size == 1
      and Game.make_moves.calls.size == Int(choice.move_count > 0)
  }

  if Int(event) >= chart.event_count { return }
  choice.make(chart, event, @active, edit @runner.registers)
  if choice.move_count > 0 { choice.settle_moves(chart, edit @active) }

  // Reactions go first, so that each runs before its state's exit action.
  @runner.run_each(chart, choice.actions[..choice.action_count])
  if choice.move_count > 0 { @make_moves(chart, choice) }
}
