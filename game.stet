// Handles events and timers, by leaving and entering states.
import ./alarms { Alarms, Due }
import ./bits { Mask, is_in }
import ./bytecode { Span }
import ./chart { Chart, TimerRow, window_size }
import ./checks
import ./choice { Choice, can_offer, try_alternatives }
import ./commands { Event }
import ./conditions
import ./faults { Stop }
import ./recall { has_due_states, has_notes, has_recalled }
import ./routes { Move, Step }
import ./runner { Runner }
import ./sense { agree_outside, has_entered, is_entering, makes_sense }
import ./timers
import ./tree { Position, Scope, Tree }

// All that a machine keeps from one event to the next. It's apart from the chart, so that one can
// be edited while the other is read.
pub data Game {
  // One bit for each position.
  active: List<u64>,
  runner: Runner,

  // For each position that an entry path goes through inside a mode that remembers everything,
  // whether a plain return would have entered it too. A move reads only what it has just written.
  is_recalled: List<Bool>,

  // The states with timers that the latest move has brought back. Their remembered time only starts
  // to run once all the move's entry actions have, so none of those can change it.
  brought_back: List<u32> = [],

  // The state whose timer is firing, until it's left or the firing and its events have finished.
  // If it's left in that time, it has timed out, and will start afresh.
  firing_in: u32? = none,
}

// How many more events a step may handle. It's none for a hit or the start, which have no limit.
type Allowance = Size?

pub fn Game.new(chart: Chart, players: Size) -> Game {
  proved require chart.is_sound(), 1 <= players <= 255

  claim result.runner.alarms.is_settled() and result.firing_in is none
  claim result.fits(chart)
    and result.runner.alarms.is_idle()
    and every word in result.active { word == 0 }

  // A window that starts in the last word is still read whole.
  active = List.filled(bits.words_for(chart.states.size) + window_size - 1, u64(0))
  Game {
    active,
    runner: Runner(chart, players),
    is_recalled: List.filled(chart.states.size, false),
  }
}

// Handles a hit or the start, and then each raised event in turn.
pub inline fn Game.handle_all(
  edit self,
  chart: Chart,
  edit choice: Choice,
  hit: Event?,
  max_raised: Size,
) {
  proved require @has_room(chart),
    choice.has_room(chart),
    hit is none or makes_sense(chart.tree, @active)

  claim never panics
  claim terminates
  claim @fits(chart) and choice.has_room(chart)
  claim if succeeds { makes_sense(chart.tree, @active) }

  // It takes no time, and only a change of time can leave a timer due.
  claim @runner.alarms.elapsed == old @runner.alarms.elapsed
  claim if succeeds and old @runner.alarms.is_settled() {
    chart.changes_timers or @runner.alarms.is_settled()
  }

  // No state can time out on it.
  claim if old @firing_in is none { @firing_in is none }

  // The hit goes first, and then each raised event once, in the order of the queue, with none left.
  spec hits = Int(hit is not none)
  claim before Game.handle(game, _, _, event) {
    spec turn = Game.handle.calls.size - hits
    event == if turn < 0 { hit } else { game.runner.raised.get(turn) }
  }

  claim if succeeds { Game.handle.calls.size == hits + @runner.raised.size }
  claim Game.begin.calls.size == 1 - hits

  // No event or command is left over from an earlier call.
  claim before Game.begin(game, _) { game.runner.has_no_output() }
  claim before Game.handle(game, _, _, _) {
    Game.handle.calls.size >= hits or game.runner.has_no_output()
  }

  @runner.clear_output()
  if hit is some(event) { @handle(chart, edit choice, event) } else { @begin(chart) }
  var unlimited: Allowance = none
  @handle_raised(chart, edit choice, max_raised, edit unlimited)
}

// Lets time pass, with no command left over from an earlier call.
pub inline fn Game.step(
  edit self,
  chart: Chart,
  edit choice: Choice,
  ms: u16,
  max_raised: Size,
  max_events: Size,
) {
  proved require @has_room(chart), choice.has_room(chart), makes_sense(chart.tree, @active)

  claim never panics
  claim terminates
  claim @fits(chart) and choice.has_room(chart)
  claim if succeeds { makes_sense(chart.tree, @active) }

  // Just that much time passes, and no timer is left due.
  claim if succeeds {
    @runner.alarms.elapsed.ms == old @runner.alarms.elapsed.ms + ms
  }

  claim if succeeds {
    every timer in 0..chart.timers.size { @runner.alarms.time_of(timer) != 0 }
  }

  claim if succeeds { @runner.alarms.is_settled() }
  claim if succeeds and old @firing_in is none { @firing_in is none }

  // A timer fires only when its time is up, and each whose time is up does.
  claim before Game.fire(_, _, timer) {
    last Alarms.wait returned some(Due { timer: due, .. }) and due == timer
  }

  claim if succeeds { Game.fire.calls.size == Alarms.wait.calls.size - 1 }

  // Each firing starts with an empty queue.
  claim before Game.fire(game, _, _) { game.runner.raised.is_empty() }

  // It handles no more events than its limit.
  claim Game.fire.calls.size + Game.handle.calls.size <= max_events

  @runner.clear_output()
  @fire_within(chart, edit choice, ms, max_raised, max_events)
}

// Fires the timers that a hit or the start has left with no time. It's a call of its own, so that
// other rules' hits don't carry its code.
pub fn Game.fire_due(edit self, chart: Chart, edit choice: Choice, max_raised: Size) {
  proved require @fits(chart), choice.has_room(chart), makes_sense(chart.tree, @active)

  claim never panics
  claim terminates
  claim @fits(chart) and choice.has_room(chart)
  claim if succeeds { makes_sense(chart.tree, @active) }
  claim if succeeds {
    @runner.alarms.elapsed == old @runner.alarms.elapsed and @runner.alarms.is_settled()
  }

  claim if succeeds and old @firing_in is none { @firing_in is none }

  @fire_within(chart, edit choice, 0, max_raised, max_events: none)
}

// Lets time pass, and fires each timer that falls due. Its events finish before the next one fires.
inline fn Game.fire_within(
  edit self,
  chart: Chart,
  edit choice: Choice,
  ms: u16,
  max_raised: Size,
  max_events: Allowance,
) {
  proved require @fits(chart), choice.has_room(chart), makes_sense(chart.tree, @active)

  claim never panics
  claim terminates
  claim @fits(chart) and choice.has_room(chart)
  claim if succeeds { makes_sense(chart.tree, @active) }

  // Just that much time passes, and no timer is left due.
  claim if succeeds {
    @runner.alarms.elapsed.ms == old @runner.alarms.elapsed.ms + ms
  }

  claim if succeeds { @runner.alarms.is_settled() }
  claim if succeeds and old @firing_in is none { @firing_in is none }

  // A timer fires only when its time is up, and each whose time is up does.
  claim before Game.fire(_, _, timer) {
    last Alarms.wait returned some(Due { timer: due, .. }) and due == timer
  }

  claim if succeeds { Game.fire.calls.size == Alarms.wait.calls.size - 1 }

  // Each firing starts with an empty queue, and only its own state can time out on it.
  claim before Game.fire(game, _, _) { game.runner.raised.is_empty() }
  claim before Game.fire(game, _, timer) { game.firing_in == chart.timers.get(timer)?.state }

  // Each timer's turn and each raised event counts toward the limit.
  claim if max_events is some(most) { Game.fire.calls.size + Game.handle.calls.size <= most }

  var remaining = ms, fired = 0, allowance = max_events
  loop {
    invariant @fits(chart) and choice.has_room(chart) and makes_sense(chart.tree, @active)

    // No time is lost or counted twice.
    invariant @runner.alarms.elapsed.ms + remaining == old @runner.alarms.elapsed.ms + ms
    invariant Game.fire.calls.size == Alarms.wait.calls.size
    invariant has_spent(max_events, allowance, Game.fire.calls.size + Game.handle.calls.size)
    invariant 0 <= fired and (chart.changes_timers or fired <= @runner.alarms.turn)

    // Each firing takes some time, or is one of the few that a millisecond can have.
    decreases (remaining, chart.timers.size + max_raised - fired)

    due = @runner.alarms.wait(remaining) else return
    remaining -= due.waited

    // The count starts again whenever time passes, so it doesn't depend on how the time is sliced.
    if due.waited > 0 { fired = 0 }
    limit_firings(chart, fired, max_raised)
    fired += 1
    count_event(edit allowance)
    @runner.clear_queue()
    @firing_in = chart.timers[due.timer].state
    @fire(chart, due.timer)
    @handle_raised(chart, edit choice, max_raised, edit allowance)
    @firing_in = none
  }
}

// Faults if a millisecond has had all its firings. Timers that made each other due could otherwise
// fire forever.
inline fn limit_firings(chart: Chart, fired: Int, max_raised: Size) {
  // Rules that change no timer never reach the limit.
  proved require chart.changes_timers or fired < chart.timers.size

  claim if fails { chart.changes_timers }

  if fired >= chart.timers.size + max_raised { fail Stop { fault: :too_many_firings } }
}

// Faults if a step has had all its events. The other two limits multiply, so they can't stop one
// from taking an hour.
inline fn count_event(edit allowance: Allowance) {
  claim fails == (old allowance == 0)
  claim has_spent(old allowance, allowance, Int(succeeds))

  left = allowance else return
  if left == 0 { fail Stop { fault: :too_many_events } }
  allowance = left - 1
}

// Takes the transition of a timer whose time is up, if its condition holds.
simd fn Game.fire(edit self, chart: Chart, timer: u32) {
  proved require @fits(chart), makes_sense(chart.tree, @active), timer < chart.timers.size

  // A timer fires only while its state is active.
  proved require is_in(@active, chart.timers[timer].state)

  claim never panics
  claim terminates
  claim @fits(chart) and @follows(chart, old self)
  claim if succeeds { makes_sense(chart.tree, @active) }

  row = chart.timers[timer]
  if row.repeats { @runner.alarms.set(timer, chart.lengths[timer]) }
  (outcome, target) = try_alternatives(
    chart,
    proof_only(row.state),
    proof_only(true),
    row.alternative,
    edit @runner.registers,
  )

  match outcome % conditions.defers {
    conditions.reacts => @runner.run(chart, target)
    conditions.moves => @make_move(chart, chart.routes.moves[target], is_timed: true)
    else => {}
  }
}

inline fn Game.handle_raised(
  edit self,
  chart: Chart,
  edit choice: Choice,
  max_raised: Size,
  edit allowance: Allowance,
) {
  proved require @fits(chart), choice.has_room(chart), makes_sense(chart.tree, @active)

  claim never panics
  claim terminates
  claim @fits(chart) and @follows(chart, old self) and choice.has_room(chart)
  claim if succeeds { makes_sense(chart.tree, @active) }

  // Each is handled once, in the order of the queue, with none left.
  claim before Game.handle(game, _, _, event) {
    event == game.runner.raised.get(Game.handle.calls.size)
  }

  claim if succeeds { Game.handle.calls.size == @runner.raised.size }
  claim has_spent(old allowance, allowance, Game.handle.calls.size)

  var handled = 0
  while handled < @runner.raised.size {
    // Each event has finished, and left a state that makes sense, before the next is taken.
    invariant makes_sense(chart.tree, @active)
    invariant Game.handle.calls.size == handled and 0 <= handled <= @runner.raised.size
    invariant has_spent(old allowance, allowance, handled)
    decreases max_raised - handled

    if @runner.raised.size > max_raised { fail Stop { fault: :too_many_raised } }
    count_event(edit allowance)
    @handle(chart, edit choice, @runner.raised[handled])
    handled += 1
  }
}

// All of an event's transitions are chosen before any is taken, so each condition sees things as
// the event found them, and a state that it enters doesn't get it too.
simd fn Game.handle(edit self, chart: Chart, edit choice: Choice, event: Event) {
  // No event begins while another is halfway through a move.
  proved require @fits(chart), choice.has_room(chart), makes_sense(chart.tree, @active)

  claim never panics
  claim terminates
  claim @fits(chart) and @follows(chart, old self) and choice.has_room(chart)
  claim if succeeds { makes_sense(chart.tree, @active) }

  // No event that has listeners is ignored.
  claim if succeeds and Int(event) < chart.event_count {
    choice.has_offered(chart, event, old @active)
  }

  // What it chose is carried out.
  claim if succeeds and Int(event) < chart.event_count {
    Runner.run_each(_, _, choice.actions[..choice.action_count]) called
      and Runner.run_each.calls.size == 1
      and Game.make_moves.calls.size == Int(choice.move_count > 0)
  }

  if Int(event) >= chart.event_count { return }
  choice.make(chart, event, @active, edit @runner.registers)
  if choice.move_count > 0 { choice.settle_moves(chart, edit @active) }

  // Reactions go first, so that each runs before its state's exit action.
  @runner.run_each(chart, choice.actions[..choice.action_count])
  if choice.move_count > 0 { @make_moves(chart, choice) }
}

simd fn Game.make_moves(edit self, chart: Chart, choice: Choice) {
  proved require @fits(chart), makes_sense(chart.tree, @active)
  proved require choice.has_moves(chart, @active, 0, choice.move_count)

  claim never panics
  claim terminates
  claim @fits(chart) and @follows(chart, old self)
  claim if succeeds { makes_sense(chart.tree, @active) }

  // Each is made once, in order.
  claim before Game.make_move(_, _, move, _) {
    choice.moves.get(Game.make_move.calls.size) is some(index)
      and chart.routes.moves.get(index) == move
  }

  claim if succeeds { Game.make_move.calls.size == choice.move_count }

  for index in 0..choice.move_count {
    // A move changes only its own scope, so the later moves' sources are still active.
    invariant choice.has_moves(chart, @active, index, choice.move_count)

    // Asking each state whether it has timers would slow a long move by a sixth. So `is_timed` is a
    // constant in each call, and rules without timers get a copy of the code that never asks.
    move = chart.routes.moves[choice.moves[index]]
    if chart.timers.is_empty() {
      @make_move(chart, move, is_timed: false)
    } else {
      @make_move(chart, move, is_timed: true)
    }
  }
}

inline fn Game.make_move(edit self, chart: Chart, move: Move, is_timed: Bool) {
  spec scope = move.scope_states()
  proved require @fits(chart), routes.is_ready(chart.tree, @active, move.source)
  proved require chart.routes.has_route(chart.tree, move.source, move.target, scope, move.route)
  proved require move.action < chart.program.blocks.size
  proved require if move.route is :hop(flips) { checks.has_no_timers(chart, flips) }
  proved require is_timed or chart.timers.is_empty()

  claim never panics
  claim terminates
  claim @fits(chart) and @follows(chart, old self)
  claim if succeeds {
    makes_sense(chart.tree, @active) and agree_outside(old @active, @active, scope)
  }

  // It takes its route, and runs its action.
  claim if succeeds {
    Runner.run(_, _, move.action) called and match move.route {
      :hop(flips) => @active == bits.flipped(old @active, flips)
      :paths(_, _) => Game.leave.calls.size == 1 and Game.enter.calls.size == 1
    }
  }

  // What it enters is due to the player whose turn it is after that action.
  claim if succeeds and move.route is :paths(_, path) {
    spec root = chart.routes.steps[path.start].state
    chart.tree.holds(root, move.target)
      and has_due_states(chart.tree, @runner.links, root, move.target, @active)
  }

  match move.route {
    :hop(flips) => {
      routes.hop(chart.tree, proof_only(move), flips, edit @active)
      proof timers.hop_keeps_timed_states(chart, old @active, flips)
      @runner.run(chart, move.action)
    }
    :paths(exit_path, entry_path) => {
      spec steps = chart.routes.steps[entry_path.start..entry_path.end]
      @leave(chart, chart.routes.exits[exit_path.start..exit_path.end], proof_only(move), is_timed)
      proof sense.leaving_opens(
        chart.tree,
        old @active,
        @active,
        move.source,
        scope,
        steps[0].state,
      )

      @runner.run(chart, move.action)
      @enter(chart, entry_path, proof_only(scope), move.target, is_timed)
    }
  }
}

// Leaves no state active, and no timer running.
pub fn Game.halt(edit self, chart: ProofOnly<Chart>) {
  proved require @fits(chart)

  claim never panics
  claim @fits(chart) and @runner.alarms.is_idle() and every word in @active { word == 0 }
  claim @runner.alarms.elapsed == old @runner.alarms.elapsed and @runner.alarms.is_settled()
  claim @firing_in is none

  @active.fill(0)
  @firing_in = none
  @runner.alarms.stop_all()
}

fn Game.begin(edit self, chart: Chart) {
  proved require @fits(chart)

  claim never panics
  claim terminates
  claim @fits(chart)
  claim if succeeds { makes_sense(chart.tree, @active) }

  claim @runner.alarms.elapsed == old @runner.alarms.elapsed
  claim chart.changes_timers or @runner.alarms.is_settled()
  claim @firing_in is none

  // No state is entered until every variable and every player's memory is as it began.
  claim before Game.enter(game, _, _, _, _, _) { game.runner.is_reset(chart) }

  @halt(proof_only(chart))
  @runner.reset(chart)
  prove timers.are_active(@runner.alarms, chart, @active)
  spec everything = Scope { first: 0, end: chart.tree.nodes.size }

  @enter(
    chart,
    chart.routes.first_path,
    proof_only(everything),
    proof_only(chart.tree.top()),
    is_timed: true,
  )
}

inline fn Game.leave(edit self, chart: Chart, path: [Mask], move: ProofOnly<Move>, is_timed: Bool) {
  spec scope = move.scope_states()
  proved require @fits(chart), routes.is_ready(chart.tree, @active, move.source)
  proved require chart.tree.is_scope(scope),
    routes.is_exit_path(chart.tree, path, move.source, scope)
  proved require is_timed or chart.timers.is_empty()

  claim never panics
  claim terminates
  claim @fits(chart) and @follows(chart, old self)

  // It leaves all of the scope, and nothing else.
  claim if succeeds { has_left(old @active, @active, scope.first, scope.end) }

  // This player now remembers each child that was left, and nobody else's memory has changed.
  claim if succeeds { @has_recorded(chart.tree, old self) }

  prove every state in scope.first..scope.end {
    if is_in(@active, state) { bits.covers(path, state) }
  }

  for index, mask in path {
    invariant has_left(
      old @active,
      @active,
      scope.first,
      if index == 0 { 0 } else { min(scope.end, 64 * path[index - 1].word + 64) },
    )

    @leave_word(chart, mask, proof_only(scope), is_timed)
  }
}

inline fn Game.leave_word(
  edit self,
  chart: Chart,
  mask: Mask,
  scope: ProofOnly<Scope>,
  is_timed: Bool,
) {
  spec base = 64 * Int(mask.word)
  proved require @fits(chart), chart.tree.is_scope(scope), base < scope.end
  proved require has_lone_children(chart.tree, @active)
  proved require is_timed or chart.timers.is_empty()
  proved require every state in scope.first..min(scope.end, base) { not is_in(@active, state) }
  proved require every state in base..base + 64 {
    if is_in(@active, state) { mask.has(state) == scope.has(state) }
  }

  claim never panics
  claim terminates
  claim @fits(chart) and @follows(chart, old self)
  claim if succeeds { @has_recorded(chart.tree, old self) }
  claim if succeeds {
    has_left(old @active, @active, scope.first, min(scope.end, base + 64))
  }

  var leaving = @active[mask.word] & mask.bits

  while leaving != 0 {
    invariant @fits(chart) and @follows(chart, old self) and @has_recorded(chart.tree, old self)
    invariant every offset in 0..64 {
      bits.is_set(leaving, offset) == (is_in(@active, base + offset) and scope.has(base + offset))
    }

    invariant every state: Position {
      is_in(@active, state) == is_in(old @active, state)
        or (scope.has(state) and base <= state < base + 64 and not is_in(@active, state))
    }

    decreases leaving

    state = Int(mask.word) * 64 + bits.pop_lowest(edit leaving)
    proof chart.tree.scope_has(scope, state)
    prove every inner in max(base, scope.first)..state { not is_in(@active, base + (inner - base)) }

    // No sibling's record is overwritten. Without this, the proof needs a long search.
    prove every other in 0..chart.tree.top() {
      if is_in(old @active, other) and other != state and not chart.tree.is_region(other) {
        chart.tree.parent(other) != chart.tree.parent(state)
      }
    }

    @leave_state(chart, state, is_timed)
  }
}

inline fn Game.leave_state(edit self, chart: Chart, state: Position, is_timed: Bool) {
  proved require @fits(chart), state < chart.states.size
  proved require is_timed or chart.timers.is_empty()

  // A state is only left if it's active, and once everything inside it has been left.
  proved require is_in(@active, state)
  proved require every inner in chart.tree.nodes[state].first..state { not is_in(@active, inner) }

  claim never panics
  claim terminates
  claim @fits(chart) and @follows(chart, old self)
  claim @runner.has_same_turn(old @runner)
  claim if succeeds {
    every outer in 0..chart.states.size {
      spec is_chooser = outer == chart.tree.parent(state) and not chart.tree.is_region(state)
      @runner.links[outer] == if is_chooser { state } else { (old @runner.links)[outer] }
    }
  }

  claim if succeeds {
    every other: Position {
      is_in(@active, other) == (other != state and is_in(old @active, other))
    }
  }

  // Its timers stop, and the time that they had left is recorded for this player. Its exit action
  // may have changed that time. If it has timed out, they'll start afresh instead.
  claim if succeeds {
    timers.has_left(
      old @runner.alarms,
      @runner.alarms,
      chart,
      state,
      old @firing_in == state,
      old @runner.times,
      @runner.times,
    )
  }

  // A later stay can't time out on the same firing, and leaving another state makes no difference.
  claim if succeeds and chart.states[state].has_timers {
    @firing_in == if old @firing_in == state { none } else { old @firing_in }
  }

  // Its own exit action runs, once, while its timers are still running.
  claim before timers.stop(_, _, _, _) { Runner.run_state_action returned _ }
  claim before Runner.run_state_action(_, _, action) { action == chart.states[state].exit }
  claim Runner.run_state_action.calls.size == 1

  row = chart.states[state]
  @runner.run_state_action(chart, row.exit)
  if is_timed and row.has_timers {
    timers.stop(edit @runner.alarms, chart, state, edit @runner.times)
    if @firing_in == state {
      proof timers.are_in_range(chart, state)
      @runner.forget_times(chart.timers_of(state))
      @firing_in = none
    }
  }

  @runner.links[row.link] = u32(state)
  bits.remove(edit @active, state)
}

inline fn Game.enter(
  edit self,
  chart: Chart,
  path: Span,
  scope: ProofOnly<Scope>,
  target: ProofOnly<Position>,
  is_timed: Bool,
) {
  spec steps = chart.routes.steps[path.start..path.end]
  spec root = steps[0].state
  proved require @fits(chart), chart.tree.is_scope(scope)
  proved require routes.has_entry_path(chart.tree, chart.routes.steps, path, scope, target)
  proved require steps.size > 0 and is_entering(chart.tree, @active, root, root)
  proved require is_timed or chart.timers.is_empty()

  claim never panics
  claim terminates
  claim @fits(chart) and @follows(chart, old self)
  claim @runner.has_same_memory(old @runner)
  claim if succeeds {
    makes_sense(chart.tree, @active) and agree_outside(old @active, @active, scope)
  }

  // It goes the way of its target, and everywhere else gives this player what they left.
  claim if succeeds {
    chart.tree.holds(root, target)
      and has_due_states(chart.tree, @runner.links, root, target, @active)
  }

  // A timer that it brings back has just the time remembered, whatever the entry actions did.
  claim if succeeds {
    every timer, row in chart.timers {
      if @brought_back.has(row.state) and @runner.times[timer] is :left(ms) {
        @runner.alarms.time_of(timer) == ms
      }
    }
  }

  // Each timer of a state that it enters is running, unless it was spent and lets go of no coil.
  claim if succeeds {
    every timer, row in chart.timers {
      if @is_owed(row, timer, old @active) { @runner.alarms.time_of(timer) is not none }
    }
  }

  if is_timed { @brought_back.clear() }
  spec cleared = self
  proof {
    unfold routes.is_entry_path(chart.tree, steps, scope)
    unfold routes.heads_for(chart.tree, steps, target)
    chart.tree.scope_has(scope, root)
    recall.nothing_is_entered(chart.tree, @runner.links, root, target, @active, @is_recalled)
  }

  for index, step in chart.routes.steps[path.start..path.end] {
    invariant @fits(chart)
      and @follows(chart, old self)
      and agree_outside(old @active, @active, scope)
    invariant @runner.has_same_memory(old @runner)
    invariant @keeps_timers_of(chart, cleared)
    invariant is_entering(chart.tree, @active, root, routes.state_at(chart.tree, steps, index))
    invariant has_due_states(chart.tree, @runner.links, root, target, @active)
    invariant has_notes(
      chart.tree,
      @runner.links,
      root,
      @is_recalled,
      routes.state_at(chart.tree, steps, index),
    )

    spec next = routes.state_at(chart.tree, steps, index + 1)
    @take_step(chart, step, proof_only(root), target, proof_only(next), is_timed)
  }

  proof sense.entering_stands(
    chart.tree,
    @active,
    root,
    routes.state_at(chart.tree, steps, steps.size),
  )

  if is_timed { @resume_timers(chart) }
}

inline fn Game.resume_timers(edit self, chart: Chart) {
  proved require @fits(chart), are_among(@brought_back, chart, @active)

  claim never panics
  claim terminates
  claim @fits(chart)
  claim timers.has_resumed(old @runner.alarms, @runner.alarms, chart, @brought_back, @runner.times)

  for state in @brought_back {
    timers.resume(edit @runner.alarms, chart, state, @runner.times)
  }
}

// Enters one state of an entry path, and its contents if they're left to memory.
inline fn Game.take_step(
  edit self,
  chart: Chart,
  step: Step,
  root: ProofOnly<Position>,
  target: ProofOnly<Position>,
  next: ProofOnly<Position>,
  is_timed: Bool,
) {
  spec tree = chart.tree
  proved require @fits(chart), root < tree.nodes.size, routes.is_step(tree, root, target, step)
  proved require step.entry == chart.states[step.state].entry
  proved require tree.can_step(step.state, step.role.resumes, next)
  proved require is_entering(tree, @active, root, step.state)
  proved require has_due_states(tree, @runner.links, root, target, @active)
  proved require has_notes(tree, @runner.links, root, @is_recalled, step.state)
  proved require is_timed or chart.timers.is_empty()

  claim never panics
  claim terminates
  claim @fits(chart) and @follows(chart, old self)
  claim @runner.has_same_memory(old @runner) and @keeps_timers_of(chart, old self)
  claim if succeeds {
    is_entering(tree, @active, root, next)
      and agree_outside(old @active, @active, Scope {
        first: tree.nodes[root].first,
        end: root + 1,
      })
      and has_due_states(tree, @runner.links, root, target, @active)
      and has_notes(tree, @runner.links, root, @is_recalled, next)
  }

  // The state comes back with its time just if a mode recalls it, and it's off the way to the
  // target.
  claim before Game.enter_state(_, _, state, _, _, comes_back) {
    state != step.state
      or comes_back
        == (recall.is_recalled(tree, old @runner.links, root, state)
          and not tree.holds(state, target))
  }

  spec links = @runner.links

  // Most steps are plain, and need none of what follows.
  if step.role is :plain {
    proof recall.noting_advances(tree, links, root, step, @is_recalled, @is_recalled, next)
    @enter_state(chart, step.state, step.entry, is_timed, comes_back: false)
    proof {
      recall.entering_is_due(tree, links, root, target, old @active, @active, step.state)
      sense.entering_advances(tree, old @active, @active, root, step.state, next)
    }

    return
  }

  is_recalled = step.role.is_in_mode and @note_recall(chart, step.state)
  proof recall.noting_advances(tree, links, root, step, old @is_recalled, @is_recalled, next)

  // The note agrees with a plain return to the modes around this state.
  prove is_recalled == recall.is_recalled(tree, links, root, step.state)
  @enter_state(
    chart,
    step.state,
    step.entry,
    is_timed,
    comes_back: is_recalled and step.role.can_come_back,
  )
  spec entered = @active
  proof {
    recall.entering_is_due(tree, links, root, target, old @active, entered, step.state)
    if not step.role.resumes {
      sense.entering_advances(tree, old @active, entered, root, step.state, next)
    }
  }

  if step.role.resumes {
    proof tree.nests(root, step.state)
    @resume(chart, step.state, is_recalled, root, proof_only(old @active), is_timed)
    proof recall.resuming_is_due(tree, links, root, target, entered, @active, step.state)
  }
}

// Returns whether a plain return to a mode around a state would have entered it, and notes that for
// its children. Links can't say so alone, since a state that had already ended still has its own.
inline fn Game.note_recall(edit self, chart: Chart, state: u32) -> Bool {
  proved require @fits(chart), state < chart.tree.top()

  claim never panics
  claim @fits(chart)
  claim result == recall.note_for(chart.tree, @runner.links, old @is_recalled, state)
  claim @is_recalled == (old @is_recalled).with_item_at(state, result)

  parent = chart.parents[state]
  is_region = chart.states[state].link != parent
  @is_recalled[state] = (chart.states[parent].remembers is :everything or @is_recalled[parent])
    and (is_region or @runner.links[parent] == state)
  @is_recalled[state]
}

// Enters the contents of a state that has just been entered, by following links until they lead
// out. If it's recalled by a mode around it, that's as if it remembered everything itself.
inline fn Game.resume(
  edit self,
  chart: Chart,
  mode: u32,
  is_recalled: Bool,
  root: ProofOnly<Position>,
  before: ProofOnly<List<u64>>,
  is_timed: Bool,
) {
  spec tree = chart.tree
  proved require @fits(chart), mode <= root < tree.nodes.size, is_entering(tree, before, root, mode)
  proved require has_entered(before, @active, mode)
  proved require is_timed or chart.timers.is_empty()

  spec contents = Scope { first: tree.nodes[mode].first, end: mode }
  claim never panics
  claim terminates
  claim @fits(chart) and @follows(chart, old self)
  claim @runner.has_same_memory(old @runner) and @is_recalled == old @is_recalled
  claim @keeps_timers_of(chart, old self)

  // Each state that remembers, or is inside one that remembers everything, goes back to the child
  // that this player left it in, as they all do if this one is recalled. Each other starts in its
  // first.
  claim if succeeds {
    every state in contents.first..=mode {
      has_recalled(tree, @runner.links, @active, mode, is_recalled, state)
    }
  }

  claim if succeeds {
    is_entering(tree, @active, root, tree.nodes[mode].after)
      and agree_outside(old @active, @active, contents)
  }

  // Just the states that memory chose, and the regions that it covers, come back with their time.
  claim before Game.enter_state(_, _, inner, _, _, comes_back) {
    inner < mode and comes_back == recall.is_brought_back(tree, mode, is_recalled, inner)
  }

  // This is the outermost state so far that remembers everything. What's entered later is inside it
  // exactly if its position is lower.
  var recalling = if is_recalled { Int(mode) } else { -1 }, state = mode
  spec var earlier = before
  proof sense.entering_stands(tree, before, root, mode)
  prove every inner in contents.first..mode { not is_in(before, inner) } by {
    sense.ancestor_is_active(tree, before, mode, inner)
  }

  loop {
    invariant @fits(chart)
      and @follows(chart, old self)
      and tree.holds(mode, state)
      and agree_outside(old @active, @active, contents)
    invariant is_entering(tree, earlier, root, state) and has_entered(earlier, @active, state)
    invariant @runner.has_same_memory(old @runner) and @is_recalled == old @is_recalled
    invariant @keeps_timers_of(chart, old self)
    invariant every outer in state + 1..=mode {
      if tree.passes_memory(outer, state) { outer <= recalling }
    }

    invariant if is_recalled {
      recalling == mode
    } else {
      recalling == -1
        or (0 <= recalling <= mode
          and tree.nodes[recalling].remembers is :everything
          and tree.nodes[recalling].first <= tree.nodes[state].first)
    }

    invariant every other in contents.first..=mode {
      other == state or has_recalled(tree, @runner.links, @active, mode, is_recalled, other)
    }

    decreases (tree.nodes.size - tree.nodes[state].first, state)

    entered = state
    remembers = chart.states[state].remembers

    // Without this, the proof needs a long search.
    prove remembers == tree.nodes[state].remembers
    if remembers is :everything { recalling = max(recalling, Int(state)) }
    prove (state <= recalling)
        == (is_recalled or any outer in state..=mode { tree.passes_memory(outer, state) }) by {
      prove is_recalled or state > recalling or tree.passes_memory(recalling, state)
      prove tree.passes_memory(state, state) == (remembers is :everything)
    }

    state = if state <= recalling or remembers is :child {
      @runner.links[state]
    } else {
      chart.links[state]
    }

    proof {
      sense.entering_advances(tree, earlier, @active, root, entered, state)
      tree.follows_inside(mode, entered, state)
    }

    if state > mode { return }

    // Each link leads to the right, or down to a first child, so the walk ends.
    spec (was, now) = (tree.nodes[entered].first, tree.nodes[state].first)
    prove now <= state < tree.nodes.size and (was < now or (was == now and state < entered))
    spec earlier = @active
    proof sense.entering_stands(tree, @active, root, state)

    // A state with no children links onward to a later region, which isn't its remembered child.
    comes_back = state < recalling or (remembers is :child and state < entered)
    prove (state < recalling) == (is_recalled or tree.is_in_mode(mode, state)) by {
      prove is_recalled or state >= recalling or tree.passes_memory(recalling, state)
    }

    proof tree.goes_down_or_across(entered, state)
    prove state > entered or remembers is not :child or not tree.is_region(state)
    prove comes_back == recall.is_brought_back(tree, mode, is_recalled, state)
    @enter_state(chart, state, chart.states[state].entry, is_timed, comes_back)
  }
}

// A state that memory brings back goes on with this player's time, and any other starts afresh.
inline fn Game.enter_state(
  edit self,
  chart: Chart,
  state: u32,
  entry: u32,
  is_timed: Bool,
  comes_back: Bool,
) {
  proved require @fits(chart), state < chart.states.size, entry == chart.states[state].entry
  proved require is_timed or chart.timers.is_empty()

  // A state is only entered if it isn't active, its parent is, and no sibling has its place.
  proved require sense.is_vacant(chart.tree, @active, state)

  claim never panics
  claim terminates
  claim @fits(chart) and @follows(chart, old self)
  claim @runner.has_same_memory(old @runner) and @is_recalled == old @is_recalled
  claim @keeps_timers_of(chart, old self)
  claim has_entered(old @active, @active, state)

  // Those of its timers that start afresh have their whole lengths.
  claim timers.has_entered(
    old @runner.alarms,
    @runner.alarms,
    chart,
    state,
    comes_back,
    @runner.times,
  )

  // They have just that time when its entry action begins.
  claim before Runner.run_state_action(runner, _, _) {
    timers.has_started(old @runner.alarms, runner.alarms, chart, state, comes_back, runner.times)
  }

  // Any remembered time is given back at the end of the move.
  claim if comes_back and chart.states[state].has_timers {
    @brought_back == old @brought_back + [state]
  } else {
    @brought_back == old @brought_back
  }

  // Its own entry action runs, once.
  claim before Runner.run_state_action(_, _, action) { action == chart.states[state].entry }
  claim Runner.run_state_action.calls.size == 1

  bits.add(edit @active, state)
  if is_timed and chart.states[state].has_timers {
    timers.start(edit @runner.alarms, chart, state, comes_back, @runner.times)
    if comes_back { @brought_back.push(state) }
  }

  @runner.run_state_action(chart, entry)
}

pub spec fn Game.fits(self, chart: Chart) -> Bool {
  @has_room(chart) and @runner.has_own_holds(chart)
}

// Only this much holds between calls, since the host can edit the commands that it's lent.
pub spec fn Game.has_room(self, chart: Chart) -> Bool {
  @runner.has_room(chart)
    and can_offer(chart, @active, @runner.registers)
    and @is_recalled.size == chart.states.size
    and timers.are_active(@runner.alarms, chart, @active)
}

// Whether this is a later stage of the same event, in which no time passes.
spec fn Game.follows(self, chart: Chart, earlier: Game) -> Bool {
  @runner.has_queue_of(earlier.runner)
    and timers.is_same_moment(earlier.runner.alarms, @runner.alarms, chart)
    and (@firing_in == earlier.firing_in or @firing_in is none)
}

// Whether this is a later stage of the same entry. No timer has stopped, and each that a state
// entered since then is owed is either running or waiting for the end of the move.
spec fn Game.keeps_timers_of(self, chart: Chart, earlier: Game) -> Bool {
  earlier.brought_back.is_prefix_of(@brought_back)
    and (not are_among(earlier.brought_back, chart, earlier.active)
      or are_among(@brought_back, chart, @active))
    and every timer, row in chart.timers {
      if earlier.runner.alarms.time_of(timer) is not none {
        @runner.alarms.time_of(timer) is not none
      } else if @is_owed(row, timer, earlier.active) {
        @runner.alarms.time_of(timer) is not none
          or (@brought_back.has(row.state) and @runner.times.get(timer) is some(:left(_)))
      }
    }
}

// Whether a timer's state has just been entered, and the timer isn't one that may stay spent.
spec fn Game.is_owed(self, row: TimerRow, timer: Int, before: [u64]) -> Bool {
  is_in(@active, row.state)
    and not is_in(before, row.state)
    and (row.lets_go or @runner.times.get(timer) is not some(:spent))
}

spec fn are_among(states: [u32], chart: Chart, active: [u64]) -> Bool {
  every state in states { state < chart.states.size and is_in(active, state) }
}

spec fn has_spent(before: Allowance, after: Allowance, events: Int) -> Bool {
  match before {
    some(most) => after is some(left) and left == most - events
    none => after is none
  }
}

spec fn has_left(before: [u64], after: [u64], first: Int, end: Int) -> Bool {
  every state: Position {
    is_in(after, state) == (is_in(before, state) and not first <= state < end)
  }
}

// Only regions have active siblings.
spec fn has_lone_children(tree: Tree, active: [u64]) -> Bool {
  every state in 0..tree.top() {
    every other in 0..tree.top() {
      if is_in(active, state)
          and is_in(active, other)
          and tree.parent(other) == tree.parent(state) {
        other == state or tree.is_region(state)
      }
    }
  }
}

// Whether the only change of memory is that the current player's links lead to the states that
// have been left since `earlier`.
spec fn Game.has_recorded(self, tree: Tree, earlier: Game) -> Bool {
  @runner.has_same_turn(earlier.runner)
    and @runner.links.size == earlier.runner.links.size == tree.nodes.size + 1
    and (every state in 0..tree.top() {
      if is_in(earlier.active, state) and not is_in(@active, state) and not tree.is_region(state) {
        @runner.links[tree.parent(state)] == state
      }
    })
    and every outer in 0..tree.nodes.size {
      spec child = @runner.links[outer]
      child == earlier.runner.links[outer]
        or (child < outer
          and tree.parent(child) == outer
          and is_in(earlier.active, child)
          and not is_in(@active, child))
    }
}
