// A game in play: which states are active, and all else that lasts from one event to the next.
//
// Its parts are in game/. A hit or the start begins in events.stet, and a step in firings.stet.
// Both lead to moves.stet, and a move is made of exits.stet and entries.stet. Where memory decides
// what a move enters, that's in memory.stet. stages.stet has the terms that their claims use.

part game/events, game/firings, game/moves, game/exits, game/entries, game/memory, game/stages

import ./alarms { Alarms, Due }
import ./bits { Mask, is_in }
import ./bytecode { Span }
import ./chart { Chart, TimerRow, window_size }
import ./checks
import ./choice { Choice, can_offer, try_alternatives }
import ./commands { Event }
import ./conditions
import ./limits { Allowance, has_spent }
import ./recall { has_due_states, has_notes, has_recalled }
import ./routes { Move, Waypoint }
import ./runner { Runner }
import ./sense { agree_outside, has_entered, has_left, has_lone_children, is_entering, makes_sense }
import ./timers
import ./tree { Position, Scope, Tree }

// All that a machine keeps from one event to the next. It's apart from the chart, so that one can
// be edited while the other is read.
pub data Game {
  // One bit for each position.
  active: List<u64>,
  runner: Runner,

  // For each position that an entry path goes through inside a mode that remembers everything,
  // whether a plain return would have entered it too. A move reads only what it has just written.
  is_recalled: List<Bool>,

  // The states with timers that the latest move has brought back. Their remembered time only starts
  // to run once all the move's entry actions have, so none of those can change it.
  brought_back: List<u32> = [],

  // The state whose timer is firing, until it's left or the firing and its events have finished.
  // If it's left in that time, it has timed out, and will start afresh.
  firing_in: u32? = none,
}

pub fn Game.new(chart: Chart, players: Size) -> Game {
  proved require chart.is_sound(), 1 <= players <= 255

  claim result.runner.alarms.is_settled() and result.firing_in is none
  claim result.fits(chart)
    and result.runner.alarms.is_idle()
    and every word in result.active { word == 0 }

  // A window that starts in the last word is still read whole.
  active = List.filled(bits.words_for(chart.states.size) + window_size - 1, u64(0))
  Game {
    active,
    runner: Runner(chart, players),
    is_recalled: List.filled(chart.states.size, false),
  }
}

// Leaves no state active, and no timer running.
pub fn Game.halt(edit self, chart: ProofOnly<Chart>) {
  proved require @fits(chart)

  claim never panics
  claim @fits(chart) and @runner.alarms.is_idle() and every word in @active { word == 0 }
  claim @runner.alarms.elapsed == old @runner.alarms.elapsed and @runner.alarms.is_settled()
  claim @firing_in is none

  @active.fill(0)
  @firing_in = none
  @runner.alarms.stop_all()
}

// Clears all that an earlier game left, and enters the first states.
fn Game.begin(edit self, chart: Chart) {
  proved require @fits(chart)

  claim never panics
  claim terminates
  claim @fits(chart)
  claim if succeeds { makes_sense(chart.tree, @active) }

  claim @runner.alarms.elapsed == old @runner.alarms.elapsed
  claim chart.changes_timers or @runner.alarms.is_settled()
  claim @firing_in is none

  // No state is entered until every variable and every player's memory is as it began.
  claim before Game.enter(game, _, _, _, _) { game.runner.is_reset(chart) }

  @halt(proof_only(chart))
  @runner.reset(chart)
  prove timers.are_active(@runner.alarms, chart, @active)
  spec everything = chart.tree.all()

  @enter(chart, chart.routes.first_path, proof_only(everything), proof_only(chart.tree.top()))
}

pub spec fn Game.fits(self, chart: Chart) -> Bool {
  @has_room(chart) and @runner.has_own_holds(chart)
}

// Only this much holds between calls, since the host can edit the commands that it's lent.
pub spec fn Game.has_room(self, chart: Chart) -> Bool {
  @runner.has_room(chart)
    and can_offer(chart, @active, @runner.registers)
    and @is_recalled.size == chart.states.size
    and timers.are_active(@runner.alarms, chart, @active)
}
