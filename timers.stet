// Starts and stops a state's timers. `times` has a player's record for each of a chart's timers.
import ./alarms { Alarms }
import ./bits { Mask, is_in }
import ./chart { Chart, TimerRow }
import ./checks
import ./tree { Position }

// What a player remembers of a timer. With nothing, it starts afresh.
pub type Record = nothing | spent | left(TimeLeft)
pub type TimeLeft = u32 where it > 0

// Starts those of a state's timers that start afresh. Any with remembered time wait for `restore`.
pub fn start(
  edit alarms: Alarms,
  chart: Chart,
  state: Position,
  comes_back: Bool,
  times: [Record],
) {
  proved require checks.has_sound_timers(chart), state < chart.states.size
  proved require alarms.count == times.size == chart.timers.size

  claim never panics
  claim terminates
  claim has_started(old alarms, alarms, chart, state, comes_back, times)

  own = chart.timers_of(state)
  for timer in own.start..own.end {
    invariant every other, row in chart.timers {
      if own.start <= other < timer and starts_afresh(row, comes_back, times[other]) {
        alarms.time_of(other) == chart.lengths[other]
      } else {
        alarms.time_of(other) == (old alarms).time_of(other)
      }
    }

    is_fresh = not comes_back or match times[timer] {
      :nothing => true
      // The entry action is about to hold the coil again.
      :spent => chart.timers[timer].lets_go
      :left(_) => false
    }

    if is_fresh { alarms.start(timer, chart.lengths[timer]) }
  }
}

// Has each of a state's timers that has remembered time go on with that.
pub fn restore(edit alarms: Alarms, chart: Chart, state: u32, times: [Record]) {
  proved require checks.has_sound_timers(chart), state < chart.states.size
  proved require alarms.count == times.size == chart.timers.size

  claim never panics
  claim terminates
  claim has_restored(old alarms, alarms, chart, [state], times)

  own = chart.timers_of(state)
  for timer in own.start..own.end {
    invariant every other in 0..chart.timers.size {
      if own.start <= other < timer and times[other] is :left(ms) {
        alarms.time_of(other) == ms
      } else {
        alarms.time_of(other) == (old alarms).time_of(other)
      }
    }

    if times[timer] is :left(ms) { alarms.start(timer, ms) }
  }
}

// Records the time that each had left. One that was due but hadn't fired still has to, so it has 1.
pub fn stop(edit alarms: Alarms, chart: Chart, state: Position, edit times: [Record]) {
  proved require checks.has_sound_timers(chart), state < chart.states.size
  proved require alarms.count == times.size == chart.timers.size

  claim never panics
  claim terminates
  claim has_stopped(old alarms, alarms, chart, state, old times, times)

  own = chart.timers_of(state)
  for timer in own.start..own.end {
    invariant every other in 0..chart.timers.size {
      if own.start <= other < timer {
        alarms.time_of(other) is none and is_record_of(old alarms, other, times[other])
      } else {
        alarms.time_of(other) == (old alarms).time_of(other) and times[other] == (old times)[other]
      }
    }

    times[timer] = if alarms.left(timer) is some(left) { :left(max(left, 1)) } else { :spent }
    alarms.stop(timer)
  }
}

// Whether each timer that's running belongs to an active state.
pub spec fn are_active(alarms: Alarms, chart: Chart, active: [u64]) -> Bool {
  opaque
  every timer, row in chart.timers { alarms.time_of(timer) is none or is_in(active, row.state) }
}

// Whether two sets agree about each state that has timers.
pub spec fn has_same_timed_states(chart: Chart, before: [u64], after: [u64]) -> Bool {
  opaque
  every row in chart.timers { is_in(after, row.state) == is_in(before, row.state) }
}

// Whether a timer has its whole length as its state is entered.
spec fn starts_afresh(row: TimerRow, comes_back: Bool, record: Record) -> Bool {
  not comes_back or record is :nothing or (record is :spent and row.lets_go)
}

// Whether a state's timers that start afresh have, and no other timer has been touched.
pub spec fn has_started(
  before: Alarms,
  after: Alarms,
  chart: Chart,
  state: Int,
  comes_back: Bool,
  times: [Record],
) -> Bool {
  after.has_clock_of(before)
    and times.size == chart.timers.size
    and every timer, row in chart.timers {
      if row.state == state and starts_afresh(row, comes_back, times[timer]) {
        after.time_of(timer) == chart.lengths.get(timer)
      } else {
        after.time_of(timer) == before.time_of(timer)
      }
    }
}

// Whether some states' timers have just the time that's remembered for them, if any is, and no
// other timer has been touched.
pub spec fn has_restored(
  before: Alarms,
  after: Alarms,
  chart: Chart,
  states: [u32],
  times: [Record],
) -> Bool {
  after.has_clock_of(before)
    and times.size == chart.timers.size
    and every timer, row in chart.timers {
      if states.has(row.state) and times[timer] is :left(ms) {
        after.time_of(timer) == ms
      } else {
        after.time_of(timer) == before.time_of(timer)
      }
    }
}

// Whether a state's timers have been stopped and recorded, and no other timer has.
pub spec fn has_stopped(
  before: Alarms,
  after: Alarms,
  chart: Chart,
  state: Int,
  old_times: [Record],
  times: [Record],
) -> Bool {
  after.has_clock_of(before)
    and old_times.size == times.size == chart.timers.size
    and every timer, row in chart.timers {
      if row.state == state {
        after.time_of(timer) is none and is_record_of(before, timer, times[timer])
      } else {
        after.time_of(timer) == before.time_of(timer) and times[timer] == old_times[timer]
      }
    }
}

// Whether no time has passed. Only a change of time can give a timer another turn.
pub spec fn is_same_moment(before: Alarms, after: Alarms, chart: Chart) -> Bool {
  after.count == before.count
    and after.elapsed == before.elapsed
    and (chart.changes_timers or after.turn == before.turn)
}

// Whether the timers are as they were, but for what an action may do.
pub spec fn has_only_changes(before: Alarms, after: Alarms, chart: Chart) -> Bool {
  is_same_moment(before, after, chart) and every timer in 0..chart.timers.size {
    may_become(chart, timer, before.time_of(timer), after.time_of(timer))
  }
}

// This is `has_started`, once the state's entry action has run too.
pub spec fn has_started_on_entry(
  before: Alarms,
  after: Alarms,
  chart: Chart,
  state: Int,
  comes_back: Bool,
  times: [Record],
) -> Bool {
  times.size == chart.timers.size and every timer, row in chart.timers {
    spec is_fresh = row.state == state and starts_afresh(row, comes_back, times[timer])
    may_become(
      chart,
      timer,
      if is_fresh { chart.lengths.get(timer) } else { before.time_of(timer) },
      after.time_of(timer),
    )
  }
}

// This is `has_stopped`, from before the state's exit action, unless the state has timed out.
pub spec fn has_stopped_on_exit(
  before: Alarms,
  after: Alarms,
  chart: Chart,
  state: Int,
  is_timed_out: Bool,
  old_times: [Record],
  times: [Record],
) -> Bool {
  old_times.size == times.size == chart.timers.size and every timer, row in chart.timers {
    if row.state == state {
      after.time_of(timer) is none
        and if is_timed_out {
          times[timer] is :nothing
        } else {
          times[timer] is not :nothing
            and (times[timer] is :spent) == (before.time_of(timer) is none)
            and (chart.program.can_change(timer) or is_record_of(before, timer, times[timer]))
        }
    } else {
      may_become(chart, timer, before.time_of(timer), after.time_of(timer))
        and times[timer] == old_times[timer]
    }
  }
}

// An action neither starts a timer nor stops one, and leaves alone any that no `add_time` names.
spec fn may_become(chart: Chart, timer: Int, before: u32?, after: u32?) -> Bool {
  (after is none) == (before is none) and (after == before or chart.program.can_change(timer))
}

spec fn is_record_of(alarms: Alarms, timer: Int, record: Record) -> Bool {
  match alarms.time_of(timer) {
    none => record is :spent
    some(0) => record is :left(1)
    some(left) => record is :left(ms) and ms == left
  }
}

pub proof fn hop_keeps_timed_states(chart: Chart, active: [u64], flips: Mask) {
  require checks.has_sound_timers(chart), checks.has_no_timers(chart, flips)

  claim has_same_timed_states(chart, active, bits.flipped(active, flips))

  prove every row in chart.timers {
    chart.states[row.state].has_timers and not flips.has(row.state)
  }
}

pub proof fn are_in_range(chart: Chart, state: Position) {
  require checks.has_sound_timers(chart), state < chart.states.size

  claim chart.timers_of(state).end <= chart.timers.size
}
