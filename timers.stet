// Starts and stops a state's timers. `times` has a number of milliseconds for each of a chart's
// timers, with 0 for one that's spent.
import ./alarms { Alarms }
import ./bits { Mask, is_in }
import ./chart { Chart }
import ./checks
import ./tree { Position }

// A timer that lets go of a coil is never left spent, since the entry action will hold that again.
pub fn start(edit alarms: Alarms, chart: Chart, state: Position, times: [u32]) {
  proved require checks.has_sound_timers(chart), state < chart.states.size
  proved require alarms.count == times.size == chart.timers.size

  claim never panics
  claim terminates
  claim has_started(old alarms, alarms, chart, state, times)

  own = chart.timers_of(state)
  for timer in own.start..own.end {
    invariant every other in 0..chart.timers.size {
      if own.start <= other < timer {
        alarms.time_of(other) == given(chart, other, times[other])
      } else {
        alarms.time_of(other) == (old alarms).time_of(other)
      }
    }

    starts_afresh = times[timer] == 0 and chart.timers[timer].lets_go
    alarms.set(timer, if starts_afresh { chart.lengths[timer] } else { times[timer] })
  }
}

// Records the time that each had left. One that was due but hadn't fired still has to, so it has 1.
pub fn stop(edit alarms: Alarms, chart: Chart, state: Position, edit times: [u32]) {
  proved require checks.has_sound_timers(chart), state < chart.states.size
  proved require alarms.count == times.size == chart.timers.size

  claim never panics
  claim terminates
  claim has_stopped(old alarms, alarms, chart, state, old times, times)

  own = chart.timers_of(state)
  for timer in own.start..own.end {
    invariant every other in 0..chart.timers.size {
      if own.start <= other < timer {
        alarms.time_of(other) is none and is_record_of(old alarms, other, times[other])
      } else {
        alarms.time_of(other) == (old alarms).time_of(other) and times[other] == (old times)[other]
      }
    }

    times[timer] = if alarms.left(timer) is some(left) { max(left, 1) } else { 0 }
    alarms.set(timer, 0)
  }
}

// Whether each timer that's running belongs to an active state.
pub spec fn are_active(alarms: Alarms, chart: Chart, active: [u64]) -> Bool {
  opaque
  every timer, row in chart.timers { alarms.time_of(timer) is none or is_in(active, row.state) }
}

// Whether two sets agree about each state that has timers.
pub spec fn has_same_timed_states(chart: Chart, before: [u64], after: [u64]) -> Bool {
  opaque
  every row in chart.timers { is_in(after, row.state) == is_in(before, row.state) }
}

// Whether a state's timers have been given those times, and no other timer has been touched.
pub spec fn has_started(
  before: Alarms,
  after: Alarms,
  chart: Chart,
  state: Int,
  times: [u32],
) -> Bool {
  after.has_clock_of(before)
    and times.size == chart.timers.size
    and every timer, row in chart.timers {
      if row.state == state {
        after.time_of(timer) == given(chart, timer, times[timer])
      } else {
        after.time_of(timer) == before.time_of(timer)
      }
    }
}

// Whether a state's timers have been stopped and recorded, and no other timer has.
pub spec fn has_stopped(
  before: Alarms,
  after: Alarms,
  chart: Chart,
  state: Int,
  old_times: [u32],
  times: [u32],
) -> Bool {
  after.has_clock_of(before)
    and old_times.size == times.size == chart.timers.size
    and every timer, row in chart.timers {
      if row.state == state {
        after.time_of(timer) is none and is_record_of(before, timer, times[timer])
      } else {
        after.time_of(timer) == before.time_of(timer) and times[timer] == old_times[timer]
      }
    }
}

// Whether no time has passed. Only a change of time can give a timer another turn.
pub spec fn is_same_moment(before: Alarms, after: Alarms, chart: Chart) -> Bool {
  after.count == before.count
    and after.elapsed == before.elapsed
    and (chart.changes_timers or after.turn == before.turn)
}

// Whether the timers are as they were, but for what an action may do.
pub spec fn has_only_changes(before: Alarms, after: Alarms, chart: Chart) -> Bool {
  is_same_moment(before, after, chart) and every timer in 0..chart.timers.size {
    may_become(chart, timer, before.time_of(timer), after.time_of(timer))
  }
}

// This is `has_started`, once the state's entry action has run too.
pub spec fn has_entered(
  before: Alarms,
  after: Alarms,
  chart: Chart,
  state: Int,
  times: [u32],
) -> Bool {
  times.size == chart.timers.size and every timer, row in chart.timers {
    may_become(
      chart,
      timer,
      if row.state == state { given(chart, timer, times[timer]) } else { before.time_of(timer) },
      after.time_of(timer),
    )
  }
}

// This is `has_stopped`, from before the state's exit action, unless the state has timed out.
pub spec fn has_left(
  before: Alarms,
  after: Alarms,
  chart: Chart,
  state: Int,
  is_timed_out: Bool,
  old_times: [u32],
  times: [u32],
) -> Bool {
  old_times.size == times.size == chart.timers.size and every timer, row in chart.timers {
    if row.state == state {
      after.time_of(timer) is none
        and if is_timed_out {
          times[timer] == chart.lengths.get(timer)
        } else {
          (times[timer] == 0) == (before.time_of(timer) is none)
            and (chart.program.can_change(timer) or is_record_of(before, timer, times[timer]))
        }
    } else {
      may_become(chart, timer, before.time_of(timer), after.time_of(timer))
        and times[timer] == old_times[timer]
    }
  }
}

// An action neither starts a timer nor stops one, and leaves alone any that no `add_time` names.
spec fn may_become(chart: Chart, timer: Int, before: u32?, after: u32?) -> Bool {
  (after is none) == (before is none) and (after == before or chart.program.can_change(timer))
}

// The time that a timer has when it's started with `ms`.
spec fn given(chart: Chart, timer: Int, ms: u32) -> u32? {
  if ms > 0 {
    ms
  } else if chart.timers.get(timer)?.lets_go == true {
    chart.lengths.get(timer)
  } else {
    none
  }
}

spec fn is_record_of(alarms: Alarms, timer: Int, ms: u32) -> Bool {
  match alarms.time_of(timer) {
    none => ms == 0
    some(0) => ms == 1
    some(left) => ms == left
  }
}

pub proof fn hop_keeps_timed_states(chart: Chart, active: [u64], flips: Mask) {
  require checks.has_sound_timers(chart), checks.has_no_timers(chart, flips)

  claim has_same_timed_states(chart, active, bits.flipped(active, flips))

  prove every row in chart.timers {
    chart.states[row.state].has_timers and not flips.has(row.state)
  }
}

pub proof fn are_in_range(chart: Chart, state: Position) {
  require checks.has_sound_timers(chart), state < chart.states.size

  claim chart.timers_of(state).end <= chart.timers.size
}
