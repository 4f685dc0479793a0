// Starts and stops a state's timers. `times` has a number of milliseconds for each of a chart's
// timers, with 0 for one that's spent.
import ./alarms { Alarms }
import ./chart { Chart }
import ./tree { Position }

pub fn start(edit alarms: Alarms, chart: Chart, state: Position, times: [u32]) {
  own = chart.timers_of(state)
  for timer in own.start..own.end { alarms.set(timer, times[timer]) }
}

// Records the time that each had left. One that was due but hadn't fired still has to, so it has 1.
pub fn stop(edit alarms: Alarms, chart: Chart, state: Position, edit times: [u32]) {
  own = chart.timers_of(state)
  for timer in own.start..own.end {
    times[timer] = if alarms.left(timer) is some(left) { max(left, 1) } else { 0 }
    alarms.set(timer, 0)
  }
}
