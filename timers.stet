// Starts and stops a state's timers.
import ./alarms { Alarms }
import ./chart { Chart }
import ./tree { Position }

pub fn start(edit alarms: Alarms, chart: Chart, state: Position) {
  own = chart.timers_of(state)
  for timer in own.start..own.end { alarms.set(timer, chart.lengths[timer]) }
}

pub fn stop(edit alarms: Alarms, chart: Chart, state: Position) {
  own = chart.timers_of(state)
  for timer in own.start..own.end { alarms.set(timer, 0) }
}
