// The limits that stop rules from hanging the table. Each is a fault once it's passed.
import ./chart { Chart }
import ./faults { Stop }

// How many more events a step may handle. It's none for a hit or the start, which have no limit.
pub type Allowance = Size?

// Faults if one hit or firing has raised too many events. Events that raised each other could
// otherwise go on forever.
pub inline fn check_raised(raised: Size, max_raised: Size) {
  claim fails == (raised > max_raised)

  if raised > max_raised { fail Stop { fault: :too_many_raised } }
}

// Faults if a millisecond has had all its firings. Timers that made each other due could otherwise
// fire forever.
pub inline fn check_firings(chart: Chart, fired: Int, max_raised: Size) {
  // Rules that change no timer never reach the limit.
  proved require chart.changes_timers or fired < chart.timers.size

  claim if fails { chart.changes_timers }

  if fired >= chart.timers.size + max_raised { fail Stop { fault: :too_many_firings } }
}

// Faults if a step has had all its events. The other two limits multiply, so they can't stop one
// from taking an hour.
pub inline fn count_event(edit allowance: Allowance) {
  claim fails == (old allowance == 0)
  claim has_spent(old allowance, allowance, Int(succeeds))

  left = allowance else return
  if left == 0 { fail Stop { fault: :too_many_events } }
  allowance = left - 1
}

// Whether just that many events have been counted against an allowance.
pub spec fn has_spent(before: Allowance, after: Allowance, events: Int) -> Bool {
  match before {
    some(most) => after is some(left) and left == most - events
    none => after is none
  }
}
