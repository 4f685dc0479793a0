// Keeps the time left on each running timer, and which of them is due first.
//
// Each has an alarm on one clock, so time passes for them all in one addition. The alarms are the
// leaves of a tree in which each node has the earlier of its two children, and the root the next.

pub type Alarms {
  pub readonly count: u32,

  // The clock goes round every 49 days. That's harmless, since an alarm is only ever compared by
  // how far ahead of the clock it is.
  now: u32 = 0,

  // The root is at 1, a node's children are from twice its index, and the leaves are from `count`.
  nodes: List<Alarm?>,
}

data Alarm { time: u32, timer: u32 }

// A timer that's due, and how long that took.
pub data Due { timer: u32, waited: u16 }

pub fn Alarms.new(count: u32) -> Alarms {
  Alarms { count, nodes: List.filled(2 * Int(count), none) }
}

// Returns a timer's time left, or none if it isn't running.
pub fn Alarms.left(self, timer: Size) -> u32? {
  require timer < @count

  @nodes[@count + timer].map(alarm => alarm.time -% @now)
}

// Gives a timer that much time left. With 0, it's stopped.
pub fn Alarms.set(edit self, timer: u32, ms: u32) {
  require timer < @count

  var node = Int(@count) + timer
  @nodes[node] = if ms == 0 { none } else { Alarm { time: @now +% ms, timer } }
  while node > 1 {
    node /= 2
    first = earlier(@nodes[2 * node], @nodes[2 * node + 1], @now)
    if @nodes[node] == first { return }
    @nodes[node] = first
  }
}

pub fn Alarms.stop_all(edit self) { @nodes.fill(none) }

// Lets time pass until a timer is due, and stops and returns that timer. Of several, it's the one
// with the lowest number. If none is due in that time, all of the time passes.
pub inline fn Alarms.wait(edit self, ms: u16) -> Due? {
  if @count > 0 and @nodes[1] is some(alarm) and alarm.time -% @now <= ms {
    due = Due { timer: alarm.timer, waited: u16(alarm.time -% @now) }
    @now = alarm.time
    @set(alarm.timer, 0)
    return due
  }

  @now +%= u32(ms)
  none
}

inline fn earlier(a: Alarm?, b: Alarm?, now: u32) -> Alarm? {
  first = a else return b
  second = b else return a
  if (first.time -% now, first.timer) <= (second.time -% now, second.timer) { a } else { b }
}
