// Keeps the time left on each running timer, and which of them is due first.
//
// Each has an alarm on one clock, so time passes for them all in one addition. The alarms are the
// leaves of a tree in which each node has the earlier of its two children, and the root the next.

part proofs/alarms

import ./rules { longest_timer }

pub type Alarms {
  pub readonly count: u32,

  // The clock goes round every 49 days. That's harmless, since an alarm is only ever compared by
  // how far ahead of the clock it is.
  now: u32 = 0,

  // The root is at 1, a node's children are from twice its index, and the leaves are from `count`.
  nodes: List<Alarm?>,

  // For the proofs: all the time that has passed, and the lowest timer that may still be due now.
  pub readonly elapsed: ProofOnly<Elapsed> = proof_only(Elapsed { ms: 0 }),
  pub readonly turn: ProofOnly<u32>,
}
  claim is_tree(@nodes, @count, @now)
  claim every timer in 0..@count {
    if left_at(@nodes, @count, @now, timer) == 0 { timer >= @turn }
  }

pub spec data Elapsed { ms: Int }

data Alarm { time: u32, timer: u32 }

// A timer that's due, and how long that took.
pub data Due { timer: u32, waited: u16 }

pub fn Alarms.new(count: u32) -> Alarms {
  claim result.count == count and result.is_idle() and result.is_settled()

  Alarms { count, nodes: List.filled(2 * Int(count), none), turn: proof_only(count) }
}

// Returns a timer's time left, or none if it isn't running.
pub fn Alarms.left(self, timer: Size) -> u32? {
  require timer < @count

  claim never panics
  claim result == @time_of(timer)

  @nodes[@count + timer].map(alarm => alarm.time -% @now)
}

// Has a timer run with that much time left, whether or not it was running.
pub fn Alarms.start(edit self, timer: u32, ms: u32) {
  require timer < @count

  // Only `add` and the passing of time make a timer due.
  proved require ms > 0

  claim never panics
  claim terminates
  claim @time_of(timer) == ms and @has_others_of(old self, timer) and @has_clock_of(old self)

  set_leaf(edit @nodes, @count, @now, timer, Alarm { time: @now +% ms, timer })
}

pub fn Alarms.stop(edit self, timer: u32) {
  require timer < @count

  claim never panics
  claim terminates
  claim @time_of(timer) is none and @has_others_of(old self, timer) and @has_clock_of(old self)

  set_leaf(edit @nodes, @count, @now, timer, none)
}

// Adds to a running timer's time left, which stays between 0 and a day. With 0, it's due.
pub fn Alarms.add(edit self, timer: u32, ms: Int) {
  require timer < @count

  claim never panics
  claim terminates
  claim @count == old @count and @elapsed == old @elapsed
  claim match (old self).time_of(timer) {
    some(before) => @time_of(timer) is some(after) and after == max(0, min(before + ms, 86_400_000))
    none => @time_of(timer) is none
  }

  claim @has_others_of(old self, timer)

  left = @left(timer) else return

  // The excess is dropped before the sum, so that no number can overflow it.
  changed = u32(left + ms.clamp(-Int(left), longest_timer - Int(left)))
  set_leaf(edit @nodes, @count, @now, timer, Alarm { time: @now +% changed, timer })
  if changed == 0 { @turn = proof_only(min(@turn, timer)) }
}

pub fn Alarms.stop_all(edit self) {
  claim never panics
  claim @count == old @count and @elapsed == old @elapsed and @is_idle() and @is_settled()

  @nodes.fill(none)
  @turn = proof_only(@count)
}

// Lets time pass until a timer is due, and stops and returns that timer. Of several, it's the one
// with the lowest number. If none is due in that time, all of the time passes.
pub inline fn Alarms.wait(edit self, ms: u16) -> Due? {
  spec waited = if result is some(due) { due.waited } else { ms }
  claim never panics
  claim terminates
  claim @count == old @count and waited <= ms and @elapsed.ms == old @elapsed.ms + waited

  // The timer that's returned has had just its time.
  claim if result is some(due) {
    due.timer < @count
      and (old self).time_of(due.timer) == u32(waited)
      and @time_of(due.timer) is none
  }

  // Every other has that much less, and none is overdue. One that's due has a later turn.
  claim every timer in 0..@count {
    if result?.timer != timer {
      match (old self).time_of(timer) {
        some(before) => @time_of(timer) is some(after)
          and after == before - waited
          and (after > 0 or (result is some(due) and due.timer < timer))
        none => @time_of(timer) is none
      }
    }
  }

  // No timer has two turns in one millisecond, unless `add` makes it due again.
  claim if result is some(due) {
    @turn == due.timer + 1 and (waited > 0 or due.timer >= old @turn)
  }

  claim if result is none { @is_settled() }

  proof root_is_first(@nodes, @count, @now)

  // With no timers, the tree has no root.
  if @nodes.get(1) is some(some(alarm)) and alarm.time -% @now <= ms {
    due = Due { timer: alarm.timer, waited: u16(alarm.time -% @now) }
    set_leaf(edit @nodes, @count, @now, alarm.timer, none)
    proof keeps_order(@nodes, @count, @now, due.waited)
    @now = alarm.time
    @elapsed = proof_only(Elapsed { ms: @elapsed.ms + due.waited })
    @turn = proof_only(due.timer + 1)
    return due
  }

  // No alarm is passed, so the tree needs no change.
  proof keeps_order(@nodes, @count, @now, ms)
  @now +%= u32(ms)
  @elapsed = proof_only(Elapsed { ms: @elapsed.ms + ms })
  @turn = proof_only(@count)
  none
}

// Changes a leaf, and the nodes above it as far as that makes a difference.
fn set_leaf(edit nodes: [Alarm?], count: u32, now: u32, timer: u32, alarm: Alarm?) {
  proved require is_tree(nodes, count, now), timer < count, alarm is none or alarm?.timer == timer

  claim never panics
  claim terminates
  claim is_tree(nodes, count, now) and nodes[count + timer] == alarm
  claim every leaf in count..2 * count { leaf == count + timer or nodes[leaf] == (old nodes)[leaf] }

  var node = Int(count) + timer
  nodes[node] = alarm
  while node > 1 {
    invariant every other in 1..count { other == node / 2 or has_earlier_child(nodes, now, other) }

    node /= 2
    first = earlier(nodes[2 * node], nodes[2 * node + 1], now)
    if nodes[node] == first { return }
    nodes[node] = first
  }
}

inline fn earlier(a: Alarm?, b: Alarm?, now: u32) -> Alarm? {
  first = a else return b
  second = b else return a
  if (first.time -% now, first.timer) <= (second.time -% now, second.timer) { a } else { b }
}

// A timer's time left, or none if it isn't running.
pub spec fn Alarms.time_of(self, timer: Int) -> u32? { left_at(@nodes, @count, @now, timer) }

pub spec fn Alarms.is_idle(self) -> Bool {
  every timer in 0..@count { @time_of(timer) is none }
}

// This millisecond's turns are over, so no timer is due.
pub spec fn Alarms.is_settled(self) -> Bool { @turn >= @count }

// No time has passed, and no timer has had a turn.
pub spec fn Alarms.has_clock_of(self, earlier: Alarms) -> Bool {
  @count == earlier.count and @elapsed == earlier.elapsed and @turn == earlier.turn
}

// Every timer but one has the time that it had.
pub spec fn Alarms.has_others_of(self, earlier: Alarms, timer: Int) -> Bool {
  every other in 0..@count { other == timer or @time_of(other) == earlier.time_of(other) }
}

spec fn left_at(nodes: [Alarm?], count: u32, now: u32, timer: Int) -> u32? {
  opaque
  if nodes.get(count + timer) is some(some(alarm)) { alarm.time -% now } else { none }
}
