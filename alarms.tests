type Call = start(u8, u8) | stop(u8) | add(u8, i8) | wait(u8) | stop_all
type TimerCount = u32 where 1 <= it <= 20

// The plain version counts each timer down, and searches them all for the next.
fn plain_wait(edit left: List<u32?>, ms: u16) -> Due? {
  soonest = left.filter_map(time => time).min()
  waited = min(soonest else u32(ms), u32(ms))
  left = left.map(time => time.map(running => running - waited))
  timer = try left.find(0)
  left[timer] = none
  Due { timer: u32(timer), waited: u16(waited) }
}

// The times are short, so that there are many ties, and the clock may be about to go round.
test "alarms do what a list of countdowns does" (count: TimerCount, calls: List<Call>, lead: u8) {
  var alarms = Alarms(count), left = List<u32?>.filled(count, none)
  alarms.now = u32(0) -% u32(lead % 16)
  for call in calls {
    match call {
      :start(number, time) => {
        (timer, ms) = (u32(number) % count, u32(1 + time % 7))
        alarms.start(timer, ms)
        left[timer] = ms
      }
      :stop(number) => {
        timer = u32(number) % count
        alarms.stop(timer)
        left[timer] = none
      }
      :add(number, time) => {
        (timer, ms) = (u32(number) % count, Int(time % 8))
        alarms.add(timer, ms)
        left[timer] = left[timer].map(before => u32(max(Int(before) + ms, 0)))
      }
      :wait(ms) => expect alarms.wait(u16(ms % 8)) == plain_wait(edit left, u16(ms % 8))
      :stop_all => {
        alarms.stop_all()
        left.fill(none)
      }
    }

    expect List.filled_by(count, timer => alarms.left(timer)) == left
  }
}

test "any number can be added, and the time left stays between 0 and a day" {
  (ms, left) = each(
    (Int.min_value(), 0),
    (-1001, 0),
    (-999, 1),
    (86_398_999, 86_399_999),
    (86_399_001, 86_400_000),
    (1 << 32, 86_400_000),
    (Int.max_value(), 86_400_000),
  )
  var alarms = Alarms(1)
  alarms.start(0, 1000)
  alarms.add(0, ms)
  expect alarms.left(0) == u32(left)
}

test "with no timers, nothing is ever due" {
  var alarms = Alarms(0)
  expect alarms.wait(each(0, 65_535)) is none
}
