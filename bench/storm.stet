// Times the longest step under rules that stay just inside the limits for a firing and for a
// millisecond. It fails unless the limit for a step stops them within a second.
import statechart { Event, Machine, Op, Rules }

// Returns rules whose timer fires 999 times in each millisecond, and raises 999 events each time.
pub fn storm() -> Rules {
  var rules = Rules()
  fired = rules.variable()
  count: List<Op> = [:load(fired), :push(1), :add, :push(999), :remainder, :store(fired)]
  timer = rules.react_after(rules.top(), 1, count + [:raise(Event(1))], repeats: true)
  for event in 1..999 {
    rules.react(rules.top(), Event(event), [:raise(Event(event + 1))])
  }

  rules.react(rules.top(), Event(999), [:push(-1), :add_time(timer)], when: [:load(fired)])
  rules
}

fn main() -> u8 {
  var machine = Machine(storm())
  _ = machine.start()
  before = Clock.monotonic()
  _ = machine.step(65_535) catch fault {
    took = Clock.monotonic() - before
    Console.print("after {took.ms()} ms, {fault}")
    return if fault is :too_many_events and took < 1s { 0 } else { 1 }
  }

  Log.line("the step didn't fault")
  1
}
