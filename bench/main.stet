// Times hits on the demo table, and on much larger rules than any table has.
import random
import statechart { Event, Lamp, Machine, Rules }
import ../demo/gold_mine
import ../demo/wiring { Switch }

const hit_count = 10_000_000

// Returns rules with that many modes side by side. Each has a switch, and goes round eight stages.
fn side_by_side(mode_count: Int) -> Rules {
  var rules = Rules()
  game = rules.parallel(rules.top(), "game")
  for number in 0..mode_count {
    mode = rules.state(game, "mode", remembers: :child)
    stages = List.filled_by(8, _ => rules.state(mode, "stage"))
    for index, stage in stages {
      rules.light(stage, Lamp(index))
      rules.move(stage, Event(number), stages[(index + 1) % 8], [:push(100), :score])
    }
  }

  rules
}

// Returns rules in which event 0 leaves and re-enters a chain of that many nested states.
fn nested(depth: Int) -> Rules {
  var rules = Rules()
  outermost = rules.state(rules.top(), "outermost", remembers: :everything)
  var state = outermost
  for _ in 1..depth { state = rules.state(state, "inner") }
  rules.move(state, Event(0), outermost)
  rules
}

fn measure(title: Str, rules: Rules, events: [Event], count: Int = hit_count) {
  var rng = random.new(1)
  hits = List.filled_by(count, _ => events[rng.below(events.size)])
  before = Clock.monotonic()
  var machine = Machine(rules), commands = 0
  _ = machine.start()
  compiled = Clock.monotonic()
  for event in hits { commands += machine.hit(event).size }
  nanoseconds = (Clock.monotonic() - compiled).float_seconds() * 1e9 / F64(count)
  each = F64(commands) / F64(count)
  Console.print(
    "{title.pad_end(28)}{nanoseconds.to_fixed(1).pad_start(10)} ns a hit, {each.to_fixed(1)} commands a hit, compiled in {compiled - before}"
  )
}

fn main() {
  switches = Switch.all.filter(switch => switch is not (:lane_lit | :turn_over)).map(wiring.event)
  measure("Gold Mine", gold_mine.rules(), switches)
  measure("Gold Mine, no rule", gold_mine.rules(), [wiring.event(:bumper)])
  for modes in [8, 100, 10_000] {
    events = List.filled_by(modes, number => Event(number))
    measure("{modes * 9} states side by side", side_by_side(modes), events)
  }

  measure("90000 states, 8 in use", side_by_side(10_000), List.filled_by(8, n => Event(n * 1000)))
  measure("100000 states deep", nested(100_000), [Event(0)], 1000)
}
