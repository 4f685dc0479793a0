// A ball that remembers everything, for tests of the time that comes back in several regions at
// once.
import statechart { Event, Rules, State, Timer }
import ./helpers { other_player, score }
import ./mine { drain, scoop }

pub const leave = Event(102)

// It has a saver and a timed mode, and the scoop and the drain of a Mine. Its timers are the
// saver's, the rush's and the warning.
pub data TimedBall { rules: Rules, states: Map<Text, State>, timers: List<Timer> }

pub fn TimedBall.new(after_rush: Str = "shaft") -> TimedBall {
  var rules = Rules()
  ball = rules.parallel(rules.top(), "ball", remembers: :everything)
  var states: Map<Text, State> =
    Map.of_pairs([("ball", ball), ("away", rules.state(rules.top(), "away"))])
  for (region, first, second) in [("saver", "armed", "spent"), ("mine", "shaft", "rush")] {
    states[region] = rules.state(ball, region)
    for name in [first, second] { states[name] = rules.state(states[region], name) }
  }

  timers: List<Timer> = [
    rules.move_after(states["armed"], 10_000, states["spent"]),
    rules.move_after(states["rush"], 30_000, states[after_rush]),
    rules.react_after(states["rush"], 5000, score(1)),
  ]

  rules.move(states["shaft"], scoop, states["rush"])
  rules.move(ball, drain, states["armed"], other_player)
  rules.move(ball, leave, states["away"])
  TimedBall { rules, states, timers }
}
