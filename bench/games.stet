// Times whole four-player games of Wizard Hall. The argument is how many hits to play. What the
// table did goes to standard output, and the times to the log.
import random
import statechart { Command, Light, Machine }
import ./wizard_hall { coil_count, lamp_count, player_count }

// The host's side of the table.
type Cabinet {
  lamps: [Light; lamp_count] = [Light.off; lamp_count],
  held: [Bool; coil_count] = [false; coil_count],
  pulsed_ms: [Int; coil_count] = [0; coil_count],
  scores: [Int; player_count] = [0; player_count],
  command_count: Int = 0,
}

fn Cabinet.obey(edit self, command: Command) {
  @command_count += 1
  match command {
    :lamp(lamp, light) => @lamps[Int(lamp)] = light
    :pulse(coil, ms) => @pulsed_ms[Int(coil)] += ms
    :hold(coil) => @held[Int(coil)] = true
    :release(coil) => @held[Int(coil)] = false
    :score(player, points) => @scores[player] += points
  }
}

fn main() {
  wanted = Env.args().first()?.to_int() else 100_000_000
  rules = wizard_hall.rules()
  before = Clock.monotonic()
  var machine = Machine(rules), cabinet = Cabinet {}
  Log.line("compiled in {Clock.monotonic() - before}")
  for command in machine.start() { cabinet.obey(command) }

  var rng = random.new(2), played = 0, spent = 0s
  while played < wanted {
    var hits = wizard_hall.game(edit rng)
    hits.truncate(wanted - played)
    began = Clock.monotonic()
    for event in hits {
      for command in machine.hit(event) { cabinet.obey(command) }
    }

    spent += Clock.monotonic() - began
    played += hits.size
  }

  Log.line("a hit took {(spent.float_seconds() * 1e9 / F64(played)).to_fixed(1)} ns")
  Console.print("{played} hits gave {cabinet.command_count} commands")
  Console.print("scores {cabinet.scores}")
  Console.print("pulses {cabinet.pulsed_ms}")
  Console.print("lamps {cabinet.lamps.map(light => "{Int(light)}").join("")}")
}
