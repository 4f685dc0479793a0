// Plays Gold Mine, and prints the commands for each switch. The switches are the arguments, as in
// `start lane_a scoop drain`. With none, it plays the start of a game for two.
import statechart { Command, Machine }
import ./gold_mine
import ./wiring { Coil, Lamp, Switch }

const sample =
  "start start lane_a scoop drain bumper drain lane_b tilt drain lane_b lane_c scoop scoop"

fn describe(command: Command) -> Text {
  match command {
    :lamp(lamp, light) => "{Lamp.all[Int(lamp)].name} {light.name}"
    :pulse(coil, ms) => "pulse {Coil.all[Int(coil)].name} {ms}ms"
    :hold(coil) => "hold {Coil.all[Int(coil)].name}"
    :release(coil) => "release {Coil.all[Int(coil)].name}"
    :score(player, points) => "{points} to player {Int(player) + 1}"
  }
}

fn report(cause: Str, commands: [Command]) -> Text {
  "{cause.pad_end(9)}{commands.map(describe).join(", ")}".trim_end()
}

fn play(switches: [Switch]) -> List<Text> {
  var machine = Machine(gold_mine.rules())
  var lines: List<Text> = [report("power", machine.start())]
  for switch in switches {
    lines.push(report(switch.name, machine.hit(wiring.event(switch))))
  }

  lines
}

fn main() -> u8 {
  var names = Env.args().map(arg => arg.utf8_lossy())
  if names.is_empty() { names = sample.words().map(word => copy word) }
  var switches = List<Switch>()
  for name in names {
    switches.push(Switch.from_name(name) else {
      Log.line("there's no switch called {name}")
      return 2
    })
  }

  for line in play(switches) { Console.print(line) }
  0
}
