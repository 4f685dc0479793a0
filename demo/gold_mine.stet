// The rules of Gold Mine, a three-ball game for up to four players.
//
//   attract
//   game
//     ball (parallel)
//       saver: armed, spent
//       lanes (parallel, remembered): three lanes, each dark or lit
//       mine (remembered): shaft, seam, jackpot
//     tilted
//     bonus
import statechart { Op, Rules, State, Variable }
import ./wiring { Lamp, Switch, coil, event, lamp }

pub fn rules() -> Rules {
  var table = Rules()
  attract = table.state(table.top(), "attract")
  game = table.state(table.top(), "game")
  ball = table.parallel(game, "ball")
  tilted = table.state(game, "tilted")
  bonus = table.state(game, "bonus")
  table.light(attract, lamp(:press_start), :flashing)
  table.light(tilted, lamp(:tilted))

  multiplier = table.player_variable(1)
  table.on_entry(ball, [:hold(coil(:flippers)), :pulse(coil(:trough), 30)])
  table.on_exit(ball, [:release(coil(:flippers))])
  table.react(ball, event(:bumper), [:pulse(coil(:bumper), 20), :push(100), :score])
  add_saver(edit table, ball)
  add_lanes(edit table, ball, multiplier)
  add_mine(edit table, ball)

  // A tilt kills the flippers and costs the bonus, but the scoop still has to give the ball back.
  table.move(ball, event(:drain), bonus, [:push(1000), :load(multiplier), :multiply, :score])
  table.move(ball, event(:tilt), tilted)
  table.react(tilted, event(:scoop), [:pulse(coil(:scoop), 30)])
  table.move(tilted, event(:drain), bonus)
  table.on_entry(bonus, [:raise(event(:turn_over))])

  players = table.variable()
  round = table.variable()
  table.move(attract, event(:start), game, [
    :new_game,
    :push(1),
    :store(players),
    :push(1),
    :store(round),
  ])
  can_join: List<Op> = [:load(round), :push(1), :equal, :load(players), :push(4), :less, :both]
  table.react(game, event(:start), increase(players, 1), when: can_join)

  next_player: List<Op> = [:player, :push(1), :add]
  table.move(
    bonus,
    event(:turn_over),
    ball,
    next_player + [:set_player],
    when: next_player + [:load(players), :less],
  )
  table.move(bonus, event(:turn_over), ball, increase(round, 1) + [:push(0), :set_player], when: [
    :load(round),
    :push(3),
    :less,
  ])
  table.move(bonus, event(:turn_over), attract)
  table
}

// For the first ten seconds, a drained ball comes back. That move is inside the ball, so it beats
// the ball's own.
fn add_saver(edit table: Rules, ball: State) {
  saver = table.state(ball, "saver")
  armed = table.state(saver, "armed")
  spent = table.state(saver, "spent")
  seconds = table.variable()
  table.light(armed, lamp(:shoot_again), :flashing)
  table.on_entry(armed, [:push(10), :store(seconds)])
  table.move(armed, event(:second), spent, when: [:load(seconds), :push(1), :equal])
  table.react(armed, event(:second), increase(seconds, -1))
  table.move(armed, event(:drain), spent, [:pulse(coil(:trough), 30)])
}

// Lighting all three lanes raises the bonus multiplier, and puts them out again.
fn add_lanes(edit table: Rules, ball: State, multiplier: Variable) {
  lanes = table.parallel(ball, "lanes", remembers: :everything)
  var all_lit: List<Op> = [:push(1)]
  for (switch, light) in [(Switch.lane_a, Lamp.lane_a), (:lane_b, :lane_b), (:lane_c, :lane_c)] {
    lane = table.state(lanes, switch.name)
    dark = table.state(lane, "dark")
    lit = table.state(lane, "lit")
    table.light(lit, lamp(light))
    table.move(dark, event(switch), lit, [:push(500), :score, :raise(event(:lane_lit))])
    all_lit.extend([:active(lit), :both])
  }

  table.move(
    lanes,
    event(:lane_lit),
    lanes,
    increase(multiplier, 1) + [:forget(lanes)],
    when: all_lit,
  )
}

// Each shot to the scoop digs deeper, and the third strikes gold.
fn add_mine(edit table: Rules, ball: State) {
  mine = table.state(ball, "mine", remembers: :child)
  shaft = table.state(mine, "shaft")
  seam = table.state(mine, "seam")
  jackpot = table.state(mine, "jackpot")
  table.light(shaft, lamp(:shaft))
  table.light(seam, lamp(:seam))
  table.light(jackpot, lamp(:jackpot), :flashing)

  eject: Op = :pulse(coil(:scoop), 30)
  table.move(shaft, event(:scoop), seam, [:push(2000), :score, eject])
  table.move(seam, event(:scoop), jackpot, [:push(5000), :score, eject])
  table.move(jackpot, event(:scoop), shaft, [
    :push(50_000),
    :score,
    :pulse(coil(:knocker), 40),
    eject,
  ])
}

fn increase(variable: Variable, amount: Int) -> List<Op> {
  [:load(variable), :push(amount), :add, :store(variable)]
}
