// Wizard Hall, a made-up table whose rules are as deep as any real one's. A seed fills in the
// details, so that the transitions differ from one another as handwritten ones would.
//
//   attract
//   game
//     ball (parallel)
//       saver: armed, spent
//       3 scoring regions, for the bumpers, slings and spinners, each with 6 levels
//       8 banks of targets, lanes or ramps, each with 3 levels of 4 stages
//       4 arenas, each of them idle or in one of its 10 modes, which have 4 phases of 4 steps
//     bonus
import random { Rng }
import statechart { Coil, Event, Lamp, Light, Memory, Op, Rules, State, Variable }

pub const lamp_count = 64
pub const coil_count = 16
pub const player_count = 4
const balls_in_game = 12

// A run of events of one kind.
data Group { first: Int, count: Int }

fn Group.event(self, index: Int) -> Event { Event(@first + index) }
fn Group.any(self, edit rng: Rng) -> Event { @event(rng.below(@count)) }

// The 64 switches. `scoring` has the bumpers, slings and spinners, and `shots` the targets, lanes
// and ramps. Only attract mode and the last steps of the modes want the `quiet` ones.
const scoring = Group { first: 0, count: 12 }
const shots = Group { first: 12, count: 32 }
const quiet = Group { first: 44, count: 17 }
const tick = Event(61)
const drain = Event(62)
const start = Event(63)

// The rules raise these themselves.
const awards = Group { first: 64, count: 8 }
const turn_over = Event(72)

type Author {
  rng: Rng,
  rules: Rules = Rules(),

  // Counters go up until they're reset, dials go round from 0 to 7, and factors are from 1 to 5.
  counters: List<Variable> = [],
  dials: List<Variable> = [],
  factors: List<Variable> = [],

  // The states that conditions ask about.
  landmarks: List<State> = [],
}

pub fn rules(seed: u64 = 1) -> Rules {
  var author = Author { rng: random.new(seed) }
  author.add_game()
  take author.rules
}

fn Author.add_game(edit self) {
  @counters = @variables(14, 0)
  @dials = @variables(9, 0)
  @factors = @variables(6, 1)
  balls = @rules.variable()
  bonus_points = @rules.player_variable(1000)

  attract = @lit_state(@rules.top(), "attract")
  game = @rules.state(@rules.top(), "game")
  ball = @rules.parallel(game, "ball")
  bonus = @lit_state(game, "bonus")
  for index in 0..quiet.count { @rules.react(attract, quiet.event(index), [@lamp()]) }
  @rules.move(attract, start, game, [:new_game, :push(1), :store(balls)])
  @rules.on_entry(ball, [:hold(Coil(0)), :pulse(Coil(1), 30)])
  @rules.on_exit(ball, [:release(Coil(0))])
  @rules.move(ball, drain, bonus, [:load(bonus_points), @load(@factors), :multiply, :score])
  @rules.on_entry(bonus, [:raise(turn_over)])

  next_player: List<Op> = [:player, :push(1), :add, :push(player_count), :remainder, :set_player]
  has_balls_left: List<Op> = [:load(balls), :push(balls_in_game), :less]
  @rules.move(bonus, turn_over, ball, increase(balls, 1) + next_player, has_balls_left)
  @rules.move(bonus, turn_over, attract)

  @add_saver(ball)
  for number in 0..3 { @add_scoring(ball, Group { first: number * 4, count: 4 }) }
  for number in 0..8 {
    @add_bank(ball, Group { first: shots.first + number * 4, count: 4 })
  }

  for _ in 0..4 { @add_arena(ball) }
}

// Adds that many variables for the table, and as many for each player.
fn Author.variables(edit self, count: Int, initial: Int) -> List<Variable> {
  List.filled_by(count, _ => @rules.variable(initial))
    + List.filled_by(count, _ => @rules.player_variable(initial))
}

fn Author.add_saver(edit self, ball: State) {
  saver = @rules.state(ball, "saver")
  armed = @lit_state(saver, "armed")
  spent = @rules.state(saver, "spent")
  seconds = @counters.remove(0)
  @rules.on_entry(armed, [:push(5), :store(seconds)])
  @rules.move(armed, tick, spent, when: [:load(seconds), :push(1), :equal])
  @rules.react(armed, tick, [:load(seconds), :push(1), :subtract, :store(seconds)])
  @landmarks.push(armed)
}

// Each of these switches always scores or counts, and a level may do better for it.
fn Author.add_scoring(edit self, ball: State, switches: Group) {
  region = @rules.state(ball, "scoring", remembers: :child)
  levels = List.filled_by(6, _ => @lit_state(region, "level"))
  for index in 0..switches.count {
    event = switches.event(index)
    @rules.react(region, event, @action())
    for level in levels {
      if @rng.chance(0.5) { @rules.react(level, event, @action(), @maybe_condition()) }
    }
  }

  for index, level in levels { @move(level, awards.any(edit @rng), levels[(index + 1) % 6]) }
}

fn Author.add_bank(edit self, ball: State, switches: Group) {
  bank = @rules.state(ball, "bank", remembers: @pick([Memory.everything, :child, :nothing]))
  levels = List.filled_by(3, _ => @lit_state(bank, "level"))
  @landmarks.push(levels[1])
  for number, level in levels {
    stages = List.filled_by(4, _ => @lit_state(level, "stage"))
    for index, stage in stages {
      next = stages.get(index + 1) else levels[(number + 1) % 3]
      for _ in 0..3 { @move(stage, switches.any(edit @rng), next) }
    }
  }

  for index in 0..switches.count { @rules.react(bank, switches.event(index), @action()) }
}

fn Author.add_arena(edit self, ball: State) {
  arena = @rules.state(ball, "arena", remembers: :child)
  idle = @rules.state(arena, "idle")
  for number in 0..10 {
    remembers: Memory = if number < 6 {
      :everything
    } else if number < 8 {
      :child
    } else {
      :nothing
    }

    // The first is a multiball, whose phases all run at once.
    mode = if number == 0 {
      @rules.parallel(arena, "multiball", remembers)
    } else {
      @rules.state(arena, "mode", remembers)
    }

    @move(idle, shots.any(edit @rng), mode)
    @add_mode(mode, idle, has_turns: number != 0)
  }
}

fn Author.add_mode(edit self, mode: State, idle: State, has_turns: Bool) {
  @landmarks.push(mode)
  timer = @pick(@counters)
  @rules.light(mode, Lamp(@rng.below(lamp_count)), :flashing)
  @rules.on_entry(mode, [:push(0), :store(timer), @pulse()])
  @rules.move(mode, tick, idle, @action(), when: [:load(timer), :push(20), :at_least])
  @rules.react(mode, tick, increase(timer, 1))
  for _ in 0..4 { @react(mode, scoring) }
  @react(mode, awards)

  phases = List.filled_by(4, _ => @lit_state(mode, "phase"))
  for number, phase in phases {
    steps = List.filled_by(4, _ => @lit_state(phase, "step"))
    for _ in 0..3 { @move(phase, shots.any(edit @rng), @pick(steps)) }
    @react(phase, scoring)
    for index, step in steps {
      @react(step, if index == 3 and number == 3 { quiet } else { scoring })
      for _ in 0..@rng.between(1, 2) {
        shot = shots.any(edit @rng)
        if index < 3 or not has_turns {
          @move(step, shot, steps[(index + 1) % 4])
        } else if number < 3 {
          @move(step, shot, phases[number + 1])
        } else {
          @rules.move(step, shot, idle, @action() + [:forget(mode)])
        }
      }
    }
  }
}

fn Author.lit_state(edit self, parent: State, name: Str) -> State {
  state = @rules.state(parent, name)
  if @rng.chance(0.75) { @rules.light(state, Lamp(@rng.below(lamp_count))) }
  state
}

fn Author.react(edit self, state: State, events: Group) {
  @rules.react(state, events.any(edit @rng), @action(), @maybe_condition())
}

// Only a shot raises an event, so no chain of them is endless.
fn Author.move(edit self, from: State, on: Event, to: State) {
  var action = if @rng.chance(0.9) { @action() } else { [] }
  if Int(on) < awards.first and @rng.chance(0.15) { action.push(:raise(awards.any(edit @rng))) }
  @rules.move(from, on, to, action, @maybe_condition())
}

// Returns from 3 to 15 ops, which score or count and may do more.
fn Author.action(edit self) -> List<Op> {
  var ops = if @rng.chance(0.6) { @score() } else { @count() }
  wanted = @rng.between(3, 10)
  while ops.size < wanted {
    more: List<Op> = match @rng.below(10) {
      0..=2 => [@lamp()]
      3 | 4 => [@pulse()]
      5 | 6 => @score()
      else => @count()
    }

    ops = if @rng.chance(0.5) { ops + more } else { more + ops }
  }

  ops
}

fn Author.score(edit self) -> List<Op> {
  points: Op = :push(@pick([10, 50, 100, 1000, 5000]) * @rng.between(1, 10))
  match @rng.below(10) {
    0..=4 => [points, :score]
    5..=7 => [points, @load(@factors), :multiply, :score]
    8 => [@load(@counters), :push(10), :multiply, points, :add, :score]
    else => [@load(@dials), points, :add, @load(@factors), :multiply, :score]
  }
}

fn Author.count(edit self) -> List<Op> {
  counter = @pick(@counters)
  dial = @pick(@dials)
  match @rng.below(20) {
    0..=10 => increase(counter, @pick([1, 1, 1, 2, 5]))
    11 | 12 => [:load(counter), @load(@factors), :add, :store(counter)]
    13 | 14 => [:push(0), :store(counter)]
    15 | 16 => [:push(@rng.between(1, 5)), :store(@pick(@factors))]
    17 => [:push(@rng.below(8)), :store(dial)]
    else => [:load(dial), :push(1), :add, :push(8), :remainder, :store(dial)]
  }
}

fn Author.maybe_condition(edit self) -> List<Op> {
  match @rng.below(30) {
    0..=7 => @comparison()
    8 | 9 => @comparison() + @comparison() + [@pick([Op.both, :either])]
    else => []
  }
}

fn Author.comparison(edit self) -> List<Op> {
  order = @pick([Op.less, :at_least])
  match @rng.below(10) {
    0..=3 => [@load(@counters), :push(@rng.between(2, 12)), order]
    4 => [@load(@dials), :push(@rng.below(8)), :equal]
    5 => [@load(@dials), @load(@factors), order]
    6 => [@load(@counters), :push(@rng.between(2, 5)), :remainder, :is_zero]
    7 => [@load(@dials)]
    8 => [:active(@pick(@landmarks))]
    else => [:active(@pick(@landmarks)), :is_zero]
  }
}

fn Author.lamp(edit self) -> Op { :lamp(Lamp(@rng.below(lamp_count)), @pick(Light.all)) }

fn Author.pulse(edit self) -> Op {
  :pulse(Coil(@rng.between(2, coil_count - 1)), @pick([u16(20), 30]))
}

fn Author.load(edit self, variables: [Variable]) -> Op { :load(@pick(variables)) }
fn Author.pick<T: Copy>(edit self, items: [T]) -> T { items[@rng.below(items.size)] }

fn increase(variable: Variable, amount: Int) -> List<Op> {
  [:load(variable), :push(amount), :add, :store(variable)]
}

// Returns the hits of a whole game, in which each ball drains after about `ball_length` of them.
pub fn game(edit rng: Rng, ball_length: Int = 100) -> List<Event> {
  var hits: List<Event> = [start]
  for _ in 0..balls_in_game {
    for _ in 1..rng.between(ball_length / 2, ball_length + ball_length / 2) {
      hits.push(match rng.below(10) {
        0..=5 => scoring.any(edit rng)
        6 | 7 => shots.any(edit rng)
        8 => tick
        else => quiet.any(edit rng)
      })
    }

    hits.push(drain)
  }

  hits
}
