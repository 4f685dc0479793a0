// Changes of player: when they're allowed, and whose memory and points are whose.
import random
import statechart { BadRule, Event, Machine, Op, Options, Rules }
import ./support/helpers { started }
import ./support/model { PlannedTransition }
import ./support/tables { SmallCount, Table }

const drain = Event(10)
const start_button = Event(11)

type Few = Int where 0 <= it < 3
type Play = advance(Few) | pass_to(Few) | new_game

// There are three ladders side by side, and only the first two remember. A hit climbs a rung.
test "a returning player gets back exactly what they left" (plays: List<Play>) {
  var rules = Rules()
  ball = rules.parallel(rules.top(), "ball")
  hits = rules.player_variable(100)
  all_hits = rules.variable()
  ladders = [
    rules.state(ball, "child", remembers: :child),
    rules.state(rules.parallel(ball, "everything", remembers: :everything), "inner"),
    rules.state(ball, "nothing"),
  ]

  count: List<Op> = [hits, all_hits].flat_map(n => [:load(n), :push(1), :add, :store(n)])
  rungs = ladders.map(ladder => List.filled_by(5, _ => rules.state(ladder, "rung")))
  for n in 0..3 {
    for rung in 0..5 {
      rules.move(rungs[n][rung], Event(n), rungs[n][(rung + 1) % 5], count)
    }

    rules.move(ball, Event(20 + n), ball, [:push(n), :set_player])
  }

  rules.move(ball, start_button, ball, [:new_game])
  var machine = started(rules, Options { players: 3 })
  var player = 0, heights = [[0; 3]; 3], counts = [100; 3], total = 0
  for next_play in plays {
    match next_play {
      :advance(ladder) => {
        _ = machine.hit(Event(ladder))
        heights[player][ladder] += 1
        counts[player] += 1
        total += 1
      }
      :pass_to(next) => {
        _ = machine.hit(Event(20 + next))
        player = next
        heights[player][2] = 0
      }
      :new_game => {
        _ = machine.hit(start_button)
        (player, heights, counts) = (0, [[0; 3]; 3], [100; 3])
      }
    }

    expect machine.player() == player
    for n in 0..3 {
      expect rungs[n].filter(rung => machine.is_active(rung)) == [rungs[n][heights[player][n] % 5]]
      expect machine.value_for(u8(n), hits) == counts[n]
      expect machine.value_for(u8(n), all_hits) == total
    }
  }
}

test "exit actions belong to the outgoing player, and entry actions to the incoming one" {
  var rules = Rules()
  ball = rules.state(rules.top(), "ball")
  rules.on_entry(ball, [:push(1), :score])
  rules.on_exit(ball, [:push(500), :score])
  rules.move(ball, drain, ball, [:player, :push(1), :add, :set_player])

  var machine = Machine(rules, Options { players: 2 })
  expect machine.start() == [:score(0, 1)]
  expect machine.hit(drain) == [:score(0, 500), :score(1, 1)]
  expect machine.hit(drain) fails :no_such_player(2)
  expect machine.start() == [:score(0, 1)]
}

test "the player can't change while a mode that remembers could be active" {
  var rules = Rules()
  game = rules.parallel(rules.top(), "game")
  turn = rules.state(game, "turn")
  _ = rules.state(game, "heist", remembers: :child)
  action = if each(true, false) { [Op.new_game].list() } else { [Op.push(1), :set_player].list() }
  var leaves_it = copy rules
  leaves_it.move(turn, drain, game, action)
  expect Machine(leaves_it) succeeds

  if each(true, false) {
    rules.move(turn, drain, turn, action)
  } else {
    rules.react(turn, drain, action)
  }

  expect Machine(rules) fails BadRule {
    state: "turn",
    part: :action(drain),
    flaw: :mode_stays_active("heist"),
  }
}

test "a mode that's a sibling of the source is no obstacle, even in a region" {
  var rules = Rules()
  turn = rules.state(rules.parallel(rules.top(), "table"), "turn")
  rules.react(rules.state(turn, "between balls"), drain, [:push(1), :set_player])
  _ = rules.state(turn, "heist", remembers: :child)
  expect Machine(rules) succeeds
}

test "an entry action can't change the player" {
  var rules = Rules()
  rules.on_entry(rules.top(), [:new_game])
  expect Machine(rules) fails BadRule { state: "top", part: :entry, flaw: :outside_transition }
}

// The rest of a hit that changes the player is the incoming player's.
test "a region after the one that changes the player acts for the incoming player" {
  var rules = Rules()
  game = rules.parallel(rules.top(), "game")
  rules.react(rules.state(game, "before"), drain, [:push(100), :score])
  rules.react(rules.state(game, "turn"), drain, [:push(1), :set_player])
  rules.react(rules.state(game, "after"), drain, [:push(500), :score], when: [:player, :is_zero])

  var machine = started(rules)
  expect machine.hit(drain) == [:score(0, 100), :score(1, 500)]
}

test "an event that the outgoing player's exit action raised acts for the incoming player" {
  var rules = Rules()
  (ball, count_bonus) = (rules.state(rules.top(), "ball"), Event(100))
  rules.on_exit(ball, [:raise(count_bonus)])
  rules.react(rules.top(), count_bonus, [:push(500), :score])
  rules.move(ball, drain, ball, [:push(1), :set_player])

  var machine = started(rules)
  expect machine.hit(drain) == [:score(1, 500)]
}

test "a change of player is refused only if a mode could stay active" (
  seed: u64,
  count: SmallCount,
) {
  var rng = random.new(seed)
  var table = Table.random(edit rng, count)
  source = rng.below(count)
  target = table.random_target(edit rng, source)
  table.add(PlannedTransition { source, event: Event(0), target, action: [:new_game], when: [] })
  if table.plan.leaves_every_mode(source, target) {
    expect Machine(table.rules) succeeds
  } else {
    expect Machine(table.rules) fails BadRule { flaw: :mode_stays_active(_), .. }
  }
}
