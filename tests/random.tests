import random
import statechart { BadRule, Event, Machine, Options }
import ./support/compare { play_both, restart_both }
import ./support/model { Model, PlannedTransition, player_count }
import ./support/tables { Style, Table, event_count }

type SmallCount = Int where 1 <= it <= 24

fn agrees_with_model(seed: u64, state_count: Int, hit_count: Int, style: Style = Style {}) {
  var rng = random.new(seed)
  table = Table.random(edit rng, state_count, style)
  var machine = Machine(table.rules, Options { players: player_count, max_raised: 20 })
  var model = Model { plan: table.plan, max_raised: 20 }
  for _ in 0..hit_count {
    play_both(edit machine, edit model, Event(rng.below(event_count)))
  }

  // Nothing of that game may show in the next.
  restart_both(edit machine, edit model)
  for _ in 0..hit_count / 4 {
    play_both(edit machine, edit model, Event(rng.below(event_count)))
  }
}

test "small random rules do what the plain model does" (seed: u64, state_count: SmallCount) {
  agrees_with_model(seed, state_count, 60)
}

// Nested memories seldom meet in random rules, so this tries more of them than a generated test
// does.
test "so do hundreds of middling ones" {
  first = each(0..20) * 30
  for seed in first..first + 30 { agrees_with_model(u64(seed), 14, 60) }
}

test "so do rules whose states fill one word or spill over several" {
  agrees_with_model(u64(each(0..4)), each(63, 64, 65, 128, 200), 40)
}

test "so do rules with long actions, and numbers at the edges of what fits" {
  first = each(0..10) * 40
  for seed in first..first + 40 {
    agrees_with_model(u64(seed), 5, 40, Style { more_effects: 0.7, edge_numbers: 0.06 })
  }
}

test "so do rules whose actions are empty, or go on after a change of player" (
  seed: u64,
  state_count: SmallCount,
) {
  agrees_with_model(seed, state_count, 60, Style { is_irregular: true })
}

test "so do deep rules, where many memories lie inside one another" {
  (latest_parents, first) = (each(2, 4), each(0..5) * 20)
  for seed in first..first + 20 {
    agrees_with_model(u64(seed), 20, 60, Style { latest_parents, is_irregular: true })
  }
}

// Blocks and tests can name only the first 4,096 registers, so these have some on each side of
// that.
test "so do rules with thousands of variables" {
  spare_variables = each(4070, 4080, 4086, 4089, 4091, 4096)
  for seed in 0..20 {
    agrees_with_model(u64(seed), 8, 40, Style { spare_variables })
  }
}

test "a change of player is refused only if a mode could stay active" (
  seed: u64,
  count: SmallCount,
) {
  var rng = random.new(seed)
  var table = Table.random(edit rng, count)
  source = rng.below(count)
  target = table.random_target(edit rng, source)
  table.add(PlannedTransition { source, event: Event(0), target, action: [:new_game], when: [] })
  if table.plan.leaves_every_mode(source, target) {
    expect Machine(table.rules) succeeds
  } else {
    expect Machine(table.rules) fails BadRule { flaw: :mode_stays_active(_), .. }
  }
}
