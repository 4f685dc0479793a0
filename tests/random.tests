import random
import statechart { BadRule, Event, Machine }
import ./support/compare { Trial }
import ./support/model { PlannedTransition }
import ./support/tables { SmallCount, Style, Table }

test "small random rules do what the plain model does" (seed: u64, state_count: SmallCount) {
  Trial(seed, state_count).agrees_with_model()
}

// Nested memories seldom meet in random rules, so this tries more of them than a generated test
// does.
test "so do hundreds of middling ones" {
  first = each(0..20) * 30
  for seed in first..first + 30 { Trial(u64(seed), 14).agrees_with_model() }
}

test "so do rules whose states fill one word or spill over several" {
  Trial(u64(each(0..4)), each(63, 64, 65, 128, 200)).agrees_with_model(hit_count: 40)
}

test "so do rules with long actions, and numbers at the edges of what fits" {
  first = each(0..10) * 40
  for seed in first..first + 40 {
    Trial(u64(seed), 5, Style { more_effects: 0.7, edge_numbers: 0.06 })
      .agrees_with_model(hit_count: 40)
  }
}

test "so do rules whose actions are empty, or go on after a change of player" (
  seed: u64,
  state_count: SmallCount,
) {
  Trial(seed, state_count, Style { is_irregular: true }).agrees_with_model()
}

test "so do deep rules, where many memories lie inside one another" {
  (latest_parents, first) = (each(2, 4), each(0..5) * 20)
  for seed in first..first + 20 {
    Trial(u64(seed), 20, Style { latest_parents, is_irregular: true }).agrees_with_model()
  }
}

// Blocks and tests can name only the first 4,096 registers, so these have some on each side of
// that.
test "so do rules with thousands of variables" {
  spare_variables = each(4070, 4080, 4086, 4089, 4091, 4096)
  for seed in 0..20 {
    Trial(u64(seed), 8, Style { spare_variables }).agrees_with_model(hit_count: 40)
  }
}

test "a change of player is refused only if a mode could stay active" (
  seed: u64,
  count: SmallCount,
) {
  var rng = random.new(seed)
  var table = Table.random(edit rng, count)
  source = rng.below(count)
  target = table.random_target(edit rng, source)
  table.add(PlannedTransition { source, event: Event(0), target, action: [:new_game], when: [] })
  if table.plan.leaves_every_mode(source, target) {
    expect Machine(table.rules) succeeds
  } else {
    expect Machine(table.rules) fails BadRule { flaw: :mode_stays_active(_), .. }
  }
}
