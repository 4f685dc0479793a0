// Plays random rules of many styles on a machine and on the plain model.
import ../support/compare { Trial }
import ../support/tables { SmallCount, Style }

test "small random rules do what the plain model does" (seed: u64, state_count: SmallCount) {
  Trial(seed, state_count).agrees_with_model()
}

// Nested memories seldom meet in random rules, so this tries more of them than a generated test
// does.
test "hundreds of middling rules do what the plain model does" {
  first = each(0..20) * 30
  for seed in first..first + 30 { Trial(u64(seed), 14).agrees_with_model() }
}

test "rules whose states fill one word or spill over several do what the plain model does" {
  Trial(u64(each(0..4)), each(63, 64, 65, 128, 200)).agrees_with_model(hit_count: 40)
}

test "rules with long actions, and numbers that barely fit, do what the plain model does" {
  first = each(0..10) * 40
  for seed in first..first + 40 {
    Trial(u64(seed), 5, Style { more_effects: 0.7, edge_numbers: 0.06 })
      .agrees_with_model(hit_count: 40)
  }
}

test "actions that are empty, or go on after a change of player, do what the plain model's do" (
  seed: u64,
  state_count: SmallCount,
) {
  Trial(seed, state_count, Style { is_irregular: true }).agrees_with_model()
}

test "deep rules, with many memories inside one another, do what the plain model does" {
  (latest_parents, first) = (each(2, 4), each(0..5) * 20)
  for seed in first..first + 20 {
    Trial(u64(seed), 20, Style { latest_parents, is_irregular: true }).agrees_with_model()
  }
}

// Blocks and tests can name only the first 4,096 registers, so these have some on each side of
// that.
test "rules with thousands of variables do what the plain model does" {
  spare_variables = each(4070, 4080, 4086, 4089, 4091, 4096)
  for seed in 0..20 {
    Trial(u64(seed), 8, Style { spare_variables }).agrees_with_model(hit_count: 40)
  }
}

test "small rules with timers do what the plain model does" (
  seed: u64,
  state_count: SmallCount,
  timer_count: SmallCount,
  is_irregular: Bool,
) {
  Trial(seed, state_count, Style { timer_count, is_irregular, coil_count: 40 }).agrees_with_model()
}

// Short timers often fall due together, and long ones are often left with time to run.
test "hundreds of middling rules with timers, and deep ones, do what the plain model does" {
  (longest_timer, latest_parents, first) = (each(4, 40), each(3, 14), each(0..5) * 20)
  for seed in first..first + 20 {
    Trial(u64(seed), 14, Style { timer_count: 14, longest_timer, latest_parents })
      .agrees_with_model()
  }
}

test "rules with timers that are spread over many words do what the plain model does" {
  Trial(u64(each(0..10)), 16, Style { timer_count: 20, most_idle: 200 }).agrees_with_model()
}

test "small rules whose actions change the timers do what the plain model does" (
  seed: u64,
  state_count: SmallCount,
  timer_count: SmallCount,
  is_irregular: Bool,
) {
  Trial(seed, state_count, Style { timer_count, is_irregular, change_chance: 0.4 })
    .agrees_with_model()
}

// With few states and many raised events, timers often make each other due without end.
test "hundreds of rules that change timers, some of them spread out, do what the plain model does" {
  (state_count, most_idle, raise_chance) = each((3, 0, 0.2), (14, 0, 0.04), (8, 200, 0.04))
  style = Style {
    timer_count: 10,
    longest_timer: each(4, 40),
    change_chance: 0.5,
    most_idle,
    raise_chance,
  }

  first = each(0..3) * 20
  for seed in first..first + 20 { Trial(u64(seed), state_count, style).agrees_with_model() }
}

// With long actions and few coils, a timer often releases one that its state holds.
test "rules whose timers let go of their states' coils do what the plain model does" {
  style = Style { timer_count: 12, more_effects: 0.8, coil_count: 3, change_chance: each(0.0, 0.4) }
  first = each(0..3) * 20
  for seed in first..first + 20 { Trial(u64(seed), 8, style).agrees_with_model() }
}

// These limits are low enough to be met often, and sometimes at the same event as another limit.
test "rules whose steps may have few events do what the plain model does" {
  style = Style { timer_count: 10, raise_chance: 0.15, change_chance: each(0.0, 0.5) }
  max_step_events = each(0, 1, 3, 8, 30)
  for seed in 0..20 {
    Trial(u64(seed), 5, style).agrees_with_model(max_step_events: max_step_events)
  }
}
