// Random rules that have timers.
import random { Rng }
import statechart { Command, Event, Machine }
import ./support/compare { Outcome, Trial, play, step }
import ./support/tables { SmallCount, Style, Table, event_count, random_options }

test "small rules with timers do what the plain model does" (
  seed: u64,
  state_count: SmallCount,
  timer_count: SmallCount,
  is_irregular: Bool,
) {
  Trial(seed, state_count, Style { timer_count, is_irregular, coil_count: 40 }).agrees_with_model()
}

// Short timers often fall due together, and long ones are often left with time to run.
test "so do hundreds of middling ones, and deep ones" {
  (longest_timer, latest_parents, first) = (each(4, 40), each(3, 14), each(0..5) * 20)
  for seed in first..first + 20 {
    Trial(u64(seed), 14, Style { timer_count: 14, longest_timer, latest_parents })
      .agrees_with_model()
  }
}

test "so do rules that are spread over many words" {
  Trial(u64(each(0..10)), 16, Style { timer_count: 20, most_idle: 200 }).agrees_with_model()
}

test "so do small rules whose actions change the timers" (
  seed: u64,
  state_count: SmallCount,
  timer_count: SmallCount,
  is_irregular: Bool,
) {
  Trial(seed, state_count, Style { timer_count, is_irregular, change_chance: 0.4 })
    .agrees_with_model()
}

// With few states and many raised events, timers often make each other due without end.
test "so do hundreds more of those, and ones that are spread over many words" {
  (state_count, most_idle, raise_chance) = each((3, 0, 0.2), (14, 0, 0.04), (8, 200, 0.04))
  style = Style {
    timer_count: 10,
    longest_timer: each(4, 40),
    change_chance: 0.5,
    most_idle,
    raise_chance,
  }

  first = each(0..3) * 20
  for seed in first..first + 20 { Trial(u64(seed), state_count, style).agrees_with_model() }
}

// With long actions and few coils, a timer often releases one that its state holds.
test "so do rules whose timers let go of their states' coils" {
  style = Style { timer_count: 12, more_effects: 0.8, coil_count: 3, change_chance: each(0.0, 0.4) }
  first = each(0..3) * 20
  for seed in first..first + 20 { Trial(u64(seed), 8, style).agrees_with_model() }
}

// These limits are low enough to be met often, and sometimes at the same event as another limit.
test "so do rules whose steps may have few events" {
  style = Style { timer_count: 10, raise_chance: 0.15, change_chance: each(0.0, 0.5) }
  max_step_events = each(0, 1, 3, 8, 30)
  for seed in 0..20 {
    Trial(u64(seed), 5, style).agrees_with_model(max_step_events: max_step_events)
  }
}

fn step_in_slices(edit machine: Machine, edit rng: Rng, ms: Int) -> Outcome {
  var sent = List<Command>(), remaining = ms
  loop {
    slice = rng.between(0, min(remaining, 7))
    outcome = step(edit machine, u16(slice))
    :commands(commands) = outcome else return outcome
    sent.extend(commands)
    remaining -= slice
    if remaining == 0 { return :commands(sent) }
  }
}

// This asks nothing of the model, so it would still notice a mistake that the two shared.
test "it makes no difference how the time between hits is sliced" (seed: u64, count: SmallCount) {
  var rng = random.new(seed)
  style = Style { timer_count: count, longest_timer: 20, change_chance: each(0.0, 0.4) }
  table = Table.random(edit rng, count, style)
  var whole = Machine(table.rules, random_options), sliced = Machine(table.rules, random_options)
  for _ in 0..40 {
    (event, ms) = (Event(rng.below(event_count)), rng.below(30))
    expect play(edit whole, event) == play(edit sliced, event)
    expect step(edit whole, u16(ms)) == step_in_slices(edit sliced, edit rng, ms)
    expect whole.active_names() == sliced.active_names() and whole.player() == sliced.player()
    for timer in table.plan.timers {
      expect whole.time_left(timer.handle) == sliced.time_left(timer.handle)
    }
  }
}
