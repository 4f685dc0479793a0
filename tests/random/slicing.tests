// Compares whole steps with sliced ones, under random rules. This asks nothing of the model, so it
// would still notice a mistake that the two shared.
import random { Rng }
import statechart { Command, Event, Machine }
import ../support/compare { Outcome, play, step }
import ../support/tables { SmallCount, Style, Table, event_count, random_options }

fn step_in_slices(edit machine: Machine, edit rng: Rng, ms: Int) -> Outcome {
  var sent = List<Command>(), remaining = ms
  loop {
    slice = rng.between(0, min(remaining, 7))
    outcome = step(edit machine, u16(slice))
    :commands(commands) = outcome else return outcome
    sent.extend(commands)
    remaining -= slice
    if remaining == 0 { return :commands(sent) }
  }
}

test "it makes no difference how the time between hits is sliced" (seed: u64, count: SmallCount) {
  var rng = random.new(seed)
  style = Style { timer_count: count, longest_timer: 20, change_chance: each(0.0, 0.4) }
  table = Table.random(edit rng, count, style)
  var whole = Machine(table.rules, random_options), sliced = Machine(table.rules, random_options)
  for _ in 0..40 {
    (event, ms) = (Event(rng.below(event_count)), rng.below(30))
    expect play(edit whole, event) == play(edit sliced, event)
    expect step(edit whole, u16(ms)) == step_in_slices(edit sliced, edit rng, ms)
    expect whole.active_names() == sliced.active_names() and whole.player() == sliced.player()
    for timer in table.plan.timers {
      expect whole.time_left(timer.handle) == sliced.time_left(timer.handle)
    }
  }
}
