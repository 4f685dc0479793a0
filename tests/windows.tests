// Random rules whose states are spread over several of the windows that a hit tests at once.
// test/windows.sh runs these again in an optimized build, which does that with vectors.
import random
import ../chart { window_size }
import ../commands { Event }
import ../draft
import ../machine { Machine, Options }
import ./support/compare { play_both }
import ./support/model { Model, player_count }
import ./support/tables { Style, Table, event_count }

// Returns whether any event's listeners took more than one window.
fn agrees_when_spread(seed: u64, state_count: Int, most_idle: Int) -> Bool {
  var rng = random.new(seed)
  table = Table.random(edit rng, state_count, Style { most_idle })
  var machine = Machine(table.rules, Options { players: player_count, max_raised: 20 })
  var model = Model { plan: table.plan, max_raised: 20 }
  for _ in 0..60 {
    play_both(edit machine, edit model, Event(rng.below(event_count)))
  }

  expect not machine.active_names().has("idle")
  draft.compile(table.rules).windows.any(window => window.next != 0)
}

test "rules that are spread over several windows do what the plain model does" {
  set_time_limit(120s)
  first = each(0..8) * 10
  var spread_count = 0
  for seed in first..first + 10 {
    spread_count += Int(agrees_when_spread(u64(seed), 16, most_idle: 64 * window_size))
  }

  expect spread_count >= 5
}

test "so do rules whose windows have listeners in many words" {
  set_time_limit(120s)
  expect agrees_when_spread(u64(each(0..6)), 90, most_idle: 150)
}

test "so do any others" (seed: u64, most_idle: u8) {
  _ = agrees_when_spread(seed, 12, 4 * Int(most_idle))
}
