// Random rules whose states are spread over several of the windows that a hit tests at once.
// test/windows.sh runs these again in an optimized build, which does that with vectors.
import ../../chart { window_size }
import ../../draft
import ../support/compare { Trial }
import ../support/tables { Style }

// Whether any event's listeners take more than one window.
fn is_spread(trial: Trial) -> Bool {
  draft.compile(trial.table.rules).windows.any(window => window.next != 0)
}

test "rules that are spread over several windows do what the plain model does" {
  set_time_limit(120s)
  first = each(0..8) * 10
  var spread_count = 0
  for seed in first..first + 10 {
    trial = Trial(u64(seed), 16, Style { most_idle: 64 * window_size })
    trial.agrees_with_model()
    spread_count += Int(is_spread(trial))
  }

  expect spread_count >= 5
}

test "rules whose windows have listeners in many words do what the plain model does" {
  set_time_limit(120s)
  trial = Trial(u64(each(0..6)), 90, Style { most_idle: 150 })
  trial.agrees_with_model()
  expect is_spread(trial)
}

test "rules with any number of idle states between their own do what the plain model does" (
  seed: u64,
  most_idle: u8,
) {
  Trial(seed, 12, Style { most_idle: 4 * Int(most_idle) }).agrees_with_model()
}
