// Gives a machine and the plain model the same hits and steps.
import random { Rng }
import statechart { Command, Event, Fault, Machine, Options }
import ./model { Model }
import ./tables { Style, Table, event_count, random_options }

pub type Outcome = commands(List<Command>) | fault(Fault)

fn outcome(call: fn() -> List<Command> fails Fault) -> Outcome {
  :commands(call() catch fault { return :fault(fault) })
}

// Gives a machine a hit, or starts it if it isn't running.
pub fn play(edit machine: Machine, event: Event) -> Outcome {
  outcome(() => if machine.is_running { machine.hit(event).list() } else { machine.start().list() })
}

// Plays both, and compares all that a caller can see. The variables can still be read after a
// fault, so they have to show just the effects that came before it.
pub fn play_both(edit machine: Machine, edit model: Model, event: Event) {
  expected = outcome(() => if machine.is_running { model.hit(event) } else { model.start() })
  expect play(edit machine, event) == expected
  expect_alike(machine, model, expected)
}

// Gives a machine a step. One that isn't running refuses it.
pub fn step(edit machine: Machine, ms: u16) -> Outcome { outcome(() => machine.step(ms).list()) }

fn step_both(edit machine: Machine, edit model: Model, ms: u16) {
  expected = if machine.is_running { outcome(() => model.step(ms)) } else { :fault(:not_running) }
  expect step(edit machine, ms) == expected
  expect_alike(machine, model, expected)
}

// Starts both again, even in the middle of a game.
fn restart_both(edit machine: Machine, edit model: Model) {
  expected = outcome(() => model.start())
  expect outcome(() => machine.start().list()) == expected
  expect_alike(machine, model, expected)
}

fn expect_alike(machine: Machine, model: Model, expected: Outcome) {
  expect machine.is_running == (expected is :commands(_))
  expect machine.player() == model.player
  for each in model.plan.variables {
    expect machine.value(each.handle) == model.value_for(model.player, each.handle)
    for player in 0..model.players {
      expect machine.value_for(u8(player), each.handle) == model.value_for(player, each.handle)
    }
  }

  for index, state in model.plan.states {
    expect machine.is_active(state.handle) == (machine.is_running and model.active.has(index))
  }

  for index, timer in model.plan.timers {
    left = if machine.is_running { model.countdowns.get(index) else 0 } else { 0 }
    expect machine.time_left(timer.handle) == left
  }
}

// Random rules, and what's left of the random numbers for playing them.
pub data Trial { table: Table, rng: Rng }

pub fn Trial.new(seed: u64, state_count: Int, style: Style = Style {}) -> Trial {
  var rng = random.new(seed)
  table = Table.random(edit rng, state_count, style)
  Trial { table, rng }
}

// Plays a game of that many hits on both, and then a shorter one, in which nothing of the first may
// show. If the rules have timers, a step follows each hit.
pub fn Trial.agrees_with_model(self, hit_count: Int = 60, max_step_events: Size = 1_000_000) {
  var machine = Machine(@table.rules, Options { ..random_options, max_step_events })
  var rng = copy @rng
  var model = Model { plan: @table.plan, max_raised: random_options.max_raised, max_step_events }
  expect machine.releases() == @table.plan.releases()
  for game, length in [hit_count, hit_count / 4] {
    if game > 0 { restart_both(edit machine, edit model) }
    for _ in 0..length {
      play_both(edit machine, edit model, Event(rng.below(event_count)))
      if not @table.plan.timers.is_empty() {
        step_both(edit machine, edit model, u16(rng.below(6)))
      }
    }

    // The model doesn't have the idle states, so it can't notice one that's active.
    expect not machine.active_names().has("idle")
  }
}
