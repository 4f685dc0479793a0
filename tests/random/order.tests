// Watches the order of exits, entries and raised events, under random rules. These ask nothing of
// the model, so they would still notice a mistake that the two shared.
import random
import statechart { Command, Event, Fault, Machine, Options }
import ../support/compare { Outcome, play }
import ../support/model { Plan }
import ../support/tables { SmallCount, Style, Table, event_count }

const max_raised = 20

// Follows one event's commands, as someone who watched the states' lamps would.
fn watch(plan: Plan, edit lit: Set<Int>, commands: [Command]) {
  var left = Set<Int>(), entered = Set<Int>()
  for command in commands {
    :lamp(lamp, light) = command else continue
    state = Int(lamp)
    expect plan.children(state).all(child => not lit.has(child))
    expect state == 0 or lit.has(plan.states[state].parent else 0)
    if light is :on {
      expect lit.add(state) and entered.add(state)
    } else {
      expect lit.swap_remove(state) and left.add(state) and not entered.has(state)
    }
  }

  expect lit.has(0)
  for state in lit {
    children = plan.children(state)
    wanted = if plan.states[state].is_parallel { children.size } else { min(children.size, 1) }
    expect children.count(child => lit.has(child)) == wanted
  }
}

// A machine whose rules only report the events that they would raise. Its host gives it those one
// call at a time, so each has to finish before the next begins, and can be watched by itself.
type Relay { plan: Plan, machine: Machine, lit: Set<Int> = Set(), raised_count: Int = 0 }

fn Relay.play(edit self, hit: Event) -> Outcome {
  var events: List<Event> = [hit], sent = List<Command>(), handled = 0
  while handled < events.size {
    if events.size - 1 > max_raised { return :fault(Fault.too_many_raised) }
    outcome = play(edit @machine, events[handled])
    :commands(commands) = outcome else return outcome
    watch(@plan, edit @lit, commands)
    for command in commands {
      if command is :pulse(coil, 0) { events.push(Event(Int(coil))) } else { sent.push(command) }
    }

    handled += 1
  }

  @raised_count += events.size - 1
  :commands(sent)
}

// Returns how many events were raised by the hits that finished.
fn watch_game(seed: u64, state_count: Int) -> Int {
  var rng = random.new(seed), same_rng = random.new(seed)
  style = Style { raise_chance: 0.12 }
  table = Table.random(edit rng, state_count, style)
  twin = Table.random(edit same_rng, state_count, Style { ..style, raises: false })
  unstarted = Machine(twin.rules)
  var machine = Machine(table.rules, Options { max_raised })
  var relay = Relay { plan: twin.plan, machine: unstarted }
  for _ in 0..60 {
    hit = Event(rng.below(event_count))
    expect play(edit machine, hit) == relay.play(hit)
    if not machine.is_running { (relay.machine, relay.lit) = (unstarted, Set()) }
  }

  relay.raised_count
}

test "states are left inside out and entered outside in, once" (seed: u64, count: SmallCount) {
  _ = watch_game(seed, count)
}

test "each raised event finishes before the next begins" {
  first = each(0..4) * 50
  var raised_count = 0
  for seed in first..first + 50 { raised_count += watch_game(u64(seed), 14) }

  // The games would agree for no good reason if they raised next to nothing.
  expect raised_count > 200
}
