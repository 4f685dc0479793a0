// What must never happen to a table or a player, whatever else its rules do. Each test adds
// something to random rules, and asks nothing of the model.
import random { Rng }
import statechart { Coil, Command, Event, Machine, Timer }
import ../support/compare { play, step }
import ../support/helpers { add_time, readings }
import ../support/tables { SmallCount, Style, Table, event_count, random_options }

const busy = Style { timer_count: 6, raise_chance: 0.1, change_chance: 0.2 }

// The random rules hold no coil from here up.
const first_magnet = 100

// Notes when each magnet that's on was last told to hold.
fn watch_magnets(edit held_at: Map<Int, Int>, commands: [Command], now: Int) {
  for command in commands {
    match command {
      :hold(coil) if Int(coil) >= first_magnet => held_at[Int(coil) - first_magnet] = now
      :release(coil) => _ = held_at.swap_remove(Int(coil) - first_magnet)
      else => {}
    }
  }
}

test "no magnet stays on for longer than its state's timer allows" (seed: u64, count: SmallCount) {
  var rng = random.new(seed)
  var table = Table.random(edit rng, count, busy)
  lengths = List.filled_by(count, _ => rng.between(1, 6))
  for index, state in table.plan.states {
    magnet = Coil(first_magnet + index)
    table.rules.on_entry(state.handle, [:hold(magnet)])
    table.rules.on_exit(state.handle, [:release(magnet)])
    _ = table.rules.react_after(state.handle, lengths[index], [:release(magnet)])
  }

  var machine = Machine(table.rules, random_options), held_at = Map<Int, Int>(), now = 0
  for _ in 0..200 {
    is_hit = not machine.is_running or rng.chance(0.3)
    if not is_hit { now += 1 }
    match if is_hit {
      play(edit machine, Event(rng.below(event_count)))
    } else {
      step(edit machine, 1)
    } {
      :commands(commands) => watch_magnets(edit held_at, commands, now)
      :fault(_) => held_at.clear()
    }

    expect held_at.all((state, since) => now - since < lengths[state])
  }
}

// Gives a machine a short step or a hit, or starts it if it isn't running.
fn play_on(edit machine: Machine, edit rng: Rng) {
  _ = if machine.is_running and rng.chance(0.6) {
    step(edit machine, u16(rng.below(4)))
  } else {
    play(edit machine, Event(rng.below(event_count)))
  }
}

// Has a state end itself, by a timer that sets off a chain of events that only it listens for.
fn add_ending(edit table: Table, edit rng: Rng, index: Int) -> Timer {
  state = table.plan.states[index].handle
  first = event_count + 3 * index
  last = first + rng.below(3)
  for event in first..last {
    table.rules.react(state, Event(event), [:raise(Event(event + 1))])
  }

  drawn = rng.below(table.plan.states.size)
  target = if table.plan.holds(index, drawn) { index } else { drawn }
  table.rules.move(state, Event(last), table.plan.states[target].handle)
  table.rules.react_after(state, rng.between(1, 12), [:raise(Event(first))])
}

test "no timed mode is ever active with no end" (seed: u64, count: SmallCount) {
  var rng = random.new(seed)
  var table = Table.random(edit rng, count, busy)
  endings = List.filled_by(count, index => add_ending(edit table, edit rng, index))
  var machine = Machine(table.rules, random_options)
  for _ in 0..200 {
    play_on(edit machine, edit rng)
    for index, state in table.plan.states {
      expect machine.is_active(state.handle) == (machine.time_left(endings[index]) > 0)
    }
  }
}

test "nobody gains or loses time by leaving and coming straight back" (
  seed: u64,
  count: SmallCount,
) {
  var rng = random.new(seed)
  style = Style { timer_count: 2 * count, longest_timer: 30, more_effects: 0.0, raise_chance: 0.0 }
  var table = Table.random(edit rng, count, style)
  mode = table.plan.states.find_where(state => state.remembers is :everything) else return
  inside = table.plan.timers
    .filter(
      timer => timer.transition.source != mode and table.plan.holds(mode, timer.transition.source)
    )
    .map(timer => timer.handle)
  for state in table.plan.states {
    if rng.choice(inside) is some(timer) {
      table.rules.on_entry(state.handle, add_time(timer, rng.between(-10, 10)))
    }
  }

  (handle, drain) = (table.plan.states[mode].handle, Event(event_count))
  table.rules.move(handle, drain, handle)
  var machine = Machine(table.rules, random_options)
  for _ in 0..100 {
    play_on(edit machine, edit rng)
    if not machine.is_running { continue }
    before = readings(machine, inside)
    _ = machine.hit(drain)
    expect readings(machine, inside) == before
  }
}
