// The releases that a host sends after a fault.
import random
import statechart { Coil, Command, Event, Machine, Op, Rules }
import ./support/compare { play }
import ./support/helpers { started }
import ./support/tables { Style, Table, event_count }

const target = Event(1)
const mistake = Event(2)
const never_hit = Event(3)

const division_by_zero: List<Op> = [:push(1), :push(0), :divide, :score]

test "the releases are of each coil that a hold names, before, during and after a game" {
  var rules = Rules()
  (dark, lit) = (rules.state(rules.top(), "dark"), rules.state(rules.top(), "lit"))
  rules.on_entry(dark, [:hold(Coil(9)), :pulse(Coil(5), 30)])
  rules.on_exit(dark, [:hold(Coil(65_535)), :release(Coil(7))])
  rules.move(dark, target, lit)
  rules.move(lit, never_hit, dark, [:hold(Coil(2))])
  rules.react(lit, never_hit, [:hold(Coil(2))])
  rules.react(lit, mistake, division_by_zero)

  releases: List<Command> = [:release(Coil(2)), :release(Coil(9)), :release(Coil(65_535))]
  var machine = Machine(rules)
  expect machine.releases() == releases and not machine.is_running
  _ = machine.start()
  expect machine.releases() == releases
  expect machine.hit(target) == [:hold(Coil(65_535)), :release(Coil(7))]
  expect machine.releases() == releases and machine.is_active(lit)
  expect machine.hit(mistake) fails :division_by_zero
  expect machine.releases() == releases
  expect machine.hit(target) fails :not_running
}

test "rules with no hold give no releases" {
  var rules = Rules()
  expect Machine(rules).releases().is_empty()
  rules.on_entry(rules.top(), [:pulse(Coil(0), 30), :release(Coil(0))])
  expect Machine(rules).releases().is_empty()
}

// This is a host with a list in place of the table.
fn on_switch(edit machine: Machine, switch: Event, edit sent: List<Command>) {
  commands = machine.hit(switch) catch fault {
    for release in machine.releases() { sent.push(release) }
    Log.line("the rules have stopped: {fault}")
    return
  }

  for command in commands { sent.push(command) }
}

test "a host lets go of a magnet when a hit faults" {
  var rules = Rules()
  rules.react(rules.top(), target, [:hold(Coil(4))])
  rules.react(rules.top(), mistake, division_by_zero)
  var machine = started(rules), sent = List<Command>()
  for switch in [target, mistake] { on_switch(edit machine, switch, edit sent) }
  expect sent == [:hold(Coil(4)), :release(Coil(4))]
}

test "every coil can be held, and each is released once" {
  var rules = Rules()
  holds = List.filled_by(65_536, number => Op.hold(Coil(number)))
  rules.on_entry(rules.top(), holds.reversed())
  rules.react(rules.top(), target, holds)
  expect Machine(rules).releases()
    == List.filled_by(65_536, number => Command.release(Coil(number)))
}

test "random rules release what their holds name, whatever is played" (seed: u64) {
  var rng = random.new(seed)
  table =
    Table.random(edit rng, 6, Style { coil_count: 40, edge_numbers: 0.06, is_irregular: true })
  var machine = Machine(table.rules)
  for _ in 0..40 {
    expect machine.releases() == table.plan.releases()
    :commands(commands) = play(edit machine, Event(rng.below(event_count))) else continue
    for command in commands {
      if command is :hold(coil) { expect machine.releases().has(:release(coil)) }
    }
  }
}
