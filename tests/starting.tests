// What a start enters, and what it resets.
import statechart { Coil, Event, Lamp, Machine, Op, Rules }

test "a machine starts in each first child and every region, from the outside in" {
  var rules = Rules()
  game = rules.parallel(rules.top(), "game")
  service = rules.state(rules.top(), "service")
  lock = rules.state(game, "lock")
  flippers = rules.state(game, "flippers")
  open = rules.state(lock, "open")
  full = rules.state(lock, "full")
  rules.light(game, Lamp(1))
  rules.light(open, Lamp(2), :flashing)
  rules.light(full, Lamp(3))
  rules.on_entry(flippers, [:hold(Coil(1))])
  rules.on_entry(flippers, [:pulse(Coil(2), 30), :release(Coil(3))])

  var machine = Machine(rules)
  expect machine.active_names().is_empty()
  expect machine.start() == [
    :lamp(Lamp(1), :on),
    :lamp(Lamp(2), :flashing),
    :hold(Coil(1)),
    :pulse(Coil(2), 30),
    :release(Coil(3)),
  ]

  expect machine.active_names() == ["top", "game", "lock", "flippers", "open"]
  expect machine.is_active(open) and not machine.is_active(full) and not machine.is_active(service)
}

test "rules with no states of their own start in the top" {
  var machine = Machine(Rules())
  expect machine.start().is_empty()
  expect machine.active_names() == ["top"]
}

// The spare variables push the rest, and the watched state's flag, past the quick forms' registers.
test "starting again resets every variable, however many there are" {
  var rules = Rules()
  for _ in 0..each(0, 4090, 5000) { _ = rules.variable() }
  (shared, own) = (rules.variable(7), rules.player_variable(8))
  dark = rules.state(rules.top(), "dark")
  lit = rules.state(rules.top(), "lit")
  change: List<Op> = [:push(1), :store(shared), :push(2), :store(own)]
  rules.move(dark, Event(0), lit, change + [:push(1), :set_player] + change)
  rules.react(rules.top(), Event(1), [:active(lit), :score])

  var machine = Machine(rules)
  for _ in 0..2 {
    _ = machine.start()
    expect machine.player() == 0 and machine.value(shared) == 7
    expect machine.value_for(0, own) == 8 and machine.value_for(1, own) == 8
    expect machine.hit(Event(1)) == [:score(0, 0)]

    _ = machine.hit(Event(0))
    expect machine.hit(Event(1)) == [:score(1, 1)]
    expect machine.value(shared) == 1 and machine.value_for(0, own) == 2
  }
}
