import statechart { Coil, Lamp, Machine, Rules }

test "a machine starts in each first child and every region, from the outside in" {
  var rules = Rules()
  game = rules.parallel(rules.top(), "game")
  service = rules.state(rules.top(), "service")
  lock = rules.state(game, "lock")
  flippers = rules.state(game, "flippers")
  open = rules.state(lock, "open")
  full = rules.state(lock, "full")
  rules.light(game, Lamp(1))
  rules.light(open, Lamp(2), :flashing)
  rules.light(full, Lamp(3))
  rules.on_entry(flippers, [:hold(Coil(1))])
  rules.on_entry(flippers, [:pulse(Coil(2), 30), :release(Coil(3))])

  var machine = Machine(rules)
  expect machine.active_names().is_empty()
  expect machine.start() == [
    :lamp(Lamp(1), :on),
    :lamp(Lamp(2), :flashing),
    :hold(Coil(1)),
    :pulse(Coil(2), 30),
    :release(Coil(3)),
  ]

  expect machine.active_names() == ["top", "game", "lock", "flippers", "open"]
  expect machine.is_active(open) and not machine.is_active(full) and not machine.is_active(service)
}

test "rules with no states of their own start in the top" {
  var machine = Machine(Rules())
  expect machine.start().is_empty()
  expect machine.active_names() == ["top"]
}
