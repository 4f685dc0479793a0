import random
import statechart { Machine }

test "four players take three balls each, and then the game is over" {
  var machine = Machine(rules()), rng = random.new(1), turns = List<Int>()
  _ = machine.start()
  for event in game(edit rng) {
    if event == drain { turns.push(machine.player()) }
    _ = machine.hit(event)
  }

  expect turns == [0, 1, 2, 3].repeat(3)
  expect machine.active_names() == ["top", "attract"]
}
