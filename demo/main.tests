fn last_line(switches: [Switch]) -> Text { play(switches)[switches.size] }

test "a ball comes back once, and only in its first ten seconds" {
  saved = "drain    shoot_again off, pulse trough 30ms"
  nine = List.filled(9, Switch.second)
  expect last_line([Switch.start] + nine + [:drain]) == saved
  expect last_line([Switch.start] + nine + [:second, :drain]).contains("1000 to player 1")
  expect last_line([:start, :drain, :drain]).contains("1000 to player 1")
}

test "each player's lamps come back as they left them" {
  first: List<Switch> = [:start, :start, :lane_a, :scoop, :drain, :drain]
  expect last_line(first).ends_with("shoot_again flashing, shaft on")
  expect last_line(first + [:lane_b, :tilt, :drain]).ends_with("flashing, lane_a on, seam on")
}

test "three lanes double the bonus" {
  expect last_line([:start, :lane_a, :lane_b, :lane_c, :drain, :drain]).contains("2000 to player 1")
}

test "the game ends after three balls, and the next starts afresh" {
  game: List<Switch> = [:start, :scoop, :drain, :drain, :drain, :drain, :drain, :drain]
  expect last_line(game).ends_with("release flippers, 1000 to player 1, press_start flashing")
  expect last_line(game + [:start]) == last_line([:start])
}

test "no switches fault the table, or leave the flippers on without a ball" (
  switches: List<Switch>,
) {
  var machine = Machine(gold_mine.rules()), is_held = false
  _ = machine.start()
  for switch in [Switch.start] + switches {
    for command in machine.hit(wiring.event(switch)) {
      if command is :hold(_) | :release(_) { is_held = command is :hold(_) }
    }

    expect is_held == machine.active_names().has("ball")
  }
}
