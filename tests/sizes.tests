// Rules have no limit on their size, and random ones never get this large.
import statechart { Command, Event, Lamp, Machine, Op, Options, Rules }
import ./support/helpers { started }

const again = Event(65_535)

test "twenty thousand nested states are left, remembered and entered in order" {
  depth = 20_000
  var rules = Rules()
  outermost = rules.state(rules.top(), "outermost", remembers: :everything)
  var state = outermost
  for level in 0..depth {
    state = rules.state(state, "inner")
    rules.light(state, Lamp(level))
  }

  rules.move(state, again, outermost)
  var machine = Machine(rules)
  entering = machine.start().list()
  expect entering == List.filled_by(depth, level => Command.lamp(Lamp(level), :on))
  expect machine.hit(again)
    == List.filled_by(depth, level => Command.lamp(Lamp(depth - 1 - level), :off)) + entering
}

// Each level has a region on either side of the way down, and only the outermost remembers.
test "a move that names the deepest of thousands of levels brings back all that's beside them" {
  (depth, dig) = (5000, Event(0))
  var rules = Rules()
  outermost = rules.parallel(rules.top(), "outermost", remembers: :everything)
  var level = outermost
  for _ in 0..depth {
    earlier = rules.state(level, "earlier")
    inner = rules.parallel(level, "level")
    for region in [earlier, rules.state(level, "later")] {
      rules.move(rules.state(region, "dark"), dig, rules.state(region, "lit"))
    }

    level = inner
  }

  rules.move(outermost, again, level)
  var machine = started(rules)
  _ = machine.hit(dig)
  left = machine.active_names()
  expect left.count(name => name == "lit") == 2 * depth
  for _ in 0..100 { _ = machine.hit(again) }
  expect machine.active_names() == left
}

test "five thousand regions all move on one hit, in order" {
  var rules = Rules()
  game = rules.parallel(rules.top(), "game")
  for number in 0..5000 {
    region = rules.state(game, "region")
    dark = rules.state(region, "dark")
    lit = rules.state(region, "lit")
    rules.light(lit, Lamp(number))
    rules.move(dark, again, lit)
  }

  var machine = started(rules)
  expect machine.hit(again) == List.filled_by(5000, number => Command.lamp(Lamp(number), :on))
  expect machine.hit(again).is_empty()
}

test "the stack has no fixed depth" {
  var rules = Rules()
  sums: List<Op> = [:push(1), :push(1), :add]
  rules.on_entry(rules.top(), sums.repeat(1000) + List.filled(999, Op.add) + [:score])
  var machine = Machine(rules)
  expect machine.start() == [:score(0, 2000)]
}

fn score_as(player: Int) -> Int {
  var rules = Rules()
  rules.react(rules.top(), again, [:push(player), :set_player, :player, :score])
  var machine = started(rules, Options { players: 255 })
  [:score(scorer, points)] = machine.hit(again) else panic("the hit scores once")
  expect scorer == points
  points
}

test "the most players all have a place, and no others do" {
  expect score_as(254) == 254
  expect score_as(each(-1, 255, 256)) fails :no_such_player(_)
}

// The gaps put the listeners in one word, in one window of words, and in several.
test "an inner state beats its parent, however many states lie between them" {
  gap = each(0, 61, 62, 63, 1020, 1021, 1022, 1023, 1024, 5000)
  var rules = Rules()
  game = rules.parallel(rules.top(), "game")
  for number in 0..3 {
    region = rules.state(game, "region")
    inner = rules.state(region, "inner")
    idle = List.filled_by(gap + 1, _ => rules.state(region, "idle"))
    rules.move(inner, again, idle[gap], [:lamp(Lamp(number), :on)])
    rules.react(region, again, [:lamp(Lamp(number), :off)])
    rules.react(region, Event(number), [:lamp(Lamp(number), :flashing)])
  }

  rules.react(game, again, [:push(1), :score])
  var machine = started(rules)
  expect machine.hit(again) == List.filled_by(3, number => Command.lamp(Lamp(number), :on))
  expect machine.hit(again) == List.filled_by(3, number => Command.lamp(Lamp(number), :off))
  expect machine.hit(Event(1)) == [:lamp(Lamp(1), :flashing)]
}

test "there can be more variables and constants than a block can name" {
  count = 70_000
  var rules = Rules()
  variables = List.filled_by(count, number => rules.variable(number))
  for variable in variables.last_items(5000) + variables.first_items(5000) {
    action: List<Op> = [:load(variable), :push(2), :multiply, :store(variable)]
    rules.on_entry(rules.top(), action + [:load(variable), :score, :lamp(Lamp(1), :on)])
  }

  last = variables[count - 1]
  is_large: List<Op> = [:load(last), :push(count), :at_least]
  rules.react(rules.top(), again, [:load(last), :score, :push(5), :store(last)], when: is_large)
  var machine = Machine(rules)
  numbers = List.filled_by(count, number => number)
  expect machine.start()
    == (numbers.last_items(5000) + numbers.first_items(5000)).flat_map(number => [
      Command.score(0, 2 * number),
      :lamp(Lamp(1), :on),
    ])

  expect machine.hit(again) == [:score(0, 2 * (count - 1))]
  expect machine.hit(again).is_empty() and machine.value(last) == 5
}

// The padding slides the three states across the edge between two words.
test "a short move enters its target's child, wherever the words divide them" {
  var rules = Rules()
  region = rules.state(rules.top(), "region")
  for _ in 0..each(60..66) { _ = rules.state(region, "padding") }
  target = rules.state(region, "target")
  _ = rules.state(target, "child")
  source = rules.state(region, "source")
  rules.move(region, Event(0), source)
  rules.move(source, again, target)

  var machine = started(rules)
  for event in [Event(0), again] { _ = machine.hit(event) }
  expect machine.active_names() == ["top", "region", "target", "child"]
}

test "a condition can be the largest number, in a variable that a test can't name" {
  var rules = Rules()
  variables = List.filled_by(5000, _ => rules.variable(Int.max_value()))
  rules.react(rules.top(), again, [:push(1), :score], when: [:load(variables[4999])])
  var machine = started(rules)
  expect machine.hit(again) == [:score(0, 1)]
}

test "a sum of thousands of zeros compiles without a long wait" {
  var rules = Rules()
  variables = List.filled_by(5000, number => rules.variable(number))
  zero: List<Op> = [:push(0), :add]
  rules.on_entry(rules.top(), [Op.load(variables[4999])] + zero.repeat(5000) + [:score])
  var machine = Machine(rules)
  expect machine.start() == [:score(0, 4999)]
}

// Work that grew with the square of the length would run past the limit on a test's steps.
test "any long calculation, in an action or a condition, compiles without a long wait" {
  var rules = Rules()
  for _ in 0..each(0, 5000) { _ = rules.variable() }
  number = rules.variable(1)
  stage: List<Op> = [
    each(Op.push(0), :push(1), :load(number)),
    each(Op.add, :subtract, :multiply, :divide, :remainder, :less, :both),
  ]

  ops = [Op.load(number)] + stage.repeat(100_000)
  rules.react(rules.top(), again, ops + [:score], when: ops)
  expect Machine(rules) succeeds
}

test "twenty thousand timers that are due together fire from the inside out, and come back" {
  depth = 20_000
  var rules = Rules()
  outermost = rules.state(rules.top(), "outermost", remembers: :everything)
  var state = outermost
  for level in 0..depth {
    state = rules.state(state, "inner")
    _ = rules.react_after(state, 65_536, [:lamp(Lamp(level), :on)])
  }

  rules.move(state, again, outermost)
  var machine = started(rules)
  expect machine.step(65_535).is_empty() and machine.hit(again).is_empty()
  expect machine.step(1)
    == List.filled_by(depth, level => Command.lamp(Lamp(depth - 1 - level), :on))
  expect machine.hit(again).is_empty() and machine.step(65_535).is_empty()
}

test "one hit can leave twenty thousand timers with no time, together or each by the last" {
  (count, is_chain) = (20_000, each(false, true))
  var rules = Rules(), cuts = List<Op>()
  for number in 0..count {
    action = [Op.lamp(Lamp(number), :on)] + if is_chain { replace(edit cuts, []) } else { [] }
    cuts.extend([:push(-1000), :add_time(rules.react_after(rules.top(), 1000, action))])
  }

  rules.react(rules.top(), again, cuts)
  var machine = started(rules)
  lamps = List.filled_by(count, number => Command.lamp(Lamp(number), :on))
  expect machine.hit(again) == if is_chain { lamps.reversed() } else { lamps }
}
