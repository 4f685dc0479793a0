// The ways round the traps in README.md, in its order. Most tests also fall into their trap.
// The trap of a spent timer inside a mode that timed out is in remembered_time/timed_out.tests.
import statechart { Coil, Command, Event, Lamp, Op, Rules }
import ./support/helpers { add_time, other_player, score, scores, started }
import ./support/mine { Mine, come_back_after, drain, scoop }

const shot = Event(0)
const raised = Event(1)

test "a shot reaches another region without a second ball if it raises an event" {
  is_avoided = each(false, true)
  var rules = Rules()
  ball = rules.parallel(rules.top(), "ball")
  rules.on_entry(ball, [:pulse(Coil(1), 30)])
  (lanes, jackpot) = (rules.state(ball, "lanes"), rules.state(ball, "jackpot"))
  (dark, lit) = (rules.state(jackpot, "dark"), rules.state(jackpot, "lit"))
  if is_avoided {
    rules.react(lanes, shot, [:raise(raised)])
    rules.move(dark, raised, lit)
  } else {
    rules.move(each(ball, lanes), shot, lit)
  }

  var machine = started(rules)
  expect machine.hit(shot).is_empty() == is_avoided and machine.is_active(lit)
}

test "a drain isn't lost to another region's move if it's in the first region" {
  is_avoided = each(false, true)
  var rules = Rules()
  ball = rules.parallel(rules.top(), "ball")
  over = rules.state(rules.top(), "over")
  (first, second) = (rules.state(ball, "first"), rules.state(ball, "second"))
  (outhole, combo) = if is_avoided { (first, second) } else { (second, first) }
  rules.move(rules.state(combo, "lit"), drain, rules.state(combo, "dark"))
  rules.move(outhole, drain, over)
  var machine = started(rules)
  _ = machine.hit(drain)
  expect machine.is_active(over) == is_avoided
}

test "a mode's time comes back if its timer is on a state inside it" {
  (is_avoided, left) = each((false, 30_000), (true, 22_000))
  var mine = Mine(remembers: each(:child, :everything))
  timer = mine.rules.move_after(if is_avoided { mine.rush } else { mine.mine }, 30_000, mine.away)
  var machine = mine.in_rush()
  _ = come_back_after(edit machine, 8000)
  expect machine.time_left(timer) == left
}

test "a mode whose timer's condition failed still ends if the timer repeats" {
  repeats = each(false, true)
  var mine = Mine()
  may_end = mine.rules.variable()
  _ = mine.rules.move_after(mine.rush, 30_000, mine.shaft, [], [:load(may_end)], repeats)
  mine.rules.react(mine.rules.top(), shot, [:push(1), :store(may_end)])
  var machine = mine.in_rush()
  _ = machine.step(30_000)
  _ = machine.hit(shot)
  _ = machine.step(30_000)
  expect machine.is_active(mine.shaft) == repeats
}

test "a move changes the timer of a state that it enters if it raises an event" {
  (is_avoided, left) = each((false, 30_000), (true, 35_000))
  var mine = Mine()
  timer = mine.rules.move_after(mine.rush, 30_000, mine.shaft)
  action: List<Op> = if is_avoided { [:raise(raised)] } else { add_time(timer, 5000) }
  mine.rules.move(mine.shaft, shot, mine.rush, action)
  mine.rules.react(mine.rush, raised, add_time(timer, 5000))
  var machine = started(mine.rules)
  _ = machine.hit(shot)
  expect machine.time_left(timer) == left
}

test "a bonus is the outgoing player's if it's scored before the change of player" {
  var rules = Rules()
  ball = rules.state(rules.top(), "ball")
  rules.on_exit(ball, score(1) + [:raise(raised)])
  rules.move(ball, drain, ball, score(2) + other_player + score(3))
  rules.react(rules.top(), raised, score(4))
  var machine = started(rules)
  expect machine.hit(drain) == scores([1, 2]) + [:score(1, 3), :score(1, 4)]
}

test "a shared lamp ends up on if each state lights it again when the other is left" {
  is_avoided = each(false, true)
  (on, off) = (Command.lamp(Lamp(7), :on), Command.lamp(Lamp(7), :off))
  var rules = Rules()
  ball = rules.parallel(rules.top(), "ball")
  for event in [shot, scoop] {
    region = rules.state(ball, "region")
    lit = rules.state(region, "lit")
    rules.light(lit, Lamp(7))
    rules.move(lit, event, rules.state(region, "dark"))
    if is_avoided {
      rules.on_exit(lit, [:raise(raised)])
      rules.react(lit, raised, [:lamp(Lamp(7), :on)])
    }
  }

  var machine = started(rules)
  expect machine.hit(shot).last() == if is_avoided { on } else { off }
  expect machine.hit(scoop) == [off]
}

test "a guarded division doesn't fault if its divisor is kept from being 0" {
  (number, sent) = each((0, List<Command>()), (5, scores([1])), (200, []))
  var rules = Rules()
  n = rules.variable(number)
  safe: List<Op> = [:load(n), :load(n), :is_zero, :add]
  rules.react(rules.top(), shot, score(1), when: [Op.load(n), :push(100)] + safe + [:divide, :both])
  var machine = started(rules)
  expect machine.hit(shot) == sent
}
