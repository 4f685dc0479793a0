// What conditions and actions work out, and which are refused.
import statechart { BadRule, Coil, Event, Flaw, Machine, Op, Rules }
import ./support/helpers { started }
import ./support/story { Story }

const target = Event(1)
const drain = Event(2)
const highest = Int.max_value()
const lowest = Int.min_value()

fn calculated(ops: [Op]) -> Int {
  var rules = Rules()
  answer = rules.variable()
  rules.on_entry(rules.top(), ops)
  rules.on_entry(rules.top(), [:store(answer)])
  started(rules).value(answer)
}

fn applied(left: Int, op: Op, right: Int) -> Int { calculated([:push(left), :push(right), op]) }

test applied {
  7, :add, 2              => 9
  7, :subtract, 9         => -2
  7, :multiply, -2        => -14
  -7, :divide, 2          => -3
  -7, :remainder, 2       => -1
  lowest, :remainder, -1  => 0
  lowest, :remainder, 255 => -128
  511, :remainder, 256    => 255
  -1, :subtract, lowest   => highest
  7, :equal, 7            => 1
  7, :less, 7             => 0
  6, :less, 7             => 1
  7, :at_least, 7         => 1
  6, :at_least, 7         => 0
  2, :both, 4             => 1
  2, :both, 0             => 0
  0, :either, -4          => 1
  0, :either, 0           => 0
}

test "results wait on the stack without spoiling one another" {
  expect calculated([:push(1), :push(2), :add, :push(3), :push(4), :add, :multiply]) == 21
  expect calculated([:push(0), :is_zero, :push(5), :is_zero, :subtract]) == 1
}

test "a sum before a remainder is wrapped, and one after it isn't" {
  expect calculated([:push(7), :push(2), :add, :push(4), :remainder]) == 1
  expect calculated([:push(7), :push(4), :remainder, :push(2), :add]) == 5
  expect calculated([:push(9), :push(5), :remainder, :push(3), :remainder]) == 1
}

test "arithmetic that has no answer is a fault" {
  expect applied(highest, :add, 1) fails :overflow
  expect applied(lowest, :subtract, 1) fails :overflow
  expect applied(highest, :multiply, 2) fails :overflow
  expect applied(lowest, :divide, -1) fails :overflow
  expect applied(1, each(Op.divide, Op.remainder), 0) fails :division_by_zero
}

test "`both` and `either` work out their second side, even if the first settles the answer" {
  (first, op) = each((0, Op.both), (1, :either))
  var rules = Rules()
  divisor = rules.variable()
  rules.react(rules.top(), target, [], when: [
    :push(first),
    :push(100),
    :load(divisor),
    :divide,
    op,
  ])
  var machine = started(rules)
  expect machine.hit(target) fails :division_by_zero
}

test "a state takes its first transition that holds, and its parent's if none does" {
  var story = Story {}
  hits = story.rules.variable()
  bank = story.state(story.top(), "bank")
  count: List<Op> = [:load(hits), :push(1), :add, :store(hits)]
  story.rules.react(bank, target, count + [story.say("first")], when: [:load(hits), :is_zero])
  story.rules.react(bank, target, count + [story.say("more")], when: [:load(hits), :push(2), :less])
  story.rules.react(story.top(), target, [story.say("parent")])

  var machine = story.started()
  expect [1, 2, 3].map(_ => story.tell(edit machine, target)) == ["first", "more", "parent"]
}

test "conditions see things as the hit found them" {
  var story = Story {}
  game = story.parallel(story.top(), "game")
  lock = story.state(game, "lock")
  open = story.state(lock, "open")
  full = story.state(lock, "full")
  story.rules.move(open, target, full)
  story.rules.react(story.state(game, "ramp"), target, [story.say("jackpot")], [:active(full)])

  var machine = story.started()
  expect story.tell(edit machine, target) == "-open +full"
  expect story.tell(edit machine, target) == "jackpot"
}

fn flaw_in(action: [Op], when: [Op]) -> Flaw? {
  var rules = Rules()
  rules.react(rules.top(), drain, action, when)
  _ = Machine(rules) catch bad { return bad.flaw }
  none
}

test "bytecode that misuses the stack is refused" {
  expect flaw_in([:score], []) == :missing_value
  expect flaw_in([], [:push(1), :add]) == :missing_value
  expect flaw_in([], [:is_zero]) == :missing_value
  expect flaw_in([:push(1)], []) == :unused_value
  expect flaw_in([], [:push(1), :push(2)]) == :unused_value
  expect flaw_in([:push(1), :hold(Coil(1)), :score], []) == :unused_value
  expect flaw_in([], [:pulse(Coil(1), 30), :push(1)]) == :effect_in_condition
  expect flaw_in([], [:push(1), :score, :push(1)]) == :effect_in_condition
  expect flaw_in([:push(1), :score], [:push(1)]) is none
}

test "a refusal says where the flaw is" {
  var rules = Rules()
  rules.on_exit(rules.state(rules.top(), "multiball"), [:score])
  expect Machine(rules) fails BadRule { state: "multiball", part: :exit, flaw: :missing_value }
  bad = BadRule { state: "lock", part: :action(drain), flaw: :unused_value }
  expect "{bad}" == "in lock, an action for event 2 pushes a number that it doesn't use"
}
