// When raised events are handled, and in what order.
import statechart { Event, Machine, Rules }
import ./support/story { Story }

const target = Event(1)
const first = Event(100)
const second = Event(101)
const third = Event(102)

test "a raised event waits until every region has finished the current one" {
  var story = Story {}
  game = story.parallel(story.top(), "game")
  lock = story.state(game, "lock")
  open = story.state(lock, "open")
  full = story.state(lock, "full")
  ramp = story.state(game, "ramp")
  story.rules.on_exit(open, [:raise(first)])
  story.rules.move(open, target, full)
  story.rules.move(ramp, target, ramp)
  story.rules.react(open, first, [story.say("early")])
  story.rules.react(full, first, [story.say("heard")])

  var machine = story.started()
  expect story.tell(edit machine, target) == "-open +full -ramp +ramp heard"
}

test "raised events are handled in the order that they were raised" {
  var story = Story {}
  story.rules.react(story.top(), target, [:raise(first), :raise(second), story.say("hit")])
  story.rules.react(story.top(), first, [:raise(third), story.say("first")])
  story.rules.react(story.top(), second, [story.say("second")])
  story.rules.react(story.top(), third, [story.say("third")])

  var machine = story.started()
  for _ in 0..2 {
    expect story.tell(edit machine, target) == "hit first second third"
  }
}

test "starting handles the events that entry actions raise" {
  var rules = Rules()
  rules.on_entry(rules.top(), [:raise(first)])
  rules.react(rules.state(rules.top(), "attract"), first, [:push(10), :score])

  var machine = Machine(rules)
  expect machine.start() == [:score(0, 10)]
}
