// Which transitions a hit takes, and the order of their exits, actions and entries.
import statechart { Event }
import ./support/story { Story }

const target = Event(1)
const drain = Event(2)

test "a move leaves from the inside out, acts, and enters from the outside in" {
  var story = Story {}
  game = story.parallel(story.top(), "game")
  lock = story.state(game, "lock")
  open = story.state(lock, "open")
  _ = story.state(story.state(game, "ramp"), "dark")
  bonus = story.state(story.top(), "bonus")
  _ = story.state(bonus, "counting")
  story.rules.move(open, drain, bonus, [story.say("act")])
  story.rules.move(bonus, target, game)

  var machine = story.started()
  expect story.tell(edit machine, drain) == "-open -lock -dark -ramp -game act +bonus +counting"
  expect story.tell(edit machine, target) == "-counting -bonus +game +lock +open +ramp +dark"
}

test "an inner state's transition beats its parent's" {
  var story = Story {}
  ball = story.state(story.top(), "ball")
  saver = story.state(ball, "saver")
  plain = story.state(ball, "plain")
  story.rules.move(ball, drain, story.state(story.top(), "over"))
  story.rules.move(saver, drain, plain)

  var machine = story.started()
  expect story.tell(edit machine, drain) == "-saver +plain"
  expect story.tell(edit machine, drain) == "-plain -ball +over"
}

test "a reaction in any one region beats the parallel state's move" {
  var story = Story {}
  game = story.parallel(story.top(), "game")
  regions = ["a", "b", "c"].map(name => story.state(game, name))
  story.rules.move(game, drain, game)
  story.rules.react(regions[each(0..3)], drain, [story.say("saved")])

  var machine = story.started()
  expect story.tell(edit machine, drain) == "saved"
}

test "each region takes the same hit, and a state that it enters doesn't" {
  var story = Story {}
  game = story.parallel(story.top(), "game")
  for name in ["a", "b"] {
    region = story.state(game, name)
    stages = [1, 2, 3].map(n => story.state(region, "{name}{n}"))
    story.rules.move(stages[0], target, stages[1])
    story.rules.move(stages[1], target, stages[2])
  }

  var machine = story.started()
  expect story.tell(edit machine, target) == "-a1 +a2 -b1 +b2"
}

test "of two moves that would leave the same state, the first region's wins" {
  var story = Story {}
  game = story.parallel(story.top(), "game")
  a = story.state(game, "a")
  b = story.state(game, "b")
  over = story.state(story.top(), "over")
  story.rules.move(b, target, over)
  story.rules.move(a, target, a)
  story.rules.move(b, drain, b)
  story.rules.move(a, drain, over)

  var machine = story.started()
  expect story.tell(edit machine, target) == "-a +a"
  expect story.tell(edit machine, drain) == "-a -b -game +over"
}

// These are the two places for a tilt that README.md gives.
test "a tilt in the first region beats every other move" {
  var story = Story {}
  game = story.parallel(story.top(), "game")
  plumb_bob = story.state(game, "plumb_bob")
  mode = story.state(story.parallel(game, "modes"), "mode")
  story.rules.move(mode, target, each(mode, game, story.top()))
  story.rules.move(plumb_bob, target, story.state(story.top(), "tilted"))

  var machine = story.started()
  expect story.tell(edit machine, target) == "-plumb_bob -mode -modes -game +tilted"
}

test "a tilt with a switch of its own can be in any region" {
  var story = Story {}
  game = story.parallel(story.top(), "game")
  (a, b) = (story.state(game, "a"), story.state(game, "b"))
  story.rules.move(a, drain, a)
  story.rules.move(each(game, a, b), target, story.state(story.top(), "tilted"))

  var machine = story.started()
  expect story.tell(edit machine, target) == "-a -b -game +tilted"
}

test "a reaction still runs when the same hit leaves its state" {
  var story = Story {}
  game = story.parallel(story.top(), "game")
  story.rules.move(story.state(game, "a"), drain, story.state(story.top(), "over"))
  story.rules.react(story.state(game, "b"), drain, [story.say("score")])

  var machine = story.started()
  expect story.tell(edit machine, drain) == "score -a -b -game +over"
}

test "a move to a state's own child leaves just the child" {
  var story = Story {}
  modes = story.state(story.top(), "modes")
  idle = story.state(modes, "idle")
  story.rules.move(modes, target, story.state(modes, "frenzy"))
  story.rules.move(idle, drain, modes)

  var machine = story.started()
  expect story.tell(edit machine, drain) == "-idle -modes +modes +idle"
  expect story.tell(edit machine, target) == "-idle +frenzy"
}

test "a switch with no rule does nothing" {
  var story = Story {}
  story.rules.react(story.top(), drain, [story.say("drain")])

  var machine = story.started()
  expect story.tell(edit machine, each(Event(0), target, Event(3), Event(65_535))) == ""
}

// A short move between siblings is compiled differently from one that has further to go.
test "short and long moves keep their order, and come after every reaction" {
  var story = Story {}
  game = story.parallel(story.top(), "game")
  for name in ["a", "b", "c"] {
    region = story.state(game, name)
    from = story.state(region, "{name}1")
    if name == "b" { _ = story.state(from, "inner") }
    story.rules.move(from, target, story.state(region, "{name}2"), [story.say(name)])
  }

  story.rules.react(story.state(game, "d"), target, [story.say("react")])
  var machine = story.started()
  expect story.tell(edit machine, target) == "react -a1 a +a2 -inner -b1 b +b2 -c1 c +c2"
}
