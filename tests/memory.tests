// Which states a mode goes back to, and how it forgets them.
import statechart { BadRule, Event, Machine, Memory, Rules, State }
import ./support/story { Story }

const advance = Event(1)
const pause = Event(2)
const resume = Event(3)
const shortcut = Event(4)

data Heist { story: Story, heist: State, vault: State, lobby: State, away: State }

// A heist goes from the lobby to the vault, where it goes from drilling to looting.
fn heist_that_remembers(outer: Memory, inner: Memory = :nothing) -> Heist {
  var story = Story {}
  heist = story.state(story.top(), "heist", outer)
  away = story.state(story.top(), "away")
  lobby = story.state(heist, "lobby")
  vault = story.state(heist, "vault", inner)
  drilling = story.state(vault, "drilling")
  story.rules.move(lobby, advance, vault)
  story.rules.move(drilling, advance, story.state(vault, "looting"))
  story.rules.move(heist, pause, away)
  story.rules.move(away, resume, heist)
  Heist { story, heist, vault, lobby, away }
}

// Plays as far as the looting, pauses, and tells what some more events do.
fn after_pause(story: Story, events: [Event]) -> Text {
  var machine = story.started()
  for event in [advance, advance, pause] { _ = machine.hit(event) }
  events.map(event => story.tell(edit machine, event)).join(", ")
}

fn resumed(outer: Memory, inner: Memory) -> Text {
  after_pause(heist_that_remembers(outer, inner).story, [resume])
}

test resumed {
  :nothing, :nothing    => "-away +heist +lobby"
  :nothing, :everything => "-away +heist +lobby"
  :child, :nothing      => "-away +heist +vault +drilling"
  :child, :child        => "-away +heist +vault +looting"
  :everything, :nothing => "-away +heist +vault +looting"
}

test "a mode keeps its own memory while the one around it is elsewhere" {
  var game = heist_that_remembers(:everything, :child)
  game.story.rules.move(game.away, shortcut, game.lobby)
  expect after_pause(game.story, [shortcut, pause, resume, advance])
    == "-away +heist +lobby, -lobby -heist +away, -away +heist +lobby, -lobby +vault +looting"
}

test "a move within a mode that remembers everything starts its target afresh" {
  var game = heist_that_remembers(:everything)
  game.story.rules.move(game.heist, shortcut, game.vault)
  expect after_pause(game.story, [resume, shortcut])
    == "-away +heist +vault +looting, -looting -vault +vault +drilling"
}

test "forgetting clears what's inside a state, and nothing else" {
  var all = heist_that_remembers(:everything, :child), part = copy all
  all.story.rules.move(all.away, shortcut, all.heist, [:forget(all.heist)])
  part.story.rules.move(part.away, shortcut, part.heist, [:forget(part.vault)])
  expect after_pause(all.story, [shortcut, advance])
    == "-away +heist +lobby, -lobby +vault +drilling"
  expect after_pause(part.story, [shortcut]) == "-away +heist +vault +drilling"
}

test "a parallel state can remember all its regions" {
  var story = Story {}
  game = story.parallel(story.top(), "game", :everything)

  // The first region's own memory mustn't cut short the memory of the state around it.
  for name in ["a", "b"] {
    region = story.state(game, name, if name == "a" { each(Memory.all) } else { :nothing })
    story.rules.move(story.state(region, "{name}1"), advance, story.state(region, "{name}2"))
  }

  away = story.state(story.top(), "away")
  story.rules.move(game, pause, away)
  story.rules.move(away, resume, game)
  expect after_pause(story, [resume]) == "-away +game +a +a2 +b +b2"
}

test "starting again forgets everything" {
  game = heist_that_remembers(:everything)
  var machine = game.story.started()
  for event in [advance, pause] { _ = machine.hit(event) }
  _ = machine.start()
  expect machine.active_names() == ["top", "heist", "lobby"]
}

test "an exit action can't forget" {
  var rules = Rules()
  rules.on_exit(rules.top(), [:forget(rules.top())])
  expect Machine(rules) fails BadRule { state: "top", part: :exit, flaw: :outside_transition }
}
