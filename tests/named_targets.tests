// Moves that enter a mode that remembers everything, and name a state inside it.
import statechart { Event, Machine, Memory, State }
import ./support/helpers { other_player }
import ./support/story { Story }

const drain = Event(100)
const start_afresh = Event(101)
const cross = Event(102)

// Rules in which each state has an event that goes to it.
data Tour { story: Story = Story {}, states: Map<Text, State> = Map() }

fn Tour.at(self, name: Str) -> State {
  if name == "top" { @story.top() } else { @states.get(name) else panic("the state was added") }
}

fn Tour.event(self, name: Str) -> Event {
  Event(@states.keys().find(name) else panic("the state was added"))
}

fn Tour.state(edit self, parent: Str, name: Str, remembers: Memory = :nothing) {
  @states[name] = @story.state(@at(parent), name, remembers)
}

fn Tour.parallel(edit self, parent: Str, name: Str, remembers: Memory = :nothing) {
  @states[name] = @story.parallel(@at(parent), name, remembers)
}

// Adds a move from one state to each of some others, on the other's own event.
fn Tour.connect(edit self, from: Str, targets: Str) {
  for name in targets.words() { @story.rules.move(@at(from), @event(name), @at(name)) }
}

// Adds the ball, and the states that it can be left for.
fn Tour.add_ball(edit self, parent: Str, remembers: Memory, rush: Memory = :nothing) {
  @parallel(parent, "ball", remembers)
  @state("top", "away")
  for region in ["saver", "mine"] { @state("ball", region) }
  for name in ["armed", "spent"] { @state("saver", name) }
  for name in ["shaft", "seam"] { @state("mine", name) }
  @state("mine", "rush", rush)
  for name in ["slow", "fast"] { @state("rush", name) }

  @connect("saver", "spent")
  @connect("mine", "seam rush fast")
  @connect("top", "away")
  @connect("away", "armed mine rush")
}

fn ball_tour(rush: Memory = :nothing) -> Tour {
  var tour = Tour {}
  tour.add_ball("top", :everything, rush)
  (ball, armed) = (tour.at("ball"), tour.at("armed"))
  tour.story.rules.move(ball, drain, armed, other_player)
  tour.story.rules.move(ball, start_afresh, armed, other_player + [:forget(ball)])
  tour.story.rules.move(tour.at("spent"), cross, tour.at("seam"))
  tour
}

// Goes to each of some states in turn, and tells what the last move did.
fn Tour.go(self, edit machine: Machine, names: Str) -> Text {
  var told = ""
  for name in names.words() { told = @story.tell(edit machine, @event(name)) }
  told
}

fn Tour.entered(self, edit machine: Machine, event: Event) -> Text {
  @story.tell(edit machine, event).words().filter(word => word.starts_with("+")).join(" ")
}

fn Tour.last_move(self, names: Str) -> Text {
  var machine = @story.started()
  @go(edit machine, names)
}

test "a drain that names the saver gives each player back their own mine" {
  tour = ball_tour()
  var machine = tour.story.started()
  _ = tour.go(edit machine, "spent seam")
  expect tour.story.tell(edit machine, drain)
    == "-spent -saver -seam -mine -ball +ball +saver +armed +mine +shaft"
  expect machine.player() == 1

  expect tour.story.tell(edit machine, drain)
    == "-armed -saver -shaft -mine -ball +ball +saver +armed +mine +seam"
  expect machine.player() == 0
}

test "the inside of the named state comes back, and so does an earlier region" {
  expect ball_tour().last_move("spent fast away {each("rush", "mine")}")
    == "-away +ball +saver +spent +mine +rush +fast"
}

fn after_rush_ended(rush: Memory) -> Text { ball_tour(rush).last_move("spent fast seam away rush") }

test after_rush_ended {
  :nothing => "-away +ball +saver +spent +mine +rush +slow"
  :child   => "-away +ball +saver +spent +mine +rush +fast"
}

test "a move that forgets the mode starts it afresh, for that player alone" {
  tour = ball_tour()
  var machine = tour.story.started()
  _ = tour.go(edit machine, "seam")
  _ = machine.hit(drain)
  _ = tour.go(edit machine, "seam")
  expect tour.entered(edit machine, start_afresh) == "+ball +saver +armed +mine +shaft"
  expect machine.player() == 0
  expect tour.entered(edit machine, drain) == "+ball +saver +armed +mine +seam"
  expect machine.player() == 1
}

test "a move across regions enters the mode, and a move within one doesn't" {
  tour = ball_tour()
  var machine = tour.story.started()
  _ = tour.go(edit machine, "spent fast")
  expect tour.story.tell(edit machine, cross)
    == "-spent -saver -fast -rush -mine -ball +ball +saver +spent +mine +seam"
  expect tour.go(edit machine, "rush") == "-seam +rush +slow"
}

test "a mode's memory reaches a parallel state inside it, unless that had ended" {
  var tour = Tour {}
  tour.state("top", "game", :everything)
  tour.add_ball("game", :nothing)
  tour.state("game", "bonus")
  tour.connect("ball", "bonus")
  expect tour.last_move("spent seam away armed") == "-away +game +ball +saver +armed +mine +seam"
  expect tour.last_move("spent seam bonus away armed")
    == "-away +game +ball +saver +armed +mine +shaft"
}

// Tells of a move back to one region of a remembered state.
fn mine_after_named_target(mine_remembers: Memory) -> Text {
  (advance, pause, resume) = (Event(1), Event(2), Event(3))
  var story = Story {}
  ball = story.parallel(story.top(), "ball", :everything)
  armed = story.state(story.state(ball, "saver"), "armed")
  mine = story.state(ball, "mine", mine_remembers)
  story.rules.move(story.state(mine, "shaft"), advance, story.state(mine, "seam"))
  away = story.state(story.top(), "away")
  story.rules.move(ball, pause, away)
  story.rules.move(away, resume, armed)
  var machine = story.started()
  for event in [advance, advance, pause] { _ = machine.hit(event) }
  story.tell(edit machine, resume)
}

test mine_after_named_target {
  :nothing => "-away +ball +saver +armed +mine +seam"
  :child   => "-away +ball +saver +armed +mine +seam"
}
