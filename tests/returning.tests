// Moves that enter a mode that remembers everything, and name a state inside it.
import statechart { Event, Machine, Memory, State }
import ./support/helpers { other_player }
import ./support/story { Story }

const drain = Event(100)
const start_afresh = Event(101)
const cross = Event(102)

// Rules in which each state has an event that goes to it.
data Mine { story: Story = Story {}, states: Map<Text, State> = Map() }

fn Mine.at(self, name: Str) -> State {
  if name == "top" { @story.top() } else { @states.get(name) else panic("the state was added") }
}

fn Mine.event(self, name: Str) -> Event {
  Event(@states.keys().find(name) else panic("the state was added"))
}

fn Mine.state(edit self, parent: Str, name: Str, remembers: Memory = :nothing) {
  @states[name] = @story.state(@at(parent), name, remembers)
}

fn Mine.parallel(edit self, parent: Str, name: Str, remembers: Memory = :nothing) {
  @states[name] = @story.parallel(@at(parent), name, remembers)
}

// Adds a move from one state to each of some others, on the other's own event.
fn Mine.connect(edit self, from: Str, targets: Str) {
  for name in targets.words() { @story.rules.move(@at(from), @event(name), @at(name)) }
}

// Adds the ball, and the states that it can be left for.
fn Mine.add_ball(edit self, parent: Str, remembers: Memory, rush: Memory = :nothing) {
  @parallel(parent, "ball", remembers)
  @state("top", "away")
  for region in ["saver", "mine"] { @state("ball", region) }
  for name in ["armed", "spent"] { @state("saver", name) }
  for name in ["shaft", "seam"] { @state("mine", name) }
  @state("mine", "rush", rush)
  for name in ["slow", "fast"] { @state("rush", name) }

  @connect("saver", "spent")
  @connect("mine", "seam rush fast")
  @connect("top", "away")
  @connect("away", "armed mine rush")
}

fn gold_mine(rush: Memory = :nothing) -> Mine {
  var mine = Mine {}
  mine.add_ball("top", :everything, rush)
  (ball, armed) = (mine.at("ball"), mine.at("armed"))
  mine.story.rules.move(ball, drain, armed, other_player)
  mine.story.rules.move(ball, start_afresh, armed, other_player + [:forget(ball)])
  mine.story.rules.move(mine.at("spent"), cross, mine.at("seam"))
  mine
}

// Goes to each of some states in turn, and tells what the last move did.
fn Mine.go(self, edit machine: Machine, names: Str) -> Text {
  var told = ""
  for name in names.words() { told = @story.tell(edit machine, @event(name)) }
  told
}

fn Mine.entered(self, edit machine: Machine, event: Event) -> Text {
  @story.tell(edit machine, event).words().filter(word => word.starts_with("+")).join(" ")
}

fn Mine.last_move(self, names: Str) -> Text {
  var machine = @story.started()
  @go(edit machine, names)
}

test "a drain that names the saver gives each player back their own mine" {
  mine = gold_mine()
  var machine = mine.story.started()
  _ = mine.go(edit machine, "spent seam")
  expect mine.story.tell(edit machine, drain)
    == "-spent -saver -seam -mine -ball +ball +saver +armed +mine +shaft"
  expect machine.player() == 1

  expect mine.story.tell(edit machine, drain)
    == "-armed -saver -shaft -mine -ball +ball +saver +armed +mine +seam"
  expect machine.player() == 0
}

test "the inside of the named state comes back, and so does an earlier region" {
  expect gold_mine().last_move("spent fast away {each("rush", "mine")}")
    == "-away +ball +saver +spent +mine +rush +fast"
}

fn after_rush_ended(rush: Memory) -> Text { gold_mine(rush).last_move("spent fast seam away rush") }

test after_rush_ended {
  :nothing => "-away +ball +saver +spent +mine +rush +slow"
  :child   => "-away +ball +saver +spent +mine +rush +fast"
}

test "a move that forgets the mode starts it afresh, for that player alone" {
  mine = gold_mine()
  var machine = mine.story.started()
  _ = mine.go(edit machine, "seam")
  _ = machine.hit(drain)
  _ = mine.go(edit machine, "seam")
  expect mine.entered(edit machine, start_afresh) == "+ball +saver +armed +mine +shaft"
  expect machine.player() == 0
  expect mine.entered(edit machine, drain) == "+ball +saver +armed +mine +seam"
  expect machine.player() == 1
}

test "a move across regions enters the mode, and a move within one doesn't" {
  mine = gold_mine()
  var machine = mine.story.started()
  _ = mine.go(edit machine, "spent fast")
  expect mine.story.tell(edit machine, cross)
    == "-spent -saver -fast -rush -mine -ball +ball +saver +spent +mine +seam"
  expect mine.go(edit machine, "rush") == "-seam +rush +slow"
}

test "a mode's memory reaches a parallel state inside it, unless that had ended" {
  var mine = Mine {}
  mine.state("top", "game", :everything)
  mine.add_ball("game", :nothing)
  mine.state("game", "bonus")
  mine.connect("ball", "bonus")
  expect mine.last_move("spent seam away armed") == "-away +game +ball +saver +armed +mine +seam"
  expect mine.last_move("spent seam bonus away armed")
    == "-away +game +ball +saver +armed +mine +shaft"
}
