// A hit's work is set by the tables that it reads, so these check that the tables are as small as
// rule 6 in NOTES.md needs. Wasteful ones would still give the right commands.
import ./commands { Lamp }
import ./rules { State }

const target = Event(0)
const drain = Event(1)

// Adds modes that are active side by side, and that each have a switch of their own.
fn add_unrelated(edit rules: Rules, game: State, count: Int) {
  for number in 0..count {
    mode = rules.state(game, "unrelated", remembers: :child)
    rules.move(rules.state(mode, "dark"), Event(2 + number), rules.state(mode, "lit"))
  }
}

fn windows_read(chart: Chart, event: Event) -> Int {
  var count = 1, window = chart.windows[Int(event)]
  while window.next != 0 { (count, window) = (count + 1, chart.windows[window.next]) }
  count
}

// Returns how many exit masks and waypoints the first event's first move reads.
fn path_sizes(chart: Chart) -> (Int, Int) {
  match chart.routes.moves[0].route {
    :hop(_) => (0, 0)
    :paths(exits, waypoints) => (exits.end - exits.start, waypoints.end - waypoints.start)
  }
}

test "a switch takes one window for each 1,024 states that listen for it" {
  (listeners, windows) = each((1, 1), (65, 1), (1024, 1), (1025, 2), (5000, 5))
  var rules = Rules()
  for _ in 0..listeners {
    rules.react(rules.state(rules.top(), "listener"), target, [])
  }

  expect windows_read(compile(rules), target) == windows
}

test "a switch takes no window for the states before, between and after its listeners" {
  var rules = Rules()
  game = rules.parallel(rules.top(), "game")
  add_unrelated(edit rules, game, 1000)
  for event in [target, drain] {
    listener = rules.state(game, "listener")
    for heard in [target, event] { rules.react(listener, heard, []) }
    add_unrelated(edit rules, game, 1000)
  }

  chart = compile(rules)
  expect windows_read(chart, target) == 2 and windows_read(chart, drain) == 1
}

test "a move's paths leave out other regions, and the siblings that can't be active" {
  var rules = Rules()
  game = rules.parallel(rules.top(), "game")
  region = rules.state(game, "region")
  mode = rules.state(region, "mode")
  rules.move(rules.state(mode, "stage"), target, rules.state(region, "other mode"))
  for _ in 0..5000 { _ = rules.state(mode, "idle") }
  add_unrelated(edit rules, game, 1000)

  // The stage is in one word, and its mode in another.
  expect path_sizes(compile(rules)) == (2, 1)
}

test "an entry path has one waypoint for a mode that remembers, however much is inside it" {
  var rules = Rules()
  attract = rules.state(rules.top(), "attract")
  game = rules.parallel(rules.top(), "game", remembers: :everything)
  add_unrelated(edit rules, game, 1000)
  rules.move(attract, target, game)
  expect path_sizes(compile(rules)) == (1, 1)
}

test "a usual transition takes only the quick forms" {
  var rules = Rules()
  hits = rules.variable()
  (dark, lit) = (rules.state(rules.top(), "dark"), rules.state(rules.top(), "lit"))
  rules.light(lit, Lamp(1))
  rules.move(dark, target, lit, [:push(500), :score], when: [:load(hits), :push(3), :at_least])
  rules.react(dark, target, [:load(hits), :push(1), :add, :store(hits)])

  chart = compile(rules)
  expect path_sizes(chart) == (0, 0)
  expect chart.alternatives.is_empty() and chart.program.blocks.all(block => block.detour == 0)
  expect chart.handlers[0].beats == bits.bit(chart.positions[0])
}
