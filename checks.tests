import ./bits { Mask }
import ./commands { Event }
import ./draft
import ./rules { Rules }
import ./tree { Declared }

test "the checks refuse tables that would break a rule" {
  var rules = Rules()
  (dark, lit) = (rules.state(rules.top(), "dark"), rules.state(rules.top(), "lit"))
  rules.move(dark, Event(0), lit, when: [:player])
  rules.move(lit, Event(0), dark)
  rules.react(rules.top(), Event(0), [:push(1), :score])
  child = Declared { parent: 0, kind: :exclusive }
  tree = Tree([Declared { parent: none, kind: :exclusive }, child, child])
  var chart = draft.compile(rules)
  expect passes(chart, tree)

  match each(0..8) {
    // The top would be passed over though `dark` declined, or take what `lit` has taken.
    0 => chart.handlers[0].beats = bits.bit(2)
    1 => chart.handlers[2].first_inside = 2
    // A state would silence its sibling, or make its sibling's move.
    2 => chart.handlers[1].beats |= bits.bit(0)
    3 => chart.handlers[0].targets[0] = 1
    // A hit would never end, or would read past a table.
    4 => chart.links[0] = 0
    5 => chart.windows.push(Window { next: 1 })
    6 => chart.handlers[2].targets[0] = 99
    // A state would be given its sibling's memory.
    else => chart.parents[0] = 1
  }

  expect not passes(chart, tree)
}

test "the checks refuse timers that would break a rule" {
  var rules = Rules()
  (dark, lit) = (rules.state(rules.top(), "dark"), rules.state(rules.top(), "lit"))
  _ = rules.move_after(dark, 10, lit)
  _ = rules.move_after(lit, 20, dark, repeats: true)
  var chart = draft.compile(rules)
  expect has_sound_timers(chart)

  match each(0..5) {
    // A timer would outlive its state, start with its sibling, or make its sibling's move.
    0 => chart.states[0].has_timers = false
    1 => chart.first_timers[1] = 2
    2 => chart.timers[0].alternative = chart.timers[1].alternative
    3 => chart.routes.moves[0].route = :hop(Mask { word: 0, bits: 3 })
    // A step would never end.
    else => chart.lengths[1] = 0
  }

  expect not has_sound_timers(chart)
}

test "the checks refuse a change of time that would read past a table, or go unnoticed" {
  var rules = Rules()
  timer = rules.react_after(rules.top(), 10, [])
  rules.react(rules.top(), Event(0), [:push(1), :add_time(timer)])
  var chart = draft.compile(rules)
  expect has_sound_actions(chart)

  match each(0..3) {
    0 => chart.program.code[0] = :add_time(1, 0)
    1 => chart.program.code[0] = :add_time(0, 99)
    else => chart.changes_timers = false
  }

  expect not has_sound_actions(chart)
}
