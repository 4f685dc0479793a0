import ./commands { Event }
import ./draft
import ./rules { Rules }
import ./tree { Declared }

test "the checks refuse tables that would break a rule" {
  var rules = Rules()
  (dark, lit) = (rules.state(rules.top(), "dark"), rules.state(rules.top(), "lit"))
  rules.move(dark, Event(0), lit, when: [:player])
  rules.move(lit, Event(0), dark)
  rules.react(rules.top(), Event(0), [:push(1), :score])
  child = Declared { parent: 0, kind: :exclusive }
  tree = Tree([Declared { parent: none, kind: :exclusive }, child, child])
  var chart = draft.compile(rules)
  expect passes(chart, tree)

  match each(0..8) {
    // The top would be passed over though `dark` declined, or take what `lit` has taken.
    0 => chart.handlers[0].beats = bits.bit(2)
    1 => chart.handlers[2].first_inside = 2
    // A state would silence its sibling, or make its sibling's move.
    2 => chart.handlers[1].beats |= bits.bit(0)
    3 => chart.handlers[0].targets[0] = 1
    // A hit would never end, or would read past a table.
    4 => chart.links[0] = 0
    5 => chart.windows.push(Window { next: 1 })
    6 => chart.handlers[2].targets[0] = 99
    // A state would be given its sibling's memory.
    else => chart.parents[0] = 1
  }

  expect not passes(chart, tree)
}
