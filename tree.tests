// top
//   attract
//   game (parallel)
//     lock: open, full
//     ramp: dark, lit
const attract = 0
const open = 1
const full = 2
const lock = 3
const dark = 4
const lit = 5
const ramp = 6
const game = 7
const top = 8

// The declarations are interleaved, as they may be in real rules.
fn sample() -> Tree {
  Tree([
    Declared { parent: none, kind: :exclusive },
    Declared { parent: 0, kind: :exclusive },
    Declared { parent: 0, kind: :parallel },
    Declared { parent: 2, kind: :exclusive },
    Declared { parent: 2, kind: :exclusive },
    Declared { parent: 4, kind: :exclusive },
    Declared { parent: 3, kind: :exclusive },
    Declared { parent: 4, kind: :exclusive },
    Declared { parent: 3, kind: :exclusive },
  ])
}

fn entered(source: Position, target: Position) -> List<Position> {
  tree = sample()
  scope = tree.scope(source, target)
  tree.entry_path(scope, tree.goal(scope, target))
}

test "states are numbered from the inside out" {
  expect sample().positions == [top, attract, game, lock, ramp, dark, open, lit, full]
}

test "a move between siblings touches nothing else" {
  expect sample().scope(dark, lit) == Scope { first: dark, end: ramp }
  expect entered(dark, lit) == [lit]
}

test "a move into one region starts the others too" {
  expect entered(attract, lit) == [game, lock, open, ramp, lit]
  expect entered(top, top) == [top, attract]
}

test "a move to an ancestor restarts only that ancestor" {
  expect sample().scope(full, lock) == Scope { first: open, end: dark }
  expect entered(full, lock) == [lock, open]
}

test "a move from one region to another restarts their parallel state" {
  expect sample().scope(dark, full) == Scope { first: open, end: top }
  expect entered(dark, full) == [game, lock, full, ramp, dark]
}

test "an exit path leaves out the siblings that can't be active" {
  tree = sample()
  expect tree.exit_path(full, tree.scope(full, lock))
    == [Scope { first: full, end: full + 1 }, Scope { first: lock, end: lock + 1 }]

  expect tree.exit_path(lit, tree.scope(lit, attract)) == [
    Scope { first: open, end: lock + 1 },
    Scope { first: lit, end: lit + 1 },
    Scope { first: ramp, end: ramp + 1 },
    Scope { first: game, end: game + 1 },
  ]

  expect tree.exit_path(lock, tree.scope(lock, full)) == [Scope { first: open, end: lock }]
}

test "a state holds exactly its descendants" (picks: List<u8>) {
  var states: List<Declared> = [Declared { parent: none, kind: :exclusive }]
  for pick in picks.first_items(30) {
    states.push(Declared { parent: Int(pick) % states.size, kind: :exclusive })
  }

  tree = Tree(states)
  for inner in 0..states.size {
    var line: List<Size> = [inner]
    while states[line[line.size - 1]].parent is some(parent) { line.push(parent) }
    for outer in 0..states.size {
      expect tree.holds(tree.positions[outer], tree.positions[inner]) == line.has(outer)
    }
  }
}

test "the check of the numbers notices any one that's wrong" {
  var nodes = copy sample().nodes
  (state, number) = (each(0..=top), each(0..=top + 1))
  match each(0..4) {
    0 => nodes[state].parent = number
    1 => nodes[state].first = number
    2 => nodes[state].after = number
    else => nodes[state].next = number
  }

  expect is_numbered(nodes) == (nodes == sample().nodes)
}
