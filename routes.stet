// Works out which states each move leaves and enters.
import ./bits { Mask, covers, is_in }
import ./blocks { Action }
import ./bytecode { Span }
import ./chart { StateRow }
import ./sense { agree_outside, is_entering, makes_sense }
import ./tree { Position, Scope, Tree, any_has }

pub data Move {
  source: u32,
  target: ProofOnly<Position>,
  scope: Scope,
  action: Action,
  route: Route,
}

// A hop goes from a state with no children to states that are always the same, so its paths are
// worked out in full. It flips their bits, and their actions are part of its own. Any other move
// has an exit path in `exits`, and an entry path in `waypoints`.
pub type Route = hop(Mask) | paths(Span, Span)

// A state on an entry path. Waypoints are most of a large chart, so their flags share a byte.
pub data Waypoint { state: u32, entry: u32, role: Role }

// If a waypoint resumes, memory says what to enter inside it. If it's in a mode, the path has
// entered a state around it that remembers everything. That mode can only bring it back, with its
// time, if it's off the way, which means that it isn't the target and doesn't hold it.
pub table Role    | resumes: Bool | is_in_mode: Bool | can_come_back: Bool {
  plain           | false         | false            | false
  resumed         | true          | false            | false
  plain_on_way    | false         | true             | false
  resumed_on_way  | true          | true             | false
  plain_off_way   | false         | true             | true
  resumed_off_way | true          | true             | true
}

table role_of(resumes: Bool, is_in_mode: Bool, is_on_way: Bool) -> Role {
  false | false | _     => :plain
  true  | false | _     => :resumed
  false | true  | true  => :plain_on_way
  true  | true  | true  => :resumed_on_way
  false | true  | false => :plain_off_way
  true  | true  | false => :resumed_off_way
}

pub data Routes {
  moves: List<Move> = [],
  exits: List<Mask> = [],
  waypoints: List<Waypoint> = [],

  // The waypoints that start the machine.
  first_path: Span = Span {},
}

// Changes the active states as a hop does.
pub inline fn hop(tree: ProofOnly<Tree>, move: ProofOnly<Move>, flips: Mask, edit active: [u64]) {
  proved require is_ready(tree, active, move.source)
  proved require is_hop(tree, flips, move.source, move.scope)

  claim never panics
  claim active == bits.flipped(old active, flips)
  claim makes_sense(tree, active) and agree_outside(old active, active, move.scope)

  active[flips.word] ^= flips.bits
}

pub type Router {
  pub readonly tree: read Tree,
  routes: Routes = Routes {},

  // Moves with the same scope and target share an entry path, unless it's too short to matter.
  entry_paths: Map<(Scope, Position), Span> = Map(),
}
  claim @routes.fit(@tree)
  claim every key, span in @entry_paths {
    has_entry_path(@tree, @routes.waypoints, span, key.0, key.1)
  }

pub fn Router.new(tree: Tree, move_count: Size) -> Router {
  var routes = Routes {}
  routes.moves.reserve_exact(move_count)
  Router { tree, routes }
}

pub fn Router.finish(take self, states: [StateRow]) -> Routes {
  claim result.fit(@tree) and result.can_start(@tree)

  first_path = @entry_path(@tree.all(), @tree.top(), states)
  Routes { ..take @routes, first_path }
}

// Returns the states that a move enters, if it can be a hop. Its source's parent has to stay
// active, so that there's nothing to remember yet.
pub fn Router.hop_entries(self, source: Position, target: Position) -> List<Position>? {
  require source < @tree.nodes.size, target < @tree.nodes.size

  claim if result is some(entered) { can_hop(@tree, source, @tree.scope(source, target), entered) }

  // Memory could have no say in any of them.
  claim if result is some(entered) {
    every state in entered { @tree.is_fixed(entered[0], target, state) }
  }

  node = @tree.nodes[source]
  if node.first != source or target / 64 != source / 64 { return none }
  scope = @tree.scope(source, target)
  if (try node.parent) < scope.end { return none }
  goal = @tree.goal(scope, target)
  entered = @tree.entry_path(scope, goal)
  if entered.any(state => state / 64 != source / 64 or @tree.resumes(state, goal)) { return none }
  entered
}

// Adds a move that enters what `hop_entries` returned, and returns its index.
pub fn Router.add_hop(
  edit self,
  source: Position,
  target: Position,
  entered: [Position],
  action: Action,
) -> u32 {
  require source < @tree.nodes.size, target < @tree.nodes.size
  proved require can_hop(@tree, source, @tree.scope(source, target), entered)

  claim @routes.moves.get(result)?.route is some(:hop(flips))
    and leaves_and_enters(@tree, flips, source, entered)

  scope = @tree.scope(source, target)
  @add(source, target, scope, action, :hop(hop_flips(@tree, source, scope, entered)))
}

// Adds any other move, and returns its index.
pub fn Router.add_paths(
  edit self,
  source: Position,
  target: Position,
  action: Action,
  states: [StateRow],
) -> u32 {
  scope = @tree.scope(source, target)
  entry_path = @entry_path(scope, target, states)
  exit_path = append(edit @routes.exits, exit_masks(@tree, source, scope))
  @add(source, target, scope, action, :paths(exit_path, entry_path))
}

fn Router.add(
  edit self,
  source: Position,
  target: Position,
  scope: Scope,
  action: Action,
  route: Route,
) -> u32 {
  proved require @routes.has_route(@tree, source, target, scope, route)

  claim @routes.moves.get(result)?.route == route

  @routes.moves.push(Move { source: u32(source), target: proof_only(target), scope, action, route })
  u32(@routes.moves.size - 1)
}

fn Router.entry_path(edit self, scope: Scope, target: Position, states: [StateRow]) -> Span {
  proved require @tree.is_scope(scope), scope.has(target)

  claim has_entry_path(@tree, @routes.waypoints, result, scope, target)

  if @entry_paths.get((scope, target)) is some(known) { return known }
  waypoints = entry_waypoints(@tree, scope, target, states)
  path = append(edit @routes.waypoints, waypoints)
  if waypoints.size > 4 { @entry_paths[(scope, target)] = path }
  path
}

fn hop_flips(tree: Tree, source: Position, scope: Scope, entered: [Position]) -> Mask {
  proved require can_hop(tree, source, scope, entered)

  claim is_hop(tree, result, source, scope)
  claim leaves_and_enters(tree, result, source, entered)

  spec root = entered[0]
  spec end = tree.nodes[entered[entered.size - 1]].after
  var flips = Mask { word: u32(source / 64), bits: bits.bit(source) }
  prove every active: List<u64> {
    if is_ready(tree, active, source) { is_entering(tree, bits.flipped(active, flips), root, root) }
  } by {
    sense.leaving_a_leaf_opens(tree, active, bits.flipped(active, flips), source, scope, root)
  }

  proof tree.scope_has(scope, root)
  for index, state in entered {
    invariant every active: List<u64> {
      if is_ready(tree, active, source) {
        is_entering(tree, bits.flipped(active, flips), root, entered.get(index) else end)
          and every other: Position {
            is_in(bits.flipped(active, flips), other)
              == (entered[..index].has(other) or (other != source and is_in(active, other)))
          }
      }
    }

    spec earlier = flips
    spec next = entered.get(index + 1) else end
    flips.bits ^= bits.bit(state)
    prove every other: Position { flips.has(other) == (earlier.has(other) != (other == state)) }
    prove every active: List<u64> {
      if is_ready(tree, active, source) {
        not is_in(bits.flipped(active, earlier), state)
          and is_entering(tree, bits.flipped(active, flips), root, next)
      }
    } by {
      spec before = bits.flipped(active, earlier)
      sense.entering_stands(tree, before, root, state)
      sense.entering_advances(tree, before, bits.flipped(active, flips), root, state, next)
    }
  }

  prove every active: List<u64> {
    if is_ready(tree, active, source) { makes_sense(tree, bits.flipped(active, flips)) }
  }

  flips
}

fn exit_masks(tree: Tree, source: Position, scope: Scope) -> List<Mask> {
  proved require tree.is_scope(scope), tree.is_source(source, scope)

  claim is_exit_path(tree, result, source, scope)

  var masks = List<Mask>()
  runs = tree.exit_path(source, scope)
  for index, run in runs {
    invariant bits.ascend_to(masks, if index == 0 { 0 } else { runs[index - 1].end })
    invariant every state: Position { covers(masks, state) == any_has(runs[..index], state) }

    bits.append_run(edit masks, run.first, run.end)
  }

  masks
}

fn entry_waypoints(
  tree: Tree,
  scope: Scope,
  target: Position,
  states: [StateRow],
) -> List<Waypoint> {
  proved require tree.is_scope(scope), scope.has(target)

  claim is_entry_path(tree, result, scope) and heads_for(tree, result, target)

  goal = tree.goal(scope, target)
  tree.entry_path(scope, goal).map(state => Waypoint {
    state: u32(state),
    entry: states[state].entry,
    role: role_of(tree.resumes(state, goal), goal.remembered.has(state), tree.holds(state, target)),
  })
}

// Adds rows to a table, and returns where they are.
fn append<Row: Plain>(edit table: List<Row>, rows: [Row]) -> Span {
  start = u32(table.size)
  table.extend(rows)
  Span { start, end: u32(table.size) }
}

// Whether each move takes active states that make sense to others that do.
pub spec fn Routes.fit(self, tree: Tree) -> Bool {
  every move in @moves {
    @has_route(tree, move.source, move.target, move.scope, move.route)
  }
}

pub spec fn Routes.can_start(self, tree: Tree) -> Bool {
  has_entry_path(tree, @waypoints, @first_path, tree.all(), tree.top())
}

pub spec fn Routes.has_route(
  self,
  tree: Tree,
  source: Position,
  target: Position,
  scope: Scope,
  route: Route,
) -> Bool {
  tree.is_scope(scope) and tree.is_source(source, scope) and match route {
    :hop(flips) => is_hop(tree, flips, source, scope)
    :paths(exits, waypoints) => exits.start <= exits.end <= @exits.size
      and is_exit_path(tree, @exits[exits.start..exits.end], source, scope)
      and has_entry_path(tree, @waypoints, waypoints, scope, target)
  }
}

// Whether a move from `source` can be made when these states are active.
pub spec fn is_ready(tree: Tree, active: [u64], source: Position) -> Bool {
  makes_sense(tree, active) and is_in(active, source)
}

pub spec fn is_hop(tree: Tree, flips: Mask, source: Position, scope: Scope) -> Bool {
  opaque
  flips.word == source / 64 and every active: List<u64> {
    if is_ready(tree, active, source) {
      makes_sense(tree, bits.flipped(active, flips))
        and agree_outside(active, bits.flipped(active, flips), scope)
    }
  }
}

// Whether some flips leave the same states active as leaving a source and entering others would.
spec fn leaves_and_enters(tree: Tree, flips: Mask, source: Position, entered: [Position]) -> Bool {
  every active: List<u64> {
    if is_ready(tree, active, source) {
      every state: Position {
        is_in(bits.flipped(active, flips), state)
          == (entered.has(state) or (state != source and is_in(active, state)))
      }
    }
  }
}

pub spec fn can_hop(tree: Tree, source: Position, scope: Scope, entered: [Position]) -> Bool {
  tree.is_scope(scope)
    and tree.is_root(source, scope)
    and tree.nodes[source].first == source
    and entered.size > 0
    and tree.is_root(entered[0], scope)
    and (every index, state in entered {
      state / 64 == source / 64
        and tree.holds(entered[0], state)
        and tree.can_follow(state, entered.get(index + 1) else tree.nodes[state].after)
    })
    and tree.nodes[entered[entered.size - 1]].after > entered[0]
}

// An exit path goes upward through its scope, and misses no state that can be active there.
pub spec fn is_exit_path(tree: Tree, path: [Mask], source: Position, scope: Scope) -> Bool {
  opaque
  bits.ascend_to(path, scope.end)
    and (every state: Position {
      if covers(path, state) { scope.has(state) }
    })
    and every active: List<u64> {
      if is_ready(tree, active, source) {
        every state in scope.first..scope.end {
          if is_in(active, state) { covers(path, state) }
        }
      }
    }
}

pub spec fn has_entry_path(
  tree: Tree,
  waypoints: [Waypoint],
  span: Span,
  scope: Scope,
  target: Position,
) -> Bool {
  span.start <= span.end <= waypoints.size
    and is_entry_path(tree, waypoints[span.start..span.end], scope)
    and heads_for(tree, waypoints[span.start..span.end], target)
}

// A path chooses the way to its target, and leaves to memory all that memory could have a say in.
pub spec fn heads_for(tree: Tree, path: [Waypoint], target: Position) -> Bool {
  opaque
  root = path.first()?.state else return false
  root < tree.nodes.size
    and tree.holds(root, target)
    and every waypoint in path { is_waypoint(tree, root, target, waypoint) }
}

pub spec fn is_waypoint(tree: Tree, root: Position, target: Position, waypoint: Waypoint) -> Bool {
  require root < tree.nodes.size

  tree.holds(root, waypoint.state)
    and tree.is_fixed(root, target, waypoint.state)
    and waypoint.role.is_in_mode == tree.is_in_mode(root, waypoint.state)
    and waypoint.role.can_come_back
      == (waypoint.role.is_in_mode and not tree.holds(waypoint.state, target))
    and not (waypoint.role.resumes and tree.leads_to(waypoint.state, target))
}

// An entry path starts at one of its scope's roots, and goes a state at a time until it leads out.
pub spec fn is_entry_path(tree: Tree, path: [Waypoint], scope: Scope) -> Bool {
  opaque
  path.size > 0
    and tree.is_root(path[0].state, scope)
    and (every waypoint in path { tree.holds(path[0].state, waypoint.state) })
    and (every index, waypoint in path {
      tree.can_come_next(waypoint.state, waypoint.role.resumes, state_at(tree, path, index + 1))
    })
    and state_at(tree, path, path.size) > path[0].state
}

// The state that a path has got to after that many waypoints.
pub spec fn state_at(tree: Tree, path: [Waypoint], index: Int) -> Position {
  require index >= 0, path.last() is some(last) and last.state < tree.nodes.size

  if index < path.size { path[index].state } else { tree.nodes[path[path.size - 1].state].after }
}
