// Works out which states each move leaves and enters.
import ./bits { Mask }
import ./blocks { Action }
import ./bytecode { Span }
import ./chart { StateRow }
import ./tree { Position, Scope, Tree }

// `scope` is a run of positions.
pub data Move { source: u32, scope: Span, action: Action, route: Route }

// A hop goes from a state with no children to states that are always the same, so its paths are
// worked out in full. It flips their bits, and their actions are part of its own. Any other move
// has an exit path in `exits`, and an entry path in `steps`.
pub type Route = hop(Mask) | paths(Span, Span)

// A state on an entry path. If it resumes, memory says what to enter inside it.
pub data Step { state: u32, entry: u32, resumes: Bool }

pub data Routes {
  moves: List<Move> = [],
  exits: List<Mask> = [],
  steps: List<Step> = [],

  // The steps that start the machine.
  first_path: Span = Span {},
}

pub type Router {
  pub readonly tree: read Tree,
  routes: Routes = Routes {},

  // Moves with the same scope and target share an entry path, unless it's too short to matter.
  entry_paths: Map<(Scope, Position), Span> = Map(),
}

pub fn Router.new(tree: Tree, move_count: Size) -> Router {
  var routes = Routes {}
  routes.moves.reserve_exact(move_count)
  Router { tree, routes }
}

pub fn Router.finish(take self, states: [StateRow]) -> Routes {
  top = @tree.top()
  first_path = @entry_path(@tree.scope(top, top), top, states)
  Routes { ..take @routes, first_path }
}

// Returns the states that a move enters, if it can be a hop. Its source's parent has to stay
// active, so that there's nothing to remember yet.
pub fn Router.hop_entries(self, source: Position, target: Position) -> List<Position>? {
  node = @tree.nodes[source]
  if node.first != source or target / 64 != source / 64 { return none }
  scope = @tree.scope(source, target)
  if (try node.parent) < scope.end { return none }
  entered = @tree.entry_path(scope, target)
  if entered.any(state => state / 64 != source / 64 or @tree.resumes(state, target)) { return none }
  entered
}

// Adds a move that enters what `hop_entries` returned, and returns its index.
pub fn Router.add_hop(
  edit self,
  source: Position,
  target: Position,
  entered: [Position],
  action: Action,
) -> u32 {
  scope = @tree.scope(source, target)
  @add(source, scope, action, :hop(hop_flips(source, entered)))
}

// Adds any other move, and returns its index.
pub fn Router.add_paths(
  edit self,
  source: Position,
  target: Position,
  action: Action,
  states: [StateRow],
) -> u32 {
  scope = @tree.scope(source, target)
  entry_path = @entry_path(scope, target, states)
  exit_path = append(edit @routes.exits, exit_masks(@tree, source, scope))
  @add(source, scope, action, :paths(exit_path, entry_path))
}

fn Router.add(edit self, source: Position, scope: Scope, action: Action, route: Route) -> u32 {
  span = Span { start: u32(scope.first), end: u32(scope.end) }
  @routes.moves.push(Move { source: u32(source), scope: span, action, route })
  u32(@routes.moves.size - 1)
}

fn Router.entry_path(edit self, scope: Scope, target: Position, states: [StateRow]) -> Span {
  if @entry_paths.get((scope, target)) is some(known) { return known }
  steps = entry_steps(@tree, scope, target, states)
  path = append(edit @routes.steps, steps)
  if steps.size > 4 { @entry_paths[(scope, target)] = path }
  path
}

fn hop_flips(source: Position, entered: [Position]) -> Mask {
  var flips = Mask { word: u32(source / 64), bits: bits.bit(source) }
  for state in entered { flips.bits ^= bits.bit(state) }
  flips
}

fn exit_masks(tree: Tree, source: Position, scope: Scope) -> List<Mask> {
  var masks = List<Mask>()
  for run in tree.exit_path(source, scope) { bits.append_run(edit masks, run.first, run.end) }
  masks
}

fn entry_steps(tree: Tree, scope: Scope, target: Position, states: [StateRow]) -> List<Step> {
  tree.entry_path(scope, target).map(state => Step {
    state: u32(state),
    entry: states[state].entry,
    resumes: tree.resumes(state, target),
  })
}

// Adds rows to a table, and returns where they are.
fn append<Row: Plain>(edit table: List<Row>, rows: [Row]) -> Span {
  start = u32(table.size)
  table.extend(rows)
  Span { start, end: u32(table.size) }
}
