// Rules as flat tables, in which a hit has no searching left to do. draft.stet fills them in.
import ./bits
import ./blocks { Program }
import ./bytecode { Register, Span }
import ./checks
import ./conditions { Test }
import ./names { Names }
import ./routes { Routes }
import ./tree { Memory, Position, Scope, Tree }

// What a machine needs to enter or leave a state.
pub data StateRow {
  // These are indexes into the program's state actions.
  entry: u32,
  exit: u32,
  remembers: Memory,

  // The link that's pointed at this state when it's left. That's its parent's, unless the parent
  // has no choice of child to remember, and then it's a spare one that nothing reads.
  link: u32,
  has_timers: Bool,
}

// How many words of states a hit tests at once, with vector instructions.
pub const window_size = 16

// The states that have transitions for an event, among the `window_size` words from `first_word`.
// Their masks are in `listeners` from `first_mask`. `used` has a bit for each word that has any,
// and the masks after the last of those belong to other windows. `next` is the event's next window,
// or 0 if it has no more.
pub data Window { first_word: u32 = 0, first_mask: u32 = 0, used: u16 = 0, next: u32 = 0 }

// One state's transitions for one event.
pub data Handler {
  // If it always takes the event, the states around it that are in its word.
  beats: u64,
  test: Test,

  // What the first transition and the next one lead to, which is a reaction's action or a move's
  // index. If the test just defers, the second is the index of the alternative to try.
  targets: [u32; 2],

  // The lowest position inside this state, or its own if it has no children.
  first_inside: u32,
}

// A transition whose code runs before its test. If that defers, the next alternative is tried.
pub data Alternative { code: Span, test: Test, target: u32 }

// A timer's move or reaction is an alternative that doesn't defer. It lets go if its action
// releases a coil that its state's entry action holds.
pub data TimerRow { state: u32, repeats: Bool, lets_go: Bool, alternative: u32 }

pub data Chart {
  tree: ProofOnly<Tree>,

  // These two are indexed by a State, and the next three by a position.
  positions: List<u32>,
  names: Names,
  states: List<StateRow> = [],

  // The top is its own parent.
  parents: List<u32> = [],

  // Each state's link is the state to enter straight after it, when nothing is remembered. A
  // machine remembers by changing a copy of these. The spare link is at the end.
  links: List<u32> = [],

  // An event's number is the index of its first window, and the further windows come after all of
  // those. Each mask of listeners has its handlers in a row, so a bit's rank finds its handler.
  event_count: Size = 0,
  windows: List<Window> = [],
  listeners: List<u64> = [],
  first_handlers: List<u32> = [],
  handlers: List<Handler> = [],
  alternatives: List<Alternative> = [],

  // Timers are numbered by their states' positions, and then as they were added, which is the order
  // for those that are due together. These two are indexed by that number.
  timers: List<TimerRow> = [],
  lengths: List<u32> = [],

  // Each Timer's number, and each position's first. The last of those is how many there are.
  timer_numbers: List<u32> = [],
  first_timers: List<u32> = [],

  // Whether any action has an `add_time`. Without one, only a step can make a timer due.
  changes_timers: Bool,
  routes: Routes = Routes {},
  program: Program = Program {},
  registers: List<Int> = [],
  variable_count: Size,
  player_variables: List<Register>,
}

pub inline fn Chart.has_timers(self) -> Bool { not @timers.is_empty() }

// This asks about the whole chart first, so that `Game.make_moves` can settle it once for a move.
pub inline fn Chart.state_has_timers(self, state: Position) -> Bool {
  @has_timers() and @states[state].has_timers
}

// Returns the numbers of a state's own timers.
pub inline fn Chart.timers_of(self, state: Position) -> Span {
  Span { start: @first_timers[state], end: @first_timers[state + 1] }
}

// Returns the numbers of the timers inside a state, given the run of it and its contents.
pub fn Chart.timers_inside(self, states: Scope) -> Span {
  Span { start: @first_timers[states.first], end: @first_timers[states.end - 1] }
}

// All that a machine relies on in its chart.
pub spec fn Chart.is_sound(self) -> Bool {
  checks.has_sound_actions(self)
    and checks.has_sound_states(self, @tree)
    and checks.has_sound_moves(self)
    and checks.has_sound_windows(self, @tree)
    and checks.has_sound_timers(self)
    and @routes.fit(@tree)
    and @routes.can_start(@tree)
}

// Whether a window has a state among its listeners.
pub spec fn Chart.listens_in(self, window: Window, state: Int) -> Bool {
  spec lane = state / 64 - window.first_word
  state >= 0
    and 0 <= lane < window_size
    and bits.is_set(window.used, lane)
    and @listeners.get(window.first_mask + lane) is some(mask)
    and bits.is_set(mask, state % 64)
}

// Whether this window or a further one has it. From an event's first, that's all its listeners.
pub spec fn Chart.listens_from(self, index: Int, state: Int) -> Bool {
  decreases max(0, (1 << 32) - (@windows.get(index)?.first_word else 0))

  window = @windows.get(index) else return false
  if @listens_in(window, state) { return true }
  next = @windows.get(window.next) else return false
  window.next != 0 and next.first_word > window.first_word and @listens_from(window.next, state)
}
