// Runs a compiled chart.
import ./bits
import ./bytecode { Span }
import ./chart { Chart }
import ./commands { Command, Event }
import ./rules { Rules, State }

pub type Machine { chart: Chart, game: Game, chosen: Chosen = Chosen {} }

// The transitions that the current event will take, as indexes into the chart's.
type Chosen { reactions: List<u32> = [], moves: List<u32> = [] }

// All that changes as a machine runs. It's apart from the chart, so that one can be edited while
// the other is read.
type Game {
  // One bit for each position.
  active: List<u64>,

  // What the latest call asked of the table. The list is reused, so it soon stops allocating.
  commands: List<Command> = [],
}

// Compiles the rules. No state is active until `start` is called.
pub fn Machine.new(rules: Rules) -> Machine {
  compiled = chart.compile(rules)
  active = List.filled(bits.words_for(compiled.states.size), u64(0))
  Machine { chart: compiled, game: Game { active } }
}

// Starts from the beginning, as at power-on, and returns the commands of the states that it enters.
// It runs no exit actions, so if the machine has run before, turn the table's outputs off first.
pub fn Machine.start(edit self) -> edit [Command] {
  @game.active.fill(0)
  @game.commands.clear()
  @game.enter(@chart, @chart.first_path)
  @game.commands
}

// Handles a switch hit, and returns its commands in order. An event that no active state has a
// transition for does nothing.
pub fn Machine.hit(edit self, event: Event) -> edit [Command] {
  @game.commands.clear()
  @handle(event)
  @game.commands
}

pub fn Machine.is_active(self, state: State) -> Bool {
  bits.has(@game.active, @chart.positions[state.index])
}

// Returns the names of the active states, in the order that they were declared.
pub fn Machine.active_names(self) -> List<Text> {
  @chart.positions.filter(at => bits.has(@game.active, at)).map(at => @chart.names[at])
}

// All of an event's transitions are chosen before any is taken, so a state that it enters doesn't
// see it too.
fn Machine.handle(edit self, event: Event) {
  listeners = @chart.events.get(Int(event)) else return
  @choose(listeners)

  // Reactions go first, so that each runs while its state is still active.
  for index in @chosen.reactions { @game.run(@chart, @chart.transitions[index].action) }
  for index in @chosen.moves {
    move = @chart.transitions[index]
    @game.leave(@chart, move.exit_path)
    @game.run(@chart, move.action)
    @game.enter(@chart, move.entry_path)
  }
}

// Offers the event to each active state that listens for it, from the inside out.
fn Machine.choose(edit self, listeners: Span) {
  @chosen.reactions.clear()
  @chosen.moves.clear()

  // Positions only rise here, so the latest taker and the latest move stand for all before them.
  var last_taker = -1, moved_up_to = u32(0)
  for row in @chart.listeners[listeners.start..listeners.end] {
    var waiting = @game.active[row.mask.word] & row.mask.bits
    while waiting != 0 {
      offset = bits.pop_lowest(edit waiting)
      handler = @chart.handlers[row.first_handler + bits.rank(row.mask.bits, offset)]
      if last_taker >= handler.first_inside { continue }
      index = handler.transitions.start
      last_taker = Int(row.mask.word) * 64 + offset

      // A move is dropped if it would leave a state that an earlier one leaves.
      scope = @chart.transitions[index].scope
      if scope.is_empty() {
        @chosen.reactions.push(index)
      } else if scope.start >= moved_up_to {
        @chosen.moves.push(index)
        moved_up_to = scope.end
      }
    }
  }
}

fn Game.leave(edit self, chart: Chart, path: Span) {
  for mask in chart.exits[path.start..path.end] {
    var leaving = @active[mask.word] & mask.bits
    while leaving != 0 {
      state = Int(mask.word) * 64 + bits.pop_lowest(edit leaving)
      @run(chart, chart.states[state].exit)
      bits.remove(edit @active, state)
    }
  }
}

fn Game.enter(edit self, chart: Chart, path: Span) {
  for step in chart.steps[path.start..path.end] {
    bits.add(edit @active, step.state)
    @run(chart, step.entry)
  }
}

fn Game.run(edit self, chart: Chart, span: Span) {
  for instruction in chart.code[span.start..span.end] {
    match instruction {
      :send(command) => @commands.push(command)
    }
  }
}
