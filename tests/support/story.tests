// Rules whose commands tell which states were left and entered, and which actions ran.
import statechart { Command, Event, Lamp, Machine, Memory, Op, Rules, State }
import ./helpers { started }

pub data Story { rules: Rules = Rules(), words: List<Text> = [] }

// Returns an op that shows up as that word.
pub fn Story.say(edit self, word: Str) -> Op {
  @words.push(word)
  :lamp(Lamp(@words.size - 1), :on)
}

pub fn Story.top(self) -> State { @rules.top() }

pub fn Story.state(edit self, parent: State, name: Str, remembers: Memory = :nothing) -> State {
  @narrate(@rules.state(parent, name, remembers), name)
}

pub fn Story.parallel(edit self, parent: State, name: Str, remembers: Memory = :nothing) -> State {
  @narrate(@rules.parallel(parent, name, remembers), name)
}

fn Story.narrate(edit self, state: State, name: Str) -> State {
  @rules.on_entry(state, [@say("+{name}")])
  @rules.on_exit(state, [@say("-{name}")])
  state
}

pub fn Story.started(self) -> Machine { started(@rules) }

// Gives the machine a hit, and returns the words for what happened.
pub fn Story.tell(self, edit machine: Machine, event: Event) -> Text {
  machine.hit(event).map(command => @word(command)).join(" ")
}

fn Story.word(self, command: Command) -> Text {
  :lamp(lamp, _) = command else panic("a story has only lamps")
  @words[Int(lamp)]
}
