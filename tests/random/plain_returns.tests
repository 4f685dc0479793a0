// Compares a move that names a state with plain returns to the modes around it, in random trees.
// This asks nothing of the model, so it would still notice a mistake that the two shared.
import random { Rng }
import statechart { Command, Event, Lamp, Machine, Memory, Op, Rules }
import ../support/helpers { started }
import ../support/model { Plan, PlannedState, player_count }

// The plan's state 0 is a ball that remembers everything, and the players wait outside it.
data Arcade { rules: Rules, plan: Plan }

fn come_back_to(state: Int) -> Event { Event(state) }
fn play_on_to(state: Int) -> Event { Event(100 + state) }
fn pass_to(player: Int) -> Event { Event(200 + player) }

fn Arcade.random(edit rng: Rng, state_count: Int) -> Arcade {
  var rules = Rules(), plan = Plan { states: [] }
  away = rules.state(rules.top(), "away")
  for index in 0..state_count {
    parent: Int? = if index == 0 { none } else { rng.between(max(0, index - 4), index - 1) }
    outer = parent.map(at => plan.states[at].handle) else rules.top()
    is_parallel = rng.chance(0.35)
    remembers: Memory = if index == 0 or rng.chance(0.2) {
      :everything
    } else if not is_parallel and rng.chance(0.2) {
      :child
    } else {
      :nothing
    }

    handle = if is_parallel {
      rules.parallel(outer, "s{index}", remembers)
    } else {
      rules.state(outer, "s{index}", remembers)
    }

    plan.states.push(PlannedState { handle, parent, is_parallel, remembers })
    rules.light(handle, Lamp(index))
    rules.move(away, come_back_to(index), handle)
    rules.move(outer, play_on_to(index), handle)
  }

  for player in 0..player_count {
    rules.move(plan.states[0].handle, pass_to(player), away, [Op.push(player), :set_player])
  }

  Arcade { rules, plan }
}

fn Arcade.active(self, machine: Machine) -> List<Int> {
  var found = List<Int>()
  for index, state in @plan.states {
    if machine.is_active(state.handle) { found.push(index) }
  }

  found
}

// Returns the states that a plain return to a mode would enter.
fn Arcade.plain_return(self, waiting: Machine, mode: Int) -> List<Int> {
  var machine = copy waiting
  _ = machine.hit(come_back_to(mode))
  @active(machine).filter(state => @plan.holds(mode, state))
}

// Returns the child that a state should go to, if the move that enters it doesn't choose one.
fn Arcade.due_child(self, waiting: Machine, entered: [Int], state: Int) -> Int? {
  children = @plan.children(state)
  for mode in entered {
    remembers = @plan.states[mode].remembers
    if remembers is :nothing or (remembers is :child and mode != state) { continue }
    remembered = @plain_return(waiting, mode)
    if remembered.has(state) { return children.first_where(child => remembered.has(child)) }
  }

  children.first()
}

// Returns the states that a move should enter from one state down, in order.
fn Arcade.due(self, waiting: Machine, target: Int, around: [Int], state: Int) -> List<Int> {
  entered = copy around + [state]
  var children = @plan.children(state)
  if not @plan.states[state].is_parallel and not children.is_empty() {
    toward_target = children.first_where(child => @plan.holds(child, target))
    children = [toward_target else @due_child(waiting, entered, state) else panic("one is due")]
  }

  [state] + children.flat_map(child => @due(waiting, target, entered, child))
}

fn check_returns(seed: u64, state_count: Int) {
  var rng = random.new(seed), left = Map<Int, List<Int>>()
  arcade = Arcade.random(edit rng, state_count)
  var machine = started(arcade.rules)
  for _ in 0..20 {
    player = Int(machine.player())
    if left.get(player) is some(states) { expect arcade.plain_return(machine, 0) == states }

    // Each state lights its lamp as it's entered, and would put it out if it were left again.
    target = rng.below(state_count)
    due = arcade.due(machine, target, [], 0)
    expect machine.hit(come_back_to(target)) == due.map(state => Command.lamp(Lamp(state), :on))

    for _ in 0..state_count { _ = machine.hit(play_on_to(rng.below(state_count))) }
    left[player] = arcade.active(machine)
    _ = machine.hit(pass_to(rng.below(player_count)))
  }
}

test "a move chooses only the way to its target, and a plain return decides the rest" {
  (state_count, first) = (each(6, 12, 24), each(0..4) * 25)
  for seed in first..first + 25 { check_returns(u64(seed), state_count) }
}
