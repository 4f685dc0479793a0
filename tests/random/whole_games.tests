// Whole games of the deep rules that bench/games.stet times, against the plain model.
import random
import ../../bench/wizard_hall
import ../../bytecode { Op }
import ../../machine { Machine }
import ../../rules { Rules, State, Variable }
import ../support/compare { play_both }
import ../support/model { Model, Plan, PlannedState, PlannedTransition, PlannedVariable }

test "the rules are as large as the benchmark needs" {
  table = wizard_hall.rules()
  expect 950 <= table.states.size <= 1050
  names = List.filled_by(table.states.size, index => table.names.at(index))
  expect names.count(name => name == "mode" or name == "multiball") == 40
  expect table.variables.size == 60 and table.player_variables.size == 30

  transitions = table.event_rules.map(rule => rule.transition)
  count = transitions.size
  expect 2900 <= count <= 3100
  expect 30 <= 100 * transitions.count(rule => not rule.when.is_empty()) / count <= 36
  expect 100 * transitions.count(rule => 3 <= table.ops(rule.action).size <= 15) / count >= 90
}

fn ops_of(table: Rules, state: Int, is_exit: Bool) -> List<Op> {
  parts = table.state_ops.filter(part => part.state == state and part.is_exit == is_exit)
  parts.flat_map(part => table.ops(part.ops))
}

fn plan_of(table: Rules) -> Plan {
  Plan {
    states: List.filled_by(table.states.size, index => PlannedState {
      handle: State { index },
      parent: table.states[index].parent.map(parent => Int(parent)),
      is_parallel: table.states[index].kind is :parallel,
      remembers: table.states[index].remembers,
      entry: ops_of(table, index, is_exit: false),
      exit: ops_of(table, index, is_exit: true),
    }),
    transitions: table.event_rules.map(rule => PlannedTransition {
      source: rule.transition.source,
      event: rule.event,
      target: rule.transition.target.map(target => Int(target)),
      action: table.ops(rule.transition.action),
      when: table.ops(rule.transition.when),
    }),
    variables: List.filled_by(table.variables.size, index => PlannedVariable {
      handle: Variable { index },
      initial: table.variables[index],
      is_per_player: table.player_variables.has(Variable { index }),
    }),
  }
}

// The balls are short, since the model is slow on so many states.
test "a whole game goes as it does in the plain model" {
  set_time_limit(120s)
  seed = u64(each(1, 2))
  table = wizard_hall.rules(seed)
  var machine = Machine(table), rng = random.new(seed)
  var model = Model { plan: plan_of(table), max_raised: 1000, players: 4 }
  expect machine.start() == model.start()
  for event in wizard_hall.game(edit rng, ball_length: 30) {
    play_both(edit machine, edit model, event)
    expect machine.is_running
  }
}
