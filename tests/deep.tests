// Tests on the deep rules that bench/games.stet times.
import ../bench/wizard_hall

test "the rules are as large as the ticket asks" {
  table = wizard_hall.rules()
  expect 950 <= table.states.size <= 1050
  expect table.states.count(state => state.name == "mode" or state.name == "multiball") == 40
  expect table.variables.size == 60 and table.player_variables.size == 30

  count = table.transitions.size
  expect 2900 <= count <= 3100
  expect 30 <= 100 * table.transitions.count(rule => not rule.when.is_empty()) / count <= 36
  expect 100 * table.transitions.count(rule => 3 <= rule.action.size <= 15) / count >= 90
}
