// Words and lemmas for the proof that an event is offered to every state that should get it.
part of choice

spec fn Choice.has_settled_word(self, chart: Chart, word: Int, states: u64) -> Bool {
  every offset in 0..64 {
    if is_set(states, offset) { @has_settled(chart, 64 * word + offset) }
  }
}

// Whether this is a later stage of the same choice.
spec fn Choice.follows(self, chart: Chart, earlier: Choice) -> Bool {
  @found == earlier.found and every state in 0..chart.states.size {
    if earlier.has_settled(chart, state) { @has_settled(chart, state) }
  }
}

// Once a state or one inside it has taken the event, so has one inside each state that it beats.
proof fn Choice.ancestor_is_settled(
  self,
  chart: Chart,
  state: Position,
  beats: u64,
  offset: Offset,
) {
  require state < chart.tree.nodes.size, checks.beats_only_ancestors(chart.tree, state, beats)
  require is_set(beats, offset),
    @takers.has(@last_taker),
    chart.tree.nodes[state].first <= @last_taker <= state

  spec ancestor = state - state % 64 + offset
  claim @has_settled(chart, ancestor)

  chart.tree.nests(ancestor, state)
}
