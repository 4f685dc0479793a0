// Why the root of the alarms' tree has the next one due, however much time passes.
part of alarms

// Each leaf has its own timer's alarm or none, and each other node has the earlier of its children.
spec fn is_tree(nodes: [Alarm?], count: u32, now: u32) -> Bool {
  nodes.size == 2 * count
    and (every leaf in count..2 * count {
      if nodes[leaf] is some(alarm) { count + alarm.timer == leaf }
    })
    and every node in 1..count { has_earlier_child(nodes, now, node) }
}

spec fn has_earlier_child(nodes: [Alarm?], now: u32, node: Int) -> Bool {
  require node >= 0, 2 * node + 1 < nodes.size

  nodes[node] == earlier(nodes[2 * node], nodes[2 * node + 1], now)
}

spec fn is_no_later(a: Alarm?, b: Alarm?, now: u32) -> Bool {
  second = b else return true
  first = a else return false
  first.time -% now < second.time -% now
    or (first.time == second.time and first.timer <= second.timer)
}

proof fn is_a_leaf(nodes: [Alarm?], count: u32, now: u32, node: Int) {
  require is_tree(nodes, count, now), 1 <= node < 2 * count

  decreases 2 * count - node

  claim if nodes[node] is some(alarm) {
    alarm.timer < count and nodes[count + alarm.timer] == alarm
  }

  if node < count {
    is_a_leaf(nodes, count, now, 2 * node)
    is_a_leaf(nodes, count, now, 2 * node + 1)
  }
}

proof fn follows_root(nodes: [Alarm?], count: u32, now: u32, node: Int) {
  require is_tree(nodes, count, now), 1 <= node < 2 * count

  decreases node

  claim is_no_later(nodes[1], nodes[node], now)

  if node > 1 { follows_root(nodes, count, now, node / 2) }
}

proof fn root_is_first(nodes: [Alarm?], count: u32, now: u32) {
  require is_tree(nodes, count, now)

  claim if count > 0 and nodes[1] is some(alarm) {
    alarm.timer < count and nodes[count + alarm.timer] == alarm
  }

  claim every node in 1..2 * count { is_no_later(nodes[1], nodes[node], now) } by {
    follows_root(nodes, count, now, node)
  }

  if count > 0 { is_a_leaf(nodes, count, now, 1) }
}

// Alarms stay in the same order so long as the clock passes none of them.
proof fn keeps_order(nodes: [Alarm?], count: u32, now: u32, ms: u32) {
  require is_tree(nodes, count, now)
  require every leaf in count..2 * count {
    if nodes[leaf] is some(alarm) { alarm.time -% now >= ms }
  }

  claim is_tree(nodes, count, now +% ms)

  prove every node in 1..count { has_earlier_child(nodes, now +% ms, node) } by {
    // Each child has some leaf's alarm, so the clock passes neither.
    is_a_leaf(nodes, count, now, 2 * node)
    is_a_leaf(nodes, count, now, 2 * node + 1)
  }
}
