// Follows chains from one option to another.

// The options that each option leads to in one step.
pub type Graph = Map<Text, List<Text>>

pub fn add_step(edit graph: Graph, from: Text, to: Text) {
  claim every one: Text {
    every other: Text {
      has_step(graph, one, other)
        == (has_step(old graph, one, other) or (one == from and other == to))
    }
  }

  graph.get_or_insert(from, []).push(to)
}

// Adds each step of `other`, turned round.
pub fn add_reversed(edit graph: Graph, other: Graph) {
  claim every from: Text {
    every to: Text {
      has_step(graph, from, to) == (has_step(old graph, from, to) or has_step(other, to, from))
    }
  }

  for from, targets in other {
    for to in targets { add_step(edit graph, to, from) }
  }
}

// Each option that a start leads to, with that start's position. A start is reached from itself.
pub fn spread(graph: Graph, starts: [Text]) -> Map<Text, Size> {
  claim every start in starts { result.has(start) }
  claim every option, at in result { at < starts.size and leads_to(graph, starts[at], option) }
  claim is_closed(SpecSet.of(result.keys()), graph)

  var reached = Map<Text, Size>(), pending = List<(Str, Size)>()
  for at, start in starts {
    if not reached.has(start) {
      reached[start] = at
      pending.push((start, at))
    }
  }

  while pending.pop() is some((from, source)) {
    for to in graph.get(from) else continue {
      if not reached.has(to) {
        reached[to] = source
        pending.push((to, source))
      }
    }
  }

  reached
}

pub spec fn has_step(graph: Graph, from: Text, to: Text) -> Bool {
  graph.get(from) is some(targets) and targets.has(to)
}

// Whether no step leads out of the group.
pub spec fn is_closed(group: SpecSet<Text>, graph: Graph) -> Bool {
  every from: Text {
    every to: Text {
      if has_step(graph, from, to) and group.has(from) { group.has(to) }
    }
  }
}

// Whether `to` is `from`, or some chain of steps leads there.
pub spec fn leads_to(graph: Graph, from: Text, to: Text) -> Bool {
  every group: SpecSet<Text> {
    if is_closed(group, graph) and group.has(from) { group.has(to) }
  }
}
