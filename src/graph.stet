// Follows chains from one option to another.

// The options that each option leads to in one step.
pub type Graph = Map<Text, List<Text>>

pub fn add_step(edit graph: Graph, from: Text, to: Text) {
  claim every one: Text {
    every other: Text {
      has_step(graph, one, other)
        == (has_step(old graph, one, other) or (one == from and other == to))
    }
  }

  graph.get_or_insert(from, []).push(to)
}

// Adds each step of `other`, turned round.
pub fn add_reversed(edit graph: Graph, other: Graph) {
  claim every from: Text {
    every to: Text {
      has_step(graph, from, to) == (has_step(old graph, from, to) or has_step(other, to, from))
    }
  }

  for from, targets in other {
    invariant every one: Text {
      every two: Text {
        has_step(graph, one, two)
          == (has_step(old graph, one, two) or (has_step(other, two, one) and not _rest.has(two)))
      }
    }

    spec before = graph
    for at, to in targets {
      invariant every one: Text {
        every two: Text {
          has_step(graph, one, two)
            == (has_step(before, one, two) or (two == from and targets[..at].has(one)))
        }
      }

      add_step(edit graph, to, from)
    }
  }
}

// Each option that a start leads to, with that start's position. A start is reached from itself.
pub fn spread(graph: Graph, starts: [Text]) -> Map<Text, Size> {
  claim are_reached_from(result, graph, starts)
  claim every start in starts { result.has(start) }
  claim every from: Text {
    every to: Text {
      if result.has(from) and has_step(graph, from, to) { result.has(to) }
    }
  }

  var reached = Map<Text, Size>(), pending = List<Text>()
  for at, start in starts {
    invariant are_reached_from(reached, graph, starts)
    invariant every earlier in starts[..at] { reached.has(earlier) }
    invariant every option: Text { reached.has(option) == pending.has(option) }

    if not reached.has(start) {
      reached[start] = at
      pending.push(start)
    }
  }

  while pending.pop() is some(from) {
    invariant are_reached_from(reached, graph, starts)
    invariant every start in starts { reached.has(start) }
    invariant every option in pending { reached.has(option) }
    invariant every option: Text { pending.has(option) or is_followed(option, graph, reached) }

    source = reached[from]
    targets = graph.get(from) else continue
    for at, to in targets {
      invariant are_reached_from(reached, graph, starts)
      invariant every start in starts { reached.has(start) }
      invariant every option in pending { reached.has(option) }
      invariant every earlier in targets[..at] { reached.has(earlier) }
      invariant every option: Text {
        option == from or pending.has(option) or is_followed(option, graph, reached)
      }

      if not reached.has(to) {
        prove leads_to(graph, starts[source], to) by {
          one_more_step(graph, starts[source], from, to)
        }

        reached[to] = source
        pending.push(to)
      }
    }
  }

  reached
}

pub spec fn are_reached_from(reached: Map<Text, Size>, graph: Graph, starts: [Text]) -> Bool {
  every option, at in reached { at < starts.size and leads_to(graph, starts[at], option) }
}

// Whether all that it leads to in one step has been reached, if it has been itself.
spec fn is_followed(from: Text, graph: Graph, reached: Map<Text, Size>) -> Bool {
  every to: Text {
    if reached.has(from) and has_step(graph, from, to) { reached.has(to) }
  }
}

proof fn one_more_step(graph: Graph, start: Text, from: Text, to: Text) {
  require leads_to(graph, start, from) and has_step(graph, from, to)
  claim leads_to(graph, start, to)
}

pub spec fn has_step(graph: Graph, from: Text, to: Text) -> Bool {
  graph.get(from) is some(targets) and targets.has(to)
}

// Whether no step leads out of the group.
pub spec fn is_closed(group: SpecSet<Text>, graph: Graph) -> Bool {
  every from: Text {
    every to: Text {
      if has_step(graph, from, to) and group.has(from) { group.has(to) }
    }
  }
}

// Whether `to` is `from`, or some chain of steps leads there.
pub spec fn leads_to(graph: Graph, from: Text, to: Text) -> Bool {
  opaque

  claim if from == to { result }

  every group: SpecSet<Text> {
    if is_closed(group, graph) and group.has(from) { group.has(to) }
  }
}
