// Whoever holds an option holds all that it covers, through any chain.
import ./graph { Graph, add_reversed, has_step, is_closed, leads_to, spread }
import ./meaning { Person, implies, lacking }

// The options that each option covers directly.
pub type Covers = Map<Text, List<Text>>

// The key is a fact's id.
pub type CoversByFact = Map<Text, Covers>

// The same pairs, each listed once, and no option that covers nothing.
pub fn tidied(covers: Covers) -> Covers {
  Map.of_pairs(covers.filter_map((option, covered) => {
    if covered.is_empty() { none } else { (copy option, Set.of(covered).keys()) }
  }))
}

pub fn has_loop(covers: Covers) -> Bool {
  covers.any((option, covered) => spread(covers, covered).has(option))
}

// What anyone who holds the option holds, including the option itself.
pub fn held_with(covers: Covers, option: Text) -> Set<Text> {
  claim every other: Text { result.has(other) == implies(covers, option, other) }

  reached = spread(covers, [option])
  spec held = SpecSet.of(reached.keys())
  prove every other: Text { reached.has(other) == implies(covers, option, other) } by {
    implies_just_what_it_leads_to(covers, held, option, other)
  }

  Set.of(reached.keys())
}

// Follows covers upward, from what's lacked to what can't then be held.
pub type Covering { pub readonly covers: Covers, coverers: Graph }
  claim every one: Text {
    every other: Text {
      has_step(@coverers, one, other) == has_step(@covers, other, one)
    }
  }

pub fn Covering.new(take covers: Covers) -> Covering {
  claim identical(result.covers, covers)

  var coverers: Graph = Map()
  add_reversed(edit coverers, covers)
  Covering { covers, coverers }
}

// Each option that's ruled out by lacking these, with the position of one that rules it out.
pub fn Covering.ruled_out_by(self, lacked: [Text]) -> Map<Text, Size> {
  claim every option in lacked { result.has(option) }
  claim every option, at in result { at < lacked.size and implies(@covers, option, lacked[at]) }
  claim lacking(result).respects(@covers)

  reached = spread(@coverers, lacked)
  prove every option, at in reached { implies(@covers, option, lacked[at]) } by {
    prove leads_to(@coverers, lacked[at], option)
  }

  reached
}

// Someone who holds just the group, as far as the covers and the one other option go.
pub spec fn holding_only(group: SpecSet<Text>, covers: Covers, other: Text) -> Person {
  claim if is_closed(group, covers) { result.respects(covers) }
  claim every option: Text {
    if group.has(option) { result.holds(option) }
  }

  claim result.holds(other) == group.has(other)

  Person { number: 0, lacks: SpecSet.of(covers.keys()).with_key(other).difference(group) }
}

proof fn implies_just_what_it_leads_to(
  covers: Covers,
  held: SpecSet<Text>,
  option: Text,
  other: Text,
) {
  require is_closed(held, covers) and held.has(option)
  require if held.has(other) { leads_to(covers, option, other) }
  claim held.has(other) == implies(covers, option, other)

  if held.has(other) {
    prove every person: Person {
      if person.respects(covers) and person.holds(option) { person.holds(other) }
    } by {
      prove is_closed(held.difference(person.lacks), covers)
      prove held.difference(person.lacks).has(other)
    }
  } else {
    spec person = holding_only(held, covers, other)
    prove person.respects(covers) and person.holds(option) and not person.holds(other)
  }
}
