// Whoever holds an option holds all that it covers, through any chain.
import ./graph { Graph, add_reversed, has_step, spread }
import ./meaning { implies, lacking }

// The options that each option covers directly.
pub type Covers = Map<Text, List<Text>>

// By the id of their fact.
pub type Coverings = Map<Text, Covers>

// The same pairs, each listed once, and no option that covers nothing.
pub fn tidied(covers: Covers) -> Covers {
  Map.of_pairs(covers.filter_map((option, covered) => {
    if covered.is_empty() { none } else { (copy option, Set.of(covered).keys()) }
  }))
}

pub fn has_loop(covers: Covers) -> Bool {
  covers.any((option, covered) => spread(covers, covered).has(option))
}

// What anyone who holds the option holds, including the option itself.
pub fn held_with(covers: Covers, option: Text) -> Set<Text> {
  claim every other: Text { result.has(other) == implies(covers, option, other) }

  Set.of(spread(covers, [option]).keys())
}

// Follows covers upward, from what's lacked to what can't then be held.
pub type Covering { pub readonly covers: Covers, coverers: Graph }
  claim every one: Text {
    every other: Text {
      has_step(@coverers, one, other) == has_step(@covers, other, one)
    }
  }

pub fn Covering.new(take covers: Covers) -> Covering {
  claim identical(result.covers, covers)

  var coverers: Graph = Map()
  add_reversed(edit coverers, covers)
  Covering { covers, coverers }
}

// Each option that's ruled out by lacking these, with the position of one that rules it out.
pub fn Covering.ruled_out_by(self, lacked: [Text]) -> Map<Text, Size> {
  claim every option in lacked { result.has(option) }
  claim every option, at in result { at < lacked.size and implies(@covers, option, lacked[at]) }
  claim lacking(result).respects(@covers)

  spread(@coverers, lacked)
}
