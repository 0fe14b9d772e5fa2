// Whoever holds an option holds all that it covers, through any chain.
import ./graph { spread }
import ./meaning { implies }

// The options that each option covers directly.
pub type Covers = Map<Text, List<Text>>

// The same pairs, each listed once, and no option that covers nothing.
pub fn tidied(covers: Covers) -> Covers {
  Map.of_pairs(covers.filter_map((option, covered) => {
    if covered.is_empty() { none } else { (copy option, Set.of(covered).keys()) }
  }))
}

pub fn has_loop(covers: Covers) -> Bool {
  covers.any((option, covered) => spread(covers, covered).has(option))
}

// What anyone who holds the option holds, including the option itself.
pub fn held_with(covers: Covers, option: Text) -> Set<Text> {
  claim every other: Text { result.has(other) == implies(covers, option, other) }

  Set.of(spread(covers, [option]).keys())
}
