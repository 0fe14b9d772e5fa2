// Answers, and what they imply.
//
// What an answer implies is held in four types, each of which adds to the one before:
// - A `Finding` is one thing that's said, such as "at least 5" or "holds class A".
// - A `Statement` adds the fact that it's about.
// - A `Remembered` (application.stet) adds the question that it came from, and is what's stored.
// - An `Evidence` (evidence.stet) adds the form and when it expires, and is what's shown.
part answer_v1

import ./covering { Covers }
import ./fact { OptionName }
import ./meaning { Person, exclude_each_other, is_choice, is_implied, is_true_of, options_of }
import ./question { Ask, Checklist }

pub type Ticks = List<OptionName> where Set.of(it).size == it.size, "can't repeat an option"

// Bands count from 0. An option that isn't ticked is one that the applicant doesn't have.
pub type Answer = yes | no | band(Int) | ticked(Ticks)

pub data Range { at_least: Size = 0, under: Size? = none }
  where if under is some(end) { at_least < end } else { true }

// One thing that an answer says about its fact. `holds_any` doesn't say which is held.
pub type Finding = within(Range) | holds(Text) | lacks(Text) | holds_any(Checklist)

pub fn Finding.options(self) -> List<Text> {
  claim result == options_of(self)

  match self {
    :within(_) => []
    :holds(option) | :lacks(option) => [option]
    :holds_any(options) => copy options[..]
  }
}

pub data Statement { fact: Text, says: Finding }

pub fn accepts(ask: Ask, answer: Answer) -> Bool {
  claim result == is_choice(ask, answer)

  match ask {
    :at_least(_) | :under(_) | :any_of(_) => answer is :yes | :no
    :bands(cuts) => answer is :band(band) and 0 <= band <= cuts.size
    :checklist(options) => answer is :ticked(ticks) and ticks.all(tick => options.has(tick))
  }
}

// What an answer says: all that it means, and nothing more.
pub fn implications(ask: Ask, answer: Answer) -> List<Finding> {
  require accepts(ask, answer)
  claim every finding in result { is_implied(finding, ask, answer) }
  claim every person: Person {
    person.would_give(ask, answer) == every finding in result { is_true_of(finding, person) }
  }

  match (ask, answer) {
    (:checklist(options), :ticked(ticks)) => options.map(option => {
      if ticks.has(option) { Finding.holds(option) } else { Finding.lacks(option) }
    })
    (:any_of(options), :yes) => [:holds_any(options)]
    (:any_of(options), :no) => options.map(option => Finding.lacks(option))
    else => [:within(implied_range(ask, answer))]
  }
}

pub fn implied_range(ask: Ask, answer: Answer) -> Range {
  match (ask, answer) {
    (:at_least(cut), :yes) | (:under(cut), :no) => Range { at_least: cut }
    (:at_least(cut), :no) | (:under(cut), :yes) => Range { under: cut }
    (:bands(cuts), :band(band)) => Range {
      at_least: if band == 0 { 0 } else { cuts[band - 1] },
      under: cuts.get(band),
    }
    else => panic("the answer was accepted for a question about a number")
  }
}

// This looks only at the same number or the same option. `Kept.contradicts` follows covers too.
pub fn Statement.directly_contradicts(self, other: Statement) -> Bool {
  claim if result {
    every covers: Covers { exclude_each_other(self, other, covers) }
  }

  @fact == other.fact and match (@says, other.says) {
    (:within(one), :within(another)) => one.is_apart_from(another)
    (:holds(held), :lacks(lacked)) | (:lacks(lacked), :holds(held)) => held == lacked
    else => false
  }
}

pub fn Range.is_apart_from(self, other: Range) -> Bool { @is_below(other) or other.is_below(self) }

pub fn Range.is_below(self, other: Range) -> Bool { @under is some(end) and end <= other.at_least }

pub fn Range.ends_before(self, other: Range) -> Bool {
  end = @under else return false
  other_end = other.under else return true
  end < other_end
}

// Whether the range has values on both sides of the cut.
pub fn Range.spans(self, cut: Int) -> Bool {
  @at_least < cut and not (@under is some(end) and end <= cut)
}
