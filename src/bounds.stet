// What's known about a number.
import ./answer { Answer, Finding, Range, accepts, implied_range }
import ./covering { Covers }
import ./knowledge { Verdict }
import ./meaning { Person, answers_alike, asks_for_number, is_within }
import ./question { Ask, Cut }

// The two ranges that bound a number most tightly, from below and from above. One may be both.
pub data Bounds { floor: Range = Range {}, ceiling: Range = Range {} }

pub spec fn Bounds.are_tightest_of(self, said: [Finding]) -> Bool {
  (@floor.at_least == 0 or said.has(:within(@floor)))
    and (@ceiling.under is none or said.has(:within(@ceiling)))
    and every finding in said {
      if finding is :within(range) {
        range.at_least <= @floor.at_least and not range.ends_before(@ceiling)
      }
    }
}

pub fn Bounds.of(said: [Finding]) -> Bounds {
  claim result.are_tightest_of(said)

  var tightest = Bounds {}
  for at, finding in said {
    invariant tightest.are_tightest_of(said[..at])

    :within(range) = finding else continue
    if range.at_least > tightest.floor.at_least { tightest.floor = range }
    if range.ends_before(tightest.ceiling) { tightest.ceiling = range }
  }

  tightest
}

pub fn Bounds.contradiction(self) -> List<Finding>? {
  if not @ceiling.is_below(@floor) { return none }
  [:within(@floor), :within(@ceiling)]
}

pub fn Bounds.verdict(self, ask: Ask) -> Verdict {
  proved require asks_for_number(ask)
  claim every said: List<Finding> {
    every covers: Covers {
      if @are_tightest_of(said) { result.is_right(said, covers, ask) }
    }
  }

  if @contradiction() is some(between) { return :conflict(between) }
  range = Range { at_least: @floor.at_least, under: @ceiling.under }
  if dividing_cut(range, ask) is not none { return :open }

  answer = answer_for(range.at_least, ask)
  needed = implied_range(ask, answer)
  var because = List<Finding>()
  if needed.at_least > 0 { because.push(:within(@floor)) }
  if needed.under is not none { because.push_unique(:within(@ceiling)) }
  :settled(answer, because)
}

// A point inside the range at which the answer changes.
fn dividing_cut(range: Range, ask: Ask) -> Cut? {
  claim if result is some(cut) { is_within(cut - 1, range) and is_within(cut, range) }
  claim if result is some(cut) { not answers_alike(ask, cut - 1, cut) }
  claim if result is none {
    every value: Size {
      if is_within(value, range) { answers_alike(ask, range.at_least, value) }
    }
  }

  match ask {
    :at_least(cut) | :under(cut) => if range.spans(cut) { cut } else { none }
    :bands(cuts) => cuts.first_where(cut => range.spans(cut))
    :checklist(_) | :any_of(_) => none
  }
}

fn answer_for(number: Size, ask: Ask) -> Answer {
  proved require asks_for_number(ask)
  claim accepts(ask, result)
  claim every person: Person {
    if person.number == number { person.would_give(ask, result) }
  }

  match ask {
    :at_least(cut) => if number >= cut { :yes } else { :no }
    :under(cut) => if number < cut { :yes } else { :no }
    :bands(cuts) => :band(cuts.find_where(cut => number < cut) else cuts.size)
    :checklist(_) | :any_of(_) => panic("the question is about a number")
  }
}
