// What's known about a number.
import ./answer { Answer, Finding, Range, accepts, implied_range }
import ./covering { Covers }
import ./knowledge { Verdict }
import ./meaning {
  Person, answers_alike, asks_for_number, bearing_on, is_contradiction, is_forced, is_open,
  is_settled, is_within,
}
import ./question { Ask, Cut }

// The two ranges that bound a number most tightly, from below and from above. One may be both.
pub data Bounds { floor: Range = Range {}, ceiling: Range = Range {} }

pub spec fn Bounds.are_tightest_of(self, said: [Finding]) -> Bool {
  (@floor.at_least == 0 or said.has(:within(@floor)))
    and (@ceiling.under is none or said.has(:within(@ceiling)))
    and every finding in said {
      if finding is :within(range) {
        range.at_least <= @floor.at_least and not range.ends_before(@ceiling)
      }
    }
}

pub fn Bounds.of(said: [Finding]) -> Bounds {
  claim result.are_tightest_of(said)

  var tightest = Bounds {}
  for finding in said {
    :within(range) = finding else continue
    if range.at_least > tightest.floor.at_least { tightest.floor = range }
    if range.ends_before(tightest.ceiling) { tightest.ceiling = range }
  }

  tightest
}

pub fn Bounds.contradiction(self) -> List<Finding>? {
  claim every covers: Covers {
    if result is some(between) { is_contradiction(between, covers) }
  }

  if not @ceiling.is_below(@floor) { return none }
  between: List<Finding> = [:within(@floor), :within(@ceiling)]
  prove every covers: Covers { is_contradiction(between, covers) } by {
    prove with_number(@floor.at_least).fits(between.filter(each => each != between[1]), covers)
    prove with_number(@ceiling.at_least).fits(between.filter(each => each != between[0]), covers)
  }

  between
}

pub fn Bounds.verdict(self, ask: Ask) -> Verdict {
  proved require asks_for_number(ask)
  claim every said: List<Finding> {
    every covers: Covers {
      if @are_tightest_of(said) { result.is_right(said, covers, ask) }
    }
  }

  claim if result is :settled(answer, _) {
    every person: Person {
      if person.number == @floor.at_least { person.would_give(ask, answer) }
    }
  }

  if @contradiction() is some(between) { return :conflict(between) }
  range = Range { at_least: @floor.at_least, under: @ceiling.under }
  if dividing_cut(range, ask) is some(cut) {
    // Both of these numbers are possible, and no answer is true of both.
    prove every answer: Answer {
      not with_number(cut - 1).would_give(ask, answer)
        or not with_number(cut).would_give(ask, answer)
    }

    prove every said: List<Finding> {
      every covers: Covers {
        if @are_tightest_of(said) { is_open(said, covers, ask) }
      }
    } by {
      prove with_number(cut - 1).fits(bearing_on(said, covers, ask), covers)
      prove with_number(cut).fits(bearing_on(said, covers, ask), covers)
    }

    return :open
  }

  answer = answer_for(range.at_least, ask)
  needed = implied_range(ask, answer)
  prove every person: Person {
    is_within(person.number, needed) == person.would_give(ask, answer)
  }

  prove with_number(range.at_least).would_give(ask, answer)
  prove every person: Person {
    if is_within(person.number, range) { person.would_give(ask, answer) }
  }

  prove if needed.under is some(end) {
    not with_number(end).would_give(ask, answer) and not is_within(end, range)
  }

  var because = List<Finding>()
  if needed.at_least > 0 { because.push(:within(@floor)) }
  if needed.under is not none { because.push_unique(:within(@ceiling)) }
  prove every said: List<Finding> {
    every covers: Covers {
      if @are_tightest_of(said) { is_settled(said, covers, ask, answer, because) }
    }
  } by {
    prove with_number(range.at_least).fits(bearing_on(said, covers, ask), covers)
    prove every finding in because { bearing_on(said, covers, ask).has(finding) }
    prove is_forced(because, covers, ask, answer)
  }

  :settled(answer, because)
}

// Someone who has this number, and holds every option.
spec fn with_number(number: Size) -> Person { Person { number, lacks: SpecSet<Text>() } }

// A point inside the range at which the answer changes.
fn dividing_cut(range: Range, ask: Ask) -> Cut? {
  claim if result is some(cut) { is_within(cut - 1, range) and is_within(cut, range) }
  claim if result is some(cut) { not answers_alike(ask, cut - 1, cut) }
  claim if result is none {
    every value: Size {
      if is_within(value, range) { answers_alike(ask, range.at_least, value) }
    }
  }

  match ask {
    :at_least(cut) | :under(cut) => if range.spans(cut) { cut } else { none }
    :bands(cuts) => cuts.first_where(cut => range.spans(cut))
    :checklist(_) | :any_of(_) => none
  }
}

fn answer_for(number: Size, ask: Ask) -> Answer {
  proved require asks_for_number(ask)
  claim accepts(ask, result)
  claim every person: Person {
    if person.number == number { person.would_give(ask, result) }
  }

  match ask {
    :at_least(cut) => if number >= cut { :yes } else { :no }
    :under(cut) => if number < cut { :yes } else { :no }
    :bands(cuts) => :band(cuts.find_where(cut => number < cut) else cuts.size)
    :checklist(_) | :any_of(_) => panic("the question is about a number")
  }
}
