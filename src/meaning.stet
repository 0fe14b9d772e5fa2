// What questions and answers mean, in the terms that the claims use. None of this runs, and it
// shares no function with the code that it judges.
import ./answer { Answer, Finding, Range, Statement }
import ./covering { Covers }
import ./question { Ask }

// How someone might stand on one fact. They hold every option that they don't lack.
pub spec data Person { number: Size, lacks: SpecSet<Text> }

pub spec fn Person.holds(self, option: Text) -> Bool { not @lacks.has(option) }

pub spec fn Person.holds_any(self, options: [Text]) -> Bool {
  any option in options { @holds(option) }
}

// Someone who holds all but the map's keys.
pub spec fn lacking(options: Map<Text, Size>) -> Person {
  Person { number: 0, lacks: SpecSet.of(options.keys()) }
}

pub spec fn covers_directly(covers: Covers, option: Text, covered: Text) -> Bool {
  covers.get(option) is some(listed) and listed.has(covered)
}

// Whether they hold all that's covered by what they hold.
pub spec fn Person.respects(self, covers: Covers) -> Bool {
  every option: Text {
    every covered: Text {
      if covers_directly(covers, option, covered) and @holds(option) { @holds(covered) }
    }
  }
}

// Whether everyone who holds `option` holds `other`.
pub spec fn implies(covers: Covers, option: Text, other: Text) -> Bool {
  every person: Person {
    if person.respects(covers) and person.holds(option) { person.holds(other) }
  }
}

// Whether the answer tells the truth about them.
pub spec fn Person.would_give(self, ask: Ask, answer: Answer) -> Bool {
  match ask {
    :at_least(cut) => if @number >= cut { answer is :yes } else { answer is :no }
    :under(cut) => if @number < cut { answer is :yes } else { answer is :no }
    :bands(cuts) => answer is :band(band)
      and 0 <= band <= cuts.size
      and every i in 0..cuts.size { (@number >= cuts[i]) == (i < band) }
    :checklist(options) => answer is :ticked(ticks)
      and every option in options { @holds(option) == ticks.has(option) }
    :any_of(options) => if @holds_any(options) { answer is :yes } else { answer is :no }
  }
}

// Whether applicants with these two numbers, and the same options, would give the same answer.
pub spec fn answers_alike(ask: Ask, one: Int, other: Int) -> Bool {
  match ask {
    :at_least(cut) | :under(cut) => (one >= cut) == (other >= cut)
    :bands(cuts) => every cut in cuts { (one >= cut) == (other >= cut) }
    :checklist(_) | :any_of(_) => true
  }
}

pub spec fn is_within(value: Int, range: Range) -> Bool {
  value >= range.at_least and if range.under is some(end) { value < end }
}

pub spec fn is_true_of(finding: Finding, person: Person) -> Bool {
  match finding {
    :within(range) => is_within(person.number, range)
    :holds(option) => person.holds(option)
    :lacks(option) => not person.holds(option)
    :holds_any(options) => person.holds_any(options)
  }
}

pub spec fn options_of(finding: Finding) -> [Text] {
  match finding {
    :within(_) => []
    :holds(option) | :lacks(option) => [option]
    :holds_any(options) => options
  }
}

pub spec fn names(finding: Finding, option: Text) -> Bool { options_of(finding).has(option) }

pub spec fn asks_about(ask: Ask, option: Text) -> Bool {
  ask is :checklist(options) | :any_of(options) and any asked in options { asked == option }
}

pub spec fn asks_for_number(ask: Ask) -> Bool { ask is :at_least(_) | :under(_) | :bands(_) }

// What the statements say about one fact.
pub spec fn said_about(statements: [Frozen<Statement>], fact: Text) -> [Finding] {
  opaque

  claim every says: Finding {
    result.has(says)
      == any statement in statements { statement.fact == fact and statement.says == says }
  }

  statements.filter(statement => statement.fact == fact).map(statement => statement.says)
}

// Whether they could have said all of this.
pub spec fn Person.fits(self, said: [Finding], covers: Covers) -> Bool {
  @respects(covers) and every finding in said { is_true_of(finding, self) }
}

pub spec fn can_all_be_true(said: [Finding], covers: Covers) -> Bool {
  any person: Person { person.fits(said, covers) }
}

// Whether what's said leaves no possibility in which the answer is untrue.
pub spec fn is_forced(said: [Finding], covers: Covers, ask: Ask, answer: Answer) -> Bool {
  every person: Person {
    if person.fits(said, covers) { person.would_give(ask, answer) }
  }
}

pub spec fn are_distinct<T: Exact + Equal>(items: [T]) -> Bool {
  every later in 0..items.size {
    every earlier in 0..later { items[earlier] != items[later] }
  }
}

// Whether these can't all be true, though they could if any one were left out.
pub spec fn is_contradiction(between: [Finding], covers: Covers) -> Bool {
  between.size >= 2
    and are_distinct(between)
    and not can_all_be_true(between, covers)
    and every left_out in between {
      can_all_be_true(between.filter(each => each != left_out), covers)
    }
}

// Whether one of them covers the other, or something that's said names both.
pub spec fn are_neighbors(said: [Finding], covers: Covers, one: Text, other: Text) -> Bool {
  covers_directly(covers, one, other)
    or covers_directly(covers, other, one)
    or any finding in said { names(finding, one) and names(finding, other) }
}

// Whether no option in the group is the neighbor of one outside it.
pub spec fn is_apart(group: SpecSet<Text>, said: [Finding], covers: Covers) -> Bool {
  every one: Text {
    every other: Text {
      if are_neighbors(said, covers, one, other) { group.has(one) == group.has(other) }
    }
  }
}

// Whether they're the same option, or a chain of neighbors joins them.
pub spec fn are_linked(said: [Finding], covers: Covers, one: Text, other: Text) -> Bool {
  every group: SpecSet<Text> {
    if is_apart(group, said, covers) { group.has(one) == group.has(other) }
  }
}

// The part of what's said that a question depends on. A contradiction elsewhere doesn't affect it.
pub spec fn bearing_on(said: [Finding], covers: Covers, ask: Ask) -> [Finding] {
  said.filter(finding => if finding is :within(_) {
    asks_for_number(ask)
  } else {
    any named: Text {
      any asked: Text {
        names(finding, named) and asks_about(ask, asked) and are_linked(said, covers, named, asked)
      }
    }
  })
}

// Whether just one answer is possible, and `because` is enough of what's said to show that.
pub spec fn is_settled(
  said: [Finding],
  covers: Covers,
  ask: Ask,
  answer: Answer,
  because: [Finding],
) -> Bool {
  opaque

  claim if result {
    every finding in because { said.has(finding) }
  }

  relevant = bearing_on(said, covers, ask)
  can_all_be_true(relevant, covers)
    and is_choice(ask, answer)
    and is_forced(relevant, covers, ask, answer)
    and every finding in because { relevant.has(finding) }
    and is_forced(because, covers, ask, answer)
}

// Whether more than one answer is possible.
pub spec fn is_open(said: [Finding], covers: Covers, ask: Ask) -> Bool {
  opaque

  relevant = bearing_on(said, covers, ask)
  can_all_be_true(relevant, covers)
    and every answer: Answer { not is_forced(relevant, covers, ask, answer) }
}

// Whether no answer is possible, and `between` is just enough of what's said to show that.
pub spec fn is_in_conflict(said: [Finding], covers: Covers, ask: Ask, between: [Finding]) -> Bool {
  opaque

  claim if result {
    every finding in between { said.has(finding) }
  }

  relevant = bearing_on(said, covers, ask)
  not can_all_be_true(relevant, covers)
    and every finding in between { relevant.has(finding) }
    and is_contradiction(between, covers)
}

// Whether any verdict that's right for `one` is right for `other`.
pub spec fn carries_over(one: [Finding], other: [Finding], covers: Covers, ask: Ask) -> Bool {
  every answer: Answer {
    every because: [Finding] {
      if is_settled(one, covers, ask, answer, because) {
        is_settled(other, covers, ask, answer, because)
      }
    }
  }
    and (if is_open(one, covers, ask) { is_open(other, covers, ask) } else { true })
    and every between: [Finding] {
      if is_in_conflict(one, covers, ask, between) { is_in_conflict(other, covers, ask, between) }
    }
}

// Neither the order of what's said, nor how often it's said, makes a difference.
pub proof fn same_findings_give_the_same(
  one: [Finding],
  other: [Finding],
  covers: Covers,
  ask: Ask,
) {
  require every finding: Finding { one.has(finding) == other.has(finding) }
  claim carries_over(one, other, covers, ask)

  prove every a: Text {
    every b: Text {
      are_neighbors(one, covers, a, b) == are_neighbors(other, covers, a, b)
    }
  }

  prove every a: Text {
    every b: Text {
      are_linked(one, covers, a, b) == are_linked(other, covers, a, b)
    }
  }

  (first, second) = (bearing_on(one, covers, ask), bearing_on(other, covers, ask))
  prove every person: Person { person.fits(first, covers) == person.fits(second, covers) }
}

pub spec fn exclude_each_other(one: Statement, other: Statement, covers: Covers) -> Bool {
  one.fact == other.fact and every person: Person {
    if person.respects(covers) {
      not (is_true_of(one.says, person) and is_true_of(other.says, person))
    }
  }
}

// Whether the finding is just what the answer says about one of the things that were asked.
pub spec fn is_implied(finding: Finding, ask: Ask, answer: Answer) -> Bool {
  match finding {
    :within(_) => asks_for_number(ask) and every person: Person {
      is_true_of(finding, person) == person.would_give(ask, answer)
    }
    :holds_any(options) => ask == :any_of(options) and answer is :yes
    :holds(option) | :lacks(option) => asks_about(ask, option) and every person: Person {
      if person.would_give(ask, answer) { is_true_of(finding, person) }
    }
  }
}

// Whether the answer is one that the question offers.
pub spec fn is_choice(ask: Ask, answer: Answer) -> Bool {
  match answer {
    :yes | :no => ask is :at_least(_) | :under(_) | :any_of(_)
    :band(band) => ask is :bands(cuts) and 0 <= band <= cuts.size
    :ticked(ticks) => ask is :checklist(options) and every tick in ticks { options.has(tick) }
  }
}
