// What an applicant has chosen to keep, and what that contradicts.
import ./answer { Finding, Statement }
import ./covering { Covering, Covers, held_with }
import ./meaning { Person, exclude_each_other, implies, is_true_of, options_of }

pub type Kept {
  pub readonly statement: Statement,
  pub readonly covers: Covers,

  // All that's held if the statement's option is, or all that's lacked if that's lacked.
  implied: Set<Text>,
}
  claim @statement.says is not :holds_any(_)
  claim every other: Text {
    match @statement.says {
      :within(_) | :holds_any(_) => true
      :holds(option) => @implied.has(other) == implies(@covers, option, other)
      :lacks(option) => @implied.has(other) == implies(@covers, other, option)
    }
  }

pub fn Kept.new(take statement: Statement, take covers: Covers) -> Kept {
  proved require statement.says is not :holds_any(_)
  claim result.statement == statement and identical(result.covers, covers)

  implied = match statement.says {
    :within(_) => Set<Text>()
    :holds_any(_) => panic("the applicant names the one that's held")
    :holds(option) => held_with(covers, option)
    :lacks(option) => Set.of(Covering(covers).ruled_out_by([option]).keys())
  }

  Kept { statement, covers, implied }
}

// Unlike `Statement.directly_contradicts`, this follows covers.
pub fn Kept.contradicts(self, other: Statement) -> Bool {
  claim result == exclude_each_other(@statement, other, @covers)

  proof only_opposites_clash(@statement.says, other.says, @covers)
  other.fact == @statement.fact and match (@statement.says, other.says) {
    (:within(one), :within(another)) => one.is_apart_from(another)
    (:holds(_), :lacks(option)) | (:lacks(_), :holds(option)) => @implied.has(option)
    (:lacks(_), :holds_any(options)) => options.all(option => @implied.has(option))
    else => false
  }
}

// Whether someone could say both.
spec fn go_together(one: Finding, other: Finding, covers: Covers) -> Bool {
  any person: Person {
    person.respects(covers) and is_true_of(one, person) and is_true_of(other, person)
  }
}

proof fn only_opposites_clash(one: Finding, other: Finding, covers: Covers) {
  claim match (one, other) {
    (:within(first), :within(second)) =>
      first.is_apart_from(second) or go_together(one, other, covers)
    (:lacks(_), :holds(_) | :holds_any(_)) | (:holds(_) | :holds_any(_), :lacks(_)) => true
    else => go_together(one, other, covers)
  }

  // Someone who holds every option will do, or else someone who holds none.
  number = max(lowest_in(one), lowest_in(other))
  with_all = Person { number, lacks: SpecSet<Text>() }
  with_none = Person {
    number,
    lacks: SpecSet.of(covers.keys() + options_of(one) + options_of(other)),
  }

  prove with_all.respects(covers) and with_none.respects(covers)
  prove every finding in [one, other] {
    if finding is not :within(_) {
      is_true_of(finding, if finding is :lacks(_) { with_none } else { with_all })
    }
  }
}

spec fn lowest_in(finding: Finding) -> Size {
  if finding is :within(range) { range.at_least } else { 0 }
}

pub proof fn someone_could_say_it(finding: Finding, covers: Covers) {
  claim any person: Person { person.respects(covers) and is_true_of(finding, person) }

  only_opposites_clash(finding, finding, covers)
}
