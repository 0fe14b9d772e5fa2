// What an applicant has chosen to keep, and what that contradicts.
import ./answer { Statement }
import ./covering { Covering, Covers, held_with }
import ./meaning { exclude_each_other, implies }

pub type Kept {
  pub readonly statement: Statement,
  pub readonly covers: Covers,

  // All that's held if the statement's option is, or all that's lacked if that's lacked.
  settled: Set<Text>,
}
  claim @statement.says is not :holds_any(_)
  claim every other: Text {
    match @statement.says {
      :within(_) | :holds_any(_) => true
      :holds(option) => @settled.has(other) == implies(@covers, option, other)
      :lacks(option) => @settled.has(other) == implies(@covers, other, option)
    }
  }

pub fn Kept.new(take statement: Statement, take covers: Covers) -> Kept {
  proved require statement.says is not :holds_any(_)
  claim result.statement == statement and identical(result.covers, covers)

  settled = match statement.says {
    :within(_) => Set<Text>()
    :holds_any(_) => panic("the applicant names the one that's held")
    :holds(option) => held_with(covers, option)
    :lacks(option) => Set.of(Covering(covers).ruled_out_by([option]).keys())
  }

  Kept { statement, covers, settled }
}

pub fn Kept.contradicts(self, other: Statement) -> Bool {
  claim result == exclude_each_other(@statement, other, @covers)

  other.fact == @statement.fact and match (@statement.says, other.says) {
    (:within(one), :within(another)) => one.is_apart_from(another)
    (:holds(_), :lacks(option)) | (:lacks(_), :holds(option)) => @settled.has(option)
    (:lacks(_), :holds_any(options)) => options.all(option => @settled.has(option))
    else => false
  }
}
