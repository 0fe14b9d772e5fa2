// How a statement was stored before options could cover each other. Only the upgrade reads these.
part of answer

import server/store

// An option was stored as a number, which is 0 if it isn't held. No answer left an empty range.
data StatementV1 { subject: SubjectV1, range: RangeV1 }
  where if range.under is some(end) { range.at_least < end } else { true }

data SubjectV1 { fact: Text, option: Text? = none }
data RangeV1 { at_least: Size = 0, under: Size? = none }
pub StatementV1 is store.Row

pub Statement is store.Row {
  version = 2

  fn upgrade(take old: StatementV1) -> Statement {
    says: Finding = match old.subject.option {
      none => :within(Range { at_least: old.range.at_least, under: old.range.under })
      some(option) => if old.range.at_least > 0 { :holds(option) } else { :lacks(option) }
    }

    Statement { fact: old.subject.fact, says }
  }
}
