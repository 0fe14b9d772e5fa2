// What an applicant's statements about one fact add up to, and what that settles.
import ./answer { Answer, Finding }
import ./bounds { Bounds }
import ./covering { Covering, Covers }
import ./holdings { Holdings }
import ./meaning { Person, can_all_be_true, is_in_conflict, is_open, is_settled }
import ./question { Ask }

pub type Verdict = settled(Answer, because: List<Finding>) | open | conflict(List<Finding>)

pub spec fn Verdict.is_right(self, said: [Finding], covers: Covers, ask: Ask) -> Bool {
  match self {
    :settled(answer, because) => is_settled(said, covers, ask, answer, because)
    :open => is_open(said, covers, ask)
    :conflict(between) => is_in_conflict(said, covers, ask, between)
  }
}

pub type Knowledge { bounds: Bounds, holdings: Holdings }
  claim @bounds.are_tightest_of(@holdings.said)

pub spec fn Knowledge.said(self) -> [Finding] { @holdings.said }
pub spec fn Knowledge.covers(self) -> Covers { @holdings.covering.covers }

// Someone with the lowest possible number, who holds every option that isn't ruled out.
pub spec fn Knowledge.example(self) -> Person {
  claim result.respects(@covers())

  Person { number: @bounds.floor.at_least, lacks: @holdings.lacked() }
}

// The covering is shared and not copied, since a shortlist needs it for each applicant.
pub fn Knowledge.new(take said: List<Finding>, take covering: Frozen<Covering>) -> Knowledge {
  claim result.said() == said and identical(result.covers(), covering.covers)

  Knowledge { bounds: Bounds.of(said), holdings: Holdings(said, covering) }
}

pub fn Knowledge.verdict(self, ask: Ask) -> Verdict {
  claim result.is_right(@said(), @covers(), ask)
  claim if result is :settled(answer, _) { @example().would_give(ask, answer) }

  match ask {
    :at_least(_) | :under(_) | :bands(_) => @bounds.verdict(ask)
    :checklist(options) => @holdings.checklist_verdict(options)
    :any_of(options) => @holdings.any_of_verdict(options)
  }
}

// Some of what's said that can't all be true, if there's any.
pub fn Knowledge.contradiction(self) -> List<Finding>? {
  claim if result is none { can_all_be_true(@said(), @covers()) }
  claim if result is some(between) {
    not can_all_be_true(between, @covers()) and every finding in between { @said().has(finding) }
  }

  between = @bounds.contradiction() else @holdings.contradiction()
  prove if between is none { @example().fits(@said(), @covers()) }
  between
}
