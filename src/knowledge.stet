// What an applicant's statements about one fact add up to, and what that settles.
import ./answer { Answer, Finding }
import ./bounds { Bounds }
import ./holdings { Holdings }
import ./meaning { is_in_conflict, is_open, is_settled }
import ./question { Ask }

pub type Verdict = settled(Answer, because: List<Finding>) | open | conflict(List<Finding>)

pub spec fn Verdict.is_right(self, said: [Finding], ask: Ask) -> Bool {
  match self {
    :settled(answer, because) => is_settled(said, ask, answer, because)
    :open => is_open(said, ask)
    :conflict(between) => is_in_conflict(said, ask, between)
  }
}

pub type Knowledge { bounds: Bounds, pub readonly holdings: Holdings }
  claim @bounds.are_tightest_of(@holdings.said)

pub fn Knowledge.new(take said: List<Finding>) -> Knowledge {
  claim result.holdings.said == said

  Knowledge { bounds: Bounds.of(said), holdings: Holdings(said) }
}

pub fn Knowledge.verdict(self, ask: Ask) -> Verdict {
  claim result.is_right(@holdings.said, ask)

  match ask {
    :at_least(_) | :under(_) | :bands(_) => @bounds.verdict(ask)
    :checklist(options) => @holdings.checklist_verdict(options)
  }
}
