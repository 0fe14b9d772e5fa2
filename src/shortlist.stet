// Picks out the applicants whose answers to a form settle a condition as "yes".
//
// This is given only what the employer can already read. If it used what's remembered, an employer
// could try conditions to learn what was said on other forms, or kept, or forgotten.
import error
import server/http
import ./answer { Finding, implications }
import ./application { Confirmed }
import ./covering { Covering }
import ./knowledge { Knowledge }
import ./fact { FactId, OptionName }
import ./question { Ask, Cut, Question }
import ./state { State }

// These are lists so that a repeated one is a `bad_filter`, like any other second condition.
pub data Filter is http.Query {
  fact: List<Text> = [],
  at_least: List<Cut> = [],
  under: List<Cut> = [],
  holds: List<Text> = [],
}

// Returns none if the full list is wanted.
pub fn Filter.shortlist(self, state: State, questions: [Question]) -> Shortlist? {
  if self == Filter {} { return none }
  condition = @condition() else fail bad_filter()
  if not state.can_ask(condition) { fail bad_filter() }
  covers = state.read_fact(condition.fact, fact => copy fact.covers)
  Shortlist { questions, condition, covering: Frozen.of(Covering(covers)) }
}

// The question that a form would ask, to be told "yes" by just those who meet the condition.
fn Filter.condition(self) -> Question? {
  [fact] = @fact else return none
  ask: Ask = match (@at_least, @under, @holds) {
    ([cut], [], []) => :at_least(cut)
    ([], [cut], []) => :under(cut)
    ([], [], [option]) => :any_of([try OptionName.of(option)])
    else => return none
  }

  Question { fact: try FactId.of(fact), ask }
}

fn bad_filter() -> error.Error {
  error.new(
    422,
    "name one fact, with one of at_least or under for a number, or holds for one of its options",
    code: "bad_filter",
  )
}

// `questions` is the form's, and `covering` is that of the condition's fact.
pub data Shortlist { questions: List<Question>, condition: Question, covering: Frozen<Covering> }

pub fn Shortlist.admits(self, answers: [Confirmed]) -> Bool {
  said = implied_about(@condition.fact, @questions, answers)
  Knowledge(said, @covering).verdict(@condition.ask) is :settled(:yes, _)
}

fn implied_about(fact: Text, questions: [Question], answers: [Confirmed]) -> List<Finding> {
  answers.flat_map(confirmed => {
    question = questions[confirmed.question]
    if question.fact == fact { implications(question.ask, confirmed.answer) } else { [] }
  })
}
