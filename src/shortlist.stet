// Picks out the applicants whose answers to a form settle a condition as "yes".
//
// This is given only what the employer can already read. If it used what's remembered, an employer
// could try conditions to learn what was said on other forms, or kept, or forgotten.
part shortlist_lemmas

import error
import format
import url
import server/http
import ./answer { Answer, Finding, implications }
import ./application { Confirmed, would_confirm }
import ./covering { Covering, Covers }
import ./fact { FactId, OptionName }
import ./knowledge { Knowledge }
import ./meaning {
  Person, are_linked, are_neighbors, asks_about, asks_for_number, bearing_on, can_all_be_true,
  is_forced, is_true_of, options_of,
}
import ./paging { Wanted }
import ./question { Ask, Cut, Question }
import ./state { State }

// These are lists so that a repeated one is a `bad_filter`, like any other second condition.
pub data Filter is http.Query {
  fact: List<Text> = [],
  at_least: List<Cut> = [],
  under: List<Cut> = [],
  holds: List<Text> = [],
}

// All that a form's list of applications reads from its query.
const known_parameters =
  format.names_of<Filter, http.InQuery>() + format.names_of<Wanted, http.InQuery>()

pub fn parameters_of(request: http.Request) -> List<url.Param> {
  url.parse_query(request.target().cut('?').1 else "")
}

// Reading a query drops any other parameter, so a misspelled condition would list everyone.
pub fn check_parameters(sent: [url.Param]) {
  claim succeeds == are_all_known(sent)

  if sent.any(each => not known_parameters.has(each.name)) { fail unknown_parameter() }
}

// Returns none if the full list is wanted.
pub fn Filter.shortlist(self, state: State, questions: [Question]) -> Shortlist? {
  claim succeeds == @is_sound(state)
  claim if succeeds { (result is none) == @is_blank() }
  claim if succeeds and result is some(made) {
    every answers: List<Confirmed> {
      made.is_settled_by(answers) == @is_settled_by(state, questions, answers)
    }
  }

  claim if succeeds and result is some(made) {
    made.questions == questions
      and @fact == [made.condition.fact]
      and state.facts.row(made.condition.fact) is some(fact)
      and identical(made.covering.covers, fact.covers)
      and every person: Person {
        person.would_give(made.condition.ask, :yes) == @is_met_by(person)
      }
  }

  if self == Filter {} { return none }
  condition = @condition() else fail bad_filter()
  if not state.can_ask(condition) { fail bad_filter() }
  covers = state.read_fact(condition.fact, fact => copy fact.covers)
  Shortlist { questions, condition, covering: Frozen.of(Covering(covers)) }
}

// The question that a form would ask, to be told "yes" by just those who meet the condition.
fn Filter.condition(self) -> Question? {
  [fact] = @fact else return none
  ask: Ask = match (@at_least, @under, @holds) {
    ([cut], [], []) => :at_least(cut)
    ([], [cut], []) => :under(cut)
    ([], [], [option]) => :any_of([try OptionName.of(option)])
    else => return none
  }

  Question { fact: try FactId.of(fact), ask }
}

// An error's message has to be written out, so a test compares this one with `known_parameters`.
fn unknown_parameter() -> error.Error {
  error.new(
    422,
    "the only parameters are fact, at_least, under, holds, limit and from",
    code: "bad_filter",
  )
}

fn bad_filter() -> error.Error {
  error.new(
    422,
    "name one fact, with one of at_least or under for a number, or holds for one of its options",
    code: "bad_filter",
  )
}

// `questions` is the form's, and `covering` is that of the condition's fact.
pub data Shortlist { questions: List<Question>, condition: Question, covering: Frozen<Covering> }

pub fn Shortlist.admits(self, answers: [Confirmed]) -> Bool {
  // Nobody is listed by a guess.
  claim if result { @is_settled_by(answers) }

  // Nobody is left out who should be listed, given answers that could all be true.
  claim if @is_settled_by(answers) and any person: Person { @could_be(person, answers) } { result }

  said = implied_about(@condition.fact, @questions, answers)
  spec covers = @covering.covers
  prove if can_all_be_true(said, covers) and is_forced(said, covers, @condition.ask, :yes) {
    is_forced(bearing_on(said, covers, @condition.ask), covers, @condition.ask, :yes)
  } by {
    only_what_bears_on_it_forces(said, covers, @condition.ask, :yes)
  }

  Knowledge(said, @covering).verdict(@condition.ask) is :settled(:yes, _)
}

fn implied_about(fact: Text, questions: [Question], answers: [Confirmed]) -> List<Finding> {
  claim every person: Person {
    would_confirm(person, fact, questions, answers)
      == every finding in result { is_true_of(finding, person) }
  }

  answers.flat_map(confirmed => {
    question = questions[confirmed.question]
    if question.fact == fact { implications(question.ask, confirmed.answer) } else { [] }
  })
}
