// Picks out the applicants whose answers to a form settle a condition as "yes".
//
// This is given only what the employer can already read. If it used what's remembered, an employer
// could try conditions to learn what was said on other forms, or kept, or forgotten.
import ./answer { Finding, implications }
import ./application { Confirmed }
import ./covering { Covers }
import ./knowledge { Knowledge }
import ./question { Question }

// `questions` is the form's, and `covers` is that of the condition's fact.
pub data Shortlist { questions: List<Question>, condition: Question, covers: Covers }

pub fn Shortlist.admits(self, answers: [Confirmed]) -> Bool {
  said = implied_about(@condition.fact, @questions, answers)
  Knowledge(said, @covers).verdict(@condition.ask) is :settled(:yes, _)
}

fn implied_about(fact: Text, questions: [Question], answers: [Confirmed]) -> List<Finding> {
  answers.flat_map(confirmed => {
    question = questions[confirmed.question]
    if question.fact == fact { implications(question.ask, confirmed.answer) } else { [] }
  })
}
