// An employer's form. It's never edited, so an answer can name its question by position.
import ./fact { Label }
import ./question { Question }

// The limit on options bounds how much one application stores.
pub type Questions = List<Question>
  where 1 <= it.size <= 50 and it.sum(question => option_count(question)) <= 200,
    "must be 1 to 50 questions, whose checklists have at most 200 options in all"

fn option_count(question: Question) -> Int {
  if question.ask is :checklist(options) | :any_of(options) { options.size } else { 0 }
}

pub data Form { employer: Text, employer_name: Text, title: Label, questions: Questions }
