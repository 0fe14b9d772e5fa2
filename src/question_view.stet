// How a question is shown, whether in a form, an application or a screening.
import json { Json }
import ./form { Form }
import ./question { Ask, Question }
import ./state { State }

// `question` is its position on the form, from 0.
pub data QuestionView is Json {
  question: Int,
  fact: Text,
  ask: Ask,
  text: Text,
  choices: List<Text>,
}

pub fn question_view(state: State, form: Form, position: Int) -> QuestionView {
  Question { fact, ask } = form.questions[position]
  text = state.read_fact(fact, stored => ask.wording(stored))
  QuestionView { question: position, fact, ask, text, choices: ask.choices() }
}

pub fn question_views(state: State, form: Form) -> List<QuestionView> {
  List.filled_by(form.questions.size, position => question_view(state, form, position))
}
