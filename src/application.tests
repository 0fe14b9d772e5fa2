import ./answer { Range }

const questions: List<Question> = [
  Question { fact: "years", ask: :at_least(5) },
  Question { fact: "years", ask: :bands([2, 5]) },
]

fn confirming(answers: [(Int, Answer)]) -> Application {
  confirmed = answers.map(((question, answer)) => Confirmed { question, answer })
  confirm(questions, Map.of_pairs([("years", Map())]), confirmed, "ann", Moment.epoch())
}

test "only what was answered is remembered" {
  statement = Statement { fact: "years", says: :within(Range { at_least: 2, under: 5 }) }
  expect confirming([(1, :band(1))]).remembered
    == [Remembered { question: 1, statement: Frozen.of(statement) }]
  expect confirming([]).remembered.is_empty()
}

test "each answer has to be a choice of a different question on the form" {
  expect confirming([(2, :yes)]) fails :no_such_question(2)
  expect confirming([(-1, :yes)]) fails :no_such_question(-1)
  expect confirming([(1, :yes)]) fails :not_a_choice(1)
  expect confirming([(0, :yes), (0, :yes)]) fails :answered_twice(0)
}

test "an application can't contradict itself" {
  expect confirming([(0, :yes), (1, :band(2))]).answers.size == 2
  expect confirming([(0, :yes), (1, :band(1))]) fails :contradictory([
    Remembered { question: 0, .. },
    Remembered { question: 1, .. },
  ])
}
