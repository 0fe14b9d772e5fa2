import ./model { Model, PersonNumber, Ranking, Shape, every_condition, parts }

test "the refusal of an unknown parameter lists just the known ones" {
  listed = unknown_parameter().reason.trim_prefix("the only parameters are ").replace(" and ", ", ")
  expect listed.split_text(", ").list().sorted() == known_parameters.sorted()
}

test "a shortlist agrees with the slow model, whichever questions are skipped" (
  ranking: Ranking,
  form: [(Shape, Bool); 4],
  as_if: PersonNumber,
) {
  (model, speaker) = (Model(ranking), ranking.person(as_if))
  questions = form.map(((shape, _)) => shape.question())
  answers = List
    .filled_by(form.size, at => Confirmed { question: at, answer: speaker.answers(questions[at]) })
    .filter(confirmed => form[confirmed.question].1)

  given = answers.flat_map(confirmed => parts(questions[confirmed.question], speaker))
  for condition in every_condition() {
    covers = if condition.fact == "licenses" { ranking.covers() } else { Map() }
    expect Shortlist { questions, condition, covering: Frozen.of(Covering(covers)) }.admits(answers)
      == model.is_shortlisted(condition, given)
  }
}
