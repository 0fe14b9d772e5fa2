// Compares `screen` with the slow model.
import ./application { Confirmed, confirm }
import ./model { Person, PersonNumber, Shape, everyone, possible_answers }

const fresh_days = 3

type DaysAgo = Int where 0 <= it <= 4

// One earlier form. It was answered truthfully, unless `as_if` names someone else.
data Earlier { shape: Shape, days_ago: DaysAgo, as_if: PersonNumber? }

test "a screening agrees with trying every possible applicant" (
  applicant: PersonNumber,
  earlier: [Earlier; 4],
  shapes: [Shape; 3],
) {
  (now, people) = (Moment.from_seconds(1_800_000_000), everyone())
  coverings: Coverings = Map.of_pairs([("experience", Map()), ("licenses", Map())])
  var history: History = [], fresh = Map<Text, (Question, Person)>()
  for i, form in earlier {
    (asked, speaker) = (form.shape.question(), people[form.as_if else applicant])
    answers = [Confirmed { question: 0, answer: speaker.answers(asked) }]
    history.push(("{i}", confirm([asked], coverings, answers, "ann", now - 24h * form.days_ago)))
    if form.days_ago < fresh_days { fresh["{i}"] = (asked, speaker) }
  }

  questions = shapes.map(shape => shape.question())
  freshness: Freshness = Map.of_pairs([("experience", fresh_days), ("licenses", fresh_days)])
  screening = screen(questions, history, freshness, coverings, now)
  expect screening.settled.size + screening.open.size + screening.conflicts.size == questions.size
  for at, asked in questions {
    match possible_answers(asked, fresh.values()) {
      [] => {
        conflict = screening.conflicts.first_where(item => item.question == at) else panic("listed")
        expect possible_answers(asked, conflict.between.map(found => fresh[found.form])) == []
      }
      [only] => {
        settled = screening.settled.first_where(item => item.question == at) else panic("listed")
        expect settled.answer == only
        expect possible_answers(asked, settled.because.map(found => fresh[found.form])) == [only]
      }
      else => expect screening.open.has(at)
    }
  }
}
