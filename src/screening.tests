// Compares `screen` and `confirm` with the slow model.
import ./application { Confirmed, confirm }
import ./model { LicenseBits, Model, Part, PersonNumber, Ranking, Shape, named_in, parts }

const fresh_days = 3

type DaysAgo = Int where 0 <= it <= 4

// One earlier form. It was answered truthfully, unless `as_if` names someone else.
data Earlier { shape: Shape, days_ago: DaysAgo, as_if: PersonNumber? }

fn covers_of(ranking: Ranking) -> CoversByFact {
  Map.of_pairs([("experience", Map()), ("licenses", ranking.covers())])
}

// `fresh` has the parts of each answer that counts, by its form.
fn source_of(found: Evidence, fresh: Map<Text, List<Part>>) -> Part {
  fresh[found.form].first_where(part => named_in(part.asked) == found.statement.says.options())
    else panic("a reason is something that was said")
}

fn check_screening(ranking: Ranking, applicant: PersonNumber, earlier: [Earlier], shapes: [Shape]) {
  (now, model, covers_by_fact) =
    (Moment.from_seconds(1_800_000_000), Model(ranking), covers_of(ranking))
  var history: History = [], fresh = Map<Text, List<Part>>()
  for i, form in earlier {
    (asked, speaker) = (form.shape.question(), ranking.person(form.as_if else applicant))
    answers = [Confirmed { question: 0, answer: speaker.answers(asked) }]
    history.push(
      ("{i}", confirm([asked], covers_by_fact, answers, "ann", now - 24h * form.days_ago))
    )
    if form.days_ago < fresh_days { fresh["{i}"] = parts(asked, speaker) }
  }

  (questions, given) = (shapes.map(shape => shape.question()), fresh.values().flat_map(all => all))
  freshness: Freshness = Map.of_pairs([("experience", fresh_days), ("licenses", fresh_days)])
  screening = screen(questions, history, freshness, covers_by_fact, now)
  expect screening.settled.size + screening.open.size + screening.conflicts.size == questions.size
  for at, asked in questions {
    relevant = model.bearing_on(asked, given)
    match model.possible_answers(asked, given) {
      [] => {
        conflict = screening.conflicts.first_where(item => item.question == at) else panic("listed")
        between = conflict.between.map(found => source_of(found, fresh))
        expect model.is_contradiction(between) and between.all(part => relevant.has(part))
      }
      [only] => {
        settled = screening.settled.first_where(item => item.question == at) else panic("listed")
        because = settled.because.map(found => source_of(found, fresh))
        expect settled.answer == only
        expect model.possible_answers(asked, because) == [only]
        expect because.all(part => relevant.has(part))
      }
      else => expect screening.open.has(at)
    }
  }

  suggested =
    screening.settled.map(item => Confirmed { question: item.question, answer: item.answer })
  expect confirm(questions, covers_by_fact, suggested, "ann", now).answers == suggested
}

test "a screening agrees with trying every possible applicant" (
  ranking: Ranking,
  applicant: PersonNumber,
  earlier: [Earlier; 4],
  shapes: [Shape; 3],
) {
  check_screening(ranking, applicant, earlier, shapes)
}

// The test above seldom has enough about licenses for a conclusion that takes three statements.
test "a screening agrees with it after several yeses and denials" (
  ranking: Ranking,
  yeses: [LicenseBits; 2],
  denials: [LicenseBits?; 2],
  asked: [LicenseBits; 2],
) {
  (holds_all, holds_none) = (15, 0)
  earlier = yeses.map(bits => Earlier { shape: :any_of(bits), days_ago: 0, as_if: holds_all })
    + denials.filter_map(bits => Earlier { shape: :any_of(try bits), days_ago: 0, as_if: none })

  shapes: List<Shape> = asked.flat_map(bits => [Shape.any_of(bits), Shape.checklist(bits)])
  check_screening(ranking, holds_none, earlier, shapes)
}

// Each answer is a different person's, who may not even hold what their licenses cover.
test "an application is refused just when nobody could have given all of its answers" (
  ranking: Ranking,
  answered: [(Shape, PersonNumber); 3],
) {
  unranked = Ranking { pairs: [none; 3] }
  said = answered.map(((shape, speaker)) => (shape.question(), unranked.person(speaker)))
  answers = List.filled_by(said.size, at => Confirmed {
    question: at,
    answer: said[at].1.answers(said[at].0),
  })

  questions = said.map(each => each.0)
  is_accepted = {
    _ = confirm(questions, covers_of(ranking), answers, "ann", Moment.epoch())
    true
  } catch :contradictory(_) {
    false
  }

  expect is_accepted
    == Model(ranking).can_all_be_true(said.flat_map(((asked, speaker)) => parts(asked, speaker)))
}
