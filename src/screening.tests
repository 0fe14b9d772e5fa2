// Compares `screen` with a slow model, which tries every applicant in a small world. The model is
// written from SPEC.md, and calls none of the code.
import ./application { Confirmed, confirm }
import ./question { Ask }
import ./fact

const licenses: List<Text> = ["car", "bus", "van"]
const fresh_days = 3

// Years count in halves, since people's experience isn't a whole number.
data Person { half_years: Int, held: List<Text> }

fn licenses_in(bits: Int) -> List<Text> {
  licenses.filter(license => (bits >> (licenses.find(license) else panic("listed"))) & 1 == 1)
}

fn everyone() -> List<Person> {
  List.filled_by(12 * 8, i => Person { half_years: i / 8, held: licenses_in(i % 8) })
}

fn Person.answers(self, question: Question) -> Answer {
  match question.ask {
    :at_least(cut) => if @half_years >= 2 * cut { :yes } else { :no }
    :under(cut) => if @half_years < 2 * cut { :yes } else { :no }
    :bands(cuts) => :band(cuts.count(cut => @half_years >= 2 * cut))
    :checklist(options) => :ticked(options.filter(option => @held.has(option)))
  }
}

type Years = Int where 1 <= it <= 5
type Bits = Int where 1 <= it <= 7
type Shape = at_least(Years) | under(Years) | bands(Bits) | checklist(Bits)

fn Shape.question(self) -> Question {
  ask: Ask = match self {
    :at_least(cut) => :at_least(cut)
    :under(cut) => :under(cut)
    :bands(bits) => :bands([1, 2, 4].filter(cut => bits & cut != 0).map(cut => question.Cut(cut)))
    :checklist(bits) => :checklist(licenses_in(bits).map(license => fact.OptionName(license)))
  }

  Question { fact: if ask is :checklist(_) { "licenses" } else { "years" }, ask }
}

type PersonNumber = Int where 0 <= it < 96
type DaysAgo = Int where 0 <= it <= 4

// One earlier form. It was answered truthfully, unless `as_if` names someone else.
data Earlier { shape: Shape, days_ago: DaysAgo, as_if: PersonNumber? }

// A contradiction matters only to a question about the same thing, so the model takes each license
// in a checklist as a question of its own.
fn parts(asked: Question) -> List<Question> {
  :checklist(options) = asked.ask else return [asked]
  options.map(option => Question { fact: asked.fact, ask: :checklist([option]) })
}

fn is_about_same_thing(one: Question, other: Question) -> Bool {
  one.fact == other.fact and (one.fact == "years" or one == other)
}

// The different answers of all the people who'd have said the same about what's asked.
fn possible_answers(asked: Question, given: [(Question, Person)]) -> List<Answer> {
  var people = everyone()
  for (earlier, speaker) in given {
    for part in parts(earlier) {
      if parts(asked).any(wanted => is_about_same_thing(wanted, part)) {
        people.retain(person => person.answers(part) == speaker.answers(part))
      }
    }
  }

  var answers = List<Answer>()
  for person in people { answers.push_unique(person.answers(asked)) }
  answers
}

test "a screening agrees with trying every possible applicant" (
  applicant: PersonNumber,
  earlier: [Earlier; 4],
  shapes: [Shape; 3],
) {
  (now, people) = (Moment.from_seconds(1_800_000_000), everyone())
  var history: History = [], fresh = Map<Text, (Question, Person)>()
  for i, form in earlier {
    (asked, speaker) = (form.shape.question(), people[form.as_if else applicant])
    answers = [Confirmed { question: 0, answer: speaker.answers(asked) }]
    history.push(("{i}", confirm([asked], answers, "ann", now - 24h * form.days_ago)))
    if form.days_ago < fresh_days { fresh["{i}"] = (asked, speaker) }
  }

  questions = shapes.map(shape => shape.question())
  freshness: Freshness = Map.of_pairs([("years", fresh_days), ("licenses", fresh_days)])
  screening = screen(questions, history, freshness, now)
  expect screening.settled.size + screening.open.size + screening.conflicts.size == questions.size
  for at, asked in questions {
    match possible_answers(asked, fresh.values()) {
      [] => {
        conflict = screening.conflicts.first_where(item => item.question == at) else panic("listed")
        expect possible_answers(asked, conflict.between.map(found => fresh[found.form])) == []
      }
      [only] => {
        settled = screening.settled.first_where(item => item.question == at) else panic("listed")
        expect settled.answer == only
        expect possible_answers(asked, settled.because.map(found => fresh[found.form])) == [only]
      }
      else => expect screening.open.has(at)
    }
  }
}
