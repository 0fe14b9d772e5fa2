// A slow model, which tries every applicant in a small world. It's written from SPEC.md, and calls
// none of the code.
import ./answer { Answer }
import ./fact
import ./question { Ask, Question }

const licenses: List<Text> = ["car", "bus", "truck"]

// Years count in halves, since people's experience isn't a whole number.
pub data Person { half_years: Int, held: List<Text> }

fn licenses_in(bits: Int) -> List<Text> {
  licenses.filter(license => (bits >> (licenses.find(license) else panic("listed"))) & 1 == 1)
}

pub fn everyone() -> List<Person> {
  List.filled_by(12 * 8, i => Person { half_years: i / 8, held: licenses_in(i % 8) })
}

pub fn Person.answers(self, question: Question) -> Answer {
  match question.ask {
    :at_least(cut) => if @half_years >= 2 * cut { :yes } else { :no }
    :under(cut) => if @half_years < 2 * cut { :yes } else { :no }
    :bands(cuts) => :band(cuts.count(cut => @half_years >= 2 * cut))
    :checklist(options) => :ticked(options.filter(option => @held.has(option)))
    :any_of(options) => if options.any(option => @held.has(option)) { :yes } else { :no }
  }
}

pub type Years = Int where 1 <= it <= 5
pub type Bits = Int where 1 <= it <= 7
pub type Shape = at_least(Years) | under(Years) | bands(Bits) | checklist(Bits)

pub fn Shape.question(self) -> Question {
  ask: Ask = match self {
    :at_least(cut) => :at_least(cut)
    :under(cut) => :under(cut)
    :bands(bits) => :bands([1, 2, 4].filter(cut => bits & cut != 0).map(cut => question.Cut(cut)))
    :checklist(bits) => :checklist(licenses_in(bits).map(license => fact.OptionName(license)))
  }

  Question { fact: if ask is :checklist(_) { "licenses" } else { "experience" }, ask }
}

pub type PersonNumber = Int where 0 <= it < 96

// A contradiction matters only to a question about the same thing, so the model takes each license
// in a checklist as a question of its own.
pub fn parts(asked: Question) -> List<Question> {
  :checklist(options) = asked.ask else return [asked]
  options.map(option => Question { fact: asked.fact, ask: :checklist([option]) })
}

fn option_of(part: Question) -> Text? {
  if part.ask is :checklist(options) { options[0] } else { none }
}

// One of a checklist's options, or none for a question about a number.
pub fn picked_option(asked: Question, pick: u8) -> Text? {
  option_of(parts(asked)[Int(pick) % parts(asked).size])
}

fn is_about_same_thing(one: Question, other: Question) -> Bool {
  one.fact == other.fact and (one.fact == "experience" or one == other)
}

// The different answers of all the people who'd have said the same about what's asked.
pub fn possible_answers(asked: Question, given: [(Question, Person)]) -> List<Answer> {
  var people = everyone()
  for (earlier, speaker) in given {
    for part in parts(earlier) {
      if parts(asked).any(wanted => is_about_same_thing(wanted, part)) {
        people.retain(person => person.answers(part) == speaker.answers(part))
      }
    }
  }

  var answers = List<Answer>()
  for person in people { answers.push_unique(person.answers(asked)) }
  answers
}

// One part of a confirmed answer, which is what `speaker` would have said.
pub data Said { form: Text, question: Int, part: Question, speaker: Person, at: Moment }

// Whether anyone could have said both.
fn can_both_be_true(one: Said, other: Said) -> Bool {
  not possible_answers(one.part, [(one.part, one.speaker), (other.part, other.speaker)]).is_empty()
}

// What one applicant has said, and hasn't since replaced, withdrawn or had forgotten.
pub data Memory { said: List<Said> = [] }

pub fn Memory.withdraw(edit self, form: Str) { @said.retain(each => each.form != form) }

pub fn Memory.forget(edit self, form: Str, question: Int) {
  @said.retain(each => not (each.form == form and each.question == question))
}

// `counted` is what still counts of one answer. Returns the status of the reply.
pub fn Memory.keep(edit self, counted: [Said], option: Text?) -> Int {
  if counted.is_empty() { return 404 }
  if (counted[0].part.ask is :checklist(_)) == (option is none) { return 422 }
  kept = counted.first_where(said => option_of(said.part) == option) else return 404
  @said.retain(each => can_both_be_true(kept, each))
  204
}
