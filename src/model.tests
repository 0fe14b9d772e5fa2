// A slow model, which tries every applicant in a small world. It's written from SPEC.md and
// NOTES.md, and calls none of the code.
import ./answer { Answer }
import ./fact
import ./question { Ask, Checklist, Question }

pub const license_names: List<Text> = ["car", "bus", "truck", "van"]

// Years count in halves, since people's experience isn't a whole number.
pub data Person { half_years: Int, held: List<Text> }

fn licenses_in(bits: Int) -> List<Text> {
  license_names.filter(name => (bits >> (license_names.find(name) else panic("listed"))) & 1 == 1)
}

pub type PersonNumber = Int where 0 <= it < 12 * 16

pub fn Person.answers(self, question: Question) -> Answer {
  match question.ask {
    :at_least(cut) => if @half_years >= 2 * cut { :yes } else { :no }
    :under(cut) => if @half_years < 2 * cut { :yes } else { :no }
    :bands(cuts) => :band(cuts.count(cut => @half_years >= 2 * cut))
    :checklist(options) => :ticked(options.filter(option => @held.has(option)))
    :any_of(options) => if options.any(option => @held.has(option)) { :yes } else { :no }
  }
}

pub type Years = Int where 1 <= it <= 5
pub type Bits = Int where 1 <= it <= 7
pub type LicenseBits = Int where 1 <= it <= 15

pub type Shape =
  | at_least(Years)
  | under(Years)
  | bands(Bits)
  | checklist(LicenseBits)
  | any_of(LicenseBits)

fn options_in(bits: Int) -> Checklist { licenses_in(bits).map(name => fact.OptionName(name)) }

pub fn Shape.question(self) -> Question {
  ask: Ask = match self {
    :at_least(cut) => :at_least(cut)
    :under(cut) => :under(cut)
    :bands(bits) => :bands([1, 2, 4].filter(cut => bits & cut != 0).map(cut => question.Cut(cut)))
    :checklist(bits) => :checklist(options_in(bits))
    :any_of(bits) => :any_of(options_in(bits))
  }

  Question { fact: if self is :checklist(_) | :any_of(_) { "licenses" } else { "experience" }, ask }
}

pub fn named_in(asked: Question) -> List<Text> {
  :checklist(options) | :any_of(options) = asked.ask else return []
  options.map(option => "{option}")
}

// One of a question's options, or none if it's about a number.
pub fn picked_option(asked: Question, pick: u8) -> Text? {
  named = named_in(asked)
  if named.is_empty() { none } else { named[Int(pick) % named.size] }
}

// One thing that was said, which is what `speaker` would answer to `asked`.
pub data Part { asked: Question, speaker: Person }

pub fn Part.fits(self, person: Person) -> Bool {
  person.answers(@asked) == @speaker.answers(@asked)
}

fn part_about(license: Str, speaker: Person) -> Part {
  Part { asked: Question { fact: "licenses", ask: :checklist([license]) }, speaker }
}

// A checklist, or a "no" to any of several, says something of each license. Anything else is whole.
pub fn parts(asked: Question, speaker: Person) -> List<Part> {
  if asked.fact == "experience" or speaker.answers(asked) is :yes {
    return [Part { asked, speaker }]
  }

  named_in(asked).map(license => part_about(license, speaker))
}

pub type LicenseNumber = Int where 0 <= it < 4

// The license with the higher number covers the other, so there's never a loop.
pub data Ranking { pairs: [(LicenseNumber, LicenseNumber)?; 3] }

fn Ranking.named_pairs(self) -> List<(Text, Text)> {
  @pairs.filter_map(pair => {
    (one, other) = try pair
    if one == other { return none }
    (copy license_names[max(one, other)], copy license_names[min(one, other)])
  })
}

pub fn Ranking.covers(self) -> Map<Text, List<Text>> {
  var covers = Map<Text, List<Text>>()
  for (higher, lower) in @named_pairs() { covers.get_or_insert(higher, []).push_unique(lower) }
  covers
}

// Someone who also holds all that their licenses cover.
pub fn Ranking.person(self, number: PersonNumber) -> Person {
  var held = licenses_in(number % 16)
  for _ in license_names {
    for (higher, lower) in @named_pairs() {
      if held.has(higher) { held.push_unique(lower) }
    }
  }

  Person { half_years: number / 16, held }
}

pub data Model { ranking: Ranking, everyone: List<Person> }

pub fn Model.new(ranking: Ranking) -> Model {
  pairs = ranking.named_pairs()
  everyone = List
    .filled_by(12 * 16, i => Person { half_years: i / 16, held: licenses_in(i % 16) })
    .filter(person => pairs.all(((high, low)) => person.held.has(low) or not person.held.has(high)))

  Model { ranking, everyone }
}

pub fn Model.can_all_be_true(self, given: [Part]) -> Bool {
  @everyone.any(person => given.all(part => part.fits(person)))
}

// Whether they can't all be true, and none could be left out.
pub fn Model.is_contradiction(self, given: [Part]) -> Bool {
  given.size >= 2
    and not @can_all_be_true(given)
    and List
      .filled_by(given.size, i => given[..i] + given[i + 1..])
      .all(rest => @can_all_be_true(rest))
}

// The parts that are about the same number as the question, or about a linked license.
pub fn Model.bearing_on(self, asked: Question, given: [Part]) -> List<Part> {
  links = given.map(part => named_in(part.asked))
    + @ranking.named_pairs().map(((higher, lower)) => List.filled(1, higher) + [lower])

  var linked = Set.of(named_in(asked))
  for _ in license_names {
    for link in links {
      if link.any(license => linked.has(license)) { linked.extend(link) }
    }
  }

  given.filter(
    part => part.asked.fact == asked.fact
      and named_in(part.asked).all(license => linked.has(license))
  )
}

// The different answers of all the people who'd have said the same about what's asked.
pub fn Model.possible_answers(self, asked: Question, given: [Part]) -> List<Answer> {
  relevant = @bearing_on(asked, given)
  var answers = List<Answer>()
  for person in @everyone {
    if relevant.all(part => part.fits(person)) { answers.push_unique(person.answers(asked)) }
  }

  answers
}

// All that an employer could shortlist by.
pub fn every_condition() -> List<Question> {
  var shapes = List<Shape>()
  for cut in 1..=5 { shapes.extend([:at_least(cut), :under(cut)]) }
  for bits in [1, 2, 4, 8] { shapes.push(:any_of(bits)) }
  shapes.map(shape => shape.question())
}

// Whether everyone who'd have said all of this meets the condition.
pub fn Model.is_shortlisted(self, condition: Question, given: [Part]) -> Bool {
  @everyone
    .filter(person => given.all(part => part.fits(person)))
    .all(person => person.answers(condition) is :yes)
}

// One part of a confirmed answer.
pub data Said { form: Text, question: Int, part: Part, at: Moment }

// What one applicant has said, and hasn't since replaced, withdrawn or had forgotten.
pub data Memory { said: List<Said> = [] }

pub fn Memory.withdraw(edit self, form: Str) { @said.retain(each => each.form != form) }

pub fn Memory.forget(edit self, form: Str, question: Int) {
  @said.retain(each => not (each.form == form and each.question == question))
}

// `counted` is what still counts of one answer. Returns the status of the reply.
pub fn Memory.keep(edit self, model: Model, counted: [Said], option: Text?) -> Int {
  if counted.is_empty() { return 404 }
  if (counted[0].part.asked.fact == "licenses") == (option is none) { return 422 }
  var kept = copy counted[0].part
  if option is some(license) {
    kept =
      (counted.first_where(said => named_in(said.part.asked).has(license)) else return 404).part
    if kept.asked.ask is :any_of(_) {
      kept = part_about(license, Person { half_years: 0, held: [license] })
    }
  }

  @said.retain(each => model.can_all_be_true([kept, each.part]))
  204
}
