// Runs generated actions on the server and on the slow model, and compares what everyone is shown.
import json { Json }
import server/scenarios { TestClient, day, kill, start, wait }
import ../answer { Answer }
import ../application { Confirmed }
import ./helpers { experience, log_in, new_form, screening_of, sign_up, with_server }
import ../model {
  Memory, Model, Part, Person, PersonNumber, Ranking, Said, Shape, every_condition, license_names,
  named_in, parts, picked_option,
}
import ../question { Question }

with scenarios

type Who = ann | bo
type FormNumber = Int where 0 <= it < 3
type Days = Int where 1 <= it <= 3
type License = car | bus | truck | van

// Keeping and forgetting pick one of the answers ever given, even if it no longer counts. `keep`
// picks an option that the answer named, and `keep_naming` may not.
type Action =
  | apply(Who, FormNumber, as_if: PersonNumber, skips_first: Bool)
  | keep(u8, part: u8)
  | keep_naming(u8, License?)
  | forget(u8)
  | withdraw(Who, FormNumber)
  | next_day
  | set_freshness(of_licenses: Bool, Days)
  | crash

type Actions = List<Action> where it.size <= 12

data Job { id: Text, questions: List<Question> }

// `sent` and `confirmed` are by the form's id, and nothing in them expires or is forgotten.
data Applicant {
  client: TestClient,
  memory: Memory = Memory {},
  sent: Map<Text, Text> = Map(),
  confirmed: Map<Text, List<Part>> = Map(),
}

data World {
  model: Model,
  staff: TestClient,
  employer: TestClient,
  jobs: List<Job>,
  applicants: [Applicant; 2],
  fresh_days: Map<Text, Int> = Map(),
  ever_answered: List<(Who, Text, Int)> = [],
}

fn World.expiry(self, said: Said) -> Moment { said.at + day * @fresh_days[said.part.asked.fact] }

fn World.counted(self, who: Who) -> List<Said> {
  now = Clock.now()
  @applicants[Int(who)].memory.said.filter(said => now < @expiry(said))
}

data Confirmation is Json { answers: List<Confirmed> }

fn World.apply(edit self, who: Who, job: Job, speaker: Person, skips_first: Bool) {
  answers = List
    .filled_by(job.questions.size, question => Confirmed {
      question,
      answer: speaker.answers(job.questions[question]),
    })
    .filter(confirmed => confirmed.question > 0 or not skips_first)

  edit applicant = @applicants[Int(who)]
  before = Clock.now()
  reply = applicant.client.put("/applications/{job.id}", json.encode(Confirmation { answers }))
  expect reply.status() == if applicant.sent.has(job.id) { 200 } else { 201 }
  at = json.decode<Moment>(reply.json_at("confirmed_at"))
  expect before - 1ms < at <= Clock.now()
  applicant.sent[job.id] = json.encode(answers)
  applicant.confirmed[job.id] =
    answers.flat_map(each => parts(job.questions[each.question], speaker))
  applicant.memory.withdraw(job.id)
  for Confirmed { question, .. } in answers {
    @ever_answered.push((who, job.id, question))
    for part in parts(job.questions[question], speaker) {
      applicant.memory.said.push(Said { form: job.id, question, part, at })
    }
  }
}

fn World.picked(self, pick: u8) -> (Who, Text, Int) {
  @ever_answered[Int(pick) % @ever_answered.size]
}

fn World.keep(edit self, pick: u8, option: Text?) {
  (who, form, question) = @picked(pick)
  counted = @counted(who).filter(said => said.form == form and said.question == question)
  query = if option is some(name) { "?option={name}" } else { "" }
  edit applicant = @applicants[Int(who)]
  reply = applicant.client.post("/applications/{form}/remembered/{question}/keep{query}", "")
  expect reply.status() == applicant.memory.keep(@model, counted, option)
}

fn licenses(ranking: Ranking, fresh_days: Int) -> Text {
  json.object()
    .put("label", "Licenses")
    .object("kind", json.object().put("options", license_names))
    .put("fresh_days", fresh_days)
    .put("covers", ranking.covers())
    .finish()
}

fn World.act(edit self, action: Action) {
  match action {
    :apply(who, form, as_if, skips_first) =>
      @apply(who, @jobs[form], @model.ranking.person(as_if), skips_first)
    :keep(pick, part) => {
      (_, form, question) = @picked(pick)
      job = @jobs.first_where(job => job.id == form) else panic("no form is deleted")
      @keep(pick, picked_option(job.questions[question], part))
    }
    :keep_naming(pick, license) => @keep(pick, license.map(named => "{named.name}"))
    :forget(pick) => {
      (who, form, question) = @picked(pick)
      edit applicant = @applicants[Int(who)]
      answers = json.decode<List<Confirmed>>(applicant.sent.get(form) else "[]")
      reply = applicant.client.delete("/applications/{form}/remembered/{question}")
      expect reply.status()
        == if answers.any(each => each.question == question) { 204 } else { 404 }
      applicant.memory.forget(form, question)
    }
    :withdraw(who, form) => {
      id = @jobs[form].id
      edit applicant = @applicants[Int(who)]
      status = if applicant.sent.swap_remove(id) is none { 404 } else { 204 }
      expect applicant.client.delete("/applications/{id}").status() == status
      _ = applicant.confirmed.swap_remove(id)
      applicant.memory.withdraw(id)
    }
    :next_day => wait(day + 1s)
    :set_freshness(of_licenses, days) => {
      (id, fact) = if of_licenses {
        ("licenses", licenses(@model.ranking, days))
      } else {
        ("experience", experience.replace("20", "{days}"))
      }

      expect @staff.put("/facts/{id}", fact).status() == if @fresh_days.has(id) { 200 } else { 201 }
      @fresh_days[id] = days
    }
    :crash => {
      kill()
      start([])
    }
  }
}

// The replies, as README.md describes them.
data Reason is Json {
  form: Text,
  question: Int,
  fact: Text,
  at_least: Int?,
  under: Int?,
  option: Text?,
  held: Bool?,
  any_of: List<Text>?,
  expires_at: Moment,
}

data Listed {
  question: Int,
  answer: Answer?,
  because: List<Reason> = [],
  between: List<Reason> = [],
}

data Screening is Json { settled: List<Listed>, open: List<Listed>, conflicts: List<Listed> }

fn Reason.fits(self, person: Person) -> Bool {
  if @any_of is some(options) { return options.any(option => person.held.has(option)) }
  if @option is some(option) { return @held == some(person.held.has(option)) }
  person.half_years >= 2 * (@at_least else 0) and person.half_years < 2 * (@under else 1_000)
}

// Finds the answer that a reason names, which has to count, say the same, and expire when it says.
fn World.source(self, who: Who, reason: Reason) -> Said {
  named: List<Text> = if reason.option is some(option) { [option] } else { reason.any_of else [] }
  said = @counted(who).first_where(said => {
    said.form == reason.form
      and said.question == reason.question
      and named_in(said.part.asked) == named
  }) else panic("a reason is an answer that counts")

  expect reason.fact == said.part.asked.fact and reason.expires_at == @expiry(said)
  expect (reason.any_of is not none) == (said.part.asked.ask is :any_of(_))
  expect @model.everyone.all(person => reason.fits(person) == said.part.fits(person))
  said
}

fn World.sources(self, who: Who, reasons: [Reason]) -> List<Part> {
  reasons.map(reason => @source(who, reason).part)
}

fn World.check_screening(self, who: Who, job: Job) {
  shown = json.decode<Screening>(screening_of(@applicants[Int(who)].client, job.id).body)
  expect shown.settled.size + shown.open.size + shown.conflicts.size == job.questions.size
  given = @counted(who).map(said => said.part)
  for at, asked in job.questions {
    match @model.possible_answers(asked, given) {
      [] => {
        item = shown.conflicts.first_where(item => item.question == at) else panic("listed")
        (between, relevant) = (@sources(who, item.between), @model.bearing_on(asked, given))
        expect @model.is_contradiction(between) and between.all(part => relevant.has(part))
      }
      [only] => {
        item = shown.settled.first_where(item => item.question == at) else panic("listed")
        expect item.answer == only
        expect @model.possible_answers(asked, @sources(who, item.because)) == [only]
      }
      else => expect shown.open.any(item => item.question == at)
    }
  }
}

fn World.check_remembered(self, who: Who, job: Job) {
  applicant = @applicants[Int(who)]
  reply = applicant.client.get("/applications/{job.id}/remembered")
  expect reply.status() == if applicant.sent.has(job.id) { 200 } else { 404 }
  if reply.status() == 404 { return }
  expect json.decode<List<Reason>>(reply.json_at("remembered")).map(reason => @source(who, reason))
    == @counted(who).filter(said => said.form == job.id)
}

fn World.check_received(self, job: Job) {
  reply = @employer.get("/forms/{job.id}/applications")
  shown = List.filled_by(reply.int_at("items.size"), i => {
    (reply.text_at("items.{i}.applicant"), reply.json_at("items.{i}.answers"))
  })

  expect shown.sorted()
    == Who.all.filter_map(who => ("{who.name}", copy try @applicants[Int(who)].sent.get(job.id)))
}

// Every item of a list as JSON, read one to a page.
fn World.paged(self, job: Job, query: Str) -> List<Text> {
  var items = List<Text>(), from = ""
  loop {
    page = @employer.get("/forms/{job.id}/applications?{query}&limit=1&from={from}")
    for i in 0..page.int_at("items.size") { items.push(page.json_at("items.{i}")) }
    if page.json_at("next") == "null" { return items }
    from = page.text_at("next")
  }
}

fn World.check_shortlists(self, job: Job) {
  full = @paged(job, "")
  for condition in every_condition() {
    query = match condition.ask {
      :at_least(cut) => "at_least={cut}"
      :under(cut) => "under={cut}"
      else => "holds={named_in(condition)[0]}"
    }

    expect @paged(job, "fact={condition.fact}&{query}") == full.filter(item => {
      who = Who.from_name(json.parse(item).at("applicant").text()) else panic("they applied")
      @model.is_shortlisted(condition, @applicants[Int(who)].confirmed[job.id])
    })
  }
}

fn World.check(self) {
  for job in @jobs {
    @check_received(job)
    for who in Who.all {
      @check_screening(who, job)
      @check_remembered(who, job)
    }
  }
}

// Ann starts by answering each form as a different person would, so that there are conflicts.
test "the server agrees with the slow model, whatever is confirmed, kept or forgotten" (
  ranking: Ranking,
  forms: [[Shape; 2]; 3],
  first_as_if: [PersonNumber; 3],
  actions: Actions,
) {
  set_time_limit(5m)
  with_server(() => {
    applicants = [Applicant { client: sign_up("ann") }, Applicant { client: sign_up("bo") }]
    (staff, employer) = (log_in("staff"), sign_up("acme"))
    var world = World { model: Model(ranking), staff, employer, jobs: [], applicants }
    world.act(:set_freshness(of_licenses: false, 2))
    world.act(:set_freshness(of_licenses: true, 1))
    world.jobs = forms.map(shapes => {
      questions = shapes.map(shape => shape.question())
      Job { id: new_form(employer, questions.map(question => json.encode(question))), questions }
    })

    for form, as_if in first_as_if { world.act(:apply(:ann, form, as_if, skips_first: false)) }
    world.check()
    for action in actions {
      world.act(action)
      world.check()
    }

    for job in world.jobs { world.check_shortlists(job) }
  })
}
