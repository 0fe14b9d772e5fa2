// The questions that an employer can ask about a fact.
import json { Json }
import ./fact { Fact, FactId, OptionName }

// A cut divides the numbers under it from those that are at least it. There's no "at most", since
// "no" to "at most 3 years" would read as "at least 4", which is wrong for someone with 3.5.
pub type Cut = Int where 1 <= it <= 1_000_000_000_000

pub type Cuts = List<Cut>
  where 1 <= it.size <= 20 and every later in 0..it.size {
    every earlier in 0..later { it[earlier] < it[later] }
  }, "must be 1 to 20 rising numbers"

pub type Checklist = List<OptionName>
  where 1 <= it.size <= 50 and Set.of(it).size == it.size, "must be 1 to 50 different options"

// `bands([2, 5])` offers three bands: under 2, from 2 to under 5, and at least 5. `any_of`
// takes a yes or a no, and so doesn't ask which of its options are held.
pub type Ask = at_least(Cut) | under(Cut) | bands(Cuts) | checklist(Checklist) | any_of(Checklist)

pub data Question is Json { fact: FactId, ask: Ask }

pub fn Ask.suits(self, fact: Fact) -> Bool {
  claim result
    == if self is :checklist(asked) | :any_of(asked) {
      every option in asked { fact.offers(option) }
    } else {
      fact.kind is :number
    }

  match self {
    :at_least(_) | :under(_) | :bands(_) => fact.kind is :number
    :checklist(asked) | :any_of(asked) =>
      fact.kind is :options(known) and asked.all(option => known.has(option))
  }
}

pub proof fn revising_a_fact_breaks_no_form(ask: Ask, fact: Fact, revised: Fact) {
  claim if ask.suits(fact) and fact.may_become(revised) { ask.suits(revised) }
}

// Employers can't word a question themselves. If they could, one might ask about something other
// than the fact, and its answer would settle other employers' questions wrongly.
pub fn Ask.wording(self, fact: Fact) -> Text {
  match self {
    :at_least(cut) => "{fact.label}: at least {cut}?"
    :under(cut) => "{fact.label}: under {cut}?"
    :bands(_) => "{fact.label}: which band?"
    :checklist(_) => "{fact.label}: which of these do you have?"
    :any_of(options) => "{fact.label}: do you have any of {options.join(", ")}?"
  }
}

// What to offer the applicant, in order.
pub fn Ask.choices(self) -> List<Text> {
  match self {
    :at_least(_) | :under(_) | :any_of(_) => ["yes", "no"]
    :bands(cuts) => List.filled_by(cuts.size + 1, band => band_name(cuts, band))
    :checklist(options) => options.map(option => "{option}")
  }
}

fn band_name(cuts: Cuts, band: Int) -> Text {
  if band == 0 { return "under {cuts[0]}" }
  if band == cuts.size { return "at least {cuts[band - 1]}" }
  "{cuts[band - 1]} to under {cuts[band]}"
}
