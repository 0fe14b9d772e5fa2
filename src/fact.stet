// A fact is something about an applicant that staff have defined, and that any form may ask about.
import json { Json }
import ./covering { Covers, has_loop, held_with, tidied }
import ./meaning { Person, implies }

const id_characters = ascii_set("abcdefghijklmnopqrstuvwxyz0123456789_-")

pub type FactId = Text
  where 1 <= it.size <= 40 and it.bytes.all(byte => id_characters.has(byte)),
    "must be 1 to 40 lower-case letters, digits, hyphens or underscores"

pub type Label = Text
  where it.size <= 200 and not it.is_blank(), "must have some text, of at most 200 bytes"

// Applications store the options that they name. At this length, even a change to all of one
// applicant's applications fits in what the store can write at once.
pub type OptionName = Text
  where it.size <= 80 and not it.is_blank(), "must have some text, of at most 80 bytes"

pub type FreshDays = Int where 1 <= it <= 36_500

pub type Options = List<OptionName>
  where 1 <= it.size <= 500 and Set.of(it).size == it.size, "must be 1 to 500 different options"

// A number is 0 or more, such as years of experience. Each of a list of options, such as licenses,
// is held or not.
pub type Kind = number | options(Options)

pub data Fact is Json { label: Label, kind: Kind, fresh_days: FreshDays, covers: Covers = Map() }

const max_pairs = 1_000

pub fn Fact.has_valid_covers(self) -> Bool {
  :options(options) = @kind else return @covers.is_empty()
  (known, pairs) = (Set.of(options), tidied(@covers))
  @covers.all((option, covered) => known.has(option) and covered.all(each => known.has(each)))
    and pairs.values().sum(covered => covered.size) <= max_pairs
    and not has_loop(pairs)
}

// Forms and answers refer to a fact's kind and options, so those can only be added to.
pub fn Fact.may_become(self, revised: Fact) -> Bool {
  claim result
    == ((@kind is :number) == (revised.kind is :number) and every option: OptionName {
      if @offers(option) { revised.offers(option) }
    })

  match (@kind, revised.kind) {
    (:number, :number) => true
    (:options(before), :options(after)) => before.all(option => after.has(option))
    (:number, :options(_)) | (:options(_), :number) => false
  }
}

// Whether the same of this fact's options cover the same others, directly or through a chain. If
// not, an old answer would say more or less than it did.
pub fn Fact.covers_alike(self, revised: Fact) -> Bool {
  claim result == every option: OptionName {
    every other: OptionName {
      if @offers(option) and @offers(other) {
        implies(@covers, option, other) == implies(revised.covers, option, other)
      }
    }
  }

  :options(options) = @kind else return true
  options.all(option => {
    (before, after) = (held_with(@covers, option), held_with(revised.covers, option))
    options.all(other => before.has(other) == after.has(other))
  })
}

// So a revision neither rules out a mix of the earlier options, nor allows a new one.
pub proof fn revising_keeps_what_answers_mean(fact: Fact, revised: Fact) {
  require fact.covers_alike(revised)
  claim every person: Person {
    if person.respects(fact.covers) { fact.has_match_for(person, revised.covers) }
  }

  claim every person: Person {
    if person.respects(revised.covers) { fact.has_match_for(person, fact.covers) }
  }

  prove every person: Person {
    if person.respects(fact.covers) { fact.has_match_for(person, revised.covers) }
  } by {
    same_implications_give_a_match(fact, person, fact.covers, revised.covers)
  }

  // The same argument works the other way round.
  prove every person: Person {
    if person.respects(revised.covers) { fact.has_match_for(person, fact.covers) }
  } by {
    same_implications_give_a_match(fact, person, revised.covers, fact.covers)
  }
}

// Whether someone who respects these covers holds the same of this fact's options as the person.
pub spec fn Fact.has_match_for(self, person: Person, covers: Covers) -> Bool {
  any other: Person {
    other.respects(covers) and every option: OptionName {
      if @offers(option) { other.holds(option) == person.holds(option) }
    }
  }
}

proof fn same_implications_give_a_match(fact: Fact, person: Person, from: Covers, to: Covers) {
  require person.respects(from)
  require every option: OptionName {
    every other: OptionName {
      if fact.offers(option) and fact.offers(other) {
        implies(from, option, other) == implies(to, option, other)
      }
    }
  }

  claim fact.has_match_for(person, to)

  // The match lacks the same of the fact's options, and whatever covers those.
  lacked: [OptionName] = if fact.kind is :options(options) {
    options.filter(option => not person.holds(option))
  } else {
    []
  }

  lacks = SpecSet.of(to.keys())
    .union(person.lacks)
    .filter(option => any each in lacked { implies(to, option, each) })
  other = Person { number: person.number, lacks }
  prove other.respects(to)
  prove every option: OptionName {
    if fact.offers(option) { other.holds(option) == person.holds(option) }
  } by {
    prove every each in lacked { fact.offers(each) and not person.holds(each) }
  }
}

pub spec fn Fact.offers(self, option: Str) -> Bool {
  @kind is :options(options) and any offered in options { offered == option }
}
