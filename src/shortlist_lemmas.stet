// The terms and steps in the proofs of shortlist.stet's claims. None of this runs.
part of shortlist

spec fn Shortlist.could_be(self, person: Person, answers: [Confirmed]) -> Bool {
  person.respects(@covering.covers) and would_confirm(person, @condition.fact, @questions, answers)
}

spec fn Shortlist.is_settled_by(self, answers: [Confirmed]) -> Bool {
  every person: Person {
    if @could_be(person, answers) { person.would_give(@condition.ask, :yes) }
  }
}

pub spec fn are_all_known(sent: [url.Param]) -> Bool {
  every each in sent { known_parameters.has(each.name) }
}

spec fn Filter.condition_count(self) -> Int { @at_least.size + @under.size + @holds.size }

pub spec fn Filter.is_blank(self) -> Bool { @fact.size == 0 and @condition_count() == 0 }

// Whether it's blank, or has one stored fact and one condition that suits it.
pub spec fn Filter.is_sound(self, state: State) -> Bool {
  @is_blank()
    or (@fact.size == 1
      and @condition_count() == 1
      and FactId.of(@fact[0]) is not none
      and state.facts.row(@fact[0]) is some(fact)
      and if @holds.size == 1 { fact.offers(@holds[0]) } else { fact.kind is :number })
}

spec fn Filter.is_met_by(self, person: Person) -> Bool {
  every cut in @at_least { person.number >= cut }
    and every cut in @under { person.number < cut }
    and every option in @holds { person.holds(option) }
}

// Whether everyone who could have given these answers meets the condition, by the stored covers.
pub spec fn Filter.is_settled_by(
  self,
  state: State,
  questions: [Question],
  answers: [Confirmed],
) -> Bool {
  opaque

  claim if @is_blank() { result }

  every id in @fact {
    state.facts.row(id) is some(fact) and every person: Person {
      if person.respects(fact.covers) and would_confirm(person, id, questions, answers) {
        @is_met_by(person)
      }
    }
  }
}

// If it can all be true, then what doesn't bear on a question does nothing to force its answer.
proof fn only_what_bears_on_it_forces(said: [Finding], covers: Covers, ask: Ask, answer: Answer) {
  spec relevant = bearing_on(said, covers, ask)

  require can_all_be_true(said, covers) and is_forced(said, covers, ask, answer)

  claim is_forced(relevant, covers, ask, answer)

  prove every person: Person {
    every other: Person {
      if person.fits(relevant, covers) and other.fits(said, covers) {
        person.would_give(ask, answer)
      }
    }
  } by {
    a_blend_fits(person, other, said, covers, ask, answer)
  }
}

spec fn is_linked_to(said: [Finding], covers: Covers, ask: Ask, option: Text) -> Bool {
  any asked: Text {
    asks_about(ask, asked) and are_linked(said, covers, option, asked)
  }
}

// Someone who is like `person` in all that bears on the question, and like `other` in the rest,
// fits all that's said. They answer as `person` does.
proof fn a_blend_fits(
  person: Person,
  other: Person,
  said: [Finding],
  covers: Covers,
  ask: Ask,
  answer: Answer,
) {
  require person.fits(bearing_on(said, covers, ask), covers) and other.fits(said, covers)
  require is_forced(said, covers, ask, answer)
  claim person.would_give(ask, answer)

  blend = Person {
    number: if asks_for_number(ask) { person.number } else { other.number },
    lacks: person.lacks
      .filter(option => is_linked_to(said, covers, ask, option))
      .union(other.lacks.filter(option => not is_linked_to(said, covers, ask, option))),
  }

  prove every option: Text {
    blend.holds(option)
      == if is_linked_to(said, covers, ask, option) {
        person.holds(option)
      } else {
        other.holds(option)
      }
  }

  prove every one: Text {
    every two: Text {
      if are_neighbors(said, covers, one, two) {
        is_linked_to(said, covers, ask, one) == is_linked_to(said, covers, ask, two)
      }
    }
  }

  prove blend.respects(covers)
  prove every finding in said { is_true_of(finding, blend) } by {
    prove every one in options_of(finding) {
      every two in options_of(finding) { are_neighbors(said, covers, one, two) }
    }

    if bearing_on(said, covers, ask).has(finding) {
      prove if finding is not :within(_) {
        any named in options_of(finding) { is_linked_to(said, covers, ask, named) }
      }

      prove every option in options_of(finding) { is_linked_to(said, covers, ask, option) }
      prove is_true_of(finding, person)
    } else {
      // None of its options is linked to the question, so the blend is like `other` in all of them.
      prove every option in options_of(finding) { not is_linked_to(said, covers, ask, option) }
      prove is_true_of(finding, other)
    }
  }

  prove every option: Text {
    if asks_about(ask, option) { is_linked_to(said, covers, ask, option) }
  }
}
