// The terms and steps in the proofs of holdings.stet's claims. None of this runs.
part of holdings

spec fn affirms(finding: Finding) -> Bool { finding is :holds(_) | :holds_any(_) }

spec fn is_ruled_out(finding: Finding, ruled_out: Map<Text, Size>) -> Bool {
  every option in options_of(finding) { ruled_out.has(option) }
}

// Whether the person fits all that's said of options, but for what's refuted.
spec fn Holdings.allow(self, person: Person) -> Bool {
  person.respects(@covering.covers) and every finding in @said {
    finding is :within(_) or @refuted.has(finding) or is_true_of(finding, person)
  }
}

spec fn lacking_both(one: Map<Text, Size>, other: Map<Text, Size>) -> Person {
  Person { number: 0, lacks: lacking(one).lacks.union(lacking(other).lacks) }
}

proof fn holding_all_else_fits(holdings: Holdings, also_lacked: Map<Text, Size>) {
  require lacking(also_lacked).respects(holdings.covering.covers)
  require every finding in holdings.standing.findings {
    any option in options_of(finding) {
      not holdings.ruled_out.has(option) and not also_lacked.has(option)
    }
  }

  claim holdings.allow(lacking_both(holdings.ruled_out, also_lacked))

  person = lacking_both(holdings.ruled_out, also_lacked)
  prove every option: Text {
    person.holds(option) == (not holdings.ruled_out.has(option) and not also_lacked.has(option))
  }

  prove every finding in holdings.standing.findings { is_true_of(finding, person) }
}

// Whether whoever lacks the denied options lacks all of the others.
spec fn rule_out(denials: [Text], options: [Text], covers: Covers) -> Bool {
  every person: Person {
    if person.respects(covers) and not person.holds_any(denials) { not person.holds_any(options) }
  }
}

// Whether one of the options could be held but for this denial.
spec fn is_needed(denial: Text, denials: [Text], options: [Text], covers: Covers) -> Bool {
  any person: Person {
    person.respects(covers)
      and person.holds_any(options)
      and every other in denials { other == denial or not person.holds(other) }
  }
}

proof fn just_enough_is_a_contradiction(
  between: [Finding],
  refuted: Finding,
  denials: [Text],
  covers: Covers,
) {
  require affirms(refuted) and rule_out(denials, options_of(refuted), covers)
  require every denial in denials { is_needed(denial, denials, options_of(refuted), covers) }
  require are_distinct(denials)
    and between == [refuted] + denials.map(option => Finding.lacks(option))
  require every finding: Finding {
    between.has(finding)
      == (finding == refuted or (finding is :lacks(option) and denials.has(option)))
  }

  claim is_contradiction(between, covers)

  with_all = Person { number: 0, lacks: SpecSet<Text>() }
  prove with_all.respects(covers)
    and with_all.holds(options_of(refuted)[0])
    and with_all.holds_any(options_of(refuted))
  prove with_all.holds_any(denials)
  prove between.size >= 2
  prove every person: Person { not person.fits(between, covers) } by {
    prove every denial in denials { between.has(:lacks(denial)) }
    prove between.has(refuted)
  }

  with_none = Person { number: 0, lacks: SpecSet.of(covers.keys() + denials) }
  prove with_none.fits(between.filter(each => each != refuted), covers)
  prove every left_out in between {
    can_all_be_true(between.filter(each => each != left_out), covers)
  } by {
    if left_out is :lacks(denial) {
      prove is_needed(denial, denials, options_of(refuted), covers)
      prove every person: Person {
        if person.respects(covers)
            and person.holds_any(options_of(refuted))
            and every other in denials { other == denial or not person.holds(other) } {
          person.fits(between.filter(each => each != left_out), covers)
        }
      }
    }
  }
}

proof fn someone_needs_it(
  person: Person,
  denial: Text,
  denials: [Text],
  options: [Text],
  covers: Covers,
) {
  require person.respects(covers) and person.holds_any(options)
  require every other in denials { other == denial or not person.holds(other) }
  claim is_needed(denial, denials, options, covers)
}

// Whether `linked` has just the options that are linked to the findings, each with one of those.
spec fn has_all_linked_to(
  linked: Map<Text, Size>,
  findings: [Finding],
  said: [Finding],
  covers: Covers,
) -> Bool {
  is_apart(SpecSet.of(linked.keys()), said, covers)
    and every finding in findings {
      every option in options_of(finding) { linked.has(option) }
    }
    and every option, at in linked {
      at < findings.size
        and any named in options_of(findings[at]) { are_linked(said, covers, named, option) }
    }
}

spec fn joins(links: Graph, one: Text, other: Text) -> Bool {
  one == other or (has_step(links, one, other) and has_step(links, other, one))
}

spec fn has_only_links(links: Graph, said: [Finding], covers: Covers) -> Bool {
  every one: Text {
    every other: Text {
      if has_step(links, one, other) { are_neighbors(said, covers, one, other) }
    }
  }
}

spec fn has_cover_links(links: Graph, covers: Covers) -> Bool {
  every one: Text {
    every other: Text {
      if covers_directly(covers, one, other) { joins(links, one, other) }
    }
  }
}

spec fn has_links(links: Graph, said: [Finding], covers: Covers) -> Bool {
  has_only_links(links, said, covers) and has_cover_links(links, covers) and every finding in said {
    every option in options_of(finding) { joins(links, options_of(finding)[0], option) }
  }
}

proof fn spreading_finds_all_linked(
  linked: Map<Text, Size>,
  links: Graph,
  findings: [Finding],
  starts: [Text],
  said: [Finding],
  covers: Covers,
) {
  require has_links(links, said, covers) and graph.are_reached_from(linked, links, starts)
  require starts.size == findings.size
  require every at in 0..findings.size {
    said.has(findings[at])
      and affirms(findings[at])
      and starts[at] == options_of(findings[at])[0]
      and linked.has(starts[at])
  }

  require every from: Text {
    every to: Text {
      if linked.has(from) and has_step(links, from, to) { linked.has(to) }
    }
  }

  claim has_all_linked_to(linked, findings, said, covers)

  prove every finding in said {
    every option in options_of(finding) { linked.has(option) == linked.has(options_of(finding)[0]) }
  }

  prove is_apart(SpecSet.of(linked.keys()), said, covers)
  prove every option, at in linked { are_linked(said, covers, starts[at], option) } by {
    leading_links(links, said, covers, starts[at], option)
  }
}

proof fn leading_links(links: Graph, said: [Finding], covers: Covers, from: Text, to: Text) {
  require has_only_links(links, said, covers) and leads_to(links, from, to)
  claim are_linked(said, covers, from, to)

  prove every group: SpecSet<Text> {
    if is_apart(group, said, covers) { group.has(from) == group.has(to) }
  } by {
    outside =
      SpecSet.of(links.values().flat_map(targets => targets)).with_key(from).difference(group)
    prove is_closed(group, links)
    prove every one: Text {
      every other: Text {
        if has_step(links, one, other) { links.values().flat_map(targets => targets).has(other) }
      }
    }

    prove is_closed(outside, links)
    prove if group.has(from) { group.has(to) } else { outside.has(to) }
  }
}

proof fn covering_links(said: [Finding], covers: Covers, option: Text, covered: Text) {
  require implies(covers, option, covered)
  claim are_linked(said, covers, option, covered) and are_linked(said, covers, covered, option)

  prove every group: SpecSet<Text> {
    if is_apart(group, said, covers) { group.has(option) == group.has(covered) }
  } by {
    prove Person { number: 0, lacks: group }.respects(covers)
    prove holding_only(group, covers, covered).respects(covers)
  }
}

// Whether the finding was said, and names an option that's linked to one of these.
spec fn Holdings.is_near(self, finding: Finding, options: [Text]) -> Bool {
  @said.has(finding) and any named in options_of(finding) {
    any option in options { are_linked(@said, @covering.covers, named, option) }
  }
}

proof fn nearness_carries_over(
  holdings: Holdings,
  finding: Finding,
  middle: Finding,
  options: [Text],
) {
  require holdings.is_near(finding, options_of(middle)) and holdings.is_near(middle, options)
  claim holdings.is_near(finding, options)

  (said, covers) = (holdings.said, holdings.covering.covers)
  prove every one in options_of(middle) {
    every other in options_of(middle) {
      are_neighbors(said, covers, one, other) and are_linked(said, covers, one, other)
    }
  }
}

proof fn what_bears_on(holdings: Holdings, ask: Ask, options: Checklist) {
  spec relevant = bearing_on(holdings.said, holdings.covering.covers, ask)

  require ask == :checklist(options) or ask == :any_of(options)

  claim every finding: Finding { relevant.has(finding) == holdings.is_near(finding, options) }
  claim holdings.allow(lacking_both(holdings.ruled_out, holdings.ruled_out))
  claim if every option in options { not holdings.disputed.has(option) } {
    every person: Person {
      if holdings.allow(person) { person.fits(relevant, holdings.covering.covers) }
    }
  }

  holding_all_else_fits(holdings, holdings.ruled_out)
  prove every finding in holdings.refuted {
    if holdings.is_near(finding, options) {
      any option in options { holdings.disputed.has(option) }
    }
  }
}

proof fn a_near_contradiction_is_a_conflict(
  holdings: Holdings,
  ask: Ask,
  options: Checklist,
  between: [Finding],
) {
  spec covers = holdings.covering.covers

  require ask == :checklist(options) or ask == :any_of(options)
  require is_contradiction(between, covers)
    and every finding in between { holdings.is_near(finding, options) }

  claim is_in_conflict(holdings.said, covers, ask, between)

  what_bears_on(holdings, ask, options)
  relevant = bearing_on(holdings.said, covers, ask)
  prove every person: Person {
    if person.fits(relevant, covers) { person.fits(between, covers) }
  }
}

proof fn near_reasons_settle(
  holdings: Holdings,
  ask: Ask,
  options: Checklist,
  answer: Answer,
  because: [Finding],
) {
  spec covers = holdings.covering.covers

  require ask == :checklist(options) or ask == :any_of(options)
  require every option in options { not holdings.disputed.has(option) }
  require every finding in because { holdings.is_near(finding, options) }
  require is_choice(ask, answer) and is_forced(because, covers, ask, answer)

  claim is_settled(holdings.said, covers, ask, answer, because)

  what_bears_on(holdings, ask, options)
  relevant = bearing_on(holdings.said, covers, ask)
  prove every person: Person {
    if person.fits(relevant, covers) { person.fits(because, covers) }
  }
}

// Whether some who fit hold one of the options, and some hold none.
spec fn Holdings.leave_undecided(self, options: [Text]) -> Bool {
  lacking(@ruled_out).holds_any(options)
    and any person: Person { @allow(person) and not person.holds_any(options) }
}

proof fn an_undecided_part_leaves_it_open(
  holdings: Holdings,
  ask: Ask,
  options: Checklist,
  part: [Text],
) {
  spec covers = holdings.covering.covers

  require (ask == :any_of(options) and part == options)
    or (ask == :checklist(options) and part.size == 1 and options.has(part[0]))
  require every option in options { not holdings.disputed.has(option) }
  require holdings.leave_undecided(part)

  claim is_open(holdings.said, covers, ask)

  what_bears_on(holdings, ask, options)
}
