// What's known about which of a fact's options are held.
//
// Only a denial can rule an option out. So if anyone fits what's said, someone who holds every
// option that isn't ruled out does, and there's no need to search through the possible applicants.
part holdings_lemmas

import ./affirmations { Affirmations }
import ./answer { Answer, Finding }
import ./covering { Covering, Covers, holding_only }
import ./graph { Graph, add_reversed, add_step, has_step, is_closed, leads_to, spread }
import ./knowledge { Verdict }
import ./meaning {
  Person, are_distinct, are_linked, are_neighbors, bearing_on, can_all_be_true, covers_directly,
  implies, is_apart, is_choice, is_contradiction, is_forced, is_in_conflict, is_open, is_settled,
  is_true_of, lacking, options_of,
}
import ./question { Ask, Checklist }

pub type Holdings {
  pub readonly said: List<Finding>,
  pub readonly covering: Frozen<Covering>,

  // The options that are said to be lacked, and all that those rule out, each with a position here.
  denied: List<Text>,
  ruled_out: Map<Text, Size>,

  // The findings that say that something is held, by whether all of their options are ruled out.
  standing: Affirmations,
  refuted: List<Finding>,

  // Each option that's linked to a finding in `refuted`, with that one's position.
  disputed: Map<Text, Size>,
}
  claim every option: Text { @denied.has(option) == @said.has(:lacks(option)) }
  claim every option in @denied { @ruled_out.has(option) }
  claim every option, at in @ruled_out {
    at < @denied.size and implies(@covering.covers, option, @denied[at])
  }
  claim lacking(@ruled_out).respects(@covering.covers)
  claim every finding: Finding {
    @refuted.has(finding)
      == (@said.has(finding) and affirms(finding) and is_ruled_out(finding, @ruled_out))
  }

  claim every finding: Finding {
    @standing.findings.has(finding)
      == (@said.has(finding) and affirms(finding) and not is_ruled_out(finding, @ruled_out))
  }

  claim has_all_linked_to(@disputed, @refuted, @said, @covering.covers)

// The options that nobody who fits the denials could hold.
pub spec fn Holdings.lacked(self) -> SpecSet<Text> { lacking(@ruled_out).lacks }

pub fn Holdings.new(take said: List<Finding>, take covering: Frozen<Covering>) -> Holdings {
  claim result.said == said and identical(result.covering.covers, covering.covers)

  denied =
    said.filter_map(finding => if finding is :lacks(option) { some(copy option) } else { none })
  ruled_out = covering.ruled_out_by(denied)

  // A tick makes a plainer reason than a "yes" does, so those come first.
  affirmed = said.filter(each => each is :holds(_)) + said.filter(each => each is :holds_any(_))
  standing = Affirmations(affirmed.filter(each => not are_all_in(each.options(), ruled_out)))
  refuted = affirmed.filter(each => are_all_in(each.options(), ruled_out))
  disputed = linked_to(refuted, said, covering.covers)
  Holdings { said, covering, denied, ruled_out, standing, refuted, disputed }
}

fn are_all_in(options: [Text], ruled_out: Map<Text, Size>) -> Bool {
  claim result == every option in options { ruled_out.has(option) }

  options.all(option => ruled_out.has(option))
}

// Each option that's linked to one of the findings, with that finding's position.
fn linked_to(findings: [Finding], said: [Finding], covers: Covers) -> Map<Text, Size> {
  proved require every finding in findings { said.has(finding) and affirms(finding) }
  claim has_all_linked_to(result, findings, said, covers)

  if findings.is_empty() { return Map() }
  links = links_of(said, covers)
  starts = findings.map(finding => finding.options()[0])
  linked = spread(links, starts)
  proof spreading_finds_all_linked(linked, links, findings, starts, said, covers)
  linked
}

// Leads both ways between an option and each that it covers, and between the first option of a
// "yes" and each of its options.
fn links_of(said: [Finding], covers: Covers) -> Graph {
  claim has_links(result, said, covers)

  var links: Graph = copy covers
  add_reversed(edit links, covers)
  for at, finding in said {
    invariant every earlier in said[..at] {
      every option in options_of(earlier) { joins(links, options_of(earlier)[0], option) }
    }

    :holds_any(options) = finding else continue
    spec before = links
    for done, option in options {
      invariant has_only_links(links, said, covers)
      invariant every one: Text {
        every other: Text {
          if has_step(before, one, other) { has_step(links, one, other) }
        }
      }

      invariant every earlier in options[..done] { joins(links, options[0], earlier) }

      if done == 0 { continue }
      add_step(edit links, options[0], option)
      add_step(edit links, option, options[0])
    }
  }

  links
}

pub fn Holdings.contradiction(self) -> List<Finding>? {
  claim if result is none {
    every person: Person {
      if identical(person.lacks, @lacked()) {
        every finding in @said { finding is :within(_) or is_true_of(finding, person) }
      }
    }
  }

  claim if result is some(between) {
    is_contradiction(between, @covering.covers) and every finding in between { @said.has(finding) }
  }

  proof holding_all_else_fits(self, @ruled_out)

  @contradiction_of(try @refuted.first())
}

// The finding, with just enough denials to rule out all of its options.
fn Holdings.contradiction_of(self, refuted: Finding) -> List<Finding> {
  proved require @refuted.has(refuted)
  claim is_contradiction(result, @covering.covers)
  claim every finding in result { @is_near(finding, options_of(refuted)) }

  spec covers = @covering.covers
  options = refuted.options()
  denials = @denials_of(options)
  var needed = copy denials
  for at, denial in denials {
    invariant every option in needed { denials.has(option) }
    invariant are_distinct(needed)

    // What's left is still enough, and none of it that has been tried can go.
    invariant rule_out(needed, options, covers)
    invariant every earlier in denials[..at] {
      if needed.has(earlier) { is_needed(earlier, needed, options, covers) }
    }

    rest = needed.filter(other => other != denial)
    ruled_out = @covering.ruled_out_by(rest)
    if are_all_in(options, ruled_out) {
      prove rule_out(rest, options, covers)
      needed = rest
    } else {
      // Without this denial, an option is left that someone could hold.
      prove every option in options {
        lacking(ruled_out).holds(option) == not ruled_out.has(option)
      }

      prove lacking(ruled_out).holds_any(options)
      prove every other in needed {
        other == denial or (rest.has(other) and ruled_out.has(other))
      }

      proof someone_needs_it(lacking(ruled_out), denial, needed, options, covers)
    }
  }

  between = with_denials([refuted], needed)
  proof just_enough_is_a_contradiction(between, refuted, needed, covers)
  prove are_linked(@said, covers, options[0], options[0])
  prove @is_near(refuted, options)
  between
}

// Options that are said to be lacked, and that between them rule out all of these.
fn Holdings.denials_of(self, options: [Text]) -> List<Text> {
  proved require every option in options { @ruled_out.has(option) }
  claim are_distinct(result)
  claim rule_out(result, options, @covering.covers)
  claim every denial in result { @is_near(:lacks(denial), options) }

  var denials = List<Text>()
  for option in options {
    denial = @denied[@ruled_out[option]]
    proof covering_links(@said, @covering.covers, option, denial)
    denials.push_unique(denial)
  }

  denials
}

fn with_denials(findings: [Finding], denials: [Text]) -> List<Finding> {
  claim result == findings + denials.map(option => Finding.lacks(option))
  claim every finding: Finding {
    result.has(finding)
      == (findings.has(finding) or (finding is :lacks(option) and denials.has(option)))
  }

  findings + denials.map(option => Finding.lacks(option))
}

fn Holdings.conflict_about(self, options: [Text]) -> List<Finding>? {
  claim if result is none {
    every option in options { not @disputed.has(option) }
  }

  claim if result is some(between) {
    is_contradiction(between, @covering.covers)
      and every finding in between { @is_near(finding, options) }
  }

  option = try options.first_where(option => @disputed.has(option))
  refuted = @refuted[@disputed[option]]
  between = @contradiction_of(refuted)
  prove every finding in between { @is_near(finding, options) } by {
    nearness_carries_over(self, finding, refuted, options)
  }

  between
}

data Decision { is_held: Bool, because: List<Finding> }

// Whether any of the options is held, if what's said decides that.
fn Holdings.decide(self, options: [Text]) -> Decision? {
  claim if result is some(decision) {
    decision.is_held == lacking(@ruled_out).holds_any(options)
      and every finding in decision.because { @is_near(finding, options) }
      and every person: Person {
        if person.fits(decision.because, @covering.covers) {
          person.holds_any(options) == decision.is_held
        }
      }
  }

  claim if result is none { @leave_undecided(options) }

  spec covers = @covering.covers
  if are_all_in(options, @ruled_out) {
    denials = @denials_of(options)
    because = with_denials([], denials)
    prove every person: Person {
      if person.fits(because, covers) { not person.holds_any(options) }
    } by {
      prove every denial in denials { because.has(:lacks(denial)) and not person.holds(denial) }
    }

    return Decision { is_held: false, because }
  }

  // One of them is held just if lacking them all would refute something that still stands.
  coverers = @covering.ruled_out_by(options)
  finding = @standing.first_refuted(option => coverers.has(option) or @ruled_out.has(option)) else {
    proof holding_all_else_fits(self, coverers)
    prove not lacking_both(@ruled_out, coverers).holds_any(options)
    return none
  }

  others = finding.options().filter(option => not coverers.has(option))
  denials = @denials_of(others)
  because = with_denials([copy finding], denials)
  prove every person: Person {
    if person.fits(because, covers) { person.holds_any(options) }
  } by {
    prove every denial in denials { because.has(:lacks(denial)) and not person.holds(denial) }
    prove not person.holds_any(others)
    prove because.has(finding) and person.holds_any(options_of(finding))
  }

  prove any option in options_of(finding) { coverers.has(option) }
  prove every option in options_of(finding) {
    if coverers.has(option) { @is_near(finding, options) }
  } by {
    covering_links(@said, covers, option, options[coverers[option]])
  }

  prove every denial in denials { @is_near(:lacks(denial), options) } by {
    nearness_carries_over(self, :lacks(denial), finding, options)
  }

  Decision { is_held: true, because }
}

pub fn Holdings.any_of_verdict(self, options: Checklist) -> Verdict {
  claim result.is_right(@said, @covering.covers, :any_of(options))
  claim if result is :settled(answer, _) {
    every person: Person {
      if identical(person.lacks, @lacked()) { person.would_give(:any_of(options), answer) }
    }
  }

  spec ask = Ask.any_of(options)
  if @conflict_about(options) is some(between) {
    proof a_near_contradiction_is_a_conflict(self, ask, options, between)
    return :conflict(between)
  }

  Decision { is_held, because } = @decide(options) else {
    proof an_undecided_part_leaves_it_open(self, ask, options, options)
    return :open
  }

  answer: Answer = if is_held { :yes } else { :no }
  proof near_reasons_settle(self, ask, options, answer, because)
  :settled(answer, because)
}

pub fn Holdings.checklist_verdict(self, options: Checklist) -> Verdict {
  claim result.is_right(@said, @covering.covers, :checklist(options))
  claim if result is :settled(answer, _) {
    every person: Person {
      if identical(person.lacks, @lacked()) { person.would_give(:checklist(options), answer) }
    }
  }

  spec ask = Ask.checklist(options)
  if @conflict_about(options) is some(between) {
    proof a_near_contradiction_is_a_conflict(self, ask, options, between)
    return :conflict(between)
  }

  var because = List<Finding>()
  for at, option in options {
    invariant every finding in because { @is_near(finding, options) }
    invariant every person: Person {
      if person.fits(because, @covering.covers) {
        every earlier in options[..at] { person.holds(earlier) == not @ruled_out.has(earlier) }
      }
    }

    decision = @decide([option]) else {
      proof an_undecided_part_leaves_it_open(self, ask, options, [option])
      return :open
    }

    spec before = because
    for finding in decision.because { because.push_unique(finding) }

    prove every person: Person {
      if person.fits(because, @covering.covers) {
        person.fits(before, @covering.covers) and person.fits(decision.because, @covering.covers)
      }
    }
  }

  answer: Answer = :ticked(options.filter(option => not @ruled_out.has(option)))
  proof near_reasons_settle(self, ask, options, answer, because)
  :settled(answer, because)
}
