// What's known about which of a fact's options are held.
import ./affirmations { Affirmations }
import ./answer { Finding }
import ./covering { Covering, Covers }
import ./graph { Graph, add_reversed, add_step, spread }
import ./knowledge { Verdict }
import ./question { Checklist }

pub type Holdings {
  pub readonly said: List<Finding>,
  pub readonly covering: Covering,

  // The options that are said to be lacked, and all that those rule out, each with a position here.
  denied: List<Text>,
  ruled_out: Map<Text, Size>,

  // The findings that say that something is held, by whether all of their options are ruled out.
  standing: Affirmations,
  refuted: List<Finding>,

  // Each option that's linked to a finding in `refuted`, with that one's position.
  disputed: Map<Text, Size>,
}

pub fn Holdings.new(take said: List<Finding>, covers: Covers) -> Holdings {
  claim result.said == said and identical(result.covering.covers, covers)

  covering = Covering(covers)
  denied =
    said.filter_map(finding => if finding is :lacks(option) { some(copy option) } else { none })
  ruled_out = covering.ruled_out_by(denied)

  // A tick makes a plainer reason than a "yes" does, so those come first.
  affirmed = said.filter(each => each is :holds(_)) + said.filter(each => each is :holds_any(_))
  standing = Affirmations(affirmed.filter(each => not are_all_in(each.options(), ruled_out)))
  refuted = affirmed.filter(each => are_all_in(each.options(), ruled_out))
  disputed = linked_to(refuted, said, covers)
  Holdings { said, covering, denied, ruled_out, standing, refuted, disputed }
}

fn are_all_in(options: [Text], ruled_out: Map<Text, Size>) -> Bool {
  options.all(option => ruled_out.has(option))
}

// Each option that's linked to one of the findings, with that finding's position.
fn linked_to(findings: [Finding], said: [Finding], covers: Covers) -> Map<Text, Size> {
  if findings.is_empty() { return Map() }
  var links: Graph = copy covers
  add_reversed(edit links, covers)
  for finding in said {
    :holds_any(options) = finding else continue
    for option in options[1..] {
      add_step(edit links, options[0], option)
      add_step(edit links, option, options[0])
    }
  }

  spread(links, findings.map(finding => finding.options()[0]))
}

pub fn Holdings.contradiction(self) -> List<Finding>? { @contradiction_of(try @refuted.first()) }

// The finding, with just enough denials to rule out all of its options.
fn Holdings.contradiction_of(self, refuted: Finding) -> List<Finding> {
  options = refuted.options()
  denials = @denials_of(options)
  var needed = copy denials
  for denial in denials {
    rest = needed.filter(other => other != denial)
    if are_all_in(options, @covering.ruled_out_by(rest)) { needed = rest }
  }

  with_denials([refuted], needed)
}

// Options that are said to be lacked, and that between them rule out all of these.
fn Holdings.denials_of(self, options: [Text]) -> List<Text> {
  var denials = List<Text>()
  for option in options { denials.push_unique(@denied[@ruled_out[option]]) }
  denials
}

fn with_denials(take findings: List<Finding>, denials: [Text]) -> List<Finding> {
  findings + denials.map(option => Finding.lacks(option))
}

fn Holdings.conflict_about(self, options: [Text]) -> List<Finding>? {
  option = try options.first_where(option => @disputed.has(option))
  @contradiction_of(@refuted[@disputed[option]])
}

data Decision { is_held: Bool, because: List<Finding> }

// Whether any of the options is held, if what's said decides that.
fn Holdings.decide(self, options: [Text]) -> Decision? {
  if are_all_in(options, @ruled_out) {
    return Decision { is_held: false, because: with_denials([], @denials_of(options)) }
  }

  // One of them is held just if lacking them all would refute something that still stands.
  coverers = @covering.ruled_out_by(options)
  finding = try @standing.first_refuted(option => coverers.has(option) or @ruled_out.has(option))
  others = finding.options().filter(option => not coverers.has(option))
  Decision { is_held: true, because: with_denials([finding], @denials_of(others)) }
}

pub fn Holdings.any_of_verdict(self, options: Checklist) -> Verdict {
  claim result.is_right(@said, @covering.covers, :any_of(options))

  if @conflict_about(options) is some(between) { return :conflict(between) }
  Decision { is_held, because } = @decide(options) else return :open
  :settled(if is_held { :yes } else { :no }, because)
}

pub fn Holdings.checklist_verdict(self, options: Checklist) -> Verdict {
  claim result.is_right(@said, @covering.covers, :checklist(options))

  if @conflict_about(options) is some(between) { return :conflict(between) }
  var because = List<Finding>()
  for option in options {
    decision = @decide([option]) else return :open
    for finding in decision.because { because.push_unique(finding) }
  }

  :settled(:ticked(options.filter(option => not @ruled_out.has(option))), because)
}
