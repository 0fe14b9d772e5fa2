// What's known about which of a fact's options are held.
import ./answer { Finding }
import ./covering { Covering, Covers }
import ./graph { Graph, add_reversed, spread }
import ./knowledge { Verdict }
import ./question { Checklist }

pub type Holdings {
  pub readonly said: List<Finding>,
  pub readonly covering: Covering,

  // The options that are said to be lacked, and all that those rule out, each with a position here.
  denied: List<Text>,
  ruled_out: Map<Text, Size>,

  // The options that are said to be held, by whether they've been ruled out.
  standing: List<Text>,
  refuted: List<Text>,

  // Each option that's linked to one in `refuted`, with that one's position.
  disputed: Map<Text, Size>,
}

pub fn Holdings.new(take said: List<Finding>, covers: Covers) -> Holdings {
  claim result.said == said and identical(result.covering.covers, covers)

  covering = Covering(covers)
  denied =
    said.filter_map(finding => if finding is :lacks(option) { some(copy option) } else { none })
  ruled_out = covering.ruled_out_by(denied)
  held =
    said.filter_map(finding => if finding is :holds(option) { some(copy option) } else { none })
  standing = held.filter(option => not ruled_out.has(option))
  refuted = held.filter(option => ruled_out.has(option))
  disputed = if refuted.is_empty() { Map<Text, Size>() } else { spread(links(covers), refuted) }
  Holdings { said, covering, denied, ruled_out, standing, refuted, disputed }
}

fn links(covers: Covers) -> Graph {
  var graph = copy covers
  add_reversed(edit graph, covers)
  graph
}

pub fn Holdings.contradiction(self) -> List<Finding>? { @contradiction_of(try @refuted.first()) }

fn Holdings.contradiction_of(self, refuted: Text) -> List<Finding> {
  [:holds(refuted), @denial_of(refuted)]
}

// What was said that rules the option out.
fn Holdings.denial_of(self, option: Text) -> Finding { :lacks(@denied[@ruled_out[option]]) }

pub fn Holdings.checklist_verdict(self, options: Checklist) -> Verdict {
  claim result.is_right(@said, @covering.covers, :checklist(options))

  if options.first_where(option => @disputed.has(option)) is some(option) {
    return :conflict(@contradiction_of(@refuted[@disputed[option]]))
  }

  var because = List<Finding>()
  for option in options { because.push_unique(@reason_for(option) else return :open) }
  :settled(:ticked(options.filter(option => not @ruled_out.has(option))), because)
}

// What was said that shows whether the option is held, if anything does.
fn Holdings.reason_for(self, option: Text) -> Finding? {
  if @ruled_out.has(option) { return @denial_of(option) }
  coverers = @covering.ruled_out_by([option])
  Finding.holds(try @standing.first_where(held => coverers.has(held)))
}
