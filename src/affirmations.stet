// Findings that say that something is held. A screening may search 50,000 of them once for each of
// 200 options, so their options are numbered, and a search looks each one up only once.
import ./answer { Finding }
import ./meaning { names, options_of }

pub type Affirmations {
  pub readonly findings: List<Finding>,
  options: List<Text>,

  // Each finding's options, as positions in `options`.
  numbered: List<List<Size>>,
}
  claim @numbered.size == @findings.size
  claim every i in 0..@numbered.size { stand_for(@numbered[i], options_of(@findings[i]), @options) }

spec fn stand_for(positions: [Size], named: [Text], options: [Text]) -> Bool {
  positions.size == named.size and every i in 0..positions.size {
    positions[i] < options.size and options[positions[i]] == named[i]
  }
}

pub fn Affirmations.new(take findings: List<Finding>) -> Affirmations {
  claim result.findings == findings

  var options = List<Text>(), positions = Map<Text, Size>(), numbered = List<List<Size>>()
  for finding in findings {
    invariant every option, position in positions {
      position < options.size and options[position] == option
    }

    spec earlier = options
    named = finding.options()
    var own = List<Size>()
    for done, option in named {
      invariant earlier.size <= options.size
        and every i in 0..earlier.size { options[i] == earlier[i] }
      invariant stand_for(own, named[..done], options)

      if not positions.has(option) {
        positions[option] = options.size
        options.push(option)
      }

      own.push(positions[option])
    }

    numbered.push(own)
  }

  Affirmations { findings, options, numbered }
}

// The first finding that names only options that are lacked.
pub fn Affirmations.first_refuted(self, is_lacked: fn(Text) -> Bool) -> Finding? {
  claim if result is some(refuted) {
    @findings.has(refuted) and every option: Text {
      if names(refuted, option) { is_lacked(option) }
    }
  }

  claim if result is none {
    every finding in @findings {
      any option: Text { names(finding, option) and not is_lacked(option) }
    }
  }

  lacked = @options.map(option => is_lacked(option))
  @findings[try @numbered.find_where(own => own.all(position => lacked[position]))]
}
