// What's known about which of a fact's options are held.
import ./answer { Finding }
import ./knowledge { Verdict }
import ./question { Checklist }

pub type Holdings { pub readonly said: List<Finding> }

pub fn Holdings.new(take said: List<Finding>) -> Holdings { Holdings { said } }

pub fn Holdings.checklist_verdict(self, options: Checklist) -> Verdict {
  claim result.is_right(@said, :checklist(options))

  if options.first_where(option => @is_held(option) and @is_lacked(option)) is some(option) {
    return :conflict([:holds(option), :lacks(option)])
  }

  if not options.all(option => @is_held(option) or @is_lacked(option)) { return :open }
  because = options.map(option => {
    if @is_held(option) { Finding.holds(option) } else { Finding.lacks(option) }
  })

  :settled(:ticked(options.filter(option => @is_held(option))), because)
}

fn Holdings.is_held(self, option: Str) -> Bool { @said.has(:holds(option)) }
fn Holdings.is_lacked(self, option: Str) -> Bool { @said.has(:lacks(option)) }
