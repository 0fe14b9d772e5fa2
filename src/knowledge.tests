import ./answer { Range, implications }

fn knowing(answers: [(Ask, Answer)]) -> Knowledge {
  said = answers.flat_map(((asked, given)) => implications(asked, given))
  Knowledge(said, Frozen.of(Covering(Map())))
}

fn Knowledge.suggests(self, ask: Ask) -> Answer? {
  if @verdict(ask) is :settled(answer, _) { answer } else { none }
}

test "at least five years settles at least three, but not at least six" {
  known = knowing([(:at_least(5), :yes)])
  expect known.suggests(:at_least(each(3, 5))) == some(:yes)
  expect known.suggests(:under(5)) == some(:no)
  expect known.verdict(:at_least(6)) == :open
  expect knowing([]).verdict(:at_least(3)) == :open
}

test "two thresholds together settle a band" {
  known = knowing([(:at_least(3), :yes), (:under(5), :yes)])
  expect known.suggests(:bands([2, 5, 10])) == some(:band(1))
  expect known.verdict(:bands([2, 4, 10])) == :open
}

test "a checklist is settled once each of its options is known" {
  known = knowing([
    (:checklist(["car", "bus"]), :ticked(["car"])),
    (:checklist(["van"]), :ticked(["van"])),
  ])
  expect known.suggests(:checklist(["van", "bus", "car"])) == some(:ticked(["van", "car"]))
  expect known.suggests(:checklist(["bus"])) == some(:ticked([]))
  expect known.verdict(:checklist(["car", "tram"])) == :open
}

test "a contradiction settles nothing about its number, even where both answers agree" {
  known = knowing([(:under(3), :yes), (:at_least(3), :yes)])
  expect known.verdict(:at_least(each(1, 3, 20)))
    == :conflict([:within(Range { at_least: 3 }), :within(Range { under: 3 })])
}

test "a contradiction about one option leaves the others alone" {
  known = knowing([
    (:checklist(["car", "bus"]), :ticked(["car"])),
    (:checklist(["bus"]), :ticked(["bus"])),
  ])
  expect known.suggests(:checklist(["car"])) == some(:ticked(["car"]))
  expect known.verdict(:checklist(["tram", "bus"])) is :conflict(_)
}
