import ./answer { implications }

fn about_years(take ask: Ask) -> Question { Question { fact: "years", ask } }

fn checklist(take options: question.Checklist) -> Question {
  Question { fact: "licenses", ask: :checklist(options) }
}

fn knowing(answers: [(Question, Answer)]) -> Knowledge {
  Knowledge(
    answers
      .flat_map(((asked, given)) => implications(asked, given))
      .map(statement => Frozen.of(statement))
  )
}

test "at least five years settles at least three, but not at least six" {
  known = knowing([(about_years(:at_least(5)), :yes)])
  expect known.verdict(about_years(:at_least(each(3, 5)))) == :settled(:yes)
  expect known.verdict(about_years(:under(5))) == :settled(:no)
  expect known.verdict(about_years(:at_least(6))) == :open
  expect known.verdict(Question { fact: "age", ask: :at_least(3) }) == :open
}

test "two thresholds together settle a band" {
  known = knowing([(about_years(:at_least(3)), :yes), (about_years(:under(5)), :yes)])
  expect known.verdict(about_years(:bands([2, 5, 10]))) == :settled(:band(1))
  expect known.verdict(about_years(:bands([2, 4, 10]))) == :open
}

test "a checklist is settled once each of its options is known" {
  known =
    knowing([(checklist(["car", "bus"]), :ticked(["car"])), (checklist(["van"]), :ticked(["van"]))])
  expect known.verdict(checklist(["van", "bus", "car"])) == :settled(:ticked(["van", "car"]))
  expect known.verdict(checklist(["bus"])) == :settled(:ticked([]))
  expect known.verdict(checklist(["car", "tram"])) == :open
}

test "a contradiction settles nothing about its number, even where both answers agree" {
  known = knowing([(about_years(:under(3)), :yes), (about_years(:at_least(3)), :yes)])
  expect known.verdict(about_years(:at_least(each(1, 3, 20))))
    == :conflict(Bounds { floor: 1, ceiling: 0 })
}

test "a contradiction about one option leaves the others alone" {
  known =
    knowing([(checklist(["car", "bus"]), :ticked(["car"])), (checklist(["bus"]), :ticked(["bus"]))])
  expect known.verdict(checklist(["car"])) == :settled(:ticked(["car"]))
  expect known.verdict(checklist(["tram", "bus"])) is :conflict(_)
}
