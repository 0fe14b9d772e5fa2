fn range_of(take ask: Ask, answer: Answer) -> Range {
  [statement] = implications(Question { fact: "years", ask }, answer) else panic("one statement")
  statement.range
}

test "a threshold's answer puts the number on one side of it" {
  expect range_of(:at_least(5), :yes) == Range { at_least: 5 }
  expect range_of(:at_least(5), :no) == Range { under: 5 }
  expect range_of(:under(5), :yes) == Range { under: 5 }
  expect range_of(:under(5), :no) == Range { at_least: 5 }
}

test "a band includes its start and not its end" {
  expect range_of(:bands([2, 5]), :band(0)) == Range { under: 2 }
  expect range_of(:bands([2, 5]), :band(1)) == Range { at_least: 2, under: 5 }
  expect range_of(:bands([2, 5]), :band(2)) == Range { at_least: 5 }
}

test "a checklist's answer also says what isn't held" {
  question = Question { fact: "licenses", ask: :checklist(["car", "bus"]) }
  expect implications(question, :ticked(["bus"])) == [
    Statement { subject: Subject { fact: "licenses", option: "car" }, range: Range { under: 1 } },
    Statement {
      subject: Subject { fact: "licenses", option: "bus" },
      range: Range { at_least: 1 },
    },
  ]
}

test "an answer has to be one of its question's choices" {
  expect accepts(:under(5), :no) and not accepts(:under(5), :band(0))
  expect accepts(:bands([2]), :band(1))
    and not accepts(:bands([2]), each(:band(-1), :band(2), :yes))
  expect accepts(:checklist(["car"]), :ticked([]))
    and not accepts(:checklist(["car"]), :ticked(["bus"]))
}

test "statements contradict each other when they leave no value for the same subject" {
  years = Subject { fact: "years" }
  under_five = Statement { subject: years, range: Range { under: 5 } }
  five = Statement { subject: years, range: Range { at_least: 5 } }
  expect five.contradicts(under_five) and under_five.contradicts(five)
  expect not under_five.contradicts(Statement { subject: years, range: Range { at_least: 4 } })
  expect not under_five.contradicts(Statement { ..five, subject: Subject { fact: "age" } })
}
