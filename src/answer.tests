fn range_of(ask: Ask, answer: Answer) -> Range {
  [:within(range)] = implications(ask, answer) else panic("one range")
  range
}

test "a threshold's answer puts the number on one side of it" {
  expect range_of(:at_least(5), :yes) == Range { at_least: 5 }
  expect range_of(:at_least(5), :no) == Range { under: 5 }
  expect range_of(:under(5), :yes) == Range { under: 5 }
  expect range_of(:under(5), :no) == Range { at_least: 5 }
}

test "a band includes its start and not its end" {
  expect range_of(:bands([2, 5]), :band(0)) == Range { under: 2 }
  expect range_of(:bands([2, 5]), :band(1)) == Range { at_least: 2, under: 5 }
  expect range_of(:bands([2, 5]), :band(2)) == Range { at_least: 5 }
}

test "a checklist's answer also says what isn't held" {
  expect implications(:checklist(["car", "bus"]), :ticked(["bus"]))
    == [:lacks("car"), :holds("bus")]
}

test "an answer has to be one of its question's choices" {
  expect accepts(:under(5), :no) and not accepts(:under(5), :band(0))
  expect accepts(:bands([2]), :band(1))
    and not accepts(:bands([2]), each(:band(-1), :band(2), :yes))
  expect accepts(:checklist(["car"]), :ticked([]))
    and not accepts(:checklist(["car"]), :ticked(["bus"]))
}

fn years(range: Range) -> Statement { Statement { fact: "years", says: :within(range) } }

test "statements contradict each other when they leave no value for the same fact" {
  (under_five, five) = (years(Range { under: 5 }), years(Range { at_least: 5 }))
  expect five.directly_contradicts(under_five) and under_five.directly_contradicts(five)
  expect not under_five.directly_contradicts(years(Range { at_least: 4 }))
  expect not under_five.directly_contradicts(Statement { ..five, fact: "age" })
}

test "a statement that was stored as a range means what it did" {
  (option, range, says): (Text?, RangeV1, Finding) = each(
    (none, RangeV1 { at_least: 1 }, :within(Range { at_least: 1 })),
    (none, RangeV1 { under: 1 }, :within(Range { under: 1 })),
    ("car", RangeV1 { at_least: 1 }, :holds("car")),
    ("car", RangeV1 { under: 1 }, :lacks("car")),
  )

  stored = StatementV1 { subject: SubjectV1 { fact: "a", option }, range }
  expect Statement.upgrade(stored) == Statement { fact: "a", says }
}
