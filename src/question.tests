const experience = Fact { label: "Years of experience", kind: :number, fresh_days: 30 }
const licenses = Fact { label: "Licenses", kind: :options(["car", "bus"]), fresh_days: 30 }

test "thresholds and bands suit only a number" {
  ask: Ask = each(:at_least(3), :under(3), :bands([2, 5]))
  expect ask.suits(experience) and not ask.suits(licenses)
}

test "a checklist has only its fact's options" {
  expect Ask.checklist(["bus"]).suits(licenses)
  expect not Ask.checklist(["bus", "tram"]).suits(licenses)
  expect not Ask.checklist(["bus"]).suits(experience)
}

test "an any_of has only its fact's options, and takes a yes or a no" {
  ask: Ask = :any_of(["bus", "car"])
  expect ask.suits(licenses) and not ask.suits(experience)
  expect not Ask.any_of(["bus", "tram"]).suits(licenses)
  expect ask.wording(licenses) == "Licenses: do you have any of bus, car?"
  expect ask.choices() == ["yes", "no"]
}

test "a question is worded from its fact" {
  expect Ask.at_least(3).wording(experience) == "Years of experience: at least 3?"
  expect Ask.under(3).wording(experience) == "Years of experience: under 3?"
  expect Ask.bands([2, 5]).choices() == ["under 2", "2 to under 5", "at least 5"]
  expect Ask.checklist(["bus", "car"]).choices() == ["bus", "car"]
}

test "a question that has a choice that nobody could pick, or the same one twice, can't be read" {
  expect json.try_decode<Question>(`{"fact":"a","ask":{"bands":[2,5]}}`) is not none
  ask = each(
    `{"at_least":0}`,
    `{"bands":[]}`,
    `{"bands":[5,2]}`,
    `{"bands":[2,2]}`,
    `{"checklist":[]}`,
    `{"checklist":["car","car"]}`,
    `{"any_of":[]}`,
    `{"any_of":["car","car"]}`,
  )

  expect json.try_decode<Question>(`{"fact":"a","ask":` + ask + "}") is none
}
