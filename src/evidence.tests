import ./application { Confirmed, confirm }
import ./covering { CoversByFact }
import ./question { Question }

const questions: List<Question> = [
  Question { fact: "years", ask: :at_least(5) },
  Question { fact: "notice", ask: :under(4) },
]

// The questions whose answers still count, `age` after they were given.
fn counted_after(age: Duration, freshness: [(Text, FreshDays)]) -> List<Int> {
  answers = [Confirmed { question: 0, answer: :yes }, Confirmed { question: 1, answer: :no }]
  given_at = Moment.from_seconds(1_800_000_000)
  covers_by_fact: CoversByFact = Map.of_pairs([("years", Map()), ("notice", Map())])
  sent = confirm(questions, covers_by_fact, answers, "ann", given_at)
  unexpired([("form", sent)], Map.of_pairs(freshness), given_at + age).map(found => found.question)
}

test "each answer expires just as its own fact's days run out" {
  freshness: List<(Text, FreshDays)> = [("years", 2), ("notice", 1)]
  expect counted_after(24h - 1us, freshness) == [0, 1]
  expect counted_after(24h, freshness) == [0]
  expect counted_after(48h, freshness) == []
}

test "an answer still counts if the clock has been set back" {
  expect counted_after(-1h, [("years", 1)]) == [0]
}
