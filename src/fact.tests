fn fact_of(take kind: Kind) -> Fact { Fact { label: "Licenses", kind, fresh_days: 30 } }

test "a fact's options can be added to and reordered, but not removed" {
  fact = fact_of(:options(["car", "truck"]))
  expect fact.may_become(fact_of(:options(["truck", "bus", "car"])))
  expect not fact.may_become(fact_of(:options(["car", "bus"])))
}

test "a fact keeps its kind" {
  expect fact_of(:number).may_become(Fact { label: "Years", kind: :number, fresh_days: 1 })
  expect not fact_of(:number).may_become(fact_of(:options(["car"])))
  expect not fact_of(:options(["car"])).may_become(fact_of(:number))
}
