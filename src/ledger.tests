import ./samples { factor, meter, site, state_with, withdrawal }

test "a revision shows what stood then, whatever came later" {
  state = state_with([
    site("leeds"),
    meter("m", "leeds"),
    meter("m", "leeds"),
    withdrawal(3),
    withdrawal(2),
  ])
  expected: List<Int?> = [none, none, 2, 3, 2, none]
  for revision, record in expected {
    ledger = Ledger.at(state, revision) else panic("it has been reached")
    expect ledger.meter("m")?.record == record
    expect ledger.meters().size == if record is none { 0 } else { 1 }
  }

  expect Ledger.at(state, 6) is none and Ledger.at(state, -1) is none
}

test "dated facts come in order, and a later record corrects one for the same day" {
  state =
    state_with([factor("2025-01-01", 2), factor("2024-01-01", 0.3), factor("2025-01-01", 0.2)])
  expect Ledger.current(state).factors("grid").map(found => found.record) == [2, 3]
  expect Ledger.current(state).without(3).factors("grid").map(found => found.record) == [2, 1]
}
