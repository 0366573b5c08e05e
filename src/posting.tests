import ./samples { add, day, meter, site, state_with, withdrawal }

// The code with which `fact` is refused after a site (record 1), its meter (2) and `earlier`.
fn outcome(earlier: [Fact], fact: Fact) -> Text {
  var state = state_with([site("leeds"), meter("m", "leeds")])
  for posted in earlier { _ = add(edit state, posted) }
  _ = add(edit state, fact) catch e { return e.client_code() }
  "accepted"
}

test "a meter is at one known site" {
  expect outcome([], meter("n", "york")) == "unknown_site"
  expect outcome([site("york")], meter("m", "york")) == "name_taken"
  expect outcome([site("york"), withdrawal(2)], meter("m", "york")) == "accepted"
}

test "a meter's service can't end before it starts" {
  (first_day, last_day) = (day("2025-01-02"), day("2025-01-01"))
  expect outcome([], :meter(Meter {
    meter: "n",
    site: "leeds",
    supply: "grid",
    first_day,
    last_day,
  })) == "ends_before_start"
}

test "a record is withdrawn once, and only if nothing depends on it" {
  expect outcome([], withdrawal(3)) == "unknown_record"
  expect outcome([], withdrawal(1)) == "in_use"
  expect outcome([site("leeds")], withdrawal(1)) == "accepted"
  expect outcome([withdrawal(2)], withdrawal(1)) == "accepted"
  expect outcome([withdrawal(2)], withdrawal(2)) == "already_withdrawn"
  expect outcome([withdrawal(2)], withdrawal(3)) == "is_a_withdrawal"
}
