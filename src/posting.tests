import ./samples {
  add, bill, certificate, day, leeds_with, meter, reading, share, site, tariff, withdrawal,
}

// The code with which `fact` is refused after a site (record 1), its meter (2) and `earlier`.
fn outcome(earlier: [Fact], fact: Fact) -> Text {
  var state = leeds_with([])
  for posted in earlier { _ = add(edit state, posted) }
  _ = add(edit state, fact) catch e { return e.client_code() }
  "accepted"
}

test "a meter is at one known site" {
  expect outcome([], meter("n", "york")) == "unknown_site"
  expect outcome([site("york")], meter("m", "york")) == "name_taken"
  expect outcome([site("york"), withdrawal(2)], meter("m", "york")) == "accepted"
}

test "a meter's service can't end before it starts" {
  (first_day, last_day) = (day("2025-01-02"), day("2025-01-01"))
  expect outcome([], :meter(Meter {
    meter: "n",
    site: "leeds",
    supply: "grid",
    first_day,
    last_day,
  })) == "ends_before_start"
}

test "a record is withdrawn once, and only if nothing depends on it" {
  expect outcome([], withdrawal(3)) == "unknown_record"
  expect outcome([], withdrawal(1)) == "in_use"
  expect outcome([site("leeds")], withdrawal(1)) == "accepted"
  expect outcome([withdrawal(2)], withdrawal(1)) == "accepted"
  expect outcome([withdrawal(2)], withdrawal(2)) == "already_withdrawn"
  expect outcome([withdrawal(2)], withdrawal(3)) == "is_a_withdrawal"
}

test "a bill is for a known meter, and for days that have begun" {
  expect outcome([], bill("2027-03-01", "2027-03-01", 0)) == "accepted"
  expect outcome([], bill("2027-03-01", "2027-03-02", 5)) == "in_the_future"
  expect outcome([], bill("2025-01-02", "2025-01-01", 5)) == "ends_before_start"
  expect outcome([], bill("2015-01-01", "2025-01-31", 5)) == "too_long"
  expect outcome([], bill("2025-01-01", "2025-01-31", 5, on: "n")) == "unknown_meter"
  expect outcome([], reading("2027-03-02", 5)) == "in_the_future"
}

test "a meter never runs backward, unless it's restarted" {
  two = [reading("2025-01-01", 100), reading("2025-03-01", 300)]
  expect outcome(two, reading("2025-02-01", each(100, 300))) == "accepted"
  expect outcome(two, reading("2025-02-01", each(99.999, 300.001))) == "runs_backward"
  expect outcome(two, reading("2025-03-01", 200)) == "accepted"

  replaced = [reading("2025-01-01", 100), reading("2025-02-01", 200, 0), reading("2025-03-01", 50)]
  expect outcome(replaced, withdrawal(4)) == "runs_backward"
  expect outcome(replaced, withdrawal(5)) == "accepted"
}

test "a meter that has evidence can't be withdrawn" {
  evidence = each(reading("2025-01-01", 1), bill("2025-01-01", "2025-01-31", 5))
  expect outcome([evidence], withdrawal(2)) == "in_use"
}

test "a tariff is for a known meter and for days in order, which may be far in the future" {
  expect outcome([], tariff("1990-01-01", "2099-12-31", 0)) == "accepted"
  expect outcome([], tariff("2030-01-01", "2030-01-01", 0)) == "accepted"
  expect outcome([], tariff("2025-01-02", "2025-01-01", 0)) == "ends_before_start"
  expect outcome([], tariff("2025-01-01", "2025-01-31", 0, on: "n")) == "unknown_meter"
  expect outcome([], certificate("c1", 2099, 5)) == "accepted"
}

test "a meter that has a tariff can't be withdrawn" {
  green = tariff("2025-01-01", "2025-12-31", 0)
  expect outcome([green], withdrawal(2)) == "in_use"
  expect outcome([green, withdrawal(3)], withdrawal(2)) == "accepted"
}

test "a share needs its site" {
  expect outcome([], share("york", "2025-01-01", 50)) == "unknown_site"
  expect outcome([site("york"), share("york", "2025-01-01", 50)], withdrawal(3)) == "in_use"
}

test "a meter takes 20,000 bills, withdrawn or not, and that stops nothing else" {
  january = bill("2025-01-01", "2025-01-31", 5)
  var state = leeds_with([meter("n", "leeds")])
  for _ in 0..20_000 { _ = add(edit state, january) }
  _ = add(edit state, withdrawal(4))
  _ = add(edit state, reading("2025-01-01", 5))
  _ = add(edit state, bill("2025-01-01", "2025-01-31", 5, on: "n"))

  _ = add(edit state, january) catch e {
    expect e.client_code() == "too_many_records"
    return
  }

  panic("one bill too many wasn't refused")
}
