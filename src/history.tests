import ./samples { bill, day, days_of }

test "a year has each of its days once" {
  year = each(1990..2100)
  expect days_of(year, []).map(line => line.date)
    == day("{year}-01-01").through(day("{year}-12-31"))
}

test "outside its service a meter has no gaps, but its bills still count" {
  (first_day, last_day) = (day("2025-01-03"), day("2025-01-04"))
  days = days_of(2025, [
    :meter(Meter { meter: "m", site: "leeds", supply: "grid", first_day, last_day }),
    bill("2025-01-01", "2025-01-01", 7),
  ])

  expect days[..5].map(line => line.kwh) == [7, 0, 7, 7, 0]
  expect days[4].source is :out_of_service
}

test "a closed meter's bills don't fill the gaps in its service" {
  days = days_of(2025, [
    :meter(Meter { meter: "m", site: "leeds", supply: "grid", last_day: day("2025-01-04") }),
    bill("2024-01-01", "2024-01-31", 310),
    bill("2025-01-05", "2025-01-31", 0),
  ])

  expect days[0].kwh == 10
}
