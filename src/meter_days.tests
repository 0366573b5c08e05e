import ./facts
import ./samples { bill, day, days_of, estimated_bill, factor, reading, share }

test "a year has each of its days once" {
  year = each(1990..2100)
  expect days_of(year, []).map(line => line.date)
    == day("{year}-01-01").through(day("{year}-12-31"))
}

test "a factor or a share applies from its own day until the next" {
  days = days_of(2025, [
    bill("2025-01-01", "2025-01-04", 400),
    factor("2025-01-04", 0.1),
    factor("2020-01-01", 0.2),
    share("leeds", "2025-01-02", 100),
    share("leeds", "2025-01-03", 50),
  ])

  expect days[..4].map(line => line.kg) == [0, 20, 10, 5]
  expect days[..4].map(line => line.factor_record) == [5, 5, 5, 4]
  expect days[..4].map(line => line.share_record) == [none, 6, 7, 7]
}

test "each day says where it came from, and both kinds of estimate are totalled" {
  days = days_of(2025, [
    share("leeds", "2020-01-01", 50),
    factor("2020-01-01", 2),
    estimated_bill("2025-01-01", "2025-01-03", 120),
    reading("2025-01-01", 0),
    reading("2025-01-02", 10),
    bill("2025-01-02", "2025-01-02", 30),
  ])

  expect days[..4].map(line => line.source)
    == [:readings, :bill, :estimated_bill, :seasonal_estimate]
  expect Totals.of(days[..4])
    == Totals { kwh: 50, estimated_kwh: 30, kg: 100, estimated_kg: 60, estimated_percent: 60 }
}

test "outside its service a meter has no gaps, but its bills still count" {
  (first_day, last_day) = (day("2025-01-03"), day("2025-01-04"))
  days = days_of(2025, [
    :meter(Meter { meter: "m", site: "leeds", supply: "grid", first_day, last_day }),
    bill("2025-01-01", "2025-01-01", 7),
  ])

  expect days[..5].map(line => line.kwh) == [7, 0, 7, 7, 0]
  expect days[4].source is :out_of_service
}

test "a closed meter's bills don't fill the gaps in its service" {
  days = days_of(2025, [
    :meter(Meter { meter: "m", site: "leeds", supply: "grid", last_day: day("2025-01-04") }),
    bill("2024-01-01", "2024-01-31", 310),
    bill("2025-01-05", "2025-01-31", 0),
  ])

  expect days[0].kwh == 10
}
