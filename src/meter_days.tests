import ./samples { bill, days_of, estimated_bill, factor, reading, share }
import ./totals { Totals }

test "a factor or a share applies from its own day until the next" {
  days = days_of(2025, [
    bill("2025-01-01", "2025-01-04", 400),
    factor("2025-01-04", 0.1),
    factor("2020-01-01", 0.2),
    share("leeds", "2025-01-02", 100),
    share("leeds", "2025-01-03", 50),
  ])

  expect days[..4].map(line => line.kg) == [0, 20, 10, 5]
  expect days[..4].map(line => line.factor_record) == [5, 5, 5, 4]
  expect days[..4].map(line => line.share_record) == [none, 6, 7, 7]
}

test "each day says where it came from, and both kinds of estimate are totalled" {
  days = days_of(2025, [
    share("leeds", "2020-01-01", 50),
    factor("2020-01-01", 2),
    estimated_bill("2025-01-01", "2025-01-03", 120),
    reading("2025-01-01", 0),
    reading("2025-01-02", 10),
    bill("2025-01-02", "2025-01-02", 30),
  ])

  expect days[..4].map(line => line.source)
    == [:readings, :bill, :estimated_bill, :seasonal_estimate]
  expect Totals.of(days[..4])
    == Totals { kwh: 50, estimated_kwh: 30, kg: 100, estimated_kg: 60, estimated_percent: 60 }
}
