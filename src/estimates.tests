import ./facts { Fact }
import ./samples { bill, day, estimated_bill, timeline_of }
import ./values { Year }

fn january_2025(evidence: List<Fact>) -> (Basis, Kwh, List<RecordId>)? {
  estimate = try for_month(timeline_of(evidence), YearMonth { year: 2025, month: 1 }, _ => true)
  (estimate.basis, estimate.daily_kwh, estimate.records)
}

test "a winter gap is filled from an old winter, and not from the latest summer" {
  evidence = [bill("2021-01-01", "2021-01-31", 3100), bill("2024-07-01", "2024-07-31", 31)]
  expect january_2025(evidence) == (:same_month, 100, [3])
}

test "the nearest year is used, and the earlier of two" {
  evidence = [
    bill("2026-01-01", "2026-01-31", 31),
    bill("2024-01-01", "2024-01-31", 62),
    bill("2023-01-01", "2023-01-31", 93),
  ]
  expect january_2025(evidence) == (:same_month, 2, [4])
}

test "a month needs two weeks of evidence, or the months beside it are used too" {
  december = bill("2024-12-01", "2024-12-31", 310)
  expect january_2025([december, bill("2025-01-01", "2025-01-14", 14)]) == (:same_month, 1, [4])
  expect january_2025([december, bill("2025-01-01", "2025-01-13", 42)]) == (:same_season, 8, [3, 4])
}

test "a supplier's estimate is sampled only if nothing was ever measured" {
  guess = estimated_bill("2024-01-01", "2024-01-31", 3100)
  expect january_2025([guess]) == (:estimated_bills, 100, [3])
  expect january_2025([guess, bill("2024-07-01", "2024-07-31", 31)]) == (:any_season, 1, [4])
  expect january_2025([]) is none
}

test "one day of evidence gives an estimate for any month" (
  offset: u16,
  year: Year,
  month: time.Month,
) {
  date = "{Date.from_day_number(day("1990-01-01").day_number() + offset % 13_000)}"
  expect for_month(
    timeline_of([bill(date, date, 7)]),
    YearMonth { year, month },
    _ => true,
  )?.daily_kwh == 7
}

fn before_sale(evidence: List<Fact>, sale: Str) -> (Basis, Kwh)? {
  january = YearMonth { year: 2025, month: 1 }
  estimate = try for_month(timeline_of(evidence), january, _ => true, day(sale))
  (estimate.basis, estimate.daily_kwh)
}

test "each step is tried without the days from a sale on, and then with them" {
  next_january = [bill("2026-01-01", "2026-01-14", 14), bill("2026-01-15", "2026-01-31", 0)]
  old_january = bill("2021-01-01", "2021-01-31", 62)
  expect before_sale(next_january + [old_january], "2026-01-15") == (:same_month, 1)
  expect before_sale(next_january + [old_january], "2026-01-14") == (:same_month, 2)

  december = bill("2024-12-01", "2024-12-31", 310)
  expect before_sale(next_january + [december], "2026-01-01") == (:same_month, 0.452)

  guesses = [
    estimated_bill("2021-01-01", "2021-01-31", 62),
    estimated_bill("2026-01-01", "2026-01-31", 0),
  ]
  expect before_sale(copy guesses, "2026-01-01") == (:estimated_bills, 2)
}
