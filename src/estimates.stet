// Estimates the days that have no evidence, from the same meter's use in a comparable season.
import json { Json }
import time { Date, YearMonth }
import ./timeline { Timeline }
import ./values { Kwh, RecordId }

// What a month may be compared with, best first. `reach` is how many months on each side of it are
// sampled. A few days, such as one weekend, can't stand for a month or a season.
pub table Basis   | reach: Int | min_days: Int | uses_estimates: Bool {
  same_month      | 0          | 14            | false
  same_season     | 1          | 14            | false
  any_season      | 6          | 1             | false
  estimated_bills | 6          | 1             | true
}

// `daily_kwh` is the average of the comparable days from `first_day` to `last_day` that have
// evidence, and `horizon` is the latest of theirs (see timeline.stet).
pub data Estimate {
  basis: Basis,
  first_day: Date,
  last_day: Date,
  sampled_days: Int,
  sampled_kwh: Kwh,
  daily_kwh: Kwh,
  records: List<RecordId>,
  horizon: Int = 0,
}

pub Estimate is Json { skip horizon }

// Uses the best basis that any year offers, from the nearest such year, or the earlier of two.
// Each basis is first tried without the days from `next_sale` on, be it whole or partial. Returns
// none only if no comparable day has evidence.
pub fn for_month(
  timeline: Timeline,
  month: YearMonth,
  is_comparable: fn(Date) -> Bool,
  next_sale: Date? = none,
) -> Estimate? {
  first_year = Date.from_day_number(timeline.start).year - 1
  last_year = Date.from_day_number(timeline.end()).year + 1
  var years = List.filled_by(last_year - first_year + 1, at => first_year + at)
  years.sort_by(year => ((year - month.year).abs(), year))

  months = years.map(year => YearMonth { ..month, year })
  for basis in Basis.all {
    before_sale = if next_sale is some(sale) {
      first_sample(timeline, months, basis, date => date < sale and is_comparable(date))
    } else {
      none
    }

    return before_sale else first_sample(timeline, months, basis, is_comparable) else continue
  }

  none
}

fn first_sample(
  timeline: Timeline,
  months: [YearMonth],
  basis: Basis,
  is_comparable: fn(Date) -> Bool,
) -> Estimate? {
  for month in months {
    if sample(timeline, month, basis, is_comparable) is some(estimate) { return estimate }
  }

  none
}

fn sample(
  timeline: Timeline,
  middle: YearMonth,
  basis: Basis,
  is_comparable: fn(Date) -> Bool,
) -> Estimate? {
  first_day = months_from(middle, -basis.reach).first_day()
  last_day = months_from(middle, basis.reach).last_day()
  var sampled_days = 0, sampled_kwh = Kwh(0), records = Set<RecordId>(), horizon = 0
  for day in first_day.day_number()..=last_day.day_number() {
    usage = timeline.usage_on(day) else continue
    if not (usage.evidence.is_measured() or basis.uses_estimates) { continue }
    if not is_comparable(Date.from_day_number(day)) { continue }
    sampled_days += 1
    sampled_kwh += usage.kwh
    records.extend(usage.evidence.records)
    horizon = max(horizon, usage.horizon)
  }

  if sampled_days < basis.min_days { return none }
  daily_kwh = sampled_kwh.div(sampled_days, :half_even)
  Estimate {
    basis,
    first_day,
    last_day,
    sampled_days,
    sampled_kwh,
    daily_kwh,
    records: records.keys(),
    horizon,
  }
}

fn months_from(month: YearMonth, count: Int) -> YearMonth {
  month.plus_months(count) else panic("evidence is far from the ends of the calendar")
}
