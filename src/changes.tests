import time { Date }
import ./facts { Fact }
import ./ledger { Ledger }
import ./samples {
  bill, comparison_of, day, days_in, estimated_bill, factor, leeds_with, meter, owned_since_2020,
  QuartersKept, reading, share, site,
}
import ./values { Kwh, OwnedPercent, Percent, PostedKwh }

// The change in a company that has no omissions.
fn change_of(from: Year, to: Year, posted: List<Fact>) -> Change {
  compared = comparison_of(from, to, posted)
  expect compared.omissions.is_empty()
  compared.change.total
}

// 10 kWh a day until June, and then 20. That's 1,810 and 3,680 in a short year.
fn seasonal_bills(year: Year) -> List<Fact> {
  [bill("{year}-01-01", "{year}-06-30", 1810), bill("{year}-07-01", "{year}-12-31", 3680)]
}

test "a sale takes the same months out of the baseline" {
  sale: List<Fact> = [
    share("leeds", "2025-07-01", 0),
    bill("2025-01-01", "2025-06-30", 1810),
    bill("2025-07-01", "2025-12-31", 0),
  ]

  expect change_of(2023, 2025, owned_since_2020() + seasonal_bills(2023) + sale) == Change {
    from_kg: 5490,
    recalculated_kg: 1810,
    to_kg: 1810,
    causes: Causes { sold_kg: -3680 },
  }
}

test "a purchase is added to the baseline, estimated from the seasons since" {
  purchase: List<Fact> = [share("leeds", "2025-01-01", 50), factor("2020-01-01", 1)]
  expect change_of(2023, 2025, purchase + seasonal_bills(2025))
    == Change { from_kg: 0, recalculated_kg: 2745, to_kg: 2745, causes: Causes { bought_kg: 2745 } }
}

test "a new building on a new supply is growth in energy use" {
  built: List<Fact> = [
    :meter(Meter { meter: "m", site: "leeds", supply: "grid", first_day: day("2025-01-01") }),
    share("leeds", "2025-01-01", 100),
    factor("2025-01-01", 1),
  ]

  expect change_of(2023, 2025, built + seasonal_bills(2025)).causes
    == Causes { energy_use_kg: 5490 }
}

test "a saving and a cleaner grid are told apart" {
  later: List<Fact> = [bill("2025-01-01", "2025-12-31", 3650), factor("2025-01-01", 0.8)]
  expect change_of(2023, 2025, owned_since_2020() + seasonal_bills(2023) + later).causes
    == Causes { energy_use_kg: -1840, factors_kg: -730 }
}

test "a leap day is one more day of use, and the dates after it still line up" {
  posted = owned_since_2020() + seasonal_bills(2023)
  expect change_of(2023, 2024, posted).causes == Causes { energy_use_kg: 10 }

  sold = posted + [share("leeds", "2025-07-01", 0)]
  measured = [bill("2024-01-01", "2024-06-30", 1820), bill("2025-01-01", "2025-06-30", 1810)]
  expect change_of(2024, 2025, sold + measured).causes
    == Causes { energy_use_kg: -10, sold_kg: -3680 }
  expect change_of(2024, 2025, sold).causes == Causes { sold_kg: -3690 }
}

type DayOfYear = Int where 0 <= it < 365

test "no dealing in a building whose use is unchanged shows as a gain" (
  deals: List<(DayOfYear, OwnedPercent)>,
) {
  dates = day("2025-01-01").through(day("2025-12-31"))
  shares = deals.map(((at, percent)) => share("leeds", "{dates[at]}", percent))
  causes = change_of(2023, 2025, owned_since_2020() + seasonal_bills(2023) + shares).causes
  expect causes.energy_use_kg == 0 and causes.factors_kg == 0
}

test "an empty building's bills after its sale don't fill a gap before it" {
  sale: List<Fact> = [share("leeds", "2025-07-10", 0), bill("2025-07-10", "2026-06-30", 0)]
  expect change_of(2023, 2025, owned_since_2020() + seasonal_bills(2023) + sale).causes
    == Causes { sold_kg: -3500 }
}

test "a bill that runs on after the building is sold and emptied shows no gain" {
  sale: List<Fact> = [share("leeds", "2025-07-10", 0), bill("2025-07-01", "2025-07-31", 180)]
  expect change_of(
    2023,
    2025,
    owned_since_2020() + seasonal_bills(2023) + sale,
  ).causes.energy_use_kg == 0
}

test "a sale before the busy season shows no gain against a baseline of one yearly bill" {
  posted: List<Fact> = [
    bill("2023-01-01", "2023-12-31", 5490),
    bill("2025-01-01", "2025-06-30", 1810),
    share("leeds", "2025-07-01", 0),
  ]

  expect change_of(2023, 2025, owned_since_2020() + posted).causes == Causes { sold_kg: -3680 }
}

test "a measured saving before a sale is still a saving" {
  sale: List<Fact> = [bill("2025-01-01", "2025-06-30", 905), share("leeds", "2025-07-01", 0)]
  expect change_of(2023, 2025, owned_since_2020() + seasonal_bills(2023) + sale).causes
    == Causes { sold_kg: -3680, energy_use_kg: -905 }
}

// Bills for January to March, April to September and October to December, or the first of those.
fn by_season(year: Year, amounts: List<PostedKwh>) -> List<Fact> {
  seasons = [("01-01", "03-31"), ("04-01", "09-30"), ("10-01", "12-31")]
  List.filled_by(amounts.size, at => {
    (first, last) = seasons[at]
    bill("{year}-{first}", "{year}-{last}", amounts[at])
  })
}

fn yearly(year: Year, kwh: PostedKwh) -> List<Fact> { [bill("{year}-01-01", "{year}-12-31", kwh)] }

// The change from 2023 to 2025, if the company's share falls from 100 to `percent`.
fn after_sale(date: Str, percent: OwnedPercent, evidence: List<Fact>) -> Change {
  change_of(2023, 2025, owned_since_2020() + evidence + [share("leeds", date, percent)])
}

fn from_7300(recalculated_kg: Kg, to_kg: Kg, causes: Causes) -> Change {
  Change { from_kg: 7300, recalculated_kg, to_kg, causes }
}

test "selling half of a building whose use is unchanged saves nothing" {
  evidence = yearly(2023, 7300) + by_season(2025, [2250, 1830, 3220])
  expect after_sale("2025-10-01", 50, evidence) == from_7300(5690, 5690, Causes { sold_kg: -1610 })
}

test "a sale on 31 December doesn't turn a saving into a rise" {
  evidence = yearly(2023, 7300) + by_season(2025, [2025, 1647, 2898])
  expect after_sale("2025-12-31", 0, evidence)
    == from_7300(6538.5, 6538.5, Causes { sold_kg: -761.5 })
}

test "selling a building whose last bills never came saves nothing" {
  evidence = by_season(2023, [2250, 1830, 3220]) + yearly(2024, 7320)
  expect after_sale("2025-04-01", 0, evidence) == from_7300(1800, 1800, Causes { sold_kg: -5500 })
}

test "a bill that runs on past a sale on 1 January saves nothing in the year before" {
  evidence = by_season(2023, [2250, 1830, 3220])
    + by_season(2025, [2250, 1830])
    + [bill("2025-10-01", "2026-03-31", 3276)]
  expect after_sale("2026-01-01", 0, evidence) == from_7300(5736, 5736, Causes { sold_kg: -1564 })
}

// In the next three, the building uses 20 kWh a day for as long as the company owns it.
test "a gap that's filled from a bill across a later sale saves nothing" {
  evidence = yearly(2023, 7300)
    + [bill("2025-02-01", "2025-12-31", 6680), bill("2026-01-01", "2026-03-31", 900)]
  expect after_sale("2026-02-15", 0, evidence) == from_7300(6990, 6990, Causes { sold_kg: -310 })
}

test "a gap in the baseline that's filled from the buyer's use saves nothing" {
  evidence: List<Fact> = [
    bill("2023-02-01", "2023-12-31", 6680),
    estimated_bill("2025-01-01", "2025-12-31", 7300),
    bill("2026-01-01", "2026-03-31", 2700),
  ]

  expect after_sale("2026-02-15", 0, evidence).causes == Causes { sold_kg: -310 }
}

test "readings that share their total with a bill across a later sale save nothing" {
  evidence = yearly(2023, 7300)
    + [reading("2025-01-01", 0), reading("2026-02-15", 8200)]
    + [bill("2026-01-01", "2026-03-31", 2700)]
  expect after_sale("2026-02-15", 0, evidence) == from_7300(6850, 6850, Causes { sold_kg: -450 })
}

// The building stands almost empty once it's sold, and 2025's last quarter has no bill.
fn emptied_in_2026(until_september: PostedKwh) -> List<Fact> {
  [bill("2025-01-01", "2025-09-30", until_september)] + yearly(2026, 365)
}

test "a gap before a partial sale is filled from the time before it" {
  expect after_sale("2026-01-01", 10, yearly(2023, 7300) + emptied_in_2026(5460))
    == from_7300(7300, 7300, Causes {})
  expect after_sale("2026-01-01", 10, yearly(2023, 7300) + emptied_in_2026(4914))
    == from_7300(7300, 6754, Causes { energy_use_kg: -546 })
}

test "a gap is filled from its own season after a partial sale, and not from another before it" {
  evidence = [bill("2023-10-01", "2023-12-31", 3220)]
    + by_season(2024, [2275, 1830, 3220])
    + by_season(2025, [2250, 1830, 3220])
  expect after_sale("2024-01-01", 50, evidence) == from_7300(3650, 3650, Causes { sold_kg: -3650 })
}

test "a bill that runs on past a partial sale shows a saving only in the part that's kept" {
  evidence = by_season(2023, [2250, 1830, 3220])
    + by_season(2025, [2250, 1830])
    + [bill("2025-10-01", "2026-03-31", 3276)]
  tenth_kept = from_7300(5892.4, 5736, Causes { sold_kg: -1407.6, energy_use_kg: -156.4 })
  expect after_sale("2026-01-01", 10, evidence) == tenth_kept
  expect after_sale("2026-01-01", 10, evidence + [share("leeds", "2026-04-01", 0)]) == tenth_kept
  expect after_sale("2026-01-01", 10, evidence + [share("leeds", "2026-03-31", 0)])
    == from_7300(5736, 5736, Causes { sold_kg: -1564 })
}

test "a gap that's filled from after a partial sale shows a saving only in the part that's kept" {
  baseline = [
    bill("2023-01-01", "2023-09-30", 5460),
    estimated_bill("2023-10-01", "2023-12-31", 1840),
  ]
  expect after_sale("2026-01-01", 10, baseline + emptied_in_2026(5460))
    == from_7300(5726.8, 5552, Causes { sold_kg: -1573.2, energy_use_kg: -174.8 })
}

// The building's use has halved, and its last bill is dated up to the read on the day of the sale.
test "a bill that touches the buyer's first one doesn't run past the sale" {
  evidence = yearly(2023, 7300) + [bill("2025-01-01", "2026-01-01", 3650)]
  expect after_sale("2026-01-01", 0, evidence).causes.energy_use_kg == 0

  buyers = bill("2026-01-01", "2026-04-01", each(0, 45_000))
  expect after_sale("2026-01-01", 0, evidence + [buyers]).causes == Causes { energy_use_kg: -3650 }
}

test "the part that's kept still shows its saving" {
  posted = yearly(2023, 7300) + by_season(2025, [2025, 1647, 2898]) + [factor("2025-01-01", 0.5)]
  expect after_sale("2025-10-01", 50, posted)
    == from_7300(5486, 2560.5, Causes { sold_kg: -1814, energy_use_kg: -365, factors_kg: -2560.5 })
}

test "a measured sale shows the whole saving before it" {
  evidence = by_season(2023, [2250, 1830, 3220]) + by_season(2025, [2025, 1647])
  expect after_sale("2025-10-01", 0, evidence)
    == from_7300(4080, 3672, Causes { sold_kg: -3220, energy_use_kg: -408 })
}

test "a rise in use before a sale never takes sold_kg above 0" {
  expect after_sale("2025-12-31", 0, yearly(2023, 7300) + yearly(2025, 14_600))
    == from_7300(7300, 14_560, Causes { energy_use_kg: 7260 })
}

test "use that moves between a sold site's meters saves nothing" {
  evidence: List<Fact> = [
    meter("y", "leeds"),
    bill("2023-01-01", "2023-06-30", 3620),
    bill("2023-07-01", "2023-12-31", 3680),
    bill("2023-01-01", "2023-12-31", 7300, on: "y"),
    bill("2025-01-01", "2025-06-30", 1810),
    bill("2025-01-01", "2025-06-30", 5430, on: "y"),
  ]

  expect after_sale("2025-07-01", 0, evidence) == Change {
    from_kg: 14_600,
    recalculated_kg: 7240,
    to_kg: 7240,
    causes: Causes { sold_kg: -7360 },
  }
}

// The site uses 40 kWh a day until it's sold, and then stands empty.
test "use that moves to a meter whose bill runs across a later sale saves nothing" {
  evidence = yearly(2023, 7300) + yearly(2025, 3650) + [
    meter("y", "leeds"),
    bill("2023-01-01", "2023-12-31", 7300, on: "y"),
    bill("2025-01-01", "2026-12-31", 10_950, on: "y"),
  ]

  expect after_sale("2026-01-01", 0, evidence).causes == Causes { sold_kg: -5475 }
}

test "a site that's sold and bought back under one bill saves nothing" {
  posted = yearly(2023, 7300) + yearly(2025, 5840) + [share("leeds", "2025-06-13", 100)]
  expect after_sale("2025-04-01", 0, posted) == from_7300(4672, 4672, Causes { sold_kg: -2628 })
}

// The change from 2023 to 2025, if the site's first share is 100 from 1 April 2025.
fn after_purchase(evidence: List<Fact>) -> Change {
  change_of(2023, 2025, evidence + [factor("2020-01-01", 1), share("leeds", "2025-04-01", 100)])
}

test "a purchase in mid-year saves nothing against a baseline of one yearly bill" {
  expect after_purchase(yearly(2023, 7300) + [bill("2025-04-01", "2025-12-31", 5050)])
    == Change { recalculated_kg: 5050, to_kg: 5050, causes: Causes { bought_kg: 5050 } }
}

test "a measured purchase shows the whole saving after it" {
  expect after_purchase([
    bill("2023-01-01", "2023-03-31", 2250),
    bill("2023-04-01", "2023-12-31", 5050),
    bill("2025-04-01", "2025-12-31", 4545),
  ]).causes == Causes { bought_kg: 5050, energy_use_kg: -505 }
}

type PeriodEvidence = actual | estimated | read | lost
type MonthCount = Int where 1 <= it <= 12
type Periods = List<(MonthCount, PeriodEvidence)> where 1 <= it.size <= 8

// The dates from 2023 to 2026, cut into `periods` over and over.
fn billing_periods(periods: Periods) -> List<(List<Date>, PeriodEvidence)> {
  dates = day("2023-01-01").through(day("2026-12-31"))
  var found = List<(List<Date>, PeriodEvidence)>(), first = dates[0]
  while first.year <= 2026 {
    (months, billing) = periods[found.size % periods.size]
    next = first.plus_months(months) else panic("that's far from the end of the calendar")
    found.push((dates.filter(date => first <= date < next), billing))
    first = next
  }

  found
}

// Every bill and reading states what was really used. The first bill leaves no gap unfilled.
fn true_evidence(periods: Periods, on: Str, kwh_on: fn(Date) -> Int) -> List<Fact> {
  var evidence: List<Fact> = [bill("2021-01-01", "2021-12-31", 3650, on)], register = Kwh(0)
  for (dates, billing) in billing_periods(periods) {
    (first, last, kwh) = (dates[0], dates[dates.size - 1], Kwh(dates.sum(kwh_on)))
    next = Date.from_day_number(last.day_number() + 1)
    match billing {
      :actual => evidence.push(bill("{first}", "{last}", kwh, on))
      :estimated => evidence.push(estimated_bill("{first}", "{last}", kwh, on))
      :read => evidence.extend([
        reading("{first}", register, on: on),
        reading("{next}", register + kwh, on: on),
      ])
      :lost => {}
    }

    register += kwh
  }

  evidence
}

// The change in use from 2023 to 2025, on `percent` of the site and at a factor of 4. A sale
// decides what fills a gap, so this has the same days as the change that it's compared with.
fn use_on_only(percent: OwnedPercent, posted: List<Fact>) -> Kg {
  state = leeds_with(posted)
  ledger = Ledger.current(state)
  wh = ledger.meters().sum(found => {
    days_in(ledger, found.fact.meter, 2025).sum(line => line.kwh.units)
      - days_in(ledger, found.fact.meter, 2023).sum(line => line.kwh.units)
  })

  Kg.units(wh * 4 * percent.units / 10_000)
}

type MonthsToSale = Int where 0 <= it <= 14
type DayOfMonth = Int where 1 <= it <= 31

// The building uses the same on each date of every year, and stands empty once it's wholly sold. So
// any gain comes from how it was billed, and the part that's sold mustn't add to it.
test "however a building is billed, selling it gains no more than owning only what's kept" (
  daily_kwh: [u8; 12],
  periods: Periods,
  months: MonthsToSale,
  day_of_month: DayOfMonth,
  quarters: QuartersKept,
) {
  month = day("2025-01-01").plus_months(months) else panic("that's a date")
  sale = month.with_day(day_of_month)
  kept: OwnedPercent = Percent(25 * quarters)

  // A sale in the next year matters to this one only if some evidence runs on into it.
  runs_on = billing_periods(periods)
    .any(((dates, billing)) => billing is not :lost and dates[0].year <= 2025 and dates.has(sale))
  if sale.year > 2025 and not runs_on { return }

  // At this factor, no quarter of a watt-hour is rounded.
  posted = [factor("2020-01-01", 4)] + true_evidence(periods, "m", date => {
    if kept == 0 and date >= sale { 0 } else { Int(daily_kwh[date.month - 1]) }
  })

  deals: List<Fact> = [share("leeds", "2020-01-01", 100), share("leeds", "{sale}", kept)]
  sold = change_of(2023, 2025, posted + deals)
  only_kept = use_on_only(kept, posted + deals)
  expect sold.causes.energy_use_kg >= only_kept

  // Nor does it show a rise, except to keep the sale from raising the baseline.
  expect sold.causes.energy_use_kg == only_kept or sold.causes.sold_kg == 0
  expect sold.recalculated_kg <= sold.from_kg
  expect sold.from_kg + sold.causes.sold_kg + sold.causes.energy_use_kg == sold.to_kg
}

type MonthsFrom2024 = Int where 0 <= it < 36

// This one knows nothing of how a gap is filled. Every month was measured in 2021, and no evidence
// runs across the sale, since a bill starts then and the meter is read.
test "what's used after any sale changes no day before it, if an earlier year has every month" (
  periods: Periods,
  months: MonthsFrom2024,
  quarters: QuartersKept,
) {
  earliest = day("2024-01-01").plus_months(months) else panic("that's a date")
  sale = billing_periods(periods).map(((dates, _)) => dates[0]).last_where(it => it <= earliest)
    else panic("the first period starts in 2023")
  deals = [share("leeds", "2020-01-01", 100), share("leeds", "{sale}", Percent(25 * quarters))]
  at_sale = reading("{sale}", Kwh(20 * time.days_between(day("2023-01-01"), sale)))
  before_sale = [0, 500].map(later_kwh => {
    evidence =
      true_evidence(periods, "m", date => if date < sale { 20 } else { later_kwh }) + [at_sale]
    state = leeds_with(deals + evidence)
    [2023, 2024, 2025, 2026]
      .flat_map(year => days_in(Ledger.current(state), "m", year))
      .filter(line => line.date < sale)
      .map(line => line.kwh)
  })

  expect before_sale[0] == before_sale[1]
}

test "an unmeasured sale of one site leaves another's saving alone" {
  posted = yearly(2023, 7300) + yearly(2025, 3650) + [
    site("york"),
    meter("y", "york"),
    share("york", "2020-01-01", 100),
    bill("2023-01-01", "2023-12-31", 7300, on: "y"),
    bill("2025-01-01", "2025-12-31", 7200, on: "y"),
  ]

  expect after_sale("2025-07-01", 0, posted).causes.energy_use_kg == -100
}

type Quarters = Int where 0 <= it <= 4
type Deals = List<(time.Month, Quarters)> where it.size <= 4

// The site as a whole uses the same on each date of every year, though from 2025 one meter has
// taken over some of the other's use, and it stands empty while none of it is owned. So any gain
// comes from how it was billed, and no deal may add to it.
test "however a site's meters are billed, no dealing gains more than owning its lowest share" (
  daily_kwh: [u8; 12],
  moved_kwh: u8,
  billing: (Periods, Periods),
  at_first: Quarters,
  deals: Deals,
) {
  var shares: List<Fact> = [share("leeds", "2020-01-01", Percent(25 * at_first))]
  var by_month = List.filled(12, at_first)
  for (month, quarters) in deals.sorted() {
    shares.push(share("leeds", "2025-{month.zero_pad(2)}-01", Percent(25 * quarters)))
    for at in month - 1..12 { by_month[at] = quarters }
  }

  // At this factor, no quarter of a watt-hour is rounded.
  var posted: List<Fact> = [factor("2020-01-01", 4), meter("y", "leeds")]
  for (name, periods, gained) in [
    ("m", billing.0, -Int(moved_kwh)),
    ("y", billing.1, Int(moved_kwh)),
  ] {
    posted.extend(true_evidence(periods, name, date => {
      if date.year == 2025 and by_month[date.month - 1] == 0 { return 0 }
      Int(daily_kwh[date.month - 1]) + moved_kwh + if date.year >= 2025 { gained } else { 0 }
    }))
  }

  lowest = Percent(25 * (by_month.min() else panic("a year has months")))
  dealt = change_of(2023, 2025, posted + shares)
  only_lowest = use_on_only(lowest, posted + shares)
  expect dealt.causes.energy_use_kg >= only_lowest

  // With no sale, it shows no rise either, and the rest of the change was bought.
  if ([at_first] + by_month).is_sorted() {
    expect dealt.causes.energy_use_kg == only_lowest
    expect dealt.causes.sold_kg == 0 and dealt.causes.bought_kg >= 0
  }
}
