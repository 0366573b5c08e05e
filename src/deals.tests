// Compares the causes of a change with deals_model.tests, and checks that no buyer's use shows as a
// saving.
import time { Date }
import ./changes
import ./comparison { Comparison }
import ./deals_model
import ./emissions { Causes }
import ./facts { Bill, Fact, Meter, Reading }
import ./ledger { Ledger }
import ./methods { current_method, Method }
import ./model as slow
import ./samples {
  bill, comparison_of, day, day_before, estimated_bill, factor, meter, owned_since_2020,
  QuartersKept, reading, share, site, state_with,
}
import ./survey { Survey }
import ./values { Kg, Kwh, Percent, Year }

// With so few dates, evidence often starts or ends on a sale, or a day away from it.
table Edge     | month: Int | day: Int {
  new_year     | 1          | 1
  january_2    | 1          | 2
  february_end | 2          | 29
  march_1      | 3          | 1
  october_1    | 10         | 1
  year_end     | 12         | 31
}

type EvidenceYear = Int where 2022 <= it <= 2026
type EdgeDate = (EvidenceYear, Edge)
type Thirds = Int where 0 <= it <= 3

fn date_of(when: EdgeDate) -> Date {
  (year, edge) = when
  (Date.of(year, edge.month, 1) else panic("that's a month")).with_day(edge.day)
}

type Event =
  | bill(EdgeDate, EdgeDate, u16)
  | estimate(EdgeDate, EdgeDate, u16)
  | reading(EdgeDate)
  | share(EdgeDate, Thirds)
  | read_at_sale(Edge, Thirds)
  | read_at_purchase(Edge, Thirds)

type Events = List<Event> where it.size <= 10

// The register rises faster every day, so no two years are alike.
fn reading_on(date: Date) -> Fact {
  days = date.day_number() - day("2022-01-01").day_number()
  reading("{date}", Kwh.units(7 * days * days))
}

fn facts_of(event: Event, from: Year, to: Year) -> List<Fact> {
  match event {
    :bill(one, other, kwh) | :estimate(one, other, kwh) => {
      (start, end) = (min(date_of(one), date_of(other)), max(date_of(one), date_of(other)))
      (first, last) = ("{start}", "{max(start, day_before(end))}")
      [
        if event is :bill(..) {
          bill(first, last, Kwh(kwh))
        } else {
          estimated_bill(first, last, Kwh(kwh))
        },
      ]
    }
    :reading(when) => [reading_on(date_of(when))]
    :share(when, thirds) => [share("leeds", "{date_of(when)}", Percent.units(3333 * thirds))]
    :read_at_sale(edge, thirds) => {
      dates: List<EdgeDate> = [(from, :new_year), (from, edge), (to, :new_year), (to, edge)]
      dates.map(when => reading_on(date_of(when))) + facts_of(:share((to, edge), thirds), from, to)
    }
    :read_at_purchase(edge, thirds) => {
      dates: List<EdgeDate> = [(from, edge), (from + 1, :new_year), (to, edge), (to + 1, :new_year)]
      dates.map(when => reading_on(date_of(when)))
        + facts_of(:share((to, :new_year), thirds), from, to)
        + facts_of(:share((to, edge), 3), from, to)
    }
  }
}

type Years = short_to_short | short_to_leap | leap_to_short

table years_of(years: Years) -> (Year, Year) {
  :short_to_short => (2023, 2025)
  :short_to_leap  => (2023, 2024)
  :leap_to_short  => (2024, 2025)
}

fn agrees_with_model(from: Year, to: Year, first_day: Date?, posted: List<Fact>) -> Causes {
  meter = Meter { meter: "m", site: "leeds", supply: "grid", first_day }
  setup: List<Fact> = [
    site("leeds"),
    :meter(meter),
    share("leeds", "2020-01-01", 100),
    factor("2020-01-01", 0.233141),
    factor("2024-06-01", 0.177),
  ]

  state = state_with(setup + posted)
  ledger = Ledger.current(state)
  shares = ledger.shares("leeds")
  for method in [Method.second_release, :third_release, :fourth_release, current_method] {
    whole_site = ledger.meters().map(found => survey.history_by(method, ledger, found.fact, shares))
    parts = changes.between(Survey(ledger, [from, to], method), from, to).sites[0].meters
    expect parts.map(part => part.figures.value.causes) == whole_site.map(
      history => deals_model.causes_of(
        setup + posted,
        ledger,
        history,
        whole_site,
        from,
        to,
        method,
      )
    )
  }

  Comparison(ledger, from, to).change.total.causes
}

test "the causes agree with the model" (years: Years, in_service_from: EdgeDate?, events: Events) {
  (from, to) = years_of(years)
  posted = events.flat_map(event => facts_of(event, from, to))
  _ = agrees_with_model(from, to, in_service_from.map(when => date_of(when)), posted)
}

// The same evidence, for the site's second meter.
fn on_y(posted: [Fact]) -> List<Fact> {
  posted.map(fact => match fact {
    :bill(billed) => :bill(Bill { ..billed, meter: "y" })
    :reading(taken) => :reading(Reading { ..taken, meter: "y" })
    else => fact
  })
}

type FewEvents = List<Event> where it.size <= 3

test "the causes at a site with two meters agree with the model" (
  years: Years,
  for_both: FewEvents,
  for_each: (FewEvents, FewEvents),
) {
  (from, to) = years_of(years)
  of_m = (for_both + for_each.0).flat_map(event => facts_of(event, from, to))
  of_y = (for_both + for_each.1).flat_map(event => facts_of(event, from, to))
  _ = agrees_with_model(from, to, none, of_m + [meter("y", "leeds")] + on_y(of_y))
}

// The tests from here to `Stated` are of edges that drawn cases may miss.
fn shows_use(from: Year, to: Year, posted: List<Fact>, first_day: Date? = none) -> Bool {
  agrees_with_model(from, to, first_day, posted).energy_use_kg != 0
}

test "readings on 1 January and on the date of a sale measure it, in any two years" {
  (from, to) = years_of(each(Years.all))
  edge = each(Edge.january_2, :march_1, :october_1, :year_end)
  expect shows_use(from, to, facts_of(:read_at_sale(edge, 0), from, to))
}

test "where a bill runs across a sale or the new year, its edge needs a reading too" {
  halved: List<Fact> = [
    reading("2023-01-01", 0),
    reading("2023-10-01", 2730),
    reading("2025-01-01", 7310),
    reading("2025-10-01", 8675),
    share("leeds", "2025-10-01", 0),
  ]

  (across, at_edge) = each(
    (bill("2025-09-15", "2025-10-14", 80), reading("2025-09-15", 8595)),
    (bill("2022-12-15", "2023-01-14", 310), reading("2023-01-15", 140)),
  )

  expect shows_use(2023, 2025, halved)
  expect not shows_use(2023, 2025, halved + [across])
  expect shows_use(2023, 2025, halved + [across, at_edge])
}

test "a sale is measured only by actual evidence within the dates before it" {
  sold: List<Fact> = [share("leeds", "2025-03-01", 0), bill("2025-01-01", "2025-02-28", 1)]
  expect shows_use(2023, 2025, sold + [bill("2023-01-01", "2023-02-28", 59)])
  expect not shows_use(2023, 2025, sold + [bill("2022-12-31", "2023-02-28", 59)])
  expect not shows_use(2023, 2025, sold + [bill("2023-01-01", "2023-03-01", 59)])
  expect not shows_use(2023, 2025, sold + [bill("2023-01-02", "2023-02-28", 59)])
  expect not shows_use(2023, 2025, sold + [estimated_bill("2023-01-01", "2023-02-28", 59)])

  // A day that's out of service needs no evidence.
  expect shows_use(2023, 2025, sold + [bill("2023-01-02", "2023-02-28", 59)], day("2023-01-02"))

  // 29 February comes before 1 March, and a year without it is measured up to the 28th.
  expect shows_use(2024, 2025, sold + [bill("2024-01-01", "2024-02-29", 59)])
  expect not shows_use(2024, 2025, sold + [bill("2024-01-01", "2024-02-28", 59)])
  expect shows_use(2023, 2024, [
    share("leeds", "2024-02-29", 0),
    bill("2023-01-01", "2023-02-28", 59),
    bill("2024-01-01", "2024-02-28", 1),
  ])
}

test "bills dated from read to read measure a deal on one of their dates" {
  (before, after) = each((Percent(100), Percent(0)), (Percent(0), Percent(100)))
  posted: List<Fact> = [
    share("leeds", "2020-01-01", before),
    share("leeds", "2025-07-01", after),
    bill("2023-01-01", "2023-07-01", 3620),
    bill("2023-07-01", "2024-01-01", 3680),
    bill("2024-01-01", "2025-01-01", 7320),
    bill("2025-01-01", "2025-07-01", 1810),
    bill("2025-07-01", "2026-01-01", 1840),
    bill("2026-01-01", "2026-07-01", 1810),
  ]

  expect shows_use(2023, 2025, posted)
}

test "a later sale counts only if evidence that the year uses covers its date" {
  baseline: List<Fact> = [bill("2023-01-01", "2023-12-31", 7300)]
  billed = baseline
    + [estimated_bill("2025-10-01", "2026-03-31", 182)]
    + [bill("2025-01-01", "2025-09-30", 273)]
  expect not shows_use(2023, 2025, billed + [share("leeds", "2026-03-31", 0)])
  expect shows_use(2023, 2025, billed + [share("leeds", "2026-04-01", 0)])
  expect shows_use(2023, 2025, billed + [share("leeds", "2026-03-31", 50)])
  expect shows_use(
    2023,
    2025,
    billed + [share("leeds", "2026-03-31", 0), bill("2025-10-01", "2025-12-31", 92)],
  )

  metered = baseline + [reading("2025-01-01", 0), reading("2026-02-01", 396)]
  expect not shows_use(2023, 2025, metered + [share("leeds", "2026-01-31", 0)])
  expect shows_use(2023, 2025, metered + [share("leeds", "2026-02-01", 0)])

  // Posting 0 again, after a measured sale, isn't another sale.
  expect shows_use(
    2023,
    2025,
    facts_of(:read_at_sale(:october_1, 0), 2023, 2025)
      + [reading_on(day("2026-02-01")), share("leeds", "2026-01-01", 0)],
  )
}

test "an estimate depends on a later sale only if evidence that it samples reaches that date" {
  gap: List<Fact> = [bill("2023-01-01", "2023-12-31", 7300), bill("2025-02-01", "2025-12-31", 334)]
  sampled = gap + [bill("2026-01-01", "2026-03-31", 90)]
  expect not shows_use(2023, 2025, sampled + [share("leeds", "2026-03-31", 0)])
  expect shows_use(2023, 2025, sampled + [share("leeds", "2026-04-01", 0)])
  expect shows_use(2023, 2025, sampled + [share("leeds", "2026-03-31", 50)])

  // With a bill of its own, January 2026 needs nothing of the quarter's.
  expect shows_use(
    2023,
    2025,
    sampled + [share("leeds", "2026-03-31", 0), bill("2026-01-01", "2026-01-31", 31)],
  )
}

test "a later sale limits what's judged, and never raises it" {
  billed: List<Fact> = [
    bill("2023-01-01", "2023-12-31", 7300),
    bill("2025-01-01", "2026-03-31", 4550),
  ]
  later = [share("leeds", "2026-01-01", 100), share("leeds", "2026-02-01", 60)]
  kept_60 = agrees_with_model(2023, 2025, none, billed + later)

  // The lowest share of a year with an unmeasured purchase is lower still. The rest is a sale's.
  bought = [share("leeds", "2020-01-01", 30), share("leeds", "2025-12-31", 100)]
  kept_30 = agrees_with_model(2023, 2025, none, billed + bought + later)
  expect kept_60.energy_use_kg < kept_30.energy_use_kg < 0 and kept_30.sold_kg < 0
}

test "a later sale reaches a year through any chain of actual bills that take each other's days" {
  billed: List<Fact> = [
    bill("2023-01-01", "2023-12-31", 7300),
    bill("2025-01-01", "2026-01-02", 367),
  ]
  sold: List<Fact> = [bill("2026-04-01", "2026-04-30", 30), share("leeds", "2026-04-30", 0)]
  expect not shows_use(2023, 2025, billed + sold + [bill("2026-01-01", "2026-04-02", 92)])
  expect shows_use(2023, 2025, billed + sold + [bill("2026-01-01", "2026-03-31", 90)])
  expect shows_use(2023, 2025, billed + sold + [bill("2026-01-03", "2026-04-02", 90)])

  // Bills that only touch take nothing from each other.
  expect shows_use(2023, 2025, billed + sold + [bill("2026-01-01", "2026-04-01", 91)])
  expect shows_use(2023, 2025, billed + sold + [bill("2026-01-02", "2026-04-02", 91)])

  // An estimated bill keeps its rate, whatever takes its other days.
  guessed = [billed[0], estimated_bill("2025-01-01", "2026-04-01", 456)]
  expect shows_use(2023, 2025, guessed + sold)
}

test "a purchase is measured only by actual evidence from its date to the year's end" {
  unowned: List<Fact> = [share("leeds", "2020-01-01", 0)]
  bought = unowned + [share("leeds", "2025-03-01", 100), bill("2025-03-01", "2025-12-31", 1)]
  expect shows_use(2023, 2025, bought + [bill("2023-03-01", "2023-12-31", 306)])
  expect not shows_use(2023, 2025, bought + [bill("2023-02-28", "2023-12-31", 306)])
  expect not shows_use(2023, 2025, bought + [bill("2023-03-01", "2024-01-01", 306)])
  expect not shows_use(2023, 2025, bought + [bill("2023-03-01", "2023-12-30", 306)])
  expect not shows_use(2023, 2025, bought + [estimated_bill("2023-03-01", "2023-12-31", 306)])
  expect not shows_use(2024, 2025, bought + [bill("2024-02-29", "2024-12-31", 306)])

  // A year with no 29 February is measured from 1 March.
  leap = unowned + [share("leeds", "2024-02-29", 100), bill("2024-02-29", "2024-12-31", 1)]
  expect shows_use(2023, 2024, leap + [bill("2023-03-01", "2023-12-31", 306)])
  expect not shows_use(2023, 2024, leap + [bill("2023-02-28", "2023-12-31", 306)])

  // One on 1 January needs no measuring.
  yearly = unowned
    + [estimated_bill("2023-01-01", "2023-12-31", 730), bill("2025-01-01", "2025-12-31", 365)]
  expect shows_use(2023, 2025, yearly + [share("leeds", "2025-01-01", 100)])
  expect not shows_use(2023, 2025, yearly + [share("leeds", "2025-01-02", 100)])
  expect not shows_use(2023, 2025, yearly + [share("leeds", "2025-12-31", 100)])
}

test "a deal is measured only if each meter measures it, or is out of service" {
  (before, after) = each((Percent(100), Percent(0)), (Percent(0), Percent(100)))
  halves: List<Fact> = [
    bill("2023-01-01", "2023-06-30", 3620),
    bill("2023-07-01", "2023-12-31", 3680),
    bill("2025-01-01", "2025-06-30", 1810),
    bill("2025-07-01", "2025-12-31", 1840),
  ]

  dealt = halves + [share("leeds", "2020-01-01", before), share("leeds", "2025-07-01", after)]
  closed = Meter { meter: "y", site: "leeds", supply: "grid", last_day: day("2022-12-31") }
  expect shows_use(2023, 2025, dealt + [meter("y", "leeds")] + on_y(halves))
  expect shows_use(2023, 2025, dealt + [:meter(closed)])
  expect not shows_use(2023, 2025, dealt + [meter("y", "leeds")] + on_y(halves[2..]))
}

test "what isn't judged is put down to a sale if the share fell after the earlier year began" {
  (fell_on, is_sold) =
    each(("2023-01-01", false), ("2023-01-02", true), ("2024-06-01", true), ("2025-01-01", true))
  causes = agrees_with_model(2023, 2025, none, [
    bill("2023-01-01", "2023-12-31", 7300),
    bill("2025-01-01", "2025-12-31", 3650),
    share("leeds", fell_on, 0),
    share("leeds", "2025-04-01", 100),
  ])

  expect causes.energy_use_kg == 0 and (causes.sold_kg < 0) == is_sold
}

type Stated = actual | estimated | read
type BilledPeriod = (Stated, EdgeDate, EdgeDate)
type BilledPeriods = List<BilledPeriod> where it.size <= 8

// What was used from 2022 until `date`. The company's use has seasons and falls each year, so there
// is a real saving for the buyer's use to spoil.
fn used_before(date: Date, sale: Date, buyers_daily_kwh: Int) -> Kwh {
  Kwh(day("2021-12-31").through(day_before(date)).sum(each => {
    if each < sale { 10 * (2027 - each.year) + each.month } else { buyers_daily_kwh }
  }))
}

// Every bill and reading is true, though they may overlap and leave gaps. Of two bills that touch,
// only one charges for the day that they share.
fn sold_with(
  billing: [BilledPeriod],
  sale: Date,
  buyers_daily_kwh: Int,
  kept: OwnedPercent = 0,
) -> List<Fact> {
  var posted: List<Fact> = [share("leeds", "{sale}", kept)]
  for (stated, one, other) in billing {
    (start, end) = (min(date_of(one), date_of(other)), max(date_of(one), date_of(other)))
    if start == end { continue }
    match stated {
      :actual => posted.push(bill("{start}", "{day_before(end)}", 0))
      :estimated => posted.push(estimated_bill("{start}", "{day_before(end)}", 0))
      :read => for date in [start, end] {
        posted.push(reading("{date}", used_before(date, sale, buyers_daily_kwh)))
      }
    }
  }

  for period in slow.periods_of(posted, "m") {
    if edit posted[period.records[0] - 1] is :bill(billed) {
      billed.kwh = used_before(Date.from_day_number(period.last + 1), sale, buyers_daily_kwh)
        - used_before(Date.from_day_number(period.first), sale, buyers_daily_kwh)
    }
  }

  posted
}

fn saving_shown(from: Year, to: Year, posted: List<Fact>) -> Kg {
  max(-comparison_of(from, to, owned_since_2020() + posted).change.total.causes.energy_use_kg, 0)
}

fn ignores_the_buyer(from: Year, to: Year, billing: [BilledPeriod]) {
  for sale_year in to..=2026 {
    for edge in Edge.all {
      sale = date_of((sale_year, edge))
      expect saving_shown(from, to, sold_with(billing, sale, 0))
        == saving_shown(from, to, sold_with(billing, sale, 500))
    }
  }
}

// This one knows nothing of the rule, so it would notice a mistake that the model shares.
test "a saving is the same whether a sold building is left empty or worked hard" (
  years: Years,
  billing: BilledPeriods,
) {
  (from, to) = years_of(years)
  ignores_the_buyer(from, to, billing)
}

// Nor does this one know the rule. A year depends on the buyer if its total changes with their use.
test "where a year depends on use after a later sale, the part that's sold shows no saving" (
  years: Years,
  billing: BilledPeriods,
  quarters: QuartersKept,
) {
  (from, to) = years_of(years)
  for edge in Edge.all {
    // At this factor, no quarter of a watt-hour is rounded.
    shown = [0, 500].map(kwh => {
      posted = sold_with(billing, date_of((to + 1, edge)), kwh, Percent(25 * quarters))
      comparison_of(from, to, owned_since_2020(4) + posted).change.total
    })

    if (shown[0].from_kg, shown[0].to_kg) == (shown[1].from_kg, shown[1].to_kg) { continue }
    for change in shown {
      expect change.causes.energy_use_kg * 4 >= (change.to_kg - change.from_kg) * quarters
    }
  }
}

type Crowd = List<(Stated, Edge, Edge)> where it.size <= 4
type LaterShares = List<(Edge, Thirds)> where it.size <= 3

// Each year has one piece of evidence, which may leave it a gap. The later year's runs on into the
// next, among a crowd of others.
test "evidence that crowds around a later sale agrees with the model, and ignores the buyer" (
  baseline: (Stated, Edge),
  later: (Stated, Edge, Edge),
  crowd: Crowd,
  sold_on: Edge,
  later_shares: LaterShares,
) {
  var billing: List<BilledPeriod> = [
    (baseline.0, (2023, baseline.1), (2024, :new_year)),
    (later.0, (2025, later.1), (2026, later.2)),
  ]

  for (stated, one, other) in crowd { billing.push((stated, (2026, one), (2026, other))) }
  ignores_the_buyer(2023, 2025, billing)
  sold = sold_with(billing, date_of((2026, sold_on)), 0)
  _ = agrees_with_model(2023, 2025, none, copy sold)

  dealt =
    later_shares.flat_map(((edge, thirds)) => facts_of(:share((2026, edge), thirds), 2023, 2025))
  _ = agrees_with_model(2023, 2025, none, sold + dealt)
}
