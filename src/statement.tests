import sim
import ./companies { LaterYear }
import ./facts { Fact }
import ./history { History }
import ./samples {
  bill, date_of, day, DealDate, estimated_bill, factor, FewDeals, meter, meter_in, reading, share,
  shares_of, site, state_with, statement_of,
}
import ./state { State }
import ./values { Kg, Kwh }

test "meters add up to their sites, and sites to the company" {
  emissions = statement_of(2025, [
    site("york"),
    meter("a", "york"),
    meter("z", "york"),
    factor("2025-01-01", 0.2),
    share("leeds", "2025-01-01", 100),
    share("york", "2025-01-01", 50),
    bill("2025-01-01", "2025-12-31", 3650),
    bill("2025-01-01", "2025-12-31", 3650, on: "a"),
    bill("2023-01-01", "2023-12-31", 3650, on: "z"),
  ]).emissions

  expect emissions.total
    == Totals { kwh: 7300, estimated_kwh: 1825, kg: 1460, estimated_kg: 365, estimated_percent: 25 }
  expect emissions.sites.map(part => part.site) == ["leeds", "york"]
  expect emissions.sites.map(part => part.figures.value.estimated_percent) == [0, 50]
  expect emissions.sites[1].meters.map(part => part.figures.value.kg) == [365, 365]
}

test "a bill is listed if readings inside it come to more than its total" {
  (january, opening) = (bill("2025-01-01", "2025-01-31", 310), reading("2025-01-01", 0))
  expect statement_of(2025, [january, opening, reading("2025-01-20", 310)]).overruled_bills == []
  expect statement_of(2025, [january, opening, reading("2025-01-20", 311)]).overruled_bills == [3]
}

test "an estimated bill isn't listed if readings agree with it, or an actual bill replaces it" {
  billed: List<Fact> = [
    estimated_bill("2025-01-01", "2025-06-30", 1810),
    bill("2025-07-01", "2025-12-31", 5490),
  ]

  agreeing = [reading("2025-01-01", 0), reading("2025-07-01", 1810)]
  expect statement_of(2025, billed + agreeing).overruled_bills == []
  expect statement_of(2025, billed + [bill("2025-01-01", "2025-06-30", 3620)]).overruled_bills == []
}

fn by_part<T>(breakdown: Breakdown<T>, kg: fn(T) -> Kg) -> List<(Text, Kg)> {
  var parts: List<(Text, Kg)> = [("", kg(breakdown.total))]
  for at_site in breakdown.sites {
    parts.push((at_site.site, kg(at_site.figures.value)))
    for part in at_site.meters { parts.push((part.meter, kg(part.figures.value))) }
  }

  parts
}

test "a change runs from the baseline year's own totals to the later year's, at every level" (
  seed: u32,
  year: LaterYear,
  method: Method,
) {
  state = state_with(companies.drawn(seed))
  ledger = Ledger.current(state)
  later = Statement(ledger, year, method)
  expect (later.baseline is not none)
    == (ledger.baseline() is some(chosen) and chosen.fact.year < year)
  since = later.baseline else return
  expect since.year == ledger.baseline()?.fact.year

  earlier = Statement(ledger, since.year, method)
  expect by_part(since.change, it => it.from_kg) == by_part(earlier.emissions, it => it.kg)
  expect by_part(since.change, it => it.to_kg) == by_part(later.emissions, it => it.kg)
}

// A drawn company with scopes, and one more site whose meter was read on this many days of 2021.
// A bill covers the later years, so the readings change none of their figures.
fn with_daily_readings(seed: Int, days: Int, deals: FewDeals, last_day: DealDate?) -> State {
  smart = Meter {
    meter: "smart",
    site: "hull",
    supply: "grid",
    last_day: last_day.map(when => date_of(when)),
  }

  dates = day("2021-01-01").through(day("2021-12-31"))
  state_with(
    companies.with_contracts(seed)
      + [site("hull"), share("hull", "2020-01-01", 100), :meter(smart)]
      + shares_of("hull", deals)
      + [bill("2022-01-01", "2026-12-31", 36_520, on: "smart")]
      + List.filled_by(days, at => reading("{dates[at]}", Kwh(20 * at), on: "smart"))
  )
}

// What's allocated stands in for time, since it's the same on any machine.
test "a statement goes through a meter's records once, and twice more to measure that year's deals" (
  seed: u32,
  deals: FewDeals,
  last_day: DealDate?,
) {
  costs = [2, 200].map(days => {
    state = with_daily_readings(seed, days, deals, last_day)
    ledger = Ledger.current(state)
    smart = meter_in(ledger, "smart")
    (
      sim.bytes_allocated(() => { _ = History(ledger, smart, []) }),
      sim.bytes_allocated(() => { _ = Statement(ledger, 2025) }),
    )
  })

  has_deal = deals.any(((year, on, _)) => year == 2025 and on is not :january_1)
  (once, in_statement) = (costs[1].0 - costs[0].0, costs[1].1 - costs[0].1)
  expect (in_statement + once / 2) / once <= if has_deal { 3 } else { 1 }
}
