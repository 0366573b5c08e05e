import ./companies { LaterYear }
import ./emissions { Causes }
import ./facts { Baseline, Fact }
import ./ledger { Ledger }
import ./model
import ./samples {
  bill, billed_alike, certificate, day, factor, grid_and_gas, meter, share, site, state_with,
  supply, tariff, withdrawal,
}
import ./statement { Statement }
import ./values { Kg, Kwh }

fn statement_with(posted: List<Fact>, year: Year = 2025) -> Statement {
  state = state_with(grid_and_gas() + posted)
  Statement(Ledger.current(state), year)
}

// Both supplies have their scopes, so the facts get the ids 14, 15, 16 and so on.
fn scopes_with(posted: List<Fact>, year: Year = 2025) -> Scopes {
  statement_with([supply("grid", 2), supply("gas", 1)] + posted, year).scopes
    else panic("the supplies have scopes")
}

fn ScopeFigures.kg(self) -> Kg { @emissions.total.kg }
fn ScopeFigures.changed(self) -> Change { @change?.total else panic("there's a baseline") }

test "each scope has just its own meters, and a change only after the baseline" {
  Scopes { scope_1, scope_2_location, .. } = scopes_with([])
  expect scope_1.kg() == 657 and scope_2_location.kg() == 730
  expect scope_1.emissions.sites[0].meters.map(part => part.meter) == ["g"]
  expect scope_2_location.changed().from_kg == 730
  expect scopes_with([], 2023).scope_1.change is none
}

test "a meter whose supply has no scope is in the total, and is an omission" {
  statement = statement_with([supply("grid", 2)])
  expect statement.emissions.total.kg == 1387
  expect statement.scopes?.scope_1.emissions == Breakdown { total: Totals {}, sites: [] }
  expect json.encode(statement.omissions) == `[{"meter":"g","year":2025,"missing":"scope"}]`
}

test "meters with no scope come last, in the statement's order, even if they aren't owned" {
  omissions = statement_with([
    supply("steam", 2),
    site("b"),
    share("b", "2020-01-01", 0),
    meter("d", "b"),
    site("c"),
  ]).omissions

  expect omissions.map(omission => omission.meter else omission.site else "")
    == ["c", "e", "g", "d"]
}

test "while no supply has a scope, a statement has no scopes and no such omission" {
  statement = statement_with(each([], [supply("grid", 2), withdrawal(12)]))
  expect statement.scopes is none and statement.omissions.is_empty()
}

test "posting a supply again corrects its scope, until that's withdrawn" {
  expect scopes_with([supply("gas", 2)]).scope_2_location.kg() == 1387
  expect scopes_with([supply("gas", 2), withdrawal(14)]).scope_2_location.kg() == 730
}

// Only the meter e measures the sale.
fn sold_in_july() -> List<Fact> {
  [
    bill("2023-01-01", "2023-06-30", 1810, on: "e"),
    bill("2025-01-01", "2025-06-30", 1629, on: "e"),
    share("a", "2025-07-01", 0),
  ]
}

test "a sale is judged on all of a site's meters, whatever their scopes" {
  scopes = scopes_with(sold_in_july())
  expect scopes.scope_2_location.changed().causes == Causes { sold_kg: -404.2 }
  expect scopes.scope_2_market.changed().causes == Causes { sold_kg: -808.4 }
}

test "a day with no tariff has its factor's residual, or else the factor" {
  expect scopes_with([]).scope_2_market.kg() == 1460
  expect scopes_with([factor("2020-01-01", 0.2)]).scope_2_market.kg() == 730

  // An earlier factor's residual doesn't outlast it.
  expect scopes_with([factor("2025-12-01", 0.2)]).scope_2_market.kg() == 1398
}

test "the latest posted tariff sets a day's rate, and shows as a change of factors" {
  tariffs = [
    tariff("2025-01-01", "2025-12-31", 0, on: "e"),
    tariff("2025-12-01", "2025-12-31", 0.1, on: "e"),
  ]

  Scopes { scope_2_location, scope_2_market, .. } = scopes_with(copy tariffs)
  expect scope_2_market.changed().from_kg == 1460 and scope_2_market.kg() == 31
  expect scope_2_market.changed().causes == Causes { factors_kg: -1429 }
  expect scope_2_location.kg() == 730
  expect scopes_with(tariffs.reversed()).scope_2_market.kg() == 0
}

test "a tariff does nothing in scope 1" {
  expect scopes_with([tariff("2025-01-01", "2025-12-31", 0, on: "g")]) == scopes_with([])
}

test "a tariff doesn't make up for a missing factor" {
  green = tariff("2020-01-01", "2025-12-31", 0.1, on: "e")
  statement = statement_with([supply("grid", 2), supply("gas", 1), withdrawal(5), green])
  expect statement.scopes?.scope_2_market.kg() == 365
  expect statement.omissions.map(omission => omission.missing) == [:factor, :factor]
}

test "certificates cover the days with no tariff, and a name that's posted again is corrected" {
  posted = [tariff("2025-01-01", "2025-06-30", 0, on: "e"), certificate("c1", 2025, 460)]
  first = scopes_with(copy posted)
  expect first.scope_2_market.kg() == 552
  expect json.encode(first.certificates)
    == `[{"supply":"grid","records":[15],"kwh":460.000,"eligible_kwh":1840.000,"unused_kwh":0.000}]`

  larger = scopes_with(posted + [certificate("c1", 2025, 2000)])
  expect larger.scope_2_market.kg() == 0
  expect larger.certificates.map(cover => (cover.records, cover.unused_kwh)) == [([16], 160)]

  earlier = scopes_with(posted + [certificate("c1", 2025, 2000), certificate("c1", 2024, 9000)])
  expect earlier.scope_2_market.kg() == 736 and earlier.certificates.is_empty()
}

test "certificates are set against the company's part, and the rate is rounded up" {
  scopes = scopes_with([share("a", "2020-01-01", 50), certificate("c1", 2025, 700)])
  expect scopes.certificates[0].eligible_kwh == 1825 and scopes.scope_2_market.kg() == 450.045
}

// The site b has the meter f, which is like e. There are certificates for one of them in each year.
fn with_site_b(shares: List<Fact>) -> Change {
  posted = [
    site("b"),
    meter("f", "b"),
    certificate("c1", 2023, 3650),
    certificate("c2", 2025, 3650),
  ]
  scopes_with(posted + billed_alike("f") + shares).scope_2_market.changed()
}

test "certificates that a sale frees for another site show as a change of factors" {
  change = with_site_b([share("b", "2020-01-01", 100), share("b", "2025-01-01", 0)])
  expect change.from_kg == 1460 and change.to_kg == 0
  expect change.causes == Causes { sold_kg: -730, factors_kg: -730 }
}

test "a bought site joins the baseline with none of that year's certificates" {
  change = with_site_b([share("b", "2025-01-01", 100)])
  expect change.from_kg == 0 and change.recalculated_kg == 1460 and change.to_kg == 1460
  expect change.causes == Causes { bought_kg: 1460 }
}

test "a larger share is recalculated at the baseline's rate after certificates" {
  bought = [certificate("c1", 2023, 1825), share("a", "2025-01-01", 100)]
  change = scopes_with(bought + [share("a", "2020-01-01", 50)]).scope_2_market.changed()
  expect change.recalculated_kg == 0 and change.causes == Causes { factors_kg: 1460 }

  never_owned = scopes_with(bought + [share("a", "2020-01-01", 0)]).scope_2_market.changed()
  expect never_owned.causes == Causes { bought_kg: 1460 }
}

test "certificates are listed by supply, and outside scope 2 are all unused" {
  scopes = scopes_with([
    certificate("z", 2025, 1),
    certificate("y", 2025, 5, "steam"),
    certificate("x", 2025, 2),
    certificate("w", 2025, 7, "gas"),
  ])

  expect scopes.certificates.map(it => (it.supply, it.records, it.eligible_kwh, it.unused_kwh))
    == [("gas", [17], 0, 7), ("grid", [14, 16], 3650, 0), ("steam", [15], 0, 5)]
  expect scopes.scope_1 == scopes_with([]).scope_1
}

test "certificates change no rate in a year with no eligible energy" {
  posted = [bill("2023-01-01", "2023-12-31", 0, on: "e"), certificate("c1", 2023, 100)]
  expect scopes_with(posted).scope_2_market.changed().causes == Causes { energy_use_kg: 1460 }
}

test "when every meter has a scope, scopes 1 and 2 add up to the company's figures" (
  seed: u32,
  year: LaterYear,
  of_gas: Scope,
) {
  state = state_with(companies.with_contracts(seed) + [supply("grid", 2), supply("gas", of_gas)])
  Statement { emissions, baseline, scopes, .. } = Statement(Ledger.current(state), year)
  Scopes { scope_1, scope_2_location, .. } = scopes else panic("the supplies have scopes")
  expect Totals.sum([scope_1.emissions.total, scope_2_location.emissions.total]) == emissions.total
  since = baseline else return
  expect Change.sum([scope_1.changed(), scope_2_location.changed()]) == since.change.total
}

// A drawn company's evidence is withdrawn, and replaced by the same monthly bills in both years.
test "where no day's use changed, no tariff, certificate or deal shows as energy use" (
  seed: u32,
  monthly_kwh: [u16; 12],
) {
  var posted = companies.with_contracts(seed)
  for (record, fact) in model.standing(copy posted) {
    if fact is :bill(_) { posted.push(withdrawal(record)) }
  }

  for (record, fact) in model.standing(copy posted).sorted_by(((_, fact)) => restarts(fact)) {
    if fact is :reading(_) { posted.push(withdrawal(record)) }
  }

  for found in model.meters(copy posted) {
    for at, kwh in monthly_kwh {
      for year in [2023, 2025] {
        month = day("{year}-{(at + 1).zero_pad(2)}-01").year_month()
        posted.push(bill("{month.first_day()}", "{month.last_day()}", Kwh(kwh), on: found.meter))
      }
    }
  }

  state = state_with(posted + [:baseline(Baseline { year: 2023 }), supply("grid", 2)])
  scopes = Statement(Ledger.current(state), 2025).scopes else panic("grid has a scope")
  for figures in [scopes.scope_1, scopes.scope_2_location, scopes.scope_2_market] {
    for at_site in figures.change?.sites else panic("there's a baseline") {
      expect at_site.meters.all(part => part.figures.value.causes.energy_use_kg == 0)
    }
  }
}

// Such a reading is withdrawn last, or its meter would run backward.
fn restarts(fact: Fact) -> Bool { fact is :reading(it) and it.restarts_at_kwh is not none }
