import ./emissions { Causes }
import ./facts { Baseline, Fact, Factor, Meter }
import ./samples { bill, day, factor, meter, share, site, state_with, supply, tariff, withdrawal }
import ./statement { Statement }
import ./values { Kg }

fn billed_alike(name: Str) -> List<Fact> {
  [2023, 2025].map(year => bill("{year}-01-01", "{year}-12-31", 3650, on: name))
}

// The site a has the meters e on grid and g on gas, which have no scopes. These are records 1
// to 11.
fn site_a() -> List<Fact> {
  from = day("2020-01-01")
  set_up: List<Fact> = [
    site("a"),
    share("a", "2020-01-01", 100),
    meter("e", "a"),
    :meter(Meter { meter: "g", site: "a", supply: "gas" }),
    :factor(Factor { supply: "grid", from, kg_per_kwh: 0.2, residual_kg_per_kwh: 0.4 }),
    :factor(Factor { supply: "gas", from, kg_per_kwh: 0.18 }),
    :baseline(Baseline { year: 2023 }),
  ]

  set_up + billed_alike("e") + billed_alike("g")
}

fn statement_with(posted: List<Fact>, year: Year = 2025) -> Statement {
  state = state_with(site_a() + posted)
  Statement(Ledger.current(state), year)
}

// Both supplies have their scopes, so the facts get the ids 14, 15, 16 and so on.
fn scopes_with(posted: List<Fact>, year: Year = 2025) -> Scopes {
  statement_with([supply("grid", 2), supply("gas", 1)] + posted, year).scopes
    else panic("the supplies have scopes")
}

fn ScopeFigures.kg(self) -> Kg { @emissions.total.kg }
fn ScopeFigures.changed(self) -> Change { @change?.total else panic("there's a baseline") }

test "each scope has just its own meters, and a change only after the baseline" {
  Scopes { scope_1, scope_2_location, .. } = scopes_with([])
  expect scope_1.kg() == 657 and scope_2_location.kg() == 730
  expect scope_1.emissions.sites[0].meters.map(part => part.meter) == ["g"]
  expect scope_2_location.changed().from_kg == 730
  expect scopes_with([], 2023).scope_1.change is none
}

test "a meter whose supply has no scope is in the total, and is an omission" {
  statement = statement_with([supply("grid", 2)])
  expect statement.emissions.total.kg == 1387
  expect statement.scopes?.scope_1.emissions == Breakdown { total: Totals {}, sites: [] }
  expect json.encode(statement.omissions) == `[{"meter":"g","year":2025,"missing":"scope"}]`
}

test "meters with no scope come last, in the statement's order, even if they aren't owned" {
  omissions = statement_with([
    supply("steam", 2),
    site("b"),
    share("b", "2020-01-01", 0),
    meter("d", "b"),
    site("c"),
  ]).omissions

  expect omissions.map(omission => omission.meter else omission.site else "")
    == ["c", "e", "g", "d"]
}

test "while no supply has a scope, a statement has no scopes and no such omission" {
  statement = statement_with(each([], [supply("grid", 2), withdrawal(12)]))
  expect statement.scopes is none and statement.omissions.is_empty()
}

test "posting a supply again corrects its scope, until that's withdrawn" {
  expect scopes_with([supply("gas", 2)]).scope_2_location.kg() == 1387
  expect scopes_with([supply("gas", 2), withdrawal(14)]).scope_2_location.kg() == 730
}

// Only the meter e measures the sale.
fn sold_in_july() -> List<Fact> {
  [
    bill("2023-01-01", "2023-06-30", 1810, on: "e"),
    bill("2025-01-01", "2025-06-30", 1629, on: "e"),
    share("a", "2025-07-01", 0),
  ]
}

test "a sale is judged on all of a site's meters, whatever their scopes" {
  scopes = scopes_with(sold_in_july())
  expect scopes.scope_2_location.changed().causes == Causes { sold_kg: -404.2 }
  expect scopes.scope_2_market.changed().causes == Causes { sold_kg: -808.4 }
}

test "a day with no tariff has its factor's residual, or else the factor" {
  expect scopes_with([]).scope_2_market.kg() == 1460
  expect scopes_with([factor("2020-01-01", 0.2)]).scope_2_market.kg() == 730

  // An earlier factor's residual doesn't outlast it.
  expect scopes_with([factor("2025-12-01", 0.2)]).scope_2_market.kg() == 1398
}

test "the latest posted tariff sets a day's rate, and shows as a change of factors" {
  tariffs = [
    tariff("2025-01-01", "2025-12-31", 0, on: "e"),
    tariff("2025-12-01", "2025-12-31", 0.1, on: "e"),
  ]

  Scopes { scope_2_location, scope_2_market, .. } = scopes_with(copy tariffs)
  expect scope_2_market.changed().from_kg == 1460 and scope_2_market.kg() == 31
  expect scope_2_market.changed().causes == Causes { factors_kg: -1429 }
  expect scope_2_location.kg() == 730
  expect scopes_with(tariffs.reversed()).scope_2_market.kg() == 0
}

test "a tariff does nothing in scope 1" {
  expect scopes_with([tariff("2025-01-01", "2025-12-31", 0, on: "g")]) == scopes_with([])
}

test "a tariff doesn't make up for a missing factor" {
  green = tariff("2020-01-01", "2025-12-31", 0.1, on: "e")
  statement = statement_with([supply("grid", 2), supply("gas", 1), withdrawal(5), green])
  expect statement.scopes?.scope_2_market.kg() == 365
  expect statement.omissions.map(omission => omission.missing) == [:factor, :factor]
}
