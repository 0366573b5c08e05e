// Splits the company's figures by the scopes of its meters' supplies.
import json { Json }
import ./certificates
import ./changes { Change }
import ./company { Breakdown, Omission }
import ./ledger { Ledger }
import ./market { Cover, Market }
import ./meter_days { Totals }
import ./statement { SinceBaseline }
import ./values { current_method, Method, Scope, Year }

// A year's figures. Each scope has a `change` if the year follows a baseline.
pub data Scopes is Json {
  scope_1: ScopeFigures,
  scope_2_location: ScopeFigures,
  scope_2_market: ScopeFigures,
  certificates: List<Cover>,
}

pub data ScopeFigures is Json { emissions: Breakdown<Totals>, change: Breakdown<Change>? }

pub data ScopeChanges is Json {
  scope_1: ScopeChange,
  scope_2_location: ScopeChange,
  scope_2_market: ScopeChange,
}

pub data ScopeChange is Json { change: Breakdown<Change> }

// `emissions` and `baseline` are the whole company's. Returns none while no supply has a scope.
pub fn of_year(
  ledger: Ledger,
  year: Year,
  method: Method,
  emissions: Breakdown<Totals>,
  baseline: SinceBaseline?,
) -> Scopes? {
  scopes = ledger.scopes()
  if scopes.is_empty() { return none }

  covers = certificates.covers(ledger, year, method)
  earlier_covers = baseline.map(since => certificates.covers(ledger, since.year, method)) else []
  market = Market(ledger, earlier_covers + covers)
  market_based = company.add_up(
    ledger,
    method,
    Totals.sum,
    site => site.meters.map(meter => Totals.of(site.history(meter).days(year))),
    market,
  )

  changed =
    baseline.map(since => changes_in(ledger, since.year, year, method, market, since.change))
  Scopes {
    scope_1: ScopeFigures {
      emissions: part_in(1, scopes, emissions, Totals.sum),
      change: changed?.scope_1.change,
    },
    scope_2_location: ScopeFigures {
      emissions: part_in(2, scopes, emissions, Totals.sum),
      change: changed?.scope_2_location.change,
    },
    scope_2_market: ScopeFigures {
      emissions: part_in(2, scopes, market_based, Totals.sum),
      change: changed?.scope_2_market.change,
    },
    certificates: covers,
  }
}

// `change` is the whole company's. Returns none while no supply has a scope.
pub fn of_change(ledger: Ledger, from: Year, to: Year, change: Breakdown<Change>) -> ScopeChanges? {
  if ledger.scopes().is_empty() { return none }
  covers = [from, to].flat_map(year => certificates.covers(ledger, year, current_method))
  changes_in(ledger, from, to, current_method, Market(ledger, covers), change)
}

// Each scope's part is picked out of a change for the whole company, so a sale or a purchase is
// still judged on all of a site's meters.
fn changes_in(
  ledger: Ledger,
  from: Year,
  to: Year,
  method: Method,
  market: Market,
  change: Breakdown<Change>,
) -> ScopeChanges {
  // A day that has a factor has a market rate, so `change` has led to all of these already.
  var omissions = Set<Omission>()
  market_based = changes.between(ledger, from, to, edit omissions, method, market)

  scopes = ledger.scopes()
  ScopeChanges {
    scope_1: ScopeChange { change: part_in(1, scopes, change, Change.sum) },
    scope_2_location: ScopeChange { change: part_in(2, scopes, change, Change.sum) },
    scope_2_market: ScopeChange { change: part_in(2, scopes, market_based, Change.sum) },
  }
}

fn part_in<T: Copy + Owned>(
  scope: Scope,
  scopes: Map<Text, Scope>,
  whole: Breakdown<T>,
  sum: fn([T]) -> T,
) -> Breakdown<T> {
  whole.only(part => scopes.get(part.supply) == scope, sum)
}

pub fn note_meters_without_scope<T>(
  edit omissions: Set<Omission>,
  ledger: Ledger,
  counted: Breakdown<T>,
  year: Year,
) {
  scopes = ledger.scopes()
  if scopes.is_empty() { return }

  for site in counted.sites {
    for part in site.meters {
      if not scopes.has(part.supply) {
        omissions.add(Omission { meter: part.meter, year, missing: :scope })
      }
    }
  }
}
