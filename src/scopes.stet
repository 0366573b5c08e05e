// Splits the company's figures by the scopes of its meters' supplies.
import json { Json }
import ./changes { Change }
import ./company { Breakdown, Omission }
import ./ledger { Ledger }
import ./meter_days { Totals }
import ./values { Scope, Year }

// A year's figures. Each scope has a `change` if the year follows a baseline.
pub data Scopes is Json { scope_1: ScopeFigures, scope_2_location: ScopeFigures }

pub data ScopeFigures is Json { emissions: Breakdown<Totals>, change: Breakdown<Change>? }

pub data ScopeChanges is Json { scope_1: ScopeChange, scope_2_location: ScopeChange }
pub data ScopeChange is Json { change: Breakdown<Change> }

// `emissions` and `change` are the whole company's. Returns none while no supply has a scope.
pub fn of_year(
  ledger: Ledger,
  emissions: Breakdown<Totals>,
  change: Breakdown<Change>?,
) -> Scopes? {
  scopes = ledger.scopes()
  if scopes.is_empty() { return none }

  changed = if change is some(whole) { of_change(ledger, whole) } else { none }
  Scopes {
    scope_1: ScopeFigures {
      emissions: part_in(1, scopes, emissions, Totals.sum),
      change: changed?.scope_1.change,
    },
    scope_2_location: ScopeFigures {
      emissions: part_in(2, scopes, emissions, Totals.sum),
      change: changed?.scope_2_location.change,
    },
  }
}

// Each scope's part is picked out of the whole company's change, so a sale or a purchase is still
// judged on all of a site's meters.
pub fn of_change(ledger: Ledger, change: Breakdown<Change>) -> ScopeChanges? {
  scopes = ledger.scopes()
  if scopes.is_empty() { return none }

  ScopeChanges {
    scope_1: ScopeChange { change: part_in(1, scopes, change, Change.sum) },
    scope_2_location: ScopeChange { change: part_in(2, scopes, change, Change.sum) },
  }
}

fn part_in<T: Copy + Owned>(
  scope: Scope,
  scopes: Map<Text, Scope>,
  whole: Breakdown<T>,
  sum: fn([T]) -> T,
) -> Breakdown<T> {
  whole.only(part => scopes.get(part.supply) == scope, sum)
}

pub fn note_meters_without_scope<T>(
  edit omissions: Set<Omission>,
  ledger: Ledger,
  counted: Breakdown<T>,
  year: Year,
) {
  scopes = ledger.scopes()
  if scopes.is_empty() { return }

  for site in counted.sites {
    for part in site.meters {
      if not scopes.has(part.supply) {
        omissions.add(Omission { meter: part.meter, year, missing: :scope })
      }
    }
  }
}
