// Splits the company's figures by the scopes of its meters' supplies.
import json { Json }
import ./certificates
import ./changes { Change }
import ./company { Breakdown, MeterPart }
import ./market { Cover, Market }
import ./statement { SinceBaseline }
import ./survey { Survey }
import ./totals { Totals }
import ./values { Scope, Year }

// A year's figures. Each scope has a `change` if the year follows a baseline.
pub data Scopes is Json {
  scope_1: ScopeFigures,
  scope_2_location: ScopeFigures,
  scope_2_market: ScopeFigures,
  certificates: List<Cover>,
}

pub data ScopeFigures is Json { emissions: Breakdown<Totals>, change: Breakdown<Change>? }

pub data ScopeChanges is Json {
  scope_1: ScopeChange,
  scope_2_location: ScopeChange,
  scope_2_market: ScopeChange,
}

pub data ScopeChange is Json { change: Breakdown<Change> }

// `emissions` and `baseline` are the whole company's. Returns none while no supply has a scope.
pub fn of_year(
  survey: Survey,
  year: Year,
  emissions: Breakdown<Totals>,
  baseline: SinceBaseline?,
) -> Scopes? {
  claim (result is none) == survey.ledger.scopes().is_empty()
  claim if result is some(found) and are_all_known(survey.ledger.scopes(), emissions) {
    found.scope_1.emissions.total.kg.units + found.scope_2_location.emissions.total.kg.units
      == emissions.over_meters(it => it.kg.units)
  }

  claim if result is some(found)
      and baseline is some(since)
      and are_all_known(survey.ledger.scopes(), since.change) {
    found.scope_1.change is some(one)
      and found.scope_2_location.change is some(other)
      and is_split(since.change, one, other)
  }

  scopes = survey.ledger.scopes()
  if scopes.is_empty() { return none }

  proof scopes_add_up(scopes, emissions, it => it.kg.units)
  covers = certificates.covers(survey, year)
  earlier_covers = baseline.map(since => certificates.covers(survey, since.year)) else []
  market = Market(survey.ledger, earlier_covers + covers)
  market_based = company.add_up(
    survey,
    Totals.sum,
    site => site.meters.map(meter => Totals.of(site.days(meter, year))),
    market,
  )

  changed = baseline.map(since => changes_in(survey, since.year, year, market, since.change))
  Scopes {
    scope_1: ScopeFigures {
      emissions: totals_in(1, scopes, emissions),
      change: changed?.scope_1.change,
    },
    scope_2_location: ScopeFigures {
      emissions: totals_in(2, scopes, emissions),
      change: changed?.scope_2_location.change,
    },
    scope_2_market: ScopeFigures {
      emissions: totals_in(2, scopes, market_based),
      change: changed?.scope_2_market.change,
    },
    certificates: covers,
  }
}

// `change` is the whole company's. Returns none while no supply has a scope.
pub fn of_change(survey: Survey, from: Year, to: Year, change: Breakdown<Change>) -> ScopeChanges? {
  claim (result is none) == survey.ledger.scopes().is_empty()
  claim if result is some(found) and are_all_known(survey.ledger.scopes(), change) {
    is_split(change, found.scope_1.change, found.scope_2_location.change)
  }

  if survey.ledger.scopes().is_empty() { return none }
  covers = [from, to].flat_map(year => certificates.covers(survey, year))
  changes_in(survey, from, to, Market(survey.ledger, covers), change)
}

// Each scope's part is picked out of a change for the whole company, so a sale or a purchase is
// still judged on all of a site's meters.
fn changes_in(
  survey: Survey,
  from: Year,
  to: Year,
  market: Market,
  change: Breakdown<Change>,
) -> ScopeChanges {
  claim if are_all_known(survey.ledger.scopes(), change) {
    is_split(change, result.scope_1.change, result.scope_2_location.change)
  }

  market_based = changes.between(survey, from, to, market)
  scopes = survey.ledger.scopes()
  proof scopes_add_up(scopes, change, it => it.causes.bought_kg.units)
  proof scopes_add_up(scopes, change, it => it.causes.sold_kg.units)
  proof scopes_add_up(scopes, change, it => it.causes.energy_use_kg.units)
  proof scopes_add_up(scopes, change, it => it.causes.factors_kg.units)
  ScopeChanges {
    scope_1: ScopeChange { change: change_in(1, scopes, change) },
    scope_2_location: ScopeChange { change: change_in(2, scopes, change) },
    scope_2_market: ScopeChange { change: change_in(2, scopes, market_based) },
  }
}

fn totals_in(
  scope: Scope,
  scopes: Map<Text, Scope>,
  whole: Breakdown<Totals>,
) -> Breakdown<Totals> {
  claim result.total.kg.units == amount_in(scope, scopes, whole, it => it.kg.units)

  own = whole.only(part => scopes.get(part.supply) == scope, Totals.sum)
  proof company.total_is_of_meters(own, it => it.kg.units)
  own
}

fn change_in(
  scope: Scope,
  scopes: Map<Text, Scope>,
  whole: Breakdown<Change>,
) -> Breakdown<Change> {
  claim result.total.causes.bought_kg.units
    == amount_in(scope, scopes, whole, it => it.causes.bought_kg.units)
  claim result.total.causes.sold_kg.units
    == amount_in(scope, scopes, whole, it => it.causes.sold_kg.units)
  claim result.total.causes.energy_use_kg.units
    == amount_in(scope, scopes, whole, it => it.causes.energy_use_kg.units)
  claim result.total.causes.factors_kg.units
    == amount_in(scope, scopes, whole, it => it.causes.factors_kg.units)

  own = whole.only(part => scopes.get(part.supply) == scope, Change.sum)
  proof company.total_is_of_meters(own, it => it.causes.bought_kg.units)
  proof company.total_is_of_meters(own, it => it.causes.sold_kg.units)
  proof company.total_is_of_meters(own, it => it.causes.energy_use_kg.units)
  proof company.total_is_of_meters(own, it => it.causes.factors_kg.units)
  own
}

spec fn amount_in<T>(
  scope: Scope,
  scopes: Map<Text, Scope>,
  whole: Breakdown<T>,
  amount: fn(T) -> Int,
) -> Int {
  whole.parts()
    .filter(part => scopes.get(part.supply) == scope)
    .sum(part => amount(part.figures.value))
}

pub spec fn are_all_known<T>(scopes: Map<Text, Scope>, whole: Breakdown<T>) -> Bool {
  whole.parts().all(part => scopes.has(part.supply))
}

// Each cause of the two scopes' changes adds up to that of all the meters in `whole`.
pub spec fn is_split(
  whole: Breakdown<Change>,
  one: Breakdown<Change>,
  other: Breakdown<Change>,
) -> Bool {
  (first, second) = (one.total.causes, other.total.causes)
  first.bought_kg.units + second.bought_kg.units
      == whole.over_meters(it => it.causes.bought_kg.units)
    and first.sold_kg.units + second.sold_kg.units
      == whole.over_meters(it => it.causes.sold_kg.units)
    and first.energy_use_kg.units + second.energy_use_kg.units
      == whole.over_meters(it => it.causes.energy_use_kg.units)
    and first.factors_kg.units + second.factors_kg.units
      == whole.over_meters(it => it.causes.factors_kg.units)
}

proof fn scopes_add_up<T>(scopes: Map<Text, Scope>, whole: Breakdown<T>, amount: fn(T) -> Int) {
  claim if are_all_known(scopes, whole) {
    amount_in(1, scopes, whole, amount) + amount_in(2, scopes, whole, amount)
      == whole.over_meters(amount)
  }

  each_is_in_one(scopes, whole.parts(), part => amount(part.figures.value))
}

proof fn each_is_in_one<T>(
  scopes: Map<Text, Scope>,
  parts: [MeterPart<T>],
  amount: fn(MeterPart<T>) -> Int,
) {
  claim if parts.all(part => scopes.has(part.supply)) {
    parts.filter(part => scopes.get(part.supply) == 1).sum(amount)
        + parts.filter(part => scopes.get(part.supply) == 2).sum(amount)
      == parts.sum(amount)
  }
}
