// Sets each supply's certificates against the energy that they may cover, over all of its sites.
import ./company
import ./facts { Certificate, Meter, Sourced }
import ./ledger { Ledger }
import ./market { Cover, Market }
import ./meter_days { Rates }
import ./survey { Survey }
import ./values { Kwh, Year }

// One for each supply that has certificates for the year, in order of name.
pub fn covers(survey: Survey, year: Year) -> List<Cover> {
  covers_from(held_in(survey.ledger, year), survey, year)
}

// The market for one supply's meters in one year. It reads no other supply's meters, and none at
// all unless this one has certificates that count.
pub fn market_of(ledger: Ledger, supply: Str, year: Year) -> Market {
  held = held_in(ledger, year).filter(found => found.fact.supply == supply)
  if held.is_empty() or ledger.scopes().get(supply) != 2 { return Market(ledger, []) }
  Market(ledger, covers_from(held, Survey(ledger, [year], only_supply: supply), year))
}

fn held_in(ledger: Ledger, year: Year) -> List<Sourced<Certificate>> {
  ledger.certificates().filter(found => found.fact.year == year)
}

fn covers_from(certificates: [Sourced<Certificate>], survey: Survey, year: Year) -> List<Cover> {
  by_supply = certificates
    .sorted_by(found => (found.fact.supply, found.record))
    .group_by(found => found.fact.supply)
  if by_supply.is_empty() { return [] }

  // Which days are eligible doesn't depend on certificates, so this market needs none.
  eligible = company.add_up<Kwh>(
    survey,
    parts => parts.sum(),
    site => site.meters.map(meter => {
      if by_supply.has(meter.supply) { site.eligible_kwh(meter, year) } else { 0 }
    }),
    Market(survey.ledger, []),
  )

  meters_by_supply = eligible.meters().group_by(part => part.supply)
  by_supply.map((supply, held) => {
    kwh = held.sum(found => found.fact.kwh)
    eligible_kwh = meters_by_supply.get(supply)?.sum(part => part.figures.value) else 0
    Cover {
      supply,
      year,
      records: held.map(found => found.record),
      kwh,
      eligible_kwh,
      unused_kwh: max(kwh - eligible_kwh, 0),
    }
  })
}

// If this is false, the meter's market rates for the year are the same without `covers`. It looks
// at no other site's records, so the answer can't give them away.
pub fn may_lower_rates(ledger: Ledger, meter: Meter, year: Year) -> Bool {
  is_certified = ledger.certificates().any(found => {
    found.fact.supply == meter.supply and found.fact.year == year and found.fact.kwh > 0
  })

  if not is_certified { return false }

  (factors, uncovered) = (ledger.factors(meter.supply), Market(ledger, []))
  rates = Rates { factors, contracts: uncovered.contracts(ledger, meter) }
  rates.has_one_to_lower(year, ledger.shares(meter.site))
}
