// The market rates of scope 2 meters, which stand in for their factors in market-based figures.
import time { Date }
import ./facts { Factor, Meter, Sourced, Tariff }
import ./ledger { Ledger }
import ./values { KgPerKwh, RecordId }

// The supplies in scope 2.
pub type Market { supplies: Set<Text> }

pub fn Market.new(ledger: Ledger) -> Market {
  var supplies = Set<Text>()
  for supply, scope in ledger.scopes() {
    if scope == 2 { supplies.add(supply) }
  }

  Market { supplies }
}

// Returns none outside scope 2, where a meter keeps its factors.
pub fn Market.contracts(self, ledger: Ledger, meter: Meter) -> Contracts? {
  if not @supplies.has(meter.supply) { return none }
  Contracts { tariffs: ledger.tariffs(meter.meter) }
}

// What sets one meter's market rates. Its tariffs are in the order that they were posted.
pub type Contracts { tariffs: List<Sourced<Tariff>> }

// A day's market rate, and the tariff or factor that it comes from.
pub fn Contracts.rate_on(self, date: Date, factor: read Sourced<Factor>?) -> (KgPerKwh, RecordId?) {
  if @tariff_on(date) is some(tariff) { return (tariff.fact.kg_per_kwh, tariff.record) }
  found = factor else return (0, none)
  (found.fact.residual_kg_per_kwh else found.fact.kg_per_kwh, found.record)
}

fn Contracts.tariff_on(self, date: Date) -> read Sourced<Tariff>? {
  @tariffs.last_where(tariff => tariff.fact.first_day <= date <= tariff.fact.last_day)
}
