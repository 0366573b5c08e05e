// Compares market-based figures with the slow model, on drawn companies. The model takes only each
// day's energy from the program.
import ./certificates
import ./companies { DrawnYear }
import ./company { Breakdown }
import ./comparison { Comparison }
import ./facts { Fact }
import ./meter_days { MeterDay }
import ./model
import ./samples { day, days_in, state_with }
import ./statement { Statement }
import ./survey { Survey }
import ./totals { Totals }
import ./values { Rate, Year }

fn market_of(ledger: Ledger, year: Year) -> Market {
  Market(ledger, certificates.covers(Survey(ledger, [year]), year))
}

fn eligible_wh(posted: [Fact], ledger: Ledger, supply: Str, year: Year) -> Int {
  facts = model.standing(posted)
  model.meters(posted).filter(meter => meter.supply == supply).sum(meter => {
    days_in(ledger, meter.meter, year)
      .filter(line => model.priced(facts, meter, line.date).is_eligible)
      .sum(line => (line.kwh.units * line.percent.units + 5_000) / 10_000)
  })
}

// The meter's days, as the model prices them.
fn modeled_days(posted: [Fact], ledger: Ledger, meter: Meter, year: Year) -> List<MeterDay> {
  facts = model.standing(posted)
  (_, certified) = model.certified(facts, meter.supply, year)
  eligible = eligible_wh(posted, ledger, meter.supply, year)
  days_in(ledger, meter.meter, year).map(line => {
    priced = model.priced(facts, meter, line.date)
    kg_per_kwh = Rate.units(model.after_certificates(priced, certified, eligible))
    repriced = MeterDay { ..line, kg_per_kwh, factor_record: priced.record }
    MeterDay { ..repriced, kg: repriced.terms().kg() }
  })
}

fn by_meter<T: Copy + Owned>(breakdown: Breakdown<T>) -> List<(Name, T)> {
  breakdown.sites.flat_map(site => site.meters.map(part => (copy part.meter, part.figures.value)))
}

fn meters_in(scope: Int, posted: [Fact]) -> List<Meter> {
  model.meters(posted)
    .filter(meter => model.scope(model.standing(posted), meter.supply) == scope)
    .sorted_by(meter => (meter.site, meter.meter))
}

test "market rates, each scope's meters and the certificates agree with the model" (
  seed: u32,
  year: DrawnYear,
) {
  posted = companies.with_contracts(seed)
  state = state_with(posted)
  ledger = Ledger.current(state)
  for meter in model.meters(posted) {
    expect days_in(ledger, meter.meter, year, market_of(ledger, year))
      == modeled_days(posted, ledger, meter, year)
    expect days_in(ledger, meter.meter, year, certificates.market_of(ledger, meter.supply, year))
      == modeled_days(posted, ledger, meter, year)
  }

  statement = Statement(ledger, year)
  expect (statement.scopes is not none)
    == model.standing(posted).any(((_, fact)) => fact is :supply(_))
  found = statement.scopes else return
  for (scope, figures) in [(1, found.scope_1), (2, found.scope_2_location)] {
    expect by_meter(figures.emissions) == meters_in(scope, posted)
      .map(it => (copy it.meter, Totals.of(days_in(ledger, it.meter, year))))
  }

  expect by_meter(found.scope_2_market.emissions) == meters_in(2, posted).map(meter => {
    (copy meter.meter, Totals.of(modeled_days(posted, ledger, meter, year)))
  })

  expect statement.omissions.filter(it => it.missing is :scope).filter_map(it => it.meter)
    == meters_in(0, posted).map(meter => meter.meter)

  expect found.certificates == ["gas", "grid", "steam"].filter_map(supply => {
    (records, wh) = model.certified(model.standing(posted), supply, year)
    if records.is_empty() { return none }
    (kwh, eligible_kwh) = (Kwh.units(wh), Kwh.units(eligible_wh(posted, ledger, supply, year)))
    Cover { supply, year, records, kwh, eligible_kwh, unused_kwh: kwh - min(kwh, eligible_kwh) }
  })
}

// Gives each meter a supply of its own, whose factors are the model's market rates for it.
fn rates_as_factors(posted: [Fact], ledger: Ledger, years: [Year]) -> List<Fact> {
  var twin = copy posted
  for meter in model.meters(posted) {
    twin.push(:meter(Meter { ..meter, supply: meter.meter }))
    days = years.flat_map(year => modeled_days(posted, ledger, meter, year))
    for run in days.chunks_by(line => line.kg_per_kwh) {
      MeterDay { date: from, kg_per_kwh, .. } = run[0]
      twin.push(:factor(Factor { supply: meter.meter, from, kg_per_kwh }))
    }
  }

  twin
}

test "a market-based change is what the company's would be with market rates for factors" (
  seed: u32,
  year: DrawnYear,
) {
  // No factor can stand for a day that has none, so every day gets one.
  posted = companies.with_contracts(seed) + ["grid", "gas"].map(supply => {
    Fact.factor(Factor { supply, from: day("1990-01-01"), kg_per_kwh: 0.3 })
  })

  state = state_with(posted)
  ledger = Ledger.current(state)
  statement = Statement(ledger, year)
  (since, found) = (statement.baseline else return, statement.scopes else return)

  twin = state_with(rates_as_factors(posted, ledger, [since.year, year]))
  expected = by_meter(Comparison(Ledger.current(twin), since.year, year).change)
    .filter(((name, _)) => meters_in(2, posted).any(meter => meter.meter == name))
  expect found.scope_2_market.change.map(change => by_meter(change)) == expected

  compared = Comparison(ledger, since.year, year).scopes else panic("it has scopes")
  expect found.scope_1.change == compared.scope_1.change
  expect found.scope_2_location.change == compared.scope_2_location.change
  expect found.scope_2_market.change == compared.scope_2_market.change
}

// This one knows nothing of E, so it would notice a mistake that the model shares.
test "certificates cover no more energy than they're for, and none that a tariff covers" (
  seed: u32,
  year: DrawnYear,
) {
  posted = companies.with_contracts(seed)
  state = state_with(posted)
  ledger = Ledger.current(state)
  for supply in ["grid", "gas"] {
    var covered_microwatt_hours = i128(0)
    for meter in model.meters(posted).filter(meter => meter.supply == supply) {
      uncovered = days_in(ledger, meter.meter, year, Market(ledger, []))
      for at, line in days_in(ledger, meter.meter, year, market_of(ledger, year)) {
        (full, rate) = (uncovered[at].kg_per_kwh.units, line.kg_per_kwh.units)
        if rate == full { continue }
        expect rate < full and ledger.fact(line.factor_record else 0) is some(:factor(_))
        covered_microwatt_hours += i128(line.terms().owned_kwh().units) * 1_000_000 * (full - rate)
          / full
      }
    }

    expect covered_microwatt_hours
      <= model.certified(model.standing(posted), supply, year).1 * 1_000_000
  }
}

test "certificates may lower just the rates that the model says, and change no other meter's" (
  seed: u32,
) {
  posted = companies.with_contracts(seed)
  (facts, state) = (model.standing(posted), state_with(posted))
  ledger = Ledger.current(state)
  for meter in model.meters(posted) {
    for year in 2023..=2026 {
      uncovered = days_in(ledger, meter.meter, year, Market(ledger, []))
      may_lower = model.certified(facts, meter.supply, year).1 > 0 and uncovered.any(line => {
        priced = model.priced(facts, meter, line.date)
        priced.is_eligible and priced.rate > 0
      })

      expect certificates.may_lower_rates(ledger, meter, year) == may_lower
      expect may_lower or days_in(ledger, meter.meter, year, market_of(ledger, year)) == uncovered
    }
  }
}
