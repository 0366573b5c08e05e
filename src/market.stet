// The market rates of scope 2 meters, which stand in for their factors in market-based figures.
import json { Json }
import time { Date }
import ./facts { Factor, Meter, Sourced, Tariff }
import ./ledger { Ledger }
import ./values { KgPerKwh, Kwh, Name, OwnedPercent, RecordId }

// A supply's certificates for one year. `kwh` is what they're for, and `eligible_kwh` is the
// company's part of the energy on that year's eligible days.
pub data Cover {
  supply: Name,
  year: Int = 0,
  records: List<RecordId>,
  kwh: Kwh,
  eligible_kwh: Kwh,
  unused_kwh: Kwh,
} where kwh >= 0 and eligible_kwh >= 0

pub Cover is Json { skip year }

// Rounding up keeps certificates from covering more than they're for.
fn Cover.applied_to(self, rate: KgPerKwh) -> KgPerKwh {
  claim @leaves(result, rate)

  // No more than C / E of a day's emissions is taken off, so no more than C of all E is covered.
  claim result <= rate
  claim (rate.units - result.units) * @eligible_kwh.units <= rate.units * @kwh.units

  if @eligible_kwh == 0 { return rate }
  if @kwh > @eligible_kwh { return 0 }
  rate.mul_div((@eligible_kwh - @kwh).units, @eligible_kwh.units, :ceiling)
    else panic("a part is no more than the whole")
}

// `left` is `rate` times (E - C) / E, rounded up.
spec fn Cover.leaves(self, left: KgPerKwh, rate: KgPerKwh) -> Bool {
  (certified, eligible) = (@kwh.units, @eligible_kwh.units)
  if eligible == 0 { return left == rate }
  (left.units - 1) * eligible < rate.units * max(eligible - certified, 0) <= left.units * eligible
}

// Each supply in scope 2, with its covers.
pub type Market { covers_by_supply: Map<Text, List<Cover>> }

// `covers` has to have those of every year whose rates will be asked for.
pub fn Market.new(ledger: Ledger, covers: [Cover]) -> Market {
  var covers_by_supply = Map<Text, List<Cover>>()
  for supply, scope in ledger.scopes() {
    if scope == 2 { covers_by_supply[supply] = [] }
  }

  for cover in covers {
    if edit covers_by_supply.get(cover.supply) is some(own) { own.push(cover) }
  }

  Market { covers_by_supply }
}

// Returns none outside scope 2, where a meter keeps its factors.
pub fn Market.contracts(self, ledger: Ledger, meter: Meter) -> Contracts? {
  covers = try @covers_by_supply.get(meter.supply)
  Contracts { tariffs: ledger.tariffs(meter.meter), covers }
}

// What sets one meter's market rates. Its tariffs are in the order that they were posted.
pub type Contracts { tariffs: List<Sourced<Tariff>>, covers: [Cover] }

// A day's market rate, and the tariff or factor that it comes from. `percent` is the day's share.
pub fn Contracts.rate_on(
  self,
  date: Date,
  percent: OwnedPercent,
  factor: read Sourced<Factor>?,
) -> (KgPerKwh, RecordId?) {
  // The last tariff that covers the day sets its rate, whatever the certificates.
  claim every at, tariff in @tariffs {
    if is_in(date, tariff.fact) and not @tariffs[at + 1..].any(later => is_in(date, later.fact)) {
      result.0 == tariff.fact.kg_per_kwh and result.1 == tariff.record
    }
  }

  // Otherwise its factor does, less that year's certificates if the site is owned.
  claim if not @tariffs.any(tariff => is_in(date, tariff.fact)) {
    full = factor?.fact.residual_kg_per_kwh else factor?.fact.kg_per_kwh else 0
    result.1 == factor?.record
      and if percent > 0 and @covers.first_where(each => each.year == date.year) is some(cover) {
        cover.leaves(result.0, full)
      } else {
        result.0 == full
      }
  }

  if @tariff_on(date) is some(tariff) { return (tariff.fact.kg_per_kwh, tariff.record) }
  found = factor else return (0, none)
  rate = found.fact.residual_kg_per_kwh else found.fact.kg_per_kwh
  if @covers.first_where(each => each.year == date.year) is some(cover)
      and @is_eligible(date, percent) {
    return (cover.applied_to(rate), found.record)
  }

  (rate, found.record)
}

// Unless a day is eligible, has a rate and is in a year with certificates, its rate is the same
// without `covers`, and so whatever other sites use.
pub proof fn covers_change_no_other_day(
  covered: Contracts,
  bare: Contracts,
  date: Date,
  percent: OwnedPercent,
  factor: read Sourced<Factor>?,
) {
  require bare.tariffs == covered.tariffs and bare.covers.is_empty()
  require not bare.is_eligible(date, percent)
    or bare.rate_on(date, percent, factor).0 == 0
    or covered.covers.all(cover => cover.year != date.year or cover.kwh == 0)

  claim covered.rate_on(date, percent, factor) == bare.rate_on(date, percent, factor)
}

// Whether certificates may cover a day's energy.
pub fn Contracts.is_eligible(self, date: Date, percent: OwnedPercent) -> Bool {
  claim result == (percent > 0 and not @tariffs.any(tariff => is_in(date, tariff.fact)))

  percent > 0 and @tariff_on(date) is none
}

spec fn is_in(date: Date, tariff: Tariff) -> Bool {
  not (date < tariff.first_day or tariff.last_day < date)
}

fn Contracts.tariff_on(self, date: Date) -> read Sourced<Tariff>? {
  @tariffs.last_where(tariff => tariff.fact.first_day <= date <= tariff.fact.last_day)
}
