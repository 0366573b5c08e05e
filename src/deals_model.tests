// A slow model of the rules for deals in NOTES.md, and of each older method's. It works from dates
// and posted facts, and takes only each day's energy and records from the program.
import time { Date }
import ./emissions { Causes, Terms }
import ./facts { Fact, Share, Sourced }
import ./history { DayOfUse, History }
import ./ledger { Ledger }
import ./meter_days { MeterDay, Rates }
import ./methods { Method }
import ./model as slow { Period }
import ./samples { day, day_before }
import ./values { OwnedPercent, RecordId, Year }

// The first and last dates of the bill or the pair of readings that a day is taken from.
fn period_of(periods: [Period], of_day: DayOfUse) -> (Date, Date)? {
  period = try periods.first_where(period => period.records == of_day.records)
  (Date.from_day_number(period.first), Date.from_day_number(period.last))
}

// A sale is measured over the dates before it, and a purchase over the others.
fn is_measured_in(periods: [Period], days: [DayOfUse], deal: Date, is_sale: Bool) -> Bool {
  dates = days
    .map(each => each.date)
    .filter(date => ((date.month, date.day) < (deal.month, deal.day)) == is_sale)
  days.filter(each => dates.has(each.date)).all(each => match each.source {
    :out_of_service => true
    :bill | :readings =>
      period_of(periods, each) is some((first, last)) and dates.has(first) and dates.has(last)
    :estimated_bill | :seasonal_estimate | :no_evidence => false
  })
}

fn share_on(shares: [Sourced<Share>], date: Date) -> OwnedPercent {
  shares.last_where(each => each.fact.from <= date)?.fact.percent else 0
}

// The terms of a date, where a year with no 29 February uses nothing on it.
fn terms_on(days: [MeterDay], date: Date) -> Terms {
  latest = days.last_where(each => (each.date.month, each.date.day) <= (date.month, date.day))
    else panic("every year has a 1 January")
  Terms { ..latest.terms(), kwh: if latest.date.day == date.day { latest.kwh } else { 0 } }
}

// The bills and pairs of readings that the two years' days are taken or estimated from, and all
// that take a day from one of those that's actual.
fn periods_behind(
  posted: [Fact],
  history: History,
  from: Year,
  to: Year,
  method: Method,
) -> List<Period> {
  periods = slow.periods_of(posted, history.meter.meter, method)
  (used, samples) = (slow.usage(periods), slow.samples(posted, history.meter, method))
  var behind = Set<List<RecordId>>()
  for month in history.months(from) + history.months(to) {
    for each in month.days { behind.add(each.records) }
    estimate = month.estimate else continue
    sampled = samples.for_gap_in(month.month)
    expect sampled.size == estimate.sampled_days
    behind.extend(sampled.filter_map(number => used.get(number)?.records))
  }

  loop {
    (found, count) = (periods.filter(period => behind.has(period.records)), behind.size)
    for period in found.filter(period => period.source is not :estimated_bill) {
      for number in period.first..=period.last {
        behind.add(used.get(number)?.records else panic("the period covers it"))
      }
    }

    if behind.size == count { return found }
  }
}

pub fn causes_of(
  posted: [Fact],
  ledger: Ledger,
  history: History,
  whole_site: [History],
  from: Year,
  to: Year,
  method: Method,
) -> Causes {
  // The second and third releases judged each meter alone, and only by its sales.
  is_by_site = method is not :second_release | :third_release
  witnesses = whole_site.filter(each => is_by_site or each.meter == history.meter)

  (shares, factors) = (ledger.shares(history.meter.site), ledger.factors(history.meter.supply))
  rates = Rates { factors, contracts: none }
  earlier = meter_days.priced(history.days(from), shares, rates)
  later = meter_days.priced(history.days(to), shares, rates)
  dated = shares.map(each => each.fact.from)
  sales = dated.filter(date => share_on(shares, date) < share_on(shares, day_before(date)))
  purchases = dated.filter(date => share_on(shares, date) > share_on(shares, day_before(date)))
  own_sales = sales.filter(date => day("{to}-01-02") <= date <= day("{to}-12-31"))
  own_purchases =
    purchases.filter(date => is_by_site and day("{to}-01-02") <= date <= day("{to}-12-31"))
  are_all_measured = (own_sales + own_purchases).all(deal => witnesses.all(witness => {
    periods = slow.periods_of(posted, witness.meter.meter, method)
    [from, to].all(year => is_measured_in(periods, witness.days(year), deal, own_sales.has(deal)))
  }))

  counts_partial_sales = method is not :second_release | :third_release | :fourth_release
  later_sales = sales.filter(sale => {
    if sale.year <= to or (share_on(shares, sale) > 0 and not counts_partial_sales) { return false }
    witnesses.any(witness => {
      if method is :second_release {
        periods = slow.periods_of(posted, witness.meter.meter, method)
        history.days(to)
          .any(each => period_of(periods, each) is some((first, last)) and first <= sale <= last)
      } else {
        periods_behind(posted, witness, from, to, method)
          .any(period => sale.day_number() <= period.last)
      }
    })
  })

  lowest = later.map(each => share_on(shares, each.date)).min() else panic("a year has days")
  var causes = Causes {}
  for date in day("2020-01-01").through(day("2020-12-31")) {
    (before, after) = (terms_on(earlier, date), terms_on(later, date))
    var kept = after.percent
    for sale in later_sales { kept = min(kept, share_on(shares, sale)) }
    if is_by_site and not are_all_measured { kept = min(kept, lowest) }
    for sale in own_sales {
      if not are_all_measured and (date.month, date.day) < (sale.month, sale.day) {
        kept = min(kept, share_on(shares, sale))
      }
    }

    ownership = Terms { ..before, percent: after.percent }.kg() - before.kg()
    at_old_factor = Terms { ..after, kg_per_kwh: before.kg_per_kwh }.kg()
    causes.bought_kg += max(ownership, 0)
    causes.factors_kg += after.kg() - at_old_factor
    causes.energy_use_kg += Terms { ..before, kwh: after.kwh, percent: kept }.kg()
      - Terms { ..before, percent: kept }.kg()
  }

  rest =
    later.sum(each => each.kg) - earlier.sum(each => each.kg) - causes.bought_kg - causes.factors_kg
  has_sale = sales.any(date => day("{from}-01-02") <= date <= day("{to}-12-31"))
  if is_by_site and later_sales.is_empty() and not has_sale {
    causes.bought_kg += rest - causes.energy_use_kg
  } else {
    causes.sold_kg = min(rest - causes.energy_use_kg, 0)
    causes.energy_use_kg = rest - causes.sold_kg
  }

  causes
}
