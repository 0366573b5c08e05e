// A meter's year, day by day, with the records behind each figure.
import json { Json }
import time { Date, YearMonth }
import ./emissions { Terms }
import ./estimates { Estimate }
import ./facts { are_in_order, Bill, Factor, Meter, Share, Sourced }
import ./ledger { Ledger }
import ./market { Contracts, Market }
import ./methods { current_method, Method }
import ./ownership { Deal }
import ./timeline { Discrepancy, EvidenceKind, Timeline, was_measured }
import ./touching
import ./values { Day, Kg, KgPerKwh, Kwh, OwnedPercent, Percent, PostedKwh, RecordId, Year }

// Where a day's energy comes from.
pub table Source    | is_estimate: Bool {
  readings          | false
  bill              | false
  estimated_bill    | true
  seasonal_estimate | true
  no_evidence       | false
  out_of_service    | false
}

// `kwh` is all that the meter used, and `kg` is the company's part of the emissions. A day with no
// factor has none, and one with no share isn't owned. `horizon` is that of its evidence or its
// estimate, if it has either (see timeline.stet).
pub data MeterDay {
  date: Date,
  kwh: PostedKwh,
  source: Source,
  records: List<RecordId>,
  kg_per_kwh: KgPerKwh,
  factor_record: RecordId?,
  percent: OwnedPercent,
  share_record: RecordId?,
  kg: Kg,
  horizon: Int? = none,
}

pub MeterDay is Json { skip horizon }

pub fn MeterDay.terms(self) -> Terms {
  Terms { kwh: @kwh, kg_per_kwh: @kg_per_kwh, percent: @percent }
}

// Whether what was used from this date on can affect the day's energy.
pub fn MeterDay.depends_on(self, date: Date) -> Bool {
  @horizon is some(horizon) and date.day_number() < horizon
}

// Lines up the dates of any two years, by giving a short one a 29 February on which nothing is
// used.
pub fn with_leap_day(take days: List<MeterDay>) -> List<MeterDay> {
  claim result.sum(day => day.terms().kg().units) == (old days).sum(day => day.terms().kg().units)

  february_28 = 58
  if days.size == 365 {
    days.insert(february_28 + 1, MeterDay { ..days[february_28], kwh: 0, kg: 0 })
  }

  days
}

// `estimate` is what filled the month's gaps, if it has any.
pub data MeterMonth { month: YearMonth, estimate: Estimate?, days: List<MeterDay> }

// What a meter's energy is converted at. Its supply's factors are in order of date. If it has
// `contracts`, its days have their market rates in place of those factors.
pub data Rates { factors: [Sourced<Factor>], contracts: Contracts? }

fn Rates.on(self, date: Date, percent: OwnedPercent) -> (KgPerKwh, RecordId?) {
  factor = in_force(@factors, date, factor => factor.from)
  if @contracts is some(contracts) { return contracts.rate_on(date, percent, factor) }
  (factor?.fact.kg_per_kwh else 0, factor?.record)
}

// Gives a day its share, its rate and its emissions, but no records or horizon.
pub fn priced_day(
  date: Date,
  kwh: PostedKwh,
  source: Source,
  shares: [Sourced<Share>],
  rates: Rates,
) -> MeterDay {
  proved require are_in_order(shares)
  claim result.date == date and result.kwh == kwh and result.source == source
  claim result.percent == ownership.share_on(shares, date) and result.kg == result.terms().kg()

  share = in_force(shares, date, share => share.from)
  percent = share?.fact.percent else 0
  (kg_per_kwh, factor_record) = rates.on(date, percent)
  MeterDay {
    date,
    kwh,
    source,
    records: [],
    kg_per_kwh,
    factor_record,
    percent,
    share_record: share?.record,
    kg: Terms { kwh, kg_per_kwh, percent }.kg(),
  }
}

// All that's known of a meter. Its site's shares are in order of date.
pub type History {
  pub readonly meter: Meter,
  pub readonly timeline: Timeline,
  pub readonly shares: [Sourced<Share>],
  rates: Rates,
  deals: List<Deal>,
  sales: List<Deal>,
}
  claim are_in_order(@shares)

pub fn History.new(
  ledger: Ledger,
  meter: Meter,
  shares: [Sourced<Share>],
  factors: [Sourced<Factor>],
  method: Method = current_method,
  market: read Market? = none,
) -> History {
  proved require are_in_order(shares)
  claim identical(
    result.timeline,
    Timeline(as_counted(ledger.bills(meter.meter), method), ledger.readings(meter.meter)),
  )
  claim result.meter == meter and result.shares == shares
  claim every day: Int {
    if was_measured(day, ledger.bills(meter.meter), ledger.readings(meter.meter)) {
      result.timeline.measures(day)
    }
  }

  timeline = Timeline(as_counted(ledger.bills(meter.meter), method), ledger.readings(meter.meter))
  deals = ownership.deals(shares)
  rates = Rates { factors, contracts: market?.contracts(ledger, meter) }

  // The first four methods filled gaps without regard to partial sales.
  sales = if method.is_before(:fifth_release) {
    []
  } else {
    deals.filter(deal => deal.kind is :sale)
  }

  History { meter, timeline, shares, rates, deals, sales }
}

fn as_counted(take bills: List<Sourced<Bill>>, method: Method) -> List<Sourced<Bill>> {
  claim if method is :first_release | :second_release | :third_release {
    result == old bills
  } else {
    result == touching.shortened(old bills)
  }

  if method.is_before(:fourth_release) { bills } else { touching.shortened(bills) }
}

pub fn History.days(self, year: Year) -> List<MeterDay> {
  claim @accounts_for_each(result, start_of(year, 1), start_of(year, 13))

  // A day that was measured is never an estimate or a gap.
  claim every day in result {
    if @timeline.measures(day.date.day_number()) { day.source is :bill | :readings }
  }

  var days = List<MeterDay>()
  for at, month in take @months(year) {
    invariant @accounts_for_each(days, start_of(year, 1), start_of(year, at + 1))

    days.append(take month.days)
  }

  days
}

pub fn History.months(self, year: Year) -> List<MeterMonth> {
  claim result.size == 12
  claim every at, part in result {
    @accounts_for_each(part.days, start_of(year, at + 1), start_of(year, at + 2))
  }

  List.filled_by(12, at => @month(YearMonth { year, month: at + 1 }))
}

// Whether any eligible day has a rate above 0. A day with no energy counts, since it shows its
// rate.
pub fn History.has_rate_to_lower(self, year: Year) -> Bool {
  contracts = @rates.contracts else return false
  @days(year).any(day => day.kg_per_kwh > 0 and contracts.is_eligible(day.date, day.percent))
}

pub fn History.discrepancies(self, year: Year) -> List<Discrepancy> {
  (january, december) = (YearMonth { year, month: 1 }, YearMonth { year, month: 12 })
  @timeline.discrepancies(january.first_day().day_number(), december.last_day().day_number() + 1)
}

// A day that has evidence shows exactly what that gives it, and only a gap has a seasonal estimate.
spec fn History.accounts_for(self, day: MeterDay) -> Bool {
  day.percent == ownership.share_on(@shares, day.date)
    and day.kg == day.terms().kg()
    and match @timeline.usage_on(day.date.day_number()) {
      some(usage) => day.kwh == usage.kwh
        and day.records == usage.evidence.records
        and day.horizon == usage.horizon
        and match usage.evidence.kind {
          :readings => day.source is :readings
          :bill => day.source is :bill
          :estimated_bill => day.source is :estimated_bill
        }
      none => day.records.is_empty()
        and (day.source is :seasonal_estimate
          or (day.kwh == 0 and day.source is :no_evidence | :out_of_service))
    }
}

// `days` has each of the days `start..end` once, in order.
spec fn History.accounts_for_each(self, days: [MeterDay], start: Int, end: Int) -> Bool {
  days.size == end - start
    and every at, day in days { day.date.day_number() == start + at and @accounts_for(day) }
}

// The number of a month's first day, where month 13 is the next January.
spec fn start_of(year: time.Year, month: Int) -> Int {
  if 1 <= month <= 12 {
    Date { year, month, day: 1 }.day_number()
  } else {
    Date { year, month: 12, day: 31 }.day_number() + 1
  }
}

fn History.month(self, month: YearMonth) -> MeterMonth {
  claim @accounts_for_each(
    result.days,
    start_of(month.year, month.month),
    start_of(month.year, month.month + 1),
  )

  dates = month.first_day().through(month.last_day())
  has_gap =
    dates.any(date => @is_in_service(date) and @timeline.usage_on(date.day_number()) is none)
  estimate = if has_gap { @estimate(month) } else { none }
  days = dates.map(date => @day(date, estimate))
  MeterMonth { month, estimate, days }
}

// A building may stand empty once it's wholly sold or closed. Filling earlier gaps from that time
// would show the sale as a saving, so it's sampled only if there's nothing else. The time after a
// partial sale is sampled only if it's a better match for the month than any before.
fn History.estimate(self, month: YearMonth) -> Estimate? {
  next_sale = @sales.get(@sales.partition_point(sale => sale.date <= month.first_day()))?.date
  estimates.for_month(
    @timeline,
    month,
    date => @is_in_service(date) and not @is_wholly_sold(date),
    next_sale,
  ) else estimates.for_month(@timeline, month, _ => true)
}

fn History.is_wholly_sold(self, date: Date) -> Bool {
  latest = @deals.get(@deals.partition_point(deal => deal.date <= date) - 1) else return false
  latest.is_whole_sale()
}

fn History.day(self, date: Date, estimate: Estimate?) -> MeterDay {
  claim result.date == date and @accounts_for(result)

  (kwh, source, records, horizon) = @energy_on(date, estimate)
  MeterDay { ..priced_day(date, kwh, source, @shares, @rates), records, horizon }
}

// Evidence counts even outside the meter's service, so that a bill never loses part of its total.
fn History.energy_on(self, date: Date, estimate: Estimate?) -> (Kwh, Source, List<RecordId>, Int?) {
  if @timeline.usage_on(date.day_number()) is some(usage) {
    return (usage.kwh, source_of(usage.evidence.kind), usage.evidence.records, usage.horizon)
  }

  if not @is_in_service(date) { return (0, :out_of_service, [], none) }
  found = estimate else return (0, :no_evidence, [], none)
  (found.daily_kwh, :seasonal_estimate, [], found.horizon)
}

table source_of(kind: EvidenceKind) -> Source {
  :readings       => :readings
  :bill           => :bill
  :estimated_bill => :estimated_bill
}

fn History.is_in_service(self, date: Date) -> Bool {
  is_early = @meter.first_day is some(first) and date < first
  is_late = @meter.last_day is some(last) and date > last
  not (is_early or is_late)
}

fn in_force<T>(dated: [Sourced<T>], date: Date, start: fn(T) -> Day) -> read Sourced<T>? {
  dated.get(dated.partition_point(item => start(item.fact) <= date) - 1)
}

// The company's part of some days' energy and emissions. `estimated_percent` is of the emissions.
pub data Totals is Json {
  kwh: Kwh = 0,
  estimated_kwh: Kwh = 0,
  kg: Kg = 0,
  estimated_kg: Kg = 0,
  estimated_percent: Percent = 0,
}

pub fn Totals.of(days: [MeterDay]) -> Totals {
  claim result.kg.units == days.sum(day => day.kg.units)
  claim result.kwh.units == days.sum(day => day.terms().owned_kwh().units)
  claim result.estimated_kg.units
    == days.sum(day => if day.source is :estimated_bill | :seasonal_estimate {
      day.kg.units
    } else {
      0
    })

  var sums = Totals {}
  for day in days {
    kwh = day.terms().owned_kwh()
    sums.kwh += kwh
    sums.kg += day.kg
    if day.source.is_estimate {
      sums.estimated_kwh += kwh
      sums.estimated_kg += day.kg
    }
  }

  sums.update_percent()
  sums
}

pub fn Totals.sum(parts: [Totals]) -> Totals {
  claim result.kg.units == parts.sum(part => part.kg.units)
  claim result.kwh.units == parts.sum(part => part.kwh.units)
  claim result.estimated_kg.units == parts.sum(part => part.estimated_kg.units)

  var sums = Totals {}
  for part in parts {
    sums.kwh += part.kwh
    sums.estimated_kwh += part.estimated_kwh
    sums.kg += part.kg
    sums.estimated_kg += part.estimated_kg
  }

  sums.update_percent()
  sums
}

fn Totals.update_percent(edit self) {
  if @kg == 0 { return }
  @estimated_percent = Percent(100).mul_div(@estimated_kg.units, @kg.units, :half_even)
    else panic("a part is no more than the whole")
}
