// What a meter used on each day, with the records behind it. No factor or tariff affects that.
import time { Date, YearMonth }
import ./estimates { Estimate }
import ./facts { are_in_order, Meter, Share, Sourced }
import ./ledger { Ledger }
import ./ownership { Deal }
import ./timeline { Discrepancy, EvidenceKind, Timeline, was_measured }
import ./touching
import ./values { PostedKwh, RecordId, Year }

// Where a day's energy comes from.
pub table Source    | is_estimate: Bool {
  readings          | false
  bill              | false
  estimated_bill    | true
  seasonal_estimate | true
  no_evidence       | false
  out_of_service    | false
}

// `kwh` is all that the meter used, whoever owned it. `horizon` is that of its evidence or its
// estimate, if it has either (see timeline.stet).
pub data DayOfUse {
  date: Date,
  kwh: PostedKwh,
  source: Source,
  records: List<RecordId> = [],
  horizon: Int? = none,
}

// Whether what was used from this date on can affect the day's energy.
pub fn DayOfUse.depends_on(self, date: Date) -> Bool {
  @horizon is some(horizon) and date.day_number() < horizon
}

// `estimate` is what filled the month's gaps, if it has any.
pub data MonthOfUse { month: YearMonth, estimate: Estimate?, days: List<DayOfUse> }

// All that's known of a meter's use. Its site's `deals`, and the `sales` among them, decide what
// may fill a gap. Both are in order of date.
pub data History { meter: Meter, timeline: Timeline, deals: List<Deal>, sales: List<Deal> }

pub fn History.new(ledger: Ledger, meter: Meter, shares: [Sourced<Share>]) -> History {
  proved require are_in_order(shares)
  claim identical(
    result.timeline,
    Timeline(touching.shortened(ledger.bills(meter.meter)), ledger.readings(meter.meter)),
  )
  claim result.meter == meter and result.deals == ownership.deals(shares)
  claim every day: Int {
    if was_measured(day, ledger.bills(meter.meter), ledger.readings(meter.meter)) {
      result.timeline.measures(day)
    }
  }

  timeline = Timeline(touching.shortened(ledger.bills(meter.meter)), ledger.readings(meter.meter))
  deals = ownership.deals(shares)
  History { meter, timeline, sales: deals.filter(deal => deal.kind is :sale), deals }
}

pub fn History.days(self, year: Year) -> List<DayOfUse> {
  claim @accounts_for_each(result, start_of(year, 1), start_of(year, 13))

  // A day that was measured is never an estimate or a gap.
  claim every day in result {
    if @timeline.measures(day.date.day_number()) { day.source is :bill | :readings }
  }

  var days = List<DayOfUse>()
  for at, month in take @months(year) {
    invariant @accounts_for_each(days, start_of(year, 1), start_of(year, at + 1))

    days.append(take month.days)
  }

  days
}

pub fn History.months(self, year: Year) -> List<MonthOfUse> {
  claim result.size == 12
  claim every at, part in result {
    @accounts_for_each(part.days, start_of(year, at + 1), start_of(year, at + 2))
  }

  List.filled_by(12, at => @month(YearMonth { year, month: at + 1 }))
}

pub fn History.discrepancies(self, year: Year) -> List<Discrepancy> {
  (january, december) = (YearMonth { year, month: 1 }, YearMonth { year, month: 12 })
  @timeline.discrepancies(january.first_day().day_number(), december.last_day().day_number() + 1)
}

// A day that has evidence shows exactly what that gives it, and only a gap has a seasonal estimate.
spec fn History.accounts_for(self, day: DayOfUse) -> Bool {
  match @timeline.usage_on(day.date.day_number()) {
    some(usage) => day.kwh == usage.kwh
      and day.records == usage.evidence.records
      and day.horizon == usage.horizon
      and match usage.evidence.kind {
        :readings => day.source is :readings
        :bill => day.source is :bill
        :estimated_bill => day.source is :estimated_bill
      }
    none => day.records.is_empty()
      and (day.source is :seasonal_estimate
        or (day.kwh == 0 and day.source is :no_evidence | :out_of_service))
  }
}

// `days` has each of the days `start..end` once, in order.
spec fn History.accounts_for_each(self, days: [DayOfUse], start: Int, end: Int) -> Bool {
  days.size == end - start
    and every at, day in days { day.date.day_number() == start + at and @accounts_for(day) }
}

// The number of a month's first day, where month 13 is the next January.
spec fn start_of(year: time.Year, month: Int) -> Int {
  if 1 <= month <= 12 {
    Date { year, month, day: 1 }.day_number()
  } else {
    Date { year, month: 12, day: 31 }.day_number() + 1
  }
}

fn History.month(self, month: YearMonth) -> MonthOfUse {
  claim @accounts_for_each(
    result.days,
    start_of(month.year, month.month),
    start_of(month.year, month.month + 1),
  )

  dates = month.first_day().through(month.last_day())
  has_gap =
    dates.any(date => @is_in_service(date) and @timeline.usage_on(date.day_number()) is none)
  estimate = if has_gap { @estimate(month) } else { none }
  days = dates.map(date => @day(date, estimate))
  MonthOfUse { month, estimate, days }
}

// A building may stand empty once it's wholly sold or closed. Filling earlier gaps from that time
// would show the sale as a saving, so it's sampled only if there's nothing else. The time after a
// partial sale is sampled only if it's a better match for the month than any before.
fn History.estimate(self, month: YearMonth) -> Estimate? {
  next_sale = @sales.get(@sales.partition_point(sale => sale.date <= month.first_day()))?.date
  estimates.for_month(
    @timeline,
    month,
    date => @is_in_service(date) and not @is_wholly_sold(date),
    next_sale,
  ) else estimates.for_month(@timeline, month, _ => true)
}

fn History.is_wholly_sold(self, date: Date) -> Bool {
  latest = @deals.get(@deals.partition_point(deal => deal.date <= date) - 1) else return false
  latest.is_whole_sale()
}

// Evidence counts even outside the meter's service, so that a bill never loses part of its total.
fn History.day(self, date: Date, estimate: Estimate?) -> DayOfUse {
  claim result.date == date and @accounts_for(result)

  if @timeline.usage_on(date.day_number()) is some(usage) {
    (source, records) = (source_of(usage.evidence.kind), usage.evidence.records)
    return DayOfUse { date, kwh: usage.kwh, source, records, horizon: usage.horizon }
  }

  if not @is_in_service(date) { return DayOfUse { date, kwh: 0, source: :out_of_service } }
  found = estimate else return DayOfUse { date, kwh: 0, source: :no_evidence }
  DayOfUse { date, kwh: found.daily_kwh, source: :seasonal_estimate, horizon: found.horizon }
}

table source_of(kind: EvidenceKind) -> Source {
  :readings       => :readings
  :bill           => :bill
  :estimated_bill => :estimated_bill
}

fn History.is_in_service(self, date: Date) -> Bool {
  is_early = @meter.first_day is some(first) and date < first
  is_late = @meter.last_day is some(last) and date > last
  not (is_early or is_late)
}
