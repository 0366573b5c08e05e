// Gives each of a meter's days its share, its rate and so its emissions.
import time { Date }
import ./emissions { Terms }
import ./facts { are_in_order, Factor, Share, Sourced }
import ./history { DayOfUse, Source }
import ./market { Contracts }
import ./ownership
import ./values { Day, Kg, KgPerKwh, OwnedPercent, PostedKwh, RecordId, Year }

// `kwh` is all that the meter used, and `kg` is the company's part of the emissions. A day with no
// factor has none, and one with no share isn't owned.
pub data MeterDay {
  date: Date,
  kwh: PostedKwh,
  source: Source,
  kg_per_kwh: KgPerKwh,
  factor_record: RecordId?,
  percent: OwnedPercent,
  share_record: RecordId?,
  kg: Kg,
}

pub fn MeterDay.terms(self) -> Terms {
  Terms { kwh: @kwh, kg_per_kwh: @kg_per_kwh, percent: @percent }
}

// What a meter's energy is converted at. Its supply's factors are in order of date. If it has
// `contracts`, its days have their market rates in place of those factors.
pub data Rates { factors: [Sourced<Factor>], contracts: Contracts? }

fn Rates.on(self, date: Date, percent: OwnedPercent) -> (KgPerKwh, RecordId?) {
  factor = in_force(@factors, date, factor => factor.from)
  if @contracts is some(contracts) { return contracts.rate_on(date, percent, factor) }
  (factor?.fact.kg_per_kwh else 0, factor?.record)
}

// Whether any of the year's eligible days has a rate above 0. A day with no energy counts, since it
// shows its rate.
pub fn Rates.has_one_to_lower(self, year: Year, shares: [Sourced<Share>]) -> Bool {
  contracts = @contracts else return false
  Date { year, month: 1, day: 1 }.through(Date { year, month: 12, day: 31 }).any(date => {
    percent = in_force(shares, date, share => share.from)?.fact.percent else 0
    @on(date, percent).0 > 0 and contracts.is_eligible(date, percent)
  })
}

pub fn priced(used: [DayOfUse], shares: [Sourced<Share>], rates: Rates) -> List<MeterDay> {
  proved require are_in_order(shares)
  claim result.size == used.size
  claim every at, day in result {
    day.date == used[at].date
      and day.kwh == used[at].kwh
      and day.source == used[at].source
      and day.percent == ownership.share_on(shares, day.date)
      and day.kg == day.terms().kg()
  }

  used.map(day => priced_day(day.date, day.kwh, day.source, shares, rates))
}

pub fn priced_day(
  date: Date,
  kwh: PostedKwh,
  source: Source,
  shares: [Sourced<Share>],
  rates: Rates,
) -> MeterDay {
  proved require are_in_order(shares)
  claim result.date == date and result.kwh == kwh and result.source == source
  claim result.percent == ownership.share_on(shares, date) and result.kg == result.terms().kg()

  share = in_force(shares, date, share => share.from)
  percent = share?.fact.percent else 0
  (kg_per_kwh, factor_record) = rates.on(date, percent)
  MeterDay {
    date,
    kwh,
    source,
    kg_per_kwh,
    factor_record,
    percent,
    share_record: share?.record,
    kg: Terms { kwh, kg_per_kwh, percent }.kg(),
  }
}

fn in_force<T>(dated: [Sourced<T>], date: Date, start: fn(T) -> Day) -> read Sourced<T>? {
  dated.get(dated.partition_point(item => start(item.fact) <= date) - 1)
}

// Lines up the dates of any two years, by giving a short one a 29 February on which nothing is
// used.
pub fn with_leap_day(take days: List<MeterDay>) -> List<MeterDay> {
  claim result.sum(day => day.terms().kg().units) == (old days).sum(day => day.terms().kg().units)

  february_28 = 58
  if days.size == 365 {
    days.insert(february_28 + 1, MeterDay { ..days[february_28], kwh: 0, kg: 0 })
  }

  days
}
