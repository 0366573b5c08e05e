// What each meter used on each day of a few years. A statement needs that for several figures, on
// two bases, and going through a meter's records costs far more than any of them. A survey lasts
// for one request, and its size doesn't depend on how many records there are.
import time { Date }
import ./facts { are_in_order, Meter, Share, Sourced }
import ./ledger { Ledger }
import ./meter_days { History, MeterDay, Rates, Source }
import ./ownership
import ./values { current_method, Method, PostedKwh, Year }

// A year of one meter. The lists are apart because that takes half the memory. `horizon` is the
// latest of its days', if any has one, and otherwise comes before every date.
data YearOfUse { kwh: List<PostedKwh>, sources: List<Source>, horizon: Int }

fn YearOfUse.of(days: [MeterDay]) -> YearOfUse {
  claim result.kwh == days.map(day => day.kwh) and result.sources == days.map(day => day.source)
  claim every date: Date {
    (date.day_number() < result.horizon) == days.any(day => day.depends_on(date))
  }

  YearOfUse {
    kwh: days.map(day => day.kwh),
    sources: days.map(day => day.source),
    horizon: days.filter_map(day => day.horizon).max() else Int.min_value(),
  }
}

pub type Survey {
  pub readonly ledger: Ledger,
  pub readonly method: Method,
  known: Map<(Meter, Year), YearOfUse> = Map(),
}
  // It has nothing but what the records give.
  claim every key, use in @known {
    use == YearOfUse.of(from_records(@ledger, @method, key.0, key.1, @ledger.shares(key.0.site)))
  }

pub fn Survey.new(ledger: Ledger, method: Method = current_method) -> Survey {
  Survey { ledger, method }
}

// Goes through each meter's records once, in the statement's order, and shows `visit` its history.
// Any other year is worked out each time that it's asked for.
pub fn Survey.take_in(edit self, years: [Year], visit: fn(History)) {
  all_meters = @ledger.meters().map(found => found.fact).sorted_by(meter => meter.site)
  for site, meters in all_meters.group_by(meter => meter.site) {
    shares = @ledger.shares(site)
    for meter in meters {
      history = History(@ledger, meter, shares, [], @method)
      for year in years { @known[(meter, year)] = YearOfUse.of(history.days(year)) }
      visit(history)
    }
  }
}

// A meter's days with no factors, on which their energy doesn't depend.
fn from_records(
  ledger: Ledger,
  method: Method,
  meter: Meter,
  year: Year,
  shares: [Sourced<Share>],
) -> List<MeterDay> {
  proved require are_in_order(shares)

  History(ledger, meter, shares, [], method).days(year)
}

fn Survey.use(self, meter: Meter, year: Year, shares: [Sourced<Share>]) -> YearOfUse {
  proved require shares == @ledger.shares(meter.site)
  claim result == YearOfUse.of(from_records(@ledger, @method, meter, year, shares))

  @known.get((meter, year)) else YearOfUse.of(from_records(@ledger, @method, meter, year, shares))
}

// These name no records, and have no horizons.
pub fn Survey.days(
  self,
  meter: Meter,
  year: Year,
  shares: [Sourced<Share>],
  rates: Rates,
) -> List<MeterDay> {
  proved require shares == @ledger.shares(meter.site)
  spec own = from_records(@ledger, @method, meter, year, shares)
  claim result.size == own.size
  claim every at, day in result {
    day.date == own[at].date
      and day.kwh == own[at].kwh
      and day.source == own[at].source
      and day.percent == ownership.share_on(shares, day.date)
      and day.kg == day.terms().kg()
  }

  use = @use(meter, year, shares)
  dates = Date { year, month: 1, day: 1 }.through(Date { year, month: 12, day: 31 })
  List.filled_by(
    dates.size,
    at => meter_days.priced_day(dates[at], use.kwh[at], use.sources[at], shares, rates),
  )
}

// The latest horizon of any of the year's days.
pub fn Survey.horizon(self, meter: Meter, year: Year, shares: [Sourced<Share>]) -> Int {
  proved require shares == @ledger.shares(meter.site)
  claim every date: Date {
    (date.day_number() < result) == @depends_on(meter, year, date)
  }

  @use(meter, year, shares).horizon
}

// What was used from this date on can affect one of the year's days.
pub spec fn Survey.depends_on(self, meter: Meter, year: Year, date: Date) -> Bool {
  from_records(@ledger, @method, meter, year, @ledger.shares(meter.site))
    .any(day => day.depends_on(date))
}
