// What each meter used on each day of a few years. A statement needs that for several figures, on
// two bases, and going through a meter's records costs far more than any of them. A survey lasts
// for one request, and its size doesn't depend on how many bills and readings there are.
import time { Date }
import ./facts { are_in_order, Factor, Meter, Share, Sourced }
import ./history { DayOfUse, History, Source }
import ./ledger { Ledger }
import ./meter_days { MeterDay, Rates }
import ./methods { current_method, Method }
import ./ownership
import ./values { Name, PostedKwh, Year }

// A year of one meter. The lists are apart because that takes half the memory. `horizon` is the
// latest of its days', if any has one, and otherwise comes before every date.
data YearOfUse { kwh: List<PostedKwh>, sources: List<Source>, horizon: Int }

fn YearOfUse.of(days: [DayOfUse]) -> YearOfUse {
  claim result.kwh == days.map(day => day.kwh) and result.sources == days.map(day => day.source)
  claim every date: Date {
    (date.day_number() < result.horizon) == days.any(day => day.depends_on(date))
  }

  YearOfUse {
    kwh: days.map(day => day.kwh),
    sources: days.map(day => day.source),
    horizon: days.filter_map(day => day.horizon).max() else Int.min_value(),
  }
}

// `meters_by_site` is in the statement's order, which is by site and then by meter.
pub type Survey {
  pub readonly ledger: Ledger,
  pub readonly method: Method,
  pub readonly meters_by_site: Map<Name, List<Meter>>,
  factors_by_supply: Map<Text, List<Sourced<Factor>>> = Map(),
  known: Map<(Meter, Year), YearOfUse> = Map(),
}
  claim every site, meters in @meters_by_site {
    every meter in meters { meter.site == site }
  }

  // It has nothing but what the records give.
  claim every key, use in @known {
    use == YearOfUse.of(from_records(@ledger, @method, key.0, key.1, @ledger.shares(key.0.site)))
  }

// Goes through each meter's records once, in the statement's order, and shows `visit` its history.
// It can then be asked about these years and no others. With `only_supply`, it leaves out the
// meters on any other.
pub fn Survey.new(
  ledger: Ledger,
  years: [Year],
  method: Method = current_method,
  only_supply: Str? = none,
  visit: fn(History) = ignore_history,
) -> Survey {
  claim identical(result.ledger, ledger.in_bulk()) and result.method == method

  in_bulk = ledger.in_bulk()
  meters_by_site = meters_of(in_bulk, only_supply)
  var survey = Survey { ledger: in_bulk, method, meters_by_site }
  for site, meters in meters_by_site {
    shares = survey.ledger.shares(site)
    for meter in meters { visit(survey.take_in(meter, shares, years)) }
  }

  survey
}

fn meters_of(ledger: Ledger, only_supply: Str?) -> Map<Name, List<Meter>> {
  claim every site, meters in result {
    every meter in meters { meter.site == site }
  }

  ledger.meters()
    .map(found => found.fact)
    .filter(meter => only_supply is none or only_supply == meter.supply)
    .sorted_by(meter => meter.site)
    .group_by(meter => meter.site)
}

fn Survey.take_in(edit self, meter: Meter, shares: [Sourced<Share>], years: [Year]) -> History {
  proved require shares == @ledger.shares(meter.site)

  _ = @factors_by_supply.get_or_insert_by(meter.supply, () => @ledger.factors(meter.supply))
  history = history_by(@method, @ledger, meter, shares)
  for year in years { @known[(meter, year)] = YearOfUse.of(history.days(year)) }
  history
}

pub fn ignore_history(_history: History) {}

pub fn Survey.factors(self, meter: Meter) -> [Sourced<Factor>] {
  @factors_by_supply.get(meter.supply) else panic("the meter was surveyed")
}

fn from_records(
  ledger: Ledger,
  method: Method,
  meter: Meter,
  year: Year,
  shares: [Sourced<Share>],
) -> List<DayOfUse> {
  proved require are_in_order(shares)

  history_by(method, ledger, meter, shares).days(year)
}

pub fn history_by(
  method: Method,
  ledger: Ledger,
  meter: Meter,
  shares: [Sourced<Share>],
) -> History {
  proved require are_in_order(shares)

  if method == current_method {
    History(ledger, meter, shares)
  } else {
    methods.old_history(method, ledger, meter, shares)
  }
}

fn Survey.use(self, meter: Meter, year: Year) -> read YearOfUse {
  claim result
    == YearOfUse.of(from_records(@ledger, @method, meter, year, @ledger.shares(meter.site)))

  @known.get((meter, year)) else panic("the meter and the year were surveyed")
}

pub fn Survey.days(
  self,
  meter: Meter,
  year: Year,
  shares: [Sourced<Share>],
  rates: Rates,
) -> List<MeterDay> {
  proved require shares == @ledger.shares(meter.site)
  spec own = from_records(@ledger, @method, meter, year, shares)
  claim result.size == own.size
  claim every at, day in result {
    day.date == own[at].date
      and day.kwh == own[at].kwh
      and day.source == own[at].source
      and day.percent == ownership.share_on(shares, day.date)
      and day.kg == day.terms().kg()
  }

  use = @use(meter, year)
  dates = Date { year, month: 1, day: 1 }.through(Date { year, month: 12, day: 31 })
  List.filled_by(
    dates.size,
    at => meter_days.priced_day(dates[at], use.kwh[at], use.sources[at], shares, rates),
  )
}

pub fn Survey.sources(self, meter: Meter, year: Year) -> [Source] { @use(meter, year).sources }

// The latest horizon of any of the year's days.
pub fn Survey.horizon(self, meter: Meter, year: Year) -> Int {
  claim every date: Date {
    (date.day_number() < result) == @depends_on(meter, year, date)
  }

  @use(meter, year).horizon
}

// What was used from this date on can affect one of the year's days.
pub spec fn Survey.depends_on(self, meter: Meter, year: Year, date: Date) -> Bool {
  from_records(@ledger, @method, meter, year, @ledger.shares(meter.site))
    .any(day => day.depends_on(date))
}
