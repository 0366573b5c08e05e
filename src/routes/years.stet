// The routes that show a year's figures. Each gives the current view, or with `?revision=` an
// earlier one.
import error
import json { Json }
import time { Date, YearMonth }
import server/http { Request, SignedIn }
import server/verbs { Verbs }
import /src/access { Person }
import /src/certificates
import /src/comparison { Comparison }
import /src/estimates { Estimate }
import /src/facts { Meter, Sourced }
import /src/history { History, MonthOfUse, Source }
import /src/ledger { Ledger }
import /src/market { Market }
import /src/meter_days { MeterDay, Rates }
import /src/state { database, State }
import /src/statement { Statement }
import /src/timeline { Discrepancy }
import /src/totals { Totals }
import /src/values { Kg, KgPerKwh, Kwh, Name, OwnedPercent, RecordId, Year }

pub fn add_routes(edit router: http.Router<Text>) {
  router.read("GET /years/:year", show_year)
  router.read("GET /years/:year/since/:from", show_change)
  router.read("GET /years/:year/meters/:meter", show_meter)
}

data AsOf is http.Query { revision: RecordId? }

fn AsOf.ledger(self, state: State) -> Ledger {
  Ledger.at(state, @revision else state.revision)
    else fail error.not_found("There's no such revision.")
}

fn show_year(caller: SignedIn<Text>, request: Request, year: Year, as_of: AsOf) -> Statement {
  database.read(request, state => {
    access.person(state, caller).permit_company_figures()
    Statement(as_of.ledger(state), year)
  })
}

fn show_change(
  caller: SignedIn<Text>,
  request: Request,
  year: Year,
  from: Year,
  as_of: AsOf,
) -> Comparison {
  database.read(request, state => {
    access.person(state, caller).permit_company_figures()
    error.check(from < year, "A year is compared with an earlier one.", code: "ends_before_start")
    Comparison(as_of.ledger(state), from, year)
  })
}

data MeterReply is Json {
  meter: Name,
  meter_record: RecordId,
  year: Year,
  revision: RecordId,
  total: Totals,
  discrepancies: List<Discrepancy>,
  months: List<MonthReply>,
}

// `metered_kwh` is all that the meter used, and `total` is the company's part.
data MonthReply is Json {
  month: YearMonth,
  metered_kwh: Kwh,
  total: Totals,
  estimate: Estimate?,
  days: List<DayReply>,
}

// A `MeterDay`, with the records that its energy is taken from.
data DayReply is Json {
  date: Date,
  kwh: Kwh,
  source: Source,
  records: List<RecordId>,
  kg_per_kwh: KgPerKwh,
  factor_record: RecordId?,
  percent: OwnedPercent,
  share_record: RecordId?,
  kg: Kg,
}

type Basis = location | market
data OnBasis is http.Query { basis: Basis = :location }

fn show_meter(
  caller: SignedIn<Text>,
  request: Request,
  year: Year,
  meter: Str,
  as_of: AsOf,
  on: OnBasis,
) -> MeterReply {
  claim before meter_reply(ledger, found, _, _) {
    access.Person.sees(_, ledger, :meter(found.fact)) returned true
  }

  database.read(request, state => {
    person = access.person(state, caller)
    ledger = as_of.ledger(state)
    found = error.found(ledger.meter(meter))
    if not person.sees(ledger, :meter(found.fact)) { fail error.not_found() }
    market = if on.basis is :market { market_for(person, ledger, found.fact, year) } else { none }
    meter_reply(ledger, found, year, market)
  })
}

// A rate that certificates lower depends on what every site used, and would give that away. So
// anyone who can't see them all gets a meter's rates only where certificates make no difference.
fn market_for(person: Person, ledger: Ledger, meter: Meter, year: Year) -> Market {
  claim fails
    == (not person.sees_every_site(ledger) and certificates.may_lower_rates(ledger, meter, year))

  if person.sees_every_site(ledger) { return certificates.market_of(ledger, meter.supply, year) }

  if certificates.may_lower_rates(ledger, meter, year) {
    fail error.forbidden(
      "Certificates make this year's market rates depend on sites that your key doesn't have.",
      code: "not_allowed",
    )
  }

  Market(ledger, [])
}

fn meter_reply(
  ledger: Ledger,
  found: Sourced<Meter>,
  year: Year,
  market: read Market? = none,
) -> MeterReply {
  (shares, factors) = (ledger.shares(found.fact.site), ledger.factors(found.fact.supply))
  rates = Rates { factors, contracts: market?.contracts(ledger, found.fact) }
  history = History(ledger, found.fact, shares)
  MeterReply {
    meter: found.fact.meter,
    meter_record: found.record,
    year,
    revision: ledger.revision,
    total: Totals.of(meter_days.priced(history.days(year), shares, rates)),
    discrepancies: history.discrepancies(year),
    months: history.months(year)
      .map(used => month_reply(used, meter_days.priced(used.days, shares, rates))),
  }
}

fn month_reply(used: MonthOfUse, days: [MeterDay]) -> MonthReply {
  MonthReply {
    month: used.month,
    metered_kwh: days.sum(day => day.kwh),
    total: Totals.of(days),
    estimate: used.estimate,
    days: List.filled_by(days.size, at => day_reply(days[at], used.days[at].records)),
  }
}

fn day_reply(day: MeterDay, take records: List<RecordId>) -> DayReply {
  MeterDay { date, kwh, source, kg_per_kwh, factor_record, percent, share_record, kg } = day
  DayReply { date, kwh, source, records, kg_per_kwh, factor_record, percent, share_record, kg }
}
