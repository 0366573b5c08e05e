// Short ways to write facts in a test, and the small companies that tests start from.
import time { Date }
import ./comparison { Comparison }
import ./facts {
  Baseline, Bill, Certificate, Fact, Factor, Meter, Reading, Share, Site, Supply, Tariff,
  Withdrawal,
}
import ./history { History }
import ./ledger { Ledger }
import ./market { Market }
import ./meter_days { MeterDay, Rates }
import ./methods { current_method, Method }
import ./posting
import ./state { Record, State }
import ./statement { Statement }
import ./timeline { Timeline }
import ./values { Day, KgPerKwh, OwnedPercent, PostedKwh, RecordId, Scope, Year }

pub fn day(text: Str) -> Day { Date.read(text) else panic("that isn't a date") }

pub fn day_before(date: Date) -> Date { Date.from_day_number(date.day_number() - 1) }

pub fn site(name: Str) -> Fact { :site(Site { site: name, name: "Site {name}" }) }

pub fn meter(name: Str, at_site: Str) -> Fact {
  :meter(Meter { meter: name, site: at_site, supply: "grid" })
}

pub fn bill(first: Str, last: Str, kwh: PostedKwh, on: Str = "m") -> Fact {
  :bill(Bill { meter: on, first_day: day(first), last_day: day(last), kwh })
}

pub fn estimated_bill(first: Str, last: Str, kwh: PostedKwh, on: Str = "m") -> Fact {
  :bill(Bill { meter: on, first_day: day(first), last_day: day(last), kwh, is_estimate: true })
}

pub fn reading(
  date: Str,
  kwh: PostedKwh,
  restarts_at_kwh: PostedKwh? = none,
  on: Str = "m",
) -> Fact {
  :reading(Reading { meter: on, date: day(date), kwh, restarts_at_kwh })
}

pub fn share(of_site: Str, from: Str, percent: OwnedPercent) -> Fact {
  :share(Share { site: of_site, from: day(from), percent })
}

pub fn factor(from: Str, kg_per_kwh: KgPerKwh) -> Fact {
  :factor(Factor { supply: "grid", from: day(from), kg_per_kwh })
}

pub fn supply(name: Str, scope: Scope) -> Fact { :supply(Supply { supply: name, scope }) }

pub fn tariff(first: Str, last: Str, kg_per_kwh: KgPerKwh, on: Str = "m") -> Fact {
  :tariff(Tariff { meter: on, first_day: day(first), last_day: day(last), kg_per_kwh })
}

pub fn certificate(name: Str, year: Year, kwh: PostedKwh, of_supply: Str = "grid") -> Fact {
  :certificate(Certificate { certificate: name, supply: of_supply, year, kwh })
}

pub fn withdrawal(record: RecordId) -> Fact {
  :withdrawal(Withdrawal { record, reason: "a mistake" })
}

pub fn add(edit state: State, fact: Fact) -> RecordId {
  posting.post(edit state, Record {
    fact,
    posted_by: "ann",
    posted_at: day("2027-03-01").start_of_day(),
  })
}

// The facts get the ids 1, 2, 3 and so on.
pub fn state_with(posted: [Fact]) -> State {
  var state = State {}
  for fact in posted { _ = add(edit state, fact) }
  state
}

// The site leeds and its meter m, after which the facts get the ids 3, 4, 5 and so on.
pub fn leeds_with(posted: List<Fact>) -> State {
  state_with([site("leeds"), meter("m", "leeds")] + posted)
}

pub fn owned_since_2020(kg_per_kwh: KgPerKwh = 1) -> List<Fact> {
  [share("leeds", "2020-01-01", 100), factor("2020-01-01", kg_per_kwh)]
}

// How much of leeds a drawn sale leaves.
pub type QuartersKept = Int where 0 <= it <= 3

pub fn statement_of(year: Year, posted: List<Fact>, method: Method = current_method) -> Statement {
  state = leeds_with(posted)
  Statement(Ledger.current(state), year, method)
}

pub fn comparison_of(from: Year, to: Year, posted: List<Fact>) -> Comparison {
  state = leeds_with(posted)
  Comparison(Ledger.current(state), from, to)
}

pub fn timeline_of(evidence: List<Fact>) -> Timeline {
  state = leeds_with(evidence)
  ledger = Ledger.current(state)
  History(ledger, meter_in(ledger, "m"), []).timeline
}

pub fn days_of(year: Year, posted: List<Fact>) -> List<MeterDay> {
  state = leeds_with(posted)
  days_in(Ledger.current(state), "m", year)
}

// Any company's meter, worked out from its own records and with no survey.
pub fn days_in(
  ledger: Ledger,
  name: Str,
  year: Year,
  market: read Market? = none,
) -> List<MeterDay> {
  found = meter_in(ledger, name)
  (shares, factors) = (ledger.shares(found.site), ledger.factors(found.supply))
  rates = Rates { factors, contracts: market?.contracts(ledger, found) }
  meter_days.priced(History(ledger, found, shares).days(year), shares, rates)
}

pub fn meter_in(ledger: Ledger, name: Str) -> Meter {
  ledger.meter(name)?.fact else panic("the meter stands")
}

pub fn billed_alike(name: Str) -> List<Fact> {
  [2023, 2025].map(year => bill("{year}-01-01", "{year}-12-31", 3650, on: name))
}

// The site a has the meters e on grid and g on gas, which have no scopes. These are records 1
// to 11.
pub fn grid_and_gas() -> List<Fact> {
  from = day("2020-01-01")
  set_up: List<Fact> = [
    site("a"),
    share("a", "2020-01-01", 100),
    meter("e", "a"),
    :meter(Meter { meter: "g", site: "a", supply: "gas" }),
    :factor(Factor { supply: "grid", from, kg_per_kwh: 0.2, residual_kg_per_kwh: 0.4 }),
    :factor(Factor { supply: "gas", from, kg_per_kwh: 0.18 }),
    :baseline(Baseline { year: 2023 }),
  ]

  set_up + billed_alike("e") + billed_alike("g")
}

// Drawn deals fall on the days at the edges of a year, where the rules change.
pub type DealYear = Int where 2021 <= it <= 2026
pub type DealDay = january_1 | january_2 | december_31
pub type DealDate = (DealYear, DealDay)
pub type FewDeals = List<(DealYear, DealDay, Bool)> where it.size <= 3

pub fn date_of(when: DealDate) -> Date {
  (year, on) = when
  day(match on {
    :january_1 => "{year}-01-01"
    :january_2 => "{year}-01-02"
    :december_31 => "{year}-12-31"
  })
}

pub fn shares_of(name: Str, deals: FewDeals) -> List<Fact> {
  deals.map(
    ((year, on, is_owned)) => share(name, "{date_of((year, on))}", if is_owned { 0.01 } else { 0 })
  )
}
