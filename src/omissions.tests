import ./companies { LaterYear }
import ./company { Breakdown }
import ./comparison { Comparison }
import ./facts { Baseline, Fact }
import ./ledger { Ledger }
import ./model
import ./samples {
  bill, comparison_of, date_of, day, days_in, DealDate, factor, FewDeals, meter, share, shares_of,
  site, state_with, statement_of, withdrawal,
}
import ./statement { Statement }

fn missing_from(posted: List<Fact>) -> List<Missing> {
  statement_of(2025, posted).omissions.map(omission => omission.missing)
}

test "what can't be counted is listed, unless the site isn't owned" {
  (owned, january) = (share("leeds", "2025-01-01", 100), bill("2025-01-01", "2025-01-31", 31))
  expect missing_from([january]) == [:share]
  expect missing_from([owned]) == [:evidence]
  expect missing_from([owned, january, factor("2025-01-02", 1)]) == [:factor]
  expect missing_from([owned, january, factor("2025-01-01", 1)]) == []
  expect missing_from([share("leeds", "2026-01-01", 100)]) == []
}

test "a bought site needs a factor for the baseline year" {
  bought = [
    share("leeds", "2025-01-01", 100),
    factor("2025-01-01", 1),
    bill("2025-01-01", "2025-06-30", 1810),
    bill("2025-07-01", "2025-12-31", 3680),
  ]

  expect comparison_of(2023, 2025, bought).omissions
    == [Omission { meter: "m", year: 2023, missing: :factor }]
}

type Fate = stands | is_renamed | is_withdrawn | loses_its_meter

// A drawn company, with two more sites that have no meters.
fn with_bare_sites(seed: Int, bare: [(Fate, FewDeals); 2]) -> List<Fact> {
  var posted = companies.drawn(seed)
  for at, (fate, deals) in bare {
    name = ["wells", "derby"][at]
    posted.push(site(name))
    match fate {
      :stands => {}
      :is_renamed => posted.push(site(name))
      :is_withdrawn => {
        posted.push(withdrawal(posted.size))
        continue
      }
      :loses_its_meter => posted.extend([meter(name, name), withdrawal(posted.size + 1)])
    }

    posted.extend(shares_of(name, deals))
  }

  posted
}

// The sites that stand, in order, but for those whose shares say that they weren't owned.
fn sites_to_account_for(posted: [Fact], years: [Year]) -> List<Text> {
  facts = model.standing(posted)
  names = Set<Text>.of(facts.filter_map(((_, fact)) => if fact is :site(it) {
    copy it.site
  } else {
    none
  }))

  dates = years.flat_map(year => day("{year}-01-01").through(day("{year}-12-31")))
  names.keys().sorted().filter(name => {
    probe = Meter { meter: "probe", site: name, supply: "none" }
    not facts.any(((_, fact)) => fact is :share(it) and it.site == name)
      or dates.any(date => model.share_and_factor(facts, probe, date).0 > 0)
  })
}

// The sites that are owned on a day after one of their meters ended, on which none of them is in
// service or has evidence.
fn sites_past_their_meters(posted: [Fact], years: [Year]) -> List<Text> {
  facts = model.standing(posted)
  dates = years.flat_map(year => day("{year}-01-01").through(day("{year}-12-31")))
  var found = List<Text>()
  for name, meters in model.meters(posted).group_by(it => it.site) {
    periods = meters.flat_map(it => model.periods_of(posted, it.meter))
    is_past = dates.any(date => {
      meters.any(it => it.last_day is some(last) and last < date)
        and not meters.any(it => (it.first_day else date) <= date <= (it.last_day else date))
        and not periods.any(period => period.first <= date.day_number() <= period.last)
        and model.share_and_factor(facts, meters[0], date).0 > 0
    })

    if is_past { found.push(name) }
  }

  found
}

fn check_sites<T>(posted: [Fact], years: [Year], counted: Breakdown<T>, omissions: List<Omission>) {
  (year, past) = (years[years.size - 1], sites_past_their_meters(posted, years))
  left_out = sites_to_account_for(posted, years)
    .filter(name => past.has(name) or not counted.sites.any(part => part.site == name))
  listed = omissions.map(omission => json.encode(omission))
  expect listed
    == listed.filter(text => text.starts_with(`{"meter":`)) + left_out.map(name => {
      json.object().put("site", name).put("year", year).put("missing", "meter").finish().text()
    })
}

test "each site that may be owned is counted, or is listed after the other omissions" (
  seed: u32,
  bare: [(Fate, FewDeals); 2],
  year: LaterYear,
) {
  posted = with_bare_sites(seed, bare)
  state = state_with(posted)
  ledger = Ledger.current(state)
  statement = Statement(ledger, year)
  years: List<Year> = [statement.baseline?.year else year, year]
  check_sites(posted, years, statement.emissions, statement.omissions)

  compared = Comparison(ledger, 2023, year)
  check_sites(posted, [2023, year], compared.change, compared.omissions)
}

// The days on which the site is owned, and every one of its meters counts as 0 for want of service.
fn unmetered_days(posted: [Fact], years: [Year]) -> List<Date> {
  state = state_with(posted)
  ledger = Ledger.current(state)
  by_meter =
    ledger.meters().map(found => years.flat_map(year => days_in(ledger, found.fact.meter, year)))

  var dates = List<Date>()
  for at, line in by_meter[0] {
    if line.percent > 0 and by_meter.all(days => days[at].source is :out_of_service) {
      dates.push(line.date)
    }
  }

  dates
}

data Service { first_day: DealDate?, last_day: DealDate?, billed_from: DealDate? }
type Services = List<Service> where 1 <= it.size <= 3

// This one doesn't know the rule. It asks which days would have counted if no meter had ended.
test "no complete year has an owned site that counts as 0 just because its meters have ended" (
  services: Services,
  deals: FewDeals,
) {
  var posted: List<Fact> = [
    site("leeds"),
    share("leeds", "2020-01-01", 100),
    factor("2020-01-01", 1),
    :baseline(Baseline { year: 2023 }),
  ]

  posted.extend(shares_of("leeds", deals))
  var never_ended = List<Fact>()
  for at, service in services {
    last_day = service.last_day.map(when => date_of(when))
    first_day = service.first_day.map(when => min(date_of(when), last_day else date_of(when)))
    ended = Meter { meter: "m{at}", site: "leeds", supply: "grid", first_day, last_day }
    never_ended.push(:meter(Meter { ..ended, last_day: none }))
    posted.extend([Fact.meter(ended), bill("2020-01-01", "2020-12-31", 366, on: "m{at}")])
    if service.billed_from is some(when) {
      posted.push(bill("{date_of(when)}", "{when.0}-12-31", 0, on: "m{at}"))
    }
  }

  state = state_with(posted)
  expect Statement(Ledger.current(state), 2025).omissions.is_empty()
    == (unmetered_days(posted, [2023, 2025]) == unmetered_days(posted + never_ended, [2023, 2025]))
}
