import /src/companies { DrawnYear }
import /src/facts { Fact }
import /src/methods { Method }
import /src/model
import /src/samples {
  add, bill, day, estimated_bill, meter, owned_since_2020, reading, share, site, state_with,
  withdrawal,
}
import /src/survey { Survey }

// All that the routes show of 2025, and what each method would publish.
fn figures(ledger: Ledger) -> List<Text> {
  market = Market(ledger, certificates.covers(Survey(ledger, [2025]), 2025))
  Method.all.map(method => json.encode(Statement(ledger, 2025, method)))
    + ledger.meters().map(found => json.encode(meter_reply(ledger, found, 2025)))
    + ledger.meters().map(found => json.encode(meter_reply(ledger, found, 2025, market)))
    + [json.encode(Comparison(ledger, 2024, 2025))]
}

test "a revision gives the same figures whatever is posted, corrected or withdrawn later" (
  seed: u32,
  cut: u16,
) {
  posted = each(companies.drawn(seed), companies.with_contracts(seed))
  revision = cut % posted.size
  var state = state_with(posted[..revision])
  at_the_time = figures(Ledger.current(state))

  for fact in posted[revision..] { _ = add(edit state, fact) }
  expect figures(Ledger.at(state, revision) else panic("it has been reached")) == at_the_time

  // Then everything goes that can, the latest first, so that meters and sites go too.
  for record in reverse 1..=posted.size {
    _ = add(edit state, withdrawal(record)) catch error.Error { status: 409, .. } {}
  }

  expect Ledger.current(state).meters().is_empty()
  then = Ledger.at(state, revision) else panic("it has been reached")
  expect figures(then) == at_the_time and figures(then.in_bulk()) == at_the_time
}

// Watt-hours and grams that the company owns: all of each, and then the part that's estimated.
type Sums = (Int, Int, Int, Int)

fn sums_in(totals: Totals) -> Sums {
  (totals.kwh.units, totals.kg.units, totals.estimated_kwh.units, totals.estimated_kg.units)
}

fn added(parts: [Sums]) -> Sums {
  (parts.sum(it => it.0), parts.sum(it => it.1), parts.sum(it => it.2), parts.sum(it => it.3))
}

// Compares each day, month and the year with the model, and returns what the year should come to.
fn check_meter(posted: [Fact], meter: Meter, reply: MeterReply) -> Sums {
  (facts, used) = (model.standing(posted), model.usage(model.periods_of(posted, meter.meter)))
  dates = day("{reply.year}-01-01").through(day("{reply.year}-12-31"))
  expect reply.months.flat_map(month => month.days.map(line => line.date)) == dates

  samples = model.samples(posted, meter)
  var months = List<Sums>()
  for month in reply.months {
    sampled = samples.for_gap_in(month.month)
    gap_kwh = Kwh.units(sampled.sum(number => used.get(number)?.wh else panic("it has evidence")))
      .div(max(sampled.size, 1), :half_even)
    var days = List<Sums>(), metered_wh = 0
    for line in month.days {
      in_service = (meter.first_day else line.date) <= line.date <= (meter.last_day else line.date)
      expected = used.get(line.date.day_number()) else model.Used {
        source: if not in_service {
          :out_of_service
        } else if used.is_empty() {
          :no_evidence
        } else {
          :seasonal_estimate
        },
        records: [],
        wh: if in_service { gap_kwh.units } else { 0 },
      }

      expect line.date.year_month() == month.month
      expect model.Used { source: line.source, records: line.records, wh: line.kwh.units }
        == expected

      (share, factor) = model.share_and_factor(facts, meter, line.date)
      wh = (expected.wh * share + 5_000) / 10_000
      grams = Int((i128(expected.wh) * share * factor + 5_000_000_000) / 10_000_000_000)
      is_estimate = expected.source is :estimated_bill | :seasonal_estimate
      days.push(if is_estimate { (wh, grams, wh, grams) } else { (wh, grams, 0, 0) })
      metered_wh += expected.wh
    }

    expect month.metered_kwh.units == metered_wh and sums_in(month.total) == added(days)
    months.push(added(days))
  }

  expect sums_in(reply.total) == added(months)
  added(months)
}

fn reply_for(ledger: Ledger, meter: Str, year: Year) -> MeterReply {
  meter_reply(ledger, ledger.meter(meter) else panic("the meter stands"), year)
}

fn check_year(posted: [Fact], year: Year) {
  state = state_with(posted)
  ledger = Ledger.current(state)
  meters = model.meters(posted).sorted_by(meter => (meter.site, meter.meter))
  expected = meters.map(meter => {
    (meter.site, meter.meter, check_meter(posted, meter, reply_for(ledger, meter.meter, year)))
  })

  emissions = Statement(ledger, year).emissions
  expect emissions.sites.flat_map(at_site => {
    at_site.meters.map(part => (at_site.site, part.meter, sums_in(part.figures.value)))
  }) == expected

  for at_site in emissions.sites {
    expect sums_in(at_site.figures.value)
      == added(expected.filter(it => it.0 == at_site.site).map(it => it.2))
  }

  expect sums_in(emissions.total) == added(expected.map(it => it.2))
}

test "a company's days, months and year agree with the model" (seed: u32, year: DrawnYear) {
  check_year(companies.drawn(seed), year)
}

// With so few dates, evidence often overlaps, shares an edge or misses one by a day.
const winter: List<Text> = [
  "2023-11-20", "2023-12-30", "2023-12-31", "2024-01-01", "2024-01-02", "2024-01-31", "2024-02-01",
  "2024-02-29", "2024-03-10",
]

type WinterDay = Int where 0 <= it <= 8

// A reissue or a withdrawal counts back from the latest record.
type WinterPost =
  | bill(WinterDay, WinterDay, u32)
  | estimate(WinterDay, WinterDay, u32)
  | reading(WinterDay)
  | reissue(u8, u32)
  | withdraw(u8)

type WinterPosts = List<WinterPost> where it.size <= 14

fn winter_records(posts: WinterPosts) -> List<Fact> {
  var posted: List<Fact> = [site("leeds"), meter("m", "leeds")] + owned_since_2020()
  for post in posts {
    evidence =
      model.standing(posted).filter(((_, fact)) => fact is :bill(_) | :reading(_)).reversed()
    match post {
      :bill(one, other, wh) =>
        posted.push(bill(winter[min(one, other)], winter[max(one, other)], Kwh.units(wh)))
      :estimate(one, other, wh) =>
        posted.push(estimated_bill(winter[min(one, other)], winter[max(one, other)], Kwh.units(wh)))
      :reading(when) => posted.push(reading(winter[when], Kwh.units(1_001 * when * when)))
      :reissue(back, wh) => if evidence.get(back % 3) is some((_, :bill(sent))) {
        posted.push(bill("{sent.first_day}", "{sent.last_day}", Kwh.units(wh)))
      }
      :withdraw(back) => if evidence.get(back % 3) is some((record, _)) {
        posted.push(withdrawal(record))
      }
    }
  }

  posted
}

test "crowded bills and readings agree with the model on both sides of the new year" (
  posts: WinterPosts,
) {
  for year in [2023, 2024] { check_year(winter_records(posts), year) }
}

// This one knows nothing of the ranking, so it would notice a mistake that the model shares.
test "a bill keeps its total or is reported, and nothing measured is estimated" (
  posts: WinterPosts,
) {
  posted = winter_records(posts)
  state = state_with(posted)
  ledger = Ledger.current(state)
  lines = [2023, 2024].flat_map(year => reply_for(ledger, "m", year).months.flat_map(it => it.days))
  periods = model.periods_of(posted, "m")

  for period in periods {
    own = lines.filter(line => period.first <= line.date.day_number() <= period.last)
    expect own.size == period.last - period.first + 1
    is_estimate = period.source is :estimated_bill
    expect is_estimate or own.all(line => line.source is :bill | :readings)

    keeps_total = own.sum(line => line.kwh.units) == period.wh
    expect keeps_total or own.any(line => line.records != period.records)
    is_listed = not keeps_total and (not is_estimate or own.any(line => line.source is :readings))
    for year in own.map(line => line.date.year).chunks_by(year => year).map(run => run[0]) {
      expect reply_for(ledger, "m", year).discrepancies.any(it => it.records == period.records)
        == is_listed
      if period.source is not :readings {
        expect Statement(ledger, year).overruled_bills.has(period.records[0]) == is_listed
      }
    }
  }

  // Nothing that's withdrawn is counted, and nothing that stands is counted for more than it says.
  expect lines.all(line => line.records.is_empty() or periods.any(it => it.records == line.records))
  for period in periods {
    expect lines.filter(line => line.records == period.records).sum(line => line.kwh.units)
      <= period.wh
  }
}

data Overruled is Json { meter: Text, records: List<RecordId>, stated_kwh: Kwh, counted_kwh: Kwh }
data Disclosed is Json { overruled_bills: List<RecordId>, overruled_readings: List<Overruled> = [] }

fn check_disclosed(posted: [Fact], year: Year) {
  (first, last) = (day("{year}-01-01").day_number(), day("{year}-12-31").day_number())
  var expected = Disclosed { overruled_bills: [] }
  for meter in model.meters(posted).sorted_by(meter => (meter.site, meter.meter)) {
    periods = model.periods_of(posted, meter.meter).sorted_by(period => period.first)
    used = model.usage(periods)
    for period in periods.filter(period => period.first <= last and first <= period.last) {
      var wh = 0
      for number in period.first..=period.last {
        wh += used.get(number)?.wh else panic("the period covers it")
      }

      if wh == period.wh { continue }
      is_read =
        used.any((number, it) => period.first <= number <= period.last and it.source is :readings)
      if period.source is :bill or (period.source is :estimated_bill and is_read) {
        expected.overruled_bills.extend(period.records)
      }

      if period.source is :readings {
        expected.overruled_readings.push(Overruled {
          meter: meter.meter,
          records: period.records,
          stated_kwh: Kwh.units(period.wh),
          counted_kwh: Kwh.units(wh),
        })
      }
    }
  }

  state = state_with(posted)
  disclosed = json.decode<Disclosed>(json.encode(Statement(Ledger.current(state), year)))
  expect disclosed.overruled_bills.sorted() == expected.overruled_bills.sorted()
  expect disclosed.overruled_readings == expected.overruled_readings
}

test "a statement lists just the bills and readings that are overruled" (
  seed: u32,
  year: DrawnYear,
  posts: WinterPosts,
) {
  check_disclosed(companies.drawn(seed), year)
  for winter_year in [2023, 2024] { check_disclosed(winter_records(posts), winter_year) }
}

// A meter's market view as the route gives it, or none if that's refused.
fn market_reply(person: Person, ledger: Ledger, meter: Str, year: Year) -> MeterReply? {
  found = ledger.meter(meter) else panic("the meter stands")
  market = market_for(person, ledger, found.fact, year) catch error.Error { status: 403, .. } {
    return none
  }

  meter_reply(ledger, found, year, market)
}

test "any market view that a site manager is shown is an analyst's" (seed: u32, year: DrawnYear) {
  state = state_with(companies.with_contracts(seed))
  ledger = Ledger.current(state)
  of_all = access.person_with(:site_manager, ledger.sites().map(found => found.fact.site))
  for found in ledger.meters() {
    Meter { meter: name, site: own, .. } = found.fact
    expected = market_reply(access.person_with(:analyst), ledger, name, year)
    expect expected is not none and market_reply(of_all, ledger, name, year) == expected
    shown = market_reply(access.person_with(:site_manager, [own]), ledger, name, year)
    expect shown is none or shown == expected
  }
}

// This one knows nothing of when a view is refused, so it would notice a gap in that rule.
test "what other sites use changes neither a site manager's market view nor its refusal" (
  seed: u32,
  year: DrawnYear,
) {
  posted = companies.with_contracts(seed)
  for own in model.meters(posted) {
    // In the first company no other site uses any supply. In the second, a new one uses a lot.
    others = model.meters(posted).filter(other => other.site != own.site)
    idle = posted + others.map(other => Fact.meter(Meter { ..other, supply: "none" }))
    busy = posted + [
      site("hull"),
      share("hull", "2020-01-01", 100),
      :meter(Meter { meter: "kiln", site: "hull", supply: own.supply }),
      bill("{year}-01-01", "{year}-12-31", 1_000_000_000, on: "kiln"),
    ]

    manager = access.person_with(:site_manager, [own.site])
    views = [idle, busy].map(facts => {
      state = state_with(facts)
      market_reply(manager, Ledger.current(state), own.meter, year)
        .map(reply => MeterReply { ..reply, revision: 0 })
    })

    expect views[0] == views[1]
  }
}
