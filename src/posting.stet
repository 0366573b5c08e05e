// Adds facts to the ledger, and refuses those that would leave it inconsistent.
import error
import time
import ./facts { Bill, Fact, Meter, Reading, Site, Tariff }
import ./ledger { Ledger }
import ./state { Record, State }
import ./values { Day, RecordId }

// These bound the work of one report, and keep its totals within an Int.
const max_meters = 5_000
const max_records_on_a_topic = 20_000
const max_bill_days = 2_000

// Fails, and changes nothing, if the record is refused.
pub fn post(edit state: State, take record: Record) -> RecordId {
  check_room(state, record.fact)
  check_fact(Ledger.current(state), record.fact, record.posted_at)

  state.revision += 1
  state.records.insert(state.revision, record)
  state.revision
}

fn check_room(state: State, fact: Fact) {
  (kind, subject) = fact.topic()
  earlier = state.records.count_by(it => it.topic, (kind.name, subject))
  if earlier >= max_records_on_a_topic { fail error.conflict(code: "too_many_records") }

  // Counting records is much cheaper than listing the meters that stand.
  if kind is :meter
      and state.records.all_by(it => it.topic).under(kind.name).count() >= max_meters {
    ledger = Ledger.current(state)
    if ledger.meter(subject) is none and ledger.meters().size >= max_meters {
      fail error.conflict(code: "too_many_meters")
    }
  }
}

fn check_fact(ledger: Ledger, fact: Fact, now: Moment) {
  match fact {
    :site(_) | :factor(_) | :baseline(_) | :supply(_) | :certificate(_) => {}
    :share(share) => check_site_exists(ledger, share.site)
    :meter(meter) => check_meter(ledger, meter)
    :bill(bill) => check_bill(ledger, bill, now)
    :reading(reading) => check_reading(ledger, reading, now)
    :tariff(tariff) => check_tariff(ledger, tariff)
    :withdrawal(withdrawal) => check_withdrawal(ledger, withdrawal.record)
  }
}

fn check_site_exists(ledger: Ledger, site: Str) {
  if ledger.site(site) is none {
    fail error.new(422, "Post the site first.", code: "unknown_site")
  }
}

fn check_meter(ledger: Ledger, meter: Meter) {
  if meter.first_day is some(first) and meter.last_day is some(last) { check_in_order(first, last) }

  check_site_exists(ledger, meter.site)
  if ledger.meter(meter.meter) is some(known) and known.fact.site != meter.site {
    fail error.conflict("Another site has a meter of that name.", code: "name_taken")
  }
}

fn check_bill(ledger: Ledger, bill: Bill, now: Moment) {
  check_in_order(bill.first_day, bill.last_day)
  days = time.days_between(bill.first_day, bill.last_day) + 1
  error.check(
    days <= max_bill_days,
    "A bill covers at most {max_bill_days} days.",
    code: "too_long",
  )
  check_has_begun(bill.last_day, now)
  check_meter_exists(ledger, bill.meter)
}

fn check_reading(ledger: Ledger, reading: Reading, now: Moment) {
  check_has_begun(reading.date, now)
  check_meter_exists(ledger, reading.meter)

  var readings = ledger.readings(reading.meter).map(each => each.fact)
  readings.retain(other => other.date != reading.date)
  readings.insert(readings.partition_point(other => other.date < reading.date), reading)
  check_runs_forward(readings)
}

fn check_tariff(ledger: Ledger, tariff: Tariff) {
  check_in_order(tariff.first_day, tariff.last_day)
  check_meter_exists(ledger, tariff.meter)
}

fn check_meter_exists(ledger: Ledger, meter: Str) {
  if ledger.meter(meter) is none {
    fail error.new(422, "Post the meter first.", code: "unknown_meter")
  }
}

fn check_in_order(first: Day, last: Day) {
  error.check(first <= last, "last_day is before first_day.", code: "ends_before_start")
}

// A site's date may be up to 14 hours ahead of UTC.
fn check_has_begun(day: Day, now: Moment) {
  error.check(day.start_of_day() <= now + 14h, "That day hasn't come yet.", code: "in_the_future")
}

fn check_runs_forward(readings: [Reading]) {
  for at in 1..readings.size {
    if readings[at - 1].used_until(readings[at]) < 0 {
      fail error.conflict("The meter would run backward.", code: "runs_backward")
    }
  }
}

fn check_withdrawal(ledger: Ledger, record: RecordId) {
  fact = ledger.fact(record) else fail error.new(422, code: "unknown_record")
  if ledger.withdrawal_of(record) is not none { fail error.conflict(code: "already_withdrawn") }

  rest = ledger.without(record)
  match fact {
    :site(Site { site, .. }) => {
      is_used = rest.meters().any(meter => meter.fact.site == site) or rest.shares(site).size > 0
      if rest.site(site) is none and is_used { fail in_use() }
    }
    :meter(Meter { meter, .. }) => {
      has_evidence = not (rest.bills(meter).is_empty() and rest.readings(meter).is_empty())
      is_used = has_evidence or not rest.tariffs(meter).is_empty()
      if rest.meter(meter) is none and is_used { fail in_use() }
    }
    :reading(reading) => check_runs_forward(rest.readings(reading.meter).map(each => each.fact))
    :bill(_) | :share(_) | :factor(_) | :baseline(_) => {}
    :supply(_) | :tariff(_) | :certificate(_) => {}
    :withdrawal(_) => fail error.conflict("Post the fact again instead.", code: "is_a_withdrawal")
  }
}

fn in_use() -> error.Error {
  error.conflict("Other records depend on that one.", code: "in_use")
}
