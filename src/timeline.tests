import ./facts { Fact }
import ./samples { bill, day, estimated_bill, reading, timeline_of, withdrawal }

fn Timeline.total(self, first: Str, last: Str) -> Kwh {
  day(first).through(day(last)).sum(date => @usage_on(date.day_number())?.kwh else 0)
}

fn Timeline.records_on(self, date: Str) -> List<RecordId> {
  @usage_on(day(date).day_number())?.evidence.records else []
}

test "a bill across the new year is split by days, and keeps its total" {
  timeline = timeline_of([bill("2024-12-31", "2025-01-02", 100)])
  expect timeline.total("2024-01-01", "2024-12-31") == 33.334
  expect timeline.total("2025-01-01", "2025-12-31") == 66.666
}

test "readings inside a bill shape it" {
  timeline = timeline_of([
    bill("2025-01-01", "2025-01-31", 3100),
    reading("2025-01-01", 0),
    reading("2025-01-11", 2000),
  ])
  expect timeline.records_on("2025-01-10") == [4, 5] and timeline.records_on("2025-01-11") == [3]
  expect timeline.total("2025-01-11", "2025-01-31") == 1100
}

test "the day that two bills share is counted once" {
  timeline =
    timeline_of([bill("2025-01-31", "2025-02-28", 290), bill("2025-01-01", "2025-01-31", 310)])
  expect timeline.records_on("2025-01-31") == [3]
  expect timeline.total("2025-01-01", "2025-02-28") == 600
}

test "bills overlap, and don't touch, if they share two days or either has under three" {
  january = bill("2025-01-01", "2025-01-31", 310)
  (other, total) = each(
    (bill("2025-01-30", "2025-02-28", 300), Kwh(590)),
    (bill("2025-01-31", "2025-02-01", 20), Kwh(320)),
    (bill("2024-12-31", "2025-01-01", 20), Kwh(320)),
    (bill("2025-01-31", "2025-02-02", 30), Kwh(340)),
    (bill("2024-12-30", "2025-01-01", 30), Kwh(340)),
  )

  expect timeline_of([january, other]).total("2024-12-01", "2025-02-28") == total
}

// Each starts on the day that the last one ended. They're records 3 to 5.
fn read_to_read() -> List<Fact> {
  [
    bill("2025-01-01", "2025-02-01", 992),
    bill("2025-02-01", "2025-03-01", 756),
    bill("2025-03-01", "2025-04-01", 960),
  ]
}

// January, February, March and 1 April.
fn Timeline.by_month(self) -> List<Kwh> {
  [("01-01", "01-31"), ("02-01", "02-28"), ("03-01", "03-31"), ("04-01", "04-01")].map(
    ((first, last)) => @total("2025-{first}", "2025-{last}")
  )
}

test "a bill that the next one touches ends the day before" {
  timeline = timeline_of(read_to_read())
  expect timeline.by_month() == [992, 756, 930, 30]
  expect timeline.discrepancies(timeline.start, timeline.end()).is_empty()
}

test "an estimated bill that touches an actual one starts the day after" {
  var bills = read_to_read()
  bills[1] = estimated_bill("2025-02-01", "2025-03-01", 756)
  expect timeline_of(bills).by_month() == [961, 787, 930, 30]
}

test "an actual bill that replaces a touching estimate takes all of its days" {
  timeline = timeline_of([estimated_bill("2025-02-01", "2025-03-01", 5000)] + read_to_read())
  expect timeline.by_month() == [992, 756, 930, 30]
}

test "readings on the dates of touching bills agree with them" {
  timeline = timeline_of(
    read_to_read()
      + [reading("2025-01-01", 0), reading("2025-02-01", 992), reading("2025-03-01", 1748)]
  )
  expect timeline.by_month() == [992, 756, 930, 30]
  expect timeline.discrepancies(timeline.start, timeline.end()).is_empty()
}

test "a withdrawn bill touches nothing" {
  timeline = timeline_of(read_to_read() + [withdrawal(4)])
  expect timeline.by_month() == [961, 31, 930, 30] and timeline.records_on("2025-02-01") == [3]
}

test "a reissued bill replaces the first, which is then a discrepancy" {
  timeline =
    timeline_of([bill("2025-01-01", "2025-01-31", 900), bill("2025-01-01", "2025-01-31", 310)])
  expect timeline.discrepancies(timeline.start, timeline.end()) == [
    Discrepancy {
      kind: :bill,
      records: [3],
      stated_kwh: 900,
      counted_kwh: 310,
      start: timeline.start,
    },
  ]
  expect timeline.discrepancies(0, timeline.start).is_empty()
}

test "readings a year apart displace a later, shorter estimate" {
  timeline = timeline_of([
    reading("2025-01-01", 0),
    reading("2026-01-01", 365),
    estimated_bill("2025-06-01", "2025-06-30", 999),
  ])
  expect timeline.total("2025-06-01", "2025-06-30") == 30
}

test "a replaced meter counts on from its new register" {
  timeline = timeline_of([
    reading("2025-01-01", 900),
    reading("2025-02-01", 950, 5),
    reading("2025-03-01", 25),
  ])
  expect timeline.total("2025-01-01", "2025-12-31") == 70
}

test "one reading says nothing about any day" {
  expect timeline_of([reading("2025-01-01", 900)]).slots.is_empty()
}

data TrueDay { kwh: u16, is_read: Bool, ends_bill: Bool, guess: u16? }

test "consecutive bills keep their totals among any true readings and wrong estimates" (
  days: List<TrueDay>,
) {
  var evidence = List<Fact>(), register = 0, unbilled = 0, bill_start = 0
  date = day("2024-12-20").through(day("2027-01-01")).map(each => "{each}")
  for at, today in days {
    if today.is_read { evidence.push(reading(date[at], Kwh(register))) }
    if today.guess is some(kwh) {
      evidence.push(estimated_bill(date[at], date[at + 2], Kwh(kwh)))
    }

    register += today.kwh
    unbilled += today.kwh
    if today.ends_bill {
      evidence.push(bill(date[bill_start], date[at], Kwh(unbilled)))
      (unbilled, bill_start) = (0, at + 1)
    }
  }

  timeline = timeline_of(evidence)
  for fact in evidence {
    if fact is :bill(sent) and not sent.is_estimate {
      expect timeline.total("{sent.first_day}", "{sent.last_day}") == sent.kwh
    }
  }
}

type DaysApart = Int where 2 <= it <= 62
data ChainedBill { days_apart: DaysApart, wh: u32, is_estimate: Bool, is_posted_early: Bool }
type Chain = List<ChainedBill> where it.size <= 12

// This one doesn't know which bill gets the day that two share.
test "bills that only touch each keep their total, and leave no day out" (chain: Chain) {
  dates = day("2023-12-20").through(day("2027-01-01"))
  var bills = List<Bill>(), last = 0
  for link in chain {
    (first_day, last_day) = (dates[last], dates[last + link.days_apart])
    sent = Bill {
      meter: "m",
      first_day,
      last_day,
      kwh: Kwh.units(link.wh),
      is_estimate: link.is_estimate,
    }

    bills.insert(if link.is_posted_early { 0 } else { bills.size }, sent)
    last += link.days_apart
  }

  if bills.is_empty() { return }
  timeline = timeline_of(bills.map(sent => :bill(sent)))
  expect timeline.total("2023-01-01", "2027-01-01") == bills.sum(sent => sent.kwh)
  expect dates[..last + 1].all(date => timeline.records_on("{date}").size == 1)
  expect timeline.discrepancies(timeline.start, timeline.end()).is_empty()
  for at, sent in bills {
    own = sent.first_day.through(sent.last_day)
      .filter(date => timeline.records_on("{date}") == [at + 3])
    expect own.sum(date => timeline.total("{date}", "{date}")) == sent.kwh
  }
}
