// A slow model of how records become a meter's days, written from NOTES.md. It shares no code with
// the program, and has to stay that way. Days are numbered as by `Date.day_number`.
import time { Date, YearMonth }
import ./facts { Bill, Certificate, Fact, Factor, Meter, Reading }
import ./history { Source }
import ./methods { current_method, Method }
import ./values { RecordId }

// The facts that haven't been withdrawn, where the first one posted is record 1.
pub fn standing(posted: [Fact]) -> List<(RecordId, Fact)> {
  withdrawn = posted.filter_map(fact => if fact is :withdrawal(it) { it.record } else { none })
  List
    .filled_by(posted.size, at => (at + 1, copy posted[at]))
    .filter(((record, _)) => not withdrawn.has(record))
}

// A bill, or the time between two readings.
pub data Period { source: Source, records: List<RecordId>, first: Int, last: Int, wh: Int }

pub fn periods_of(posted: [Fact], meter: Str, method: Method = current_method) -> List<Period> {
  var periods = List<Period>(), readings = Map<Int, (RecordId, Reading)>()
  for (record, fact) in standing(posted) {
    if fact is :reading(it) and it.meter == meter { readings[it.date.day_number()] = (record, it) }
    if fact is :bill(it) and it.meter == meter { periods.push(billed(record, it)) }
  }

  if method is not :first_release | :second_release | :third_release {
    periods = shortened(periods)
  }

  for first, (record, opening) in readings {
    next = readings.keys().filter(day => day > first).min() else continue
    (next_record, closing) = readings.get(next) else panic("that's one of the keys")
    wh = closing.kwh.units - (opening.restarts_at_kwh else opening.kwh).units
    periods.push(Period {
      source: :readings,
      records: [record, next_record],
      first,
      last: next - 1,
      wh,
    })
  }

  periods
}

fn billed(record: RecordId, bill: Bill) -> Period {
  Period {
    source: if bill.is_estimate { :estimated_bill } else { :bill },
    records: [record],
    first: bill.first_day.day_number(),
    last: bill.last_day.day_number(),
    wh: bill.kwh.units,
  }
}

fn shortened(as_posted: [Period]) -> List<Period> {
  var bills = copy as_posted
  for one, earlier in as_posted {
    for other, later in as_posted {
      are_long_enough = [earlier, later].all(bill => bill.last - bill.first + 1 >= 3)
      if not (are_long_enough and earlier.last == later.first) { continue }
      if earlier.source is :bill and later.source is :estimated_bill {
        bills[other].first = later.first + 1
      } else {
        bills[one].last = earlier.last - 1
      }
    }
  }

  bills
}

fn rank(period: Period, all: [Period]) -> Int {
  if period.source is :estimated_bill { return 4 }
  if period.source is :bill { return 2 }
  crosses_a_bill = all.any(bill => {
    starts_inside = period.first < bill.first <= period.last
    ends_inside = period.first <= bill.last < period.last
    bill.source is :bill and (starts_inside or ends_inside)
  })

  if crosses_a_bill { 3 } else { 1 }
}

pub data Used { source: Source, records: List<RecordId>, wh: Int }

// What each day that has evidence used.
pub fn usage(periods: [Period]) -> Map<Int, Used> {
  var used = Map<Int, Used>()
  for period in periods.sorted_by(it => (rank(it, periods), it.last - it.first, -it.records[0])) {
    days = List.filled_by(period.last - period.first + 1, at => period.first + at)
    open = days.filter(day => not used.has(day))
    left = if period.source is :estimated_bill {
      period.wh * open.size / days.size
    } else {
      max(period.wh - days.sum(day => used.get(day)?.wh else 0), 0)
    }

    for at, day in open {
      wh = left / open.size + if at < left % open.size { 1 } else { 0 }
      used[day] = Used { source: period.source, records: period.records, wh }
    }
  }

  used
}

// A day that has evidence. It's a last resort if it's after a whole sale, or out of service.
data Candidate { day: Int, is_measured: Bool, is_last_resort: Bool }

// What a meter's gaps may be filled from, by month, and the days of its site's sales.
pub type Samples { by_month: Map<Int, List<Candidate>>, sales: List<Int> }

pub fn samples(posted: [Fact], meter: Meter, method: Method = current_method) -> Samples {
  var dated = Map<Int, Int>()
  for (_, fact) in standing(posted) {
    if fact is :share(it) and it.site == meter.site {
      dated[it.from.day_number()] = it.percent.units
    }
  }

  shares = dated.map((from, percent) => (from, percent)).sorted()
  var by_month = Map<Int, List<Candidate>>()
  for day, used in usage(periods_of(posted, meter.meter, method)) {
    date = Date.from_day_number(day)
    is_wholly_sold =
      shares.any(((from, percent)) => from < day and percent > 0) and held(shares, day) == 0
    in_service = (meter.first_day else date) <= date <= (meter.last_day else date)
    by_month.get_or_insert(12 * date.year + date.month, []).push(Candidate {
      day,
      is_measured: used.source is not :estimated_bill,
      is_last_resort: is_wholly_sold or not in_service,
    })
  }

  sales = dated.keys().filter(day => held(shares, day) < held(shares, day - 1))
  had_no_such_rule = method is :first_release | :second_release | :third_release | :fourth_release
  Samples { by_month, sales: if had_no_such_rule { [] } else { sales } }
}

fn held(shares: [(Int, Int)], day: Int) -> Int {
  shares.last_where(((from, _)) => from <= day)?.1 else 0
}

// The days whose average fills this month's gaps.
pub fn Samples.for_gap_in(self, month: YearMonth) -> List<Int> {
  next_sale = @sales.filter(day => day > month.first_day().day_number()).min()
  steps = [(0, 14, false), (1, 14, false), (6, 1, false), (6, 1, true)]
  for is_last_resort in [false, true] {
    for (reach, fewest, takes_estimates) in steps {
      for ends_at_sale in [not is_last_resort, false] {
        for distance in 0..=8 {
          for year in [month.year - distance, month.year + distance] {
            middle = 12 * year + month.month
            var days = List<Int>()
            for number in middle - reach..=middle + reach {
              for it in @by_month.get(number) else continue {
                if ends_at_sale and next_sale is some(first) and it.day >= first { continue }
                if (it.is_measured or takes_estimates)
                    and (is_last_resort or not it.is_last_resort) {
                  days.push(it.day)
                }
              }
            }

            if days.size >= fewest { return days }
          }
        }
      }
    }
  }

  []
}

// The meters that stand, as they were last corrected.
pub fn meters(posted: [Fact]) -> List<Meter> {
  var latest = Map<Text, Meter>()
  for (_, fact) in standing(posted) {
    if fact is :meter(it) { latest[it.meter] = it }
  }

  latest.values()
}

// The meter's share in hundredths of a percent, and its factor in milligrams a kWh.
pub fn share_and_factor(facts: [(RecordId, Fact)], meter: Meter, date: Date) -> (Int, Int) {
  var shares = List<(Date, RecordId, Int)>(), factors = List<(Date, RecordId, Int)>()
  for (record, fact) in facts {
    if fact is :share(it) and it.site == meter.site and it.from <= date {
      shares.push((it.from, record, it.percent.units))
    }

    if fact is :factor(it) and it.supply == meter.supply and it.from <= date {
      factors.push((it.from, record, it.kg_per_kwh.units))
    }
  }

  (shares.max()?.2 else 0, factors.max()?.2 else 0)
}

// A supply's scope, or 0 if it has none.
pub fn scope(facts: [(RecordId, Fact)], supply: Str) -> Int {
  var latest = 0
  for (_, fact) in facts {
    if fact is :supply(it) and it.supply == supply { latest = it.scope }
  }

  latest
}

// The ids of a supply's certificates for a year, and their watt-hours.
pub fn certified(facts: [(RecordId, Fact)], supply: Str, year: Int) -> (List<RecordId>, Int) {
  var latest = Map<Text, (RecordId, Certificate)>()
  for (record, fact) in facts {
    if fact is :certificate(it) { latest[it.certificate] = (record, it) }
  }

  held = latest.values().filter(((_, it)) => it.supply == supply and it.year == year)
  (held.map(((record, _)) => record).sorted(), held.sum(((_, it)) => it.kwh.units))
}

// A day's market rate before certificates, in milligrams a kWh.
pub data Priced { rate: Int = 0, record: RecordId? = none, is_eligible: Bool = false }

pub fn priced(facts: [(RecordId, Fact)], meter: Meter, date: Date) -> Priced {
  is_scope_2 = scope(facts, meter.supply) == 2
  var by_tariff: Priced? = none, factor: (RecordId, Factor)? = none
  for (record, fact) in facts {
    if fact is :tariff(it) and it.meter == meter.meter and it.first_day <= date <= it.last_day {
      by_tariff = Priced { rate: it.kg_per_kwh.units, record }
    }

    if fact is :factor(it) and it.supply == meter.supply and it.from <= date {
      if (factor?.1.from else it.from) <= it.from { factor = (record, it) }
    }
  }

  if is_scope_2 and by_tariff is some(found) { return found }
  is_eligible = is_scope_2 and share_and_factor(facts, meter, date).0 > 0
  (record, in_force) = factor else return Priced { is_eligible }
  residual = if is_scope_2 { in_force.residual_kg_per_kwh } else { none }
  Priced { rate: (residual else in_force.kg_per_kwh).units, record, is_eligible }
}

pub fn after_certificates(day: Priced, certified_wh: Int, eligible_wh: Int) -> Int {
  if not day.is_eligible or eligible_wh == 0 { return day.rate }
  uncovered = i128(max(eligible_wh - certified_wh, 0))
  Int((uncovered * day.rate + eligible_wh - 1) / eligible_wh)
}
