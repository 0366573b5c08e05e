// What one meter's evidence says of a sale, and how the first three releases judged each meter
// alone by that. Their reports are verified by this, so its answers mustn't change. deals.stet has
// today's rule.
import time { Date }
import ./company { MeteredSite }
import ./facts { are_in_order, Meter, Share, Sourced }
import ./meter_days { MeterDay }
import ./methods { Method }
import ./ownership { Deal, is_deal }
import ./timeline { Timeline }
import ./values { OwnedPercent, Percent, Year }

// What's known of one meter besides its days. `horizon` is the latest of any day's in the two
// years.
pub type MeterEvidence { pub readonly timeline: Timeline, shares: [Sourced<Share>], horizon: Int }
  claim are_in_order(@shares)

pub fn MeterEvidence.new(site: MeteredSite, meter: Meter, from: Year, to: Year) -> MeterEvidence {
  claim identical(result.timeline, site.history(meter).timeline) and result.shares == site.shares
  claim every date: Date {
    (date.day_number() < result.horizon)
      == (site.survey.depends_on(meter, from, date) or site.survey.depends_on(meter, to, date))
  }

  horizon = max(site.survey.horizon(meter, from), site.survey.horizon(meter, to))
  MeterEvidence { timeline: site.history(meter).timeline, shares: site.shares, horizon }
}

// Gives a share for each of the later year's days. The two years' dates are lined up.
pub fn judged_shares(
  known: MeterEvidence,
  earlier: [MeterDay],
  later: [MeterDay],
  method: Method,
) -> List<OwnedPercent> {
  require earlier.size == later.size and later.size > 0 and method.is_before(:fourth_release)
  claim result.size == later.size
  claim if method is not :first_release { result == shares_to_judge(known, earlier, later, method) }

  keeps_nothing = match method {
    :first_release => return as_in_first_release(known.timeline, earlier, later)
    :second_release => runs_into_later_sale(known, later)
    else => depends_on_later_sale(known, later)
  }

  if keeps_nothing {
    later.map(_ => 0)
  } else if has_unmeasured_sale(known.timeline, earlier, later) {
    kept_shares(later)
  } else {
    later.map(day => day.percent)
  }
}

// The rule for sales as the second and third releases had it.
pub spec fn shares_to_judge(
  known: MeterEvidence,
  earlier: [MeterDay],
  later: [MeterDay],
  method: Method,
) -> [OwnedPercent] {
  claim result.size == later.size

  keeps_nothing = if method is :second_release {
    is_billed_past_a_sale(known, later)
  } else {
    sees_past_a_sale(known, later)
  }

  if keeps_nothing { return later.map(_ => Percent(0)) }
  if are_sales_measured(known.timeline, earlier, later) { return later.map(day => day.percent) }
  range_list(0, later.size).map(at => lowest(later[at..]))
}

pub spec fn are_sales_measured(timeline: Timeline, earlier: [MeterDay], later: [MeterDay]) -> Bool {
  every at in 1..min(earlier.size, later.size) {
    if later[at].percent < later[at - 1].percent {
      is_total_known(timeline, earlier[..at]) and is_total_known(timeline, later[..at])
    }
  }
}

// Each day is out of service, or is taken from a measurement that lies wholly within these days.
pub spec fn is_total_known(timeline: Timeline, days: [MeterDay]) -> Bool {
  every day in days {
    day.source is :out_of_service
      or (timeline.usage_on(day.date.day_number()) is some(usage)
        and usage.evidence.kind is :bill | :readings
        and days[0].date.day_number() <= usage.evidence.start
        and usage.evidence.end - 1 <= days[days.size - 1].date.day_number())
  }
}

// A day of either year has a horizon beyond a whole sale that comes after both.
spec fn sees_past_a_sale(known: MeterEvidence, later: [MeterDay]) -> Bool {
  later.last() is some(last) and any sale: Deal {
    is_whole_sale_after(last.date, sale, known.shares) and known.horizon > sale.date.day_number()
  }
}

spec fn is_whole_sale_after(date: Date, deal: Deal, shares: [Sourced<Share>]) -> Bool {
  is_deal(deal, shares) and deal.kind is :sale and deal.percent == 0 and date < deal.date
}

// One of the days is taken from evidence that reaches a whole sale after the last of them.
spec fn is_billed_past_a_sale(known: MeterEvidence, days: [MeterDay]) -> Bool {
  any day in days {
    known.timeline.usage_on(day.date.day_number()) is some(usage) and any sale: Deal {
      is_whole_sale_after(days[days.size - 1].date, sale, known.shares)
        and sale.date.day_number() < usage.evidence.end
    }
  }
}

spec fn lowest(days: [MeterDay]) -> OwnedPercent {
  claim days.size == 0 or is_lowest(result, days)

  if days.size == 0 { 100 } else { min(days[0].percent, lowest(days[1..])) }
}

// The lowest share that's held from each day to the last.
fn kept_shares(days: [MeterDay]) -> List<OwnedPercent> {
  claim result.size == days.size
  claim every at in 0..days.size { is_lowest(result[at], days[at..]) }

  var kept = days.map(day => day.percent)
  for at in reverse 1..kept.size {
    invariant every done in max(at - 1, 0)..days.size { is_lowest(kept[done], days[done..]) }
    invariant every left in 0..at - 1 { kept[left] == days[left].percent }

    kept[at - 1] = min(kept[at - 1], kept[at])
  }

  kept
}

spec fn is_lowest(share: OwnedPercent, days: [MeterDay]) -> Bool {
  days.all(day => share <= day.percent) and days.any(day => share == day.percent)
}

fn has_unmeasured_sale(timeline: Timeline, earlier: [MeterDay], later: [MeterDay]) -> Bool {
  require earlier.size == later.size
  claim result == not are_sales_measured(timeline, earlier, later)

  for at in 1..later.size {
    if later[at].percent >= later[at - 1].percent { continue }
    if not (are_measured(timeline, earlier[..at]) and are_measured(timeline, later[..at])) {
      return true
    }
  }

  false
}

// Whether the total of these consecutive days is known, without spreading or estimating anything.
pub fn are_measured(timeline: Timeline, days: [MeterDay]) -> Bool {
  claim result == is_total_known(timeline, days)

  (start, end) = (days[0].date.day_number(), days[days.size - 1].date.day_number() + 1)
  days.all(day => {
    if day.source is :out_of_service { return true }
    evidence = timeline.usage_on(day.date.day_number())?.evidence else return false
    evidence.is_measured() and start <= evidence.start and evidence.end <= end
  })
}

// The date of the first whole sale after this one.
fn next_whole_sale(shares: [Sourced<Share>], after: Date) -> Date? {
  proved require are_in_order(shares)
  claim if result is some(date) {
    any sale: Deal {
      is_whole_sale_after(after, sale, shares) and sale.date == date
    }
  }

  claim every sale: Deal {
    if is_whole_sale_after(after, sale, shares) { result is some(date) and date <= sale.date }
  }

  ownership.deals(shares)
    .filter(deal => deal.is_whole_sale() and after < deal.date)
    .map(sale => sale.date)
    .min()
}

// Whether either year's energy can be affected by what was used after a whole sale that comes after
// both. A horizon that's beyond any such sale is beyond the first.
fn depends_on_later_sale(known: MeterEvidence, later: [MeterDay]) -> Bool {
  claim result == sees_past_a_sale(known, later)

  sale = next_whole_sale(known.shares, after: later[later.size - 1].date) else return false
  sale.day_number() < known.horizon
}

// Reports that the second release published are verified by this, so it mustn't change. It says
// whether any of a year's days is taken from evidence that covers a whole sale after that year.
fn runs_into_later_sale(known: MeterEvidence, days: [MeterDay]) -> Bool {
  claim result == is_billed_past_a_sale(known, days)

  sale = next_whole_sale(known.shares, after: days[days.size - 1].date) else return false
  days.any(day => {
    known.timeline.usage_on(day.date.day_number()) is some(usage)
      and sale.day_number() < usage.evidence.end
  })
}

// Reports that the first release published are verified by this, so it mustn't change. It
// disregards a fall in use on a day whose evidence, in either year, runs on to a day that isn't
// owned.
fn as_in_first_release(
  timeline: Timeline,
  earlier: [MeterDay],
  later: [MeterDay],
) -> List<OwnedPercent> {
  var judged = later.map(day => day.percent), next_unowned: Size? = none
  for at, after in reverse later {
    before = earlier[at]
    if after.percent == 0 { next_unowned = at }
    spans_sale = next_unowned is some(sale)
      and (share_evidence(timeline, before, earlier[sale])
        or share_evidence(timeline, after, later[sale]))
    if spans_sale and after.kwh < before.kwh { judged[at] = 0 }
  }

  judged
}

fn share_evidence(timeline: Timeline, one: MeterDay, other: MeterDay) -> Bool {
  usage = timeline.usage_on(one.date.day_number()) else return false
  timeline.usage_on(other.date.day_number())?.evidence.records == usage.evidence.records
}
