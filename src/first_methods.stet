// How the first three methods judged a sale, on each meter alone. Their reports are verified by
// this, so its answers mustn't change. methods.stet says how they differ, and deals.stet has
// today's rule.
import time { Date }
import ./changes { Change, compare_years, use_over }
import ./company { MeteredSite }
import ./deals { are_measured, is_total_known }
import ./facts { are_in_order, Meter, Share, Sourced }
import ./meter_days { MeterDay, with_leap_day }
import ./methods { Method }
import ./ownership { Deal, is_deal }
import ./timeline { Timeline }
import ./values { OwnedPercent, Percent, Year }

pub fn change_of(site: MeteredSite, meter: Meter, from: Year, to: Year) -> Change {
  proved require site.meters.has(meter)
  claim result.from_kg.units == site.days(meter, from).sum(day => day.kg.units)
  claim result.to_kg.units == site.days(meter, to).sum(day => day.kg.units)

  (earlier, later) = (with_leap_day(site.days(meter, from)), with_leap_day(site.days(meter, to)))
  compare_meter(MeterEvidence(site, meter, from, to), earlier, later, site.survey.method)
}

fn compare_meter(
  known: MeterEvidence,
  earlier: [MeterDay],
  later: [MeterDay],
  method: Method,
) -> Change {
  require earlier.size == later.size and later.size > 0
  claim result.from_kg.units == earlier.sum(day => day.terms().kg().units)
  claim result.to_kg.units == later.sum(day => day.terms().kg().units)

  // Energy use is the change on the shares that the rule for sales gives, and is above that only to
  // keep `sold_kg` at 0.
  spec by_rule = use_over(earlier, later, shares_to_judge(known, earlier, later, method))
  spec use = result.causes.energy_use_kg.units
  claim if method is not :first_release {
    use == by_rule or (use > by_rule and result.causes.sold_kg == 0)
  }

  // A building that's gone by the year's end shows no saving, unless its sales were measured.
  claim if method is not :first_release and later[later.size - 1].percent == 0 and use < 0 {
    are_sales_measured(known.timeline, earlier, later)
  }

  // No dealing shows a saving in a building that used no less on any day.
  claim if use < 0 {
    any at in 0..later.size { later[at].kwh < earlier[at].kwh }
  }

  judged = judged_shares(known, earlier, later, method)

  // Nothing is kept of a building that's gone, so none of its days is judged.
  spec on_judged = use_over(earlier, later, judged)
  prove if method is not :first_release
      and later[later.size - 1].percent == 0
      and not are_sales_measured(known.timeline, earlier, later) {
    on_judged == 0
  } by {
    prove every at in 0..later.size { judged[at] == 0 }
  }

  compare_years(earlier, later, judged, :sale)
}

// What's known of one meter besides its days. `horizon` is the latest of any day's in the two
// years.
type MeterEvidence { timeline: Timeline, shares: [Sourced<Share>], horizon: Int }
  claim are_in_order(@shares)

fn MeterEvidence.new(site: MeteredSite, meter: Meter, from: Year, to: Year) -> MeterEvidence {
  claim identical(result.timeline, site.history(meter).timeline) and result.shares == site.shares
  claim every date: Date {
    (date.day_number() < result.horizon)
      == (site.survey.depends_on(meter, from, date) or site.survey.depends_on(meter, to, date))
  }

  horizon = max(site.survey.horizon(meter, from), site.survey.horizon(meter, to))
  MeterEvidence { timeline: site.history(meter).timeline, shares: site.shares, horizon }
}

// Gives a share for each of the later year's days. The two years' dates are lined up.
fn judged_shares(
  known: MeterEvidence,
  earlier: [MeterDay],
  later: [MeterDay],
  method: Method,
) -> List<OwnedPercent> {
  require earlier.size == later.size and later.size > 0 and method.is_before(:fourth_release)
  claim result.size == later.size
  claim if method is not :first_release { result == shares_to_judge(known, earlier, later, method) }

  keeps_nothing = match method {
    :first_release => return as_in_first_release(known.timeline, earlier, later)
    :second_release => runs_into_later_sale(known, later)
    else => depends_on_later_sale(known, later)
  }

  if keeps_nothing {
    later.map(_ => 0)
  } else if has_unmeasured_sale(known.timeline, earlier, later) {
    kept_shares(later)
  } else {
    later.map(day => day.percent)
  }
}

// The rule for sales as the second and third releases had it.
spec fn shares_to_judge(
  known: MeterEvidence,
  earlier: [MeterDay],
  later: [MeterDay],
  method: Method,
) -> [OwnedPercent] {
  claim result.size == later.size

  keeps_nothing = if method is :second_release {
    is_billed_past_a_sale(known, later)
  } else {
    sees_past_a_sale(known, later)
  }

  if keeps_nothing { return later.map(_ => Percent(0)) }
  if are_sales_measured(known.timeline, earlier, later) { return later.map(day => day.percent) }
  range_list(0, later.size).map(at => lowest(later[at..]))
}

spec fn are_sales_measured(timeline: Timeline, earlier: [MeterDay], later: [MeterDay]) -> Bool {
  every at in 1..min(earlier.size, later.size) {
    if later[at].percent < later[at - 1].percent {
      is_total_known(timeline, earlier[..at]) and is_total_known(timeline, later[..at])
    }
  }
}

// A day of either year has a horizon beyond a whole sale that comes after both.
spec fn sees_past_a_sale(known: MeterEvidence, later: [MeterDay]) -> Bool {
  later.last() is some(last) and any sale: Deal {
    is_whole_sale_after(last.date, sale, known.shares) and known.horizon > sale.date.day_number()
  }
}

spec fn is_whole_sale_after(date: Date, deal: Deal, shares: [Sourced<Share>]) -> Bool {
  is_deal(deal, shares) and deal.kind is :sale and deal.percent == 0 and date < deal.date
}

// One of the days is taken from evidence that reaches a whole sale after the last of them.
spec fn is_billed_past_a_sale(known: MeterEvidence, days: [MeterDay]) -> Bool {
  any day in days {
    known.timeline.usage_on(day.date.day_number()) is some(usage) and any sale: Deal {
      is_whole_sale_after(days[days.size - 1].date, sale, known.shares)
        and sale.date.day_number() < usage.evidence.end
    }
  }
}

spec fn lowest(days: [MeterDay]) -> OwnedPercent {
  claim days.size == 0 or is_lowest(result, days)

  if days.size == 0 { 100 } else { min(days[0].percent, lowest(days[1..])) }
}

// The lowest share that's held from each day to the last.
fn kept_shares(days: [MeterDay]) -> List<OwnedPercent> {
  claim result.size == days.size
  claim every at in 0..days.size { is_lowest(result[at], days[at..]) }

  var kept = days.map(day => day.percent)
  for at in reverse 1..kept.size {
    invariant every done in max(at - 1, 0)..days.size { is_lowest(kept[done], days[done..]) }
    invariant every left in 0..at - 1 { kept[left] == days[left].percent }

    kept[at - 1] = min(kept[at - 1], kept[at])
  }

  kept
}

spec fn is_lowest(share: OwnedPercent, days: [MeterDay]) -> Bool {
  days.all(day => share <= day.percent) and days.any(day => share == day.percent)
}

fn has_unmeasured_sale(timeline: Timeline, earlier: [MeterDay], later: [MeterDay]) -> Bool {
  require earlier.size == later.size
  claim result == not are_sales_measured(timeline, earlier, later)

  for at in 1..later.size {
    if later[at].percent >= later[at - 1].percent { continue }
    if not (are_measured(timeline, earlier[..at]) and are_measured(timeline, later[..at])) {
      return true
    }
  }

  false
}

// The date of the first whole sale after this one.
fn next_whole_sale(shares: [Sourced<Share>], after: Date) -> Date? {
  proved require are_in_order(shares)
  claim if result is some(date) {
    any sale: Deal {
      is_whole_sale_after(after, sale, shares) and sale.date == date
    }
  }

  claim every sale: Deal {
    if is_whole_sale_after(after, sale, shares) { result is some(date) and date <= sale.date }
  }

  ownership.deals(shares)
    .filter(deal => deal.is_whole_sale() and after < deal.date)
    .map(sale => sale.date)
    .min()
}

// Whether either year's energy can be affected by what was used after a whole sale that comes after
// both. A horizon that's beyond any such sale is beyond the first.
fn depends_on_later_sale(known: MeterEvidence, later: [MeterDay]) -> Bool {
  claim result == sees_past_a_sale(known, later)

  sale = next_whole_sale(known.shares, after: later[later.size - 1].date) else return false
  sale.day_number() < known.horizon
}

// Whether any of a year's days is taken from evidence that covers a whole sale after that year.
fn runs_into_later_sale(known: MeterEvidence, days: [MeterDay]) -> Bool {
  claim result == is_billed_past_a_sale(known, days)

  sale = next_whole_sale(known.shares, after: days[days.size - 1].date) else return false
  days.any(day => {
    known.timeline.usage_on(day.date.day_number()) is some(usage)
      and sale.day_number() < usage.evidence.end
  })
}

// Disregards a fall in use on a day whose evidence, in either year, runs on to a day that isn't
// owned.
fn as_in_first_release(
  timeline: Timeline,
  earlier: [MeterDay],
  later: [MeterDay],
) -> List<OwnedPercent> {
  var judged = later.map(day => day.percent), next_unowned: Size? = none
  for at, after in reverse later {
    before = earlier[at]
    if after.percent == 0 { next_unowned = at }
    spans_sale = next_unowned is some(sale)
      and (share_evidence(timeline, before, earlier[sale])
        or share_evidence(timeline, after, later[sale]))
    if spans_sale and after.kwh < before.kwh { judged[at] = 0 }
  }

  judged
}

fn share_evidence(timeline: Timeline, one: MeterDay, other: MeterDay) -> Bool {
  usage = timeline.usage_on(one.date.day_number()) else return false
  timeline.usage_on(other.date.day_number())?.evidence.records == usage.evidence.records
}
