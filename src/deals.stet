// Decides how much of a site its energy use is judged on. A long bill or an estimate can't say how
// much was used on each side of a sale or a purchase, so what seems a saving in the part that
// changed hands may only come from spreading it evenly. Use can also move from one meter to
// another, so all of a site's meters are judged alike.
import time { Date }
import ./company { MeteredSite }
import ./meter_days { MeterDay }
import ./ownership { Deal, DealKind, is_deal, is_deal_in, share_on }
import ./timeline { Timeline }
import ./values { OwnedPercent, Year }

// Energy use is judged on no more than `percent`, and the rest of its change is put down to `rest`.
pub data Judgement { percent: OwnedPercent, rest: DealKind }

pub fn judge(site: MeteredSite, from: Year, to: Year) -> Judgement {
  // No part of the site is judged that's sold later, if either year depends on the time after that.
  claim every sale: Deal {
    if is_later_sale(sale, site, from, to) {
      result.percent <= sale.percent and result.rest is :sale
    }
  }

  // Nor is more than its lowest share judged after an unmeasured deal. Nothing else holds it down.
  spec is_measured = measures_its_deals(site, from, to)
  claim is_measured or every date: Date {
    if date.year == to { result.percent <= share_on(site.shares, date) }
  }

  claim (if is_measured { result.percent == 100 } else { is_lowest(result.percent, site, to) })
    or any sale: Deal {
      is_later_sale(sale, site, from, to) and result.percent == sale.percent
    }

  claim (result.rest is :sale) == any sale: Deal {
    is_later_sale(sale, site, from, to)
      or (sale.kind is :sale and is_deal_in(sale, site.shares, from, to))
  }

  judged = judge_without_later_sales(site, from, to)
  kept = later_sales(site, from, to).map(sale => sale.percent).min() else return judged
  Judgement { percent: min(judged.percent, kept), rest: :sale }
}

pub fn judge_without_later_sales(site: MeteredSite, from: Year, to: Year) -> Judgement {
  claim if measures_its_deals(site, from, to) {
    result.percent == 100
  } else {
    is_lowest(result.percent, site, to)
  }

  claim (result.rest is :sale) == any sale: Deal {
    sale.kind is :sale and is_deal_in(sale, site.shares, from, to)
  }

  lowest = ownership.held_in(site.shares, to).min() else panic("a year has a 1 January")
  has_sale = ownership.deals_in(site.shares, from, to).any(deal => deal.kind is :sale)
  Judgement {
    percent: if measures_its_deals(site, from, to) { 100 } else { lowest },
    rest: if has_sale { :sale } else { :purchase },
  }
}

// It's a sale after both years, and a day of one of them depends on what's used from then on.
pub spec fn is_later_sale(deal: Deal, site: MeteredSite, from: Year, to: Year) -> Bool {
  is_deal(deal, site.shares)
    and deal.kind is :sale
    and deal.date.year > to
    and depends_on(site, from, to, deal.date)
}

spec fn depends_on(site: MeteredSite, from: Year, to: Year, date: Date) -> Bool {
  any meter in site.meters {
    site.survey.depends_on(meter, from, date) or site.survey.depends_on(meter, to, date)
  }
}

spec fn is_lowest(percent: OwnedPercent, site: MeteredSite, year: Year) -> Bool {
  (every date: Date {
    if date.year == year { percent <= share_on(site.shares, date) }
  }) and (any date: Date { date.year == year and percent == share_on(site.shares, date) })
}

// The sales after both years on which either of them depends.
pub fn later_sales(site: MeteredSite, from: Year, to: Year) -> List<Deal> {
  claim every deal: Deal { result.has(deal) == is_later_sale(deal, site, from, to) }

  horizon = horizon_of(site, from, to)
  ownership.deals(site.shares)
    .filter(deal => deal.kind is :sale and deal.date.year > to and deal.date.day_number() < horizon)
}

// The latest horizon of any of the site's days in either year.
fn horizon_of(site: MeteredSite, from: Year, to: Year) -> Int {
  claim every date: Date {
    (date.day_number() < result) == depends_on(site, from, to, date)
  }

  site.meters
      .map(meter => max(site.survey.horizon(meter, from), site.survey.horizon(meter, to)))
      .max()
    else panic("the site has meters")
}

// This looks at the shares first, which spares most sites a pass over their meters' records.
pub fn measures_its_deals(site: MeteredSite, from: Year, to: Year) -> Bool {
  claim result == every meter in site.meters {
    timeline = site.history(meter).timeline
    every deal: Deal {
      if is_deal_in(deal, site.shares, to, to) {
        is_measured(deal, timeline, site.days(meter, from))
          and is_measured(deal, timeline, site.days(meter, to))
      }
    }
  }

  deals = ownership.deals_in(site.shares, to, to)
  deals.is_empty() or site.meters.all(meter => {
    timeline = site.history(meter).timeline
    measures(timeline, site.days(meter, from), deals)
      and measures(timeline, site.days(meter, to), deals)
  })
}

// A sale is measured over the year's days before its date, and a purchase over the rest. A year
// with no 29 February is cut at 1 March instead.
fn measures(timeline: Timeline, days: [MeterDay], deals: [Deal]) -> Bool {
  claim result == every deal in deals { is_measured(deal, timeline, days) }

  deals.all(deal => {
    cut = days.count(day => (day.date.month, day.date.day) < (deal.date.month, deal.date.day))
    are_measured(timeline, if deal.kind is :sale { days[..cut] } else { days[cut..] })
  })
}

spec fn is_measured(deal: Deal, timeline: Timeline, days: [MeterDay]) -> Bool {
  cut = days.count(day => (day.date.month, day.date.day) < (deal.date.month, deal.date.day))
  match deal.kind {
    :sale => is_total_known(timeline, days[..cut])
    :purchase => is_total_known(timeline, days[cut..])
  }
}

// Whether the total of these consecutive days is known, without spreading or estimating anything.
pub fn are_measured(timeline: Timeline, days: [MeterDay]) -> Bool {
  claim result == is_total_known(timeline, days)

  (start, end) = (days[0].date.day_number(), days[days.size - 1].date.day_number() + 1)
  days.all(day => {
    if day.source is :out_of_service { return true }
    evidence = timeline.usage_on(day.date.day_number())?.evidence else return false
    evidence.is_measured() and start <= evidence.start and evidence.end <= end
  })
}

// Each day is out of service, or is taken from a measurement that lies wholly within these days.
pub spec fn is_total_known(timeline: Timeline, days: [MeterDay]) -> Bool {
  every day in days {
    day.source is :out_of_service
      or (timeline.usage_on(day.date.day_number()) is some(usage)
        and usage.evidence.kind is :bill | :readings
        and days[0].date.day_number() <= usage.evidence.start
        and usage.evidence.end - 1 <= days[days.size - 1].date.day_number())
  }
}
