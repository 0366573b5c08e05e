// Decides how much of a site its energy use is judged on. A long bill or an estimate can't say how
// much was used on each side of a sale or a purchase, so what seems a saving in the part that
// changed hands may only come from spreading it evenly. Use can also move from one meter to
// another, so all of a site's meters are judged alike.
import time { Date }
import ./company { MeteredSite }
import ./meter_days { MeterDay }
import ./ownership { Deal, DealKind, is_deal, share_on }
import ./sales
import ./timeline { Timeline }
import ./values { Day, OwnedPercent, Year }

// Energy use is judged on no more than `percent`, and the rest of its change is put down to `rest`.
pub data Judgement { percent: OwnedPercent, rest: DealKind }

pub fn judge(site: MeteredSite, from: Year, to: Year) -> Judgement {
  // No part of the site is judged that's sold later, if either year depends on the time after that.
  claim every at in 1..site.shares.size {
    if is_later_sale(at, site, from, to) {
      result.percent <= site.shares[at].fact.percent and result.rest is :sale
    }
  }

  spec keeps_nothing = depends_on_later_sale(site, from, to)
  claim if keeps_nothing {
    result.percent == 0
  } else if measures_its_deals(site, from, to) {
    result.percent == 100
  } else {
    is_lowest(result.percent, site, to)
  }

  claim (result.rest is :sale)
    == (keeps_nothing
      or any date: Day { is_deal(Deal { kind: :sale, date }, site.shares, from, to) })

  if depends_on_later_sale(site, from, to) { return Judgement { percent: 0, rest: :sale } }

  lowest = ownership.held_in(site.shares, to).min() else panic("a year has a 1 January")
  has_fallen = ownership.deals(site.shares, from, to).any(deal => deal.kind is :sale)
  Judgement {
    percent: if measures_its_deals(site, from, to) { 100 } else { lowest },
    rest: if has_fallen { :sale } else { :purchase },
  }
}

// The share at this position is a fall after both years, and a day of one of them depends on what's
// used from then on. The fourth method counted only a fall to 0.
spec fn is_later_sale(at: Int, site: MeteredSite, from: Year, to: Year) -> Bool {
  if not (1 <= at < site.shares.size) { return false }
  share = site.shares[at].fact
  share.percent < site.shares[at - 1].fact.percent
    and share.from.year > to
    and (share.percent == 0 or site.method is not :fourth_release)
    and any meter in site.meters {
      history = site.history(meter)
      history.days(from).any(day => sales.is_beyond(day.horizon, share.from))
        or history.days(to).any(day => sales.is_beyond(day.horizon, share.from))
    }
}

spec fn is_lowest(percent: OwnedPercent, site: MeteredSite, year: Year) -> Bool {
  (every date: Date {
    if date.year == year { percent <= share_on(site.shares, date) }
  }) and (any date: Date { date.year == year and percent == share_on(site.shares, date) })
}

// This and the next function look at the shares first, which spares most sites a pass over their
// meters' days.
fn depends_on_later_sale(site: MeteredSite, from: Year, to: Year) -> Bool {
  spec is_sold_later = any share in site.shares {
    share.fact.from.year > to and share.fact.percent == 0
  }

  claim result
    == (is_sold_later and any meter in site.meters {
      history = site.history(meter)
      sales.sees_past_a_sale(history, history.days(from), history.days(to))
    })

  site.shares.any(share => share.fact.from.year > to and share.fact.percent == 0)
    and site.meters.any(meter => {
      history = site.history(meter)
      sales.depends_on_later_sale(history, history.days(from), history.days(to))
    })
}

pub fn measures_its_deals(site: MeteredSite, from: Year, to: Year) -> Bool {
  claim result == every meter in site.meters {
    history = site.history(meter)
    every deal: Deal {
      if is_deal(deal, site.shares, to, to) {
        is_measured(deal, history.timeline, history.days(from))
          and is_measured(deal, history.timeline, history.days(to))
      }
    }
  }

  deals = ownership.deals(site.shares, to, to)
  deals.is_empty() or site.meters.all(meter => {
    history = site.history(meter)
    measures(history.timeline, history.days(from), deals)
      and measures(history.timeline, history.days(to), deals)
  })
}

// A sale is measured over the year's days before its date, and a purchase over the rest. A year
// with no 29 February is cut at 1 March instead.
fn measures(timeline: Timeline, days: [MeterDay], deals: [Deal]) -> Bool {
  claim result == every deal in deals { is_measured(deal, timeline, days) }

  deals.all(deal => {
    cut = days.count(day => (day.date.month, day.date.day) < (deal.date.month, deal.date.day))
    sales.are_measured(timeline, if deal.kind is :sale { days[..cut] } else { days[cut..] })
  })
}

spec fn is_measured(deal: Deal, timeline: Timeline, days: [MeterDay]) -> Bool {
  cut = days.count(day => (day.date.month, day.date.day) < (deal.date.month, deal.date.day))
  match deal.kind {
    :sale => sales.is_total_known(timeline, days[..cut])
    :purchase => sales.is_total_known(timeline, days[cut..])
  }
}
