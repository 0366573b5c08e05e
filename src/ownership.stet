// What a site's shares say of its deals, and of a year. They're in order of date.
import time { Date }
import ./facts { are_in_order, Share, Sourced }
import ./values { Day, OwnedPercent, Year }

pub type DealKind = sale | purchase

// A change in the company's share of a site, which is `percent` from then on. Any fall is a sale.
pub data Deal { kind: DealKind, date: Day, percent: OwnedPercent }

pub fn Deal.is_whole_sale(self) -> Bool { @kind is :sale and @percent == 0 }

// In order of date.
pub fn deals(shares: [Sourced<Share>]) -> List<Deal> {
  proved require are_in_order(shares)
  claim every deal: Deal { result.has(deal) == is_deal(deal, shares) }

  var found = List<Deal>()
  for at, share in shares {
    Share { from: date, percent, .. } = share.fact
    before = if at == 0 { 0 } else { shares[at - 1].fact.percent }
    if percent != before {
      found.push(Deal { kind: if percent < before { :sale } else { :purchase }, date, percent })
    }
  }

  found
}

pub spec fn is_deal(deal: Deal, shares: [Sourced<Share>]) -> Bool {
  before = shares.last_where(share => share.fact.from < deal.date)?.fact.percent else 0
  deal.percent == share_on(shares, deal.date)
    and if deal.kind is :sale { deal.percent < before } else { deal.percent > before }
}

// The deals from 2 January of the first year to 31 December of the last.
pub fn deals_in(shares: [Sourced<Share>], first: Year, last: Year) -> List<Deal> {
  proved require are_in_order(shares)
  claim every deal: Deal { result.has(deal) == is_deal_in(deal, shares, first, last) }

  deals(shares).filter(deal => new_year(first) < deal.date and deal.date.year <= last)
}

pub spec fn is_deal_in(deal: Deal, shares: [Sourced<Share>], first: Year, last: Year) -> Bool {
  is_deal(deal, shares)
    and Date { year: first, month: 1, day: 2 }
      <= deal.date
      <= Date { year: last, month: 12, day: 31 }
}

pub spec fn share_on(shares: [Sourced<Share>], date: Date) -> OwnedPercent {
  shares.last_where(share => share.fact.from <= date)?.fact.percent else 0
}

// The share that's held on 1 January, and each that follows it in the year.
pub fn held_in(shares: [Sourced<Share>], year: Year) -> List<OwnedPercent> {
  proved require are_in_order(shares)
  claim every date: Date {
    if date.year == year { result.has(share_on(shares, date)) }
  }

  claim every percent in result {
    any date: Date { date.year == year and share_on(shares, date) == percent }
  }

  opening = shares.last_where(share => share.fact.from <= new_year(year))?.fact.percent else 0
  later = shares.filter(share => new_year(year) < share.fact.from and share.fact.from.year == year)

  // Each is the share on its own first date.
  prove opening == share_on(shares, new_year(year))
  prove every share in shares { share_on(shares, share.fact.from) == share.fact.percent }

  [opening] + later.map(share => share.fact.percent)
}

fn new_year(year: Year) -> Date { Date { year, month: 1, day: 1 } }
