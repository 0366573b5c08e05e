// What a site's shares say of a year. They're in order of date.
import time { Date }
import ./facts { are_in_order, Share, Sourced }
import ./values { Day, OwnedPercent, Year }

pub type DealKind = sale | purchase

// A fall or a rise in the company's share of a site.
pub data Deal { kind: DealKind, date: Day }

// The deals from 2 January of the first year to 31 December of the last.
pub fn deals(shares: [Sourced<Share>], first: Year, last: Year) -> List<Deal> {
  proved require are_in_order(shares)
  claim every deal: Deal { result.has(deal) == is_deal(deal, shares, first, last) }

  var found = List<Deal>()
  for at, share in shares {
    Share { from: date, percent, .. } = share.fact
    before = if at == 0 { 0 } else { shares[at - 1].fact.percent }
    if percent != before and new_year(first) < date and date.year <= last {
      found.push(Deal { kind: if percent < before { :sale } else { :purchase }, date })
    }
  }

  found
}

pub spec fn is_deal(deal: Deal, shares: [Sourced<Share>], first: Year, last: Year) -> Bool {
  before = shares.last_where(share => share.fact.from < deal.date)?.fact.percent else 0
  after = share_on(shares, deal.date)
  Date { year: first, month: 1, day: 2 } <= deal.date <= Date { year: last, month: 12, day: 31 }
    and if deal.kind is :sale { after < before } else { after > before }
}

// A fall in the company's share, and what it leaves.
pub data Fall { date: Day, percent: OwnedPercent }

// In order of date.
pub fn falls(shares: [Sourced<Share>]) -> List<Fall> {
  claim every at in 1..shares.size {
    if is_fall(shares, at) { result.has(fall_at(shares[at].fact)) }
  }

  claim every fall in result {
    any at in 1..shares.size { is_fall(shares, at) and fall == fall_at(shares[at].fact) }
  }

  var found = List<Fall>()
  for at in 1..shares.size {
    share = shares[at].fact
    if share.percent < shares[at - 1].fact.percent { found.push(fall_at(share)) }
  }

  found
}

fn fall_at(share: Share) -> Fall { Fall { date: share.from, percent: share.percent } }

pub spec fn is_fall(shares: [Sourced<Share>], at: Int) -> Bool {
  1 <= at < shares.size and shares[at].fact.percent < shares[at - 1].fact.percent
}

pub spec fn share_on(shares: [Sourced<Share>], date: Date) -> OwnedPercent {
  shares.last_where(share => share.fact.from <= date)?.fact.percent else 0
}

// The share that's held on 1 January, and each that follows it in the year.
pub fn held_in(shares: [Sourced<Share>], year: Year) -> List<OwnedPercent> {
  proved require are_in_order(shares)
  claim every date: Date {
    if date.year == year { result.has(share_on(shares, date)) }
  }

  claim every percent in result {
    any date: Date { date.year == year and share_on(shares, date) == percent }
  }

  opening = shares.last_where(share => share.fact.from <= new_year(year))?.fact.percent else 0
  later = shares.filter(share => new_year(year) < share.fact.from and share.fact.from.year == year)

  // Each is the share on its own first date.
  prove opening == share_on(shares, new_year(year))
  prove every share in shares { share_on(shares, share.fact.from) == share.fact.percent }

  [opening] + later.map(share => share.fact.percent)
}

fn new_year(year: Year) -> Date { Date { year, month: 1, day: 1 } }
