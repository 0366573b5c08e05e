// What a site's shares say of a year. They're in order of date.
import time { Date }
import ./facts { Share, Sourced }
import ./values { Day, OwnedPercent, Year }

pub type DealKind = sale | purchase

// A fall or a rise in the company's share of a site.
pub data Deal { kind: DealKind, date: Day }

// The deals from 2 January of the first year to 31 December of the last.
pub fn deals(shares: [Sourced<Share>], first: Year, last: Year) -> List<Deal> {
  var found = List<Deal>()
  for at, share in shares {
    Share { from: date, percent, .. } = share.fact
    before = if at == 0 { 0 } else { shares[at - 1].fact.percent }
    if percent != before and new_year(first) < date and date.year <= last {
      found.push(Deal { kind: if percent < before { :sale } else { :purchase }, date })
    }
  }

  found
}

// The share that's held on 1 January, and each that follows it in the year.
pub fn held_in(shares: [Sourced<Share>], year: Year) -> List<OwnedPercent> {
  var held: List<OwnedPercent> = [0]
  for share in shares {
    if share.fact.from <= new_year(year) {
      held[0] = share.fact.percent
    } else if share.fact.from.year == year {
      held.push(share.fact.percent)
    }
  }

  held
}

fn new_year(year: Year) -> Date { Date { year, month: 1, day: 1 } }
