// Many suppliers start a bill on the day that the last one ended. Such bills *touch*, and only one
// of them has that day.
import time { Date }
import ./facts { Bill, Sourced }

// Takes the day that two of a meter's bills share from the earlier, unless that would give a
// measured day to an estimate. Each keeps its total.
pub fn shortened(bills: [Sourced<Bill>]) -> List<Sourced<Bill>> {
  claim result.size == bills.size
  claim every at, posted in bills {
    result[at].record == posted.record and is_shortened(result[at].fact, posted.fact, bills)
  }

  // Bills that touched no longer share a day.
  claim every one in 0..bills.size {
    every other in 0..bills.size {
      if touches(bills[one].fact, bills[other].fact) {
        last_of(result[one].fact) < first_of(result[other].fact)
      }
    }
  }

  // No day is left out, and none that was in an actual bill is left to an estimate.
  claim every day: Int {
    every posted in bills {
      if covers(posted.fact, day) {
        any bill in result {
          covers(bill.fact, day) and (posted.fact.is_estimate or not bill.fact.is_estimate)
        }
      }
    }
  }

  edges = edges_of(bills)
  bills.map(posted => Sourced { record: posted.record, fact: shorten(posted.fact, edges) })
}

// The first and last days of the bills that are long enough to touch, each with `is_estimate`.
data Edges { firsts: Set<(Int, Bool)> = Set(), lasts: Set<(Int, Bool)> = Set() }

fn edges_of(bills: [Sourced<Bill>]) -> Edges {
  claim are_edges_of(result, bills)

  var edges = Edges {}
  for at, Sourced { fact: bill, .. } in bills {
    invariant are_edges_of(edges, bills[..at])

    if not can_touch(bill) { continue }
    edges.firsts.add((bill.first_day.day_number(), bill.is_estimate))
    edges.lasts.add((bill.last_day.day_number(), bill.is_estimate))
  }

  edges
}

spec fn are_edges_of(edges: Edges, bills: [Sourced<Bill>]) -> Bool {
  every edge: (Int, Bool) {
    edges.firsts.has(edge) == bills.any(
      each => can_touch(each.fact)
        and first_of(each.fact) == edge.0
        and each.fact.is_estimate == edge.1
    )
      and edges.lasts.has(edge) == bills.any(
        each => can_touch(each.fact)
          and last_of(each.fact) == edge.0
          and each.fact.is_estimate == edge.1
      )
  }
}

fn shorten(bill: Bill, edges: Edges) -> Bill {
  if not can_touch(bill) { return bill }

  var first = bill.first_day.day_number(), last = bill.last_day.day_number()
  if bill.is_estimate and edges.lasts.has((first, false)) { first += 1 }
  if edges.firsts.has((last, false)) or (bill.is_estimate and edges.firsts.has((last, true))) {
    last -= 1
  }

  Bill { ..bill, first_day: Date.from_day_number(first), last_day: Date.from_day_number(last) }
}

// A bill of three days still has one left, if it loses a day at each end.
fn can_touch(bill: Bill) -> Bool {
  bill.last_day.day_number() - bill.first_day.day_number() >= 2
}

// The rule in NOTES.md.
spec fn is_shortened(bill: Bill, posted: Bill, all: [Sourced<Bill>]) -> Bool {
  starts_later = any other in all {
    touches(other.fact, posted) and keeps_shared_day(other.fact, posted)
  }

  ends_earlier = any other in all {
    touches(posted, other.fact) and not keeps_shared_day(posted, other.fact)
  }

  bill.kwh == posted.kwh
    and bill.is_estimate == posted.is_estimate
    and first_of(bill) == first_of(posted) + (if starts_later { 1 } else { 0 })
    and last_of(bill) == last_of(posted) - (if ends_earlier { 1 } else { 0 })
}

spec fn touches(earlier: Bill, later: Bill) -> Bool {
  last_of(earlier) == first_of(later)
    and last_of(earlier) - first_of(earlier) + 1 >= 3
    and last_of(later) - first_of(later) + 1 >= 3
}

spec fn keeps_shared_day(earlier: Bill, later: Bill) -> Bool {
  not earlier.is_estimate and later.is_estimate
}

spec fn covers(bill: Bill, day: Int) -> Bool { first_of(bill) <= day <= last_of(bill) }
spec fn first_of(bill: Bill) -> Int { bill.first_day.day_number() }
spec fn last_of(bill: Bill) -> Int { bill.last_day.day_number() }
