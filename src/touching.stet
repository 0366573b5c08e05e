// Many suppliers start a bill on the day that the last one ended. Such bills *touch*, and only one
// of them has that day.
import time { Date }
import ./facts { Bill, Sourced }

// Takes the day that two of a meter's bills share from the earlier, unless that would give a
// measured day to an estimate. Each keeps its total.
pub fn shortened(bills: [Sourced<Bill>]) -> List<Sourced<Bill>> {
  var starts = Set<Int>(), actual_starts = Set<Int>(), actual_ends = Set<Int>()
  for Sourced { fact: bill, .. } in bills {
    if not can_touch(bill) { continue }
    starts.add(bill.first_day.day_number())
    if not bill.is_estimate {
      actual_starts.add(bill.first_day.day_number())
      actual_ends.add(bill.last_day.day_number())
    }
  }

  bills.map(posted => {
    Sourced { record, fact: bill } = posted
    var first = bill.first_day.day_number(), last = bill.last_day.day_number()
    if can_touch(bill) {
      if bill.is_estimate and actual_ends.has(first) { first += 1 }
      if actual_starts.has(last) or (bill.is_estimate and starts.has(last)) { last -= 1 }
    }

    fact = Bill {
      ..bill,
      first_day: Date.from_day_number(first),
      last_day: Date.from_day_number(last),
    }

    Sourced { record, fact }
  })
}

// A bill of three days still has one left, if it loses a day at each end.
fn can_touch(bill: Bill) -> Bool {
  bill.last_day.day_number() - bill.first_day.day_number() >= 2
}
