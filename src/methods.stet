// How the statements of earlier releases differ from today's. A report is verified by the method
// that it was published with, so a change that alters any statement needs a new one.
//
// The other modules have only today's rules. Where a method is older, survey.stet, changes.stet and
// statement.stet each make one call into this file, as does a report's verification.
import time { Date }
import server/store
import ./changes { Change }
import ./company { MeteredSite }
import ./deals { Judgement }
import ./facts { are_in_order, Meter, Share, Sourced }
import ./first_methods
import ./history { History }
import ./ledger { Ledger }
import ./meter_days { with_leap_day }
import ./ownership { Deal }
import ./statement { Statement }
import ./survey { Survey }
import ./timeline { Timeline, was_measured }
import ./touching
import ./values { Year }

// Each has what it changed from the one before.
pub type Method =
  // Judged each meter alone. It disregarded a fall in use only on a day whose evidence ran on to
  // one that wasn't owned.
  | first_release
  // Judged only the share that's kept after an unmeasured sale, and nothing if the later year's
  // evidence reached a whole sale after it.
  | second_release
  // Judged nothing if either year depended on the time after such a sale, even by an estimate.
  | third_release
  // Judged all of a site's meters alike, and its purchases too. It shortened bills that touch, and
  // listed overruled readings and sites with no meters.
  | fourth_release
  // Counted partial sales, both after the later year and in filling gaps. It listed overruled
  // estimated bills, and sites that outlast their meters.
  | fifth_release

// Reports were saved under these two names.
pub Method is store.Row {
  second_release as "kept_share"
  third_release as "horizons"
}

pub const current_method = Method.fifth_release
claim current_method is not :first_release | :second_release | :third_release | :fourth_release

pub fn Method.is_before(self, other: Method) -> Bool { Int(self) < Int(other) }

// What an older method has in place of `History.new`. None of them kept the time after a partial
// sale out of an estimate, and the first three took bills as they were posted.
pub fn old_history(
  method: Method,
  ledger: Ledger,
  meter: Meter,
  shares: [Sourced<Share>],
) -> History {
  proved require are_in_order(shares)
  spec posted = ledger.bills(meter.meter)
  claim identical(
    result.timeline,
    if method is :first_release | :second_release | :third_release {
      Timeline(posted, ledger.readings(meter.meter))
    } else {
      Timeline(touching.shortened(posted), ledger.readings(meter.meter))
    },
  )
  claim result.meter == meter and result.deals == ownership.deals(shares)
  claim every day: Int {
    if was_measured(day, posted, ledger.readings(meter.meter)) { result.timeline.measures(day) }
  }

  if not method.is_before(:fourth_release) {
    return History { ..History(ledger, meter, shares), sales: [] }
  }

  timeline = Timeline(ledger.bills(meter.meter), ledger.readings(meter.meter))
  History { meter, timeline, deals: ownership.deals(shares), sales: [] }
}

// What an older method has in place of `changes.of_site`.
pub fn old_changes(site: MeteredSite, from: Year, to: Year) -> List<Change> {
  claim result.size == site.meters.size

  if site.survey.method.is_before(:fourth_release) {
    site.meters.map(meter => first_methods.change_of(site, meter, from, to))
  } else {
    changes_by_fourth(site, from, to)
  }
}

// The same rules hold as today, by this method's own judgement.
fn changes_by_fourth(site: MeteredSite, from: Year, to: Year) -> List<Change> {
  claim result.size == site.meters.size
  claim every at, meter in site.meters {
    changes.follows(
      result[at],
      with_leap_day(site.days(meter, from)),
      with_leap_day(site.days(meter, to)),
      judge_by_fourth(site, from, to),
    )
  }

  spec is_gone = ownership.share_on(site.shares, Date { year: to, month: 12, day: 31 }) == 0
  claim if is_gone and result.any(change => change.causes.energy_use_kg < 0) {
    deals.measures_its_deals(site, from, to)
  }

  judgement = judge_by_fourth(site, from, to)
  site.meters.map(meter => changes.of_meter(site, meter, from, to, judgement))
}

// Of the later sales, only a whole one counted.
fn judge_by_fourth(site: MeteredSite, from: Year, to: Year) -> Judgement {
  claim if any sale: Deal {
    deals.is_later_sale(sale, site, from, to) and sale.percent == 0
  } {
    result.percent == 0 and result.rest is :sale
  } else {
    result == deals.judge_without_later_sales(site, from, to)
  }

  if deals.later_sales(site, from, to).any(sale => sale.is_whole_sale()) {
    Judgement { percent: 0, rest: :sale }
  } else {
    deals.judge_without_later_sales(site, from, to)
  }
}

// Takes out of a statement's lists what its method didn't list.
pub fn keep_old_lists(edit statement: Statement, survey: Survey) {
  if survey.method.is_before(:fifth_release) {
    statement.overruled_bills.retain(
      record => survey.ledger.fact(record) is some(:bill(bill)) and not bill.is_estimate
    )
    statement.omissions.retain(
      omission => not (omission.site is some(site) and survey.meters_by_site.has(site))
    )
  }

  if survey.method.is_before(:fourth_release) {
    statement.overruled_readings = none
    statement.omissions.retain(omission => omission.missing is not :meter)
  }
}

// Readies one of today's statements to be compared with a report by this method. A list that the
// report lacks hides nothing if it's empty.
pub fn drop_empty_new_lists(edit statement: Statement, method: Method) {
  if method.is_before(:fourth_release) and statement.overruled_readings is some([]) {
    statement.overruled_readings = none
  }
}
