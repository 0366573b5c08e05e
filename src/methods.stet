// How the statements of earlier releases differ from today's. A report is verified by the method
// that it was published with, so a change that alters any statement needs a new one.
import time { Date }
import server/store
import ./changes { Change }
import ./company { MeteredSite }
import ./deals { Judgement }
import ./first_methods
import ./meter_days { with_leap_day }
import ./ownership { Deal }
import ./values { Year }

// Each has what it changed from the one before.
pub type Method =
  // Judged each meter alone. It disregarded a fall in use only on a day whose evidence ran on to
  // one that wasn't owned.
  | first_release
  // Judged only the share that's kept after an unmeasured sale, and nothing if the later year's
  // evidence reached a whole sale after it.
  | second_release
  // Judged nothing if either year depended on the time after such a sale, even by an estimate.
  | third_release
  // Judged all of a site's meters alike, and its purchases too. It shortened bills that touch, and
  // listed overruled readings and sites with no meters.
  | fourth_release
  // Counted partial sales, both after the later year and in filling gaps. It listed overruled
  // estimated bills, and sites that outlast their meters.
  | fifth_release

// Reports were saved under these two names.
pub Method is store.Row {
  second_release as "kept_share"
  third_release as "horizons"
}

pub const current_method = Method.fifth_release
claim current_method is not :first_release | :second_release | :third_release | :fourth_release

pub fn Method.is_before(self, other: Method) -> Bool { Int(self) < Int(other) }

// What an older method gives in place of `changes.of_site`.
pub fn old_changes(site: MeteredSite, from: Year, to: Year) -> List<Change> {
  claim result.size == site.meters.size

  if site.survey.method.is_before(:fourth_release) {
    site.meters.map(meter => first_methods.change_of(site, meter, from, to))
  } else {
    changes_by_fourth(site, from, to)
  }
}

// The same rules hold as today, by this method's own judgement.
fn changes_by_fourth(site: MeteredSite, from: Year, to: Year) -> List<Change> {
  claim result.size == site.meters.size
  claim every at, meter in site.meters {
    changes.follows(
      result[at],
      with_leap_day(site.days(meter, from)),
      with_leap_day(site.days(meter, to)),
      judge_by_fourth(site, from, to),
    )
  }

  spec is_gone = ownership.share_on(site.shares, Date { year: to, month: 12, day: 31 }) == 0
  claim if is_gone and result.any(change => change.causes.energy_use_kg < 0) {
    deals.measures_its_deals(site, from, to)
  }

  judgement = judge_by_fourth(site, from, to)
  site.meters.map(meter => changes.of_meter(site, meter, from, to, judgement))
}

// Of the later sales, only a whole one counted.
fn judge_by_fourth(site: MeteredSite, from: Year, to: Year) -> Judgement {
  claim if any sale: Deal {
    deals.is_later_sale(sale, site, from, to) and sale.percent == 0
  } {
    result.percent == 0 and result.rest is :sale
  } else {
    result == deals.judge_without_later_sales(site, from, to)
  }

  if deals.later_sales(site, from, to).any(sale => sale.is_whole_sale()) {
    Judgement { percent: 0, rest: :sale }
  } else {
    deals.judge_without_later_sales(site, from, to)
  }
}
