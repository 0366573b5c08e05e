// Explains the change in emissions from one year to another. Each day is compared with the same
// date of the other year, so a building that's sold before the winter takes only the winter with
// it.
import json { Json }
import ./company { Breakdown, Omission }
import ./emissions { Causes }
import ./ledger { Ledger }
import ./meter_days { MeterDay }
import ./values { Kg, Year }

// `recalculated_kg` is the first year's emissions, had the company owned what it did in the second.
pub data Change is Json {
  from_kg: Kg = 0,
  recalculated_kg: Kg = 0,
  to_kg: Kg = 0,
  causes: Causes = Causes {},
}

fn Change.add(edit self, other: Change) {
  @from_kg += other.from_kg
  @recalculated_kg += other.recalculated_kg
  @to_kg += other.to_kg
  @causes.add(other.causes)
}

pub fn between(
  ledger: Ledger,
  from: Year,
  to: Year,
  edit omissions: Set<Omission>,
) -> Breakdown<Change> {
  company.add_up(ledger, Change {}, Change.add, history => {
    meter = history.meter.meter
    if history.shares.is_empty() { omissions.add(Omission { meter, year: to, missing: :share }) }

    var change = Change {}
    later_days = with_leap_day(history.days(to))
    for at, before in with_leap_day(history.days(from)) {
      after = later_days[at]
      if before.percent > 0 or after.percent > 0 {
        company.note_omissions(edit omissions, meter, before)
      }

      if after.percent > 0 { company.note_omissions(edit omissions, meter, after) }
      change.add(compare(before, after))
    }

    change
  })
}

// Lines up the dates of any two years, by giving a short one a 29 February on which nothing is
// used.
fn with_leap_day(take days: List<MeterDay>) -> List<MeterDay> {
  february_28 = 58
  if days.size == 365 {
    days.insert(february_28 + 1, MeterDay { ..days[february_28], kwh: 0, kg: 0 })
  }

  days
}

fn compare(before: MeterDay, after: MeterDay) -> Change {
  // A supply that wasn't used before needs no factor for that time, and its factor hasn't changed.
  var old_terms = before.terms()
  if before.kwh == 0 and before.factor_record is none { old_terms.kg_per_kwh = after.kg_per_kwh }

  causes = emissions.explain(old_terms, after.terms())
  recalculated_kg = before.kg + causes.bought_kg + causes.sold_kg
  Change { from_kg: before.kg, recalculated_kg, to_kg: after.kg, causes }
}
