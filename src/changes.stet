// Explains the change in emissions from one year to another. Each day is compared with the same
// date of the other year, so a building that's sold before the winter takes only the winter with
// it.
import json { Json }
import time { Date }
import ./company { Breakdown, MeteredSite }
import ./deals { Judgement }
import ./emissions { Causes, Terms }
import ./facts { Meter }
import ./market { Market }
import ./meter_days { MeterDay, with_leap_day }
import ./methods { current_method }
import ./ownership { DealKind }
import ./survey { Survey }
import ./values { Kg, OwnedPercent, Year }

// `recalculated_kg` is the first year's emissions, had the company owned what it did in the second.
// After an unmeasured deal, it also has the change in use of the part that wasn't judged.
pub type Change {
  pub readonly from_kg: Kg = 0,
  pub readonly recalculated_kg: Kg = 0,
  pub readonly to_kg: Kg = 0,
  pub readonly causes: Causes = Causes {},
}
  // Whether it's a meter's, a site's or the company's, its causes add up to exactly the change.
  claim @from_kg.units + @causes.bought_kg.units + @causes.sold_kg.units == @recalculated_kg.units
  claim @recalculated_kg.units + @causes.energy_use_kg.units + @causes.factors_kg.units
    == @to_kg.units

  // What is put down to sales is never a rise.
  claim @causes.sold_kg <= 0

pub Change is Json

pub fn Change.sum(parts: [Change]) -> Change {
  claim result.from_kg.units == parts.sum(part => part.from_kg.units)
  claim result.to_kg.units == parts.sum(part => part.to_kg.units)
  claim result.causes.bought_kg.units == parts.sum(part => part.causes.bought_kg.units)
  claim result.causes.sold_kg.units == parts.sum(part => part.causes.sold_kg.units)
  claim result.causes.energy_use_kg.units == parts.sum(part => part.causes.energy_use_kg.units)
  claim result.causes.factors_kg.units == parts.sum(part => part.causes.factors_kg.units)

  var total = Change {}
  for part in parts { total.add(part) }
  total
}

fn Change.add(edit self, other: Change) {
  @from_kg += other.from_kg
  @recalculated_kg += other.recalculated_kg
  @to_kg += other.to_kg
  @causes.add(other.causes)
}

pub fn between(
  survey: Survey,
  from: Year,
  to: Year,
  market: read Market? = none,
) -> Breakdown<Change> {
  claim result.total == Change.sum(result.sites.map(site => site.figures.value))
  claim every site in result.sites {
    site.figures.value == Change.sum(site.meters.map(part => part.figures.value))
  }

  company.add_up(survey, Change.sum, site => {
    if survey.method == current_method {
      of_site(site, from, to)
    } else {
      methods.old_changes(site, from, to)
    }
  }, market)
}

fn of_site(site: MeteredSite, from: Year, to: Year) -> List<Change> {
  claim result.size == site.meters.size

  // Every meter is compared by the one judgement of its site.
  claim every at, meter in site.meters {
    follows(
      result[at],
      with_leap_day(site.days(meter, from)),
      with_leap_day(site.days(meter, to)),
      deals.judge(site, from, to),
    )
  }

  // A site that's gone by the year's end shows no saving on any meter, unless all of its meters
  // measured its sales and purchases.
  spec is_gone = ownership.share_on(site.shares, Date { year: to, month: 12, day: 31 }) == 0
  claim if is_gone and result.any(change => change.causes.energy_use_kg < 0) {
    deals.measures_its_deals(site, from, to)
  }

  judgement = deals.judge(site, from, to)
  site.meters.map(meter => of_meter(site, meter, from, to, judgement))
}

pub fn of_meter(
  site: MeteredSite,
  meter: Meter,
  from: Year,
  to: Year,
  judgement: Judgement,
) -> Change {
  proved require site.meters.has(meter)

  // These are the totals that each year's own statement gives the meter.
  claim result.from_kg.units == site.days(meter, from).sum(day => day.kg.units)
  claim result.to_kg.units == site.days(meter, to).sum(day => day.kg.units)
  claim follows(
    result,
    with_leap_day(site.days(meter, from)),
    with_leap_day(site.days(meter, to)),
    judgement,
  )

  compare_by(judgement, with_leap_day(site.days(meter, from)), with_leap_day(site.days(meter, to)))
}

fn compare_by(judgement: Judgement, earlier: [MeterDay], later: [MeterDay]) -> Change {
  require earlier.size == later.size
  claim result.from_kg.units == earlier.sum(day => day.terms().kg().units)
  claim result.to_kg.units == later.sum(day => day.terms().kg().units)
  claim follows(result, earlier, later, judgement)

  compare_years(earlier, later, later.map(_ => judgement.percent), judgement.rest)
}

// Energy use is the change on the judged share, and is above that only to keep `sold_kg` at 0. So
// it shows no saving where nothing is judged, or where no day used less. Whatever the rates and
// shares, it's 0 if no day's use changed.
pub spec fn follows(
  change: Change,
  earlier: [MeterDay],
  later: [MeterDay],
  judgement: Judgement,
) -> Bool {
  if earlier.size != later.size { return false }
  by_rule = use_over(earlier, later, later.map(_ => judgement.percent))
  use = change.causes.energy_use_kg.units
  (use == by_rule or (use > by_rule and change.causes.sold_kg == 0))
    and if use < 0 {
      judgement.percent > 0 and any at in 0..later.size { later[at].kwh < earlier[at].kwh }
    }
    and if is_use_unchanged(earlier, later) { use == 0 }
}

spec fn is_use_unchanged(earlier: [MeterDay], later: [MeterDay]) -> Bool {
  earlier.size == later.size and every at in 0..later.size { later[at].kwh == earlier[at].kwh }
}

pub fn compare_years(
  earlier: [MeterDay],
  later: [MeterDay],
  judged: [OwnedPercent],
  rest: DealKind,
) -> Change {
  require earlier.size == later.size and later.size == judged.size
  claim result.from_kg.units == earlier.sum(day => day.terms().kg().units)
  claim result.to_kg.units == later.sum(day => day.terms().kg().units)

  // Energy use shows no more gain than the judged shares made, and differs from theirs only where
  // that keeps `sold_kg` at 0.
  spec on_judged = use_over(earlier, later, judged)
  claim result.causes.energy_use_kg.units >= on_judged
  claim result.causes.energy_use_kg.units == on_judged or result.causes.sold_kg == 0
  claim if is_use_unchanged(earlier, later) { result.causes.energy_use_kg == 0 }

  var from_kg = Kg(0), to_kg = Kg(0), causes = Causes {}
  for at, before in earlier {
    invariant causes.energy_use_kg.units
      == range_list(0, at).sum(done => use_on(earlier[done], later[done], judged[done]))
    invariant if is_use_unchanged(earlier, later) {
      causes.energy_use_kg == 0 and causes.sold_kg <= 0
    }

    from_kg += before.terms().kg()
    to_kg += later[at].terms().kg()
    causes.add(compare(before, later[at], judged[at], rest))
  }

  excess = max(causes.sold_kg, 0)
  causes.sold_kg -= excess
  causes.energy_use_kg += excess
  Change { from_kg, recalculated_kg: from_kg + causes.bought_kg + causes.sold_kg, to_kg, causes }
}

// Energy use is judged on the share `judged`, and the rest of its change is put down to `rest`.
fn compare(before: MeterDay, after: MeterDay, judged: OwnedPercent, rest: DealKind) -> Causes {
  claim result.bought_kg + result.sold_kg + result.energy_use_kg + result.factors_kg
    == after.terms().kg() - before.terms().kg()
  claim result.energy_use_kg.units == use_on(before, after, judged)

  // A gain is shown only where less was used, in a part of a building that's owned and judged.
  claim if result.energy_use_kg < 0 { after.kwh < before.kwh and after.percent > 0 and judged > 0 }

  // A supply that wasn't used before needs no factor for that time, and its factor hasn't changed.
  var old_terms = before.terms()
  if before.kwh == 0 and before.factor_record is none { old_terms.kg_per_kwh = after.kg_per_kwh }

  var causes = emissions.explain(old_terms, after.terms())
  if judged < after.percent {
    on_judged = emissions.explain(old_terms, Terms { ..after.terms(), percent: judged })
    unjudged = causes.energy_use_kg - on_judged.energy_use_kg
    match rest {
      :sale => causes.sold_kg += unjudged
      :purchase => causes.bought_kg += unjudged
    }

    causes.energy_use_kg = on_judged.energy_use_kg
  }

  causes
}

pub spec fn use_over(earlier: [MeterDay], later: [MeterDay], judged: [OwnedPercent]) -> Int {
  require earlier.size == later.size and later.size == judged.size

  range_list(0, earlier.size).sum(at => use_on(earlier[at], later[at], judged[at]))
}

// The grams that a day's change in use adds at its old factor, on no more than the share `judged`.
spec fn use_on(before: MeterDay, after: MeterDay, judged: OwnedPercent) -> Int {
  is_new_supply = before.kwh == 0 and before.factor_record is none
  kg_per_kwh = if is_new_supply { after.kg_per_kwh } else { before.kg_per_kwh }
  percent = min(judged, after.percent)
  Terms { kwh: after.kwh, kg_per_kwh, percent }.kg().units
    - Terms { kwh: before.kwh, kg_per_kwh, percent }.kg().units
}
