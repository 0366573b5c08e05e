// Converts one meter's day into emissions, and explains how it differs from another year's.
import json { Json }
import ./values { Kg, KgPerKwh, Kwh, OwnedPercent, PostedKwh }

// All that a day's emissions depend on.
pub data Terms { kwh: PostedKwh, kg_per_kwh: KgPerKwh, percent: OwnedPercent }

// The company's part of the energy, to the nearest watt-hour.
pub fn Terms.owned_kwh(self) -> Kwh { Kwh.units((@kwh.units * @percent.units + 5_000) / 10_000) }

// The three terms' units multiply to this many for a gram.
const gram = 10_000_000_000

// The company's part of the emissions, to the nearest gram. Every total is a plain sum of these.
pub fn Terms.kg(self) -> Kg {
  claim -5_000_000_000
    < result.units * 10_000_000_000 - @kwh.units * @kg_per_kwh.units * @percent.units
    <= 5_000_000_000

  exact = i128(@kwh.units) * @kg_per_kwh.units * @percent.units
  Kg.units(Int((exact + gram / 2) / gram))
}

// How much each cause added to emissions. A reduction is negative.
pub data Causes is Json {
  bought_kg: Kg = 0,
  sold_kg: Kg = 0,
  energy_use_kg: Kg = 0,
  factors_kg: Kg = 0,
}

pub fn Causes.add(edit self, other: Causes) {
  @bought_kg += other.bought_kg
  @sold_kg += other.sold_kg
  @energy_use_kg += other.energy_use_kg
  @factors_kg += other.factors_kg
}

// Goes from one day to the other a term at a time. Ownership has to go first, so that energy use
// and factors are judged only on what's still owned.
pub fn explain(before: Terms, after: Terms) -> Causes {
  claim result.bought_kg + result.sold_kg + result.energy_use_kg + result.factors_kg
    == after.kg() - before.kg()

  // A cause shows a gain only if its own term fell, and a loss only if it rose.
  claim if result.energy_use_kg < 0 { after.kwh < before.kwh }
  claim if result.energy_use_kg > 0 { after.kwh > before.kwh }
  claim if result.factors_kg < 0 { after.kg_per_kwh < before.kg_per_kwh }
  claim if result.factors_kg > 0 { after.kg_per_kwh > before.kg_per_kwh }
  claim if result.sold_kg != 0 { after.percent < before.percent }
  claim if result.bought_kg != 0 { after.percent > before.percent }

  // Once a building is sold, the whole fall is put down to the sale, whatever its meter then shows.
  claim if after.percent == 0 {
    result.sold_kg == -before.kg() and result.energy_use_kg == 0 and result.factors_kg == 0
  }

  recalculated = Terms { ..before, percent: after.percent }.kg()
  at_old_factor = Terms { ..after, kg_per_kwh: before.kg_per_kwh }.kg()
  ownership = recalculated - before.kg()
  Causes {
    bought_kg: max(ownership, 0),
    sold_kg: min(ownership, 0),
    energy_use_kg: at_old_factor - recalculated,
    factors_kg: after.kg() - at_old_factor,
  }
}

// The gain that's shown is the same as if the company had always owned what it does now.
pub proof fn a_sale_adds_nothing_to_a_gain(before: Terms, after: Terms) {
  claim explain(before, after).energy_use_kg
    == explain(Terms { ..before, percent: after.percent }, after).energy_use_kg
}
