// Adds up days, and then meters and sites, keeping count of what was estimated.
import json { Json }
import ./meter_days { MeterDay }
import ./values { Kg, Kwh, Percent }

// The company's part of some days' energy and emissions. `estimated_percent` is of the emissions.
pub data Totals is Json {
  kwh: Kwh = 0,
  estimated_kwh: Kwh = 0,
  kg: Kg = 0,
  estimated_kg: Kg = 0,
  estimated_percent: Percent = 0,
}

pub fn Totals.of(days: [MeterDay]) -> Totals {
  claim result.kg.units == days.sum(day => day.kg.units)
  claim result.kwh.units == days.sum(day => day.terms().owned_kwh().units)
  claim result.estimated_kg.units
    == days.sum(day => if day.source is :estimated_bill | :seasonal_estimate {
      day.kg.units
    } else {
      0
    })

  var sums = Totals {}
  for day in days {
    kwh = day.terms().owned_kwh()
    sums.kwh += kwh
    sums.kg += day.kg
    if day.source.is_estimate {
      sums.estimated_kwh += kwh
      sums.estimated_kg += day.kg
    }
  }

  sums.update_percent()
  sums
}

pub fn Totals.sum(parts: [Totals]) -> Totals {
  claim result.kg.units == parts.sum(part => part.kg.units)
  claim result.kwh.units == parts.sum(part => part.kwh.units)
  claim result.estimated_kg.units == parts.sum(part => part.estimated_kg.units)

  var sums = Totals {}
  for part in parts {
    sums.kwh += part.kwh
    sums.estimated_kwh += part.estimated_kwh
    sums.kg += part.kg
    sums.estimated_kg += part.estimated_kg
  }

  sums.update_percent()
  sums
}

fn Totals.update_percent(edit self) {
  if @kg == 0 { return }
  @estimated_percent = Percent(100).mul_div(@estimated_kg.units, @kg.units, :half_even)
    else panic("a part is no more than the whole")
}
