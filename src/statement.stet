// A year's emissions, as one revision of the ledger gives them.
import json { Json }
import ./changes { Change }
import ./company { Breakdown, MeteredSite }
import ./facts { Baseline, Meter, Sourced }
import ./ledger { Ledger }
import ./methods { current_method, Method }
import ./omissions { Omission }
import ./scopes { Scopes }
import ./survey { Survey }
import ./timeline { Discrepancy }
import ./totals { Totals }
import ./values { Kwh, Name, RecordId, Year }

// `overruled_bills` are the bills whose days don't add up to them, because of better evidence, and
// `overruled_readings` are such pairs of readings. Only an older method leaves that list out. It
// has `scopes` only while some supply has one.
pub data Statement is Json {
  year: Year,
  revision: RecordId,
  emissions: Breakdown<Totals>,
  baseline: SinceBaseline?,
  omissions: List<Omission>,
  overruled_bills: List<RecordId>,
  overruled_readings: List<OverruledReadings>?,
  scopes: Scopes?,
}

pub data OverruledReadings is Json {
  meter: Name,
  records: List<RecordId>,
  stated_kwh: Kwh,
  counted_kwh: Kwh,
}

// `record` is the one that chose the baseline year.
pub data SinceBaseline is Json { year: Year, record: RecordId, change: Breakdown<Change> }

pub fn Statement.new(ledger: Ledger, year: Year, method: Method = current_method) -> Statement {
  claim result.emissions.total.kg.units
    == result.emissions.sites.sum(site => site.figures.value.kg.units)
  claim every site in result.emissions.sites {
    site.figures.value.kg.units == site.meters.sum(part => part.figures.value.kg.units)
  }

  // When every meter has a scope, the two scopes add up to the company's kg and to each cause.
  claim if result.scopes is some(found)
      and scopes.are_all_known(ledger.in_bulk().scopes(), result.emissions) {
    found.scope_1.emissions.total.kg.units + found.scope_2_location.emissions.total.kg.units
      == result.emissions.total.kg.units
  }

  claim if result.scopes is some(found)
      and result.baseline is some(since)
      and scopes.are_all_known(ledger.in_bulk().scopes(), since.change) {
    found.scope_1.change is some(one)
      and found.scope_2_location.change is some(other)
      and scopes.is_split(since.change, one, other)
  }

  chosen = baseline_before(ledger, year)
  years: List<Year> = if chosen is some(found) { [found.fact.year, year] } else { [year] }
  var overruled_bills = List<RecordId>(), overruled_readings = List<OverruledReadings>()
  survey = Survey(ledger, years, method, visit: history => {
    discrepancies = history.discrepancies(year)
    overruled_bills.append(bills_among(discrepancies))
    overruled_readings.append(readings_among(discrepancies, history.meter.meter))
  })

  emissions = company_totals(survey, year)
  proof company.total_is_of_meters(emissions, it => it.kg.units)

  baseline = chosen.map(found => SinceBaseline {
    year: found.fact.year,
    record: found.record,
    change: changes.between(survey, found.fact.year, year),
  })

  by_scope = scopes.of_year(survey, year, emissions, baseline)
  var statement = Statement {
    year,
    revision: ledger.revision,
    emissions,
    baseline,
    omissions: omissions.of_statement(survey, year, baseline?.year),
    overruled_bills,
    overruled_readings,
    scopes: by_scope,
  }

  if method != current_method { methods.keep_old_lists(edit statement, survey) }
  statement
}

fn baseline_before(ledger: Ledger, year: Year) -> Sourced<Baseline>? {
  found = try ledger.baseline()
  if found.fact.year < year { found } else { none }
}

fn bills_among(discrepancies: [Discrepancy]) -> List<RecordId> {
  discrepancies
    .filter(found => found.kind is :bill | :estimated_bill)
    .flat_map(found => found.records)
}

fn readings_among(discrepancies: [Discrepancy], meter: Name) -> List<OverruledReadings> {
  discrepancies
    .filter(found => found.kind is :readings)
    .sorted_by(found => found.start)
    .map(found => {
      Discrepancy { records, stated_kwh, counted_kwh, .. } = found
      OverruledReadings { meter, records, stated_kwh, counted_kwh }
    })
}

fn company_totals(survey: Survey, year: Year) -> Breakdown<Totals> {
  claim result.total.kg.units == result.sites.sum(site => site.figures.value.kg.units)
  claim every site in result.sites {
    site.figures.value.kg.units == site.meters.sum(part => part.figures.value.kg.units)
  }

  company.add_up(
    survey,
    Totals.sum,
    site => site.meters.map(meter => meter_totals(site, meter, year)),
  )
}

fn meter_totals(site: MeteredSite, meter: Meter, year: Year) -> Totals {
  proved require site.meters.has(meter)
  claim result.kg.units == site.days(meter, year).sum(day => day.kg.units)

  Totals.of(site.days(meter, year))
}
