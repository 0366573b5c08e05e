// A year's emissions, as one revision of the ledger gives them.
import json { Json }
import ./changes { Change }
import ./company { Breakdown, Omission }
import ./ledger { Ledger }
import ./meter_days { Totals }
import ./values { RecordId, Year }

pub data Statement is Json {
  year: Year,
  revision: RecordId,
  emissions: Breakdown<Totals>,
  baseline: SinceBaseline?,
  omissions: List<Omission>,
}

// `record` is the one that chose the baseline year.
pub data SinceBaseline is Json { year: Year, record: RecordId, change: Breakdown<Change> }

pub fn Statement.new(ledger: Ledger, year: Year) -> Statement {
  var omissions = Set<Omission>()
  emissions = company.totals(ledger, year, edit omissions)
  baseline = since_baseline(ledger, year, edit omissions)
  Statement { year, revision: ledger.revision, emissions, baseline, omissions: omissions.keys() }
}

// Returns none unless the year comes after a baseline.
fn since_baseline(ledger: Ledger, year: Year, edit omissions: Set<Omission>) -> SinceBaseline? {
  baseline = try ledger.baseline()
  if year <= baseline.fact.year { return none }
  change = changes.between(ledger, baseline.fact.year, year, edit omissions)
  SinceBaseline { year: baseline.fact.year, record: baseline.record, change }
}
