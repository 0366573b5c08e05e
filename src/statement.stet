// A year's emissions, as one revision of the ledger gives them.
import json { Json }
import ./company { Breakdown, Omission }
import ./ledger { Ledger }
import ./meter_days { Totals }
import ./values { RecordId, Year }

pub data Statement is Json {
  year: Year,
  revision: RecordId,
  emissions: Breakdown<Totals>,
  omissions: List<Omission>,
}

pub fn Statement.new(ledger: Ledger, year: Year) -> Statement {
  var omissions = Set<Omission>()
  emissions = company.totals(ledger, year, edit omissions)
  Statement { year, revision: ledger.revision, emissions, omissions: omissions.keys() }
}
