// The change in emissions since any earlier year, as one revision of the ledger gives it.
import json { Json }
import ./changes { Change }
import ./company { Breakdown }
import ./ledger { Ledger }
import ./omissions { Omission }
import ./scopes { ScopeChanges }
import ./survey { Survey }
import ./values { RecordId, Year }

// It has `scopes` only while some supply has one.
pub data Comparison is Json {
  year: Year,
  from: Year,
  revision: RecordId,
  change: Breakdown<Change>,
  omissions: List<Omission>,
  scopes: ScopeChanges?,
}

pub fn Comparison.new(ledger: Ledger, from: Year, to: Year) -> Comparison {
  survey = Survey(ledger, [from, to])
  change = changes.between(survey, from, to)
  Comparison {
    year: to,
    from,
    revision: ledger.revision,
    change,
    omissions: omissions.of_comparison(survey, from, to),
    scopes: scopes.of_change(survey, from, to, change),
  }
}
