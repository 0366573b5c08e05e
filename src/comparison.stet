// The change in emissions since any earlier year, as one revision of the ledger gives it.
import json { Json }
import ./changes { Change }
import ./company { Breakdown, Omission }
import ./ledger { Ledger }
import ./scopes { ScopeChanges }
import ./survey { Survey }
import ./values { RecordId, Year }

// It has `scopes` only while some supply has one.
pub data Comparison is Json {
  year: Year,
  from: Year,
  revision: RecordId,
  change: Breakdown<Change>,
  omissions: List<Omission>,
  scopes: ScopeChanges?,
}

pub fn Comparison.new(ledger: Ledger, from: Year, to: Year) -> Comparison {
  survey = Survey(ledger, [from, to])
  var omissions = Set<Omission>()
  change = changes.between(survey, from, to, edit omissions)
  scopes.note_meters_without_scope(edit omissions, ledger, change, to)
  Comparison {
    year: to,
    from,
    revision: ledger.revision,
    change,
    omissions: omissions.keys(),
    scopes: scopes.of_change(survey, from, to, change),
  }
}
