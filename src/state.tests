// These tests break each rule on purpose, since no route does.
import ./samples { bill, certificate, leeds_with, site, supply, tariff, withdrawal }

fn report(statement: Str) -> Report {
  Report { year: 2025, revision: 1, published_by: "ann", published_at: Moment.epoch(), statement }
}

// Each key's id is its holder's name. Ann is an analyst, Aud an auditor, and the others manage
// sites.
fn is_allowed(make_edit: fn(edit State), by: Str = "ann") -> Bool {
  var before = leeds_with([bill("2025-01-01", "2025-01-31", 1)])
  keys: List<(Text, Role, List<Name>)> = [
    ("ann", :analyst, []),
    ("aud", :auditor, []),
    ("lee", :site_manager, ["leeds"]),
    ("yan", :site_manager, ["york"]),
  ]

  for (holder, role, sites) in keys {
    before.keys.put(holder, ApiKey { holder, role, sites, hash: holder })
  }

  before.reports.insert(1, report("first"))
  var after = copy before, tx = saved_state.fake_tx(by, Moment.epoch())
  make_edit(edit after)
  saved_state.run_rules(before, after, edit tx)
  tx.broken_rule is none
}

test "records are only added, after every earlier revision" {
  york = Record { fact: site("york"), posted_by: "ann", posted_at: Moment.epoch() }
  expect is_allowed(state => {
    state.revision = 4
    state.records.put(4, york)
  })

  expect not is_allowed(state => state.records.put(each(0, 1, 4), york))
  expect not is_allowed(state => state.records.remove(1))
  expect not is_allowed(state => { state.revision = 0 })
}

test "only an administrator issues a key" {
  key = ApiKey { holder: "ann", role: :analyst, sites: [], hash: "00" }
  expect not is_allowed(state => state.keys.put("k", key))
}

test "a published report is never changed or removed" {
  expect is_allowed(state => state.reports.put(2, report("restated")))
  expect not is_allowed(state => state.reports.put(1, report("restated")))
  expect not is_allowed(state => state.reports.remove(1))
}

const callers: List<Text> = ["ann", "aud", "lee", "yan", "root", ""]

fn who_may_post(fact: Fact) -> List<Text> {
  record = Record { fact, posted_by: "ann", posted_at: Moment.epoch() }
  callers.filter(
    by => is_allowed(state => {
      state.revision = 4
      state.records.put(4, record)
    }, by)
  )
}

test "a record is posted by a key whose role and sites allow it" {
  expect who_may_post(each(site("york"), withdrawal(2))) == ["ann"]
  expect who_may_post(each(bill("2025-02-01", "2025-02-28", 1), withdrawal(3))) == ["lee"]
  green = tariff("2025-01-01", "2025-12-31", 0)
  expect who_may_post(each(supply("grid", 2), green, certificate("c1", 2025, 1))) == ["ann"]
}

test "only an analyst publishes a report" {
  expect callers.filter(by => is_allowed(state => state.reports.put(2, report("new")), by))
    == ["ann"]
}
