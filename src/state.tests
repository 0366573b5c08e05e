// These tests break each rule on purpose, since no route does.
import ./samples { site, state_with }

fn report(statement: Str) -> Report {
  Report { year: 2025, revision: 1, published_by: "ann", published_at: Moment.epoch(), statement }
}

fn is_allowed(make_edit: fn(edit State)) -> Bool {
  var before = state_with([site("leeds")])
  before.reports.insert(1, report("first"))
  var after = copy before, tx = saved_state.fake_tx("ann", Moment.epoch())
  make_edit(edit after)
  saved_state.run_rules(before, after, edit tx)
  tx.broken_rule is none
}

test "records are only added, after every earlier revision" {
  york = Record { fact: site("york"), posted_by: "ann", posted_at: Moment.epoch() }
  expect is_allowed(state => {
    state.revision = 2
    state.records.put(2, york)
  })

  expect not is_allowed(state => state.records.put(each(0, 1, 2), york))
  expect not is_allowed(state => state.records.remove(1))
  expect not is_allowed(state => { state.revision = 0 })
}

test "only an administrator issues a key" {
  key = ApiKey { holder: "ann", role: :analyst, sites: [], hash: "00" }
  expect not is_allowed(state => state.keys.put("k", key))
}

test "a published report is never changed or removed" {
  expect is_allowed(state => state.reports.put(2, report("restated")))
  expect not is_allowed(state => state.reports.put(1, report("restated")))
  expect not is_allowed(state => state.reports.remove(1))
}
