// Adds facts to the ledger, and refuses those that would leave it inconsistent.
import error
import ./facts { Fact, Kind, Meter }
import ./ledger { Ledger }
import ./state { Record, State }
import ./values { RecordId }

// These bound the work of one report, and keep its totals within an Int.
const max_meters = 5_000
const max_records_on_a_topic = 20_000

// Fails, and changes nothing, if the record is refused.
pub fn post(edit state: State, take record: Record) -> RecordId {
  check_room(state, record.fact)
  check_fact(Ledger.current(state), record.fact)

  state.revision += 1
  state.records.insert(state.revision, record)
  state.revision
}

fn check_room(state: State, fact: Fact) {
  (kind, subject) = fact.topic()
  earlier = state.records.count_by(it => it.topic, (kind.name, subject))
  if earlier >= max_records_on_a_topic { fail error.conflict(code: "too_many_records") }

  if kind is :meter {
    ledger = Ledger.current(state)
    if ledger.meter(subject) is none and ledger.meters().size >= max_meters {
      fail error.conflict(code: "too_many_meters")
    }
  }
}

fn check_fact(ledger: Ledger, fact: Fact) {
  match fact {
    :site(_) => {}
    :meter(meter) => check_meter(ledger, meter)
    :withdrawal(withdrawal) => check_withdrawal(ledger, withdrawal.record)
  }
}

fn check_site_exists(ledger: Ledger, site: Str) {
  if ledger.site(site) is none {
    fail error.new(422, "Post the site first.", code: "unknown_site")
  }
}

fn check_meter(ledger: Ledger, meter: Meter) {
  if meter.first_day is some(first) and meter.last_day is some(last) {
    error.check(first <= last, "last_day is before first_day.", code: "ends_before_start")
  }

  check_site_exists(ledger, meter.site)
  if ledger.meter(meter.meter) is some(known) and known.fact.site != meter.site {
    fail error.conflict("Another site has a meter of that name.", code: "name_taken")
  }
}

fn check_withdrawal(ledger: Ledger, record: RecordId) {
  fact = ledger.fact(record) else fail error.new(422, code: "unknown_record")
  if ledger.withdrawal_of(record) is not none { fail error.conflict(code: "already_withdrawn") }

  rest = ledger.without(record)
  is_needed = match fact {
    :site(site) =>
      rest.site(site.site) is none and rest.meters().any(meter => meter.fact.site == site.site)
    :meter(_) => false
    :withdrawal(_) =>
      fail error.conflict("Post the withdrawn fact again instead.", code: "is_a_withdrawal")
  }

  if is_needed {
    fail error.conflict("Other records depend on that one.", code: "in_use")
  }
}
