// The facts as they stood at one revision. Records are only ever added, so a revision always shows
// the same facts, and that is what makes a report reproducible.
import ./facts {
  are_in_order, Baseline, Bill, Certificate, Fact, Factor, Kind, Meter, Reading, Share, Site,
  Sourced, Supply, Tariff,
}
import ./state { State }
import ./values { Day, RecordId, Scope }

pub type Ledger {
  state: read State,
  pub readonly revision: RecordId,
  left_out: RecordId? = none,
  withdrawn: Frozen<Set<RecordId>>? = none,
}
  claim if @withdrawn is some(listed) {
    every record: RecordId { listed.has(record) == @is_withdrawn(record) }
  }

pub fn Ledger.current(state: State) -> Ledger { Ledger { state, revision: state.revision } }

// Returns none for a revision that hasn't been reached, since what it shows could still change.
pub fn Ledger.at(state: State, revision: RecordId) -> Ledger? {
  if 0 <= revision <= state.revision { Ledger { state, revision } } else { none }
}

// What would stand if this record were withdrawn.
pub fn Ledger.without(self, record: RecordId) -> Ledger { Ledger { ..self, left_out: record } }

// The same facts, for reading a whole company's. It lists the withdrawals once, and so needn't
// search for one for every record.
pub fn Ledger.in_bulk(self) -> Ledger {
  claim every record: RecordId { result.stands(record) == @stands(record) }

  var withdrawn = Set<RecordId>()
  for row in @state.records.all_by(it => it.topic).under(Kind.withdrawal.name) {
    invariant every id: RecordId {
      if id <= @revision and @state.records.row(id)?.fact is some(:withdrawal(it)) {
        _rest.rows_left().get(id) is not none or withdrawn.has(it.record)
      }
    }

    if row.key() <= @revision and row.value().fact is :withdrawal(it) { withdrawn.add(it.record) }
  }

  Ledger { ..self, withdrawn: Frozen.of(withdrawn) }
}

// The fact in a record, even a withdrawn one.
pub fn Ledger.fact(self, record: RecordId) -> Fact? {
  if record <= @revision { @state.records.get(record)?.fact } else { none }
}

pub fn Ledger.withdrawal_of(self, record: RecordId) -> RecordId? {
  claim (result is not none) == @is_withdrawn(record)

  topic: (Text, Text) = (Kind.withdrawal.name, "{record}")
  found = @state.records.all_with_key(it => it.topic, topic).through(@revision).keys().first()

  // The index knows a record by its id's text, and no two ids have the same.
  prove if found is some(id) { id <= @revision }
  prove if found is some(id) {
    @state.records.row(id) is some(row) and row.fact.topic().0.name == "withdrawal"
  }

  prove if found is some(id) {
    @state.records.row(id)?.fact is some(:withdrawal(it))
      and signed_decimal(it.record) == signed_decimal(record)
  }

  prove if found is some(id) {
    @state.records.row(id)?.fact is some(:withdrawal(it)) and it.record == record
  }

  // Each of its withdrawals is in the index, so none is missed.
  prove every id: RecordId {
    if @state.records.row(id)?.fact is some(:withdrawal(each)) and each.record == record {
      @state.records.rows_with(it => it.topic, topic).get(id) is not none
    }
  }

  prove every id: RecordId {
    if id <= @revision and @state.records.rows_with(it => it.topic, topic).get(id) is not none {
      found is not none
    }
  }

  found
}

fn Ledger.has_withdrawal(self, record: RecordId) -> Bool {
  claim result == @is_withdrawn(record)

  if @withdrawn is some(listed) { listed.has(record) } else { @withdrawal_of(record) is not none }
}

spec fn Ledger.is_withdrawn(self, record: Int) -> Bool {
  any id: RecordId {
    id <= @revision
      and @state.records.row(id)?.fact is some(:withdrawal(it))
      and it.record == record
  }
}

// The fact in a record, if it had been posted by this revision and not withdrawn by then.
spec fn Ledger.stands(self, record: RecordId) -> Fact? {
  if record > @revision or @left_out == record or @is_withdrawn(record) { return none }
  @state.records.row(record)?.fact
}

// `State.rules` keeps a revision's records as they are, and nothing else decides what stands in it.
pub proof fn later_records_change_nothing(then: Ledger, later: Ledger, record: RecordId) {
  require then.revision == later.revision and then.left_out == later.left_out
  require every id: RecordId {
    if id <= then.revision { then.state.records.row(id) == later.state.records.row(id) }
  }

  claim then.stands(record) == later.stands(record)
}

spec fn is_about(fact: Fact, kind: Kind, subject: Str) -> Bool {
  fact.topic().0 == kind and fact.topic().1 == subject
}

// The facts on one topic that haven't been withdrawn, in the order that they were posted.
fn Ledger.standing<T: Copy + Owned>(
  self,
  kind: Kind,
  subject: Str,
  unwrap: fn(Fact) -> T?,
) -> List<Sourced<T>> {
  claim every found in result {
    @stands(found.record) is some(fact)
      and is_about(fact, kind, subject)
      and identical(unwrap(fact), some(found.fact))
  }

  claim every id: RecordId {
    if @stands(id) is some(fact) and is_about(fact, kind, subject) {
      result.any(found => found.record == id)
    }
  }

  var found = List<Sourced<T>>()
  for row in @state.records.all_with_key(it => it.topic, (kind.name, subject)).through(@revision) {
    invariant every id: RecordId {
      if @stands(id) is some(fact) and is_about(fact, kind, subject) {
        _rest.rows_left().get(id) is not none or found.any(each => each.record == id)
      }
    }

    if @left_out == row.key() or @has_withdrawal(row.key()) { continue }
    fact = unwrap(row.value().fact) else panic("a record is indexed under its own kind")
    found.push(Sourced { record: row.key(), fact })
  }

  found
}

// What the facts of a kind are about, in order of name. Some may have none at this revision.
fn Ledger.subjects(self, kind: Kind) -> List<Text> {
  var names =
    @state.records.all_by(it => it.topic).under(kind.name).map(row => row.value().fact.topic().1)
  names.dedup()
  names
}

pub fn Ledger.site(self, name: Str) -> Sourced<Site>? {
  @standing<Site>(:site, name, fact => if fact is :site(site) { site } else { none }).last()
}

pub fn Ledger.sites(self) -> List<Sourced<Site>> {
  @subjects(:site).filter_map(name => @site(name))
}

pub fn Ledger.meter(self, name: Str) -> Sourced<Meter>? {
  claim if result is some(found) {
    @stands(found.record) is some(:meter(meter)) and meter == found.fact and meter.meter == name
  }

  @standing<Meter>(:meter, name, fact => if fact is :meter(meter) { meter } else { none }).last()
}

pub fn Ledger.meters(self) -> List<Sourced<Meter>> {
  @subjects(:meter).filter_map(name => @meter(name))
}

pub fn Ledger.bills(self, meter: Str) -> List<Sourced<Bill>> {
  claim every found in result {
    @stands(found.record) is some(:bill(bill)) and bill == found.fact and bill.meter == meter
  }

  claim every id: RecordId {
    if @stands(id) is some(:bill(bill)) and bill.meter == meter {
      result.any(found => found.record == id)
    }
  }

  @standing<Bill>(:bill, meter, fact => if fact is :bill(bill) { bill } else { none })
}

pub fn Ledger.readings(self, meter: Str) -> List<Sourced<Reading>> {
  claim every found in result {
    @stands(found.record) is some(:reading(reading))
      and reading == found.fact
      and reading.meter == meter
  }

  // A reading is left out only for a later one of the same date.
  claim every id: RecordId {
    if @stands(id) is some(:reading(reading)) and reading.meter == meter {
      result.any(found => found.fact.date == reading.date and found.record >= id)
    }
  }

  posted = @standing<Reading>(:reading, meter, fact => if fact is :reading(reading) {
    reading
  } else {
    none
  })

  latest_for_each_day(posted, reading => reading.date)
}

pub fn Ledger.shares(self, site: Str) -> List<Sourced<Share>> {
  claim are_in_order(result)

  posted = @standing<Share>(:share, site, fact => if fact is :share(share) { share } else { none })
  latest_for_each_day(posted, share => share.from)
}

pub fn Ledger.factors(self, supply: Str) -> List<Sourced<Factor>> {
  posted =
    @standing<Factor>(:factor, supply, fact => if fact is :factor(factor) { factor } else { none })
  latest_for_each_day(posted, factor => factor.from)
}

// The scope of each supply that has one.
pub fn Ledger.scopes(self) -> Map<Text, Scope> {
  supplies = @subjects(:supply).filter_map(name => {
    @standing<Supply>(:supply, name, fact => if fact is :supply(it) { it } else { none }).last()
  })

  Map.of(supplies, found => (found.fact.supply, found.fact.scope))
}

// In the order that they were posted.
pub fn Ledger.tariffs(self, meter: Str) -> List<Sourced<Tariff>> {
  @standing<Tariff>(:tariff, meter, fact => if fact is :tariff(tariff) { tariff } else { none })
}

// Each as it was last corrected, in order of name.
pub fn Ledger.certificates(self) -> List<Sourced<Certificate>> {
  @subjects(:certificate).filter_map(name => {
    @standing<Certificate>(:certificate, name, fact => if fact is :certificate(it) {
      it
    } else {
      none
    }).last()
  })
}

pub fn Ledger.baseline(self) -> Sourced<Baseline>? {
  @standing<Baseline>(:baseline, "", fact => if fact is :baseline(year) { year } else { none })
    .last()
}

// Puts dated facts in order of date. A later record for the same date corrects an earlier one.
fn latest_for_each_day<T: Copy + Owned>(
  take posted: List<Sourced<T>>,
  date: fn(T) -> Day,
) -> List<Sourced<T>> {
  claim every kept in result {
    any each in old posted { identical(each, kept) }
  }

  claim every later in 0..result.size {
    every earlier in 0..later { date(result[earlier].fact) < date(result[later].fact) }
  }

  claim every each in old posted {
    any kept in result {
      date(kept.fact) == date(each.fact) and kept.record >= each.record
    }
  }

  posted.sort_by(each => (date(each.fact), -each.record))
  posted.dedup_by(each => date(each.fact))
  posted
}
