// The facts as they stood at one revision. Records are only ever added, so a revision always shows
// the same facts, and that is what makes a report reproducible.
import ./facts { Baseline, Bill, Fact, Factor, Kind, Meter, Reading, Share, Site, Sourced }
import ./state { State }
import ./values { Day, RecordId }

pub type Ledger { state: read State, pub readonly revision: RecordId, left_out: RecordId? = none }

pub fn Ledger.current(state: State) -> Ledger { Ledger { state, revision: state.revision } }

// Returns none for a revision that hasn't been reached, since what it shows could still change.
pub fn Ledger.at(state: State, revision: RecordId) -> Ledger? {
  if 0 <= revision <= state.revision { Ledger { state, revision } } else { none }
}

// What would stand if this record were withdrawn.
pub fn Ledger.without(self, record: RecordId) -> Ledger { Ledger { ..self, left_out: record } }

// The fact in a record, even a withdrawn one.
pub fn Ledger.fact(self, record: RecordId) -> Fact? {
  if record <= @revision { @state.records.get(record)?.fact } else { none }
}

pub fn Ledger.withdrawal_of(self, record: RecordId) -> RecordId? {
  topic: (Text, Text) = (Kind.withdrawal.name, "{record}")
  @state.records.all_with_key(it => it.topic, topic).through(@revision).keys().first()
}

// The facts on one topic that haven't been withdrawn, in the order that they were posted.
fn Ledger.standing<T: Copy + Owned>(
  self,
  kind: Kind,
  subject: Str,
  unwrap: fn(Fact) -> T?,
) -> List<Sourced<T>> {
  var found = List<Sourced<T>>()
  for row in @state.records.all_with_key(it => it.topic, (kind.name, subject)).through(@revision) {
    if @left_out == row.key() or @withdrawal_of(row.key()) is not none { continue }
    fact = unwrap(row.value().fact) else panic("a record is indexed under its own kind")
    found.push(Sourced { record: row.key(), fact })
  }

  found
}

// What the facts of a kind are about, in order of name. Some may have none at this revision.
fn Ledger.subjects(self, kind: Kind) -> List<Text> {
  var names =
    @state.records.all_by(it => it.topic).under(kind.name).map(row => row.value().fact.topic().1)
  names.dedup()
  names
}

pub fn Ledger.site(self, name: Str) -> Sourced<Site>? {
  @standing<Site>(:site, name, fact => if fact is :site(site) { site } else { none }).last()
}

pub fn Ledger.meter(self, name: Str) -> Sourced<Meter>? {
  @standing<Meter>(:meter, name, fact => if fact is :meter(meter) { meter } else { none }).last()
}

pub fn Ledger.meters(self) -> List<Sourced<Meter>> {
  @subjects(:meter).filter_map(name => @meter(name))
}

pub fn Ledger.bills(self, meter: Str) -> List<Sourced<Bill>> {
  @standing<Bill>(:bill, meter, fact => if fact is :bill(bill) { bill } else { none })
}

pub fn Ledger.readings(self, meter: Str) -> List<Sourced<Reading>> {
  posted = @standing<Reading>(:reading, meter, fact => if fact is :reading(reading) {
    reading
  } else {
    none
  })

  latest_for_each_day(posted, reading => reading.date)
}

pub fn Ledger.shares(self, site: Str) -> List<Sourced<Share>> {
  posted = @standing<Share>(:share, site, fact => if fact is :share(share) { share } else { none })
  latest_for_each_day(posted, share => share.from)
}

pub fn Ledger.factors(self, supply: Str) -> List<Sourced<Factor>> {
  posted =
    @standing<Factor>(:factor, supply, fact => if fact is :factor(factor) { factor } else { none })
  latest_for_each_day(posted, factor => factor.from)
}

pub fn Ledger.baseline(self) -> Sourced<Baseline>? {
  @standing<Baseline>(:baseline, "", fact => if fact is :baseline(year) { year } else { none })
    .last()
}

// Puts dated facts in order of date. A later record for the same date corrects an earlier one.
fn latest_for_each_day<T: Copy + Owned>(
  take posted: List<Sourced<T>>,
  date: fn(T) -> Day,
) -> List<Sourced<T>> {
  posted.sort_by(each => (date(each.fact), -each.record))
  posted.dedup_by(each => date(each.fact))
  posted
}
