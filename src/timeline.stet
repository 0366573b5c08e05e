// Ranks a meter's bills and readings, and gives each day to the best of them. Days are numbered as
// by `Date.day_number`.
import json { Json }
import ./facts { Bill, Reading, Sourced }
import ./spreading { Slot, Span }
import ./values { Kwh, RecordId }

pub type EvidenceKind = readings | bill | estimated_bill

// The energy used on the days `start..end`, by one bill or by two consecutive readings.
pub data Evidence { kind: EvidenceKind, records: List<RecordId>, start: Int, end: Int, kwh: Kwh }

pub fn Evidence.is_measured(self) -> Bool { @kind is :readings | :bill }

pub type Timeline {
  pub readonly start: Int,   // the first day that has evidence
  evidence: List<Evidence>,  // best first
  slots: List<Slot>,         // one for each day from `start`
}

// `readings` are in order of date, and never run backward.
pub fn Timeline.new(bills: [Sourced<Bill>], readings: [Sourced<Reading>]) -> Timeline {
  var evidence = bills.map(from_bill)
  for at in 1..readings.size { evidence.push(from_readings(readings[at - 1], readings[at])) }
  put_best_first(edit evidence)

  start = evidence.map(item => item.start).min()
    else return Timeline { start: 0, evidence, slots: [] }
  end = evidence.map(item => item.end).max() else panic("there is evidence")
  spans = evidence.map(item => Span {
    start: item.start - start,
    end: item.end - start,
    wh: item.kwh.units,
    is_measured: item.is_measured(),
  })

  Timeline { start, evidence, slots: spreading.resolve(spans, end - start) }
}

fn from_bill(bill: Sourced<Bill>) -> Evidence {
  Evidence {
    kind: if bill.fact.is_estimate { :estimated_bill } else { :bill },
    records: [bill.record],
    start: bill.fact.first_day.day_number(),
    end: bill.fact.last_day.day_number() + 1,
    kwh: bill.fact.kwh,
  }
}

fn from_readings(opening: Sourced<Reading>, closing: Sourced<Reading>) -> Evidence {
  Evidence {
    kind: :readings,
    records: [opening.record, closing.record],
    start: opening.fact.date.day_number(),
    end: closing.fact.date.day_number(),
    kwh: opening.fact.used_until(closing.fact),
  }
}

// Readings inside a bill show when its energy was used, and leave its total alone. Readings across
// its edge can't say how much fell on each side, so they'd spoil that total if they came first.
// Within a rank, the shorter period is the more precise, and then the later record corrects.
fn put_best_first(edit evidence: List<Evidence>) {
  var bill_edges = Set<Int>()
  for item in evidence {
    if item.kind is :bill { bill_edges.extend([item.start, item.end]) }
  }

  var ranked = evidence.map(item => (rank(item, bill_edges), item))
  ranked.sort_by(((place, item)) => (place, item.end - item.start, -item.records[0]))
  evidence = ranked.map(((_, item)) => item)
}

fn rank(item: Evidence, bill_edges: Set<Int>) -> Int {
  match item.kind {
    :readings => if crosses(item, bill_edges) { 3 } else { 1 }
    :bill => 2
    :estimated_bill => 4
  }
}

fn crosses(item: Evidence, edges: Set<Int>) -> Bool {
  for day in item.start + 1..item.end {
    if edges.has(day) { return true }
  }

  false
}

// The day after the last that has evidence.
pub fn Timeline.end(self) -> Int { @start + @slots.size }

pub data Usage { kwh: Kwh, evidence: read Evidence }

// Returns none in a gap.
pub fn Timeline.usage_on(self, day: Int) -> Usage? {
  slot = try @slots.get(day - @start)
  Usage { kwh: Kwh.units(slot.wh), evidence: @evidence[try slot.span] }
}

// A measurement whose days don't add up to it, because better evidence says otherwise.
pub data Discrepancy is Json {
  kind: EvidenceKind,
  records: List<RecordId>,
  stated_kwh: Kwh,
  counted_kwh: Kwh,
}

// Those that touch any of the days `start..end`.
pub fn Timeline.discrepancies(self, start: Int, end: Int) -> List<Discrepancy> {
  var found = List<Discrepancy>()
  for item in @evidence {
    if not (item.is_measured() and item.start < end and start < item.end) { continue }
    counted_kwh = Kwh.units(@slots[item.start - @start..item.end - @start].sum(slot => slot.wh))
    if counted_kwh != item.kwh {
      found.push(Discrepancy {
        kind: item.kind,
        records: item.records,
        stated_kwh: item.kwh,
        counted_kwh,
      })
    }
  }

  found
}
