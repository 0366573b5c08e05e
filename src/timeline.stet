// Ranks a meter's bills and readings, and gives each day to the best of them. Days are numbered as
// by `Date.day_number`.
import json { Json }
import time { DayNumber }
import ./facts { Bill, Reading, Sourced }
import ./spreading { Slot, Span }
import ./values { Kwh, RecordId }

pub type EvidenceKind = readings | bill | estimated_bill

// The energy used on the days `start..end`, by one bill or by two consecutive readings.
pub data Evidence { kind: EvidenceKind, records: List<RecordId>, start: Int, end: Int, kwh: Kwh }

pub fn Evidence.is_measured(self) -> Bool { @kind is :readings | :bill }

pub type Timeline {
  pub readonly start: DayNumber,  // the first day that has evidence
  evidence: List<Evidence>,       // best first
  slots: List<Slot>,              // one for each day from `start`
  horizons: List<Int>,            // one for each piece of evidence
}
  claim @horizons.size == @evidence.size
  claim every at, item in @evidence { item.end <= @horizons[at] }
  claim every item in @evidence { @start <= item.start < item.end <= @start + @slots.size }

  // A day is taken from one piece of evidence that covers it.
  claim every at, slot in @slots {
    if slot.span is some(own) {
      own < @evidence.size and @evidence[own].start <= @start + at < @evidence[own].end
    }
  }

  // A day that has evidence is never a gap, and one that was measured is never estimated.
  claim every item in @evidence {
    every at in item.start - @start..item.end - @start {
      @slots[at].span is some(own)
        and (@evidence[own].kind is not :estimated_bill or item.kind is :estimated_bill)
    }
  }

  // An actual bill, or a pair of readings, keeps its total.
  claim every position, item in @evidence {
    item.kind is :estimated_bill
      or spreading.keeps_total(
        @slots[item.start - @start..item.end - @start],
        item.kwh.units,
        position,
      )
  }

// `readings` are in order of date, and never run backward.
pub fn Timeline.new(bills: [Sourced<Bill>], readings: [Sourced<Reading>]) -> Timeline {
  // Nothing is counted but the bills and the consecutive readings that were given.
  claim every item in result.evidence { is_posted(item, bills, readings) }

  // None of those is left out.
  claim every bill in bills {
    any item in result.evidence { is_bill(item, bill) }
  }

  claim every at in 1..readings.size {
    any item in result.evidence { is_between(item, readings[at - 1], readings[at]) }
  }

  // So a day in an actual bill, or between two readings, is taken from a measurement.
  claim every day: Int {
    if was_measured(day, bills, readings) { result.measures(day) }
  }

  var evidence = bills.map(from_bill)
  for at in 1..readings.size { evidence.push(from_readings(readings[at - 1], readings[at])) }
  put_best_first(edit evidence)

  start = evidence.map(item => item.start).min()
    else return Timeline { start: 0, evidence, slots: [], horizons: [] }
  end = evidence.map(item => item.end).max() else panic("there is evidence")
  spans = evidence.map(item => Span {
    start: item.start - start,
    end: item.end - start,
    wh: item.kwh.units,
    is_measured: item.is_measured(),
  })

  slots = spreading.resolve(spans, end - start)
  horizons = horizons_of(evidence, slots, start)
  Timeline { start, evidence, slots, horizons }
}

// The *horizon* of a figure is the first day from which no use can affect it. A measurement's days
// share what better evidence leaves of its total, so they depend on all that that does.
fn horizons_of(best_first: [Evidence], slots: [Slot], start: Int) -> List<Int> {
  claim result.size == best_first.size
  claim every at, item in best_first { item.end <= result[at] }

  var horizons = best_first.map(item => item.end)
  for at, item in best_first {
    if not item.is_measured() { continue }
    for slot in slots[item.start - start..item.end - start] {
      if slot.span is some(own) { horizons[at] = max(horizons[at], horizons[own]) }
    }
  }

  horizons
}

pub spec fn was_measured(day: Int, bills: [Sourced<Bill>], readings: [Sourced<Reading>]) -> Bool {
  is_billed = any bill in bills {
    not bill.fact.is_estimate
      and bill.fact.first_day.day_number() <= day <= bill.fact.last_day.day_number()
  }

  is_billed or any at in 1..readings.size {
    readings[at - 1].fact.date.day_number() <= day < readings[at].fact.date.day_number()
  }
}

pub spec fn Timeline.measures(self, day: Int) -> Bool {
  any item in @evidence {
    item.kind is not :estimated_bill and item.start <= day < item.end
  }
}

spec fn is_posted(item: Evidence, bills: [Sourced<Bill>], readings: [Sourced<Reading>]) -> Bool {
  (any bill in bills { is_bill(item, bill) })
    or (any at in 1..readings.size { is_between(item, readings[at - 1], readings[at]) })
}

spec fn is_bill(item: Evidence, bill: Sourced<Bill>) -> Bool {
  (if bill.fact.is_estimate { item.kind is :estimated_bill } else { item.kind is :bill })
    and item.records == [bill.record]
    and item.start == bill.fact.first_day.day_number()
    and item.end - 1 == bill.fact.last_day.day_number()
    and item.kwh == bill.fact.kwh
}

spec fn is_between(item: Evidence, opening: Sourced<Reading>, closing: Sourced<Reading>) -> Bool {
  item.kind is :readings
    and item.records == [opening.record, closing.record]
    and item.start == opening.fact.date.day_number()
    and item.end == closing.fact.date.day_number()
    and item.kwh.units + (opening.fact.restarts_at_kwh else opening.fact.kwh).units
      == closing.fact.kwh.units
}

fn from_bill(bill: Sourced<Bill>) -> Evidence {
  Evidence {
    kind: if bill.fact.is_estimate { :estimated_bill } else { :bill },
    records: [bill.record],
    start: bill.fact.first_day.day_number(),
    end: bill.fact.last_day.day_number() + 1,
    kwh: bill.fact.kwh,
  }
}

fn from_readings(opening: Sourced<Reading>, closing: Sourced<Reading>) -> Evidence {
  Evidence {
    kind: :readings,
    records: [opening.record, closing.record],
    start: opening.fact.date.day_number(),
    end: closing.fact.date.day_number(),
    kwh: opening.fact.used_until(closing.fact),
  }
}

// Readings inside a bill show when its energy was used, and leave its total alone. Readings across
// its edge can't say how much fell on each side, so they'd spoil that total if they came first.
// Within a rank, the shorter period is the more precise, and then the later record corrects.
fn put_best_first(edit evidence: List<Evidence>) {
  claim is_permutation(evidence, old evidence)

  var bill_edges = Set<Int>()
  for item in evidence {
    if item.kind is :bill { bill_edges.extend([item.start, item.end]) }
  }

  var ranked = evidence.map(item => (rank(item, bill_edges), item))
  ranked.sort_by(((place, item)) => (place, item.end - item.start, -item.records[0]))
  evidence = ranked.map(((_, item)) => item)
}

fn rank(item: Evidence, bill_edges: Set<Int>) -> Int {
  match item.kind {
    :readings => if crosses(item, bill_edges) { 3 } else { 1 }
    :bill => 2
    :estimated_bill => 4
  }
}

fn crosses(item: Evidence, edges: Set<Int>) -> Bool {
  for day in item.start + 1..item.end {
    if edges.has(day) { return true }
  }

  false
}

// The day after the last that has evidence.
pub fn Timeline.end(self) -> Int { @start + @slots.size }

pub data Usage { kwh: Kwh, evidence: read Evidence, horizon: Int }

// Returns none in a gap.
pub fn Timeline.usage_on(self, day: Int) -> Usage? {
  claim (result is none) == @evidence.all(item => not (item.start <= day < item.end))
  claim if result is some(usage) {
    @evidence.has(usage.evidence)
      and usage.evidence.start <= day < usage.evidence.end <= usage.horizon
      and usage.kwh.units == @slots[day - @start].wh
  }

  claim if @measures(day) {
    result is some(usage) and usage.evidence.kind is not :estimated_bill
  }

  slot = try @slots.get(day - @start)
  own = try slot.span
  Usage { kwh: Kwh.units(slot.wh), evidence: @evidence[own], horizon: @horizons[own] }
}

// Evidence whose days don't add up to it, because better evidence says otherwise. `start` is its
// first day.
pub data Discrepancy {
  kind: EvidenceKind,
  records: List<RecordId>,
  stated_kwh: Kwh,
  counted_kwh: Kwh,
  start: Int = 0,
}

pub Discrepancy is Json { skip start }

// Those that touch any of the days `start..end`.
pub fn Timeline.discrepancies(self, start: Int, end: Int) -> List<Discrepancy> {
  // No measurement loses or gains energy without being listed.
  claim every item in @evidence {
    if item.kind is not :estimated_bill and item.start < end and start < item.end {
      @slots[item.start - @start..item.end - @start].sum(slot => slot.wh) == item.kwh.units
        or result.any(found => found.kind == item.kind and found.records == item.records)
    }
  }

  // Nor does an estimated bill, if readings have any of its days.
  claim every item in @evidence {
    days = @slots[item.start - @start..item.end - @start]
    is_read = days.any(slot => slot.span is some(own) and @evidence[own].kind is :readings)
    if is_read and item.start < end and start < item.end {
      days.sum(slot => slot.wh) == item.kwh.units
        or result.any(found => found.kind == item.kind and found.records == item.records)
    }
  }

  var found = List<Discrepancy>()
  for item in @evidence {
    if not (item.start < end and start < item.end) { continue }

    // A bill that replaces an estimate settles it. After readings, the next bill may still make up
    // for what the estimate missed, which would then count twice.
    days = @slots[item.start - @start..item.end - @start]
    if not (item.is_measured() or days.any(slot => @is_from_readings(slot))) { continue }
    counted_kwh = Kwh.units(days.sum(slot => slot.wh))
    if counted_kwh != item.kwh {
      found.push(Discrepancy {
        kind: item.kind,
        records: item.records,
        stated_kwh: item.kwh,
        counted_kwh,
        start: item.start,
      })
    }
  }

  found
}

fn Timeline.is_from_readings(self, slot: Slot) -> Bool {
  slot.span is some(own) and @evidence[own].kind is :readings
}
