// Draws the records of a whole company: overlapping, reissued and missing bills, readings, deals,
// corrections and withdrawals. Statements are pinned by their seeds, so a seed has to go on giving
// the same records. To draw something new, write another function.
import random { Rng }
import time { Date }
import ./facts { Baseline, Bill, Fact, Factor, Meter, Reading, Share, Site, Supply, Tariff }
import ./samples { certificate, day, share, site, withdrawal }
import ./values { Kwh, Percent, Rate, RecordId }

// The years in which a drawn company may have evidence, and those of them that follow another.
pub type DrawnYear = Int where 2023 <= it <= 2026
pub type LaterYear = Int where 2024 <= it <= 2026

const sites: List<Text> = ["york", "leeds", "bath"]
const supplies: List<Text> = ["grid", "gas"]

// `spare` has the records that can be withdrawn without a refusal.
type Draft {
  rng: Rng,
  meters: List<Meter> = [],
  facts: List<Fact> = [],
  spare: List<RecordId> = [],
}

// Each of the facts is accepted, if they're posted in order.
pub fn drawn(seed: Int) -> List<Fact> {
  var draft = Draft { rng: random.new(seed) }
  draft.set_up()
  for _ in 0..draft.rng.between(1, 3) { draft.open_meter() }
  for _ in 0..draft.rng.below(40) { draft.post_anything() }
  draft.facts
}

fn Draft.post(edit self, fact: Fact) {
  @facts.push(fact)
  @spare.push(@facts.size)
}

fn Draft.pick<T: Copy>(edit self, items: [T]) -> T { items[@rng.below(items.size)] }

fn shifted(date: Date, days: Int) -> Date { Date.from_day_number(date.day_number() + days) }

// Most dates are at the start of a quarter or of March, or a day away, so that they often meet.
fn Draft.date(edit self) -> Date {
  month = @pick([1, 1, 3, 4, 7, 10])
  first = Date.of(@rng.between(2023, 2026), month, 1) else panic("that's a month")
  anywhere = @rng.below(60)
  shifted(first, @pick([0, 0, 0, 0, -1, 1, anywhere]))
}

fn Draft.set_up(edit self) {
  for name in sites { @facts.push(site(name)) }
  for name in sites {
    @post(share(name, "2020-01-01", Percent(@pick([100, 100, 60, 0]))))
  }

  for supply in supplies {
    @post_factor(supply, day(@pick(["2020-01-01", "2020-01-01", "2024-01-01"])))
  }

  @post(:baseline(Baseline { year: @rng.between(2022, 2024) }))
}

// Bills the meter period after period, as a supplier would, though some periods are lost.
fn Draft.open_meter(edit self) {
  name = "m{@rng.below(9)}-{@meters.size}"
  meter = @with_service(Meter { meter: name, site: @pick(sites), supply: @pick(supplies) })
  @meters.push(meter)
  @facts.push(:meter(meter))
  @facts.push(:reading(Reading { ..@reading(name, replaced_on), restarts_at_kwh: 0 }))

  var first = @date()
  for _ in 0..@pick([0, 1, 4, 12, 12]) {
    next = first.plus_months(@pick([1, 3, 3, 6, 12])) else panic("that's a date")
    if next.year > 2026 { return }
    match @rng.below(6) {
      0 => {}
      1 => for date in [first, next] { @post_reading(name, date) }
      else => @post_bill(name, first, shifted(next, -1))
    }

    first = next
  }
}

fn Draft.with_service(edit self, meter: Meter) -> Meter {
  (one, other) = (@date(), @date())
  Meter {
    ..meter,
    first_day: if @rng.below(5) == 0 { min(one, other) } else { none },
    last_day: if @rng.below(5) == 0 { max(one, other) } else { none },
  }
}

fn Draft.post_bill(edit self, meter: Str, first_day: Date, last_day: Date) {
  days = last_day.day_number() - first_day.day_number() + 1
  kwh = Kwh.units(@rng.below(@pick([1, 100, days * 40_000, days * 40_000, days * 40_000])))
  @post(:bill(Bill { meter, first_day, last_day, kwh, is_estimate: @rng.below(4) == 0 }))
}

// Every meter is replaced on this day, and the new one counts from 0.
const replaced_on = day("2024-08-15")

// The register gains over 9 kWh a day and is misread by less, so no readings run backward.
fn Draft.reading(edit self, meter: Str, date: Date) -> Reading {
  since = if date > replaced_on { replaced_on } else { day("2022-01-01") }
  days = date.day_number() - since.day_number()
  Reading { meter, date, kwh: Kwh.units(9_000 * days + 7 * days * days + @rng.below(9_000)) }
}

fn Draft.post_reading(edit self, meter: Str, date: Date) {
  if date != replaced_on { @post(:reading(@reading(meter, date))) }
}

// A round factor often leaves a day at exactly half a gram.
fn Draft.post_factor(edit self, supply: Str, from: Date) {
  exact = @rng.below(900_000)
  @post(:factor(Factor { supply, from, kg_per_kwh: Rate.units(@pick([exact, 500_000])) }))
}

fn Draft.post_share(edit self, of_site: Str, from: Date) {
  percent = Percent.units(@pick([0, 0, 3333, 5000, 10_000]))
  @post(:share(Share { site: of_site, from, percent }))
}

// A deal whose date was read on the meter in every year, as was 1 January.
fn Draft.post_measured_deal(edit self, meter: Meter, date: Date) {
  @post_share(meter.site, date)
  for year in 2022..=2026 {
    @post_reading(meter.meter, day("{year}-01-01"))
    @post_reading(
      meter.meter,
      date.plus_months(12 * (year - date.year)) else panic("that's a date"),
    )
  }
}

fn Draft.post_anything(edit self) {
  (meter, date) = (@pick(@meters), @date())
  match @rng.below(20) {
    0..=3 => {
      last = shifted(date, @pick([0, 12, 13, 30, 90, 364, 500]))
      @post_bill(meter.meter, date, min(last, day("2026-12-31")))
    }
    4..=5 => if @rng.choice(@facts) is some(:bill(sent)) {
      @post_bill(sent.meter, sent.first_day, sent.last_day)
    }
    6..=7 => @post_reading(meter.meter, date)
    8..=10 => @post_share(meter.site, date)
    11 => if @rng.below(2) == 0 { @post_measured_deal(meter, date) } else { @open_meter() }
    12 => @post_factor(meter.supply, date)
    13 => @post(:meter(@with_service(Meter { ..meter, supply: @pick(supplies) })))
    14 => @post(:site(Site { site: meter.site, name: "Name {@facts.size}" }))
    15 => @post(:baseline(Baseline { year: @rng.between(2022, 2025) }))
    else => if not @spare.is_empty() {
      record = @spare.remove(@rng.below(@spare.size))
      @facts.push(withdrawal(record))
    }
  }
}

// A drawn company, and then its scopes, tariffs, residuals and certificates, some of them corrected
// or withdrawn. Statements are pinned by these seeds too.
pub fn with_contracts(seed: Int) -> List<Fact> {
  var draft = Draft { rng: random.new(seed + 1), facts: drawn(seed) }
  draft.meters = draft.facts.filter_map(fact => if fact is :meter(it) { copy it } else { none })
  draft.post(:supply(Supply { supply: "grid", scope: 2 }))
  draft.post(:supply(Supply { supply: "gas", scope: draft.pick([1, 1, 2]) }))
  for _ in 0..draft.rng.below(30) { draft.post_contract() }
  draft.facts
}

fn Draft.rate(edit self) -> Rate { Rate.units(@rng.below(@pick([1, 900_000, 900_000]))) }

fn Draft.post_contract(edit self) {
  (meter, one, other) = (@pick(@meters), @date(), @date())
  supply = @pick([meter.supply, meter.supply, meter.supply, "steam"])
  match @rng.below(16) {
    0..=2 => {
      (first_day, last_day) = (min(one, other), max(one, other))
      @post(:tariff(Tariff { meter: meter.meter, first_day, last_day, kg_per_kwh: @rate() }))
    }
    3..=5 => {
      (kg_per_kwh, residual_kg_per_kwh) = (@rate(), @rate())
      @post(:factor(Factor { supply, from: one, kg_per_kwh, residual_kg_per_kwh }))
    }
    6..=12 => {
      kwh = Kwh.units(@rng.below(@pick([1, 1_000_000, 1_000_000, 20_000_000])))
      @post(certificate("c{@rng.below(9)}", one.year, kwh, supply))
    }
    13 => @post(:supply(Supply { supply, scope: @pick([1, 2]) }))
    else => if not @spare.is_empty() {
      record = @spare.remove(@rng.below(@spare.size))
      @facts.push(withdrawal(record))
    }
  }
}
