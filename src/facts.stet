// What people post. Every figure that the service gives is worked out from these facts.
import json { Json }
import ./values { Day, KgPerKwh, Kwh, Label, Name, OwnedPercent, PostedKwh, RecordId, Scope, Year }

pub type Fact =
  | site(Site)
  | meter(Meter)
  | bill(Bill)
  | reading(Reading)
  | share(Share)
  | factor(Factor)
  | baseline(Baseline)
  | withdrawal(Withdrawal)
  | supply(Supply)
  | tariff(Tariff)
  | certificate(Certificate)

pub Fact is Json { tag = :member("type") }

pub data Site is Json { site: Name, name: Label }

// `supply` names the factors that convert this meter's energy. The two days bound its time in
// service, outside which a day with no evidence isn't a gap.
pub data Meter is Json {
  meter: Name,
  site: Name,
  supply: Name,
  first_day: Day? = none,
  last_day: Day? = none,
}

// Both of a bill's days are included. `is_estimate` means that the supplier didn't read the meter.
pub data Bill is Json {
  meter: Name,
  first_day: Day,
  last_day: Day,
  kwh: PostedKwh,
  is_estimate: Bool = false,
  reference: Label? = none,
}

// What the register showed at the start of `date`. If the meter was then replaced or reset,
// `restarts_at_kwh` is what it counts on from.
pub data Reading is Json {
  meter: Name,
  date: Day,
  kwh: PostedKwh,
  restarts_at_kwh: PostedKwh? = none,
}

// The energy used between two consecutive readings.
pub fn Reading.used_until(self, next: Reading) -> Kwh { next.kwh - (@restarts_at_kwh else @kwh) }

// How much of a site the company owns, until the next share. Before the first, it owns none.
pub data Share is Json { site: Name, from: Day, percent: OwnedPercent }

pub spec fn are_in_order(shares: [Sourced<Share>]) -> Bool {
  every later in 0..shares.size {
    every earlier in 0..later { shares[earlier].fact.from < shares[later].fact.from }
  }
}

// What a supply emits, until its next factor. The residual is for what's left of it once everyone's
// tariffs and certificates are taken out.
pub data Factor is Json {
  supply: Name,
  from: Day,
  kg_per_kwh: KgPerKwh,
  residual_kg_per_kwh: KgPerKwh? = none,
  reference: Label? = none,
}

// The scope in which a supply's meters are reported.
pub data Supply is Json { supply: Name, scope: Scope }

// What a meter's energy emits by contract. Both of its days are included.
pub data Tariff is Json {
  meter: Name,
  first_day: Day,
  last_day: Day,
  kg_per_kwh: KgPerKwh,
  reference: Label? = none,
}

// Some of a supply's energy in one year that counts as emitting nothing.
pub data Certificate is Json {
  certificate: Name,
  supply: Name,
  year: Year,
  kwh: PostedKwh,
  reference: Label? = none,
}

// The year that the others are compared with.
pub data Baseline is Json { year: Year }

// Takes a mistaken record out of the current view. Earlier revisions still have it.
pub data Withdrawal is Json { record: RecordId, reason: Label }

pub type Kind =
  | site
  | meter
  | bill
  | reading
  | share
  | factor
  | baseline
  | withdrawal
  | supply
  | tariff
  | certificate

// A fact's kind and what it's about, which is how it's looked up.
pub fn Fact.topic(self) -> (Kind, Text) {
  match self {
    :site(site) => (:site, site.site)
    :meter(meter) => (:meter, meter.meter)
    :bill(bill) => (:bill, bill.meter)
    :reading(reading) => (:reading, reading.meter)
    :share(share) => (:share, share.site)
    :factor(factor) => (:factor, factor.supply)
    :baseline(_) => (:baseline, "")
    :withdrawal(withdrawal) => (:withdrawal, "{withdrawal.record}")
    :supply(supply) => (:supply, supply.supply)
    :tariff(tariff) => (:tariff, tariff.meter)
    :certificate(certificate) => (:certificate, certificate.certificate)
  }
}

// A fact with the record that it came from, so that a figure can name its source.
pub data Sourced<T> { record: RecordId, fact: T }
