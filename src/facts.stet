// What people post. Every figure that the service gives is worked out from these facts.
import json { Json }
import ./values { Day, Label, Name, RecordId }

pub type Fact = site(Site) | meter(Meter) | withdrawal(Withdrawal)
pub Fact is Json { tag = :member("type") }

pub data Site is Json { site: Name, name: Label }

// `supply` names the factors that convert this meter's energy. The two days bound its time in
// service, outside which a day with no evidence isn't a gap.
pub data Meter is Json {
  meter: Name,
  site: Name,
  supply: Name,
  first_day: Day? = none,
  last_day: Day? = none,
}

// Takes a mistaken record out of the current view. Earlier revisions still have it.
pub data Withdrawal is Json { record: RecordId, reason: Label }

pub type Kind = site | meter | withdrawal

// A fact's kind and what it's about, which is how it's looked up.
pub fn Fact.topic(self) -> (Kind, Text) {
  match self {
    :site(site) => (:site, site.site)
    :meter(meter) => (:meter, meter.meter)
    :withdrawal(withdrawal) => (:withdrawal, "{withdrawal.record}")
  }
}

// A fact with the record that it came from, so that a figure can name its source.
pub data Sourced<T> { record: RecordId, fact: T }
