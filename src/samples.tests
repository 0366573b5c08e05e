// Short ways to write facts in a test.
import time
import ./facts { Fact, Meter, Site, Withdrawal }
import ./posting
import ./state { Record, State }
import ./values { Day, RecordId }

pub fn day(text: Str) -> Day { time.Date.read(text) else panic("that isn't a date") }

pub fn site(name: Str) -> Fact { :site(Site { site: name, name: "Site {name}" }) }

pub fn meter(name: Str, at_site: Str) -> Fact {
  :meter(Meter { meter: name, site: at_site, supply: "grid" })
}

pub fn withdrawal(record: RecordId) -> Fact {
  :withdrawal(Withdrawal { record, reason: "a mistake" })
}

pub fn add(edit state: State, fact: Fact) -> RecordId {
  posting.post(edit state, Record { fact, posted_by: "ann", posted_at: Moment.epoch() })
}

// The facts get the ids 1, 2, 3 and so on.
pub fn state_with(posted: [Fact]) -> State {
  var state = State {}
  for fact in posted { _ = add(edit state, fact) }
  state
}
