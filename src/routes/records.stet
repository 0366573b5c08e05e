// The routes that post facts, and read them back with who posted each and when.
import error
import format { Flat }
import json { Json }
import server/http { Request, Response, SignedIn }
import server/verbs { Verbs }
import /src/access
import /src/facts {
  Baseline, Bill, Certificate, Fact, Factor, Kind, Meter, Reading, Share, Site, Supply, Tariff,
  Withdrawal,
}
import /src/ledger { Ledger }
import /src/posting
import /src/state { database, Record }
import /src/values { Label, Name, RecordId }

pub fn add_routes(edit router: http.Router<Text>) {
  router.write("POST /sites", post_site)
  router.write("POST /meters", post_meter)
  router.write("POST /bills", post_bill)
  router.write("POST /readings", post_reading)
  router.write("POST /shares", post_share)
  router.write("POST /factors", post_factor)
  router.write("POST /supplies", post_supply)
  router.write("POST /tariffs", post_tariff)
  router.write("POST /certificates", post_certificate)
  router.write("POST /baseline", post_baseline)
  router.write("POST /withdrawals", post_withdrawal)
  router.read("GET /records", list)
  router.read("GET /records/:id", show)
}

data RecordReply is Json {
  id: RecordId,
  fact: Flat<Fact>,
  posted_by: Label,
  posted_at: Moment,
  withdrawal: RecordId?,
}

fn reply_for(ledger: Ledger, id: RecordId, record: Record) -> RecordReply {
  Record { fact, posted_by, posted_at } = record
  RecordReply { id, fact: Flat(fact), posted_by, posted_at, withdrawal: ledger.withdrawal_of(id) }
}

fn post_site(caller: SignedIn<Text>, request: Request, site: Site) -> Response {
  post(caller, request, :site(site))
}

fn post_meter(caller: SignedIn<Text>, request: Request, meter: Meter) -> Response {
  post(caller, request, :meter(meter))
}

fn post_bill(caller: SignedIn<Text>, request: Request, bill: Bill) -> Response {
  post(caller, request, :bill(bill))
}

fn post_reading(caller: SignedIn<Text>, request: Request, reading: Reading) -> Response {
  post(caller, request, :reading(reading))
}

fn post_share(caller: SignedIn<Text>, request: Request, share: Share) -> Response {
  post(caller, request, :share(share))
}

fn post_factor(caller: SignedIn<Text>, request: Request, factor: Factor) -> Response {
  post(caller, request, :factor(factor))
}

fn post_supply(caller: SignedIn<Text>, request: Request, supply: Supply) -> Response {
  post(caller, request, :supply(supply))
}

fn post_tariff(caller: SignedIn<Text>, request: Request, tariff: Tariff) -> Response {
  post(caller, request, :tariff(tariff))
}

fn post_certificate(
  caller: SignedIn<Text>,
  request: Request,
  certificate: Certificate,
) -> Response {
  post(caller, request, :certificate(certificate))
}

fn post_baseline(caller: SignedIn<Text>, request: Request, baseline: Baseline) -> Response {
  post(caller, request, :baseline(baseline))
}

fn post_withdrawal(caller: SignedIn<Text>, request: Request, withdrawal: Withdrawal) -> Response {
  post(caller, request, :withdrawal(withdrawal))
}

fn post(caller: SignedIn<Text>, request: Request, fact: Fact) -> Response {
  database.write(request, caller, (state, tx) => {
    person = access.writer(state, tx)
    person.permit_posting(state, fact)
    record = Record { fact, posted_by: person.name(), posted_at: tx.now }
    id = posting.post(edit state, record)
    http.json_of(201, reply_for(Ledger.current(state), id, record))
  })
}

type PageSize = Int where 1 <= it <= 1_000
data Wanted { kind: Kind?, about: Name?, cursor: Text = "", limit: PageSize = 100 }
Wanted is http.Query { kind as "type" }

data RecordList is Json { records: List<RecordReply>, next: Text? }

fn list(caller: SignedIn<Text>, request: Request, wanted: Wanted) -> RecordList {
  claim before reply_for(_, id, record) {
    access.Person.sees_record(_, _, id, record) returned true
  }

  database.read(request, state => {
    person = access.person(state, caller)
    ledger = Ledger.current(state)
    by_topic = state.records.all_by(it => it.topic)
    rows = match (wanted.kind, wanted.about) {
      (none, none) => by_topic
      (some(kind), none) => by_topic.under(kind.name)
      (some(kind), some(subject)) => by_topic.under((kind.name, subject))
      (none, some(_)) => fail error.bad_request("`about` needs a `type`.")
    }

    page = rows.page(wanted.cursor, wanted.limit, (id, record) => {
      if person.sees_record(state, id, record) { some(reply_for(ledger, id, record)) } else { none }
    })

    RecordList { records: page.items, next: page.next }
  })
}

fn show(caller: SignedIn<Text>, request: Request, id: RecordId) -> RecordReply {
  claim before reply_for(_, shown, record) {
    access.Person.sees_record(_, _, shown, record) returned true
  }

  database.read(request, state => {
    person = access.person(state, caller)
    ledger = Ledger.current(state)
    record = error.found(state.records.get(id))
    if not person.sees_record(state, id, record) { fail error.not_found() }
    reply_for(ledger, id, record)
  })
}
