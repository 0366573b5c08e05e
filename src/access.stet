// Who is calling, and what they may do.
import codec
import error
import server/auth
import server/config
import server/http
import server/saved_state { Tx }
import ./facts { Bill, Fact, Kind, Meter, Reading, Share, Site, Tariff }
import ./ledger { Ledger }
import ./state { admin_role, ApiKey, database, Record, Role, State }
import ./values { Label, Name, RecordId }

// An administrator's token comes from the settings. Anyone else is known by the id of their key.
pub fn sign_in(admins: config.Tokens, request: http.SignInRequest) -> auth.SignIn<Text> {
  if auth.verify_token(request.bearer(), admins) is some(admin) {
    return auth.by_proof(admin, admin_role)
  }

  auth.by_hash(request.bearer(), hash => {
    (id, _) = database.state().keys.find(it => it.hash, codec.hex(hash)) else return :unknown
    :found(id, 0)
  })
}

// The holder of a key. The field is private, so that handlers can't test a role themselves.
pub check Person { key: ApiKey }

// An administrator has no key, and so can neither read nor post facts.
pub fn person(state: State, caller: http.SignedIn<Text>) -> Person {
  claim if succeeds { state.keys.row(caller.id) == some(result.key) }
  claim fails == (state.keys.row(caller.id) is none)

  Person { key: state.keys.get(caller.id) else fail not_allowed() }
}

// Whoever a change is made for.
pub fn writer(state: State, tx: Tx) -> Person {
  Person { key: state.keys.get(tx.user_id) else fail not_allowed() }
}

fn not_allowed() -> error.Error {
  error.forbidden("Your key's role or sites don't allow that.", code: "not_allowed")
}

pub fn Person.name(self) -> Label { @key.holder }

// Who posts each kind of fact. A withdrawal is for whoever could have posted what it withdraws.
table posts(role: Role, kind: Kind) -> Bool {
  :analyst      | :site or :meter or :share or :factor or :baseline => true
  :analyst      | :supply or :tariff or :certificate => true
  :site_manager | :bill or :reading                  => true
  _             | _                                  => false
}

claim every kind: Kind { not posts(:auditor, kind) }

pub fn Person.permit_posting(self, state: State, fact: Fact) {
  claim succeeds == @may_post(state, fact)

  if not @may_post(state, fact) { fail not_allowed() }
}

// For `State.rules`, which knows the caller only by the id of their key.
pub fn key_may_post(state: State, key_id: Str, fact: Fact) -> Bool {
  state.keys.get(key_id) is some(key) and Person { key }.may_post(state, fact)
}

fn Person.may_post(self, state: State, fact: Fact) -> Bool {
  claim result == match fact {
    :withdrawal(it) => state.records.row(it.record) is some(record)
      and Ledger.at(state, it.record) is some(then)
      and is_theirs_to_post(@key, then, record.fact)
    else => is_theirs_to_post(@key, Ledger.current(state), fact)
  }

  if fact is :withdrawal(withdrawal) {
    record = state.records.get(withdrawal.record) else return false
    return posts(@key.role, record.fact.topic().0)
      and @sees_record(state, withdrawal.record, record)
  }

  posts(@key.role, fact.topic().0) and @sees(Ledger.current(state), fact)
}

spec fn is_theirs_to_post(key: ApiKey, ledger: Ledger, fact: Fact) -> Bool {
  match fact {
    :site(_) | :meter(_) | :share(_) | :factor(_) | :baseline(_) => key.role is :analyst
    :supply(_) | :tariff(_) | :certificate(_) => key.role is :analyst
    :bill(_) | :reading(_) => key.role is :site_manager and is_at_their_site(key, ledger, fact)
    :withdrawal(_) => false
  }
}

spec fn is_at_their_site(key: ApiKey, ledger: Ledger, fact: Fact) -> Bool {
  match fact {
    :site(Site { site, .. }) | :meter(Meter { site, .. }) | :share(Share { site, .. }) =>
      key.sites.has(site)
    :bill(Bill { meter, .. }) | :reading(Reading { meter, .. }) | :tariff(Tariff { meter, .. }) =>
      ledger.meter(meter) is some(found) and key.sites.has(found.fact.site)
    :factor(_) | :baseline(_) | :withdrawal(_) | :supply(_) | :certificate(_) => false
  }
}

pub fn Person.sees(self, ledger: Ledger, fact: Fact) -> Bool {
  claim result
    == (@key.role is :analyst | :auditor or match fact {
      :withdrawal(it) =>
        ledger.fact(it.record) is some(withdrawn) and is_at_their_site(@key, ledger, withdrawn)
      else => is_at_their_site(@key, ledger, fact)
    })

  @sees_company() or (site_of(ledger, fact) is some(site) and @key.sites.has(site))
}

// A record belongs to the site that it was posted for, even if its meter's name is later reused.
pub fn Person.sees_record(self, state: State, id: RecordId, record: Record) -> Bool {
  claim Ledger.at(state, id) is some(then) and result == @sees(then, record.fact)

  @sees(Ledger.at(state, id) else panic("a record's id is a revision"), record.fact)
}

// Whether a figure that depends on every site's records may be shown.
pub fn Person.sees_every_site(self, ledger: Ledger) -> Bool {
  claim result
    == (@key.role is :analyst | :auditor
      or every found in ledger.sites() { @key.sites.has(found.fact.site) })

  @sees_company() or ledger.sites().all(found => @key.sites.has(found.fact.site))
}

pub fn Person.permit_company_figures(self) {
  claim succeeds == (@key.role is :analyst | :auditor)

  if not @sees_company() { fail not_allowed() }
}

pub fn Person.permit_publishing(self) {
  claim succeeds == (@key.role is :analyst)

  if @key.role is not :analyst { fail not_allowed() }
}

fn Person.sees_company(self) -> Bool { @key.role is :analyst | :auditor }

// The fact itself, or for a withdrawal the fact that it's about.
fn original_of(ledger: Ledger, fact: Fact) -> Fact? {
  :withdrawal(withdrawal) = fact else return fact
  ledger.fact(withdrawal.record)
}

fn site_of(ledger: Ledger, fact: Fact) -> Name? {
  match try original_of(ledger, fact) {
    :site(site) => site.site
    :meter(meter) => meter.site
    :share(share) => share.site
    :bill(bill) => ledger.meter(bill.meter)?.fact.site
    :reading(reading) => ledger.meter(reading.meter)?.fact.site
    :tariff(tariff) => ledger.meter(tariff.meter)?.fact.site
    :factor(_) | :baseline(_) | :withdrawal(_) | :supply(_) | :certificate(_) => none
  }
}
