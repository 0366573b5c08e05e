// Who is calling, and what they may do.
import codec
import error
import server/auth
import server/config
import server/http
import ./facts { Fact, Kind }
import ./ledger { Ledger }
import ./state { admin_role, ApiKey, database, Record, Role, State }
import ./values { Label, Name, RecordId }

// An administrator's token comes from the settings. Anyone else is known by the id of their key.
pub fn sign_in(admins: config.Tokens, request: http.SignInRequest) -> auth.SignIn<Text> {
  if auth.verify_token(request.bearer(), admins) is some(admin) {
    return auth.by_proof(admin, admin_role)
  }

  auth.by_hash(request.bearer(), hash => {
    (id, _) = database.state().keys.find(it => it.hash, codec.hex(hash)) else return :unknown
    :found(id, 0)
  })
}

// The holder of a key. The field is private, so that handlers can't test a role themselves.
pub check Person { key: ApiKey }

// An administrator has no key, and so can neither read nor post facts.
pub fn person(state: State, caller: http.SignedIn<Text>) -> Person {
  Person { key: state.keys.get(caller.id) else fail not_allowed() }
}

fn not_allowed() -> error.Error {
  error.forbidden("Your key's role or sites don't allow that.", code: "not_allowed")
}

pub fn Person.name(self) -> Label { @key.holder }

// Who posts each kind of fact. A withdrawal is for whoever could have posted what it withdraws.
table posts(role: Role, kind: Kind) -> Bool {
  :analyst      | :site or :meter or :share or :factor or :baseline => true
  :site_manager | :bill or :reading => true
  _             | _                 => false
}

claim every kind: Kind { not posts(:auditor, kind) }

pub fn Person.permit_posting(self, state: State, fact: Fact) {
  if not @may_post(state, fact) { fail not_allowed() }
}

fn Person.may_post(self, state: State, fact: Fact) -> Bool {
  if fact is :withdrawal(withdrawal) {
    record = state.records.get(withdrawal.record) else return false
    return posts(@key.role, record.fact.topic().0)
      and @sees_record(state, withdrawal.record, record)
  }

  posts(@key.role, fact.topic().0) and @sees(Ledger.current(state), fact)
}

pub fn Person.sees(self, ledger: Ledger, fact: Fact) -> Bool {
  @sees_company() or (site_of(ledger, fact) is some(site) and @key.sites.has(site))
}

// A record belongs to the site that it was posted for, even if its meter's name is later reused.
pub fn Person.sees_record(self, state: State, id: RecordId, record: Record) -> Bool {
  @sees(Ledger.at(state, id) else panic("a record's id is a revision"), record.fact)
}

pub fn Person.permit_company_figures(self) {
  if not @sees_company() { fail not_allowed() }
}

pub fn Person.permit_publishing(self) {
  if @key.role is not :analyst { fail not_allowed() }
}

fn Person.sees_company(self) -> Bool { @key.role is :analyst | :auditor }

// The fact itself, or for a withdrawal the fact that it's about.
fn original_of(ledger: Ledger, fact: Fact) -> Fact? {
  :withdrawal(withdrawal) = fact else return fact
  ledger.fact(withdrawal.record)
}

fn site_of(ledger: Ledger, fact: Fact) -> Name? {
  match try original_of(ledger, fact) {
    :site(site) => site.site
    :meter(meter) => meter.site
    :share(share) => share.site
    :bill(bill) => ledger.meter(bill.meter)?.fact.site
    :reading(reading) => ledger.meter(reading.meter)?.fact.site
    :factor(_) | :baseline(_) | :withdrawal(_) => none
  }
}
