// The routes that publish a year's statement, and show that it can still be reproduced.
import error
import format { Flat }
import json { Json, RawJson }
import tasks
import time
import server/http { Request, Response, SignedIn }
import server/verbs { Verbs }
import /src/access
import /src/ledger { Ledger }
import /src/methods { current_method }
import /src/state { database, Report, State }
import /src/statement { Statement }
import /src/values { Label, RecordId, Year }

pub fn add_routes(edit router: http.Router<Text>) {
  router.write("POST /reports", publish)
  router.read("GET /reports", list)
  router.read("GET /reports/:id", show)

  // This works out two statements at once, so it has twice a request's usual memory.
  router.with(http.Options { memory: 512 << 20 }, group => {
    group.read("GET /reports/:id/verification", verify)
  })
}

data Heading is Json {
  id: Int,
  year: Year,
  revision: RecordId,
  published_by: Label,
  published_at: Moment,
}

fn heading(id: Int, report: Report) -> Heading {
  Report { year, revision, published_by, published_at, .. } = report
  Heading { id, year, revision, published_by, published_at }
}

// `revision` is the one that the analyst reviewed. If it's given, nothing may have been posted
// since.
data NewReport is Json { year: Year, revision: RecordId? }

fn publish(caller: SignedIn<Text>, request: Request, new: NewReport) -> Response {
  // The statement is worked out before the change, so that it holds up nobody's posts. One that
  // arrives meanwhile is in a later revision.
  (revision, statement, is_complete) = database.read(request, state => {
    access.person(state, caller).permit_publishing()
    draft = Statement(Ledger.current(state), new.year)
    (draft.revision, json.encode(draft), draft.omissions.is_empty())
  })

  // The refusals are inside the change, so that a retry of one that succeeded gets its first reply.
  database.write(request, caller, (state, tx) => {
    if new.year >= time.date(tx.now).year {
      fail error.conflict("That year isn't over.", code: "year_not_over")
    }

    if new.revision is some(reviewed)
        and not (reviewed == revision and reviewed == state.revision) {
      fail error.conflict("That isn't the current revision.", code: "stale_revision")
    }

    if not is_complete {
      fail error.conflict("Post what the year's omissions list.", code: "incomplete")
    }

    publisher = access.writer(state, tx)
    publisher.permit_publishing()
    report = Report {
      year: new.year,
      revision,
      published_by: publisher.name(),
      published_at: tx.now,
      statement,
      method: current_method,
    }

    id = state.reports.size() + 1
    state.reports.insert(id, report)
    http.json_of(201, heading(id, report))
  })
}

data ReportList is Json { reports: List<Heading> }

fn list(caller: SignedIn<Text>, request: Request) -> ReportList {
  claim if succeeds { access.Person.permit_company_figures returned _ }

  database.read(request, state => {
    access.person(state, caller).permit_company_figures()
    ReportList { reports: state.reports.all().map(row => heading(row.key(), row.value())) }
  })
}

fn report_for(caller: SignedIn<Text>, state: State, id: Int) -> Report {
  access.person(state, caller).permit_company_figures()
  error.found(state.reports.get(id))
}

data ReportReply is Json { heading: Flat<Heading>, statement: RawJson }

fn show(caller: SignedIn<Text>, request: Request, id: Int) -> ReportReply {
  claim if succeeds { access.Person.permit_company_figures returned _ }

  database.read(request, state => {
    report = report_for(caller, state, id)
    statement = RawJson.read_json(report.statement) else panic("a statement is saved as JSON")
    ReportReply { heading: Flat(heading(id, report)), statement }
  })
}

// `is_reproduced` says that the report's revision and method still give the same bytes, and
// `is_current` that today's records and method give the same figures.
data Verification is Json { is_reproduced: Bool, is_current: Bool }

fn verify(caller: SignedIn<Text>, request: Request, id: Int) -> Verification {
  claim if succeeds { access.Person.permit_company_figures returned _ }

  // A report and its revision never change, so the two reads needn't see the same state.
  (is_reproduced, is_current) = tasks.all(
    () => database.read(request, state => reproduces(state, report_for(caller, state, id))),
    () => database.read(request, state => agrees_today(state, report_for(caller, state, id))),
  )

  Verification { is_reproduced, is_current }
}

fn reproduces(state: State, report: Report) -> Bool {
  then = Ledger.at(state, report.revision) else panic("the revision never goes back")
  json.encode(Statement(then, report.year, report.method)) == report.statement
}

fn agrees_today(state: State, report: Report) -> Bool {
  var current = Statement(Ledger.current(state), report.year)
  current.revision = report.revision
  methods.drop_empty_new_lists(edit current, report.method)
  json.encode(current) == report.statement
}
