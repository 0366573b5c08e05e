// A service that turns energy bills and meter readings into yearly emissions. NOTES.md lists the
// rules that must always hold.
//
// People post `facts`, which `posting` checks and adds to a `ledger` that never forgets. Every
// figure is a pure function of the ledger at one revision:
// - `touching` shortens bills that share a day, `timeline` ranks a meter's evidence, `spreading`
//   shares it among days and `estimates` fills gaps. `history` has what that gives each day.
// - `survey` keeps what each meter used for the length of a request, so its records are read once.
// - `meter_days` gives each day its factor and share, and `emissions` does the arithmetic.
// - `market` has the rates that stand in for factors in market-based figures, and `certificates`
//   finds how much of a supply is covered.
// - `ownership` finds a site's sales and purchases. `changes` compares two years, on the share of
//   the site that `deals` says can be judged.
// - `totals` adds up days, `company` adds up meters and `scopes` splits their figures.
// - `omissions` finds what nobody has posted.
// - `statement` is what gets published, and `comparison` is the change since any earlier year.
//
// Those are today's rules. `methods` has how earlier releases differ, for verifying their reports,
// with the first three's rule for sales in `first_methods`.
//
// `state` is what's stored, `access` says who may do what, and routes/ has the handlers. The tests
// that run the whole server are in scenes/.
import cores
import settings
import system
import server/config
import server/http
import server/saved_state
import ./access
import ./routes/keys
import ./routes/records
import ./routes/reports
import ./routes/years
import ./state { admin_role, database }
import ./survey

// No route works out the company's figures, which all come from a survey, unless the caller's role
// allows it, or they may see every site.
claim before survey.Survey.new(ledger, _, _, _, _) inside saved_state.Database.read {
  access.Person.permit_company_figures returned _
    or access.Person.permit_publishing returned _
    or access.Person.sees_every_site(_, ledger) returned true
}

fn add_routes(edit router: http.Router<Text>) {
  keys.add_routes(edit router)
  records.add_routes(edit router)
  years.add_routes(edit router)
  reports.add_routes(edit router)
  router.health("/healthz", () => true)
}

fn main() {
  system.private_file_modes()  // so that this machine's other users can't read what it saves
  host = settings.host("HOST") else "127.0.0.1"
  port = settings.port("PORT") else 8080
  admins = config.tokens_from_env("ADMIN_TOKENS")
  http_config = http.Config { max_body: 65_536, staff_role: admin_role, logged_params: ["id"] }

  // Check the settings first, since opening the data may upgrade it, and that can't be undone.
  http_config.validate(host)
  with saved_state.Store = database.open() {
    cores.each(config.core_count(port), _ => {
      http.serve(
        host,
        port,
        http_config,
        request => access.sign_in(admins, request),
        http.coded_errors,
        add_routes,
        store: database.upkeep(),
      )
    })
  }
}
