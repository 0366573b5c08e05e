// Runs the built server on the most meters that it takes, each using the most that it can on every
// day of a leap year. The report has to add up, and to survive a kill.
import exec
import json
import tasks
import web
import ./server { person, post, start }

const most_meters = 5_000
const senders = 16

// 5,000 meters, 366 days, a billion kWh a day and 5 kg a kWh.
const largest_total = "9150000000000000.000"

// A certificate for a billion kWh takes the 335 days with no tariff down to 4.999998 kg a kWh.
const market_total = "9149996650000000.000"
const meter_total = "1829999330000.000"

fn post_meter(analyst: web.Client, number: Int) {
  post(
    analyst,
    "/meters",
    json.object().put("meter", "m{number}").put("site", "works").put("supply", "grid").finish(),
  )
}

fn post_bill(manager: web.Client, number: Int) {
  bill = json.object().put("meter", "m{number}").put("kwh", 1_000_000_000)
  post(
    manager,
    "/bills",
    bill.put("first_day", "2024-06-01").put("last_day", "2024-06-01").finish(),
  )
}

fn post_tariff(analyst: web.Client, number: Int) {
  tariff = json.object().put("meter", "m{number}").put("kg_per_kwh", 5)
  post(
    analyst,
    "/tariffs",
    tariff.put("first_day", "1990-01-01").put("last_day", "2024-01-31").finish(),
  )
}

fn main() {
  var running = start()
  analyst = person(`{"holder":"Ann","role":"analyst"}`)
  manager = person(`{"holder":"Max","role":"site_manager","sites":["works"]}`)
  post(analyst, "/sites", `{"site":"works","name":"The works"}`)
  post(analyst, "/shares", `{"site":"works","from":"2024-01-01","percent":100}`)
  post(analyst, "/factors", `{"supply":"grid","from":"1990-01-01","kg_per_kwh":5}`)
  post(analyst, "/baseline", `{"year":2020}`)
  post(analyst, "/supplies", `{"supply":"grid","scope":2}`)
  post(
    analyst,
    "/certificates",
    `{"certificate":"c1","supply":"grid","year":2024,"kwh":1000000000}`,
  )
  _ = tasks.map_index(
    senders,
    sender => for number in sender..most_meters by senders {
      post_meter(analyst, number)
      post_bill(manager, number)
      post_tariff(analyst, number)
    },
  )

  one_more = `{"meter":"extra","site":"works","supply":"grid"}`
  refusal = analyst.send("/meters", web.Request { method: "POST", body: :json(one_more) })
  if refusal.status() != 409 { panic("one meter too many wasn't refused") }

  post(analyst, "/reports", `{"year":2024}`)
  _ = exec.stop(running, :kill, 0s)
  running = start()

  report = analyst.get_json<json.Tree>("/reports/1")
  statement = report.at("statement")
  total = statement.at("emissions").at("total").at("kg").json()
  bought = statement.at("baseline").at("change").at("total").at("causes").at("bought_kg").json()
  if total != largest_total or bought != largest_total { panic("the report doesn't add up") }
  market_based = statement.at("scopes").at("scope_2_market").at("emissions").at("total")
  if market_based.at("kg").json() != market_total { panic("the market-based total is wrong") }

  // The manager has the only site, and so sees rates after certificates until there's another.
  market_view: Url = "/years/2024/meters/m0?basis=market"
  view = manager.get_json<json.Tree>(market_view)
  if view.at("total").at("kg").json() != meter_total { panic("the manager's market view is wrong") }

  // A later sale has every meter's days looked at once more, and changes nothing here.
  post(analyst, "/shares", `{"site":"works","from":"2025-07-01","percent":0}`)
  verification = analyst.get_json<json.Tree>("/reports/1/verification")
  if not verification.at("is_reproduced").bool() { panic("the report wasn't reproduced") }
  if not verification.at("is_current").bool() { panic("the later sale changed the report") }

  post(analyst, "/sites", `{"site":"depot","name":"The depot"}`)
  if manager.send(market_view, web.Request {}).status() != 403 { panic("the view wasn't refused") }
  if exec.stop(running, :term, 10s) is not :exited(0) { panic("the server didn't stop cleanly") }
}
