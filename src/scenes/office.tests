// The people and companies that scenes start from, and ways to call the server.
import json
import server/scenarios { as_user, Reply, TestClient }
import /src/facts { Baseline, Fact, Meter }
import /src/main { admin_token }
import /src/samples { bill, day, factor, grid_and_gas, meter, share, site, supply }
import /src/values { PostedKwh }

pub fn admin() -> TestClient {
  as_user("root").with_header("authorization", "Bearer {admin_token}")
}

pub fn issue_key(holder: Str, role: Str, sites: List<Text> = []) -> Reply {
  admin().post(
    "/keys",
    json.object().put("holder", holder).put("role", role).put("sites", sites).finish(),
  )
}

pub fn person(name: Str, role: Str, sites: List<Text> = []) -> TestClient {
  as_user(name).with_login(issue_key(name, role, sites))
}

// Posts something that has to be accepted, and returns its id.
pub fn add(client: TestClient, path: Str, body: Str) -> Int {
  reply = client.post(path, body)
  expect reply.status() == 201
  reply.int_at("id")
}

// Who posts, the path and the body.
pub type ClientPost = (TestClient, Text, Text)

// The ids in a list of records, fetched one to a page.
pub fn listed(client: TestClient, query: Str) -> List<Int> {
  var ids = List<Int>(), cursor = ""
  loop {
    page = json.parse(client.get("/records?limit=1&cursor={cursor}{query}").body)
    for record in page.at("records").items() { ids.push(record.at("id").int()) }
    cursor = page.at("next").opt_text() else return ids
  }
}

pub const january_bill =
  `{"meter":"leeds-1","first_day":"2025-01-01","last_day":"2025-01-31","kwh":310}`

pub const grid_scope = `{"supply":"grid","scope":2}`

pub const gas_scope = `{"supply":"gas","scope":1}`

pub const green_tariff =
  `{"meter":"leeds-1","first_day":"2025-01-01","last_day":"2025-06-30","kg_per_kwh":0}`

pub const first_half_tariff = green_tariff.replace("leeds-1", "e")

pub const grid_certificate = `{"certificate":"c1","supply":"grid","year":2025,"kwh":460}`

pub const market_view = "/years/2025/meters/e?basis=market"

pub data Office { analyst: TestClient, auditor: TestClient, leeds: TestClient, york: TestClient }

// Two sites, each with a manager and a meter. They're records 1 to 4.
pub fn open_office() -> Office {
  analyst = person("ann", "analyst")
  _ = add(analyst, "/sites", `{"site":"leeds","name":"Leeds depot"}`)
  _ = add(analyst, "/sites", `{"site":"york","name":"York office"}`)
  _ = add(analyst, "/meters", `{"meter":"leeds-1","site":"leeds","supply":"grid"}`)
  _ = add(analyst, "/meters", `{"meter":"york-1","site":"york","supply":"grid"}`)
  Office {
    analyst,
    auditor: person("aud", "auditor"),
    leeds: person("lee", "site_manager", ["leeds"]),
    york: person("yan", "site_manager", ["york"]),
  }
}

// Both sites are owned, and at 0.5 kg a kWh. Leeds has January's bill, and York one for all of
// 2025. Each uses 10 kWh a day. These are records 5 to 9.
pub fn office_with_figures() -> Office {
  office = open_office()
  _ = add(office.analyst, "/factors", `{"supply":"grid","from":"2020-01-01","kg_per_kwh":0.5}`)
  _ = add(office.analyst, "/shares", `{"site":"leeds","from":"2020-01-01","percent":100}`)
  _ = add(office.analyst, "/shares", `{"site":"york","from":"2020-01-01","percent":100}`)
  _ = add(office.leeds, "/bills", january_bill)
  _ = add(
    office.york,
    "/bills",
    `{"meter":"york-1","first_day":"2025-01-01","last_day":"2025-12-31","kwh":3650}`,
  )
  office
}

// These show that Leeds used 2,000 kWh in 2025, and not the 3,650 that was estimated.
pub fn add_real_readings(leeds: TestClient) {
  _ = add(leeds, "/readings", `{"meter":"leeds-1","date":"2025-01-01","kwh":1000}`)
  _ = add(leeds, "/readings", `{"meter":"leeds-1","date":"2026-01-01","kwh":3000}`)
}

// An analyst, and the manager of the site a.
pub data Team { analyst: TestClient, manager: TestClient }

pub fn Team.post(self, fact: Fact) {
  _ = match fact {
    :site(it) => add(@analyst, "/sites", json.encode(it))
    :meter(it) => add(@analyst, "/meters", json.encode(it))
    :bill(it) => add(@manager, "/bills", json.encode(it))
    :reading(it) => add(@manager, "/readings", json.encode(it))
    :share(it) => add(@analyst, "/shares", json.encode(it))
    :factor(it) => add(@analyst, "/factors", json.encode(it))
    :baseline(it) => add(@analyst, "/baseline", json.encode(it))
    :withdrawal(it) => add(@analyst, "/withdrawals", json.encode(it))
    :supply(it) => add(@analyst, "/supplies", json.encode(it))
    :tariff(it) => add(@analyst, "/tariffs", json.encode(it))
    :certificate(it) => add(@analyst, "/certificates", json.encode(it))
  }
}

// The facts get the ids 1, 2, 3 and so on.
pub fn open_with(posted: [Fact]) -> Team {
  team = Team { analyst: person("ann", "analyst"), manager: person("max", "site_manager", ["a"]) }
  for fact in posted { team.post(fact) }
  team
}

// The site a is wholly owned, and its meter x is at 1 kg a kWh. The baseline is 2023. Those are
// records 1 to 5, and `posted` follows them.
pub fn open_site_a(posted: List<Fact>) -> Team {
  set_up: List<Fact> = [
    site("a"),
    meter("x", "a"),
    share("a", "2020-01-01", 100),
    factor("2020-01-01", 1),
    :baseline(Baseline { year: 2023 }),
  ]

  open_with(set_up + posted)
}

pub fn year_on_x(year: Int, kwh: PostedKwh) -> Fact {
  bill("{year}-01-01", "{year}-12-31", kwh, on: "x")
}

pub fn ended_in_2024(name: Str) -> Fact {
  :meter(Meter { meter: name, site: "a", supply: "grid", last_day: day("2024-12-31") })
}

// The meters e and g each used 3,650 kWh in 2025. Grid's factor is record 5, its scope is 12, and
// the next record is 14.
pub fn open_with_scopes() -> Team {
  open_with(grid_and_gas() + [supply("grid", 2), supply("gas", 1)])
}
