// These tests run the real server on a simulated network, disk and clock. Today is 2027-03-01.
import codec
import json
import sha256
import tasks
import server/access_test { Customer }
import server/request_search
import server/scenarios { Reply, TestClient, anonymous, as_user, kill, power_loss, start }
import server/two_worlds
import ./facts { Baseline, Fact, Kind, Meter }
import ./samples {
  bill, day, estimated_bill, factor, grid_and_gas, meter, reading, share, site, state_with, supply,
}

import ./ledger { Ledger }
import ./statement { Statement }
import ./values { PostedKwh }

with scenarios

const admin_token = "a-long-token-for-the-tests"

fn with_server(scene: fn()) {
  scenarios.run(main, settings: ["ADMIN_TOKENS=root:{admin_token}"], scene)
}

fn admin() -> TestClient {
  as_user("root").with_header("authorization", "Bearer {admin_token}")
}

fn issue_key(holder: Str, role: Str, sites: List<Text> = []) -> Reply {
  admin().post(
    "/keys",
    json.object().put("holder", holder).put("role", role).put("sites", sites).finish(),
  )
}

test "a key outlasts a crash, and works until it's revoked" {
  with_server(() => {
    issued = issue_key("ann", "analyst")
    ann = as_user("ann").with_login(issued)
    kill()
    start([])
    expect admin().get("/keys").text_at("keys.0.holder") == "ann"
    expect not admin().get("/keys").contains(issued.text_at("token"))
    expect ann.get("/keys").status() == 403
    expect anonymous().get("/keys").status() == 401

    expect admin().delete("/keys/{issued.text_at("id")}").status() == 204
    expect ann.get("/keys").status() == 401
  })
}

test "a site manager's key has sites, and no other does" {
  with_server(() => {
    expect issue_key("max", "site_manager", ["leeds"]).status() == 201
    expect issue_key("max", "site_manager").status() == 400
    expect issue_key("aud", "auditor", ["leeds"]).status() == 400
  })
}

fn person(name: Str, role: Str, sites: List<Text> = []) -> TestClient {
  as_user(name).with_login(issue_key(name, role, sites))
}

// Posts something that has to be accepted, and returns its id.
fn add(client: TestClient, path: Str, body: Str) -> Int {
  reply = client.post(path, body)
  expect reply.status() == 201
  reply.int_at("id")
}

// An analyst, and the manager of the site a.
data Team { analyst: TestClient, manager: TestClient }

// The facts get the ids 1, 2, 3 and so on.
fn open_with(posted: [Fact]) -> Team {
  team = Team { analyst: person("ann", "analyst"), manager: person("max", "site_manager", ["a"]) }
  for fact in posted { team.post(fact) }
  team
}

fn Team.post(self, fact: Fact) {
  _ = match fact {
    :site(it) => add(@analyst, "/sites", json.encode(it))
    :meter(it) => add(@analyst, "/meters", json.encode(it))
    :bill(it) => add(@manager, "/bills", json.encode(it))
    :reading(it) => add(@manager, "/readings", json.encode(it))
    :share(it) => add(@analyst, "/shares", json.encode(it))
    :factor(it) => add(@analyst, "/factors", json.encode(it))
    :baseline(it) => add(@analyst, "/baseline", json.encode(it))
    :withdrawal(it) => add(@analyst, "/withdrawals", json.encode(it))
    :supply(it) => add(@analyst, "/supplies", json.encode(it))
    :tariff(it) => add(@analyst, "/tariffs", json.encode(it))
    :certificate(it) => add(@analyst, "/certificates", json.encode(it))
  }
}

// The site a is wholly owned, and its meter x is at 1 kg a kWh. The baseline is 2023. Those are
// records 1 to 5, and `posted` follows them.
fn open_site_a(posted: List<Fact>) -> Team {
  set_up: List<Fact> = [
    site("a"),
    meter("x", "a"),
    share("a", "2020-01-01", 100),
    factor("2020-01-01", 1),
    :baseline(Baseline { year: 2023 }),
  ]

  open_with(set_up + posted)
}

fn year_on_x(year: Int, kwh: PostedKwh) -> Fact {
  bill("{year}-01-01", "{year}-12-31", kwh, on: "x")
}

data Office { analyst: TestClient, auditor: TestClient, leeds: TestClient, york: TestClient }

// Two sites, each with a manager and a meter. They're records 1 to 4.
fn open_office() -> Office {
  analyst = person("ann", "analyst")
  _ = add(analyst, "/sites", `{"site":"leeds","name":"Leeds depot"}`)
  _ = add(analyst, "/sites", `{"site":"york","name":"York office"}`)
  _ = add(analyst, "/meters", `{"meter":"leeds-1","site":"leeds","supply":"grid"}`)
  _ = add(analyst, "/meters", `{"meter":"york-1","site":"york","supply":"grid"}`)
  Office {
    analyst,
    auditor: person("aud", "auditor"),
    leeds: person("lee", "site_manager", ["leeds"]),
    york: person("yan", "site_manager", ["york"]),
  }
}

test "a withdrawn record can still be read, with who withdrew it and why" {
  with_server(() => {
    Office { analyst, auditor, .. } = open_office()
    id = add(analyst, "/withdrawals", `{"record":4,"reason":"not ours"}`)
    expect auditor.get("/records/4").text_at("meter") == "york-1"
    expect auditor.get("/records/4").int_at("withdrawal") == id
    expect auditor.get("/records/{id}").text_at("posted_by") == "ann"
    expect auditor.get("/records/{id}").text_at("reason") == "not ours"
  })
}

test "records are listed by type and subject, in pages" {
  with_server(() => {
    Office { analyst, auditor, .. } = open_office()
    _ = add(analyst, "/meters", `{"meter":"york-10","site":"york","supply":"grid"}`)
    expect auditor.get("/records?type=meter").int_at("records.size") == 3
    expect auditor.get("/records?type=meter&about=york-1").int_at("records.size") == 1
    expect auditor.get("/records?about=york-1").status() == 400
    next = auditor.get("/records?limit=3").text_at("next")
    expect auditor.get("/records?cursor={next}").int_at("records.size") == 2
  })
}

test "a site manager sees only their own sites, and only an analyst sets one up" {
  with_server(() => {
    Office { auditor, leeds, .. } = open_office()
    expect leeds.get("/records").int_at("records.size") == 2
    expect not leeds.get("/records").contains("york")
    expect leeds.get("/records?type=meter&about=york-1").int_at("records.size") == 0
    expect leeds.get("/records/3").status() == 200 and leeds.get("/records/4").status() == 404
    for other in [auditor, leeds, admin()] {
      expect other.post("/sites", `{"site":"leeds","name":"Mine"}`).status() == 403
      expect other.post("/withdrawals", `{"record":3,"reason":"no"}`).status() == 403
    }
  })
}

const january_bill =
  `{"meter":"leeds-1","first_day":"2025-01-01","last_day":"2025-01-31","kwh":310}`

test "only a site's own manager posts or withdraws its evidence" {
  with_server(() => {
    Office { analyst, auditor, leeds, york } = open_office()
    expect add(leeds, "/bills", january_bill) == 5
    for other in [analyst, auditor, york] {
      expect other.post("/bills", january_bill).status() == 403
      expect other.post("/readings", `{"meter":"leeds-1","date":"2025-01-01","kwh":1}`).status()
        == 403
      expect other.post("/withdrawals", `{"record":5,"reason":"no"}`).status() == 403
    }

    _ = add(leeds, "/withdrawals", `{"record":5,"reason":"a typing error"}`)
    expect york.get("/records").int_at("records.size") == 2
  })
}

test "a meter's old bills stay with their site if its name is used at another" {
  with_server(() => {
    Office { analyst, leeds, york, .. } = open_office()
    expect add(leeds, "/bills", january_bill) == 5
    _ = add(leeds, "/withdrawals", `{"record":5,"reason":"the wrong meter"}`)
    _ = add(analyst, "/withdrawals", `{"record":3,"reason":"the wrong site"}`)
    _ = add(analyst, "/meters", `{"meter":"leeds-1","site":"york","supply":"grid"}`)
    expect leeds.get("/records/5").status() == 200 and york.get("/records/5").status() == 404

    again = `{"record":5,"reason":"again"}`
    expect york.post("/withdrawals", again).status() == 403
    expect leeds.post("/withdrawals", again).text_at("error") == "already_withdrawn"
  })
}

test "an amount or a date that's out of range is refused" {
  with_server(() => {
    leeds = open_office().leeds
    for kwh in ["-1", "0.0001", "1000000000.001", "1e30"] {
      expect leeds.post("/bills", january_bill.replace("310", kwh)).text_at("field") == "kwh"
    }

    for date in ["1989-12-31", "2023-02-29"] {
      expect leeds.post("/bills", january_bill.replace("2025-01-01", date)).status() == 400
    }
  })
}

test "of two readings at once that contradict each other, only one is kept" {
  with_server(() => {
    leeds = open_office().leeds
    bodies = [
      `{"meter":"leeds-1","date":"2025-01-01","kwh":200}`,
      `{"meter":"leeds-1","date":"2025-02-01","kwh":100}`,
    ]

    statuses = simulate(
      only: [],
      () => tasks.map_index(2, at => leeds.post("/readings", bodies[at]).status()),
    )
    expect statuses.sorted() == [201, 409]
  })
}

test "only an analyst posts shares, factors and the baseline" {
  with_server(() => {
    Office { analyst, auditor, leeds, .. } = open_office()
    posts: List<(Text, Text)> = [
      ("/shares", `{"site":"leeds","from":"2020-01-01","percent":33.33}`),
      ("/factors", `{"supply":"grid","from":"2020-01-01","kg_per_kwh":0.233}`),
      ("/baseline", `{"year":2020}`),
    ]

    for (path, body) in posts {
      expect auditor.post(path, body).status() == 403 and leeds.post(path, body).status() == 403
      expect analyst.post(path, body).status() == 201
    }
  })
}

const grid_scope = `{"supply":"grid","scope":2}`

const green_tariff =
  `{"meter":"leeds-1","first_day":"2025-01-01","last_day":"2025-06-30","kg_per_kwh":0}`

const grid_certificate = `{"certificate":"c1","supply":"grid","year":2025,"kwh":460}`

test "only an analyst posts or withdraws a supply, a tariff or a certificate" {
  (path, body, query) = each(
    ("/supplies", grid_scope, "type=supply&about=grid"),
    ("/tariffs", green_tariff, "type=tariff&about=leeds-1"),
    ("/certificates", grid_certificate, "type=certificate&about=c1"),
  )

  with_server(() => {
    Office { analyst, auditor, leeds, york } = open_office()
    expect add(analyst, path, body) == 5
    withdrawal = `{"record":5,"reason":"wrong"}`
    for other in [auditor, leeds, york, admin()] {
      expect other.post(path, body).status() == 403
      expect other.post("/withdrawals", withdrawal).status() == 403
    }

    _ = add(analyst, "/withdrawals", withdrawal)
    expect auditor.get("/records?{query}").int_at("records.0.withdrawal") == 6

    // A site manager reads only their own sites' tariffs.
    for record in ["/records/5", "/records/6"] {
      expect leeds.get(record).status() == if path == "/tariffs" { 200 } else { 404 }
      expect york.get(record).status() == 404
    }
  })
}

test "a scope, a rate or a certificate that's out of range is refused" {
  with_server(() => {
    analyst = open_office().analyst
    residual = `{"supply":"grid","from":"2020-01-01","kg_per_kwh":1,"residual_kg_per_kwh":5}`
    expect analyst.post("/factors", residual).json_at("residual_kg_per_kwh") == "5.000000"
    refusals: List<(Text, Text, Text)> = [
      ("/factors", residual.replace(":5", ":5.000001"), "residual_kg_per_kwh"),
      ("/supplies", grid_scope.replace("2", "0"), "scope"),
      ("/supplies", grid_scope.replace("2", "3"), "scope"),
      ("/tariffs", green_tariff.replace(":0", ":-0.1"), "kg_per_kwh"),
      ("/tariffs", green_tariff.replace("2025-06", "2100-06"), "last_day"),
      ("/certificates", grid_certificate.replace("460", "1000000000.001"), "kwh"),
      ("/certificates", grid_certificate.replace("2025", "2100"), "year"),
      ("/certificates", grid_certificate.replace("c1", "C 1"), "certificate"),
    ]

    for (path, body, field) in refusals {
      expect analyst.post(path, body).text_at("field") == field
    }
  })
}

// Both sites are owned, and at 0.5 kg a kWh. Leeds has January's bill, and York one for all of
// 2025. Each uses 10 kWh a day. These are records 5 to 9.
fn office_with_figures() -> Office {
  office = open_office()
  _ = add(office.analyst, "/factors", `{"supply":"grid","from":"2020-01-01","kg_per_kwh":0.5}`)
  _ = add(office.analyst, "/shares", `{"site":"leeds","from":"2020-01-01","percent":100}`)
  _ = add(office.analyst, "/shares", `{"site":"york","from":"2020-01-01","percent":100}`)
  _ = add(office.leeds, "/bills", january_bill)
  _ = add(
    office.york,
    "/bills",
    `{"meter":"york-1","first_day":"2025-01-01","last_day":"2025-12-31","kwh":3650}`,
  )
  office
}

// These show that Leeds used 2,000 kWh in 2025, and not the 3,650 that was estimated.
fn add_real_readings(leeds: TestClient) {
  _ = add(leeds, "/readings", `{"meter":"leeds-1","date":"2025-01-01","kwh":1000}`)
  _ = add(leeds, "/readings", `{"meter":"leeds-1","date":"2026-01-01","kwh":3000}`)
}

test "readings displace estimates in the current view, and an earlier revision stays as it was" {
  with_server(() => {
    Office { auditor, leeds, .. } = office_with_figures()
    before = auditor.get("/years/2025")
    expect before.json_at("emissions.total.kg") == "3650.000"
    expect before.json_at("emissions.total.estimated_percent") == "45.75"

    add_real_readings(leeds)
    after = auditor.get("/years/2025")
    expect after.json_at("emissions.total.kwh") == "5650.000"

    // Each day is rounded to a gram, and 40 of Leeds's days come to 2,529.5.
    expect after.json_at("emissions.total.kg") == "2825.020"
    expect after.json_at("emissions.total.estimated_percent") == "0.00"
    expect auditor.get("/years/2025?revision=9").body == before.body
    expect auditor.get("/years/2025?revision=12").status() == 404
  })
}

test "an auditor follows a figure back to its records" {
  with_server(() => {
    detail = office_with_figures().auditor.get("/years/2025/meters/leeds-1")
    expect detail.json_at("months.0.days.0")
      == `{"date":"2025-01-01","kwh":10.000,"source":"bill",`
        + `"records":[8],"kg_per_kwh":0.500000,"factor_record":5,`
        + `"percent":100.00,"share_record":6,"kg":5.000}`
    expect detail.json_at("months.0.metered_kwh") == "310.000"
    expect detail.text_at("months.1.days.0.source") == "seasonal_estimate"
    expect detail.text_at("months.1.estimate.basis") == "same_season"
    expect detail.json_at("months.1.estimate.records") == "[8]"
  })
}

test "a site manager sees the figures of their own meters alone" {
  with_server(() => {
    leeds = office_with_figures().leeds
    expect leeds.get("/years/2025/meters/leeds-1").status() == 200
    expect leeds.get("/years/2025/meters/york-1").status() == 404
    expect leeds.get("/years/2025").status() == 403
  })
}

test "a sale recalculates the baseline" {
  with_server(() => {
    Office { analyst, auditor, leeds, .. } = office_with_figures()
    _ = add(analyst, "/baseline", `{"year":2023}`)
    _ = add(analyst, "/shares", `{"site":"york","from":"2025-01-01","percent":0}`)
    change = auditor.get("/years/2025").json_at("baseline.change.total")
    expect change
      == `{"from_kg":3650.000,"recalculated_kg":1825.000,"to_kg":1825.000,"causes":`
        + `{"bought_kg":0.000,"sold_kg":-1825.000,"energy_use_kg":0.000,"factors_kg":0.000}}`
    expect not auditor.get("/years/2023").contains("baseline")

    expect auditor.get("/years/2025/since/2023").json_at("change.total") == change
    expect auditor.get("/years/2023/since/2025").status() == 400
    expect leeds.get("/years/2025/since/2023").status() == 403
  })
}

test "a published report outlasts every kind of correction, and a power cut" {
  with_server(() => {
    Office { analyst, auditor, leeds, .. } = office_with_figures()
    revision = add(analyst, "/baseline", `{"year":2023}`)
    statement = auditor.get("/years/2025").body
    detail = auditor.get("/years/2025/meters/leeds-1").body
    expect add(analyst, "/reports", `{"year":2025,"revision":10}`) == 1
    _ = add(analyst, "/factors", `{"supply":"grid","from":"2026-01-01","kg_per_kwh":0.3}`)
    expect auditor.get("/reports/1/verification").body == `{"is_reproduced":true,"is_current":true}`

    add_real_readings(leeds)
    _ = add(leeds, "/withdrawals", `{"record":8,"reason":"another tenant's"}`)
    _ = add(analyst, "/factors", `{"supply":"grid","from":"2020-01-01","kg_per_kwh":0.4}`)
    _ = add(analyst, "/shares", `{"site":"york","from":"2025-06-01","percent":0}`)
    _ = add(analyst, "/sites", `{"site":"york","name":"Former York office"}`)
    _ = add(
      analyst,
      "/meters",
      `{"meter":"leeds-2","site":"leeds","supply":"gas","first_day":"2026-01-01"}`,
    )
    _ = add(analyst, "/baseline", `{"year":2022}`)
    expect add(analyst, "/reports", `{"year":2025}`) == 2
    power_loss()
    start([])

    expect auditor.get("/reports/1").json_at("statement") == statement
    expect auditor.get("/years/2025/meters/leeds-1?revision={revision}").body == detail
    expect auditor.get("/reports/1/verification").body
      == `{"is_reproduced":true,"is_current":false}`
    expect auditor.get("/reports").int_at("reports.size") == 2
  })
}

// What today's rules make of an old report. An incomplete one has omissions as well.
type Verdict = current | outdated | incomplete

// The folders in old_data. An earlier release saved each after publishing 2025, against a baseline
// of 2023. `hash` is that of the report's statement.
table OldData              | today: Verdict | hash: Str {
  // The first method. Half of a site was sold, and the baseline has a yearly bill. Or all of it
  // was, and both years have seasonal bills.
  unmeasured_sale          | :outdated      | "e8015397d6523c0f8baf8fb54166572c83f5b2a13d1917bf3118f03031209455"
  measured_sale            | :current       | "5c76eb60b5efd135f6c1938b6ca2f51ab669f2e10410633922ec301e05134825"

  // The second. January has no bill, and was filled from one that runs on past a sale in 2026.
  later_sale               | :outdated      | "d66e15e264f912cdddceee1060872d2faf74e5c14774c2aaa56392ea83f204a9"

  // The third. Each has the site leeds and its meter x, and is named after what else it has.
  moved_use                | :outdated      | "3603074d1d38ef94710606d9af4aab8ed7d5a7554cf357b4f8c81760fee0ab6c"
  bought_back              | :outdated      | "d456c88aa9c0ccc6c2e797d278bad2db6ff1c123d049be9bc1897069fa6b48ae"
  unmeasured_purchase      | :outdated      | "a4c1dbc0e75217dc2a52c3c582cda912b37b62d852474180e7ffaaed21554ab1"
  measured_purchase        | :current       | "b839640253a7ea3bc662413961a48d14fe8bfb968ed4a1bea81771fe8fe64046"
  touching_bills           | :outdated      | "17322af00d72b26aeaabd5afee5d04714a55312d74ab5f4c530e8dbe47289d9e"
  site_without_meters      | :incomplete    | "1d0c32072c24b80d9c153013bc7d6bdd4580d597c80f7495ce8766a9a72ae89f"
  overruled_readings       | :outdated      | "9beb47062cf8b477946e07b42547fd6c0a487220b1263cc4d6b76f688ffa7fff"

  // The fourth. The site a has the meters e on grid and g on gas, which used 3,650 kWh each year.
  no_scopes                | :current       | "9d248d97ae5a2c3bbc619456afbc39c4603e395cc19e13ff64b456fbdb58b151"

  // The rest have the site a and its meter x.
  gap_before_partial_sale  | :outdated      | "d96f29097c1a50bacee2be05bbca03f12ac6e0ed6a5d005950bb88371b108a71"
  gap_in_baseline          | :current       | "deff9ef8df2dc6fc88b61d6bb2682812ef60a923997d6eb1e9de86feae47cde5"
  bill_across_partial_sale | :outdated      | "7e88a45289ce9edd0f99dcf78f6b62d1285966f9ec4110f6abf16f1d2d73e6cd"
  gap_measured_after_sale  | :outdated      | "7923356fc664533dee9711724842fbd6200848f536e172552bd2deb7e74b8b5a"
  ended_meter              | :incomplete    | "50af957b2cfc4b395fbe172327c52af754bdc44e227ad3f5a38555de1756fe87"
  catch_up_bill            | :outdated      | "d34c59d31c7ca70f6834875d959d65202e0dc4fdfdcdcf6a138bdf0a90e4e8eb"
}

const old_files = embed "old_data/"

fn with_old_data(saved: OldData, scene: fn()) {
  files = old_files.filter_map(((path, bytes)) => (try path.strip_prefix("{saved.name}/"), bytes))
  settings = ["ADMIN_TOKENS=root:{admin_token}", "DATA=."]
  scenarios.run(main, settings: settings, files: files, scene)
}

test "an old report reads as it did, is reproduced, and is current only if today's rules agree" {
  saved = each(OldData.all)
  with_old_data(saved, () => {
    auditor = person("aud", "auditor")
    expect codec.hex(sha256.sha256(auditor.get("/reports/1").json_at("statement"))) == saved.hash
    verification = auditor.get("/reports/1/verification")
    expect verification.json_at("is_reproduced") == "true"
    expect verification.json_at("is_current") == "{saved.today is :current}"
  })
}

test "old data is shown and published as the same facts would be if they were posted today" {
  saved = each(OldData.all)
  with_old_data(saved, () => {
    analyst = person("ann", "analyst")
    shown = analyst.get("/years/2025")
    posted = List.filled_by(
      shown.int_at("revision"),
      at => json.decode<Fact>(analyst.get("/records/{at + 1}").body),
    )
    afresh = state_with(posted)
    expect shown.body == json.encode(Statement(Ledger.current(afresh), 2025))

    published = analyst.post("/reports", `{"year":2025}`)
    expect published.status() == if saved.today is :incomplete { 409 } else { 201 }
    if saved.today is :incomplete { return }
    expect analyst.get("/reports/2").json_at("statement") == shown.body
    expect analyst.get("/reports/2/verification").body == `{"is_reproduced":true,"is_current":true}`
  })
}

test "the first release's report of an unmeasured sale keeps its figures, and is reproduced" {
  with_old_data(:unmeasured_sale, () => {
    analyst = person("ann", "analyst")
    expect analyst.get("/reports/1").json_at("statement.baseline.change.total")
      == `{"from_kg":7300.000,"recalculated_kg":6380.000,"to_kg":5690.000,"causes":`
        + `{"bought_kg":0.000,"sold_kg":-920.000,"energy_use_kg":-690.000,"factors_kg":0.000}}`
    expect analyst.get("/reports/1/verification").json_at("is_reproduced") == "true"
  })
}

test "today's rule for a sale is used at every revision, and in a new report" {
  with_old_data(:unmeasured_sale, () => {
    analyst = person("ann", "analyst")
    expect analyst.get("/reports/1/verification").body
      == `{"is_reproduced":true,"is_current":false}`
    expect add(analyst, "/reports", `{"year":2025}`) == 2
    kill()
    start([])

    change = `{"from_kg":7300.000,"recalculated_kg":5690.000,"to_kg":5690.000,"causes":`
      + `{"bought_kg":0.000,"sold_kg":-1610.000,"energy_use_kg":0.000,"factors_kg":0.000}}`
    expect analyst.get("/reports/2").json_at("statement.baseline.change.total") == change
    expect analyst.get("/reports/2/verification").body == `{"is_reproduced":true,"is_current":true}`

    _ = add(analyst, "/sites", `{"site":"york","name":"York office"}`)
    for query in ["", "?revision=10"] {
      expect analyst.get("/years/2025{query}").json_at("baseline.change.total") == change
      expect analyst.get("/years/2025/since/2023{query}").json_at("change.total") == change
    }
  })
}

test "the second release's report keeps its figures, and is reproduced" {
  with_old_data(:later_sale, () => {
    auditor = person("aud", "auditor")
    expect auditor.get("/reports/1").json_at("statement.baseline.change.total")
      == `{"from_kg":3650.000,"recalculated_kg":3650.000,"to_kg":3495.000,"causes":`
        + `{"bought_kg":0.000,"sold_kg":0.000,"energy_use_kg":-155.000,"factors_kg":0.000}}`
    expect auditor.get("/reports/1/verification").json_at("is_reproduced") == "true"
  })
}

test "the second release's report isn't current if it has a saving from use after a sale" {
  with_old_data(:later_sale, () => {
    analyst = person("ann", "analyst")
    expect analyst.get("/reports/1/verification").json_at("is_current") == "false"
    expect add(analyst, "/reports", `{"year":2025}`) == 2
    kill()
    start([])

    expect analyst.get("/reports/2").json_at("statement.baseline.change.total")
      == `{"from_kg":3650.000,"recalculated_kg":3495.000,"to_kg":3495.000,"causes":`
        + `{"bought_kg":0.000,"sold_kg":-155.000,"energy_use_kg":0.000,"factors_kg":0.000}}`
    expect analyst.get("/reports/2/verification").body == `{"is_reproduced":true,"is_current":true}`
  })
}

test "a meter's view shortens bills that touch, and their records stay as posted" {
  with_server(() => {
    _ = open_site_a([
      bill("2025-01-01", "2025-02-01", 992, on: "x"),
      bill("2025-02-01", "2025-03-01", 756, on: "x"),
      bill("2025-03-01", "2025-04-01", 960, on: "x"),
    ])

    auditor = person("aud", "auditor")
    detail = auditor.get("/years/2025/meters/x")
    expect [0, 1, 2].map(at => detail.json_at("months.{at}.metered_kwh"))
      == ["992.000", "756.000", "930.000"]
    expect detail.json_at("months.3.days.0.kwh") == "30.000"
    expect detail.json_at("discrepancies") == "[]"
    expect auditor.get("/records/6").text_at("last_day") == "2025-02-01"
  })
}

test "an owned site with no meters is an omission, and stops a report" {
  with_server(() => {
    analyst =
      open_site_a([year_on_x(2023, 7300), site("york"), share("york", "2020-01-01", 100)]).analyst
    expect analyst.post("/reports", `{"year":2025}`).status() == 409
    for path in ["/years/2025", "/years/2025/since/2023"] {
      expect analyst.get(path).json_at("omissions")
        == `[{"site":"york","year":2025,"missing":"meter"}]`
    }

    _ = add(analyst, "/shares", `{"site":"york","from":"2023-01-01","percent":0}`)
    for path in ["/years/2025", "/years/2025/since/2023"] {
      expect analyst.get(path).json_at("omissions") == "[]"
    }

    expect add(analyst, "/reports", `{"year":2025}`) == 1
  })
}

test "a statement lists readings that bills overrule, and is still published" {
  with_server(() => {
    Team { analyst, .. } = open_site_a([
      bill("2025-01-01", "2025-01-31", 310, on: "x"),
      bill("2025-02-01", "2025-02-28", 280, on: "x"),
      reading("2025-01-15", 0, on: "x"),
      reading("2025-02-15", 5000, on: "x"),
    ])

    listed = `[{"meter":"x","records":[8,9],"stated_kwh":5000.000,"counted_kwh":310.000}]`
    expect analyst.get("/years/2025").json_at("overruled_readings") == listed
    expect analyst.get("/years/2024").json_at("overruled_readings") == "[]"
    expect add(analyst, "/reports", `{"year":2025}`) == 1
    expect analyst.get("/reports/1").json_at("statement.overruled_readings") == listed
    expect analyst.get("/reports/1/verification").body == `{"is_reproduced":true,"is_current":true}`
    expect analyst.get("/years/2025/meters/x").json_at("discrepancies")
      == listed.replace(`"meter":"x"`, `"kind":"readings"`)
  })
}

test "a quarter with no bill before a partial sale is estimated from the baseline year" {
  with_server(() => {
    _ = open_site_a([
      year_on_x(2023, 7300),
      bill("2025-01-01", "2025-09-30", 5460, on: "x"),
      year_on_x(2026, 365),
      share("a", "2026-01-01", 10),
    ])

    auditor = person("aud", "auditor")
    total = auditor.get("/years/2025")
    expect total.json_at("emissions.total.kg") == "7300.000"
    expect total.json_at("emissions.total.estimated_percent") == "25.21"

    detail = auditor.get("/years/2025/meters/x")
    expect detail.text_at("months.9.estimate.first_day") == "2023-10-01"
    expect detail.json_at("months.9.estimate.daily_kwh") == "20.000"
  })
}

fn ended_in_2024(name: Str) -> Fact {
  :meter(Meter { meter: name, site: "a", supply: "grid", last_day: day("2024-12-31") })
}

const site_a_omitted = `[{"site":"a","year":2025,"missing":"meter"}]`

fn expect_omissions(analyst: TestClient, expected: Str) {
  for path in ["/years/2025", "/years/2025/since/2023"] {
    expect analyst.get(path).json_at("omissions") == expected
  }

  expect analyst.post("/reports", `{"year":2025}`).status()
    == if expected == "[]" { 201 } else { 409 }
}

test "an owned site whose meter has ended is an omission, until it's billed 0 or sold" {
  cure = each(year_on_x(2025, 0), share("a", "2025-01-01", 0))
  with_server(() => {
    team = open_site_a([year_on_x(2023, 7300), ended_in_2024("x")])
    expect_omissions(team.analyst, site_a_omitted)
    team.post(cure)
    expect_omissions(team.analyst, "[]")
  })
}

test "a new meter clears that omission only if it's in service from the next day" {
  (first_day, omissions) = each(("2025-01-01", "[]"), ("2025-04-01", site_a_omitted))
  with_server(() => {
    team = open_site_a([
      year_on_x(2023, 7300),
      ended_in_2024("x"),
      :meter(Meter { meter: "y", site: "a", supply: "grid", first_day: day(first_day) }),
      bill("2025-04-01", "2025-12-31", 5500, on: "y"),
    ])

    expect_omissions(team.analyst, omissions)
  })
}

// The estimated bill is record 7, and the one that makes up for it is 8.
test "an estimated bill that readings displace is listed, and the year is still published" {
  with_server(() => {
    Team { analyst, manager } = open_site_a([
      year_on_x(2023, 7300),
      estimated_bill("2025-01-01", "2025-06-30", 1810, on: "x"),
      bill("2025-07-01", "2025-12-31", 5490, on: "x"),
      reading("2025-01-01", 0, on: "x"),
      reading("2025-07-01", 3620, on: "x"),
    ])

    expect add(analyst, "/reports", `{"year":2025}`) == 1
    expect analyst.get("/reports/1").json_at("statement.emissions.total.kg") == "9110.000"
    expect analyst.get("/reports/1").json_at("statement.overruled_bills") == "[7]"
    expect manager.get("/years/2025/meters/x").json_at("discrepancies")
      == `[{"kind":"estimated_bill","records":[7],"stated_kwh":1810.000,"counted_kwh":3620.000}]`

    _ = add(manager, "/readings", `{"meter":"x","date":"2026-01-01","kwh":7300}`)
    expect analyst.get("/years/2025").json_at("emissions.total.kg") == "7300.000"
    expect analyst.get("/years/2025").json_at("overruled_bills") == "[8,7]"
  })
}

const gas_scope = `{"supply":"gas","scope":1}`

test "once any supply has a scope, a meter without one is an omission, and stops a report" {
  with_server(() => {
    analyst = open_with(grid_and_gas()).analyst
    paths = ["/years/2025", "/years/2025/since/2023"]
    for path in paths { expect not analyst.get(path).contains("scope") }

    _ = add(analyst, "/supplies", grid_scope)
    expect analyst.post("/reports", `{"year":2025}`).text_at("error") == "incomplete"
    for path in paths {
      expect analyst.get(path).json_at("omissions")
        == `[{"meter":"g","year":2025,"missing":"scope"}]`
      expect not analyst.get("{path}?revision=11").contains("scope")
    }

    _ = add(analyst, "/supplies", gas_scope)
    for path in paths {
      expect analyst.get(path).json_at("scopes.scope_1.change.total.to_kg") == "657.000"
    }

    expect not analyst.get(paths[1]).contains("emissions")
    expect add(analyst, "/reports", `{"year":2025}`) == 1
  })
}

// The meters e and g each used 3,650 kWh in 2025. Grid's factor is record 5, its scope is 12, and
// the next record is 14.
fn open_with_scopes() -> Team {
  open_with(grid_and_gas() + [supply("grid", 2), supply("gas", 1)])
}

test "a meter's market view has its market rates, and names the tariff that applies" {
  with_server(() => {
    analyst = open_with_scopes().analyst
    located = analyst.get("/years/2025/meters/e").body
    whole_year = `{"meter":"e","first_day":"2025-01-01","last_day":"2025-12-31","kg_per_kwh":0}`
    _ = add(analyst, "/tariffs", whole_year)
    december = add(analyst, "/tariffs", whole_year.replace("01-01", "12-01").replace(":0", ":0.1"))

    view = analyst.get("/years/2025/meters/e?basis=market")
    expect view.json_at("total.kg") == "31.000"
    expect view.json_at("months.11.days.30.kg_per_kwh") == "0.100000"
    expect view.json_at("months.11.days.30.kg") == "1.000"
    expect view.int_at("months.11.days.30.factor_record") == december
    expect analyst.get("/years/2025/meters/e?basis=location").body
      == located.replace(`"revision":13`, `"revision":15`)

    _ = add(analyst, "/withdrawals", `{"record":15,"reason":"never signed"}`)
    expect analyst.get("/years/2025").json_at("scopes.scope_2_market.emissions.total.kg") == "0.000"
    expect analyst.get("/years/2025/meters/e?basis=market&revision=15").body == view.body
  })
}

const first_half_tariff = green_tariff.replace("leeds-1", "e")

test "a meter's market view has its rates after certificates" {
  with_server(() => {
    analyst = open_with_scopes().analyst
    _ = add(analyst, "/tariffs", first_half_tariff)
    _ = add(analyst, "/certificates", grid_certificate)
    july = analyst.get("/years/2025/meters/e?basis=market")
    expect july.json_at("months.6.days.0.kg_per_kwh") == "0.300000"
    expect july.int_at("months.6.days.0.factor_record") == 5

    _ = add(analyst, "/withdrawals", `{"record":14,"reason":"never signed"}`)
    _ = add(analyst, "/shares", `{"site":"a","from":"2020-01-01","percent":50}`)
    _ = add(analyst, "/certificates", grid_certificate.replace("460", "700"))
    expect analyst.get("/years/2025/meters/e?basis=market").json_at("months.0.days.0.kg_per_kwh")
      == "0.246576"
  })
}

test "reports from before and after the scopes are reproduced, whatever is posted later" {
  with_old_data(:no_scopes, () => {
    analyst = person("ann", "analyst")
    outdated = `{"is_reproduced":true,"is_current":false}`
    for body in [grid_scope, gas_scope] { _ = add(analyst, "/supplies", body) }
    _ = add(
      analyst,
      "/factors",
      `{"supply":"grid","from":"2020-01-01","kg_per_kwh":0.2,"residual_kg_per_kwh":0.4}`,
    )
    expect analyst.get("/reports/1/verification").body == outdated

    _ = add(analyst, "/tariffs", first_half_tariff)
    expect add(analyst, "/certificates", grid_certificate) == 16
    expect add(analyst, "/reports", `{"year":2025}`) == 2
    expect analyst.get("/reports/2/verification").body == `{"is_reproduced":true,"is_current":true}`

    _ = add(analyst, "/withdrawals", `{"record":16,"reason":"sold on"}`)
    kill()
    start([])
    report = analyst.get("/reports/2")
    expect report.json_at("statement.scopes.scope_2_market.emissions.total.kg") == "552.000"
    expect report.json_at("statement.scopes.certificates.0.records") == "[16]"
    expect analyst.get("/reports/2/verification").body == outdated
  })
}

test "a site manager gets the market view of their own meters alone, and there's no third basis" {
  with_server(() => {
    Office { auditor, leeds, .. } = office_with_figures()
    for name in ["york-1", "nobody"] {
      expect leeds.get("/years/2025/meters/{name}?basis=market").status() == 404
    }

    path = "/years/2025/meters/leeds-1"
    expect leeds.get("{path}?basis=location").status() == 200
    for client in [auditor, leeds] {
      expect client.get("{path}?basis=market").body == auditor.get(path).body
      expect client.get("{path}?basis=market&revision=10").status() == 404
      for basis in ["", "Market", "both"] {
        expect client.get("{path}?basis={basis}").status() == 400
      }
    }

    expect leeds.get("/years/2025").status() == 403
    expect admin().get("{path}?basis=market").status() == 403
  })
}

const whole_year_bill = `{"meter":"e","first_day":"2025-01-01","last_day":"2025-12-31","kwh":3650}`
const market_view = "/years/2025/meters/e?basis=market"

test "a site manager's market view has the residual, and the default is still location" {
  with_server(() => {
    manager = open_with_scopes().manager
    view = manager.get(market_view)
    expect view.json_at("total.kg") == "1460.000"
    var days = 0
    for month in json.parse(view.body).at("months").items() {
      for day in month.at("days").items() {
        expect day.at("kg_per_kwh").json() == "0.400000" and day.at("factor_record").int() == 5
        days += 1
      }
    }

    expect days == 365
    for query in ["", "?basis=location"] {
      expect manager.get("/years/2025/meters/e{query}").json_at("total.kg") == "730.000"
    }
  })
}

test "a site manager sees what a tariff does, as an analyst does, and on the company's share" {
  with_server(() => {
    Team { analyst, manager } = open_with_scopes()
    tariff = add(analyst, "/tariffs", first_half_tariff)
    view = manager.get(market_view)
    expect view.json_at("total.kg") == "736.000"
    expect view.json_at("months.5.days.29.kg_per_kwh") == "0.000000"
    expect view.int_at("months.5.days.29.factor_record") == tariff
    expect view.json_at("months.6.days.0.kg_per_kwh") == "0.400000"
    expect view.json_at("months.6.days.0.kg") == "4.000"
    expect view.body == analyst.get(market_view).body

    _ = add(analyst, "/shares", `{"site":"a","from":"2020-01-01","percent":50}`)
    expect manager.get(market_view).json_at("total.kg") == "368.000"
  })
}

test "a site manager's market view follows a later tariff, at each revision" {
  with_server(() => {
    Team { analyst, manager } = open_with_scopes()
    expect add(analyst, "/tariffs", first_half_tariff) == 14
    _ = add(analyst, "/tariffs", first_half_tariff.replace("01-01", "06-01").replace(":0", ":0.1"))
    expect manager.get(market_view).json_at("months.5.total.kg") == "30.000"
    expect manager.get(market_view).json_at("total.kg") == "766.000"
    expect manager.get("{market_view}&revision=14").json_at("total.kg") == "736.000"

    _ = add(analyst, "/withdrawals", `{"record":15,"reason":"never signed"}`)
    expect manager.get(market_view).json_at("total.kg") == "736.000"
  })
}

test "outside scope 2, a site manager's market view is the location view" {
  with_server(() => {
    Team { analyst, manager } = open_with_scopes()
    gas = manager.get("/years/2025/meters/g?basis=market")
    expect gas.json_at("total.kg") == "657.000"
    expect gas.body == manager.get("/years/2025/meters/g").body

    _ = add(analyst, "/withdrawals", `{"record":12,"reason":"not settled"}`)
    expect manager.get(market_view).json_at("total.kg") == "730.000"
    expect manager.get(market_view).body == manager.get("/years/2025/meters/e").body
  })
}

test "rates that certificates lower are shown only to a site manager who has every site" {
  with_server(() => {
    Team { analyst, manager } = open_with_scopes()
    _ = add(analyst, "/certificates", grid_certificate.replace("460", "1825"))
    alone = analyst.get(market_view).body
    expect manager.get(market_view).body == alone

    // It's refused before b has a meter, or the refusal would show when it got one.
    _ = add(analyst, "/sites", `{"site":"b","name":"Site b"}`)
    expect manager.get(market_view).status() == 403
    expect manager.get(market_view).text_at("error") == "not_allowed"
    expect manager.get("{market_view}&revision=14").body == alone

    // From this rate, a's manager could work out b's bill.
    both = person("bo", "site_manager", ["a", "b"])
    _ = add(analyst, "/shares", `{"site":"b","from":"2020-01-01","percent":100}`)
    _ = add(analyst, "/meters", `{"meter":"f","site":"b","supply":"grid"}`)
    _ = add(both, "/bills", whole_year_bill.replace(`"e"`, `"f"`).replace("3650", "12345"))
    expect both.get(market_view).json_at("months.0.days.0.kg_per_kwh") == "0.354361"
    expect both.get(market_view).body == analyst.get(market_view).body
    expect manager.get(market_view).status() == 403
    expect manager.get("/years/2025/meters/f?basis=market").status() == 404
    expect manager.get("/years/2025/meters/e").status() == 200
  })
}

test "certificates that can't lower a meter's rates don't close its market view" {
  (path, body) = each(
    ("/withdrawals", `{"record":15,"reason":"sold on"}`),
    ("/certificates", grid_certificate.replace("2025", "2024")),
    ("/certificates", grid_certificate.replace("grid", "gas")),
    ("/certificates", grid_certificate.replace("460", "0")),
    ("/supplies", grid_scope.replace("2", "1")),
    ("/tariffs", first_half_tariff.replace("06-30", "12-31").replace(":0", ":0.1")),
    ("/shares", `{"site":"a","from":"2025-01-01","percent":0}`),
    ("/factors", `{"supply":"grid","from":"2025-01-01","kg_per_kwh":0}`),
  )

  with_server(() => {
    Team { analyst, manager } = open_with_scopes()
    _ = add(analyst, "/sites", `{"site":"b","name":"Site b"}`)
    expect add(analyst, "/certificates", grid_certificate) == 15
    _ = add(analyst, path, body)
    expect manager.get(market_view).status() == 200
    expect manager.get(market_view).body == analyst.get(market_view).body
    expect manager.get("{market_view}&revision=15").status() == 403
  })
}

test "only an analyst publishes, and only a year that's over, complete and as they reviewed it" {
  with_server(() => {
    Office { analyst, auditor, leeds, .. } = office_with_figures()
    for other in [auditor, leeds] {
      expect other.post("/reports", `{"year":2025}`).status() == 403
    }

    for path in ["/reports", "/reports/1", "/reports/1/verification"] {
      expect leeds.get(path).status() == 403
    }

    expect analyst.post("/reports", `{"year":2027}`).text_at("error") == "year_not_over"
    expect analyst.post("/reports", `{"year":2025,"revision":8}`).text_at("error")
      == "stale_revision"
    _ = add(analyst, "/withdrawals", `{"record":5,"reason":"the wrong country's"}`)
    expect analyst.post("/reports", `{"year":2025}`).text_at("error") == "incomplete"
  })
}

test "whatever fails while people post and publish at once, each is saved once and reproducibly" {
  with_server(() => {
    Office { analyst, auditor, leeds, .. } = office_with_figures()
    posts: List<Post> = [
      (analyst, "/reports", `{"year":2025}`),
      (leeds, "/bills", january_bill.replace("310", "620")),
      (analyst, "/shares", `{"site":"york","from":"2025-06-01","percent":0}`),
    ]

    replies = simulate(() => tasks.map_index(3, at => send_with_key(posts[at])))
    for at, reply in replies {
      retry = send_with_key(posts[at])
      expect retry.status() == 201
      if reply.end is :status(201) { expect retry.body == reply.body }
    }

    expect auditor.get("/records").int_at("records.size") == 11
    expect auditor.get("/reports").int_at("reports.size") == 1
    expect auditor.get("/reports/1/verification").json_at("is_reproduced") == "true"
  })
}

test "a report that races with a tariff and a certificate has the figures of its own revision" {
  with_server(() => {
    analyst = open_with_scopes().analyst
    posts: List<Post> = [
      (analyst, "/reports", `{"year":2025}`),
      (analyst, "/tariffs", first_half_tariff),
      (analyst, "/certificates", grid_certificate),
    ]

    statuses = simulate(only: [], () => tasks.map_index(3, at => send_with_key(posts[at]).status()))
    expect statuses == [201, 201, 201]
    report = analyst.get("/reports/1")
    expect report.json_at("statement")
      == analyst.get("/years/2025?revision={report.int_at("revision")}").body
  })
}

test "verifications that race with a correction are reproduced, and no longer current after it" {
  with_server(() => {
    Office { analyst, auditor, leeds, .. } = office_with_figures()
    _ = add(analyst, "/reports", `{"year":2025}`)
    path = "/reports/1/verification"
    replies = simulate(only: [], () => tasks.map_index(3, at => {
      if at == 0 {
        leeds.post("/bills", january_bill.replace("310", "620"))
      } else {
        auditor.get(path)
      }
    }))

    expect replies[0].status() == 201
    expect replies[1..].all(reply => reply.json_at("is_reproduced") == "true")
    expect auditor.get(path).body == `{"is_reproduced":true,"is_current":false}`
    expect auditor.get("/reports/2/verification").status() == 404
  })
}

test "a site manager's market view that races with a new site is from before it, or refused" {
  with_server(() => {
    Team { analyst, manager } = open_with_scopes()
    _ = add(analyst, "/certificates", grid_certificate)
    before = analyst.get(market_view).body
    replies = simulate(only: [], () => tasks.map_index(2, at => {
      if at == 0 {
        analyst.post("/sites", `{"site":"b","name":"B"}`)
      } else {
        manager.get(market_view)
      }
    }))

    expect replies[0].status() == 201
    expect replies[1].status() == 403 or replies[1].body == before
  })
}

test "of a tariff and its meter's withdrawal at once, only one is kept" {
  with_server(() => {
    analyst = open_office().analyst
    posts: List<Post> = [
      (analyst, "/tariffs", green_tariff),
      (analyst, "/withdrawals", `{"record":3,"reason":"not ours"}`),
    ]

    statuses = simulate(only: [], () => tasks.map_index(2, at => send_with_key(posts[at]).status()))
    expect statuses == [201, 409] or statuses == [422, 201]
  })
}

type Post = (TestClient, Text, Text)

fn send_with_key(post: Post) -> Reply {
  (client, path, body) = post
  client.with_header("idempotency-key", path).post(path, body)
}

// What the server keeps apart is a site and its manager. The office sees them all.
fn set_up_site(name: Str) -> Customer {
  (analyst, auditor) = (person("analyst", "analyst"), person("auditor", "auditor"))
  manager = person(name, "site_manager", [name])
  spare_key = issue_key("{name}-spare", "site_manager", [name])
  posts: List<Post> = [
    // So that the first manager doesn't have every site, and lose a view when the second comes.
    (analyst, "/sites", `{"site":"head-office","name":"Head office"}`),
    (analyst, "/shares", `{"site":"head-office","from":"2020-01-01","percent":0}`),
    (analyst, "/sites", `{"site":"NAME","name":"NAME's depot"}`),
    (analyst, "/meters", `{"meter":"NAME-1","site":"NAME","supply":"grid"}`),
    (analyst, "/shares", `{"site":"NAME","from":"2020-01-01","percent":100}`),
    (analyst, "/factors", `{"supply":"grid","from":"2020-01-01","kg_per_kwh":0.5}`),
    (analyst, "/baseline", `{"year":2023}`),
    (analyst, "/supplies", grid_scope),
    (analyst, "/tariffs", green_tariff.replace("leeds", "NAME")),
    (analyst, "/certificates", grid_certificate.replace("c1", "NAME-c")),
    (manager, "/bills", january_bill.replace("leeds", "NAME")),
  ]

  for (client, path, body) in posts { _ = add(client, path, body.replace("NAME", name)) }

  // The access test posts sites of its own, which have no meters and would stop the report.
  draft = analyst.get("/years/2025")
  for at in 0..draft.int_at("omissions.size") {
    unowned =
      json.object().put("site", draft.text_at("omissions.{at}.site")).put("from", "2020-01-01")
    _ = add(analyst, "/shares", unowned.put("percent", 0).finish())
  }

  _ = add(analyst, "/reports", `{"year":2025}`)
  reading = add(
    manager,
    "/readings",
    `{"meter":"NAME-1","date":"2025-01-09","kwh":5}`.replace("NAME", name),
  )
  _ = add(
    manager,
    "/withdrawals",
    json.object().put("record", reading).put("reason", name).finish(),
  )
  expect manager.get("/records?type=bill&about={name}-1").int_at("records.size") == 1
  expect manager.get("/years/2025/meters/{name}-1").status() == 200
  expect manager.get("/years/2025/meters/{name}-1?basis=location").status() == 200
  expect manager.get("/years/2024/meters/{name}-1?basis=market").status() == 200
  expect auditor.get("/years/2025/meters/{name}-1?basis=market").status() == 200
  for path in ["/years/2025", "/years/2025/since/2023"] { expect auditor.get(path).status() == 200 }

  Customer {
    people: [manager],
    staff: [analyst, auditor, admin()],
    staff_only: [
      "/keys/*", "/sites", "/meters", "/shares", "/factors", "/baseline", "/reports/*",
      "/years/:year", "/years/:year/since/:from", "/supplies", "/tariffs", "/certificates",
    ],
    refused: [(auditor, "POST DELETE /*")],
    leavers: [
      (
        as_user("{name}-spare").with_login(spare_key),
        admin().new_request("DELETE", "/keys/{spare_key.text_at("id")}", ""),
      ),
    ],
  }
}

test "each route keeps sites apart" {
  set_time_limit(5m)

  // This reply has the revision, which counts the whole company's records. The two tests below
  // cover the rest of it, and also `about`, which this one can't send because it needs a `type`.
  access_test.run(with_server, set_up_site, [:shared_reply("GET /years/:year/meters/:meter")])
}

// Two things that might be posted about York. Each is one record, since ids are counted.
type Secret = bill | reading | sale | meter | tariff | withdrawal

fn posts_of(secret: Secret) -> (Text, Text, Text) {
  york_bill = january_bill.replace("leeds", "york")
  match secret {
    :bill =>
      ("/bills", york_bill, york_bill.replace("310", "7").replace("2025-01-01", "2024-12-01"))
    :reading => (
      "/readings",
      `{"meter":"york-1","date":"2025-01-09","kwh":5}`,
      `{"meter":"york-1","date":"2025-02-09","kwh":9}`,
    )
    :sale => (
      "/shares",
      `{"site":"york","from":"2025-06-01","percent":0}`,
      `{"site":"york","from":"2024-06-01","percent":50}`,
    )
    :meter => (
      "/meters",
      `{"meter":"a-kiln","site":"york","supply":"grid"}`,
      `{"meter":"leeds-10","site":"york","supply":"gas"}`,
    )
    :tariff => (
      "/tariffs",
      green_tariff.replace("leeds", "york"),
      green_tariff.replace("leeds", "york").replace("06-30", "12-31"),
    )
    :withdrawal =>
      ("/withdrawals", `{"record":9,"reason":"wrong"}`, `{"record":10,"reason":"sent twice"}`)
  }
}

test "nothing that a site manager is sent depends on what another site's records say" {
  set_time_limit(5m)
  secret = each(Secret.all)
  two_worlds.run(with_server, worlds => {
    Office { analyst, leeds, york, .. } = office_with_figures()
    _ = add(york, "/bills", january_bill.replace("leeds", "york"))
    (path, one, other) = posts_of(secret)
    poster = if secret is :sale | :meter | :tariff { analyst } else { york }
    posted = worlds.secretly_either(
      york,
      [leeds],
      () => poster.post(path, one),
      () => poster.post(path, other),
    )
    expect posted.status() == 201

    _ = add(analyst, "/meters", `{"meter":"leeds-2","site":"leeds","supply":"grid"}`)
    _ = add(analyst, "/supplies", grid_scope)
    _ = add(analyst, "/certificates", grid_certificate)
    for query in ["basis=market", "basis=market&revision=13"] {
      worlds.also_get(["/years/2025/meters/leeds-1?{query}", "/years/2025/meters/a-kiln?{query}"])
    }

    worlds.also_get([
      "/records?limit=1", "/records?limit=2", "/records?type=meter&limit=1", "/records/11",
    ])
    for name in ["leeds-1", "york-1", "a-kiln", "leeds-10"] {
      worlds.also_get(["/years/2025/meters/{name}", "/years/2025/meters/{name}?revision=11"])
      worlds.also_get(Kind.all.map(kind => "/records?type={kind.name}&about={name}"))
    }

    for record in 9..=11 {
      _ = leeds.post(
        "/withdrawals",
        json.object().put("record", record).put("reason", "no").finish(),
      )
    }
  })
}

// The ids in a list of records, fetched one to a page.
fn listed(client: TestClient, query: Str) -> List<Int> {
  var ids = List<Int>(), cursor = ""
  loop {
    page = json.parse(client.get("/records?limit=1&cursor={cursor}{query}").body)
    for record in page.at("records").items() { ids.push(record.at("id").int()) }
    cursor = page.at("next").opt_text() else return ids
  }
}

test "whatever a list is filtered by, a site manager gets just their own part of an auditor's" {
  with_server(() => {
    Office { analyst, auditor, leeds, york } = office_with_figures()
    add_real_readings(leeds)
    _ = add(york, "/readings", `{"meter":"york-1","date":"2025-01-01","kwh":1}`)
    _ = add(leeds, "/withdrawals", `{"record":8,"reason":"wrong"}`)
    _ = add(york, "/withdrawals", `{"record":9,"reason":"wrong"}`)
    _ = add(analyst, "/baseline", `{"year":2023}`)
    _ = add(analyst, "/supplies", grid_scope)
    _ = add(analyst, "/tariffs", green_tariff)
    _ = add(analyst, "/tariffs", green_tariff.replace("leeds", "york"))
    _ = add(analyst, "/certificates", grid_certificate)
    both = person("bo", "site_manager", ["york", "leeds"])
    (of_leeds, of_york) = ([1, 3, 6, 8, 10, 11, 13, 17], [2, 4, 7, 9, 12, 14, 18])
    expect listed(auditor, "").size == 19

    var queries: List<Text> = [""], found_by_subject = 0
    for kind in Kind.all {
      queries.push("&type={kind.name}")
      for about in ["leeds", "york", "leeds-1", "york-1", "grid", "c1", "8", "9"] {
        queries.push("&type={kind.name}&about={about}")
      }
    }

    for query in queries {
      all = listed(auditor, query)
      expect listed(leeds, query) == all.filter(id => of_leeds.has(id))
      expect listed(york, query) == all.filter(id => of_york.has(id))
      expect listed(both, query) == all.filter(id => of_leeds.has(id) or of_york.has(id))
      if query.contains("about") { found_by_subject += all.size }
    }

    expect found_by_subject == 18  // All but the baseline, which has no subject.
  })
}

test "a post that races with its key's revocation is saved before it, or refused" {
  with_server(() => {
    auditor = open_office().auditor
    issued = issue_key("max", "site_manager", ["leeds"])
    manager = as_user("max").with_login(issued)
    statuses = simulate(only: [], () => tasks.map_index(2, at => {
      if at == 0 {
        admin().delete("/keys/{issued.text_at("id")}").status()
      } else {
        manager.post("/bills", january_bill).status()
      }
    }))

    expect statuses[0] == 204 and statuses[1] is 201 | 401
    expect listed(auditor, "&type=bill").size == if statuses[1] == 201 { 1 } else { 0 }
    expect manager.post("/bills", january_bill).status() == 401
  })
}

test "no sequence of requests breaks a rule or panics" (seed: request_search.Seed) {
  request_search.run(with_server, seed, set_up_site)
}
