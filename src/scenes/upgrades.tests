// Today's server, on data that earlier releases saved.
import codec
import json
import sha256
import server/scenarios { kill, start }
import /src/facts { Fact }
import /src/ledger { Ledger }
import /src/main { with_saved_files }
import /src/samples { state_with }
import /src/statement { Statement }
import ./office { add, first_half_tariff, gas_scope, grid_certificate, grid_scope, person }

with scenarios

// What today's rules make of an old report. An incomplete one has omissions as well.
type Verdict = current | outdated | incomplete

// The folders in old_data. An earlier release saved each after publishing 2025, against a baseline
// of 2023. `hash` is that of the report's statement.
table OldData              | today: Verdict | hash: Str {
  // The first method. Half of a site was sold, and the baseline has a yearly bill. Or all of it
  // was, and both years have seasonal bills.
  unmeasured_sale          | :outdated      | "e8015397d6523c0f8baf8fb54166572c83f5b2a13d1917bf3118f03031209455"
  measured_sale            | :current       | "5c76eb60b5efd135f6c1938b6ca2f51ab669f2e10410633922ec301e05134825"

  // The second. January has no bill, and was filled from one that runs on past a sale in 2026.
  later_sale               | :outdated      | "d66e15e264f912cdddceee1060872d2faf74e5c14774c2aaa56392ea83f204a9"

  // The third. Each has the site leeds and its meter x, and is named after what else it has.
  moved_use                | :outdated      | "3603074d1d38ef94710606d9af4aab8ed7d5a7554cf357b4f8c81760fee0ab6c"
  bought_back              | :outdated      | "d456c88aa9c0ccc6c2e797d278bad2db6ff1c123d049be9bc1897069fa6b48ae"
  unmeasured_purchase      | :outdated      | "a4c1dbc0e75217dc2a52c3c582cda912b37b62d852474180e7ffaaed21554ab1"
  measured_purchase        | :current       | "b839640253a7ea3bc662413961a48d14fe8bfb968ed4a1bea81771fe8fe64046"
  touching_bills           | :outdated      | "17322af00d72b26aeaabd5afee5d04714a55312d74ab5f4c530e8dbe47289d9e"
  site_without_meters      | :incomplete    | "1d0c32072c24b80d9c153013bc7d6bdd4580d597c80f7495ce8766a9a72ae89f"
  overruled_readings       | :outdated      | "9beb47062cf8b477946e07b42547fd6c0a487220b1263cc4d6b76f688ffa7fff"

  // The fourth. The site a has the meters e on grid and g on gas, which used 3,650 kWh each year.
  no_scopes                | :current       | "9d248d97ae5a2c3bbc619456afbc39c4603e395cc19e13ff64b456fbdb58b151"

  // The rest have the site a and its meter x.
  gap_before_partial_sale  | :outdated      | "d96f29097c1a50bacee2be05bbca03f12ac6e0ed6a5d005950bb88371b108a71"
  gap_in_baseline          | :current       | "deff9ef8df2dc6fc88b61d6bb2682812ef60a923997d6eb1e9de86feae47cde5"
  bill_across_partial_sale | :outdated      | "7e88a45289ce9edd0f99dcf78f6b62d1285966f9ec4110f6abf16f1d2d73e6cd"
  gap_measured_after_sale  | :outdated      | "7923356fc664533dee9711724842fbd6200848f536e172552bd2deb7e74b8b5a"
  ended_meter              | :incomplete    | "50af957b2cfc4b395fbe172327c52af754bdc44e227ad3f5a38555de1756fe87"
  catch_up_bill            | :outdated      | "d34c59d31c7ca70f6834875d959d65202e0dc4fdfdcdcf6a138bdf0a90e4e8eb"
}

const old_files = embed "../old_data/"

fn with_old_data(saved: OldData, scene: fn()) {
  files = old_files.filter_map(((path, bytes)) => (try path.strip_prefix("{saved.name}/"), bytes))
  with_saved_files(files, scene)
}

test "an old report reads as it did, is reproduced, and is current only if today's rules agree" {
  saved = each(OldData.all)
  with_old_data(saved, () => {
    auditor = person("aud", "auditor")
    expect codec.hex(sha256.sha256(auditor.get("/reports/1").json_at("statement"))) == saved.hash
    verification = auditor.get("/reports/1/verification")
    expect verification.json_at("is_reproduced") == "true"
    expect verification.json_at("is_current") == "{saved.today is :current}"
  })
}

test "old data is shown and published as the same facts would be if they were posted today" {
  saved = each(OldData.all)
  with_old_data(saved, () => {
    analyst = person("ann", "analyst")
    shown = analyst.get("/years/2025")
    posted = List.filled_by(
      shown.int_at("revision"),
      at => json.decode<Fact>(analyst.get("/records/{at + 1}").body),
    )
    afresh = state_with(posted)
    expect shown.body == json.encode(Statement(Ledger.current(afresh), 2025))

    published = analyst.post("/reports", `{"year":2025}`)
    expect published.status() == if saved.today is :incomplete { 409 } else { 201 }
    if saved.today is :incomplete { return }
    expect analyst.get("/reports/2").json_at("statement") == shown.body
    expect analyst.get("/reports/2/verification").body == `{"is_reproduced":true,"is_current":true}`
  })
}

test "the first release's report of an unmeasured sale keeps its figures, and is reproduced" {
  with_old_data(:unmeasured_sale, () => {
    analyst = person("ann", "analyst")
    expect analyst.get("/reports/1").json_at("statement.baseline.change.total")
      == `{"from_kg":7300.000,"recalculated_kg":6380.000,"to_kg":5690.000,"causes":`
        + `{"bought_kg":0.000,"sold_kg":-920.000,"energy_use_kg":-690.000,"factors_kg":0.000}}`
    expect analyst.get("/reports/1/verification").json_at("is_reproduced") == "true"
  })
}

test "today's rule for a sale is used at every revision, and in a new report" {
  with_old_data(:unmeasured_sale, () => {
    analyst = person("ann", "analyst")
    expect analyst.get("/reports/1/verification").body
      == `{"is_reproduced":true,"is_current":false}`
    expect add(analyst, "/reports", `{"year":2025}`) == 2
    kill()
    start([])

    change = `{"from_kg":7300.000,"recalculated_kg":5690.000,"to_kg":5690.000,"causes":`
      + `{"bought_kg":0.000,"sold_kg":-1610.000,"energy_use_kg":0.000,"factors_kg":0.000}}`
    expect analyst.get("/reports/2").json_at("statement.baseline.change.total") == change
    expect analyst.get("/reports/2/verification").body == `{"is_reproduced":true,"is_current":true}`

    _ = add(analyst, "/sites", `{"site":"york","name":"York office"}`)
    for query in ["", "?revision=10"] {
      expect analyst.get("/years/2025{query}").json_at("baseline.change.total") == change
      expect analyst.get("/years/2025/since/2023{query}").json_at("change.total") == change
    }
  })
}

test "the second release's report keeps its figures, and is reproduced" {
  with_old_data(:later_sale, () => {
    auditor = person("aud", "auditor")
    expect auditor.get("/reports/1").json_at("statement.baseline.change.total")
      == `{"from_kg":3650.000,"recalculated_kg":3650.000,"to_kg":3495.000,"causes":`
        + `{"bought_kg":0.000,"sold_kg":0.000,"energy_use_kg":-155.000,"factors_kg":0.000}}`
    expect auditor.get("/reports/1/verification").json_at("is_reproduced") == "true"
  })
}

test "the second release's report isn't current if it has a saving from use after a sale" {
  with_old_data(:later_sale, () => {
    analyst = person("ann", "analyst")
    expect analyst.get("/reports/1/verification").json_at("is_current") == "false"
    expect add(analyst, "/reports", `{"year":2025}`) == 2
    kill()
    start([])

    expect analyst.get("/reports/2").json_at("statement.baseline.change.total")
      == `{"from_kg":3650.000,"recalculated_kg":3495.000,"to_kg":3495.000,"causes":`
        + `{"bought_kg":0.000,"sold_kg":-155.000,"energy_use_kg":0.000,"factors_kg":0.000}}`
    expect analyst.get("/reports/2/verification").body == `{"is_reproduced":true,"is_current":true}`
  })
}

test "reports from before and after the scopes are reproduced, whatever is posted later" {
  with_old_data(:no_scopes, () => {
    analyst = person("ann", "analyst")
    outdated = `{"is_reproduced":true,"is_current":false}`
    for body in [grid_scope, gas_scope] { _ = add(analyst, "/supplies", body) }
    _ = add(
      analyst,
      "/factors",
      `{"supply":"grid","from":"2020-01-01","kg_per_kwh":0.2,"residual_kg_per_kwh":0.4}`,
    )
    expect analyst.get("/reports/1/verification").body == outdated

    _ = add(analyst, "/tariffs", first_half_tariff)
    expect add(analyst, "/certificates", grid_certificate) == 16
    expect add(analyst, "/reports", `{"year":2025}`) == 2
    expect analyst.get("/reports/2/verification").body == `{"is_reproduced":true,"is_current":true}`

    _ = add(analyst, "/withdrawals", `{"record":16,"reason":"sold on"}`)
    kill()
    start([])
    report = analyst.get("/reports/2")
    expect report.json_at("statement.scopes.scope_2_market.emissions.total.kg") == "552.000"
    expect report.json_at("statement.scopes.certificates.0.records") == "[16]"
    expect analyst.get("/reports/2/verification").body == outdated
  })
}
