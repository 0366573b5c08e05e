// What the routes show of a year, and of a meter's.
import server/scenarios
import /src/main { with_server }
import /src/samples {
  bill, certificate, estimated_bill, reading, share, supply, tariff, withdrawal,
}
import ./office {
  add, add_real_readings, Office, office_with_figures, open_site_a, person, Team, year_on_x,
}

with scenarios

test "readings displace estimates in the current view, and an earlier revision stays as it was" {
  with_server(() => {
    Office { auditor, leeds, .. } = office_with_figures()
    before = auditor.get("/years/2025")
    expect before.json_at("emissions.total.kg") == "3650.000"
    expect before.json_at("emissions.total.estimated_percent") == "45.75"

    add_real_readings(leeds)
    after = auditor.get("/years/2025")
    expect after.json_at("emissions.total.kwh") == "5650.000"

    // Each day is rounded to a gram, and 40 of Leeds's days come to 2,529.5.
    expect after.json_at("emissions.total.kg") == "2825.020"
    expect after.json_at("emissions.total.estimated_percent") == "0.00"
    expect auditor.get("/years/2025?revision=9").body == before.body
    expect auditor.get("/years/2025?revision=12").status() == 404
  })
}

test "an auditor follows a figure back to its records" {
  with_server(() => {
    detail = office_with_figures().auditor.get("/years/2025/meters/leeds-1")
    expect detail.json_at("months.0.days.0")
      == `{"date":"2025-01-01","kwh":10.000,"source":"bill",`
        + `"records":[8],"kg_per_kwh":0.500000,"factor_record":5,`
        + `"percent":100.00,"share_record":6,"kg":5.000}`
    expect detail.json_at("months.0.metered_kwh") == "310.000"
    expect detail.text_at("months.1.days.0.source") == "seasonal_estimate"
    expect detail.text_at("months.1.estimate.basis") == "same_season"
    expect detail.json_at("months.1.estimate.records") == "[8]"
  })
}

test "a sale recalculates the baseline" {
  with_server(() => {
    Office { analyst, auditor, leeds, .. } = office_with_figures()
    _ = add(analyst, "/baseline", `{"year":2023}`)
    _ = add(analyst, "/shares", `{"site":"york","from":"2025-01-01","percent":0}`)
    change = auditor.get("/years/2025").json_at("baseline.change.total")
    expect change
      == `{"from_kg":3650.000,"recalculated_kg":1825.000,"to_kg":1825.000,"causes":`
        + `{"bought_kg":0.000,"sold_kg":-1825.000,"energy_use_kg":0.000,"factors_kg":0.000}}`
    expect not auditor.get("/years/2023").contains("baseline")

    expect auditor.get("/years/2025/since/2023").json_at("change.total") == change
    expect auditor.get("/years/2023/since/2025").status() == 400
    expect leeds.get("/years/2025/since/2023").status() == 403
  })
}

test "a meter's view shortens bills that touch, and their records stay as posted" {
  with_server(() => {
    _ = open_site_a([
      bill("2025-01-01", "2025-02-01", 992, on: "x"),
      bill("2025-02-01", "2025-03-01", 756, on: "x"),
      bill("2025-03-01", "2025-04-01", 960, on: "x"),
    ])

    auditor = person("aud", "auditor")
    detail = auditor.get("/years/2025/meters/x")
    expect [0, 1, 2].map(at => detail.json_at("months.{at}.metered_kwh"))
      == ["992.000", "756.000", "930.000"]
    expect detail.json_at("months.3.days.0.kwh") == "30.000"
    expect detail.json_at("discrepancies") == "[]"
    expect auditor.get("/records/6").text_at("last_day") == "2025-02-01"
  })
}

test "a quarter with no bill before a partial sale is estimated from the baseline year" {
  with_server(() => {
    _ = open_site_a([
      year_on_x(2023, 7300),
      bill("2025-01-01", "2025-09-30", 5460, on: "x"),
      year_on_x(2026, 365),
      share("a", "2026-01-01", 10),
    ])

    auditor = person("aud", "auditor")
    total = auditor.get("/years/2025")
    expect total.json_at("emissions.total.kg") == "7300.000"
    expect total.json_at("emissions.total.estimated_percent") == "25.21"

    detail = auditor.get("/years/2025/meters/x")
    expect detail.text_at("months.9.estimate.first_day") == "2023-10-01"
    expect detail.json_at("months.9.estimate.daily_kwh") == "20.000"
  })
}

test "a statement lists readings that bills overrule, and is still published" {
  with_server(() => {
    Team { analyst, .. } = open_site_a([
      bill("2025-01-01", "2025-01-31", 310, on: "x"),
      bill("2025-02-01", "2025-02-28", 280, on: "x"),
      reading("2025-01-15", 0, on: "x"),
      reading("2025-02-15", 5000, on: "x"),
    ])

    listed = `[{"meter":"x","records":[8,9],"stated_kwh":5000.000,"counted_kwh":310.000}]`
    expect analyst.get("/years/2025").json_at("overruled_readings") == listed
    expect analyst.get("/years/2024").json_at("overruled_readings") == "[]"
    expect add(analyst, "/reports", `{"year":2025}`) == 1
    expect analyst.get("/reports/1").json_at("statement.overruled_readings") == listed
    expect analyst.get("/reports/1/verification").body == `{"is_reproduced":true,"is_current":true}`
    expect analyst.get("/years/2025/meters/x").json_at("discrepancies")
      == listed.replace(`"meter":"x"`, `"kind":"readings"`)
  })
}

// The estimated bill is record 7, and the one that makes up for it is 8.
test "an estimated bill that readings displace is listed, and the year is still published" {
  with_server(() => {
    Team { analyst, manager } = open_site_a([
      year_on_x(2023, 7300),
      estimated_bill("2025-01-01", "2025-06-30", 1810, on: "x"),
      bill("2025-07-01", "2025-12-31", 5490, on: "x"),
      reading("2025-01-01", 0, on: "x"),
      reading("2025-07-01", 3620, on: "x"),
    ])

    expect add(analyst, "/reports", `{"year":2025}`) == 1
    expect analyst.get("/reports/1").json_at("statement.emissions.total.kg") == "9110.000"
    expect analyst.get("/reports/1").json_at("statement.overruled_bills") == "[7]"
    expect manager.get("/years/2025/meters/x").json_at("discrepancies")
      == `[{"kind":"estimated_bill","records":[7],"stated_kwh":1810.000,"counted_kwh":3620.000}]`

    _ = add(manager, "/readings", `{"meter":"x","date":"2026-01-01","kwh":7300}`)
    expect analyst.get("/years/2025").json_at("emissions.total.kg") == "7300.000"
    expect analyst.get("/years/2025").json_at("overruled_bills") == "[8,7]"
  })
}

test "a change since a year that isn't the baseline has that year's own certificates" {
  with_server(() => {
    Team { analyst, .. } = open_site_a([
      supply("grid", 2),
      year_on_x(2023, 7300),
      year_on_x(2024, 7320),
      year_on_x(2025, 5475),
      certificate("c1", 2023, 7300),
      certificate("c2", 2024, 1830),
      certificate("c3", 2025, 2190),
    ])

    compared = analyst.get("/years/2025/since/2024")
    expect compared.json_at("change.total")
      == `{"from_kg":7320.000,"recalculated_kg":7320.000,"to_kg":5475.000,"causes":`
        + `{"bought_kg":0.000,"sold_kg":0.000,"energy_use_kg":-1845.000,"factors_kg":0.000}}`
    expect compared.json_at("scopes.scope_2_market.change.total")
      == `{"from_kg":5490.000,"recalculated_kg":5490.000,"to_kg":3285.000,"causes":`
        + `{"bought_kg":0.000,"sold_kg":0.000,"energy_use_kg":-1383.750,"factors_kg":-821.250}}`
  })
}

test "of the later sales that a bill reaches, the one that leaves the least limits a saving" {
  with_server(() => {
    team = open_site_a([
      year_on_x(2023, 7300),
      bill("2025-01-01", "2026-06-30", 5460, on: "x"),
      share("a", "2026-02-01", 60),
      share("a", "2026-03-01", 100),
      share("a", "2026-06-30", 80),
      share("a", "2026-07-01", 0),
    ])

    expect team.analyst.get("/years/2025").json_at("baseline.change.total.causes")
      == `{"bought_kg":0.000,"sold_kg":-1460.000,"energy_use_kg":-2190.000,"factors_kg":0.000}`

    team.post(withdrawal(8))  // the share of 60
    expect team.analyst.get("/years/2025").json_at("baseline.change.total.causes")
      == `{"bought_kg":0.000,"sold_kg":-730.000,"energy_use_kg":-2920.000,"factors_kg":0.000}`
  })
}

// README.md gives the next three as limits.
test "a sale and a buy-back between the two years can show a saving under a long bill" {
  with_server(() => {
    Team { analyst, .. } = open_site_a([
      share("a", "2024-01-01", 0),
      share("a", "2025-01-01", 100),
      bill("2023-01-01", "2023-09-30", 5460, on: "x"),
      bill("2023-10-01", "2024-03-31", 7320, on: "x"),
      year_on_x(2025, 7300),
    ])

    expect analyst.get("/years/2025").json_at("baseline.change.total")
      == `{"from_kg":9140.000,"recalculated_kg":9140.000,"to_kg":7300.000,"causes":`
        + `{"bought_kg":0.000,"sold_kg":0.000,"energy_use_kg":-1840.000,"factors_kg":0.000}}`
  })
}

test "a bill that's dated from read to read loses a day if readings follow it" {
  with_server(() => {
    Team { analyst, .. } = open_site_a([
      year_on_x(2023, 7300),
      bill("2025-01-01", "2025-02-01", 620, on: "x"),
      reading("2025-02-01", 620, on: "x"),
      reading("2026-01-01", 7300, on: "x"),
    ])

    year = analyst.get("/years/2025")
    expect year.json_at("emissions.total.kg") == "7280.625"
    expect year.json_at("overruled_bills") == "[]" and year.json_at("overruled_readings") == "[]"
  })
}

test "a query name that a route doesn't know is ignored" {
  with_server(() => {
    Team { analyst, .. } = open_site_a([
      supply("grid", 2),
      year_on_x(2023, 7300),
      year_on_x(2025, 7300),
      tariff("2025-01-01", "2025-12-31", 0, on: "x"),
    ])

    plain = analyst.get("/years/2025")
    expect plain.json_at("emissions.total.kg") == "7300.000"
    for query in ["basis=market", "revison=1"] {
      expect analyst.get("/years/2025?{query}").body == plain.body
    }
  })
}
