// What the routes show of a year, and of a meter's.
import server/scenarios
import /src/main { with_server }
import /src/samples { bill, estimated_bill, reading, share }
import ./office {
  add, add_real_readings, Office, office_with_figures, open_site_a, person, Team, year_on_x,
}

with scenarios

test "readings displace estimates in the current view, and an earlier revision stays as it was" {
  with_server(() => {
    Office { auditor, leeds, .. } = office_with_figures()
    before = auditor.get("/years/2025")
    expect before.json_at("emissions.total.kg") == "3650.000"
    expect before.json_at("emissions.total.estimated_percent") == "45.75"

    add_real_readings(leeds)
    after = auditor.get("/years/2025")
    expect after.json_at("emissions.total.kwh") == "5650.000"

    // Each day is rounded to a gram, and 40 of Leeds's days come to 2,529.5.
    expect after.json_at("emissions.total.kg") == "2825.020"
    expect after.json_at("emissions.total.estimated_percent") == "0.00"
    expect auditor.get("/years/2025?revision=9").body == before.body
    expect auditor.get("/years/2025?revision=12").status() == 404
  })
}

test "an auditor follows a figure back to its records" {
  with_server(() => {
    detail = office_with_figures().auditor.get("/years/2025/meters/leeds-1")
    expect detail.json_at("months.0.days.0")
      == `{"date":"2025-01-01","kwh":10.000,"source":"bill",`
        + `"records":[8],"kg_per_kwh":0.500000,"factor_record":5,`
        + `"percent":100.00,"share_record":6,"kg":5.000}`
    expect detail.json_at("months.0.metered_kwh") == "310.000"
    expect detail.text_at("months.1.days.0.source") == "seasonal_estimate"
    expect detail.text_at("months.1.estimate.basis") == "same_season"
    expect detail.json_at("months.1.estimate.records") == "[8]"
  })
}

test "a sale recalculates the baseline" {
  with_server(() => {
    Office { analyst, auditor, leeds, .. } = office_with_figures()
    _ = add(analyst, "/baseline", `{"year":2023}`)
    _ = add(analyst, "/shares", `{"site":"york","from":"2025-01-01","percent":0}`)
    change = auditor.get("/years/2025").json_at("baseline.change.total")
    expect change
      == `{"from_kg":3650.000,"recalculated_kg":1825.000,"to_kg":1825.000,"causes":`
        + `{"bought_kg":0.000,"sold_kg":-1825.000,"energy_use_kg":0.000,"factors_kg":0.000}}`
    expect not auditor.get("/years/2023").contains("baseline")

    expect auditor.get("/years/2025/since/2023").json_at("change.total") == change
    expect auditor.get("/years/2023/since/2025").status() == 400
    expect leeds.get("/years/2025/since/2023").status() == 403
  })
}

test "a meter's view shortens bills that touch, and their records stay as posted" {
  with_server(() => {
    _ = open_site_a([
      bill("2025-01-01", "2025-02-01", 992, on: "x"),
      bill("2025-02-01", "2025-03-01", 756, on: "x"),
      bill("2025-03-01", "2025-04-01", 960, on: "x"),
    ])

    auditor = person("aud", "auditor")
    detail = auditor.get("/years/2025/meters/x")
    expect [0, 1, 2].map(at => detail.json_at("months.{at}.metered_kwh"))
      == ["992.000", "756.000", "930.000"]
    expect detail.json_at("months.3.days.0.kwh") == "30.000"
    expect detail.json_at("discrepancies") == "[]"
    expect auditor.get("/records/6").text_at("last_day") == "2025-02-01"
  })
}

test "a quarter with no bill before a partial sale is estimated from the baseline year" {
  with_server(() => {
    _ = open_site_a([
      year_on_x(2023, 7300),
      bill("2025-01-01", "2025-09-30", 5460, on: "x"),
      year_on_x(2026, 365),
      share("a", "2026-01-01", 10),
    ])

    auditor = person("aud", "auditor")
    total = auditor.get("/years/2025")
    expect total.json_at("emissions.total.kg") == "7300.000"
    expect total.json_at("emissions.total.estimated_percent") == "25.21"

    detail = auditor.get("/years/2025/meters/x")
    expect detail.text_at("months.9.estimate.first_day") == "2023-10-01"
    expect detail.json_at("months.9.estimate.daily_kwh") == "20.000"
  })
}

test "a statement lists readings that bills overrule, and is still published" {
  with_server(() => {
    Team { analyst, .. } = open_site_a([
      bill("2025-01-01", "2025-01-31", 310, on: "x"),
      bill("2025-02-01", "2025-02-28", 280, on: "x"),
      reading("2025-01-15", 0, on: "x"),
      reading("2025-02-15", 5000, on: "x"),
    ])

    listed = `[{"meter":"x","records":[8,9],"stated_kwh":5000.000,"counted_kwh":310.000}]`
    expect analyst.get("/years/2025").json_at("overruled_readings") == listed
    expect analyst.get("/years/2024").json_at("overruled_readings") == "[]"
    expect add(analyst, "/reports", `{"year":2025}`) == 1
    expect analyst.get("/reports/1").json_at("statement.overruled_readings") == listed
    expect analyst.get("/reports/1/verification").body == `{"is_reproduced":true,"is_current":true}`
    expect analyst.get("/years/2025/meters/x").json_at("discrepancies")
      == listed.replace(`"meter":"x"`, `"kind":"readings"`)
  })
}

// The estimated bill is record 7, and the one that makes up for it is 8.
test "an estimated bill that readings displace is listed, and the year is still published" {
  with_server(() => {
    Team { analyst, manager } = open_site_a([
      year_on_x(2023, 7300),
      estimated_bill("2025-01-01", "2025-06-30", 1810, on: "x"),
      bill("2025-07-01", "2025-12-31", 5490, on: "x"),
      reading("2025-01-01", 0, on: "x"),
      reading("2025-07-01", 3620, on: "x"),
    ])

    expect add(analyst, "/reports", `{"year":2025}`) == 1
    expect analyst.get("/reports/1").json_at("statement.emissions.total.kg") == "9110.000"
    expect analyst.get("/reports/1").json_at("statement.overruled_bills") == "[7]"
    expect manager.get("/years/2025/meters/x").json_at("discrepancies")
      == `[{"kind":"estimated_bill","records":[7],"stated_kwh":1810.000,"counted_kwh":3620.000}]`

    _ = add(manager, "/readings", `{"meter":"x","date":"2026-01-01","kwh":7300}`)
    expect analyst.get("/years/2025").json_at("emissions.total.kg") == "7300.000"
    expect analyst.get("/years/2025").json_at("overruled_bills") == "[8,7]"
  })
}
