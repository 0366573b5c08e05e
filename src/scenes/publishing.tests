// Publishing a report, and verifying it later.
import server/scenarios { power_loss, start }
import /src/main { with_server }
import ./office { add, add_real_readings, Office, office_with_figures, open_site_a, year_on_x }

with scenarios

test "only an analyst publishes, and only a year that's over, complete and as they reviewed it" {
  with_server(() => {
    Office { analyst, auditor, leeds, .. } = office_with_figures()
    for other in [auditor, leeds] {
      expect other.post("/reports", `{"year":2025}`).status() == 403
    }

    for path in ["/reports", "/reports/1", "/reports/1/verification"] {
      expect leeds.get(path).status() == 403
    }

    expect analyst.post("/reports", `{"year":2027}`).text_at("error") == "year_not_over"
    expect analyst.post("/reports", `{"year":2025,"revision":8}`).text_at("error")
      == "stale_revision"
    _ = add(analyst, "/withdrawals", `{"record":5,"reason":"the wrong country's"}`)
    expect analyst.post("/reports", `{"year":2025}`).text_at("error") == "incomplete"
  })
}

test "a published report outlasts every kind of correction, and a power cut" {
  with_server(() => {
    Office { analyst, auditor, leeds, .. } = office_with_figures()
    revision = add(analyst, "/baseline", `{"year":2023}`)
    statement = auditor.get("/years/2025").body
    detail = auditor.get("/years/2025/meters/leeds-1").body
    expect add(analyst, "/reports", `{"year":2025,"revision":10}`) == 1
    _ = add(analyst, "/factors", `{"supply":"grid","from":"2026-01-01","kg_per_kwh":0.3}`)
    expect auditor.get("/reports/1/verification").body == `{"is_reproduced":true,"is_current":true}`

    add_real_readings(leeds)
    _ = add(leeds, "/withdrawals", `{"record":8,"reason":"another tenant's"}`)
    _ = add(analyst, "/factors", `{"supply":"grid","from":"2020-01-01","kg_per_kwh":0.4}`)
    _ = add(analyst, "/shares", `{"site":"york","from":"2025-06-01","percent":0}`)
    _ = add(analyst, "/sites", `{"site":"york","name":"Former York office"}`)
    _ = add(
      analyst,
      "/meters",
      `{"meter":"leeds-2","site":"leeds","supply":"gas","first_day":"2026-01-01"}`,
    )
    _ = add(analyst, "/baseline", `{"year":2022}`)
    expect add(analyst, "/reports", `{"year":2025}`) == 2
    power_loss()
    start([])

    expect auditor.get("/reports/1").json_at("statement") == statement
    expect auditor.get("/years/2025/meters/leeds-1?revision={revision}").body == detail
    expect auditor.get("/reports/1/verification").body
      == `{"is_reproduced":true,"is_current":false}`
    expect auditor.get("/reports").int_at("reports.size") == 2
  })
}

test "how much of a report's baseline was estimated shows only in that year, at its revision" {
  with_server(() => {
    team = open_site_a([year_on_x(2021, 14_600), year_on_x(2025, 7300)])
    analyst = team.analyst
    expect add(analyst, "/reports", `{"year":2025}`) == 1
    report = analyst.get("/reports/1")
    expect report.json_at("statement.emissions.total.estimated_percent") == "0.00"
    expect report.json_at("statement.baseline.change.total.causes.energy_use_kg") == "-7300.000"

    team.post(year_on_x(2023, 7300))
    estimated = "emissions.total.estimated_percent"
    expect analyst.get("/years/2023").json_at(estimated) == "0.00"
    expect analyst.get("/years/2023?revision={report.int_at("revision")}").json_at(estimated)
      == "100.00"
  })
}
