// What a year's omissions list, and that they stop its report.
import server/scenarios { TestClient }
import /src/facts { Meter }
import /src/main { with_server }
import /src/samples { bill, day, grid_and_gas, meter, share, site, supply, withdrawal }
import ./office {
  add, ended_in_2024, gas_scope, grid_scope, open_site_a, open_with, Team, year_on_x,
}

with scenarios

const site_a_omitted = `[{"site":"a","year":2025,"missing":"meter"}]`

fn expect_omissions(analyst: TestClient, expected: Str) {
  for path in ["/years/2025", "/years/2025/since/2023"] {
    expect analyst.get(path).json_at("omissions") == expected
  }

  expect analyst.post("/reports", `{"year":2025}`).status()
    == if expected == "[]" { 201 } else { 409 }
}

test "an owned site with no meters is an omission, and stops a report" {
  with_server(() => {
    analyst =
      open_site_a([year_on_x(2023, 7300), site("york"), share("york", "2020-01-01", 100)]).analyst
    expect analyst.post("/reports", `{"year":2025}`).status() == 409
    for path in ["/years/2025", "/years/2025/since/2023"] {
      expect analyst.get(path).json_at("omissions")
        == `[{"site":"york","year":2025,"missing":"meter"}]`
    }

    _ = add(analyst, "/shares", `{"site":"york","from":"2023-01-01","percent":0}`)
    for path in ["/years/2025", "/years/2025/since/2023"] {
      expect analyst.get(path).json_at("omissions") == "[]"
    }

    expect add(analyst, "/reports", `{"year":2025}`) == 1
  })
}

test "an owned site whose meter has ended is an omission, until it's billed 0 or sold" {
  cure = each(year_on_x(2025, 0), share("a", "2025-01-01", 0))
  with_server(() => {
    team = open_site_a([year_on_x(2023, 7300), ended_in_2024("x")])
    expect_omissions(team.analyst, site_a_omitted)
    team.post(cure)
    expect_omissions(team.analyst, "[]")
  })
}

test "a new meter clears that omission only if it's in service from the next day" {
  (first_day, omissions) = each(("2025-01-01", "[]"), ("2025-04-01", site_a_omitted))
  with_server(() => {
    team = open_site_a([
      year_on_x(2023, 7300),
      ended_in_2024("x"),
      :meter(Meter { meter: "y", site: "a", supply: "grid", first_day: day(first_day) }),
      bill("2025-04-01", "2025-12-31", 5500, on: "y"),
    ])

    expect_omissions(team.analyst, omissions)
  })
}

test "once any supply has a scope, a meter without one is an omission, and stops a report" {
  with_server(() => {
    analyst = open_with(grid_and_gas()).analyst
    paths = ["/years/2025", "/years/2025/since/2023"]
    for path in paths { expect not analyst.get(path).contains("scope") }

    _ = add(analyst, "/supplies", grid_scope)
    expect analyst.post("/reports", `{"year":2025}`).text_at("error") == "incomplete"
    for path in paths {
      expect analyst.get(path).json_at("omissions")
        == `[{"meter":"g","year":2025,"missing":"scope"}]`
      expect not analyst.get("{path}?revision=11").contains("scope")
    }

    _ = add(analyst, "/supplies", gas_scope)
    for path in paths {
      expect analyst.get(path).json_at("scopes.scope_1.change.total.to_kg") == "657.000"
    }

    expect not analyst.get(paths[1]).contains("emissions")
    expect add(analyst, "/reports", `{"year":2025}`) == 1
  })
}

test "a comparison first lists what's missing latest in the year, and a statement its own year's" {
  of_2023 = `{"meter":"x","year":2023,"missing":"factor"}`
  of_2025 = of_2023.replace("2023", "2025")
  with_server(() => {
    team = open_site_a([
      withdrawal(4),  // the factor
      bill("2023-01-01", "2023-06-30", 3620, on: "x"),
      bill("2023-07-01", "2023-12-31", 0, on: "x"),
      year_on_x(2025, 7300),
    ])

    analyst = team.analyst
    expect analyst.get("/years/2025/since/2023").json_at("omissions") == "[{of_2025},{of_2023}]"

    team.post(bill("2023-07-01", "2023-12-31", 3680, on: "x"))
    expect analyst.get("/years/2025/since/2023").json_at("omissions") == "[{of_2023},{of_2025}]"
    expect analyst.get("/years/2025").json_at("omissions") == "[{of_2025},{of_2023}]"
  })
}

test "what meters lack comes first, then sites that lack a meter, and last meters with no scope" {
  no_share = `{"meter":"y","year":2025,"missing":"share"}`
  no_evidence = `{"meter":"z","year":2023,"missing":"evidence"}`
  rest = `{"site":"a","year":2025,"missing":"meter"},{"site":"b","year":2025,"missing":"meter"},`
    + `{"meter":"x","year":2025,"missing":"scope"},{"meter":"z","year":2025,"missing":"scope"},`
    + `{"meter":"y","year":2025,"missing":"scope"}`
  with_server(() => {
    Team { analyst, .. } = open_site_a([
      year_on_x(2023, 7300),
      ended_in_2024("x"),
      ended_in_2024("z"),
      site("b"),
      site("c"),
      meter("y", "c"),
      supply("steam", 2),
    ])

    expect analyst.get("/years/2025").json_at("omissions") == "[{no_share},{no_evidence},{rest}]"
    expect analyst.get("/years/2025/since/2023").json_at("omissions")
      == "[{no_evidence},{no_share},{rest}]"
  })
}
