// A meter's market rates, and who is shown them.
import json
import server/scenarios
import /src/main { with_server }
import ./office {
  add, admin, first_half_tariff, grid_certificate, grid_scope, market_view, Office,
  office_with_figures, open_with_scopes, person, Team,
}

with scenarios

const whole_year_bill = `{"meter":"e","first_day":"2025-01-01","last_day":"2025-12-31","kwh":3650}`

test "a meter's market view has its market rates, and names the tariff that applies" {
  with_server(() => {
    analyst = open_with_scopes().analyst
    located = analyst.get("/years/2025/meters/e").body
    whole_year = `{"meter":"e","first_day":"2025-01-01","last_day":"2025-12-31","kg_per_kwh":0}`
    _ = add(analyst, "/tariffs", whole_year)
    december = add(analyst, "/tariffs", whole_year.replace("01-01", "12-01").replace(":0", ":0.1"))

    view = analyst.get("/years/2025/meters/e?basis=market")
    expect view.json_at("total.kg") == "31.000"
    expect view.json_at("months.11.days.30.kg_per_kwh") == "0.100000"
    expect view.json_at("months.11.days.30.kg") == "1.000"
    expect view.int_at("months.11.days.30.factor_record") == december
    expect analyst.get("/years/2025/meters/e?basis=location").body
      == located.replace(`"revision":13`, `"revision":15`)

    _ = add(analyst, "/withdrawals", `{"record":15,"reason":"never signed"}`)
    expect analyst.get("/years/2025").json_at("scopes.scope_2_market.emissions.total.kg") == "0.000"
    expect analyst.get("/years/2025/meters/e?basis=market&revision=15").body == view.body
  })
}

test "a meter's market view has its rates after certificates" {
  with_server(() => {
    analyst = open_with_scopes().analyst
    _ = add(analyst, "/tariffs", first_half_tariff)
    _ = add(analyst, "/certificates", grid_certificate)
    july = analyst.get("/years/2025/meters/e?basis=market")
    expect july.json_at("months.6.days.0.kg_per_kwh") == "0.300000"
    expect july.int_at("months.6.days.0.factor_record") == 5

    _ = add(analyst, "/withdrawals", `{"record":14,"reason":"never signed"}`)
    _ = add(analyst, "/shares", `{"site":"a","from":"2020-01-01","percent":50}`)
    _ = add(analyst, "/certificates", grid_certificate.replace("460", "700"))
    expect analyst.get("/years/2025/meters/e?basis=market").json_at("months.0.days.0.kg_per_kwh")
      == "0.246576"
  })
}

test "a site manager gets the market view of their own meters alone, and there's no third basis" {
  with_server(() => {
    Office { auditor, leeds, .. } = office_with_figures()
    for name in ["york-1", "nobody"] {
      expect leeds.get("/years/2025/meters/{name}?basis=market").status() == 404
    }

    path = "/years/2025/meters/leeds-1"
    expect leeds.get("{path}?basis=location").status() == 200
    for client in [auditor, leeds] {
      expect client.get("{path}?basis=market").body == auditor.get(path).body
      expect client.get("{path}?basis=market&revision=10").status() == 404
      for basis in ["", "Market", "both"] {
        expect client.get("{path}?basis={basis}").status() == 400
      }
    }

    expect leeds.get("/years/2025").status() == 403
    expect admin().get("{path}?basis=market").status() == 403
  })
}

test "a site manager's market view has the residual, and the default is still location" {
  with_server(() => {
    manager = open_with_scopes().manager
    view = manager.get(market_view)
    expect view.json_at("total.kg") == "1460.000"
    var days = 0
    for month in json.parse(view.body).at("months").items() {
      for day in month.at("days").items() {
        expect day.at("kg_per_kwh").json() == "0.400000" and day.at("factor_record").int() == 5
        days += 1
      }
    }

    expect days == 365
    for query in ["", "?basis=location"] {
      expect manager.get("/years/2025/meters/e{query}").json_at("total.kg") == "730.000"
    }
  })
}

test "a site manager sees what a tariff does, as an analyst does, and on the company's share" {
  with_server(() => {
    Team { analyst, manager } = open_with_scopes()
    tariff = add(analyst, "/tariffs", first_half_tariff)
    view = manager.get(market_view)
    expect view.json_at("total.kg") == "736.000"
    expect view.json_at("months.5.days.29.kg_per_kwh") == "0.000000"
    expect view.int_at("months.5.days.29.factor_record") == tariff
    expect view.json_at("months.6.days.0.kg_per_kwh") == "0.400000"
    expect view.json_at("months.6.days.0.kg") == "4.000"
    expect view.body == analyst.get(market_view).body

    _ = add(analyst, "/shares", `{"site":"a","from":"2020-01-01","percent":50}`)
    expect manager.get(market_view).json_at("total.kg") == "368.000"
  })
}

test "a site manager's market view follows a later tariff, at each revision" {
  with_server(() => {
    Team { analyst, manager } = open_with_scopes()
    expect add(analyst, "/tariffs", first_half_tariff) == 14
    _ = add(analyst, "/tariffs", first_half_tariff.replace("01-01", "06-01").replace(":0", ":0.1"))
    expect manager.get(market_view).json_at("months.5.total.kg") == "30.000"
    expect manager.get(market_view).json_at("total.kg") == "766.000"
    expect manager.get("{market_view}&revision=14").json_at("total.kg") == "736.000"

    _ = add(analyst, "/withdrawals", `{"record":15,"reason":"never signed"}`)
    expect manager.get(market_view).json_at("total.kg") == "736.000"
  })
}

test "outside scope 2, a site manager's market view is the location view" {
  with_server(() => {
    Team { analyst, manager } = open_with_scopes()
    gas = manager.get("/years/2025/meters/g?basis=market")
    expect gas.json_at("total.kg") == "657.000"
    expect gas.body == manager.get("/years/2025/meters/g").body

    _ = add(analyst, "/withdrawals", `{"record":12,"reason":"not settled"}`)
    expect manager.get(market_view).json_at("total.kg") == "730.000"
    expect manager.get(market_view).body == manager.get("/years/2025/meters/e").body
  })
}

test "rates that certificates lower are shown only to a site manager who has every site" {
  with_server(() => {
    Team { analyst, manager } = open_with_scopes()
    _ = add(analyst, "/certificates", grid_certificate.replace("460", "1825"))
    alone = analyst.get(market_view).body
    expect manager.get(market_view).body == alone

    // It's refused before b has a meter, or the refusal would show when it got one.
    _ = add(analyst, "/sites", `{"site":"b","name":"Site b"}`)
    expect manager.get(market_view).status() == 403
    expect manager.get(market_view).text_at("error") == "not_allowed"
    expect manager.get("{market_view}&revision=14").body == alone

    // From this rate, a's manager could work out b's bill.
    both = person("bo", "site_manager", ["a", "b"])
    _ = add(analyst, "/shares", `{"site":"b","from":"2020-01-01","percent":100}`)
    _ = add(analyst, "/meters", `{"meter":"f","site":"b","supply":"grid"}`)
    _ = add(both, "/bills", whole_year_bill.replace(`"e"`, `"f"`).replace("3650", "12345"))
    expect both.get(market_view).json_at("months.0.days.0.kg_per_kwh") == "0.354361"
    expect both.get(market_view).body == analyst.get(market_view).body
    expect manager.get(market_view).status() == 403
    expect manager.get("/years/2025/meters/f?basis=market").status() == 404
    expect manager.get("/years/2025/meters/e").status() == 200
  })
}

test "certificates that can't lower a meter's rates don't close its market view" {
  (path, body) = each(
    ("/withdrawals", `{"record":15,"reason":"sold on"}`),
    ("/certificates", grid_certificate.replace("2025", "2024")),
    ("/certificates", grid_certificate.replace("grid", "gas")),
    ("/certificates", grid_certificate.replace("460", "0")),
    ("/supplies", grid_scope.replace("2", "1")),
    ("/tariffs", first_half_tariff.replace("06-30", "12-31").replace(":0", ":0.1")),
    ("/shares", `{"site":"a","from":"2025-01-01","percent":0}`),
    ("/factors", `{"supply":"grid","from":"2025-01-01","kg_per_kwh":0}`),
  )

  with_server(() => {
    Team { analyst, manager } = open_with_scopes()
    _ = add(analyst, "/sites", `{"site":"b","name":"Site b"}`)
    expect add(analyst, "/certificates", grid_certificate) == 15
    _ = add(analyst, path, body)
    expect manager.get(market_view).status() == 200
    expect manager.get(market_view).body == analyst.get(market_view).body
    expect manager.get("{market_view}&revision=15").status() == 403
  })
}
