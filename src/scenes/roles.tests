// Keys, and what each role may post and read.
import server/scenarios { anonymous, as_user, kill, start }
import /src/facts { Kind }
import /src/main { with_server }
import ./office {
  add, add_real_readings, admin, green_tariff, grid_certificate, grid_scope, issue_key,
  january_bill, listed, Office, office_with_figures, open_office, person,
}

with scenarios

test "a key outlasts a crash, and works until it's revoked" {
  with_server(() => {
    issued = issue_key("ann", "analyst")
    ann = as_user("ann").with_login(issued)
    kill()
    start([])
    expect admin().get("/keys").text_at("keys.0.holder") == "ann"
    expect not admin().get("/keys").contains(issued.text_at("token"))
    expect ann.get("/keys").status() == 403
    expect anonymous().get("/keys").status() == 401

    expect admin().delete("/keys/{issued.text_at("id")}").status() == 204
    expect ann.get("/keys").status() == 401
  })
}

test "a site manager's key has sites, and no other does" {
  with_server(() => {
    expect issue_key("max", "site_manager", ["leeds"]).status() == 201
    expect issue_key("max", "site_manager").status() == 400
    expect issue_key("aud", "auditor", ["leeds"]).status() == 400
  })
}

test "a site manager sees only their own sites, and only an analyst sets one up" {
  with_server(() => {
    Office { auditor, leeds, .. } = open_office()
    expect leeds.get("/records").int_at("records.size") == 2
    expect not leeds.get("/records").contains("york")
    expect leeds.get("/records?type=meter&about=york-1").int_at("records.size") == 0
    expect leeds.get("/records/3").status() == 200 and leeds.get("/records/4").status() == 404
    for other in [auditor, leeds, admin()] {
      expect other.post("/sites", `{"site":"leeds","name":"Mine"}`).status() == 403
      expect other.post("/withdrawals", `{"record":3,"reason":"no"}`).status() == 403
    }
  })
}

test "only a site's own manager posts or withdraws its evidence" {
  with_server(() => {
    Office { analyst, auditor, leeds, york } = open_office()
    expect add(leeds, "/bills", january_bill) == 5
    for other in [analyst, auditor, york] {
      expect other.post("/bills", january_bill).status() == 403
      expect other.post("/readings", `{"meter":"leeds-1","date":"2025-01-01","kwh":1}`).status()
        == 403
      expect other.post("/withdrawals", `{"record":5,"reason":"no"}`).status() == 403
    }

    _ = add(leeds, "/withdrawals", `{"record":5,"reason":"a typing error"}`)
    expect york.get("/records").int_at("records.size") == 2
  })
}

test "a meter's old bills stay with their site if its name is used at another" {
  with_server(() => {
    Office { analyst, leeds, york, .. } = open_office()
    expect add(leeds, "/bills", january_bill) == 5
    _ = add(leeds, "/withdrawals", `{"record":5,"reason":"the wrong meter"}`)
    _ = add(analyst, "/withdrawals", `{"record":3,"reason":"the wrong site"}`)
    _ = add(analyst, "/meters", `{"meter":"leeds-1","site":"york","supply":"grid"}`)
    expect leeds.get("/records/5").status() == 200 and york.get("/records/5").status() == 404

    again = `{"record":5,"reason":"again"}`
    expect york.post("/withdrawals", again).status() == 403
    expect leeds.post("/withdrawals", again).text_at("error") == "already_withdrawn"
  })
}

test "only an analyst posts shares, factors and the baseline" {
  with_server(() => {
    Office { analyst, auditor, leeds, .. } = open_office()
    posts: List<(Text, Text)> = [
      ("/shares", `{"site":"leeds","from":"2020-01-01","percent":33.33}`),
      ("/factors", `{"supply":"grid","from":"2020-01-01","kg_per_kwh":0.233}`),
      ("/baseline", `{"year":2020}`),
    ]

    for (path, body) in posts {
      expect auditor.post(path, body).status() == 403 and leeds.post(path, body).status() == 403
      expect analyst.post(path, body).status() == 201
    }
  })
}

test "only an analyst posts or withdraws a supply, a tariff or a certificate" {
  (path, body, query) = each(
    ("/supplies", grid_scope, "type=supply&about=grid"),
    ("/tariffs", green_tariff, "type=tariff&about=leeds-1"),
    ("/certificates", grid_certificate, "type=certificate&about=c1"),
  )

  with_server(() => {
    Office { analyst, auditor, leeds, york } = open_office()
    expect add(analyst, path, body) == 5
    withdrawal = `{"record":5,"reason":"wrong"}`
    for other in [auditor, leeds, york, admin()] {
      expect other.post(path, body).status() == 403
      expect other.post("/withdrawals", withdrawal).status() == 403
    }

    _ = add(analyst, "/withdrawals", withdrawal)
    expect auditor.get("/records?{query}").int_at("records.0.withdrawal") == 6

    // A site manager reads only their own sites' tariffs.
    for record in ["/records/5", "/records/6"] {
      expect leeds.get(record).status() == if path == "/tariffs" { 200 } else { 404 }
      expect york.get(record).status() == 404
    }
  })
}

test "a site manager sees the figures of their own meters alone" {
  with_server(() => {
    leeds = office_with_figures().leeds
    expect leeds.get("/years/2025/meters/leeds-1").status() == 200
    expect leeds.get("/years/2025/meters/york-1").status() == 404
    expect leeds.get("/years/2025").status() == 403
  })
}

test "whatever a list is filtered by, a site manager gets just their own part of an auditor's" {
  with_server(() => {
    Office { analyst, auditor, leeds, york } = office_with_figures()
    add_real_readings(leeds)
    _ = add(york, "/readings", `{"meter":"york-1","date":"2025-01-01","kwh":1}`)
    _ = add(leeds, "/withdrawals", `{"record":8,"reason":"wrong"}`)
    _ = add(york, "/withdrawals", `{"record":9,"reason":"wrong"}`)
    _ = add(analyst, "/baseline", `{"year":2023}`)
    _ = add(analyst, "/supplies", grid_scope)
    _ = add(analyst, "/tariffs", green_tariff)
    _ = add(analyst, "/tariffs", green_tariff.replace("leeds", "york"))
    _ = add(analyst, "/certificates", grid_certificate)
    both = person("bo", "site_manager", ["york", "leeds"])
    (of_leeds, of_york) = ([1, 3, 6, 8, 10, 11, 13, 17], [2, 4, 7, 9, 12, 14, 18])
    expect listed(auditor, "").size == 19

    var queries: List<Text> = [""], found_by_subject = 0
    for kind in Kind.all {
      queries.push("&type={kind.name}")
      for about in ["leeds", "york", "leeds-1", "york-1", "grid", "c1", "8", "9"] {
        queries.push("&type={kind.name}&about={about}")
      }
    }

    for query in queries {
      all = listed(auditor, query)
      expect listed(leeds, query) == all.filter(id => of_leeds.has(id))
      expect listed(york, query) == all.filter(id => of_york.has(id))
      expect listed(both, query) == all.filter(id => of_leeds.has(id) or of_york.has(id))
      if query.contains("about") { found_by_subject += all.size }
    }

    expect found_by_subject == 18  // All but the baseline, which has no subject.
  })
}

test "the health check needs no key" {
  with_server(() => { expect anonymous().get("/healthz").status() == 200 })
}
