// Generated requests that look for a way into another site's data, or to break a rule.
import json
import server/access_test { Customer }
import server/request_search
import server/scenarios { as_user }
import server/two_worlds
import /src/facts { Kind }
import /src/main { with_server }
import ./office {
  add, admin, ClientPost, green_tariff, grid_certificate, grid_scope, issue_key, january_bill,
  Office, office_with_figures, person,
}

with scenarios

// What the server keeps apart is a site and its manager. The office sees them all.
fn set_up_site(name: Str) -> Customer {
  (analyst, auditor) = (person("analyst", "analyst"), person("auditor", "auditor"))
  manager = person(name, "site_manager", [name])
  spare_key = issue_key("{name}-spare", "site_manager", [name])
  posts: List<ClientPost> = [
    // So that the first manager doesn't have every site, and lose a view when the second comes.
    (analyst, "/sites", `{"site":"head-office","name":"Head office"}`),
    (analyst, "/shares", `{"site":"head-office","from":"2020-01-01","percent":0}`),
    (analyst, "/sites", `{"site":"NAME","name":"NAME's depot"}`),
    (analyst, "/meters", `{"meter":"NAME-1","site":"NAME","supply":"grid"}`),
    (analyst, "/shares", `{"site":"NAME","from":"2020-01-01","percent":100}`),
    (analyst, "/factors", `{"supply":"grid","from":"2020-01-01","kg_per_kwh":0.5}`),
    (analyst, "/baseline", `{"year":2023}`),
    (analyst, "/supplies", grid_scope),
    (analyst, "/tariffs", green_tariff.replace("leeds", "NAME")),
    (analyst, "/certificates", grid_certificate.replace("c1", "NAME-c")),
    (manager, "/bills", january_bill.replace("leeds", "NAME")),
  ]

  for (client, path, body) in posts { _ = add(client, path, body.replace("NAME", name)) }

  // The access test posts sites of its own, which have no meters and would stop the report.
  draft = analyst.get("/years/2025")
  for at in 0..draft.int_at("omissions.size") {
    unowned =
      json.object().put("site", draft.text_at("omissions.{at}.site")).put("from", "2020-01-01")
    _ = add(analyst, "/shares", unowned.put("percent", 0).finish())
  }

  _ = add(analyst, "/reports", `{"year":2025}`)
  reading = add(
    manager,
    "/readings",
    `{"meter":"NAME-1","date":"2025-01-09","kwh":5}`.replace("NAME", name),
  )
  _ = add(
    manager,
    "/withdrawals",
    json.object().put("record", reading).put("reason", name).finish(),
  )
  expect manager.get("/records?type=bill&about={name}-1").int_at("records.size") == 1
  expect manager.get("/years/2025/meters/{name}-1").status() == 200
  expect manager.get("/years/2025/meters/{name}-1?basis=location").status() == 200
  expect manager.get("/years/2024/meters/{name}-1?basis=market").status() == 200
  expect auditor.get("/years/2025/meters/{name}-1?basis=market").status() == 200
  for path in ["/years/2025", "/years/2025/since/2023"] { expect auditor.get(path).status() == 200 }

  Customer {
    people: [manager],
    staff: [analyst, auditor, admin()],
    staff_only: [
      "/keys/*", "/sites", "/meters", "/shares", "/factors", "/baseline", "/reports/*",
      "/years/:year", "/years/:year/since/:from", "/supplies", "/tariffs", "/certificates",
    ],
    refused: [(auditor, "POST DELETE /*")],
    leavers: [
      (
        as_user("{name}-spare").with_login(spare_key),
        admin().new_request("DELETE", "/keys/{spare_key.text_at("id")}", ""),
      ),
    ],
  }
}

test "each route keeps sites apart" {
  set_time_limit(5m)

  // This reply has the revision, which counts the whole company's records. The two tests below
  // cover the rest of it, and also `about`, which this one can't send because it needs a `type`.
  access_test.run(with_server, set_up_site, [:shared_reply("GET /years/:year/meters/:meter")])
}

// Two things that might be posted about York. Each is one record, since ids are counted.
type Secret = bill | reading | sale | meter | tariff | withdrawal

fn posts_of(secret: Secret) -> (Text, Text, Text) {
  york_bill = january_bill.replace("leeds", "york")
  match secret {
    :bill =>
      ("/bills", york_bill, york_bill.replace("310", "7").replace("2025-01-01", "2024-12-01"))
    :reading => (
      "/readings",
      `{"meter":"york-1","date":"2025-01-09","kwh":5}`,
      `{"meter":"york-1","date":"2025-02-09","kwh":9}`,
    )
    :sale => (
      "/shares",
      `{"site":"york","from":"2025-06-01","percent":0}`,
      `{"site":"york","from":"2024-06-01","percent":50}`,
    )
    :meter => (
      "/meters",
      `{"meter":"a-kiln","site":"york","supply":"grid"}`,
      `{"meter":"leeds-10","site":"york","supply":"gas"}`,
    )
    :tariff => (
      "/tariffs",
      green_tariff.replace("leeds", "york"),
      green_tariff.replace("leeds", "york").replace("06-30", "12-31"),
    )
    :withdrawal =>
      ("/withdrawals", `{"record":9,"reason":"wrong"}`, `{"record":10,"reason":"sent twice"}`)
  }
}

test "nothing that a site manager is sent depends on what another site's records say" {
  set_time_limit(5m)
  secret = each(Secret.all)
  two_worlds.run(with_server, worlds => {
    Office { analyst, leeds, york, .. } = office_with_figures()
    _ = add(york, "/bills", january_bill.replace("leeds", "york"))
    (path, one, other) = posts_of(secret)
    poster = if secret is :sale | :meter | :tariff { analyst } else { york }
    posted = worlds.secretly_either(
      york,
      [leeds],
      () => poster.post(path, one),
      () => poster.post(path, other),
    )
    expect posted.status() == 201

    _ = add(analyst, "/meters", `{"meter":"leeds-2","site":"leeds","supply":"grid"}`)
    _ = add(analyst, "/supplies", grid_scope)
    _ = add(analyst, "/certificates", grid_certificate)
    for query in ["basis=market", "basis=market&revision=13"] {
      worlds.also_get(["/years/2025/meters/leeds-1?{query}", "/years/2025/meters/a-kiln?{query}"])
    }

    worlds.also_get([
      "/records?limit=1", "/records?limit=2", "/records?type=meter&limit=1", "/records/11",
    ])
    for name in ["leeds-1", "york-1", "a-kiln", "leeds-10"] {
      worlds.also_get(["/years/2025/meters/{name}", "/years/2025/meters/{name}?revision=11"])
      worlds.also_get(Kind.all.map(kind => "/records?type={kind.name}&about={name}"))
    }

    for record in 9..=11 {
      _ = leeds.post(
        "/withdrawals",
        json.object().put("record", record).put("reason", "no").finish(),
      )
    }
  })
}

test "no sequence of requests breaks a rule or panics" (seed: request_search.Seed) {
  request_search.run(with_server, seed, set_up_site)
}
