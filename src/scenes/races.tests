// Requests that run at the same time, and while things fail.
import tasks
import server/scenarios { as_user, Reply }
import /src/main { with_server }
import /src/samples { supply }
import ./office {
  add, admin, ClientPost, green_tariff, grid_certificate, issue_key, january_bill, listed,
  market_view, Office, office_with_figures, open_office, open_site_a, open_with_scopes, Team,
  year_on_x,
}

with scenarios

fn send_with_key(post: ClientPost) -> Reply {
  (client, path, body) = post
  client.with_header("idempotency-key", path).post(path, body)
}

test "of two readings at once that contradict each other, only one is kept" {
  with_server(() => {
    leeds = open_office().leeds
    bodies = [
      `{"meter":"leeds-1","date":"2025-01-01","kwh":200}`,
      `{"meter":"leeds-1","date":"2025-02-01","kwh":100}`,
    ]

    statuses = simulate(
      only: [],
      () => tasks.map_index(2, at => leeds.post("/readings", bodies[at]).status()),
    )
    expect statuses.sorted() == [201, 409]
  })
}

test "of a tariff and its meter's withdrawal at once, only one is kept" {
  with_server(() => {
    analyst = open_office().analyst
    posts: List<ClientPost> = [
      (analyst, "/tariffs", green_tariff),
      (analyst, "/withdrawals", `{"record":3,"reason":"not ours"}`),
    ]

    statuses = simulate(only: [], () => tasks.map_index(2, at => send_with_key(posts[at]).status()))
    expect statuses == [201, 409] or statuses == [422, 201]
  })
}

test "a post that races with its key's revocation is saved before it, or refused" {
  with_server(() => {
    auditor = open_office().auditor
    issued = issue_key("max", "site_manager", ["leeds"])
    manager = as_user("max").with_login(issued)
    statuses = simulate(only: [], () => tasks.map_index(2, at => {
      if at == 0 {
        admin().delete("/keys/{issued.text_at("id")}").status()
      } else {
        manager.post("/bills", january_bill).status()
      }
    }))

    expect statuses[0] == 204 and statuses[1] is 201 | 401
    expect listed(auditor, "&type=bill").size == if statuses[1] == 201 { 1 } else { 0 }
    expect manager.post("/bills", january_bill).status() == 401
  })
}

test "whatever fails while people post and publish at once, each is saved once and reproducibly" {
  with_server(() => {
    Office { analyst, auditor, leeds, .. } = office_with_figures()
    posts: List<ClientPost> = [
      (analyst, "/reports", `{"year":2025}`),
      (leeds, "/bills", january_bill.replace("310", "620")),
      (analyst, "/shares", `{"site":"york","from":"2025-06-01","percent":0}`),
    ]

    replies = simulate(() => tasks.map_index(3, at => send_with_key(posts[at])))
    for at, reply in replies {
      retry = send_with_key(posts[at])
      expect retry.status() == 201
      if reply.end is :status(201) { expect retry.body == reply.body }
    }

    expect auditor.get("/records").int_at("records.size") == 11
    expect auditor.get("/reports").int_at("reports.size") == 1
    expect auditor.get("/reports/1/verification").json_at("is_reproduced") == "true"
  })
}

test "a report that races with a tariff and a certificate has the figures of its own revision" {
  with_server(() => {
    analyst = open_site_a([supply("grid", 2), year_on_x(2023, 3650), year_on_x(2025, 3650)]).analyst
    posts: List<ClientPost> = [
      (analyst, "/reports", `{"year":2025}`),
      (analyst, "/tariffs", green_tariff.replace("leeds-1", "x")),
      (analyst, "/certificates", grid_certificate),
    ]

    statuses = simulate(only: [], () => tasks.map_index(3, at => send_with_key(posts[at]).status()))
    expect statuses == [201, 201, 201]
    report = analyst.get("/reports/1")
    expect report.json_at("statement")
      == analyst.get("/years/2025?revision={report.int_at("revision")}").body
  })
}

test "verifications that race with a correction are reproduced, and no longer current after it" {
  with_server(() => {
    Office { analyst, auditor, leeds, .. } = office_with_figures()
    _ = add(analyst, "/reports", `{"year":2025}`)
    path = "/reports/1/verification"
    replies = simulate(only: [], () => tasks.map_index(3, at => {
      if at == 0 {
        leeds.post("/bills", january_bill.replace("310", "620"))
      } else {
        auditor.get(path)
      }
    }))

    expect replies[0].status() == 201
    expect replies[1..].all(reply => reply.json_at("is_reproduced") == "true")
    expect auditor.get(path).body == `{"is_reproduced":true,"is_current":false}`
    expect auditor.get("/reports/2/verification").status() == 404
  })
}

test "a site manager's market view that races with a new site is from before it, or refused" {
  with_server(() => {
    Team { analyst, manager } = open_with_scopes()
    _ = add(analyst, "/certificates", grid_certificate)
    before = analyst.get(market_view).body
    replies = simulate(only: [], () => tasks.map_index(2, at => {
      if at == 0 {
        analyst.post("/sites", `{"site":"b","name":"B"}`)
      } else {
        manager.get(market_view)
      }
    }))

    expect replies[0].status() == 201
    expect replies[1].status() == 403 or replies[1].body == before
  })
}
