// Posting records, and reading them back.
import server/scenarios
import /src/main { with_server }
import ./office {
  add, green_tariff, grid_certificate, grid_scope, january_bill, Office, open_office,
}

with scenarios

test "a withdrawn record can still be read, with who withdrew it and why" {
  with_server(() => {
    Office { analyst, auditor, .. } = open_office()
    id = add(analyst, "/withdrawals", `{"record":4,"reason":"not ours"}`)
    expect auditor.get("/records/4").text_at("meter") == "york-1"
    expect auditor.get("/records/4").int_at("withdrawal") == id
    expect auditor.get("/records/{id}").text_at("posted_by") == "ann"
    expect auditor.get("/records/{id}").text_at("reason") == "not ours"
  })
}

test "records are listed by type and subject, in pages" {
  with_server(() => {
    Office { analyst, auditor, .. } = open_office()
    _ = add(analyst, "/meters", `{"meter":"york-10","site":"york","supply":"grid"}`)
    expect auditor.get("/records?type=meter").int_at("records.size") == 3
    expect auditor.get("/records?type=meter&about=york-1").int_at("records.size") == 1
    expect auditor.get("/records?about=york-1").status() == 400
    next = auditor.get("/records?limit=3").text_at("next")
    expect auditor.get("/records?cursor={next}").int_at("records.size") == 2
  })
}

test "an amount or a date that's out of range is refused" {
  with_server(() => {
    leeds = open_office().leeds
    for kwh in ["-1", "0.0001", "1000000000.001", "1e30"] {
      expect leeds.post("/bills", january_bill.replace("310", kwh)).text_at("field") == "kwh"
    }

    for date in ["1989-12-31", "2023-02-29"] {
      expect leeds.post("/bills", january_bill.replace("2025-01-01", date)).status() == 400
    }
  })
}

test "a scope, a rate or a certificate that's out of range is refused" {
  with_server(() => {
    analyst = open_office().analyst
    residual = `{"supply":"grid","from":"2020-01-01","kg_per_kwh":1,"residual_kg_per_kwh":5}`
    expect analyst.post("/factors", residual).json_at("residual_kg_per_kwh") == "5.000000"
    refusals: List<(Text, Text, Text)> = [
      ("/factors", residual.replace(":5", ":5.000001"), "residual_kg_per_kwh"),
      ("/supplies", grid_scope.replace("2", "0"), "scope"),
      ("/supplies", grid_scope.replace("2", "3"), "scope"),
      ("/tariffs", green_tariff.replace(":0", ":-0.1"), "kg_per_kwh"),
      ("/tariffs", green_tariff.replace("2025-06", "2100-06"), "last_day"),
      ("/certificates", grid_certificate.replace("460", "1000000000.001"), "kwh"),
      ("/certificates", grid_certificate.replace("2025", "2100"), "year"),
      ("/certificates", grid_certificate.replace("c1", "C 1"), "certificate"),
    ]

    for (path, body, field) in refusals {
      expect analyst.post(path, body).text_at("field") == field
    }
  })
}
