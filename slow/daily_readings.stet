// Runs the built server on 5,000 meters that are each read daily for two years. Their report has to
// be verified in half of a request's time limit, also after later posts and a restart. Posting the
// readings takes a long time, so the gate doesn't run this. README.md says how to.
import exec
import json
import tasks
import time { Date }
import web
import /test/server { person, post, start }

const meters = 5_000
const senders = 16
const first_day = Date { year: 2024, month: 1, day: 1 }
const days = 731
const time_allowed = 15s

fn site_of(meter: Int) -> Text { "s{meter / 2}" }

fn post_reading(manager: web.Client, meter: Int, day: Int, kwh: Int) {
  date = Date.from_day_number(first_day.day_number() + day)
  reading = json.object().put("meter", "m{meter}").put("date", "{date}").put("kwh", kwh)
  post(manager, "/readings", reading.finish())
}

fn post_share(analyst: web.Client, site: Str, from: Str, percent: Int) {
  share = json.object().put("site", site).put("from", from).put("percent", percent)
  post(analyst, "/shares", share.finish())
}

fn set_up(analyst: web.Client) {
  post(analyst, "/supplies", `{"supply":"grid","scope":2}`)
  post(
    analyst,
    "/factors",
    `{"supply":"grid","from":"2020-01-01","kg_per_kwh":0.2,"residual_kg_per_kwh":0.4}`,
  )
  post(analyst, "/certificates", `{"certificate":"c1","supply":"grid","year":2024,"kwh":1000000}`)
  post(analyst, "/certificates", `{"certificate":"c2","supply":"grid","year":2025,"kwh":1000000}`)
  post(analyst, "/baseline", `{"year":2024}`)
  for meter in 0..meters {
    site = site_of(meter)
    if meter % 2 == 0 {
      post(analyst, "/sites", json.object().put("site", site).put("name", site).finish())
      post_share(analyst, site, "2020-01-01", 100)
    }

    fields = json.object().put("meter", "m{meter}").put("site", site).put("supply", "grid")
    post(analyst, "/meters", fields.finish())
  }
}

fn manager_of(own: [Int]) -> web.Client {
  key = json.object().put("holder", "Max").put("role", "site_manager")
  person(key.put("sites", own.map(meter => site_of(meter))).finish())
}

fn verify(analyst: web.Client, when: Str, is_current: Bool) {
  began = Clock.monotonic()
  reply = analyst.get_json<json.Tree>("/reports/1/verification")
  taken = Clock.monotonic() - began
  Console.print("verified {when} in {taken}")
  if not reply.at("is_reproduced").bool() { panic("the report wasn't reproduced") }
  if reply.at("is_current").bool() != is_current { panic("is_current is wrong") }
  if taken > time_allowed { panic("the verification took too long") }
}

fn main() {
  var running = start()
  analyst = person(`{"holder":"Ann","role":"analyst"}`)
  set_up(analyst)

  // Each post is checked against its meter's readings, so a meter at a time is the quickest order.
  _ = tasks.map_index(senders, sender => {
    own = List.filled_by(meters, meter => meter).filter(meter => meter % senders == sender)
    manager = manager_of(own)
    for meter in own {
      for day in 0..=days { post_reading(manager, meter, day, 20 * day) }
    }
  })

  began = Clock.monotonic()
  post(analyst, "/reports", `{"year":2025}`)
  Console.print("published in {Clock.monotonic() - began}")
  total = analyst.get_json<json.Tree>("/reports/1").at("statement").at("emissions").at("total")
  if total.at("kg").json() != "7300000.000" { panic("the report doesn't add up") }
  verify(analyst, "at once", is_current: true)

  for meter in 0..meters by 2 { post_share(analyst, site_of(meter), "2026-01-01", 10) }
  verify(analyst, "after a later sale of every site", is_current: true)

  post_reading(manager_of([0]), 0, days, 20 * days + 1)
  verify(analyst, "after a correction", is_current: false)

  _ = exec.stop(running, :kill, 0s)
  running = start()
  verify(analyst, "after a restart", is_current: false)
  if exec.stop(running, :term, 60s) is not :exited(0) { panic("the server didn't stop cleanly") }
}
