import codec
import sha256
import sim
import ./companies { LaterYear }
import ./facts { Fact }
import ./history { History }
import ./samples {
  bill, date_of, day, DealDate, estimated_bill, factor, FewDeals, meter, meter_in, reading, share,
  shares_of, site, state_with, statement_of,
}
import ./state { State }
import ./values { Kg, Kwh, Percent }

test "meters add up to their sites, and sites to the company" {
  emissions = statement_of(2025, [
    site("york"),
    meter("a", "york"),
    meter("z", "york"),
    factor("2025-01-01", 0.2),
    share("leeds", "2025-01-01", 100),
    share("york", "2025-01-01", 50),
    bill("2025-01-01", "2025-12-31", 3650),
    bill("2025-01-01", "2025-12-31", 3650, on: "a"),
    bill("2023-01-01", "2023-12-31", 3650, on: "z"),
  ]).emissions

  expect emissions.total
    == Totals { kwh: 7300, estimated_kwh: 1825, kg: 1460, estimated_kg: 365, estimated_percent: 25 }
  expect emissions.sites.map(part => part.site) == ["leeds", "york"]
  expect emissions.sites.map(part => part.figures.value.estimated_percent) == [0, 50]
  expect emissions.sites[1].meters.map(part => part.figures.value.kg) == [365, 365]
}

test "a bill is listed if readings inside it come to more than its total" {
  (january, opening) = (bill("2025-01-01", "2025-01-31", 310), reading("2025-01-01", 0))
  expect statement_of(2025, [january, opening, reading("2025-01-20", 310)]).overruled_bills == []
  expect statement_of(2025, [january, opening, reading("2025-01-20", 311)]).overruled_bills == [3]
}

test "an estimated bill isn't listed if readings agree with it, or an actual bill replaces it" {
  billed: List<Fact> = [
    estimated_bill("2025-01-01", "2025-06-30", 1810),
    bill("2025-07-01", "2025-12-31", 5490),
  ]

  agreeing = [reading("2025-01-01", 0), reading("2025-07-01", 1810)]
  expect statement_of(2025, billed + agreeing).overruled_bills == []
  expect statement_of(2025, billed + [bill("2025-01-01", "2025-06-30", 3620)]).overruled_bills == []
}

// Each hash is of what its method gave when it was released. If one changes, reports that are
// already published stop being reproducible, so add a method instead of updating it.
test "the same records and method give the same statement in every release" {
  method = each(Method.all)
  statement = statement_of(
    2025,
    [
      :baseline(Baseline { year: 2020 }),
      share("leeds", "2020-04-01", 60),
      share("leeds", "2025-03-15", 33.33),
      share("leeds", "2025-11-10", 0),
      factor("2019-01-01", 0.233141),
      factor("2025-06-01", 0.177),
      bill("2020-01-20", "2020-04-19", 9001.5),
      bill("2024-12-15", "2025-02-14", 5000),
      bill("2025-02-10", "2025-03-09", 2100),
      estimated_bill("2025-03-10", "2025-06-09", 7000),
      reading("2025-03-01", 100),
      reading("2025-04-11", 2900),
      bill("2025-10-01", "2025-12-31", 1234),
    ],
    method,
  )

  expect codec.hex(sha256.sha256(json.encode(statement))) == match method {
    :first_release => "b514212dc9e3588aaf97d016225616afb02e1859c33a083d00e3f7872c197e04"
    :second_release | :third_release =>
      "9a8befb0c0f2da93e25c495213673d108becb43c9eee767ceb2122c65c71cbbe"
    :fourth_release => "c40ada07ef540bf9ba90789e4c4aba0663c8b6ae38c1318f0c1981387b822a09"
    :fifth_release => "f509184198bf2af86805cfb9a70e2eaa200fb9ef43c81bda1d23cb118c72d45e"
  }
}

// These reach the parts of the ranking, the estimates and the rounding that one meter can't. As
// above, each hash came from the release that brought in its method, and mustn't be updated.
test "drawn companies give the same statements in every release" {
  method = each(Method.all)
  var hashes = List<u8>()
  for seed in 0..500 {
    state = state_with(companies.drawn(seed))
    statement = Statement(Ledger.current(state), 2024 + seed % 3, method)
    hashes.extend(sha256.sha256(json.encode(statement)))
  }

  expect codec.hex(sha256.sha256(hashes)) == match method {
    :first_release => "2306fd7e347bc175c0fc62fee78125789d5c35a32ec1846f8f5080574dbee26b"
    :second_release => "9810cb4e534a73c33b594e6f51dadcde002cb86f26603302f3dd39b4ede5e149"
    :third_release => "02af6e376d3c8d0ae487ea4da842e66da02b158ca2f4ad36bfa33586c608ec4f"
    :fourth_release => "be9b4274504baea11198e607ad73abedce5526cc6ef6731517932ae5d6384da4"
    :fifth_release => "438993f4d32e462475cf1c370e46647c7af4fd57672caf3a5ba31b921faf1eff"
  }
}

// Scopes came in with no new method, since no earlier release could save a record that they use.
// Reports depend on these hashes from then on, so they mustn't be updated either.
test "drawn companies with scopes give the same statements in every release" {
  (method, hash) = each(
    (Method.fourth_release, "c05dfb1e9f6e303885e966996ecc427ee8c0c0e69dc808b08fa05bb3721e8a95"),
    (Method.fifth_release, "09455f023d4aa37b024bce3bc111eeb88e27cdbe09d63336f86eb49a3941b80c"),
  )

  var hashes = List<u8>()
  for seed in 0..500 {
    state = state_with(companies.with_contracts(seed))
    statement = Statement(Ledger.current(state), 2024 + seed % 3, method)
    hashes.extend(sha256.sha256(json.encode(statement)))
  }

  expect codec.hex(sha256.sha256(hashes)) == hash
}

// Reports depend on this too, and no drawn company meets it.
test "a tie in the estimated share goes to the even hundredth" {
  (estimated_kwh, percent) = each((1, Percent(0.12)), (3, Percent(0.38)))
  total = statement_of(2025, [
    share("leeds", "2025-01-01", 100),
    factor("2025-01-01", 1),
    estimated_bill("2025-01-01", "2025-01-01", Kwh(estimated_kwh)),
    bill("2025-01-02", "2025-12-31", Kwh(800 - estimated_kwh)),
  ]).emissions.total
  expect total.estimated_percent == percent
}

fn by_part<T>(breakdown: Breakdown<T>, kg: fn(T) -> Kg) -> List<(Text, Kg)> {
  var parts: List<(Text, Kg)> = [("", kg(breakdown.total))]
  for at_site in breakdown.sites {
    parts.push((at_site.site, kg(at_site.figures.value)))
    for part in at_site.meters { parts.push((part.meter, kg(part.figures.value))) }
  }

  parts
}

test "a change runs from the baseline year's own totals to the later year's, at every level" (
  seed: u32,
  year: LaterYear,
  method: Method,
) {
  state = state_with(companies.drawn(seed))
  ledger = Ledger.current(state)
  later = Statement(ledger, year, method)
  expect (later.baseline is not none)
    == (ledger.baseline() is some(chosen) and chosen.fact.year < year)
  since = later.baseline else return
  expect since.year == ledger.baseline()?.fact.year

  earlier = Statement(ledger, since.year, method)
  expect by_part(since.change, it => it.from_kg) == by_part(earlier.emissions, it => it.kg)
  expect by_part(since.change, it => it.to_kg) == by_part(later.emissions, it => it.kg)
}

// A drawn company with scopes, and one more site whose meter was read on this many days of 2021.
// A bill covers the later years, so the readings change none of their figures.
fn with_daily_readings(seed: Int, days: Int, deals: FewDeals, last_day: DealDate?) -> State {
  smart = Meter {
    meter: "smart",
    site: "hull",
    supply: "grid",
    last_day: last_day.map(when => date_of(when)),
  }

  dates = day("2021-01-01").through(day("2021-12-31"))
  state_with(
    companies.with_contracts(seed)
      + [site("hull"), share("hull", "2020-01-01", 100), :meter(smart)]
      + shares_of("hull", deals)
      + [bill("2022-01-01", "2026-12-31", 36_520, on: "smart")]
      + List.filled_by(days, at => reading("{dates[at]}", Kwh(20 * at), on: "smart"))
  )
}

// What's allocated stands in for time, since it's the same on any machine.
test "a statement goes through a meter's records once, and twice more to measure that year's deals" (
  seed: u32,
  deals: FewDeals,
  last_day: DealDate?,
) {
  costs = [2, 200].map(days => {
    state = with_daily_readings(seed, days, deals, last_day)
    ledger = Ledger.current(state)
    smart = meter_in(ledger, "smart")
    (
      sim.bytes_allocated(() => { _ = History(ledger, smart, []) }),
      sim.bytes_allocated(() => { _ = Statement(ledger, 2025) }),
    )
  })

  has_deal = deals.any(((year, on, _)) => year == 2025 and on is not :january_1)
  (once, in_statement) = (costs[1].0 - costs[0].0, costs[1].1 - costs[0].1)
  expect (in_statement + once / 2) / once <= if has_deal { 3 } else { 1 }
}
