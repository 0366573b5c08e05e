// Pins what each method gives, since published reports are verified against that.
import codec
import json
import sha256
import ./companies
import ./facts { Baseline }
import ./samples { bill, estimated_bill, factor, reading, share, state_with, statement_of }
import ./values { Kwh, Percent }

// Each hash is of what its method gave when it was released. If one changes, reports that are
// already published stop being reproducible, so add a method instead of updating it.
test "the same records and method give the same statement in every release" {
  method = each(Method.all)
  statement = statement_of(
    2025,
    [
      :baseline(Baseline { year: 2020 }),
      share("leeds", "2020-04-01", 60),
      share("leeds", "2025-03-15", 33.33),
      share("leeds", "2025-11-10", 0),
      factor("2019-01-01", 0.233141),
      factor("2025-06-01", 0.177),
      bill("2020-01-20", "2020-04-19", 9001.5),
      bill("2024-12-15", "2025-02-14", 5000),
      bill("2025-02-10", "2025-03-09", 2100),
      estimated_bill("2025-03-10", "2025-06-09", 7000),
      reading("2025-03-01", 100),
      reading("2025-04-11", 2900),
      bill("2025-10-01", "2025-12-31", 1234),
    ],
    method,
  )

  expect codec.hex(sha256.sha256(json.encode(statement))) == match method {
    :first_release => "b514212dc9e3588aaf97d016225616afb02e1859c33a083d00e3f7872c197e04"
    :second_release | :third_release =>
      "9a8befb0c0f2da93e25c495213673d108becb43c9eee767ceb2122c65c71cbbe"
    :fourth_release => "c40ada07ef540bf9ba90789e4c4aba0663c8b6ae38c1318f0c1981387b822a09"
    :fifth_release => "f509184198bf2af86805cfb9a70e2eaa200fb9ef43c81bda1d23cb118c72d45e"
  }
}

// These reach the parts of the ranking, the estimates and the rounding that one meter can't. As
// above, each hash came from the release that brought in its method, and mustn't be updated.
test "drawn companies give the same statements in every release" {
  method = each(Method.all)
  var hashes = List<u8>()
  for seed in 0..500 {
    state = state_with(companies.drawn(seed))
    statement = Statement(Ledger.current(state), 2024 + seed % 3, method)
    hashes.extend(sha256.sha256(json.encode(statement)))
  }

  expect codec.hex(sha256.sha256(hashes)) == match method {
    :first_release => "2306fd7e347bc175c0fc62fee78125789d5c35a32ec1846f8f5080574dbee26b"
    :second_release => "9810cb4e534a73c33b594e6f51dadcde002cb86f26603302f3dd39b4ede5e149"
    :third_release => "02af6e376d3c8d0ae487ea4da842e66da02b158ca2f4ad36bfa33586c608ec4f"
    :fourth_release => "be9b4274504baea11198e607ad73abedce5526cc6ef6731517932ae5d6384da4"
    :fifth_release => "438993f4d32e462475cf1c370e46647c7af4fd57672caf3a5ba31b921faf1eff"
  }
}

// Scopes came in with no new method, since no earlier release could save a record that they use.
// Reports depend on these hashes from then on, so they mustn't be updated either.
test "drawn companies with scopes give the same statements in every release" {
  (method, hash) = each(
    (Method.fourth_release, "c05dfb1e9f6e303885e966996ecc427ee8c0c0e69dc808b08fa05bb3721e8a95"),
    (Method.fifth_release, "09455f023d4aa37b024bce3bc111eeb88e27cdbe09d63336f86eb49a3941b80c"),
  )

  var hashes = List<u8>()
  for seed in 0..500 {
    state = state_with(companies.with_contracts(seed))
    statement = Statement(Ledger.current(state), 2024 + seed % 3, method)
    hashes.extend(sha256.sha256(json.encode(statement)))
  }

  expect codec.hex(sha256.sha256(hashes)) == hash
}

// Reports depend on this too, and no drawn company meets it.
test "a tie in the estimated share goes to the even hundredth" {
  (estimated_kwh, percent) = each((1, Percent(0.12)), (3, Percent(0.38)))
  total = statement_of(2025, [
    share("leeds", "2025-01-01", 100),
    factor("2025-01-01", 1),
    estimated_bill("2025-01-01", "2025-01-01", Kwh(estimated_kwh)),
    bill("2025-01-02", "2025-12-31", Kwh(800 - estimated_kwh)),
  ]).emissions.total
  expect total.estimated_percent == percent
}
