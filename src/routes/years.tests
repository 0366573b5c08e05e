import /src/companies
import /src/samples { add, state_with, withdrawal }
import /src/values { Method }

// All that the routes show of 2025, and what each method would publish.
fn figures(ledger: Ledger) -> List<Text> {
  var omissions = Set<Omission>()
  change = changes.between(ledger, 2024, 2025, edit omissions)
  Method.all.map(method => json.encode(Statement(ledger, 2025, method)))
    + ledger.meters().map(found => json.encode(meter_reply(ledger, found, 2025)))
    + [json.encode(change), json.encode(omissions.keys())]
}

test "a revision gives the same figures whatever is posted, corrected or withdrawn later" (
  seed: u32,
  cut: u16,
) {
  posted = companies.drawn(seed)
  revision = cut % posted.size
  var state = state_with(posted[..revision])
  at_the_time = figures(Ledger.current(state))

  for fact in posted[revision..] { _ = add(edit state, fact) }
  expect figures(Ledger.at(state, revision) else panic("it has been reached")) == at_the_time

  // Then everything goes that can, the latest first, so that meters and sites go too.
  for record in reverse 1..=posted.size {
    _ = add(edit state, withdrawal(record)) catch error.Error { status: 409, .. } {}
  }

  expect Ledger.current(state).meters().is_empty()
  expect figures(Ledger.at(state, revision) else panic("it has been reached")) == at_the_time
}
