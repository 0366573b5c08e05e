// No route can damage a report, so these tests do, to see that its verification would say so.
import /src/facts { Baseline }
import /src/samples { bill, factor, leeds_with, share }

fn half_sold() -> State {
  leeds_with([
    factor("2020-01-01", 1),
    share("leeds", "2020-01-01", 100),
    :baseline(Baseline { year: 2023 }),
    bill("2023-01-01", "2023-12-31", 7300),
    bill("2025-01-01", "2025-12-31", 3650),
    share("leeds", "2025-10-01", 50),
  ])
}

test "a report is reproduced only by its own figures, year, revision and method" {
  state = half_sold()
  report = Report {
    year: 2025,
    revision: state.revision,
    published_by: "ann",
    published_at: Moment.epoch(),
    statement: json.encode(Statement(Ledger.current(state), 2025)),
    method: current_method,
  }

  expect reproduces(state, report) and agrees_today(state, report)
  damaged = each(
    Report { ..report, statement: report.statement.replace("7300.000", "7300.001") },
    Report { ..report, year: 2024 },
    Report { ..report, revision: 7 },
    Report { ..report, method: :first_release },
  )
  expect not reproduces(state, damaged)
}
