fn measured(start: Size, end: Size, wh: Wh) -> Span { Span { start, end, wh, is_measured: true } }
fn estimate(start: Size, end: Size, wh: Wh) -> Span { Span { start, end, wh, is_measured: false } }

fn energy(spans: [Span]) -> List<Int> { resolve(spans, 5).map(day => Int(day.wh)) }

test "a total that doesn't divide is kept to the watt-hour" {
  expect energy([measured(1, 4, 101)]) == [0, 34, 34, 33, 0]
  expect energy([estimate(0, 5, 2)]) == [1, 1, 0, 0, 0]
}

test "a measurement's other days get what better evidence leaves of its total" {
  expect energy([measured(1, 3, 70), measured(0, 5, 100)]) == [10, 35, 35, 10, 10]
  expect energy([measured(1, 3, 120), measured(0, 5, 100)]) == [0, 60, 60, 0, 0]
}

test "a duplicate adds nothing" {
  expect energy([measured(0, 2, 10), measured(0, 2, 10)]) == [5, 5, 0, 0, 0]
}

test "an estimate gives way to a measurement, and keeps its rate on its other days" {
  expect energy([estimate(0, 5, 100), measured(0, 3, 3)]) == [1, 1, 1, 20, 20]
}
