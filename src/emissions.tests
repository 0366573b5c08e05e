expect Terms { kwh: 100, kg_per_kwh: 0.233, percent: 50 }.kg() == 11.65
expect Terms { kwh: 0.001, kg_per_kwh: 0.5, percent: 100 }.kg() == 0.001
expect Terms { kwh: 1_000_000_000, kg_per_kwh: 5, percent: 100 }.kg() == 5_000_000_000
expect Terms { kwh: 10, kg_per_kwh: 0, percent: 33.33 }.owned_kwh() == 3.333

test "a part sale, a saving and a cleaner grid are told apart" {
  before = Terms { kwh: 100, kg_per_kwh: 0.5, percent: 100 }
  after = Terms { kwh: 80, kg_per_kwh: 0.4, percent: 50 }
  expect explain(before, after) == Causes { sold_kg: -25, energy_use_kg: -5, factors_kg: -4 }
  expect explain(after, before) == Causes { bought_kg: 16, energy_use_kg: 8, factors_kg: 10 }
}
