import ./specimen { tested }

test "only collapsed specimens that aren't excluded are reported" {
  var spoiled = tested(100)
  spoiled.is_excluded = true
  others: Specimens = [Specimen {}, tested(50, is_collapse: false), spoiled]
  expect Report(others) == Report { collapsed: 0, mean: none, sd: none, min: none, max: none }
  expect Report(others + [tested(700)])
    == Report { collapsed: 1, mean: 700, sd: none, min: 700, max: 700 }
  expect Report(others + [tested(900), tested(700), tested(800)])
    == Report { collapsed: 3, mean: 800, sd: 100, min: 700, max: 900 }
}

test "halves go up" {
  expect mean([100, 100.001]) == 100.001 and mean([100, 100, 100.001]) == 100

  // These are exactly 0.0005 N and 0.0025 N, and then 0.00045 N.
  expect standard_deviation([100, 100, 100, 100.001]) == 0.001
  expect standard_deviation([100, 100, 100, 100.005]) == 0.003
  expect standard_deviation([100, 100, 100, 100, 100.001]) == 0
}

test "a full lot can be as strong, or as varied, as cartons get" {
  expect mean(List.filled(100, 20_000)) == 20_000
  expect standard_deviation(List.filled(100, 20_000)) == 0
  expect standard_deviation(List.filled(50, Force(0)) + List.filled(50, Force(20_000)))
    == 10_050.378
}

test "the standard deviation agrees with floating point" (strengths: Strengths) {
  if strengths.size < 2 { return }
  values = strengths.map(strength => F64(strength.units))
  average = values.sum() / F64(values.size)
  exact = (values.sum(value => (value - average).powi(2)) / F64(values.size - 1)).sqrt()
  expect standard_deviation(strengths) is some(sd) and (F64(sd.units) - exact).abs() <= 0.500001
}
