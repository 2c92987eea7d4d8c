// The step tells which sample this is.
fn sample(step: Int) -> Sample {
  Sample { test: 1, step, time: 0, position: 0, deflection: 0, force: 0 }
}

test "a full buffer loses its oldest samples, and says how many" {
  var buffer = Buffer(capacity: 3)
  for number in 0..5 { buffer.record(sample(number)) }
  expect buffer.page(0, 2) == Page { lost: 2, first: 2, samples: [sample(2), sample(3)] }
  expect buffer.page(4, 2) == Page { lost: 0, first: 4, samples: [sample(4)] }
  expect buffer.page(5, 2) == Page { lost: 0, first: 5, samples: [] }
  expect buffer.page(6, 2) is none
}
