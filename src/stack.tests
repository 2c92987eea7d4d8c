import ./specimen { tested }

fn three_of(force: Force) -> Specimens { [tested(force), tested(force), tested(force)] }

test "a stack goes by the first of the weakest collapsed or unbroken specimens, and takes three" {
  var spoiled = tested(100)
  spoiled.is_excluded = true
  two: Specimens = [
    Specimen {},
    spoiled,
    tested(3000),
    tested(1000, is_collapse: each(true, false)),
  ]
  expect Stack(two, 12, 4) fails :too_few
  expect Stack(two + [tested(1000)], 12, 4) == Stack { boxes: 3, load: 235.360, weakest: 4 }
}

test "a box is allowed right up to the strength, by its exact load" {
  expect Stack(three_of(196.133), 1, 20) == Stack { boxes: 2, load: 9.807, weakest: 1 }
  expect Stack(three_of(196.132), 1, 20).boxes == 1

  // Here the load that's shown is within the strength, but the exact one is 19.6133 N.
  expect Stack(three_of(19.613), 2, 1).boxes == 1
}

test "half of 0.001 N goes up" {
  expect Stack(three_of(100), 10, 1).load == 98.067  // from 98.0665
}

test "a stack is at least one box, and may be millions" {
  expect Stack(three_of(0), 0.001, 1) == Stack { boxes: 1, load: 0, weakest: 1 }
  expect Stack(three_of(20_000), 1000, 20).boxes == 1
  expect Stack(three_of(20_000), 0.001, 1).boxes == 2_039_433
}
