pub const steady: Design = Design { ..single_wall, creep: 0 }

test "a new carton takes up its slack, buckles, recovers and collapses" {
  carton = Carton(single_wall)
  expect carton.force_at(0) == 0
  expect carton.force_at(2.072) == 36
  expect carton.force_at(4) == 1000
  expect carton.force_at(5.6) == 1800
  expect carton.force_at(6.176) == 1656
  expect carton.force_at(11.552) == 3000
  expect carton.force_at(15.552) == 2000
  expect carton.force_at(100) == 600
}

test "a carton keeps its dent, and is no stronger when it's loaded again" {
  var carton = Carton(steady)
  carton.bear(15.552)
  carton.bear(0)
  expect carton.dent == 11.551999
  expect carton.force_at(11.5) == 0
  expect carton.force_at(13.552) == 1000
  expect carton.force_at(16.552) == 1750
}

test "a carton that's held at one height creeps, so its force relaxes" {
  var carton = Carton(single_wall)
  expect carton.force_at(5) == 1500
  for _ in 0..units.ticks_per_minute { carton.bear(5) }

  // At half of its peak it creeps by 0.3 / 16 mm in a minute, or a little less as the force falls.
  expect 2.0184 < carton.dent < 2.01875
  expect 1490.6 < carton.force_at(5) < 1490.8
}

test "no carton is stronger than its design" (design: Design, deflections: List<Position>) {
  var carton = Carton(design)
  for deflection in deflections {
    expect carton.force_at(deflection) <= max(design.buckle, design.peak)
    carton.bear(deflection)
  }
}

test "without creep, a carton holds its force" (design: Design, deflection: Position) {
  var carton = Carton(Design { ..design, creep: 0 })
  force = carton.force_at(deflection)
  for _ in 0..3 { carton.bear(deflection) }
  expect carton.force_at(deflection) == force
}
