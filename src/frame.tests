import ./carton { steady }

test "the frame's flex is taken off the crosshead's travel" {
  var frame = Frame(steady)
  for _ in 0..41 { frame.drive(0.1) }
  expect (frame.position, frame.force, frame.deflection()) == (4.1, 1000, 4)
}

test "the deflection is where the plate really is" (design: Design, stops: [Position; 3]) {
  var frame = Frame(design)
  for stop in stops {
    while frame.position != stop and not frame.is_overloaded {
      before = frame.carton
      frame.drive(stop - frame.position)

      // The carton alone has to account for the force, within two nanometres of the deflection.
      expect [0, 1, 2].any(nanometres => {
        Position.of(frame.deflection() - Mm.units(nanometres)) is some(plate)
          and before.force_at(plate) == frame.force
      })
    }
  }
}

type SlowCreep = carton.Creep where it <= 0.02

test "wherever the crosshead stops, the force under it never rises" (
  design: Design,
  slow_creep: SlowCreep,
) {
  // Rounding shows most where a carton creeps by about a nanometre in a tick.
  var frame = Frame(Design { ..design, creep: each(design.creep, slow_creep) })
  for _ in 0..300 {
    frame.drive(0.099997)
    for _ in 0..5 {
      before = frame.force
      frame.drive(0)
      expect frame.force <= before
    }
  }
}

test "an overload stops the crosshead in the tick that it's read, until it's reset" {
  var frame = Frame(steady)
  frame.set_limit(1000)
  for _ in 0..41 { frame.drive(0.1) }
  expect frame.force == 1000 and not frame.is_overloaded

  for _ in 0..10 { frame.drive(0.1) }
  expect frame.position == 4.2 and frame.is_overloaded

  frame.reset()
  expect frame.is_overloaded

  frame.drive(-0.1)
  frame.drive(0.1)
  expect frame.position == 4.1 and frame.is_overloaded

  frame.reset()
  frame.drive(0.1)
  expect frame.position == 4.2
}

test "lowering the limit below the force trips the interlock, and raising it doesn't clear it" {
  var frame = Frame(steady)
  for _ in 0..41 { frame.drive(0.1) }
  frame.set_limit(999.999)
  expect frame.is_overloaded

  frame.set_limit(5000)
  expect frame.is_overloaded
}
