fn Dips.push(edit self, forces: [Force]) {
  for force in forces { @observe(force, is_pushing: true) }
}

fn pushed(forces: [Force]) -> Dips {
  var dips = Dips(threshold: 20)
  dips.push(forces)
  dips
}

test "a dip is a collapse from exactly the threshold" {
  expect not pushed([500, 1000, 800.001]).has_collapsed()
  expect pushed([500, 1000, 800]).has_collapsed()
}

test "a carton that hasn't been touched hasn't collapsed" {
  expect not pushed([]).has_collapsed()
  expect not pushed([0, 0]).has_collapsed()
}

test "small dips don't add up if the carton recovers between them" {
  expect not pushed([1000, 850, 990, 850, 990, 850]).has_collapsed()
}

test "the first dip that's recovered from is the buckle" {
  expect pushed([1000, 900, 1000]).first_buckle is none
  expect pushed([1000, 991, 1200]).first_buckle is none
  expect pushed([1000, 900, 950, 1200, 1000, 1300]).first_buckle
    == Buckle { force: 1000, depth: 100 }
}

test "a dip outlasts an unloading, which adds nothing to it" {
  var dips = pushed([1000, 900])
  dips.observe(0, is_pushing: false)
  dips.push([100, 900])
  expect dips.dip() == 100 and not dips.has_collapsed()

  dips.push([800])
  expect dips.has_collapsed()
}

test "a wobble far below an earlier peak is only as deep as the wobble" {
  var dips = pushed([1000])
  dips.observe(300, is_pushing: false)
  for _ in 0..100 { dips.push([300, 290]) }
  expect dips.dip() == 10
}
