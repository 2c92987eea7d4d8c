fn Dips.push(edit self, forces: [Force]) {
  for force in forces { @observe(force, Push {}) }
}

fn pushed(forces: [Force]) -> Dips {
  var dips = Dips(threshold: 20)
  dips.push(forces)
  dips
}

test "a dip is a collapse from exactly the threshold" {
  expect not pushed([500, 1000, 800.001]).has_collapsed()
  expect pushed([500, 1000, 800]).has_collapsed()
}

test "a carton that hasn't been touched hasn't collapsed" {
  expect not pushed([]).has_collapsed()
  expect not pushed([0, 0]).has_collapsed()
}

test "small dips don't add up if the carton recovers between them" {
  expect not pushed([1000, 850, 990, 850, 990, 850]).has_collapsed()
}

test "the first dip that's recovered from is the buckle" {
  expect pushed([1000, 900, 998.999]).first_buckle is none
  expect pushed([1000, 900, 999]).first_buckle == Buckle { force: 1000, depth: 100 }
  expect pushed([1000, 991, 1200]).first_buckle is none
  expect pushed([1000, 900, 950, 1200, 1000, 1300]).first_buckle
    == Buckle { force: 1000, depth: 100 }
}

test "a dip of 1 N or less has to pass the peak" {
  expect pushed([50, 49, 49, 49.5, 50]).first_buckle is none
  expect pushed([50, 49, 50.001]).first_buckle == Buckle { force: 50, depth: 1 }
  expect pushed([50, 48.999, 49]).first_buckle == Buckle { force: 50, depth: 1.001 }
}

test "a dip under a lighter load only has to get back to that load" {
  var dips = pushed([1000, 999.5])
  dips.observe(800, push: none)
  dips.push([800, 700, 798.999])
  expect dips.first_buckle is none

  dips.push([799, 1100])
  expect dips.first_buckle == Buckle { force: 800, depth: 100.5 }
}

test "an interrupted dip still has to get back to where it began" {
  var dips = pushed([1000, 995])
  dips.observe(0, push: none)
  dips.push([995, 900, 998])
  expect dips.first_buckle is none

  dips.push([999])
  expect dips.first_buckle == Buckle { force: 1000, depth: 100 }
}

test "a dip that begins in short pushes under a lighter load fell from that load" {
  var dips = pushed([1000])
  pushes: List<List<Force>> = [[800, 799.4], [799.4, 798.8], [798.8, 700, 799]]
  for forces in pushes {
    dips.observe(500, push: none)
    dips.push(forces)
  }

  expect dips.first_buckle == Buckle { force: 800, depth: 100 }
}

test "interrupted dips under a lighter load don't add up if the carton recovers between them" {
  var dips = pushed([1000, each(1000, 999.5)])
  for _ in 0..100 {
    dips.observe(0, push: none)
    dips.push([500, 495])
  }

  expect dips.dip() <= 5.5 and dips.first_buckle is none
}

test "a dip outlasts an unloading, which adds nothing to it" {
  var dips = pushed([1000, 900])
  dips.observe(0, push: none)
  dips.push([100, 900])
  expect dips.dip() == 100 and not dips.has_collapsed()

  dips.push([800])
  expect dips.has_collapsed()
}

test "a push only leaves no loss if it ends on its load, and within 1 N of its top" {
  (force, is_on_load, left): (Force, Bool, Force) =
    each((999, true, 0), (999, false, 1), (998.999, true, 1.001))
  var dips = pushed([1000])
  dips.observe(force, Push { is_on_load })
  dips.observe(500, push: none)
  expect dips.dip() == left
}

test "a carton that gives way has lost all that's between its force and the peak" {
  (before, force, is_brisk, has_collapsed): (Force, Force, Bool, Bool) = each(
    (801, 800, true, true),
    (801, 800.001, true, false),
    (801, 800, false, false),
    (300, 300, true, true),
    (300, 300.001, true, false),
    (0, 0, true, false),
  )
  var dips = pushed([1000])
  dips.observe(before, push: none)
  dips.observe(force, Push { is_brisk })
  expect dips.has_collapsed() == has_collapsed
}

test "a wobble far below an earlier peak is only as deep as the wobble" {
  var dips = pushed([1000])
  dips.observe(300, push: none)
  for _ in 0..100 { dips.push([300, 290]) }
  expect dips.dip() == 10
}
