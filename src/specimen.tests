fn peak(test: Size, force: Force) -> Peak { Peak { test, force, deflection: 1 } }

// A specimen that has had one test.
pub fn tested(force: Force, is_collapse: Bool = true) -> Specimen {
  var specimen = Specimen {}
  specimen.found.record(peak(1, force), is_collapse)
  specimen
}

test "a specimen is unbroken once a test has ended, even one that never touched it" {
  var specimen = Specimen {}
  expect specimen.state() == :untested and specimen.found.best is none

  specimen.found.record(peak(1, 0), is_collapse: false)
  expect specimen.state() == :unbroken and specimen.found.best == peak(1, 0)
}

test "its strength is its highest peak, from the earliest test that reached it" {
  var specimen = Specimen {}
  specimen.found.record(peak(1, 500), is_collapse: false)
  specimen.found.record(peak(2, 900), is_collapse: false)
  specimen.found.record(peak(3, each(900, 899.999)), is_collapse: each(true, false))
  expect specimen.found.best == peak(2, 900)
}

test "the first collapse counts, and no later test does" {
  var specimen = Specimen {}
  specimen.found.record(peak(1, 500), is_collapse: false)
  specimen.found.record(peak(2, 900), is_collapse: true)
  specimen.found.record(peak(3, 3000), is_collapse: each(true, false))
  expect specimen.state() == :collapsed and specimen.found.best == peak(2, 900)
}

test "an excluded specimen's tests are still recorded" {
  var specimen = Specimen {}
  specimen.is_excluded = true
  specimen.found.record(peak(1, 500), is_collapse: true)
  expect specimen.state() == :excluded and specimen.found.best == peak(1, 500)

  specimen.is_excluded = false
  expect specimen.state() == :collapsed and specimen.found.best == peak(1, 500)
}
