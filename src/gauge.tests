test "the steepest stretch counts, once the force has risen enough to measure one" {
  var gauge = Gauge(0, 0)
  gauge.observe(19, 1, is_unloading: false)
  expect gauge.steepest is none

  gauge.observe(40, 2, is_unloading: false)
  gauge.observe(540, 3, is_unloading: false)
  gauge.observe(640, 4, is_unloading: false)
  expect gauge.steepest == 500
}

test "a stretch needs a rise of exactly 20 N, and some travel" {
  (force, deflection, figure): (Force, Deflection, NewtonsPerMm?) =
    each((119.999, 2, none), (120, 2, 20), (120, 1, none), (120, 4, 6.7))
  var gauge = Gauge(100, 1)
  gauge.observe(force, deflection, is_unloading: false)
  expect gauge.steepest == figure
}
