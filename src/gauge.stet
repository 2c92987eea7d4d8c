// Measures a carton's stiffness as the steepest stretch of its loading curve, which leaves out the
// slack before it and the buckling after it.
import ./units { Deflection, Force, Mm, Newtons }

pub type NewtonsPerMm = Decimal(1)

// A stretch spans at least this much force, so that rounding doesn't show in its slope.
const least_rise: Newtons = 20

data Reading { force: Force, deflection: Deflection }

pub type Gauge {
  // Any reading can start a stretch. These are the ones that the force has stayed above since, but
  // not yet by `least_rise`. So their forces go up, and there are at most 20,000 of them.
  starts: Deque<Reading>,

  pub readonly steepest: NewtonsPerMm? = none,
}

pub fn Gauge.new(force: Force, deflection: Deflection) -> Gauge {
  Gauge { starts: Deque.of([Reading { force, deflection }]) }
}

pub fn Gauge.observe(edit self, force: Force, deflection: Deflection, is_unloading: Bool) {
  // No stretch goes on across force that was taken off. One does outlast what the carton loses by
  // itself, or else creep would break up every slow rise.
  if is_unloading and @starts.last() is some(last) and force < last.force { @starts.clear() }
  while @starts.last() is some(last) and force <= last.force { @starts.pop_back() }

  while @starts.first() is some(start) and force - start.force >= least_rise {
    @measure(force - start.force, deflection - start.deflection)
    @starts.pop_front()
  }

  @starts.push_back(Reading { force, deflection })
}

fn Gauge.measure(edit self, rise: Force, travel: Mm) {
  if travel <= 0 { return }

  slope = NewtonsPerMm.from_ratio(rise.units * 1000, travel.units, :half_even)
    else panic("the largest force over a nanometre fits")
  @steepest = max(@steepest else slope, slope)
}

test "the steepest stretch counts, once the force has risen enough to measure one" {
  var gauge = Gauge(0, 0)
  gauge.observe(19, 1, is_unloading: false)
  expect gauge.steepest is none

  gauge.observe(40, 2, is_unloading: false)
  gauge.observe(540, 3, is_unloading: false)
  gauge.observe(640, 4, is_unloading: false)
  expect gauge.steepest == 500
}
