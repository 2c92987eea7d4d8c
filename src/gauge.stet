// Measures a carton's stiffness as the steepest stretch of its loading curve, which leaves out the
// slack before it and the buckling after it.
import ./units { Deflection, Force, Newtons }

pub type NewtonsPerMm = Decimal(1)

// A stretch spans at least this much force, so that rounding doesn't show in its slope.
const least_rise: Newtons = 20

// `force` and `deflection` are where the present stretch began.
pub type Gauge { force: Force, deflection: Deflection, pub readonly steepest: NewtonsPerMm? = none }

pub fn Gauge.new(force: Force, deflection: Deflection) -> Gauge { Gauge { force, deflection } }

pub fn Gauge.observe(edit self, force: Force, deflection: Deflection) {
  (rise, travel) = (force - @force, deflection - @deflection)
  if rise < least_rise or travel <= 0 { return }

  slope = NewtonsPerMm.from_ratio(rise.units * 1000, travel.units, :half_even)
    else panic("the largest force over a nanometre fits")
  @steepest = max(@steepest else slope, slope)
  @force = force
  @deflection = deflection
}

test "the steepest stretch counts, once the force has risen enough to measure one" {
  var gauge = Gauge(0, 0)
  gauge.observe(19, 1)
  expect gauge.steepest is none

  gauge.observe(40, 2)
  gauge.observe(540, 3)
  gauge.observe(640, 4)
  expect gauge.steepest == 500
}
