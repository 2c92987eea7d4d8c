// Measures a carton's stiffness as the steepest stretch of its loading curve, which leaves out the
// slack before it and the buckling after it.
part proofs/gauge

import ./units { Deflection, Force, Mm, Newtons }

pub type NewtonsPerMm = Decimal(1)

// A stretch spans at least this much force, so that rounding doesn't show in its slope.
const least_rise: Newtons = 20

pub data Reading { force: Force, deflection: Deflection }

// One tick of the curve.
pub spec data Point { reading: Reading, is_unloading: Bool }

// Whether a stretch that began at `start` is still going: the force has stayed above it ever since,
// but by less than 20 N, and the press has taken none off.
spec fn is_open(curve: [Point], start: Int) -> Bool {
  0 <= start < curve.size and every later in start + 1..curve.size {
    0 < curve[later].reading.force - curve[start].reading.force < 20
      and not (curve[later].is_unloading
        and curve[later].reading.force < curve[later - 1].reading.force)
  }
}

// Whether a stretch from this reading to `end` is long enough to have a slope.
spec fn Reading.rises_to(self, end: Reading) -> Bool {
  end.force - @force >= 20 and end.deflection > @deflection
}

// Compares a figure with the slope from this reading to `end`. It's 0 if the figure is that slope
// to the nearest 0.1 N/mm, below 0 if the figure is lower, and above 0 if it's higher.
spec fn Reading.compare_slope(self, end: Reading, figure: NewtonsPerMm) -> Int {
  travel = (end.deflection - @deflection).units
  excess = figure.units * travel - (end.force - @force).units * 10_000
  if 2 * excess < -travel { -1 } else if 2 * excess > travel { 1 } else { 0 }
}

pub type Gauge {
  // Any reading can start a stretch. These are the ones that the force has stayed above since, but
  // not yet by `least_rise`. So their forces go up, and there are at most 20,000 of them.
  starts: Deque<Reading>,

  pub readonly steepest: NewtonsPerMm? = none,
  pub readonly curve: ProofOnly<List<Point>>,
}
  claim @curve.size > 0 and @starts.size > 0
  claim @starts[@starts.size - 1] == @curve[@curve.size - 1].reading
  claim is_rising(@starts.items())

  // It keeps the start of every stretch that's still going, and no others.
  claim every start in 0..@curve.size {
    if is_open(@curve, start) { @starts.items().has(@curve[start].reading) }
  }
  claim every kept in @starts.items() {
    any start in 0..@curve.size { is_open(@curve, start) and @curve[start].reading == kept }
  }

// Whether the figure is no more than 0.1% above this stiffness.
pub spec fn Gauge.is_within(self, stiffness: Int) -> Bool {
  if @steepest is some(figure) { figure.units * 100 <= stiffness * 1001 }
}

// Whether the force rose no more than a spring's would, apart from 3 nm and 0.001 N.
pub spec fn Reading.is_spring_to(self, end: Reading, stiffness: Int) -> Bool {
  (end.force - @force).units * 1000 <= ((end.deflection - @deflection).units + 3) * stiffness + 1000
}

pub fn Gauge.new(force: Force, deflection: Deflection) -> Gauge {
  claim result.steepest is none
  claim result.curve == [Point { reading: Reading { force, deflection }, is_unloading: false }]

  reading = Reading { force, deflection }
  Gauge { starts: Deque.of([reading]), curve: proof_only([Point { reading, is_unloading: false }]) }
}

pub fn Gauge.observe(edit self, force: Force, deflection: Deflection, is_unloading: Bool) {
  spec end = Reading { force, deflection }
  spec before = old @curve
  claim @curve == before + [Point { reading: end, is_unloading }]

  // The figure never drops, and it's as steep as every stretch that ends here, wherever it began.
  claim if old @steepest is some(earlier) { @steepest is some(figure) and figure >= earlier }
  claim every start in 0..before.size {
    if is_open(before, start) and before[start].reading.rises_to(end) {
      @steepest is some(figure) and before[start].reading.compare_slope(end, figure) >= 0
    }
  }

  // A new figure is the slope of one of them.
  claim @steepest == old @steepest or any start in 0..before.size {
    is_open(before, start)
      and before[start].reading.rises_to(end)
      and @steepest is some(figure)
      and before[start].reading.compare_slope(end, figure) == 0
  }

  // So a curve that's no steeper than a spring gives a figure that isn't either.
  claim every stiffness in 10..=5000 {
    if (old self).is_within(stiffness)
        and every point in before { force == 0 or point.reading.is_spring_to(end, stiffness) } {
      @is_within(stiffness)
    }
  } by {
    if @steepest is some(figure) {
      prove every point in before {
        if point.reading.rises_to(end)
            and point.reading.is_spring_to(end, stiffness)
            and point.reading.compare_slope(end, figure) == 0 {
          @is_within(stiffness)
        }
      } by {
        rounding_is_small(point.reading, end, figure, stiffness)
      }
    }
  }

  reading = Reading { force, deflection }
  proof what_stays_open(before, Point { reading, is_unloading })

  // No stretch goes on across force that was taken off. One does outlast what the carton loses by
  // itself, or else creep would break up every slow rise.
  if is_unloading and @starts.last() is some(last) and force < last.force { @starts.clear() }
  drop_undercut(edit @starts, force)
  measure_finished(edit @starts, edit @steepest, reading)
  @starts.push_back(reading)
  @curve = proof_only(@curve + [Point { reading, is_unloading }])
}

// Drops the starts that the force has come back down to.
fn drop_undercut(edit starts: Deque<Reading>, force: Force) {
  proved require is_rising(starts.items())

  spec all = old starts.items()
  claim is_rising(starts.items())
  claim every kept in starts.items() { all.has(kept) and kept.force < force }
  claim every start in all {
    if start.force < force { starts.items().has(start) }
  }

  while starts.last() is some(last) and force <= last.force {
    invariant starts.size <= all.size and starts.items() == all[..starts.size]

    starts.pop_back()
  }
}

// Measures the stretches that have risen far enough by `end`, and drops their starts.
fn measure_finished(edit starts: Deque<Reading>, edit steepest: NewtonsPerMm?, end: Reading) {
  proved require is_rising(starts.items())

  spec all = old starts.items()
  claim is_rising(starts.items())
  claim every kept in starts.items() { all.has(kept) and end.force - kept.force < 20 }
  claim every start in all {
    if end.force - start.force < 20 { starts.items().has(start) }
  }

  claim is_steepest(steepest, old steepest, all, end)

  while starts.first() is some(start) and end.force - start.force >= least_rise {
    invariant starts.size <= all.size and starts.items() == all[all.size - starts.size..]
    invariant is_steepest(steepest, old steepest, all[..all.size - starts.size], end)

    if start.slope_to(end) is some(slope) { steepest = max(steepest else slope, slope) }
    starts.pop_front()
  }
}

spec fn is_rising(readings: [Reading]) -> Bool {
  every i in 0..readings.size {
    every j in i + 1..readings.size { readings[i].force < readings[j].force }
  }
}

// Whether `figure` is the steepest of `earlier` and the stretches from these starts to `end`.
spec fn is_steepest(
  figure: NewtonsPerMm?,
  earlier: NewtonsPerMm?,
  starts: [Reading],
  end: Reading,
) -> Bool {
  slope = figure else return earlier is none and every start in starts { not start.rises_to(end) }
  slope >= (earlier else slope)
    and every start in starts {
      if start.rises_to(end) { start.compare_slope(end, slope) >= 0 }
    }
    and (figure == earlier
      or any start in starts { start.rises_to(end) and start.compare_slope(end, slope) == 0 })
}

fn Reading.slope_to(self, end: Reading) -> NewtonsPerMm? {
  claim never panics
  claim (result is not none) == (end.deflection > @deflection)
  claim if result is some(slope) { @compare_slope(end, slope) == 0 }

  travel = end.deflection - @deflection
  if travel <= 0 { return none }

  NewtonsPerMm.from_ratio((end.force - @force).units * 1000, travel.units, :half_even)
    else panic("the largest force over a nanometre fits")
}
