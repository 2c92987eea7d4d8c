// The lemmas behind the gauge's claims.
part of gauge

proof fn what_stays_open(curve: [Point], next: Point) {
  require curve.size > 0

  spec is_cut = next.is_unloading and next.reading.force < curve[curve.size - 1].reading.force
  claim is_open(curve + [next], curve.size)
  claim every start in 0..curve.size {
    spec rise = next.reading.force - curve[start].reading.force
    is_open(curve + [next], start) == (is_open(curve, start) and not is_cut and 0 < rise < 20)
      and if is_open(curve, start) and rise >= 20 { not is_cut }
  }
}

// A stretch is long enough that 3 nm and 0.001 N come to less than 0.1% of its slope.
proof fn rounding_is_small(start: Reading, end: Reading, figure: NewtonsPerMm, stiffness: Int) {
  require 10 <= stiffness <= 5000 and start.rises_to(end) and start.is_spring_to(end, stiffness)
  require start.compare_slope(end, figure) == 0

  claim figure.units * 100 <= stiffness * 1001

  spec travel = (end.deflection - start.deflection).units
  spec excess = figure.units - 10 * stiffness
  prove (2 * excess - 1) * travel <= 60 * stiffness + 20_000
}
