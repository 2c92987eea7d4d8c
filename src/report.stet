// Sums up the strengths of a lot's collapsed specimens. It's all in whole numbers, so each figure
// is rounded just once.
import ./lots { Specimens }
import ./specimen { Specimen }
import ./units { Force, Newtons }

pub data Report { collapsed: Size, mean: Newtons?, sd: Newtons?, min: Force?, max: Force? }

type Strengths = List<Force> where it.size <= lots.max_specimens

pub fn Report.new(lot: Specimens) -> Report {
  claim never panics

  strengths = Strengths(lot.filter_map(reported_strength))
  Report {
    collapsed: strengths.size,
    mean: mean(strengths),
    sd: standard_deviation(strengths),
    min: strengths.min(),
    max: strengths.max(),
  }
}

fn reported_strength(specimen: Specimen) -> Force? {
  if specimen.state() is :collapsed { specimen.found.best?.force } else { none }
}

fn mean(strengths: Strengths) -> Newtons? {
  // It's to the nearest 0.001 N, with halves going up.
  claim (result is none) == strengths.is_empty()
  claim if result is some(figure) {
    -strengths.size < 2 * (figure.units * strengths.size - strengths.sum().units) <= strengths.size
  }

  if strengths.is_empty() { return none }
  strengths.sum().div(strengths.size, :half_up)
}

// Of a sample, so it divides by N - 1.
fn standard_deviation(strengths: Strengths) -> Newtons? {
  count = strengths.size
  if count < 2 { return none }

  // Each distance from the mean is multiplied by the count, which keeps it whole.
  total = strengths.sum()
  var squares: i128 = 0
  for index, strength in strengths {
    // No such distance is over 100 times 20,000 N.
    invariant 0 <= squares <= index * 4_000_000_000_000_000_000

    distance = (strength * count - total).units
    squares += distance * distance
  }

  Newtons.units(rounded_root(squares, count * count * (count - 1)))
}

// The square root of a fraction, to the nearest whole number, with halves going up.
fn rounded_root(numerator: i128, denominator: Int) -> Int {
  require denominator > 0 and 0 <= numerator <= i128(denominator) * (Int.max_value() / 4)

  claim result >= 0 and 4 * numerator < (2 * result + 1) * (2 * result + 1) * denominator
  claim result == 0 or (2 * result - 1) * (2 * result - 1) * denominator <= 4 * numerator

  twice_root = Int(4 * numerator / denominator).isqrt()
  (twice_root + 1) / 2
}
