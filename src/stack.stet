// Works out how high a lot's boxes can be stacked.
import ./lots { Specimens }
import ./refusal { Refusal }
import ./specimen { Specimen }
import ./units { Force, Kg, Newtons }

pub type Mass = Kg where 0.001 <= it <= 1000
pub type Ratio = Decimal(2)
pub type Factor = Ratio where 1 <= it <= 20

const least_specimens = 3

// In N for each kg.
type Gravity = Decimal(5)
const gravity: Gravity = 9.80665

// `load` is what the bottom box bears, and `weakest` is a specimen's number.
pub data Stack { boxes: Int, load: Newtons, weakest: Int }

// Whether a stack has to allow for this specimen.
spec fn is_counted(specimen: Specimen) -> Bool {
  not specimen.is_excluded and specimen.found.best is not none
}

// Whether this is the first of the counted specimens with the lowest strength.
spec fn is_weakest(lot: [Specimen], index: Int) -> Bool {
  0 <= index < lot.size
    and is_counted(lot[index])
    and lot[index].found.best is some(lowest)
    and every other in 0..lot.size {
      if is_counted(lot[other]) and lot[other].found.best is some(peak) {
        peak.force > lowest.force or (peak.force == lowest.force and other >= index)
      }
    }
}

// The weight on the bottom box, in units of 1e-8 N.
spec fn exact_load(boxes: Int, mass: Mass) -> Int { (boxes - 1) * mass.units * 980_665 }

// Whether the bottom box's exact load, times the factor, isn't over this specimen's strength.
spec fn bears(specimen: Specimen, boxes: Int, mass: Mass, factor: Factor) -> Bool {
  specimen.found.best is some(peak)
    and exact_load(boxes, mass) * factor.units <= peak.force.units * 10_000_000
}

pub fn Stack.new(lot: Specimens, mass: Mass, factor: Factor) -> Stack {
  claim never panics
  claim succeeds == (lot.count(specimen => is_counted(specimen)) >= 3)

  // No counted specimen is trusted with more than its strength.
  claim if succeeds {
    result.boxes >= 1 and every specimen in lot {
      if is_counted(specimen) { bears(specimen, result.boxes, mass, factor) }
    }
  }

  // But one more box would be too much for the weakest.
  claim if succeeds {
    is_weakest(lot, result.weakest - 1)
      and not bears(lot[result.weakest - 1], result.boxes + 1, mass, factor)
  }

  // The load is shown to the nearest 0.001 N, with halves going up.
  claim if succeeds {
    -50_000 < result.load.units * 100_000 - exact_load(result.boxes, mass) <= 50_000
  }

  if lot.count(specimen => trusted_strength(specimen) is not none) < least_specimens {
    fail Refusal.too_few
  }

  (index, strength) = find_weakest(lot) else panic("three specimens are counted")

  // These are whole numbers of 1e-8 N and 1e-10 N, so no rounding can add a box.
  weight = mass.units * gravity.units
  above = strength.units * 10_000_000 / (weight * factor.units)
  load = Newtons.units((above * weight + 50_000) / 100_000)
  Stack { boxes: above + 1, load, weakest: index + 1 }
}

// Returns its index and its strength.
fn find_weakest(lot: Specimens) -> (Size, Force)? {
  claim is_found(result, lot)

  var weakest: (Size, Force)? = none
  for index, specimen in lot {
    strength = trusted_strength(specimen) else continue
    if weakest is not some((_, lowest)) or strength < lowest { weakest = (index, strength) }
  }

  weakest
}

spec fn is_found(weakest: (Size, Force)?, lot: [Specimen]) -> Bool {
  match weakest {
    some((index, strength)) => is_weakest(lot, index) and lot[index].found.best?.force == strength
    none => every specimen in lot { not is_counted(specimen) }
  }
}

fn trusted_strength(specimen: Specimen) -> Force? {
  match specimen.state() {
    :unbroken | :collapsed => specimen.found.best?.force
    :untested | :excluded => none
  }
}
