// A made-up carton: a spring that dents whenever it's pushed past its strength, and creeps.
//
//   force |         buckle       peak
//         |            /\       /\
//         |           /   \   /    \
//         |          /     dip       \
//         |         /                  \________ wreck
//         | slack__/
//         +----------------------------------------- deflection
import ./units { Force, Mm, MmPerMinute, Newtons, Percent, Position, give, spring_force }

pub const max_stiffness = 5000

// No carton creeps further than this in one tick. It's the fastest `Creep`, rounded up.
pub const max_creep: Mm = 0.000167

pub type Slack = Mm where 0 <= it <= 20
pub type WallStiffness = Int where 10 <= it <= max_stiffness
pub type Strength = Newtons where 100 <= it <= 20_000
pub type Dip = Percent where 0 <= it <= 75
pub type Creep = MmPerMinute where 0 <= it <= 1

pub data Design {
  slack: Slack,              // how far the flaps flatten before the walls take the load
  stiffness: WallStiffness,  // in N/mm
  buckle: Strength,          // the force at which the walls first bow
  dip: Dip,                  // how much of that force is lost before the corners take over
  peak: Strength,            // the force at which the corners fail
  creep: Creep,              // how fast it would creep under the most that it can bear
}

pub table preset(name: Str) -> Design? {
  "mailer"      => Design { slack: 1, stiffness: 150, buckle: 500, dip: 0, peak: 700, creep: 0.3 }
  "single-wall" => single_wall
  "double-wall" => Design { slack: 3, stiffness: 900, buckle: 4200, dip: 15, peak: 6500, creep: 0.2 }
  "damp"        => Design { slack: 2, stiffness: 300, buckle: 1000, dip: 5, peak: 1500, creep: 1 }
  "crate"       => Design { slack: 0.5, stiffness: 5000, buckle: 18_000, dip: 0, peak: 20_000, creep: 0 }
  else          => none
}

pub const single_wall: Design = Design {
  slack: 2,
  stiffness: 500,
  buckle: 1800,
  dip: 8,
  peak: 3000,
  creep: 0.3,
}

// The softest and strongest design has a curve that goes on far beyond the press's stroke.
const longest_curve: Mm = 15_000

// A corner of the curve that's drawn above.
data Knot { deflection: Mm, force: Force } where deflection >= 0

// The curve never turns back, and nowhere rises more steeply than the stiffest carton, at 0.005 N
// for each nanometre. Only its second rise can be so small that rounding leaves it no width.
spec fn is_gradual(knots: [Knot; 5]) -> Bool {
  0 < knots[0].deflection <= knots[1].deflection - 0.000004
    and knots[0].force.units <= 5 * knots[0].deflection.units + 4
    and knots[2].force <= knots[1].force
    and knots[4].force <= knots[3].force
    and knots[0].leads_to(knots[1])
    and knots[1].leads_to(knots[2])
    and knots[2].leads_to(knots[3])
    and knots[3].leads_to(knots[4])
}

spec fn Knot.leads_to(self, to: Knot) -> Bool {
  @deflection <= to.deflection
    and (to.force - @force).units <= 5 * (to.deflection - @deflection).units + 4
}

// No corner is higher than the load at which the design creeps at its full rate.
spec fn Design.covers(self, knots: [Knot; 5]) -> Bool {
  every knot in knots { knot.force <= max(@buckle, @peak) }
}

fn Design.knots(self) -> [Knot; 5] {
  claim is_gradual(result) and @covers(result)

  seating = share(@buckle, 2)
  seated = Knot { deflection: @slack + give(seating, @stiffness), force: seating }
  buckled = Knot { deflection: @slack + give(@buckle, @stiffness), force: @buckle }
  dipped = buckled.on_to(share(@buckle, 100 - @dip), @stiffness)
  peaked = dipped.on_to(@peak, @stiffness)
  wrecked = peaked.on_to(share(@peak, 20), @stiffness)
  [seated, buckled, dipped, peaked, wrecked]
}

fn share(force: Force, percent: Percent) -> Force {
  require 0 <= percent <= 100

  Newtons.units(force.units * percent.units / 1000)
}

// Once the walls have bowed, the force rises and falls at half of the carton's stiffness.
fn Knot.on_to(self, force: Force, stiffness: WallStiffness) -> Knot {
  require @deflection <= longest_curve

  Knot { deflection: @deflection + give((force - @force).abs(), stiffness) * 2, force }
}

// The force on the straight line from this knot to the next.
fn Knot.force_toward(self, to: Knot, deflection: Position) -> Force {
  require 0 <= @deflection <= deflection < to.deflection

  claim result <= max(@force, to.force)

  rise = (to.force - @force).units * (deflection - @deflection).units
  @force + Newtons.units(rise / (to.deflection - @deflection).units)
}

pub type Carton {
  pub readonly design: Design,
  knots: [Knot; 5],

  // How much shorter the carton is than when it was new.
  pub readonly dent: Position = 0,

  // Creep that hasn't yet added up to a nanometre of dent.
  crept_picometres: Picometres = 0,
}
  claim is_gradual(@knots) and @design.covers(@knots)

  // A dent never comes out.
  claim every method { @dent >= old @dent and @design == old @design }

type Picometres = Int where 0 <= it < 1000

// Claims give the walls' forces in millionths of a newton, which keeps them exact. This is how much
// harder the walls push back when they're squeezed by this much more.
pub spec fn Carton.force_over(self, distance: Mm) -> Int { distance.units * @design.stiffness }

// The force that the walls would give if they never dented any further.
pub spec fn Carton.elastic_force(self, deflection: Mm) -> Int { @force_over(deflection - @dent) }

// How far that can stay above a force that the carton has just borne. If it dented, `bear` leaves
// it a nanometre of extra spring. If not, the force was only rounded down, by under 0.001 N.
pub spec fn Carton.rounding(self) -> Int { max(@force_over(0.000001), 999) }

pub fn Carton.new(design: Design) -> Carton { Carton { design, knots: design.knots() } }

// The most that the carton can bear at this deflection.
pub fn Carton.strength_at(self, deflection: Position) -> Force {
  claim result <= max(@design.buckle, @design.peak)

  var from = Knot { deflection: 0, force: 0 }
  for to in @knots {
    if deflection < to.deflection { return from.force_toward(to, deflection) }
    from = to
  }

  from.force
}

// How hard the carton would push back on a plate at this deflection.
pub fn Carton.force_at(self, deflection: Position) -> Force {
  // A dent is real: the carton doesn't touch a plate that's above it.
  claim if deflection <= @dent { result == 0 }

  // It never pushes back harder than a spring of its stiffness would.
  claim if result > 0 { result.units * 1000 <= @elastic_force(deflection) }

  // It only gives less than that spring, apart from rounding, if that's all that it can bear.
  claim result == @strength_at(deflection)
    or @elastic_force(deflection) < result.units * 1000 + 1000

  if deflection <= @dent { return 0 }
  min(spring_force(deflection - @dent, @design.stiffness), @strength_at(deflection))
}

// One more nanometre adds next to no force, so the plate can always come to rest on the carton.
pub proof fn Carton.has_no_jump(self, deflection: Position) {
  require deflection < units.stroke

  claim @force_at(deflection + Mm.units(1)) <= @force_at(deflection) + 0.01

  origin = Knot { deflection: 0, force: 0 }
  origin.line_is_gradual(@knots[0], deflection)
  @knots[0].line_is_gradual(@knots[1], deflection)
  @knots[1].line_is_gradual(@knots[2], deflection)
  @knots[2].line_is_gradual(@knots[3], deflection)
  @knots[3].line_is_gradual(@knots[4], deflection)
}

proof fn Knot.line_is_gradual(self, to: Knot, deflection: Position) {
  require @leads_to(to) and deflection < units.stroke

  spec next = deflection + Mm.units(1)
  claim if @deflection <= deflection < to.deflection {
    spec next_force = if next < to.deflection { @force_toward(to, next) } else { to.force }
    next_force <= @force_toward(to, deflection) + 0.009
      and if to.deflection - @deflection >= 0.000004 {
        next_force <= @force_toward(to, deflection) + 0.006
      }
  }

  claim if next == @deflection < to.deflection { @force_toward(to, next) == @force }

  if to.deflection - @deflection >= 0.000004 and @deflection <= deflection {
    spec width = (to.deflection - @deflection).units
    rounded_slope_is_gradual((to.force - @force).units, width, (deflection - @deflection).units)
  }
}

proof fn rounded_slope_is_gradual(rise: Int, width: Int, along: Int) {
  require width > 0 and rise <= 6 * width and along >= 0

  claim rise * (along + 1) / width <= rise * along / width + 6
  claim if along + 1 == width { rise <= rise * along / width + 6 }
}

// Spends one tick under a plate at this deflection.
pub fn Carton.bear(edit self, deflection: Position) {
  // It dents until that spring gives no more than it did, apart from rounding.
  claim @elastic_force(deflection) <= (old self).force_at(deflection).units * 1000 + @rounding()

  // It dents no further than that, apart from creep.
  claim {
    spec force = (old self).force_at(deflection)
    force == 0 or @elastic_force(deflection) >= force.units * 1000 - @force_over(max_creep)
  }

  if deflection <= @dent { return }
  force = @force_at(deflection)

  // `give` rounds down. Without the extra nanometre, denting would itself take off a little force.
  spring_back = give(@strength_at(deflection), @design.stiffness) + Mm.units(1)
  crushed = max(@dent, deflection - spring_back)

  crept = @crept_picometres + @design.picometres_per_tick(force)
  @crept_picometres = crept % 1000
  @dent = min(crushed + Mm.units(crept / 1000), deflection)
}

// Creep goes with the fourth power of the load, so half the load creeps a sixteenth as fast.
fn Design.picometres_per_tick(self, force: Force) -> Int {
  claim if force <= max(@buckle, @peak) { 0 <= result < max_creep.units * 1000 }

  full_rate = @creep.units * 1_000_000 / units.ticks_per_minute
  full_load = 10_000
  load = force.units * full_load / max(@buckle, @peak).units
  squared = load * load / full_load
  full_rate * squared / full_load * squared / full_load
}
