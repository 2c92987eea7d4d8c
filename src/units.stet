// The press's units. They're exact decimals, so a test gives the same curve on every machine.

pub type Mm = Decimal(6)
pub type Newtons = Decimal(3)
pub type Kg = Decimal(3)
pub type Seconds = Decimal(2)
pub type Percent = Decimal(1)
pub type MmPerMinute = Decimal(3)
pub type NewtonsPerSecond = Decimal(3)

// The press moves and reads its load cell once in each tick of simulated time.
pub const tick: Seconds = 0.01
pub const ticks_per_minute = 6000

// How far the crosshead can travel.
pub const stroke: Mm = 100

// A distance down from the top of the stroke.
pub type Position = Mm where 0 <= it <= stroke

// A position less the frame's flex, which is at most 2 mm.
pub type Deflection = Mm where -2 <= it <= stroke

// A force between the plates. No carton pushes back harder than this.
pub type Force = Newtons where 0 <= it <= 20_000

// In N/mm, from the softest carton to the press's own frame.
pub type Stiffness = Int where 10 <= it <= 10_000

pub fn after_tick(time: Seconds) -> Seconds {
  time.checked_add(tick) else panic("no test lasts a billion years")
}

// How far a spring gives under a force.
pub fn give(force: Force, stiffness: Stiffness) -> Mm { Mm.units(force.units * 1000 / stiffness) }

// How hard a spring pushes back when it's squeezed.
pub fn spring_force(squeeze: Position, stiffness: Stiffness) -> Newtons {
  Newtons.units(squeeze.units * stiffness / 1000)
}

expect give(1000, 500) == 2
expect spring_force(2, 500) == 1000
