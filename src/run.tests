import ./carton { Design, single_wall, steady }
import ./replies

// A single-wall carton with as much creep as is allowed.
const creeping_wall: Design = Design { ..single_wall, creep: 1 }

// It buckles at 1000 N, dips to 900 N, and soon creeps that far.
const creeper: Design = Design {
  slack: 0,
  stiffness: 5000,
  buckle: 1000,
  dip: 10,
  peak: 1100,
  creep: 1,
}

const crush: Step = :once(:ramp_position(100, 60))

fn never_early(_run: Run, _frame: Frame) -> Bool { false }

fn ignore_tick(_run: Run, _frame: Frame) {}

// Runs a test until it ends or `until` is true, and calls `each_tick` after each tick.
fn run_on(
  edit frame: Frame,
  take steps: List<Step>,
  threshold: Threshold = 20,
  until: fn(Run, Frame) -> Bool = never_early,
  each_tick: fn(Run, Frame) = ignore_tick,
) -> Run {
  var run = Run(Plan { steps, settings: Settings { threshold } }, frame)
  while run.ending is none and not until(run, frame) {
    run.tick(edit frame)
    each_tick(run, frame)
  }

  run
}

fn run_with(design: Design, take steps: List<Step>, threshold: Threshold = 20) -> Run {
  var frame = Frame(design)
  run_on(edit frame, steps, threshold)
}

test "a crush goes through the buckle, and ends at the collapse" {
  run = run_with(steady, [each(crush, :once(:ramp_force(5000, 100)))])
  expect run.ending == :collapse
  expect 2997 < run.dips.peak <= 3000 and 2380 < run.dips.force() <= 2400
  expect (run.peak_deflection - 11.552).abs() < 0.011
  expect run.dips.first_buckle is some(buckle)
    and 1797 < buckle.force <= 1800
    and 135 < buckle.depth <= 144
}

test "the threshold decides whether a dip of 8% is a collapse" {
  expect run_with(steady, [crush], threshold: 8.1).dips.peak > 2990
  expect run_with(steady, [crush], threshold: 7.8).dips.peak <= 1800
}

test "the stiffness is the carton's own, without the frame's" (stiffness: carton.WallStiffness) {
  design = Design { ..steady, stiffness, buckle: 500, peak: 600 }
  measured = run_with(design, [crush]).gauge.steepest else panic("there's no stiffness")
  expect (F64(measured) / F64(stiffness) - 1.0).abs() < 0.001
}

fn Run.shows_stiffness(self, stiffness: Int) -> Bool {
  @gauge.steepest is some(measured) and (F64(measured) / F64(stiffness) - 1.0).abs() <= 0.005
}

test "a buckled carton that's reloaded shows its whole stiffness" {
  var frame = Frame(single_wall)
  _ = run_on(edit frame, [:once(:ramp_force(2000, 100))])
  run = run_on(edit frame, [:once(:ramp_force(100, 100)), :once(:ramp_position(50, 12.7))])
  expect run.ending == :collapse and run.step == 1 and (run.dips.peak - 3000).abs() <= 1
  expect run.shows_stiffness(500) and run.dips.first_buckle is none
}

test "a small reload shows the stiffness, without the air or the relaxing before it" {
  var frame = Frame(single_wall)
  _ = run_on(edit frame, [:once(:ramp_force(1500, 500))])
  (before, to): (Leg, servo.Load) =
    each((:ramp_position(0, 600), 26), (:hold(:position, 200), 1498))
  expect run_on(edit frame, [:once(before), :once(:ramp_force(to, 500))]).shows_stiffness(500)
}

test "a rise counts when it's paused, or so slow that creep makes it waver" {
  var frame = Frame(single_wall)
  _ = run_on(edit frame, [:once(:ramp_force(600, 500))])
  crawl: Leg = :ramp_position(frame.position + 0.03, 0.005)
  between: Leg = each(:hold(:position, 1), :hold(:force, 1), crawl)
  steps: List<Step> = [:once(:ramp_force(612, 100)), :once(between), :once(:ramp_force(625, 100))]
  expect run_on(edit frame, steps).gauge.steepest is some(measured) and 450 < measured <= 500
}

test "unloading parts two small rises, even if creep keeps the crosshead going down" {
  var frame = Frame(creeping_wall)
  _ = run_on(edit frame, [:once(:ramp_force(2500, 500))])
  steps: List<Step> = [
    :once(:ramp_force(2515, 100)),
    :once(:ramp_force(2510, 1)),
    :once(:ramp_force(2525, 100)),
  ]
  expect run_on(edit frame, steps).gauge.steepest is none
}

test "a cycle runs its legs the given number of times" {
  run = run_with(steady, [:cycle(:ramp_position(5, 600), :ramp_position(0, 300), 3)])
  expect run.ending == :completed and run.time == 4.5
}

test "unloading and relaxing aren't a collapse, however much force they take off" {
  easing: Step = each(
    :cycle(:ramp_force(0, 5000), :ramp_force(2500, 5000), 5),
    :cycle(:ramp_position(0, 600), :ramp_position(10, 600), 5),
    :once(:hold(:position, 120)),
    :once(:ramp_force(2400, 2)),  // This is so slow that creep keeps the crosshead going down.
  )
  steps: List<Step> = [:once(:ramp_force(2500, 500)), easing, :once(:hold(:force, 10))]
  expect run_with(Design { ..creeping_wall, dip: 0 }, steps, threshold: 1).ending == :completed
}

test "a carton creeps to collapse under a load that it bore at first" {
  holding: Leg = each(:hold(:force, 3600), :ramp_force(0, 0.1))
  run = run_with(creeping_wall, [:once(:ramp_force(2700, 500)), :once(holding)])
  expect run.ending == :collapse and run.step == 1 and 200 < run.time < 300
}

test "a carton that creeps away faster than the plate comes down has collapsed" {
  run = run_with(creeping_wall, [:once(:ramp_force(2900, 500)), :once(:ramp_position(20, 0.01))])
  expect run.ending == :collapse and 2310 < run.dips.force() < 2320
}

test "a collapse is found when it's spread over many small pushes" {
  pause: Leg = each(:hold(:position, 1), :ramp_position(0, 600))
  var steps = List<Step>()
  for depth in 1..30 {
    steps += [:once(:ramp_position(Mm(depth), 600)), :once(pause)]
  }

  run = run_with(single_wall, steps)
  expect run.ending == :collapse and 2350 < run.dips.force() <= 2400
}

test "strength that creep took while the press stood still counts once the carton gives way" {
  (threshold, left): (Threshold, units.Force) = each((20, 2400), (78, 660))
  steps: List<Step> = [:once(:ramp_position(12, 60)), :once(:hold(:position, 120)), crush]
  run = run_with(creeping_wall, steps, threshold)
  expect run.ending == :collapse and left - 5 < run.dips.force() <= left
}

test "a force that can't be reached ends the test at the bottom of the stroke" {
  run = run_with(steady, [:once(:ramp_force(5000, 1000))], threshold: 100)
  expect run.ending == :end_of_stroke
}

test "after an overload, a test may back off but ends when it would push again" {
  var frame = Frame(single_wall)
  frame.set_limit(1000)
  expect run_on(edit frame, [crush]).ending == :overload
  expect 1000 < frame.force < 1005

  backing_off: Leg = each(:ramp_position(3, 60), :ramp_force(400, 100))
  run = run_on(edit frame, [:once(backing_off), crush])
  expect run.ending == :overload and run.step == 1 and frame.force < 500
}

type Stiff = Int where 2000 <= it <= carton.max_stiffness
type Share = units.Percent where 1 <= it <= 95

// Strong enough not to creep to a collapse in the second or so that the steps below take.
type Sturdy = units.Newtons where 1000 <= it <= 5000

test "a load at the limit is reached, and doesn't overload the press then or afterward" (
  stiffness: Stiff,
  buckle: Sturdy,
  share: Share,
  creep: carton.Creep,
) {
  // Over half of its peak, it has buckled and is being dented.
  design = Design { slack: 0, stiffness, buckle, dip: 0, peak: buckle * 2, creep }
  limit = units.Newtons.units(design.peak.units * share.units / 1000)
  var frame = Frame(design)
  frame.set_limit(limit)
  ramp: Leg = :ramp_force(limit, 5000)
  steps: List<Step> = each(
    [:once(ramp), :once(:hold(:force, 0.2))],
    [:cycle(ramp, :ramp_force(limit - 1, 10), 3), :once(ramp), :once(:hold(:position, 0.2))],
  )
  run = run_on(edit frame, steps)
  expect run.ending == :completed and limit - 1 <= run.dips.peak <= limit

  for _ in 0..100 { frame.drive(0) }
  expect not frame.is_overloaded
}

type Depth = Mm where 0.1 <= it <= 1

test "a force step that begins with the force right at the limit doesn't pass it" (
  design: Design,
  depth: Depth,
) {
  var frame = Frame(design)
  _ = run_on(edit frame, [:once(:ramp_position(design.slack + depth, 600))], threshold: 100)
  limit = max(frame.force, 1)
  frame.set_limit(limit)
  leg: Leg = each(:hold(:force, 1), :ramp_force(limit - 0.001, 0.001))
  _ = run_on(edit frame, [:once(leg)], until: (run, _) => run.time >= 1)
  expect not frame.is_overloaded
}

// It relaxes at nearly 55 N/s, which is as fast as any carton does.
fn overloaded_creeper() -> Frame {
  var frame = Frame(Design { ..creeper, dip: 0 })
  frame.set_limit(1090)
  expect run_on(edit frame, [:once(:ramp_position(1, 12.7))]).ending == :overload
  frame
}

type Tenths = Int where 0 <= it <= 10

test "an overloaded press backs off to a force at any rate" (rate: servo.LoadRate, tenths: Tenths) {
  var frame = overloaded_creeper()
  to: servo.Load = units.Newtons(880 + tenths * 20)
  run = run_on(edit frame, [:once(:ramp_force(to, rate))])
  expect run.ending == :completed and (frame.force - to).abs() <= 1
}

test "an overloaded press ends a test whose ramp it would have to push to finish" {
  var frame = overloaded_creeper()
  run = run_on(edit frame, [:cycle(:ramp_force(1080, 100), :ramp_force(1080, 100), 10)])
  expect run.ending == :overload and 1078 < frame.force < 1079
}

type Move = to_position(Tenths) | to_force(Tenths) | hold(servo.Mode)

fn Move.step(self) -> Step {
  match self {
    :to_position(tenths) => :once(:ramp_position(Mm(tenths), 300))
    :to_force(tenths) => :once(:ramp_force(units.Newtons(tenths * 270), 2000))
    :hold(mode) => :once(:hold(mode, 1))
  }
}

test "no sequence makes a dip of 8% into one of 9%, or hides the real collapse" (moves: [Move; 8]) {
  run = run_with(single_wall, moves.map(move => move.step()) + [crush], threshold: 9)
  expect run.ending == :collapse and run.step == moves.size
  expect 2990 < run.dips.peak <= 3000 and 2715 < run.dips.force() <= 2730
}

// Eases the load down from `from`, and holds it for a second on each stair.
fn stairs(from: Int, count: Int, drop: Int) -> List<Step> {
  var steps = List<Step>()
  for stair in 0..count {
    steps += [:once(:ramp_force(units.Newtons(from - stair * drop), 500)), :once(:hold(:force, 1))]
  }

  steps
}

test "the force's lag behind creep doesn't add up to a collapse or a buckle" {
  holds: List<Step> = [:once(:hold(:position, 0.1)), :once(:hold(:force, 0.5))]
  many_holds = each(stairs(2800, 100, 2), List.filled(100, holds).join([]))
  steps = [Step.once(:ramp_force(2800, 500))] + many_holds + [crush]
  run = run_with(Design { ..creeping_wall, dip: 0 }, steps, threshold: 1)
  expect run.ending == :collapse and run.step == steps.size - 1
  expect run.dips.first_buckle is none
}

// How many newtons each force step is from the one before, and what the press holds afterward.
data Stair { rise: SmallRise, hold: servo.Mode }
type SmallRise = Int where -3 <= it <= 1

test "no force steps make a sound carton collapse or buckle" (moves: [Stair; 10]) {
  // It's so weak that the lag of four holds would be 1% of its load.
  var frame = Frame(Design { ..creeper, stiffness: 1000, buckle: 100, dip: 0, peak: 100 })
  var load = 80, steps: List<Step> = [:once(:ramp_force(80, 5000))]
  for Stair { rise, hold } in moves {
    load = min(load + rise, 80)
    steps += [:once(:ramp_force(units.Newtons(load), 5000)), :once(:hold(hold, 0.15))]
  }

  run = run_on(edit frame, steps + [:once(:ramp_force(85, 5000))], threshold: 1)
  expect run.ending == :completed and run.dips.first_buckle is none
}

test "dips that a creeping carton recovers from don't add up to a collapse" {
  // A rehearsal finds the position of each crawl, which loses about 5 N.
  design = Design { ..creeping_wall, dip: 0 }
  var frame = Frame(design), steps: List<Step> = [:once(:ramp_force(2800, 500))]
  _ = run_on(edit frame, steps)
  reload: List<Step> = [:once(:ramp_force(2000, 5000)), :once(:ramp_force(2600, 5000))]
  for _ in 0..10 {
    _ = run_on(edit frame, reload)
    crawl: Step = :once(:ramp_position(frame.position + 0.002, 0.1))
    _ = run_on(edit frame, [crawl])
    steps += reload + [crawl]
  }

  run = run_with(design, steps, threshold: 1)
  expect run.ending == :completed and 3 < run.dips.dip() < 7
}

// Where a force ramp goes, in tens of newtons. They're close, so that rises fall on both sides of
// 20 N.
type Target = Int where 1 <= it <= 6

// The most that the force gains without falling back on the way.
fn longest_rise(forces: [units.Force]) -> units.Newtons {
  var longest: units.Newtons = 0, foot = forces[0]
  for i in 1..forces.size {
    if forces[i] < forces[i - 1] { foot = forces[i] }
    longest = max(longest, forces[i] - foot)
  }

  longest
}

test "a test shows the stiffness just if its own force rose by 20 N, whatever came before" (
  stiffness: carton.WallStiffness,
  earlier: [Target; 2],
  targets: [Target; 4],
) {
  var frame = Frame(Design { ..steady, stiffness, slack: 0 })
  _ = run_on(edit frame, earlier.map(tens => Step.once(:ramp_force(units.Newtons(tens * 10), 500))))

  steps = targets.map(tens => Step.once(:ramp_force(units.Newtons(tens * 10), 500)))
  var forces: List<units.Force> = [frame.force]
  run = run_on(edit frame, steps, each_tick: (_, now) => forces.push(now.force))
  if longest_rise(forces) >= 20 {
    expect run.shows_stiffness(stiffness)
  } else {
    expect run.gauge.steepest is none
  }
}

test "no test makes a carton look stiffer than it is" (design: Design, plans: [[Move; 3]; 2]) {
  var frame = Frame(design)
  for moves in plans {
    run = run_on(
      edit frame,
      moves.map(move => move.step()),
      until: (so_far, _) => so_far.time >= 10,
    )
    if run.gauge.steepest is some(measured) {
      expect F64(measured) <= F64(design.stiffness) * 1.001
    }
  }
}

type HeavyLoad = Int where 920 <= it <= 995

test "a carton that buckles and bears its load again is reported, whatever it bore before" (
  earlier: HeavyLoad,
  later: HeavyLoad,
) {
  load: servo.Load = units.Newtons(later)
  lead_in: List<Step> = [
    :once(:ramp_force(units.Newtons(earlier), 5000)),
    :once(each(:hold(:force, 0.1), :hold(:position, 0.1), :ramp_position(0, 600))),
    :once(:ramp_force(load, 5000)),
  ]
  bearing: Step = each(
    :once(:hold(:force, 60)),
    :once(:ramp_force(load - 0.1, 0.001)),
    :cycle(:ramp_force(load - 5, 5000), :ramp_force(load, 5000), 1000),
  )

  // This stops before the corners fail, at 0.32 mm.
  var frame = Frame(creeper), lowest: units.Force = load
  run = run_on(
    edit frame,
    lead_in + [bearing],
    until: (_, now) => now.deflection() >= 0.3,
    each_tick: (so_far, now) => {
      if so_far.step == lead_in.size { lowest = min(lowest, now.force) }
    },
  )

  expect run.ending is none
  expect run.dips.first_buckle is some(buckle)
    and load - 5 <= buckle.force <= load + 1
    and (buckle.force - buckle.depth - lowest).abs() <= 1
}

// All that a test shows apart from its step numbers: each tick's readings, and then its result.
fn report_on(take frame: Frame, take steps: List<Step>) -> List<Text> {
  var lines = List<Text>()
  run = run_on(edit frame, steps, each_tick: (so_far, now) => {
    lines.push("{so_far.time} {now.position} {now.force}")
  })

  lines + replies.outcome(1, run)
    .words()
    .filter(word => not word.starts_with("step="))
    .map(word => copy word)
}

type Ticks = Int where 1 <= it <= 10
type ShortWait = Int where 1 <= it <= 20

test "splitting a force hold changes nothing, even in a buckle or a collapse" (
  newtons: HeavyLoad,
  ticks: Ticks,
  seconds: ShortWait,
) {
  load: servo.Load = units.Newtons(newtons)
  var frame = Frame(creeper)
  _ = run_on(edit frame, [:once(:ramp_force(load - 5, 5000))])
  before: List<Step> = each(
    [],
    [:once(:ramp_force(load, 5000))],
    [:cycle(:ramp_force(500, 5000), :ramp_force(load, 5000), 2)],
    [:once(:ramp_position(frame.position + 0.001, 60))],
  )

  // The pieces are so short that some begin in any dip.
  piece = units.tick * ticks
  count = seconds * 100 / ticks
  whole: List<Step> = [:once(:hold(:force, piece * count))]
  split = List.filled(count, Step.once(:hold(:force, piece)))
  after: List<Step> = [:once(:ramp_force(800, 500))]
  expect report_on(frame, before + split + after) == report_on(frame, before + whole + after)
}

// A share of the carton's peak, and a hold that lets it creep from there.
data Rest { load: Tenths, hold: servo.Mode, seconds: ShortWait }
type Loss = Int where 1 <= it <= 75

test "a carton collapses once it has lost the threshold, wherever it crept in between" (
  rests: [Rest; 3],
  percent: Loss,
) {
  design = Design { ..creeper, dip: 0 }
  var steps: List<Step> = [:once(:ramp_force(1090, 5000))]
  for Rest { load, hold, seconds } in rests {
    steps += [
      :once(:ramp_force(units.Newtons(590 + load * 50), 5000)),
      :once(:hold(hold, Seconds(seconds))),
    ]
  }

  steps.push(:once(:ramp_position(2, 12.7)))

  // A new carton shows what this one could bear at each deflection, which the press can't see.
  unused = carton.Carton(design)
  var frame = Frame(design), late_ticks = 0, has_lost_threshold = false
  run = run_on(edit frame, steps, units.Percent(percent), each_tick: (so_far, now) => {
    strength = unused.force_at(now.deflection())
    has_lost_threshold = strength * 100 <= so_far.dips.peak * (100 - percent)
    if has_lost_threshold and now.force >= strength { late_ticks += 1 }
  })

  // Under force control, the crosshead takes a few ticks to speed up after a carton that gives way.
  expect run.ending == :collapse and has_lost_threshold and late_ticks <= 10
}

test "a buckle is reported after the load was eased down in stairs" {
  // It takes some 20 s to creep as far as its buckle, which is after the last stair.
  design = Design { ..creeper, stiffness: 200 }
  var frame = Frame(design)
  steps = stairs(960, 12, 2) + [:once(:hold(:force, 600))]
  run = run_on(edit frame, steps, until: (_, now) => now.deflection() >= 7.9)
  expect run.dips.first_buckle is some(buckle) and (buckle.force - 938).abs() <= 1
}

test "neither unloading nor the collapse is ever a buckle" (moves: [Move; 8]) {
  steps = moves.map(move => move.step()) + [:once(:ramp_position(12.5, 600))]
  run = run_with(Design { ..single_wall, dip: 0 }, steps + moves.map(move => move.step()) + [crush])
  expect run.ending == :collapse and run.dips.first_buckle is none
}

type BriskSpeed = servo.Speed where it >= 1.8
type FullTicks = Int where 0 <= it <= 2
type Nanometres = Int where 1 <= it <= 400

// A position ramp that takes a few full ticks, and a last one that goes next to nowhere.
data Nudge { speed: BriskSpeed, ticks: FullTicks, rest: Nanometres }

fn Nudge.distance(self) -> Mm {
  Mm.units(@speed.units * 1000 * @ticks / units.ticks_per_minute + @rest)
}

test "a carton that only relaxes in brisk position steps never dips" (
  stiffness: carton.WallStiffness,
  creep: carton.Creep,
  nudges: [Nudge; 3],
) {
  // It's still short of its peak after the last stair.
  design = Design { slack: 0, stiffness, buckle: 900, dip: 0, peak: 1000, creep }
  var frame = Frame(design), depth = units.give(900, stiffness)
  var steps: List<Step> = [:once(:ramp_position(depth, 600))]
  for nudge in nudges {
    there: Leg = :ramp_position(depth, nudge.speed)
    back: Leg = :ramp_position(max(depth - nudge.distance(), 0), nudge.speed)
    steps.push(:cycle(back, there, 20))
    for _ in 0..20 {
      depth += Mm.units(nudge.rest)
      steps.push(:once(:ramp_position(depth, nudge.speed)))
    }
  }

  run = run_on(edit frame, steps, threshold: 1, each_tick: (so_far, _) => {
    expect so_far.dips.dip() == 0
  })

  expect run.ending == :completed and run.dips.first_buckle is none
}

test "a real buckle and collapse are found in brisk ramps that each end in a short tick" (
  speed: BriskSpeed,
  rest: Nanometres,
) {
  var steps = List<Step>(), depth: Mm = 0
  while depth < 20 {
    depth += 0.1 + Mm.units(rest)
    steps.push(:once(:ramp_position(depth, min(speed, 60))))
  }

  run = run_with(single_wall, steps)
  expect run.ending == :collapse and 2995 < run.dips.peak <= 3000

  // It ends in the tick that loses the threshold, and no tick loses 2.6 N.
  expect run.dips.force() * 5 <= run.dips.peak * 4 < (run.dips.force() + 2.6) * 5
  expect run.dips.first_buckle is some(buckle)
    and 1795 < buckle.force <= 1800
    and 135 < buckle.depth <= 144
}

test "a real buckle and collapse are found in ramps that only just outrun creep" {
  steps = List.filled_by(3000, i => Step.once(:ramp_position(Mm.units((i + 1) * 168), 600)))
  run = run_with(Design { ..creeper, buckle: 500, peak: 600, creep: 0 }, steps)
  expect run.ending == :collapse and 599 < run.dips.peak <= 600 and 479 < run.dips.force() <= 480
  expect run.dips.first_buckle is some(buckle) and 499 < buckle.force and 49 < buckle.depth <= 50
}
