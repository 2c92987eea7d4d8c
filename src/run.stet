// One test: it follows a plan's steps a tick at a time, and decides when it's over.
import ./dips { Dips, Threshold }
import ./frame { Frame }
import ./gauge { Gauge }
import ./servo { Leg, Period, Servo }
import ./units { Mm, Seconds, after_tick, stroke }

pub type Repeats = Int where 1 <= it <= 1_000_000
pub type Step = once(Leg) | cycle(there: Leg, back: Leg, times: Repeats)

fn Step.leg(self, index: Size) -> Leg? {
  match self {
    :once(leg) if index == 0 => leg
    :cycle(there, back, times) if index < 2 * times => if index % 2 == 0 { there } else { back }
    else => none
  }
}

pub data Settings {
  threshold: Threshold = 20,
  interval: Period = 0.1,  // between samples
}

pub data Plan { steps: List<Step>, settings: Settings = Settings {} } where steps.size > 0

pub type Ending = completed | collapse | overload | end_of_stroke | stopped

pub type Run {
  pub readonly plan: Plan,
  pub readonly step: Size = 0,
  leg: Size = 0,
  pub readonly servo: Servo,
  pub readonly time: Seconds = 0,
  pub readonly dips: Dips,
  pub readonly gauge: Gauge,
  pub readonly peak_deflection: Mm,
  pub readonly ending: Ending? = none,
}
  claim @step < @plan.steps.size
  claim @dips.threshold == @plan.settings.threshold

  // A test only ends in a collapse if its last force is below its peak by the chosen threshold.
  claim if @ending == :collapse {
    (@dips.peak - @dips.force).units * 1000 >= @plan.settings.threshold.units * @dips.peak.units
  }

  // No test goes on after a collapse, or ends in one that the curve doesn't show.
  claim if @ending is none { not @dips.has_collapsed() }
  claim if @ending == :collapse { @dips.has_collapsed() }

pub fn Run.new(take plan: Plan, frame: Frame) -> Run {
  // The curve begins at the press's present readings.
  claim result.dips.force == frame.force and result.dips.peak == frame.force
  claim result.peak_deflection == frame.deflection()

  first_leg = plan.steps[0].leg(0) else panic("every step has a leg")
  var dips = Dips(plan.settings.threshold)
  dips.observe(frame.force, is_pushing: false)
  servo = Servo(first_leg, frame.position, frame.force)
  gauge = Gauge(frame.force, frame.deflection())
  Run { plan, servo, dips, gauge, peak_deflection: frame.deflection() }
}

pub fn Run.tick(edit self, edit frame: Frame) {
  require @ending is none

  // The curve that's judged is the load cell's.
  claim @dips.force == frame.force and @dips.peak == max(old @dips.peak, frame.force)

  // The peak's deflection is the carton's, in the first tick that read that force.
  claim @peak_deflection
    == if frame.force > old @dips.peak { frame.deflection() } else { old @peak_deflection }

  // An overload ends the test in the tick that it happens.
  claim if frame.is_overloaded and not old frame.is_overloaded { @ending == :overload }

  was_overloaded = frame.is_overloaded
  was_at_bottom = frame.position == stroke
  travel = @servo.next_travel(frame.position, frame.force)
  frame.drive(travel)
  @time = after_tick(@time)

  @gauge.observe(frame.force, frame.deflection(), @servo.is_unloading(travel))
  if frame.force > @dips.peak { @peak_deflection = frame.deflection() }
  is_pushing = not was_overloaded and @servo.is_pushing(travel, frame.force)
  @dips.observe(frame.force, is_pushing, @servo.is_on_load(frame.force))

  // A test that begins overloaded may go on for as long as it's backing off.
  if frame.is_overloaded and (@servo.squeezes or not was_overloaded) {
    @ending = :overload
  } else if @dips.has_collapsed() {
    @ending = :collapse
  } else if was_at_bottom and travel > 0 {
    @ending = :end_of_stroke
  } else if @servo.is_done(frame.position, frame.force) {
    @begin_next_leg(frame)
  }
}

fn Run.begin_next_leg(edit self, frame: Frame) {
  @leg += 1
  if @plan.steps[@step].leg(@leg) is none and @step + 1 < @plan.steps.size {
    @step += 1
    @leg = 0
  }

  if @plan.steps[@step].leg(@leg) is some(leg) {
    @servo = @servo.followed_by(leg, frame.position, frame.force)
  } else {
    @ending = :completed
  }
}

pub fn Run.stop(edit self) {
  // Stopping changes nothing that the test has found.
  claim identical(self, Run { ..old self, ending: old @ending else :stopped })

  if @ending is none { @ending = :stopped }
}
