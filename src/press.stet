// The one press that all connections share, and what may be asked of it when.
import shared_state { SharedState, Visitor }
import ./carton { Design }
import ./frame { Frame, Limit, max_travel }
import ./lots { Label, LotName, Lots }
import ./refusal { Refusal }
import ./run { Plan, Run }
import ./samples { Buffer, Capacity, Sample }
import ./specimen { Findings, Peak }
import ./units { Force }

pub shared port Bench = SharedState<Press>

pub type Activity = idle | testing | retracting

pub type Press {
  pub readonly frame: Frame,
  pub readonly samples: Buffer,
  pub readonly lots: Lots = Lots(),
  pub readonly test_count: Size = 0,

  // How many tests and retractions have been cut short by a `stop` or a `retract`.
  pub readonly interruptions: Size = 0,

  // The test that's running, or else the last one.
  pub readonly run: Run? = none,
  is_retracting: Bool = false,

  // The highest force that the load cell has read since the carton was put in.
  most_borne: ProofOnly<Force> = proof_only(0),
}
  // Whatever is asked of an overloaded press, it goes no further down until it's reset.
  claim every method {
    if old @frame.is_overloaded { @frame.position <= old @frame.position }
  }
  claim every method except [reset] {
    if old @frame.is_overloaded { @frame.is_overloaded }
  }

  // Whatever the press is doing, the force never rises while the crosshead stands still.
  claim every method {
    if @frame.position == old @frame.position { @frame.force <= old @frame.force }
  }

  // The limit stays as it was set.
  claim every method except [set_limit] { @frame.limit == old @frame.limit }

  // A retraction only ends as time passes, or when it's stopped.
  claim every method except [tick, stop] {
    if old @activity() is :retracting { @activity() is :retracting }
  }

  // Only a running test moves the press, and no retraction is waiting to once it ends.
  claim if @run is some(run) and run.ending is none {
    run.is_following(@frame) and not @is_retracting
  }

  // An idle press stays where it is, and only a new test or a retraction sets it going.
  claim every method {
    if old @activity() is :idle { @frame.position == old @frame.position }
  }
  claim every method except [start, retract] {
    if old @activity() is :idle { @activity() is :idle }
  }

  // A test's result stays as it was when it ended, until the next test starts.
  claim every method except [start] {
    if old @activity() is not :testing { identical(@run, old @run) }
  }

  claim every method except [start] { @test_count == old @test_count }

  // Nothing else counts as an interruption, and none is forgotten when the next test starts.
  claim every method except [stop, retract] { @interruptions == old @interruptions }

  // Samples are only taken as time passes in a test.
  claim every method except [tick] { @samples.history == old @samples.history }

  // A dent stays until the carton is replaced.
  claim every method except [load] { @frame.carton.dent >= old @frame.carton.dent }

  // No specimen is given more strength than its own carton has really borne.
  claim every method except [load] { @most_borne == max(old @most_borne, @frame.force) }
  claim @frame.force <= @most_borne
  claim if @run is some(run) and run.ending is none { run.dips.peak <= @most_borne }
  claim @lots.found() is some(found) and if found.best is some(peak) { peak.force <= @most_borne }

  // A test counts as it ends, however it ends, and only for the carton that it was run on. Nothing
  // else changes what's known of a specimen.
  claim every method except [load] {
    if old @activity() is :testing and @run is some(run) and run.ending is some(ending) {
      spec peak = Peak { test: @test_count, force: run.dips.peak, deflection: run.peak_deflection }
      @lots.found() == (old @lots.found())?.after(peak, is_collapse: ending is :collapse)
    } else {
      @lots.found() == old @lots.found()
    }
  }
  claim every method except [load, join, set_excluded, forget] { @lots.is_otherwise_as(old @lots) }

  // A specimen's strength never changes once it has collapsed or left the press.
  claim every method {
    every label: Label {
      if (old @lots).specimen(label) is some(was) and @lots.specimen(label) is some(now) {
        if was.found.has_collapsed or label != old @lots.in_press() { now.found == was.found }
      }
    }
  }

  // A carton is in one lot at most. Only the one in the press can become a specimen, and only while
  // it's in no lot. It doesn't leave a lot unless its specimen there is gone.
  claim every method except [load] {
    every label: Label {
      if (old @lots).specimen(label) is none and @lots.specimen(label) is not none {
        old @lots.in_press() is none and @lots.in_press() == label
      }
    }
  }
  claim every method except [load] {
    if old @lots.in_press() is some(label) and @lots.in_press() != label {
      @lots.specimen(label) is none
    }
  }

pub fn Press.new(capacity: Capacity) -> Press {
  Press { frame: Frame(carton.single_wall), samples: Buffer(capacity) }
}

fn Press.visit_tables(edit self, edit visitor: Visitor) {
  @samples.visit_tables(edit visitor)
  @lots.visit_tables(edit visitor)
}

pub fn bench(capacity: Capacity) -> SharedState<Press> {
  shared_state.new(Press(capacity), Press.visit_tables)
}

pub fn Press.activity(self) -> Activity {
  claim (result is :testing) == (@run is some(run) and run.ending is none)

  if @run is some(run) and run.ending is none { return :testing }
  if @is_retracting { :retracting } else { :idle }
}

// Lets one tick of simulated time pass.
pub fn Press.tick(edit self) {
  // A retraction goes up at full speed until it's at the top.
  claim if old @activity() is :retracting {
    @frame.position == max(old @frame.position - max_travel, 0)
      and (@activity() is :retracting) == (@frame.position > 0)
  }

  // In a test, the tick is the test's and nothing more, so what's claimed of that holds here.
  claim Run.tick.calls.size == if old @activity() is :testing { 1 } else { 0 }
  claim before Run.tick(run, frame) { identical(old @run, run) and identical(old @frame, frame) }
  claim every Run.tick(run, frame) returned _ { identical(@run, run) and identical(@frame, frame) }

  // A test that has ended leaves the press idle.
  claim if old @activity() is :testing and @run?.ending is not none { @activity() is :idle }

  // A test's clock counts its ticks. It takes one sample at each interval and one at its end, with
  // that tick's readings, and no others are taken.
  claim if old @activity() is not :testing { @samples.history == old @samples.history }
  claim if old @run is some(was) and was.ending is none {
    @run is some(run)
      and run.time == was.time + 0.01
      and run.plan == was.plan
      and if run.time.units % was.plan.settings.interval.units == 0 or run.ending is not none {
        @samples.history
          == old @samples.history + [
            Sample {
              test: old @test_count,
              step: was.step + 1,
              time: run.time,
              position: @frame.position,
              deflection: @frame.deflection(),
              force: @frame.force,
            },
          ]
      } else {
        @samples.history == old @samples.history
      }
  }

  if edit @run is some(run) and run.ending is none {
    step = run.step + 1
    run.tick(edit @frame)
    if run.time % run.plan.settings.interval == 0 or run.ending is not none {
      @samples.record(Sample {
        test: @test_count,
        step,
        time: run.time,
        position: @frame.position,
        deflection: @frame.deflection(),
        force: @frame.force,
      })
    }

    if run.ending is not none { record_test(edit @lots, @test_count, run) }
  } else if @is_retracting {
    @frame.drive(-max_travel)
    @is_retracting = @frame.position > 0
  } else {
    @frame.drive(0)  // The carton goes on creeping under an idle press.
  }

  @most_borne = proof_only(max(@most_borne, @frame.force))
}

// Call this just once, as the test ends. The press keeps the run after its carton has been
// replaced.
fn record_test(edit lots: Lots, test: Size, run: Run) {
  peak = Peak { test, force: run.dips.peak, deflection: run.peak_deflection }
  lots.record(peak, is_collapse: run.ending == :collapse)
}

fn Press.check_idle(self) {
  if @activity() is not :idle { fail Refusal.busy }
}

pub fn Press.start(edit self, take plan: Plan) {
  // An idle press that isn't overloaded takes any plan.
  claim if old @activity() is :idle and not old @frame.is_overloaded { succeeds }
  claim if old @activity() is not :idle { fails }
  claim if fails { identical(self, old self) }

  // The test has the next number and the settings that were asked for, and its clock starts at 0.
  claim if succeeds {
    @test_count == old @test_count + 1
      and @run is some(run)
      and run.plan == old plan
      and run.time == 0
      and run.step == 0
      and run.ending is none
  }

  claim if succeeds { identical(@run, Run(old plan, old @frame)) }

  @check_idle()
  run = Run(plan, @frame)
  if @frame.is_overloaded and run.servo.squeezes { fail Refusal.overload }
  @run = run
  @test_count += 1
}

pub fn Press.stop(edit self) {
  claim @activity() is :idle and @frame.position == old @frame.position
  claim @interruptions == old @interruptions + if old @activity() is :idle { 0 } else { 1 }

  if @activity() is not :idle { @interruptions += 1 }
  if edit @run is some(run) and run.ending is none {
    run.stop()
    record_test(edit @lots, @test_count, run)
  }

  @is_retracting = false
}

pub fn Press.retract(edit self) {
  // Backing off is never refused.
  claim @activity() is :retracting
  claim @interruptions == old @interruptions + if old @activity() is :idle { 0 } else { 1 }

  @stop()
  @is_retracting = true
}

pub fn Press.reset(edit self) {
  @frame.reset()
  if @frame.is_overloaded { fail Refusal.overload }
}

pub fn Press.set_limit(edit self, limit: Limit) {
  claim succeeds == (old @activity() is :idle)
  claim @frame.limit == if succeeds { limit } else { old @frame.limit }

  @check_idle()
  @frame.set_limit(limit)
}

pub fn Press.load(edit self, design: Design, lot: LotName? = none) {
  claim if old @activity() is not :idle { fails }
  claim if fails { identical(self, old self) }

  // The new carton has borne nothing, and it's a new specimen if it's in a lot.
  claim if succeeds {
    @most_borne == 0 and @lots.found() == Findings() and @lots.has_added(old @lots, lot)
  }

  @check_idle()
  if @frame.position > 0 { fail Refusal.not_raised }
  @lots.put_in(lot)
  @frame.load(design)
  @most_borne = proof_only(0)
}

pub fn Press.join(edit self, lot: LotName) {
  // Joining never moves the press, and never changes a test, its result or its samples.
  claim identical(self, Press { ..old self, lots: @lots })

  // It works whatever the press is doing.
  claim succeeds == (old @lots.in_press() is none and (old @lots).has_room(lot))
  claim if fails { identical(self, old self) }
  claim if succeeds { @lots.has_added(old @lots, lot) }

  @lots.join(lot)
}

pub fn Press.set_excluded(edit self, label: Label, is_excluded: Bool) {
  claim identical(self, Press { ..old self, lots: @lots })

  @lots.set_excluded(label, is_excluded)
}

pub fn Press.forget(edit self, lot: Str) {
  claim identical(self, Press { ..old self, lots: @lots })

  @lots.forget(lot)
}
