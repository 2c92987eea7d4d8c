import ./units

const crush: Plan = Plan { steps: [:once(:ramp_position(100, 600))] }

fn Press.finish(edit self) {
  while @activity() is not :idle { @tick() }
}

test "a test is sampled at each interval, and at its end" {
  var press = Press(capacity: 10)
  press.start(Plan { steps: [:once(:ramp_position(2, 600)), :once(:hold(:position, 0.15))] })
  press.finish()
  press.tick()
  page = press.samples.page(0, 10) else panic("there's no page")
  expect page.samples.map(sample => "{sample.step} {sample.time} {sample.position}")
    == ["1 0.10 1.000000", "1 0.20 2.000000", "2 0.30 2.000000", "2 0.35 2.000000"]
}

test "a test that ends at an interval is sampled once there, and stopping one adds no sample" {
  var press = Press(capacity: 10)
  press.start(Plan { steps: [:once(:hold(:position, 0.2))] })
  press.finish()
  press.start(crush)
  for _ in 0..15 { press.tick() }
  if each(true, false) { press.stop() } else { press.retract() }
  for _ in 0..20 { press.tick() }
  page = press.samples.page(0, 10) else panic("there's no page")
  expect page.samples.map(sample => "{sample.test} {sample.time}") == ["1 0.10", "1 0.20", "2 0.10"]
}

test "after a collapse the crosshead stays where it is, and the carton relaxes under it" {
  var press = Press(capacity: 10)
  press.start(Plan { steps: crush.steps + [:once(:ramp_position(0, 600))] })
  press.finish()
  ended = copy press.frame
  for _ in 0..1000 { press.tick() }
  expect press.run?.ending == :collapse and press.frame.position == ended.position
  expect press.frame.force < ended.force and press.frame.carton.dent > ended.carton.dent
}

test "the carton, the limit and the plan can't change during a test" {
  var press = Press(capacity: 10)
  press.start(crush)
  expect press.start(crush) fails :busy
  expect press.set_limit(500) fails :busy
  expect press.load(carton.single_wall) fails :busy

  press.finish()
  expect press.load(carton.single_wall) fails :not_raised
}

test "retracting ends a test" {
  var press = Press(capacity: 10)
  press.start(crush)
  for _ in 0..50 { press.tick() }
  press.retract()
  press.finish()
  expect press.frame.position == 0 and press.run?.ending == :stopped
}

test "an overloaded press has to be backed off and reset before it crushes again" {
  var press = Press(capacity: 10)
  press.set_limit(500)
  press.start(crush)
  press.finish()
  expect press.reset() fails :overload
  expect press.start(crush) fails :overload

  if each(true, false) {
    press.retract()
  } else {
    press.start(Plan { steps: [:once(:ramp_force(100, 500))] })
  }

  press.finish()
  expect press.start(crush) fails :overload

  press.reset()
  press.start(crush)
  expect press.activity() == :testing
}

type Action = start(Plan) | stop | retract | reset | limit(Limit) | load(Design)

fn Press.act(edit self, action: Action) {
  match action {
    :start(plan) => @start(plan)
    :stop => @stop()
    :retract => @retract()
    :reset => @reset()
    :limit(limit) => @set_limit(limit)
    :load(design) => @load(design)
  }
}

test "no commands drive the press down against too much force, or stop it from backing off" (
  design: Design,
  actions: [Action; 6],
) {
  var press = Press(capacity: 10)
  press.load(design)
  for action in actions {
    press.act(action) catch _ {}  // It may be refused, but the rules still have to hold.
    for _ in 0..100 {
      before = press.frame
      press.tick()
      if before.force > before.limit { expect press.frame.position <= before.position }
    }
  }

  press.retract()
  press.finish()
  expect press.frame.position == 0 and press.frame.force == 0
}

// ## A plain model of the lots
//
// It keeps every carton that was put in and every test that ended, and watches the press's sensors
// for itself.

data EndedTest { peak: Peak, is_collapse: Bool }
data SeenCarton { lot: Text?, is_excluded: Bool = false, tests: List<EndedTest> = [] }

type Model { cartons: List<SeenCarton> = [SeenCarton { lot: none }], running: Peak? = none }

// Call this after each command and each tick.
fn Model.watch(edit self, press: Press) {
  now = Peak {
    test: press.test_count,
    force: press.frame.force,
    deflection: press.frame.deflection(),
  }

  if @running is none and press.activity() is :testing { @running = now }
  earlier = @running else return
  peak = if now.force > earlier.force { now } else { earlier }
  @running = peak
  if press.activity() is not :testing {
    is_collapse = press.run?.ending == :collapse
    @cartons[@cartons.size - 1].tests.push(EndedTest { peak, is_collapse })
    @running = none
  }
}

fn Model.members(self, lot: Str) -> List<Int> {
  List.filled_by(@cartons.size, index => index).filter(index => @cartons[index].lot == lot)
}

fn SeenCarton.state_and_strength(self) -> (Str, Peak?) {
  collapse = @tests.find_where(ended => ended.is_collapse)
  peaks = @tests.first_items((collapse else @tests.size) + 1).map(ended => ended.peak)
  state = if @is_excluded {
    "excluded"
  } else if collapse is not none {
    "collapsed"
  } else if peaks.is_empty() {
    "untested"
  } else {
    "unbroken"
  }

  (state, peaks.first_where(peak => peaks.all(other => other.force <= peak.force)))
}

type Name = a | b

type Move =
  | put_in(Name?, is_raised_first: Bool)
  | ramp(to: Depth, is_touchy: Bool)
  | crush(is_touchy: Bool)
  | finish
  | pause(ticks: Depth)
  | stop
  | retract
  | exclude(Name, Few, Bool)
  | forget(Name)
  | join(Name)

type Depth = Int where 0 <= it <= 30
type Few = Int where 1 <= it <= 3

fn Name.lot(self) -> LotName { LotName("{@name}") }

// Makes the move in both. One that the press refuses doesn't reach the model.
fn Model.make(edit self, edit press: Press, move: Move) {
  match move {
    :put_in(name, is_raised_first) => {
      if is_raised_first {
        for first in [Move.retract, :finish] { @make(edit press, first) }
      }

      press.load(carton.single_wall, name?.lot())
      @cartons.push(SeenCarton { lot: name?.lot() })
    }
    :ramp(to, is_touchy) => {
      settings = run.Settings { threshold: if is_touchy { 5 } else { 20 } }
      press.start(Plan {
        steps: [:once(:ramp_position(units.Mm.units(to * 1_000_000), 600))],
        settings,
      })
    }
    :crush(is_touchy) => for part in [Move.stop, :ramp(30, is_touchy), :finish] {
      @make(edit press, part)
    }
    :finish => while press.activity() is not :idle { @make(edit press, :pause(1)) }
    :pause(ticks) => for _ in 0..ticks {
      press.tick()
      @watch(press)
    }
    :stop => press.stop()
    :retract => press.retract()
    :exclude(name, number, is_excluded) => {
      press.set_excluded(Label { lot: name.lot(), number }, is_excluded)
      @cartons[@members(name.name)[number - 1]].is_excluded = is_excluded
    }
    :forget(name) => {
      press.forget(name.name)
      for index in @members(name.name) { @cartons[index].lot = none }
    }
    :join(name) => {
      edit seen = @cartons[@cartons.size - 1]
      if seen.lot is none {
        expect press.join(name.lot()) succeeds
        seen.lot = name.lot()
        seen.is_excluded = false
      } else {
        expect press.join(name.lot()) fails :in_lot
      }
    }
  }

  @watch(press)
}

test "the lots agree with a plain record of every carton and test" (moves: [Move; 40]) {
  var press = Press(capacity: 1), model = Model {}
  for move in moves {
    model.make(edit press, move) catch Refusal(_) {}
    var names = List<Text>()
    for seen in model.cartons {
      if seen.lot is some(name) { names.push_unique(name) }
    }

    expect press.lots.names() == names
    for name in names {
      expect press.lots.specimens(name)
          .map(specimen => (specimen.state().name, specimen.found.best))
        == model.members(name).map(index => model.cartons[index].state_and_strength())
    }
  }
}
