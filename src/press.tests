const crush: Plan = Plan { steps: [:once(:ramp_position(100, 600))] }

fn Press.finish(edit self) {
  while @activity() is not :idle { @tick() }
}

test "a test is sampled at each interval, and at its end" {
  var press = Press(capacity: 10)
  press.start(Plan { steps: [:once(:ramp_position(2, 600)), :once(:hold(:position, 0.15))] })
  press.finish()
  press.tick()
  page = press.samples.page(0, 10) else panic("there's no page")
  expect page.samples.map(sample => "{sample.step} {sample.time} {sample.position}")
    == ["1 0.10 1.000000", "1 0.20 2.000000", "2 0.30 2.000000", "2 0.35 2.000000"]
}

test "a test that ends at an interval is sampled once there, and stopping one adds no sample" {
  var press = Press(capacity: 10)
  press.start(Plan { steps: [:once(:hold(:position, 0.2))] })
  press.finish()
  press.start(crush)
  for _ in 0..15 { press.tick() }
  if each(true, false) { press.stop() } else { press.retract() }
  for _ in 0..20 { press.tick() }
  page = press.samples.page(0, 10) else panic("there's no page")
  expect page.samples.map(sample => "{sample.test} {sample.time}") == ["1 0.10", "1 0.20", "2 0.10"]
}

test "after a collapse the crosshead stays where it is, and the carton relaxes under it" {
  var press = Press(capacity: 10)
  press.start(Plan { steps: crush.steps + [:once(:ramp_position(0, 600))] })
  press.finish()
  ended = copy press.frame
  for _ in 0..1000 { press.tick() }
  expect press.run?.ending == :collapse and press.frame.position == ended.position
  expect press.frame.force < ended.force and press.frame.carton.dent > ended.carton.dent
}

test "the carton, the limit and the plan can't change during a test" {
  var press = Press(capacity: 10)
  press.start(crush)
  expect press.start(crush) fails :busy
  expect press.set_limit(500) fails :busy
  expect press.load(carton.single_wall) fails :busy

  press.finish()
  expect press.load(carton.single_wall) fails :not_raised
}

test "retracting ends a test" {
  var press = Press(capacity: 10)
  press.start(crush)
  for _ in 0..50 { press.tick() }
  press.retract()
  press.finish()
  expect press.frame.position == 0 and press.run?.ending == :stopped
}

test "an overloaded press has to be backed off and reset before it crushes again" {
  var press = Press(capacity: 10)
  press.set_limit(500)
  press.start(crush)
  press.finish()
  expect press.reset() fails :overload
  expect press.start(crush) fails :overload

  if each(true, false) {
    press.retract()
  } else {
    press.start(Plan { steps: [:once(:ramp_force(100, 500))] })
  }

  press.finish()
  expect press.start(crush) fails :overload

  press.reset()
  press.start(crush)
  expect press.activity() == :testing
}

type Action = start(Plan) | stop | retract | reset | limit(Limit) | load(Design)

fn Press.act(edit self, action: Action) {
  match action {
    :start(plan) => @start(plan)
    :stop => @stop()
    :retract => @retract()
    :reset => @reset()
    :limit(limit) => @set_limit(limit)
    :load(design) => @load(design)
  }
}

test "no commands drive the press down against too much force, or stop it from backing off" (
  design: Design,
  actions: [Action; 6],
) {
  var press = Press(capacity: 10)
  press.load(design)
  for action in actions {
    press.act(action) catch _ {}  // It may be refused, but the rules still have to hold.
    for _ in 0..100 {
      before = press.frame
      press.tick()
      if before.force > before.limit { expect press.frame.position <= before.position }
    }
  }

  press.retract()
  press.finish()
  expect press.frame.position == 0 and press.frame.force == 0
}
