test "a plan has settings, and then steps" {
  line = "run threshold=12.5  interval=1 ramp position 3.5 at 12.7;hold force for 60 ;"
    + " cycle force 900 100 at 50 times 3"
  steps: List<Step> = [
    :once(:ramp_position(3.5, 12.7)),
    :once(:hold(:force, 60)),
    :cycle(:ramp_force(900, 50), :ramp_force(100, 50), 3),
  ]
  expect parse(line) == :run(Plan { steps, settings: Settings { threshold: 12.5, interval: 1 } })
}

test "a carton is a preset with changes" {
  expect parse("carton single-wall") == :carton(carton.single_wall, none)
  expect parse("carton damp slack=1.5 stiffness=20 buckle=300 dip=4 peak=500 creep=0.6") == :carton(
    Design { slack: 1.5, stiffness: 20, buckle: 300, dip: 4, peak: 500, creep: 0.6 },
    none,
  )
}

test "a lot's name is 1 to 32 ASCII letters, digits, - or _" {
  name: LotName = each("A", "7", "az-AZ_09", "abcdefghijklmnopqrstuvwxyz012345")
  expect parse("carton single-wall lot={name} dip=8") == :carton(carton.single_wall, name)
  expect parse("specimens {name}") == :specimens(name)
  expect parse("join {name}") == :join(name)
}

test "any other name is refused" {
  start: Str = each("carton mailer lot=", "specimens ", "forget ", "report ", "join ")
  name: Str = each("", "a.b", "a b", "a=b", "é", "abcdefghijklmnopqrstuvwxyz0123456")
  expect parse("{start}{name}") fails :syntax(_)
}

test "a stack's settings come in either order" {
  expect parse("stack A mass=0.001 factor=20") == :stack("A", 0.001, 20)
  expect parse("stack A factor=1 mass=1000") == :stack("A", 1000, 1)
}

test "a number that's out of range is refused" {
  line: Str = each(
    "run ramp position -0.000001 at 1",
    "run ramp position 100.000001 at 1",
    "run ramp position 1 at 0",
    "run ramp position 1 at 600.001",
    "run ramp force 10000.001 at 1",
    "run ramp force 1 at 0",
    "run hold force for 0",
    "run cycle force 2 1 at 1 times 0",
    "run threshold=0.9 hold force for 1",
    "run interval=0 hold force for 1",
    "limit 0",
    "carton damp stiffness=5001",
    "carton damp slack=20.000001",
    "carton damp dip=75.1",
    "carton damp creep=1.001",
    "carton damp peak=20000.001",
    "wait 601",
    "samples -1 1",
    "samples 0 1001",
    "exclude A 0",
    "include A 101",
    "stack A mass=0 factor=4",
    "stack A mass=1000.001 factor=4",
    "stack A mass=12 factor=0.99",
    "stack A mass=12 factor=20.01",
  )
  expect parse(line) fails :range(_)
}

test "a malformed command is refused whole" {
  line: Str = each(
    "",
    "run",
    "run threshold=5",
    "run speed=5 hold force for 1",
    "run hold force for 1;",
    "run hold force for 1; threshold=5 hold force for 1",
    "run hold force for 1; hold torque for 1",
    "run hold force for 0.001",
    "run ramp force 1e99 at 1",
    "stop now",
    "carton",
    "carton teapot",
    "carton damp peak",
    "carton damp lot",
    "lots A",
    "exclude A",
    "exclude a.b 0",
    "include A 1.5",
    "forget A B",
    "stack A mass=0",
    "stack A mass=12 mass=12",
    "stack A mass=12 factor=4 factor=5",
    "stack A mass=0.0015 factor=4",
    "stack A mass=0 factor=1.005",
    "stack a.b mass=0 factor=4",
  )
  expect parse(line) fails :syntax(_)
}

test "no line makes the parser panic" (tail: List<u8>) {
  start: Str =
    each("", "run ", "run threshold=", "run ramp force 1 at ", "carton damp ", "stack A ")
  _ = parse(concat([start, tail])) catch _ { return }
}
