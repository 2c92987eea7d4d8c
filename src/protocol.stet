// Parses a line into a command. Every number's range is checked here, by its type.
import ./carton { Creep, Design, Dip, Slack, Strength, WallStiffness }
import ./dips { Threshold }
import ./frame { Limit }
import ./lots { Label, LotName, Number }
import ./run { Plan, Repeats, Settings, Step }
import ./samples { PageSize }
import ./servo { Leg, Load, LoadRate, Mode, Period, Speed }
import ./stack { Factor, Mass, Ratio }
import ./units { Kg, Mm, MmPerMinute, Newtons, NewtonsPerSecond, Percent, Position, Seconds }

pub type Command =
  | status
  | run(Plan)
  | wait(Duration)
  | outcome
  | samples(from: Size, most: PageSize)
  | stop
  | retract
  | reset
  | limit(Limit)
  | carton(Design, LotName?)
  | join(LotName)
  | lots
  | specimens(LotName)
  | exclude(Label)
  | include(Label)
  | forget(LotName)
  | report(LotName)
  | stack(LotName, Mass, Factor)

// `:unknown` is a line that doesn't begin with a command. The others say what was expected.
pub type BadLine = unknown | syntax(Text) | range(Text)

pub fn parse(line: [u8]) -> Command {
  text = (line.utf8() else fail BadLine.unknown).trim()
  name = text.words().first() else fail BadLine.syntax("a command")
  rest = text.trim_prefix(name)
  words = rest.words().list()
  match name {
    "status" => without_arguments(:status, words)
    "run" => :run(parse_plan(rest))
    "wait" => {
      [timeout] = words else fail BadLine.syntax("wait SECONDS")
      seconds = whole(timeout)
      if not (1 <= seconds <= 600) { fail BadLine.range("a wait is 1 to 600 s") }
      :wait(Duration.from_seconds(seconds))
    }
    "result" => without_arguments(:outcome, words)
    "samples" => {
      [from, most] = words else fail BadLine.syntax("samples FROM COUNT")
      :samples(
        Size.of(whole(from)) else fail BadLine.range("no sample has that number"),
        PageSize.of(whole(most)) else fail BadLine.range("a count is 1 to 1000"),
      )
    }
    "stop" => without_arguments(:stop, words)
    "retract" => without_arguments(:retract, words)
    "reset" => without_arguments(:reset, words)
    "limit" => {
      [force] = words else fail BadLine.syntax("limit NEWTONS")
      :limit(Limit.of(decimal<Newtons>(force)) else fail BadLine.range("a limit is 1 to 10000 N"))
    }
    "carton" => parse_carton(words)
    "join" => :join(parse_lot_alone(name, words))
    "lots" => without_arguments(:lots, words)
    "specimens" => :specimens(parse_lot_alone(name, words))
    "exclude" => :exclude(parse_label(name, words))
    "include" => :include(parse_label(name, words))
    "forget" => :forget(parse_lot_alone(name, words))
    "report" => :report(parse_lot_alone(name, words))
    "stack" => parse_stack(words)
    else => fail BadLine.unknown
  }
}

fn without_arguments(take command: Command, words: [Str]) -> Command {
  if not words.is_empty() { fail BadLine.syntax("nothing after the command") }
  command
}

// ## Plans

// Reads any settings, and then steps with `;` between them.
fn parse_plan(text: Str) -> Plan {
  var settings = Settings {}, rest = text.trim()
  while rest.words().first() is some(word) and word.cut('=') is (name, some(value)) {
    apply_setting(edit settings, name, value)
    rest = rest.trim_prefix(word).trim()
  }

  var steps = List<Step>()
  for step in rest.split(';') { steps.push(parse_step(step.words().list())) }
  Plan { steps, settings }
}

fn apply_setting(edit settings: Settings, name: Str, value: Str) {
  match name {
    "threshold" => {
      settings.threshold = Threshold.of(decimal<Percent>(value))
        else fail BadLine.range("a threshold is 1 to 100 percent")
    }
    "interval" => settings.interval = parse_period(value)
    else => fail BadLine.syntax("threshold=PERCENT or interval=SECONDS")
  }
}

fn parse_step(words: [Str]) -> Step {
  match words {
    ["ramp", mode, to, "at", rate] => :once(parse_ramp(mode, to, rate))
    ["ramp", ..] => fail BadLine.syntax("ramp MODE TARGET at RATE")
    ["hold", mode, "for", period] => :once(:hold(parse_mode(mode), parse_period(period)))
    ["hold", ..] => fail BadLine.syntax("hold MODE for SECONDS")
    ["cycle", mode, there, back, "at", rate, "times", count] => {
      times = Repeats.of(whole(count)) else fail BadLine.range("a cycle runs 1 to 1000000 times")
      :cycle(parse_ramp(mode, there, rate), parse_ramp(mode, back, rate), times)
    }
    ["cycle", ..] => fail BadLine.syntax("cycle MODE THERE BACK at RATE times COUNT")
    else => fail BadLine.syntax("a ramp, a hold or a cycle")
  }
}

fn parse_ramp(mode: Str, to: Str, rate: Str) -> Leg {
  match parse_mode(mode) {
    :position => :ramp_position(
      Position.of(decimal<Mm>(to)) else fail BadLine.range("a position is 0 to 100 mm"),
      Speed.of(decimal<MmPerMinute>(rate))
        else fail BadLine.range("a speed is 0.001 to 600 mm/min"),
    )
    :force => :ramp_force(
      Load.of(decimal<Newtons>(to)) else fail BadLine.range("a force is 0 to 10000 N"),
      LoadRate.of(decimal<NewtonsPerSecond>(rate))
        else fail BadLine.range("a rate is 0.001 to 5000 N/s"),
    )
  }
}

fn parse_mode(word: Str) -> Mode {
  Mode.from_name(word) else fail BadLine.syntax("position or force")
}

fn parse_period(word: Str) -> Period {
  Period.of(decimal<Seconds>(word)) else fail BadLine.range("a time is 0.01 to 31536000 s")
}

// ## Cartons

// Reads a preset's name, and then any changes to it and any lot.
fn parse_carton(words: [Str]) -> Command {
  preset = words.first() else fail BadLine.syntax("carton NAME")
  var design = carton.preset(preset)
    else fail BadLine.syntax("mailer, single-wall, double-wall, damp or crate")
  var lot: LotName? = none
  for word in words[1..] {
    match word.cut('=') {
      ("slack", some(value)) => {
        design.slack = Slack.of(decimal<Mm>(value)) else fail BadLine.range("slack is 0 to 20 mm")
      }
      ("stiffness", some(value)) => {
        design.stiffness =
          WallStiffness.of(whole(value)) else fail BadLine.range("a stiffness is 10 to 5000 N/mm")
      }
      ("buckle", some(value)) => design.buckle = parse_strength(value)
      ("dip", some(value)) => {
        design.dip =
          Dip.of(decimal<Percent>(value)) else fail BadLine.range("a dip is 0 to 75 percent")
      }
      ("peak", some(value)) => design.peak = parse_strength(value)
      ("creep", some(value)) => {
        design.creep =
          Creep.of(decimal<MmPerMinute>(value)) else fail BadLine.range("creep is 0 to 1 mm/min")
      }
      ("lot", some(value)) => lot = parse_lot(value)
      else => fail BadLine.syntax("slack=, stiffness=, buckle=, dip=, peak=, creep= or lot=")
    }
  }

  :carton(design, lot)
}

fn parse_strength(word: Str) -> Strength {
  Strength.of(decimal<Newtons>(word)) else fail BadLine.range("a strength is 100 to 20000 N")
}

// ## Lots

fn parse_lot_alone(command: Str, words: [Str]) -> LotName {
  [lot] = words else fail BadLine.syntax("{command} LOT")
  parse_lot(lot)
}

fn parse_label(command: Str, words: [Str]) -> Label {
  [lot, number] = words else fail BadLine.syntax("{command} LOT N")
  Label {
    lot: parse_lot(lot),
    number: Number.of(whole(number)) else fail BadLine.range("a specimen's number is 1 to 100"),
  }
}

fn parse_stack(words: [Str]) -> Command {
  usage = "stack LOT mass=KG factor=F"
  [lot, first, second] = words else fail BadLine.syntax(usage)
  (mass, factor) = match (first.cut('='), second.cut('=')) {
    (("mass", some(kg)), ("factor", some(ratio)))
        | (("factor", some(ratio)), ("mass", some(kg))) => {
      (decimal<Kg>(kg), decimal<Ratio>(ratio))
    }
    else => fail BadLine.syntax(usage)
  }

  :stack(
    parse_lot(lot),
    Mass.of(mass) else fail BadLine.range("a mass is 0.001 to 1000 kg"),
    Factor.of(factor) else fail BadLine.range("a factor is 1 to 20"),
  )
}

fn parse_lot(word: Str) -> LotName {
  LotName.of(word) else fail BadLine.syntax("a lot's name of 1 to 32 letters, digits, - or _")
}

// ## Numbers

fn decimal<D: Decimal>(word: Str) -> D {
  D.read(word)
    else fail BadLine.syntax("a number with at most {D.places.with_noun("decimal", "decimals")}")
}

fn whole(word: Str) -> Int { word.to_int() else fail BadLine.syntax("a whole number") }
