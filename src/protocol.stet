// Parses a line into a command. Every number's range is checked here, by its type.
import ./frame { Limit }
import ./units { Newtons }

pub type Command = status | limit(Limit)

// `:unknown` is a line that doesn't begin with a command. The others say what was expected.
pub type BadLine = unknown | syntax(Text) | range(Text)

pub fn parse(line: [u8]) -> Command {
  text = line.utf8() else fail BadLine.unknown
  (name, rest) = text.trim().cut(' ')
  words = (rest else "").words().list()
  match name {
    "status" => without_arguments(:status, words)
    "limit" => {
      [force] = words else fail BadLine.syntax("limit NEWTONS")
      :limit(Limit.of(decimal<Newtons>(force)) else fail BadLine.range("a limit is 1 to 10000 N"))
    }
    else => fail BadLine.unknown
  }
}

fn without_arguments(take command: Command, words: [Str]) -> Command {
  if not words.is_empty() { fail BadLine.syntax("nothing after the command") }
  command
}

fn decimal<D: Decimal>(word: Str) -> D {
  D.read(word) else fail BadLine.syntax("a number with at most {D.places} decimals")
}
