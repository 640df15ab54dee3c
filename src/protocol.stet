// Parses a line into a request. README.md lists the commands.
must not panic

import ./brightness { Visibility }
import ./layout { Direction }

pub type Request = query(Query) | command(Command)

pub type Query = status | circuits

pub type Command = select(Direction?) | report_visibility(Visibility)

// The caller gets "ERR" and the case's name.
pub type ParseError =
  | unknown  // There's no such command.
  | args     // The command's words are too few, too many or misspelled.
  | range    // A number is malformed or out of range.
  | missing  // The airfield has nothing by that name.

pub fn parse(line: [u8]) -> Request fails ParseError {
  text = line.utf8() else fail ParseError.unknown
  match text.words().list() {
    ["STATUS"] => :query(:status)
    ["CIRCUITS"] => :query(:circuits)
    ["SELECT", "off"] => :command(:select(none))
    ["SELECT", direction] => :command(:select(parse_direction(direction)))
    ["VISIBILITY", meters] => :command(:report_visibility(parse_number(meters)))
    [word, ..] if is_command(word) => fail ParseError.args
    else => fail ParseError.unknown
  }
}

fn is_command(word: Str) -> Bool { word is "STATUS" | "CIRCUITS" | "SELECT" | "VISIBILITY" }

fn parse_number(word: Str) -> Int { word.parse_digits(10) else fail ParseError.range }

fn parse_direction(word: Str) -> Direction {
  Direction.all.first_where(direction => direction.label == word) else fail ParseError.missing
}
