// Parses a line into a request. README.md lists the commands.
must not panic

import ./brightness { Visibility }

pub type Request = query(Query) | command(Command)

pub type Query = | status

pub type Command = | report_visibility(Visibility)

// The caller gets "ERR" and the case's name.
pub type ParseError =
  | unknown  // There's no such command.
  | args     // The command's words are too few, too many or misspelled.
  | range    // A number is malformed or out of range.

pub fn parse(line: [u8]) -> Request fails ParseError {
  text = line.utf8() else fail ParseError.unknown
  match text.words().list() {
    ["STATUS"] => :query(:status)
    ["VISIBILITY", meters] => :command(:report_visibility(parse_number(meters)))
    [word, ..] if is_command(word) => fail ParseError.args
    else => fail ParseError.unknown
  }
}

fn is_command(word: Str) -> Bool { word is "STATUS" | "VISIBILITY" }

fn parse_number(word: Str) -> Int { word.parse_digits(10) else fail ParseError.range }
