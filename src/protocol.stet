// Parses a line into a request. README.md lists the commands.
must not panic

import ./brightness { Visibility }
import ./changes { ElectricianChange, OpenChange }
import ./layout { Circuit, Direction, Lamp, Row, Supply }
import ./outages { Fault }
import ./patterns { Limit }
import ./schedule { LaterStart, RowLimit, Start }

pub type Request =
  | query(Query)
  | watch
  | sign_in(token: Text)
  | open_change(OpenChange)
  | electrician_change(ElectricianChange)

// With a forecast, the answer is for that visibility and not the reported one.
pub type Query =
  | status
  | rows(forecast: Visibility?)
  | limits
  | circuits
  | lamps(Row)
  | repairs(Direction, forecast: Visibility?)

// The caller gets "ERR" and the case's name.
pub type ParseError =
  | unknown  // There's no such command.
  | args     // The command's words are too few, too many or misspelled.
  | range    // A number is malformed or out of range.
  | missing  // The airfield has nothing by that name.

pub fn parse(line: [u8]) -> Request fails ParseError {
  text = line.utf8() else fail ParseError.unknown
  words = text.words().list()
  match words {
    ["STATUS"] => :query(:status)
    ["ROWS"] => :query(:rows(none))
    ["ROWS", "AT", meters] => :query(:rows(parse_number(meters)))
    ["LIMITS"] => :query(:limits)
    ["CIRCUITS"] => :query(:circuits)
    ["LAMPS", row] => :query(:lamps(parse_row(row)))
    ["REPAIRS", direction] => :query(:repairs(parse_direction(direction), none))
    ["REPAIRS", direction, "AT", meters] =>
      :query(:repairs(parse_direction(direction), parse_number(meters)))
    ["SELECT", "off"] => :open_change(:select(none))
    ["SELECT", direction] => :open_change(:select(parse_direction(direction)))
    ["VISIBILITY", meters] => :open_change(:report_visibility(parse_number(meters)))
    ["LIMIT", row, total, together] =>
      :electrician_change(:set_limit(parse_limit(parse_row(row), total, together)))
    ["LIMIT", row, total, together, "FROM", meters] => {
      setting = parse_limit(parse_row(row), total, together)
      :electrician_change(:set_limit(RowLimit { ..setting, from: parse_start(meters) }))
    }
    ["UNLIMIT", row, "FROM", meters] =>
      :electrician_change(:remove_limit(parse_row(row), parse_later_start(meters)))
    ["FAIL", ..] => :open_change(:fail_part(parse_part(words[1..])))
    ["REPAIR", ..] => :electrician_change(:repair(parse_part(words[1..])))
    ["WATCH"] => :watch
    // A token may have white space in it, so it's the rest of the line and not a word.
    ["SIGNIN", _, ..] => :sign_in(text.trim().trim_prefix("SIGNIN").trim())
    ["TAG", row, supply] => :electrician_change(:tag(parse_circuit(row, supply)))
    ["UNTAG", row, supply] => :electrician_change(:untag(parse_circuit(row, supply)))
    ["INSPECT", "off"] => :open_change(:end_inspection)
    ["INSPECT", row] => :electrician_change(:inspect(parse_row(row)))
    [word, ..] if is_command(word) => fail ParseError.args
    else => fail ParseError.unknown
  }
}

fn is_command(word: Str) -> Bool {
  word is "STATUS" | "ROWS" | "CIRCUITS" | "LAMPS" | "REPAIRS" | "SELECT" | "VISIBILITY" | "LIMIT"
    | "LIMITS" | "UNLIMIT" | "SIGNIN" | "TAG" | "UNTAG" | "WATCH" | "INSPECT"
}

fn parse_number(word: Str) -> Int { word.parse_digits(10) else fail ParseError.range }

fn parse_direction(word: Str) -> Direction {
  Direction.all.first_where(direction => direction.label == word) else fail ParseError.missing
}

fn parse_row(word: Str) -> Row { Row.from_name(word) else fail ParseError.missing }

fn parse_supply(word: Str) -> Supply { Supply.from_name(word) else fail ParseError.missing }

fn parse_circuit(row: Str, supply: Str) -> Circuit {
  Circuit { row: parse_row(row), supply: parse_supply(supply) }
}

fn parse_lamp(row: Row, word: Str) -> Lamp {
  number = parse_number(word)
  if not 1 <= number <= row.lamps { fail ParseError.missing }
  Lamp { row, number }
}

fn parse_limit(row: Row, total: Str, together: Str) -> RowLimit {
  limit = Limit {
    total: parse_count(total, row.lamps - 1),
    together: parse_count(together, row.lamps),
  }

  RowLimit { row, limit }
}

fn parse_start(word: Str) -> Start { Start.of(parse_number(word)) else fail ParseError.range }

fn parse_later_start(word: Str) -> LaterStart {
  LaterStart.of(parse_number(word)) else fail ParseError.range
}

fn parse_count(word: Str, most: Size) -> Size {
  count = parse_number(word)
  if count > most { fail ParseError.range }
  count
}

// Reads the name of a part that can fail.
fn parse_part(words: [Str]) -> Fault {
  match words {
    ["LAMP", row, number] => :lamp(parse_lamp(parse_row(row), number))
    ["REGULATOR", row, supply] => :regulator(parse_circuit(row, supply))
    ["SUPPLY", supply] => :supply(parse_supply(supply))
    else => fail ParseError.args
  }
}
