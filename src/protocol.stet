// Parses a line into a request. README.md lists the commands.
must not panic

import ./brightness { Visibility }
import ./changes { ElectricianChange, OpenChange }
import ./layout { Circuit, Direction, Lamp, Row, Supply }
import ./outages { Fault }
import ./patterns { Limit }
import ./schedule { LaterStart, RowLimit, Start }

pub type Request =
  | query(Query)
  | watch
  | sign_in(token: Text)
  | open_change(OpenChange)
  | electrician_change(ElectricianChange)

// With a forecast, the answer is for that visibility and not the reported one.
pub type Query =
  | status
  | rows(forecast: Visibility?)
  | limits
  | circuits
  | lamps(Row)
  | repairs(Direction, forecast: Visibility?)

// The caller gets "ERR" and the case's name.
pub type ParseError =
  | unknown  // There's no such command.
  | args     // The command's words are too few, too many or misspelled.
  | range    // A number is malformed or out of range.
  | missing  // The airfield has nothing by that name.

// The first word names the command. Its words are then counted before any of them is read, so that
// `args` comes before the other errors.
pub fn parse(line: [u8]) -> Request fails ParseError {
  text = line.utf8() else fail ParseError.unknown
  words = text.words().list()
  name = words.first() else fail ParseError.unknown
  args = words[1..]
  match name {
    "STATUS" => without_args(args, :query(:status))
    "ROWS" => :query(:rows(parse_forecast(args)))
    "LIMITS" => without_args(args, :query(:limits))
    "CIRCUITS" => without_args(args, :query(:circuits))
    "LAMPS" => :query(:lamps(parse_row(only_word(args))))
    "REPAIRS" => :query(parse_repairs(args))
    "WATCH" => without_args(args, :watch)
    "SIGNIN" => :sign_in(parse_token(text.trim().trim_prefix(name)))
    "SELECT" => :open_change(:select(parse_selection(only_word(args))))
    "VISIBILITY" => :open_change(:report_visibility(parse_number(only_word(args))))
    "FAIL" => :open_change(:fail_part(parse_part(args)))
    "REPAIR" => :electrician_change(:repair(parse_part(args)))
    "TAG" => :electrician_change(:tag(parse_circuit(args)))
    "UNTAG" => :electrician_change(:untag(parse_circuit(args)))
    "LIMIT" => :electrician_change(:set_limit(parse_setting(args)))
    "UNLIMIT" => :electrician_change(parse_removal(args))
    "INSPECT" => match only_word(args) {
      "off" => :open_change(:end_inspection)
      row => :electrician_change(:inspect(parse_row(row)))
    }
    else => fail ParseError.unknown
  }
}

// ## What follows a command's name

fn without_args(args: [Str], take request: Request) -> Request {
  if not args.is_empty() { fail ParseError.args }
  request
}

fn only_word(args: [Str]) -> Str {
  [word] = args else fail ParseError.args
  word
}

// A token may have white space in it, so it's the rest of the line and not a word.
fn parse_token(rest: Str) -> Text {
  token = rest.trim()
  if token.is_empty() { fail ParseError.args }
  token
}

fn parse_forecast(args: [Str]) -> Visibility? {
  match args {
    [] => none
    ["AT", meters] => parse_number(meters)
    else => fail ParseError.args
  }
}

fn parse_repairs(args: [Str]) -> Query {
  match args {
    [direction] => :repairs(parse_direction(direction), none)
    [direction, "AT", meters] => :repairs(parse_direction(direction), parse_number(meters))
    else => fail ParseError.args
  }
}

// Reads the name of a part that can fail.
fn parse_part(args: [Str]) -> Fault {
  match args {
    ["LAMP", row, number] => :lamp(parse_lamp(parse_row(row), number))
    ["REGULATOR", ..] => :regulator(parse_circuit(args[1..]))
    ["SUPPLY", supply] => :supply(parse_supply(supply))
    else => fail ParseError.args
  }
}

fn parse_circuit(args: [Str]) -> Circuit {
  [row, supply] = args else fail ParseError.args
  Circuit { row: parse_row(row), supply: parse_supply(supply) }
}

fn parse_setting(args: [Str]) -> RowLimit {
  match args {
    [row, total, together] => parse_limit(parse_row(row), total, together)
    [row, total, together, "FROM", meters] => {
      setting = parse_limit(parse_row(row), total, together)
      RowLimit { ..setting, from: parse_start(meters) }
    }
    else => fail ParseError.args
  }
}

fn parse_removal(args: [Str]) -> ElectricianChange {
  [row, "FROM", meters] = args else fail ParseError.args
  :remove_limit(parse_row(row), parse_later_start(meters))
}

// ## Words

fn parse_number(word: Str) -> Int { word.parse_digits(10) else fail ParseError.range }

fn parse_direction(word: Str) -> Direction {
  Direction.all.first_where(direction => direction.label == word) else fail ParseError.missing
}

fn parse_selection(word: Str) -> Direction? {
  if word == "off" { none } else { parse_direction(word) }
}

fn parse_row(word: Str) -> Row { Row.from_name(word) else fail ParseError.missing }

fn parse_supply(word: Str) -> Supply { Supply.from_name(word) else fail ParseError.missing }

fn parse_lamp(row: Row, word: Str) -> Lamp {
  number = parse_number(word)
  if not 1 <= number <= row.lamps { fail ParseError.missing }
  Lamp { row, number }
}

fn parse_limit(row: Row, total: Str, together: Str) -> RowLimit {
  limit = Limit {
    total: parse_count(total, row.lamps - 1),
    together: parse_count(together, row.lamps),
  }

  RowLimit { row, limit }
}

fn parse_start(word: Str) -> Start { Start.of(parse_number(word)) else fail ParseError.range }

fn parse_later_start(word: Str) -> LaterStart {
  LaterStart.of(parse_number(word)) else fail ParseError.range
}

fn parse_count(word: Str, most: Size) -> Size {
  count = parse_number(word)
  if count > most { fail ParseError.range }
  count
}
