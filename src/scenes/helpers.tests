// What the tests in this folder share. Each runs the real main on a simulated network, disk and
// clock, and talks to it as a panel would.
import server/scenarios { write_bytes, write_bytes_until }
import ../layout { Row }
import ../main

// ## Starting the server

pub const token = "0123456789abcdef0123456789abcdef"
pub const other_token = "fedcba9876543210fedcba9876543210"

const both_tokens: Text = "nikos:{token},eleni:{other_token}"

// `tokens` is ELECTRICIAN_TOKENS, and `files` is what the disk starts with.
pub fn with_server(tokens: Str = both_tokens, files: [(Str, [u8])] = [], scenario: fn()) {
  scenarios.run(
    main.main,
    settings: ["--listen", "127.0.0.1:8090", "ELECTRICIAN_TOKENS={tokens}"],
    files: files,
    scenario,
  )
}

// ## Sending

// Sends a request on the named connection, which stays open. Returns the reply, which is empty if
// there wasn't one.
pub fn send(connection: Str, request: Str) -> Text {
  write_bytes(connection, "{request}\n", 10s).bytes().utf8_lossy().trim_end()
}

// Sends requests that all have to be accepted.
pub fn command(connection: Str, requests: [Str]) {
  for request in requests { expect send(connection, request) == "OK" }
}

// Sends each request, which has to get the reply beside it and leave the connection open.
pub fn check_stays_open(connection: Str, exchanges: [(Str, Str)]) {
  for (request, reply) in exchanges {
    received = write_bytes(connection, "{request}\n", 1s)
    expect received.bytes() == "{reply}\n" and not received.is_closed()
  }
}

// Sends requests that have to get just this reply, and close the connection.
pub fn check_closes(connection: Str, requests: Str, reply: Str) {
  received = write_bytes(connection, "{requests}\n", 1s)
  expect received.bytes() == "{reply}\n" and received.is_closed()
}

// ## Listening

// Returns the events that have arrived, waiting a second for more.
pub fn events(connection: Str) -> List<Text> {
  write_bytes_until(connection, "", 1s, _ => false)
    .bytes()
    .utf8_lossy()
    .lines()
    .map(line => copy line)
}

// Sends part of a line, listens for this long, and says whether the server has hung up.
pub fn is_dropped_within(connection: Str, part: Str, time: Duration) -> Bool {
  write_bytes_until(connection, part, time, _ => false).is_closed()
}

// ## The status line

const new_status =
  "runway=off state=off visibility=0 brightness=5 09=usable 27=usable dark=0" + " min09=0 min27=0"

pub const both_marginal = "09=marginal 27=marginal"
pub const both_closed = "09=unusable 27=unusable min09=none min27=none"

// Returns the whole status line of an airfield that differs from a new one in just these fields, as
// in "runway=09 state=ramping".
pub fn status_with(changes: Str) -> Text {
  var fields = Map<Text, Text>()
  for field in "{new_status} {changes}".words() { fields[field.cut('=').0] = field }

  fields.values().join(" ")
}

pub fn event_with(changes: Str) -> Text { "EVENT {status_with(changes)}" }

// Checks the whole reply to STATUS, which has to differ from a new airfield's in just these fields.
pub fn check_status(connection: Str, changes: Str) {
  expect send(connection, "STATUS") == "OK {status_with(changes)}"
}

fn field_in(line: Str, field: Str) -> Text {
  line.words().filter_map(word => word.strip_prefix("{field}=")).join(" ")
}

// Returns one field of the reply to STATUS.
pub fn status(field: Str) -> Text { field_in(send("status", "STATUS"), field) }

// ## Listings

// Returns one row's lines from the reply to LIMITS, which has to have this many in all.
pub fn limits_of(connection: Str, row: Str, in_all: Int) -> List<Text> {
  lines = send(connection, "LIMITS").lines().map(line => Text(line))
  expect lines[0] == "OK {in_all}" and lines.size == in_all + 1
  lines.filter(line => line.starts_with("{row} "))
}

// Everything that the electrician can see of the airfield, with the lights off.
pub fn survey(connection: Str) -> Text { send(connection, "ROWS\nLIMITS\nCIRCUITS") }

// Returns the steps of a row's two circuits, as in "3 3", from a reply to CIRCUITS.
fn steps_in(listing: Str, row: Str) -> Text {
  lines = listing.lines().filter(line => line.starts_with("{row} "))
  lines.filter_map(line => line.words().get(2)?.trim_prefix("step=")).join(" ")
}

pub fn steps(row: Str) -> Text { steps_in(send("status", "CIRCUITS"), row) }

// Checks that both circuits of each row have settled at its step, in the order of Row.all.
pub fn check_settled(row_steps: [Int; 7]) {
  listing = send("status", "CIRCUITS")
  for circuit in layout.all_circuits() {
    step = row_steps[Int(circuit.row)]
    expect listing.contains("{circuit.row.name} {circuit.supply.name} step={step} target={step} ")
  }
}

// ## Ramps

// A beat is half a second, and `send` returns 100 ms after its reply.
const readings_per_beat = 5

// The longest ramp has ten beats, and two more show that the lights then stay as they are.
const beats_to_follow = 12

// The tower's state and the reply to CIRCUITS, at one moment.
pub data Reading { state: Text, circuits: Text }

// Sends requests that all have to be accepted, and returns each new reading until the lights have
// settled. The first is from before any beat. On the way, it checks that the ramp misses no beat,
// and that both approaches are never on.
pub fn ramp_after(connection: Str, requests: [Str]) -> List<Reading> {
  readings = List.filled_by(beats_to_follow * readings_per_beat, index => {
    read_after(connection, if index == 0 { requests } else { [] })
  })

  var ramp = copy readings
  ramp.dedup()
  expect readings[(ramp.size - 1) * readings_per_beat..].all(reading => reading == ramp.last())
  for reading in ramp { check_interlock(reading.circuits) }

  ramp
}

// Checks that both approaches are never on during a ramp of this many beats. It leaves out STATUS,
// which would make each run of a race so long that few orders were tried.
pub fn check_interlock_for(beats: Size) {
  for _ in 0..(beats + 1) * readings_per_beat { check_interlock(send("status", "CIRCUITS")) }
}

fn check_interlock(circuits: Str) {
  expect steps_in(circuits, "approach09") == "0 0" or steps_in(circuits, "approach27") == "0 0"
}

// It's all one write, so that no beat comes between the replies.
fn read_after(connection: Str, requests: [Str]) -> Reading {
  replies = send(connection, requests.map(request => "{request}\n").join("") + "STATUS\nCIRCUITS")
  lines = replies.lines()
  expect lines[..requests.size].all(reply => reply == "OK")
  Reading {
    state: field_in(lines[requests.size], "state"),
    circuits: lines[requests.size + 1..].join("\n"),
  }
}

// Returns each reading's state and the steps of the row's two circuits, as in "ramping 1 1".
pub fn trace_row(ramp: [Reading], row: Str) -> List<Text> {
  ramp.map(reading => "{reading.state} {steps_in(reading.circuits, row)}")
}

// Returns each reading's state and the steps of every row's `a` circuit, as in "ramping 1111110".
pub fn trace_rows(ramp: [Reading]) -> List<Text> {
  ramp.map(reading => {
    "{reading.state} {Row.all.map(row => Text(steps_in(reading.circuits, row.name)[..1])).join("")}"
  })
}
