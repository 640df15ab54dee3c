// These tests run the real main on a simulated network, disk and clock.
import server/scenarios {
  checkpoint, close, kill, power_loss, send_sigterm, set_disk_fault, start, wait, write_bytes_until,
}
import ./layout { Direction, Row, Supply }
import ./model { Model }
import ./scenes/helpers {
  both_closed, both_marginal, check_status, command, is_dropped_within, other_token, send, status,
  survey, token, with_server,
}

with scenarios

// ## Hang-ups

// Sends this in one write on a new connection, and closes it at once with nothing read.
fn send_and_hang_up(batch: Str) {
  _ = write_bytes_until("batch", batch, 0s, _ => true)
  close("batch")
}

fn as_lines(requests: [Text]) -> Text { requests.map(request => "{request}\n").join("") }

test "a caller that hangs up has all its failures recorded, even if it's a watcher" {
  with_server(() => {
    command("tower", ["SELECT 09"])
    lamps: List<Text> = ["south 3", "center 9", "north 7", "north 8"]
    send_and_hang_up(as_lines(lamps.map(lamp => "FAIL LAMP {lamp}")))
    wait(3s)
    check_status("tower", "runway=09 state=unusable dark=4 {both_closed}")

    send_and_hang_up("WATCH\n" + as_lines(List.filled_by(59, i => "FAIL LAMP center {i + 1}")))
    wait(3s)
    expect status("dark") == "62"

    send_sigterm()
    start([])
    expect send("after", "STATUS").contains(" dark=62 ")
  })
}

test "a caller that hangs up has its tags hung, but for one on an unfinished line" {
  with_server(() => {
    command("tower", ["SELECT 09"])
    send_and_hang_up("SIGNIN {token}\nTAG north a\nTAG north b\nTAG south a")
    wait(3s)
    listing = send("tower", "CIRCUITS")
    for supply in ["a", "b"] {
      expect listing.contains("north {supply} step=0 target=0 supply=ok regulator=ok tagged=yes")
    }

    expect listing.contains("south a step=5 target=5 supply=ok regulator=ok tagged=no")
  })
}

test "after a hang-up, a refusal doesn't stop the later lines, and an unknown command does" {
  with_server(() => {
    send_and_hang_up(as_lines([
      "FAIL LAMP north 1",
      "FAIL LAMP north 3",
      "TAG south a",
      "FAIL LAMP north 5",
      "NONSENSE",
      "FAIL LAMP north 7",
    ]))
    wait(3s)
    expect send("tower", "CIRCUITS").count("tagged=no") == 14
    check_status("tower", "dark=3 {both_marginal}")
  })
}

test "after a hang-up too, a line may have 1,024 bytes before its ending, and no more" {
  ending = each("\n", "\r\n")
  with_server(() => {
    send_and_hang_up(
      as_lines(["VISIBILITY 1", "VISIBILITY 2", "VISIBILITY 3"])
        + "{"VISIBILITY 7".pad_end(1_024)}{ending}"
        + "{"VISIBILITY 8".pad_end(1_025)}{ending}VISIBILITY 9\n"
    )
    wait(1s)
    expect status("visibility") == "7"
  })
}

test "a caller that hangs up may have sent 60 lines of the greatest length" {
  with_server(() => {
    requests = [Text("WATCH")] + List.filled_by(59, i => "FAIL LAMP center {i + 1}")
    send_and_hang_up(as_lines(requests.map(request => request.pad_end(1_024))))
    wait(3s)
    expect status("dark") == "59"
  })
}

test "a shutdown finishes the batch of a caller that has hung up" {
  opening = each("STATUS", "WATCH")
  with_server(() => {
    set_disk_fault(:slow(20ms))
    send_and_hang_up("{opening}\n" + as_lines(List.filled_by(59, i => "FAIL LAMP center {i + 1}")))
    wait(each(0ms, 10ms, 300ms))
    send_sigterm()
    start([])
    expect status("dark") == "59"
  })
}

test "a change that can't be saved stops the later lines of a caller that has hung up" {
  with_server(() => {
    set_disk_fault(:error)
    since = checkpoint()
    send_and_hang_up("STATUS\n".repeat(3) + "FAIL LAMP north 1\nFAIL LAMP north 3\n")
    wait(3s)
    expect since.log_lines().count(line => line.contains("can't save a change")) == 1
    expect status("dark") == "0"
  })
}

test "a caller that's dropped for not reading hasn't hung up, so its later lines aren't obeyed" {
  with_server(() => {
    _ = write_bytes_until("stalled", "LAMPS center\n".repeat(200) + "SELECT 09\n", 0s, _ => true)
    wait(65s)
    expect is_dropped_within("stalled", "", 1s)
    expect status("runway") == "off"
  })
}

// A batch has every kind of line that's answered, and may have one that closes the connection.
type BatchLine = failure | report | tag | untag | limit | sign_in | watch | listing | bad_number
type ClosingLine = unknown | blank | not_text | wrong_token | too_long

// Padded lines make a batch that's more than the server reads at once.
data BatchEntry { line: BatchLine, is_padded: Bool, has_crlf: Bool }

// Each line depends on its place, so it shows if one is lost or obeyed out of turn.
fn BatchEntry.text(self, place: Size) -> Text {
  request: Text = match @line {
    :failure => "FAIL LAMP center {place + 1}"
    :report => "VISIBILITY {place + 1}"
    :tag => "TAG {Row.all[place % 3].name} a"
    :untag => "UNTAG {Row.all[place % 3].name} a"
    :limit => "LIMIT north 5 1 FROM {place + 1}"
    :sign_in => "SIGNIN {token}"
    :watch => "WATCH"
    :listing => "ROWS"
    :bad_number => "VISIBILITY fog"
  }

  request.pad_end(if @is_padded { 1_024 } else { 0 }) + if @has_crlf { "\r\n" } else { "\n" }
}

fn ClosingLine.bytes(self) -> List<u8> {
  match self {
    :unknown => copy "NONSENSE\n".bytes
    :blank => ['\n']
    :not_text => [0xff, '\n']
    :wrong_token => copy "SIGNIN guess\n".bytes
    :too_long => concat(["VISIBILITY 9000".pad_end(1_025), "\n"])
  }
}

// What a new airfield comes to once a caller has sent these writes, with no reply read between.
fn outcome_of(writes: [List<u8>], hangs_up: Bool) -> Text {
  var outcome = ""
  with_server(() => {
    set_disk_fault(:slow(20ms), optional: true)  // The later writes arrive while it's busy.
    for bytes in writes {
      wait(30ms)
      _ = write_bytes_until("batch", bytes, 0s, _ => true)
    }

    if hangs_up { close("batch") }
    wait(3s)
    outcome = send("status", "STATUS") + survey("status")
  })

  outcome
}

test "any batch has the same effect whether its caller hangs up or stays" (
  entries: [BatchEntry; 16],
  closing: (ClosingLine, Size)?,
  split: Size?,
) {
  var lines = List.filled_by(entries.size, place => entries[place].text(place).into_bytes())
  if closing is some((line, place)) { lines.insert(place % lines.size, line.bytes()) }

  batch = concat([lines.join(""), "FAIL LAMP south 1"])
  writes: List<List<u8>> = if split is some(at) {
    [copy batch[..at % batch.size], copy batch[at % batch.size..]]
  } else {
    [batch]
  }

  expect outcome_of(writes, hangs_up: true) == outcome_of(writes, hangs_up: false)
}

// ## Against the model

// With few lamps and low limits, failures are often neighbors, and often at a limit.
type LowNumber = Int where 1 <= it <= 5
type LowLimit = Int where 0 <= it <= 3
type Meters = Int where 0 <= it <= 6_000

// With few starts, a limit often replaces another, and a report is often at one or just below it.
const edges: List<Int> = [0, 1, 799, 800, 1_500, 2_999, 3_000, 6_000]
type Edge = Int where 0 <= it < 8

type Part = lamp(Row, LowNumber) | regulator(Row, Supply) | supply(Supply)
type Total = low(LowLimit) | all_but_one | whole_row
type Caller = tower | nikos | eleni
type Stop = shutdown | crash | power_cut

// A drawn part or circuit is seldom one that's out, so `repair_one` and `untag_one` pick from
// those.
type Action =
  | select(Direction?)
  | visibility(Meters)
  | fail_part(Part)
  | repair(Caller, Part)
  | repair_one(Caller, pick: Size)
  | limit(Caller, Row, Total, together: LowLimit, from: Edge?)
  | unlimit(Caller, Row, from: Edge)
  | tag(Caller, Row, Supply)
  | untag(Caller, Row, Supply)
  | untag_one(Caller, pick: Size)
  | inspect(Caller, Row?)
  | restart(Stop)

fn Part.words(self) -> Text {
  match self {
    :lamp(row, number) => "LAMP {row.name} {number}"
    :regulator(row, supply) => "REGULATOR {row.name} {supply.name}"
    :supply(supply) => "SUPPLY {supply.name}"
  }
}

// Sends requests on a connection of their own, and returns the lines of the replies.
fn call(requests: [Text]) -> List<Text> {
  replies = send("caller", requests.join("\n"))
  close("caller")
  replies.lines().map(line => Text(line))
}

// Anyone but the tower signs in first.
fn Caller.reply_to(self, request: Str) -> Text {
  if self is :tower { return call([request]).join("\n") }
  replies = call(["SIGNIN {if self is :nikos { token } else { other_token }}", request])
  expect replies.first() == "OK"
  replies[1..].join("\n")
}

fn Caller.ask(self, request: Str) {
  expect @reply_to(request) == if self is :tower { "ERR denied" } else { "OK" }
}

fn one_of(names: Set<Text>, pick: Size) -> Text? {
  if names.is_empty() { none } else { names.keys()[pick % names.size] }
}

// Each report is first asked about as a forecast, which has to come true. It's all one call, since
// a second would run into the next beat.
fn report_in_both(edit plain: Model, meters: Int) {
  queries: List<Text> = ["ROWS", "REPAIRS 09", "REPAIRS 27"]
  lines = call(queries.map(query => "{query} AT {meters}") + ["VISIBILITY {meters}"] + queries)
  foretold = copy lines[..lines.size / 2]
  expect foretold[0] == "OK 7" and lines == foretold + ["OK"] + foretold
  plain.visibility = meters
}

fn repair_in_both(edit plain: Model, caller: Caller, part: Str) {
  caller.ask("REPAIR {part}")
  if caller is not :tower { plain.failed.swap_remove(part) }
}

fn untag_in_both(edit plain: Model, caller: Caller, circuit: Str) {
  caller.ask("UNTAG {circuit}")
  if caller is not :tower { plain.tagged.swap_remove(circuit) }
}

fn limit_in_both(
  edit plain: Model,
  caller: Caller,
  row: Row,
  total: Total,
  together: Int,
  from: Int?,
) {
  lamps: Int = match total {
    :low(count) => count
    :all_but_one => row.lamps - 1
    :whole_row => row.lamps
  }

  request = "LIMIT {row.name} {lamps} {together}{from.map(meters => " FROM {meters}") else ""}"
  if total is :whole_row {
    expect caller.reply_to(request) == "ERR range"
    return
  }

  expect caller.reply_to(request)
    == if caller is :tower {
      "ERR denied"
    } else {
      plain.set_limit(row.name, from else 0, lamps, together)
    }
}

fn unlimit_in_both(edit plain: Model, caller: Caller, row: Row, from: Int) {
  request = "UNLIMIT {row.name} FROM {from}"
  if from == 0 {
    expect caller.reply_to(request) == "ERR range"
    return
  }

  caller.ask(request)
  if caller is not :tower { plain.limits.swap_remove((row.name, from)) }
}

fn act_on_both(edit plain: Model, action: Action) {
  match action {
    :select(direction) => {
      plain.runway = direction?.label else "off"
      expect call(["SELECT {plain.runway}"]) == ["OK"]
    }
    :visibility(meters) => report_in_both(edit plain, meters)
    :fail_part(part) => {
      expect call(["FAIL {part.words()}"]) == ["OK"]
      plain.failed.add(part.words())
    }
    :repair(caller, part) => repair_in_both(edit plain, caller, part.words())
    :repair_one(caller, pick) => if one_of(plain.failed, pick) is some(part) {
      repair_in_both(edit plain, caller, part)
    }
    :limit(caller, row, total, together, from) =>
      limit_in_both(edit plain, caller, row, total, together, from.map(edge => edges[edge]))
    :unlimit(caller, row, from) => unlimit_in_both(edit plain, caller, row, edges[from])
    :tag(caller, row, supply) => {
      caller.ask("TAG {row.name} {supply.name}")
      if caller is not :tower { plain.tagged.add("{row.name} {supply.name}") }
    }
    :untag(caller, row, supply) => untag_in_both(edit plain, caller, "{row.name} {supply.name}")
    :untag_one(caller, pick) => if one_of(plain.tagged, pick) is some(circuit) {
      untag_in_both(edit plain, caller, circuit)
    }
    :inspect(caller, row) => {
      name = row?.name else "off"
      is_allowed = caller is not :tower or row is none
      expect caller.reply_to("INSPECT {name}") == if is_allowed { "OK" } else { "ERR denied" }
      if is_allowed { plain.inspected = name }
    }
    :restart(stop) => {
      match stop {
        :shutdown => send_sigterm()
        :crash => kill()
        :power_cut => power_loss()
      }

      start([])
    }
  }
}

// Takes a listing off the front of the lines, and returns it without its count.
fn take_listing(edit lines: List<Text>) -> List<Text> {
  count = lines.remove(0).strip_prefix("OK ")?.to_int() else panic("that isn't a listing")
  rest = lines.split_off(count)
  replace(edit lines, rest)
}

fn check_replies(plain: Model) {
  lamps = Row.all.map(row => "LAMPS {row.name}")
  var lines = call(lamps + ["STATUS", "ROWS", "LIMITS", "CIRCUITS", "REPAIRS 09", "REPAIRS 27"])
  for row in plain.lamp_lines() { expect take_listing(edit lines) == row }

  expect lines.remove(0) == "OK {plain.status()}"
  expect take_listing(edit lines) == plain.row_lines()
  expect take_listing(edit lines) == plain.limit_lines()
  expect take_listing(edit lines) == plain.circuit_lines()
  for runway in ["09", "27"] {
    jobs = take_listing(edit lines)
    expect not plain.after(jobs).is_closed(runway)
    for skipped in jobs {
      later = plain.after(jobs.filter(job => job != skipped))
      expect later.is_closed(runway)
      if skipped.starts_with("UNTAG ") { expect later.with_power_mended().is_closed(runway) }
    }
  }

  expect lines == []
}

// Checks that the watcher has been told this status, without having to ask for it.
fn check_events(edit heard: List<Text>, latest: Str) {
  lines = send("watcher", "STATUS").lines().map(line => Text(line))
  expect lines.last() == "OK {latest}"
  heard.extend(lines[..lines.size - 1])
  expect heard.last() == "EVENT {latest}"
}

fn start_watching() -> List<Text> {
  send("watcher", "WATCH").lines()[1..].map(line => Text(line))
}

// There's one action between each two beats, so the model knows every circuit's exact step.
fn check_run(actions: [Action]) {
  with_server(() => {
    var plain = Model {}
    var last_beat = checkpoint().at
    var heard = start_watching()
    for action in actions {
      act_on_both(edit plain, action)
      if action is :restart(_) {
        last_beat = checkpoint().at
        close("watcher")
        heard = start_watching()
      }

      check_replies(plain)
      check_events(edit heard, plain.status())

      last_beat += 500
      wait(Duration.from_ms(last_beat + 100 - checkpoint().at))
      plain.beat()
    }
  })
}

test "through any run of commands and restarts, the replies are the model's" (
  actions: [Action; 30],
) {
  check_run(actions)
}

// Those runs seldom give one row several limits. These keep to one row, and begin with five.
type RowAction =
  | visibility(Edge)
  | fail_lamp(LowNumber)
  | repair_one(pick: Size)
  | limit(Total, together: LowLimit, from: Edge)
  | unlimit(from: Edge)

fn RowAction.on(self, row: Row) -> Action {
  match self {
    :visibility(edge) => :visibility(edges[edge])
    :fail_lamp(number) => :fail_part(:lamp(row, number))
    :repair_one(pick) => :repair_one(:nikos, pick)
    :limit(total, together, from) => :limit(:nikos, row, total, together, from)
    :unlimit(from) => :unlimit(:nikos, row, from)
  }
}

test "through any run of limits, reports and failures on one row, the replies are the model's" (
  row: Row,
  actions: [RowAction; 20],
) {
  opening: List<RowAction> = [
    :limit(:low(0), 0, 0),
    :limit(:low(1), 1, 1),
    :limit(:low(2), 1, 3),
    :limit(:low(3), 2, 4),
    :limit(:all_but_one, 3, 7),
  ]
  check_run((opening + actions).map(action => action.on(row)))
}

// Nor do they often set an inspection against the tower or a tag. These keep to the approaches.
type ApproachAction =
  | select(Direction?)
  | inspect(Direction)
  | end_inspection(Caller)
  | tag(Direction, Supply)
  | untag_one(pick: Size)

fn approach(direction: Direction) -> Row {
  if direction is :eastbound { :approach09 } else { :approach27 }
}

test "through any run of commands on the approaches, the replies are the model's" (
  actions: [ApproachAction; 20],
) {
  check_run(actions[..].map(action => match action {
    :select(direction) => Action.select(direction)
    :inspect(direction) => Action.inspect(:nikos, approach(direction))
    :end_inspection(caller) => Action.inspect(caller, none)
    :tag(direction, supply) => Action.tag(:nikos, approach(direction), supply)
    :untag_one(pick) => Action.untag_one(:nikos, pick)
  }))
}
