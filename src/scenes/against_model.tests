// Drives the server and the plain model in src/model.tests through the same drawn runs.
import server/scenarios { checkpoint, close, kill, power_loss, send_sigterm, start, wait }
import ../layout { Direction, Row, Supply }
import ../model { Model }
import ./helpers { other_token, send, token, with_server }

with scenarios

// With few lamps and low limits, failures are often neighbors, and often at a limit.
type LowNumber = Int where 1 <= it <= 5
type LowLimit = Int where 0 <= it <= 3
type Meters = Int where 0 <= it <= 6_000

// With few starts, a limit often replaces another, and a report is often at one or just below it.
const edges: List<Int> = [0, 1, 799, 800, 1_500, 2_999, 3_000, 6_000]
type Edge = Int where 0 <= it < 8

type Part = lamp(Row, LowNumber) | regulator(Row, Supply) | supply(Supply)
type Total = low(LowLimit) | all_but_one | whole_row
type Caller = tower | nikos | eleni
type Stop = shutdown | crash | power_cut

// A drawn part or circuit is seldom one that's out, so `repair_one` and `untag_one` pick from
// those.
type Action =
  | select(Direction?)
  | visibility(Meters)
  | fail_part(Part)
  | repair(Caller, Part)
  | repair_one(Caller, pick: Size)
  | limit(Caller, Row, Total, together: LowLimit, from: Edge?)
  | unlimit(Caller, Row, from: Edge)
  | tag(Caller, Row, Supply)
  | untag(Caller, Row, Supply)
  | untag_one(Caller, pick: Size)
  | inspect(Caller, Row?)
  | restart(Stop)

fn Part.words(self) -> Text {
  match self {
    :lamp(row, number) => "LAMP {row.name} {number}"
    :regulator(row, supply) => "REGULATOR {row.name} {supply.name}"
    :supply(supply) => "SUPPLY {supply.name}"
  }
}

// Sends requests on a connection of their own, and returns the lines of the replies.
fn call(requests: [Text]) -> List<Text> {
  replies = send("caller", requests.join("\n"))
  close("caller")
  replies.lines().map(line => Text(line))
}

// Anyone but the tower signs in first.
fn Caller.reply_to(self, request: Str) -> Text {
  if self is :tower { return call([request]).join("\n") }
  replies = call(["SIGNIN {if self is :nikos { token } else { other_token }}", request])
  expect replies.first() == "OK"
  replies[1..].join("\n")
}

fn Caller.ask(self, request: Str) {
  expect @reply_to(request) == if self is :tower { "ERR denied" } else { "OK" }
}

fn one_of(names: Set<Text>, pick: Size) -> Text? {
  if names.is_empty() { none } else { names.keys()[pick % names.size] }
}

// Each report is first asked about as a forecast, which has to come true. It's all one call, since
// a second would run into the next beat.
fn report_in_both(edit plain: Model, meters: Int) {
  queries: List<Text> = ["ROWS", "REPAIRS 09", "REPAIRS 27"]
  lines = call(queries.map(query => "{query} AT {meters}") + ["VISIBILITY {meters}"] + queries)
  foretold = copy lines[..lines.size / 2]
  expect foretold[0] == "OK 7" and lines == foretold + ["OK"] + foretold
  plain.visibility = meters
}

fn repair_in_both(edit plain: Model, caller: Caller, part: Str) {
  caller.ask("REPAIR {part}")
  if caller is not :tower { plain.failed.swap_remove(part) }
}

fn untag_in_both(edit plain: Model, caller: Caller, circuit: Str) {
  caller.ask("UNTAG {circuit}")
  if caller is not :tower { plain.tagged.swap_remove(circuit) }
}

fn limit_in_both(
  edit plain: Model,
  caller: Caller,
  row: Row,
  total: Total,
  together: Int,
  from: Int?,
) {
  lamps: Int = match total {
    :low(count) => count
    :all_but_one => row.lamps - 1
    :whole_row => row.lamps
  }

  request = "LIMIT {row.name} {lamps} {together}{from.map(meters => " FROM {meters}") else ""}"
  if total is :whole_row {
    expect caller.reply_to(request) == "ERR range"
    return
  }

  expect caller.reply_to(request)
    == if caller is :tower {
      "ERR denied"
    } else {
      plain.set_limit(row.name, from else 0, lamps, together)
    }
}

fn unlimit_in_both(edit plain: Model, caller: Caller, row: Row, from: Int) {
  request = "UNLIMIT {row.name} FROM {from}"
  if from == 0 {
    expect caller.reply_to(request) == "ERR range"
    return
  }

  caller.ask(request)
  if caller is not :tower { plain.limits.swap_remove((row.name, from)) }
}

fn act_on_both(edit plain: Model, action: Action) {
  match action {
    :select(direction) => {
      plain.runway = direction?.label else "off"
      expect call(["SELECT {plain.runway}"]) == ["OK"]
    }
    :visibility(meters) => report_in_both(edit plain, meters)
    :fail_part(part) => {
      expect call(["FAIL {part.words()}"]) == ["OK"]
      plain.failed.add(part.words())
    }
    :repair(caller, part) => repair_in_both(edit plain, caller, part.words())
    :repair_one(caller, pick) => if one_of(plain.failed, pick) is some(part) {
      repair_in_both(edit plain, caller, part)
    }
    :limit(caller, row, total, together, from) =>
      limit_in_both(edit plain, caller, row, total, together, from.map(edge => edges[edge]))
    :unlimit(caller, row, from) => unlimit_in_both(edit plain, caller, row, edges[from])
    :tag(caller, row, supply) => {
      caller.ask("TAG {row.name} {supply.name}")
      if caller is not :tower { plain.tagged.add("{row.name} {supply.name}") }
    }
    :untag(caller, row, supply) => untag_in_both(edit plain, caller, "{row.name} {supply.name}")
    :untag_one(caller, pick) => if one_of(plain.tagged, pick) is some(circuit) {
      untag_in_both(edit plain, caller, circuit)
    }
    :inspect(caller, row) => {
      name = row?.name else "off"
      is_allowed = caller is not :tower or row is none
      expect caller.reply_to("INSPECT {name}") == if is_allowed { "OK" } else { "ERR denied" }
      if is_allowed { plain.inspected = name }
    }
    :restart(stop) => {
      match stop {
        :shutdown => send_sigterm()
        :crash => kill()
        :power_cut => power_loss()
      }

      start([])
    }
  }
}

// Takes a listing off the front of the lines, and returns it without its count.
fn take_listing(edit lines: List<Text>) -> List<Text> {
  count = lines.remove(0).strip_prefix("OK ")?.to_int() else panic("that isn't a listing")
  rest = lines.split_off(count)
  replace(edit lines, rest)
}

fn check_replies(plain: Model) {
  lamps = Row.all.map(row => "LAMPS {row.name}")
  var lines = call(lamps + ["STATUS", "ROWS", "LIMITS", "CIRCUITS", "REPAIRS 09", "REPAIRS 27"])
  for row in plain.lamp_lines() { expect take_listing(edit lines) == row }

  expect lines.remove(0) == "OK {plain.status()}"
  expect take_listing(edit lines) == plain.row_lines()
  expect take_listing(edit lines) == plain.limit_lines()
  expect take_listing(edit lines) == plain.circuit_lines()
  for runway in ["09", "27"] {
    jobs = take_listing(edit lines)
    expect not plain.after(jobs).is_closed(runway)
    for skipped in jobs {
      later = plain.after(jobs.filter(job => job != skipped))
      expect later.is_closed(runway)
      if skipped.starts_with("UNTAG ") { expect later.with_power_mended().is_closed(runway) }
    }
  }

  expect lines == []
}

// Checks that the watcher has been told this status, without having to ask for it.
fn check_events(edit heard: List<Text>, latest: Str) {
  lines = send("watcher", "STATUS").lines().map(line => Text(line))
  expect lines.last() == "OK {latest}"
  heard.extend(lines[..lines.size - 1])
  expect heard.last() == "EVENT {latest}"
}

fn start_watching() -> List<Text> {
  send("watcher", "WATCH").lines()[1..].map(line => Text(line))
}

// There's one action between each two beats, so the model knows every circuit's exact step.
fn check_run(actions: [Action]) {
  with_server(() => {
    var plain = Model {}
    var last_beat = checkpoint().at
    var heard = start_watching()
    for action in actions {
      act_on_both(edit plain, action)
      if action is :restart(_) {
        last_beat = checkpoint().at
        close("watcher")
        heard = start_watching()
      }

      check_replies(plain)
      check_events(edit heard, plain.status())

      last_beat += 500
      wait(Duration.from_ms(last_beat + 100 - checkpoint().at))
      plain.beat()
    }
  })
}

test "through any run of commands and restarts, the replies are the model's" (
  actions: [Action; 30],
) {
  check_run(actions)
}

// Those runs seldom give one row several limits. These keep to one row, and begin with five.
type RowAction =
  | visibility(Edge)
  | fail_lamp(LowNumber)
  | repair_one(pick: Size)
  | limit(Total, together: LowLimit, from: Edge)
  | unlimit(from: Edge)

fn RowAction.on(self, row: Row) -> Action {
  match self {
    :visibility(edge) => :visibility(edges[edge])
    :fail_lamp(number) => :fail_part(:lamp(row, number))
    :repair_one(pick) => :repair_one(:nikos, pick)
    :limit(total, together, from) => :limit(:nikos, row, total, together, from)
    :unlimit(from) => :unlimit(:nikos, row, from)
  }
}

test "through any run of limits, reports and failures on one row, the replies are the model's" (
  row: Row,
  actions: [RowAction; 20],
) {
  opening: List<RowAction> = [
    :limit(:low(0), 0, 0),
    :limit(:low(1), 1, 1),
    :limit(:low(2), 1, 3),
    :limit(:low(3), 2, 4),
    :limit(:all_but_one, 3, 7),
  ]
  check_run((opening + actions).map(action => action.on(row)))
}

// Nor do they often set an inspection against the tower or a tag. These keep to the approaches.
type ApproachAction =
  | select(Direction?)
  | inspect(Direction)
  | end_inspection(Caller)
  | tag(Direction, Supply)
  | untag_one(pick: Size)

fn approach(direction: Direction) -> Row {
  if direction is :eastbound { :approach09 } else { :approach27 }
}

test "through any run of commands on the approaches, the replies are the model's" (
  actions: [ApproachAction; 20],
) {
  check_run(actions[..].map(action => match action {
    :select(direction) => Action.select(direction)
    :inspect(direction) => Action.inspect(:nikos, approach(direction))
    :end_inspection(caller) => Action.inspect(caller, none)
    :tag(direction, supply) => Action.tag(:nikos, approach(direction), supply)
    :untag_one(pick) => Action.untag_one(:nikos, pick)
  }))
}
