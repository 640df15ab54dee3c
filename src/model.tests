// A slow, plain airfield, written from README.md and NOTES.md. It works on the protocol's own
// words, and imports nothing from the server, so that a slip there can't be in both.

// The pairs are meters east and north.
data RowFacts { name: Text, lamps: Int, first_total: Int, start: (Int, Int), spacing: (Int, Int) }

const rows: List<RowFacts> = [
  RowFacts { name: "approach09", lamps: 30, first_total: 4, start: (-900, 0), spacing: (30, 0) },
  RowFacts { name: "threshold09", lamps: 12, first_total: 1, start: (0, -22), spacing: (0, 4) },
  RowFacts { name: "north", lamps: 31, first_total: 4, start: (0, 24), spacing: (60, 0) },
  RowFacts { name: "center", lamps: 59, first_total: 8, start: (30, 0), spacing: (30, 0) },
  RowFacts { name: "south", lamps: 31, first_total: 4, start: (0, -24), spacing: (60, 0) },
  RowFacts { name: "threshold27", lamps: 12, first_total: 1, start: (1_800, -22), spacing: (0, 4) },
  RowFacts { name: "approach27", lamps: 30, first_total: 4, start: (1_830, 0), spacing: (30, 0) },
]

// ## One row, as a picture with an x for each dark lamp

pub fn longest_run(seen: Str) -> Int { seen.split('.').map(gap => gap.size).max() else 0 }

fn is_over(seen: Str, total: Int, together: Int) -> Bool {
  seen.count("x") > total or longest_run(seen) > together
}

// The line that ROWS should have for a row that looks like this.
pub fn expected_line(row: Str, seen: Str, total: Int, together: Int) -> Text {
  counts = "dark={seen.count("x")}/{total} together={longest_run(seen)}/{together}"
  if is_over(seen, total, together) { return "{row} unusable {counts}" }

  var critical = List<Text>()
  for at in 0..seen.size {
    if is_over("{seen[..at]}x{seen[at + 1..]}", total, together) { critical.push("{at + 1}") }
  }

  if critical.is_empty() { return "{row} usable {counts}" }
  "{row} marginal {counts} critical={critical.join(",")}"
}

fn far_end(runway: Str) -> Str {
  if runway == "09" { "approach27" } else { "approach09" }
}

// A direction is as bad as the worst row that it needs.
pub fn worst_of(row_lines: [Text], runway: Str) -> Text {
  needed = row_lines.filter(line => not line.starts_with(far_end(runway))).join("\n")
  if needed.contains(" unusable ") { return "unusable" }
  if needed.contains(" marginal ") { "marginal" } else { "usable" }
}

// ## The whole airfield

pub data Model {
  runway: Text = "off",
  visibility: Int = 0,
  failed: Set<Text> = Set(),  // such as "LAMP north 7"
  tagged: Set<Text> = Set(),  // such as "north a"
  // From a row and a visibility, to `total` and `together`.
  limits: Map<(Text, Int), (Int, Int)> = Map.of(rows, row => ((row.name, 0), (row.first_total, 1))),
  steps: Map<Text, Int> = Map(),
  inspected: Text = "off",
}

fn Model.brightness(self) -> Int {
  1 + [800, 1_500, 3_000, 5_000].count(edge => @visibility < edge)
}

fn Model.is_cut(self, row: Str, supply: Str) -> Bool {
  @failed.has("SUPPLY {supply}")
    or @failed.has("REGULATOR {row} {supply}")
    or @tagged.has("{row} {supply}")
}

fn Model.step(self, row: Str, supply: Str) -> Int {
  if @is_cut(row, supply) { 0 } else { @steps.get("{row} {supply}") else 0 }
}

fn Model.target(self, row: Str, supply: Str) -> Int {
  for_tower = if @runway == "off" { 0 } else { @brightness() }
  for_electrician = if row == @inspected { 5 } else { 0 }
  is_wrong_end = @runway != "off" and row == far_end(@runway)
  if is_wrong_end or @is_cut(row, supply) { 0 } else { max(for_tower, for_electrician) }
}

// Half a second passes.
pub fn Model.beat(edit self) {
  var steps = Map<Text, Int>()
  for row in rows {
    is_blocked = row.name.strip_prefix("approach") is some(runway)
      and @step(far_end(runway), "a") + @step(far_end(runway), "b") > 0
    for supply in ["a", "b"] {
      step = @step(row.name, supply)
      steps["{row.name} {supply}"] = if is_blocked {
        0
      } else {
        step + (@target(row.name, supply) - step).sign()
      }
    }
  }

  @steps = steps
}

fn Model.picture(self, row: RowFacts) -> Text {
  var seen = ""
  for number in 1..=row.lamps {
    is_dark = @failed.has("LAMP {row.name} {number}") or @is_cut(row.name, ["b", "a"][number % 2])
    seen.add(if is_dark { "x" } else { "." })
  }

  seen
}

fn Model.starts(self, row: Str) -> List<Int> {
  @limits.keys().filter(key => key.0 == row).map(key => key.1).sorted()
}

fn Model.limit(self, row: Text, from: Int) -> (Int, Int) {
  @limits.get((row, from)) else panic("there's no such limit")
}

fn Model.applying_start(self, row: Str) -> Int {
  @starts(row).last_where(from => from <= @visibility) else panic("there's no limit from 0")
}

// Returns the reply to the electrician's LIMIT.
pub fn Model.set_limit(edit self, row: Text, from: Int, total: Int, together: Int) -> Text {
  var later = copy self
  later.limits[(row, from)] = (total, together)
  limits = later.starts(row).map(start => later.limit(row, start))
  if not limits.map(limit => limit.0).is_sorted() { return "ERR order" }
  if not limits.map(limit => limit.1).is_sorted() { return "ERR order" }
  if limits.size > 5 { return "ERR many" }

  self = later
  "OK"
}

pub fn Model.limit_lines(self) -> List<Text> {
  rows.flat_map(row => @starts(row.name).map(from => {
    (total, together) = @limit(row.name, from)
    "{row.name} from={from} total={total} together={together}"
      + " applies={if from == @applying_start(row.name) { "yes" } else { "no" }}"
  }))
}

pub fn Model.row_lines(self) -> List<Text> {
  rows.map(row => {
    (total, together) = @limit(row.name, @applying_start(row.name))
    expected_line(row.name, @picture(row), total, together)
  })
}

// The lines of LAMPS, for each row in turn.
pub fn Model.lamp_lines(self) -> List<List<Text>> {
  rows.map(row => List.filled_by(row.lamps, index => @lamp_line(row, index)))
}

fn Model.lamp_line(self, row: RowFacts, index: Int) -> Text {
  lamp = "{row.name} {index + 1}"
  supply = ["a", "b"][index % 2]
  var word: Str = if @step(row.name, supply) > 0 { "lit" } else { "off" }
  if @is_cut(row.name, supply) { word = "unpowered" }
  if @failed.has("LAMP {lamp}") { word = "failed" }

  east = row.start.0 + index * row.spacing.0
  north = row.start.1 + index * row.spacing.1
  "{lamp} {word} circuit={supply} east={east} north={north}"
}

fn Model.health(self, part: Str) -> Str {
  if @failed.has(part) { "failed" } else { "ok" }
}

pub fn Model.circuit_lines(self) -> List<Text> {
  rows.flat_map(row => ["a", "b"].map(supply => {
    circuit = "{row.name} {supply}"
    "{circuit} step={@step(row.name, supply)} target={@target(row.name, supply)}"
      + " supply={@health("SUPPLY {supply}")} regulator={@health("REGULATOR {circuit}")}"
      + " tagged={if @tagged.has(circuit) { "yes" } else { "no" }}"
  }))
}

pub fn Model.is_closed(self, runway: Str) -> Bool { worst_of(@row_lines(), runway) == "unusable" }

fn Model.state(self) -> Str {
  if @runway == "off" and @inspected == "off" {
    is_live = rows.any(row => @step(row.name, "a") + @step(row.name, "b") > 0)
    return if is_live { "ramping" } else { "off" }
  }

  if @runway == "off" {
    is_steady = rows.all(row => {
      ["a", "b"].all(supply => @step(row.name, supply) == @target(row.name, supply))
    })

    return if is_steady { "inspecting" } else { "ramping" }
  }

  if @is_closed(@runway) { return "unusable" }
  if @step(far_end(@runway), "a") + @step(far_end(@runway), "b") > 0 { return "ramping" }

  is_too_dim = rows.filter(row => row.name != far_end(@runway)).any(row => {
    ["a", "b"].any(
      supply => not @is_cut(row.name, supply) and @step(row.name, supply) < @brightness()
    )
  })

  if is_too_dim { "ramping" } else { "usable" }
}

// The airfield once this visibility has been reported.
pub fn Model.at(self, visibility: Int) -> Model { Model { ..self, visibility } }

// A judgment can only change where a limit starts, so this tries each start in turn.
fn Model.least_visibility(self, runway: Str) -> Text {
  for from in Set.of(@limits.keys().map(key => key.1)).keys().sorted() {
    if not @at(from).is_closed(runway) { return "{from}" }
  }

  "none"
}

pub fn Model.status(self) -> Text {
  lines = @row_lines()
  "runway={@runway} state={@state()} visibility={@visibility} brightness={@brightness()}"
    + " 09={worst_of(lines, "09")} 27={worst_of(lines, "27")}"
    + " dark={rows.sum(row => @picture(row).count("x"))}"
    + " min09={@least_visibility("09")} min27={@least_visibility("27")}"
    + (if @inspected == "off" { "" } else { " inspect={@inspected}" })
}

// The airfield once every regulator and supply has been mended.
pub fn Model.with_power_mended(self) -> Model {
  var later = copy self
  later.failed.retain(part => part.starts_with("LAMP "))
  later
}

// The airfield once these lines of a reply to REPAIRS have been carried out.
pub fn Model.after(self, jobs: [Text]) -> Model {
  var later = copy self
  later.failed.retain(part => not jobs.has("REPAIR {part}"))
  later.tagged.retain(circuit => not jobs.has("UNTAG {circuit}"))
  later
}
