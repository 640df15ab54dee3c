// The replies to queries.
import ./airfield { Airfield }
import ./brightness { Visibility }
import ./layout { Circuit, Direction, Lamp, Row }
import ./limits { Limits }
import ./minimums
import ./outages { Outage }
import ./patterns
import ./protocol { Query }
import ./repairs
import ./usability

pub fn answer(airfield: Airfield, query: Query) -> Text {
  claim never uses Airfield.new  // A new airfield would show no tags.

  match query {
    :status => "OK {status(airfield)}"
    :rows(forecast) => {
      limits = limits_for(airfield, forecast)
      listing(Row.all.map(row => row_line(airfield, limits, row)))
    }
    :limits => listing(Row.all.flat_map(row => limit_lines(airfield, row)))
    :circuits => listing(layout.all_circuits().map(circuit => circuit_line(airfield, circuit)))
    :lamps(row) => listing(row.all_lamps().map(lamp => lamp_line(airfield, lamp)))
    :repairs(direction, forecast) => listing(
      repairs.plan(airfield.outages, limits_for(airfield, forecast), direction).map(job_line)
    )
  }
}

fn limits_for(airfield: Airfield, forecast: Visibility?) -> Limits {
  if forecast is some(meters) { airfield.schedule.at(meters) } else { airfield.current_limits() }
}

fn listing(lines: [Text]) -> Text { "OK {lines.size}" + lines.map(line => "\n{line}").join("") }

pub fn status(airfield: Airfield) -> Text {
  runway = airfield.direction?.label else "off"
  limits = airfield.current_limits()
  conditions = Direction.all.map(direction => {
    "{direction.label}={usability.condition(airfield.outages, limits, direction).name}"
  })

  dark = Row.all.sum(row => patterns.dark_count(usability.pattern_of(airfield.outages, row)))
  weather = "visibility={airfield.visibility} brightness={airfield.brightness()}"
  "runway={runway} state={airfield.verdict().name} {weather} {conditions.join(" ")} dark={dark} "
    + Direction.all.map(direction => minimum_field(airfield, direction)).join(" ")
    + (airfield.inspected.map(row => " inspect={row.name}") else "")
}

fn minimum_field(airfield: Airfield, direction: Direction) -> Text {
  least = minimums.least_visibility(airfield.outages, airfield.schedule, direction)
  "min{direction.label}={least.map(meters => "{meters}") else "none"}"
}

fn row_line(airfield: Airfield, limits: Limits, row: Row) -> Text {
  pattern = usability.pattern_of(airfield.outages, row)
  limit = limits.of(row)
  condition = usability.row_condition(airfield.outages, limits, row)
  dark = "dark={patterns.dark_count(pattern)}/{limit.total}"
  together = "together={patterns.longest_gap(pattern)}/{limit.together}"
  line = "{row.name} {condition.name} {dark} {together}"
  if condition is not :marginal { return line }

  critical = usability.critical_lamps(airfield.outages, limits, row)
  "{line} critical={critical.map(lamp => "{lamp.number}").join(",")}"
}

fn limit_lines(airfield: Airfield, row: Row) -> List<Text> {
  applying = airfield.schedule.applying(row, airfield.visibility)
  airfield.schedule.of_row(row).map(setting => {
    counts = "total={setting.limit.total} together={setting.limit.together}"
    applies = if setting == applying { "yes" } else { "no" }
    "{row.name} from={setting.from} {counts} applies={applies}"
  })
}

fn circuit_line(airfield: Airfield, circuit: Circuit) -> Text {
  levels = "step={airfield.step(circuit)} target={airfield.target(circuit)}"
  supply = ok_or_failed(airfield, :supply(circuit.supply))
  regulator = ok_or_failed(airfield, :regulator(circuit))
  tagged = if airfield.is_tagged(circuit) { "yes" } else { "no" }
  parts = "supply={supply} regulator={regulator} tagged={tagged}"
  "{circuit.row.name} {circuit.supply.name} {levels} {parts}"
}

fn ok_or_failed(airfield: Airfield, outage: Outage) -> Str {
  if airfield.outages.has(outage) { "failed" } else { "ok" }
}

fn lamp_line(airfield: Airfield, lamp: Lamp) -> Text {
  circuit = lamp.circuit()
  condition = if airfield.outages.has(:lamp(lamp)) {
    "failed"
  } else if not outages.can_energize(airfield.outages, circuit) {
    "unpowered"
  } else if airfield.step(circuit) == 0 {
    "off"
  } else {
    "lit"
  }

  position = lamp.position()
  place = "circuit={circuit.supply.name} east={position.east} north={position.north}"
  "{lamp.row.name} {lamp.number} {condition} {place}"
}

// A job is written as the command that reports it done.
fn job_line(job: Outage) -> Text {
  match job {
    :lamp(lamp) => "REPAIR LAMP {lamp.row.name} {lamp.number}"
    :regulator(circuit) => "REPAIR REGULATOR {circuit.row.name} {circuit.supply.name}"
    :supply(supply) => "REPAIR SUPPLY {supply.name}"
    :tag(circuit) => "UNTAG {circuit.row.name} {circuit.supply.name}"
  }
}

// **An inspection changes no judgment.** These replies go by the outages, the limits and the
// visibility alone, whichever row is inspected and whatever is lit.
pub proof fn judgments_ignore_lights(before: Airfield, after: Airfield, query: Query) {
  require identical(after.outages, before.outages), identical(after.schedule, before.schedule)
  require after.visibility == before.visibility

  claim if query is :rows(_) | :repairs(_, _) { answer(after, query) == answer(before, query) }
}
