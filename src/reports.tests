// The claims stop short of the text, so these tests check the replies as a panel would read them.
import ./protocol { Request }

fn field(line: Str, name: Str) -> Text {
  line.words().filter_map(word => word.strip_prefix("{name}=")).join("")
}

fn number(text: Str) -> Int { text.to_int() else panic("not a number") }

fn listed(airfield: Airfield, query: Query) -> List<Text> {
  reply = answer(airfield, query)
  lines = reply.lines()
  expect lines[0] == "OK {lines.size - 1}"
  lines[1..].map(line => Text(line))
}

// Draws a row from the coordinates that LAMPS gives, with an x for each dark lamp.
fn picture(airfield: Airfield, row: Row) -> Text {
  listed(airfield, :lamps(row))
    .sorted_by(line => (number(field(line, "east")), number(field(line, "north"))))
    .map(line => if line.words().get(2) is some("failed" | "unpowered") { "x" } else { "." })
    .join("")
}

test "ROWS and STATUS agree with a walk along the ground" (airfield: Airfield) {
  var closed = List<Row>(), all_dark = 0
  for index, line in listed(airfield, :rows) {
    row = Row.all[index]
    limit = airfield.limits.of(row)
    seen = picture(airfield, row)
    dark = seen.count("x")
    together = seen.split('.').map(gap => gap.size).max() else 0
    expect line.starts_with("{row.name} ")
    expect field(line, "dark") == "{dark}/{limit.total}"
    expect field(line, "together") == "{together}/{limit.together}"
    expect line.contains(" unusable ") == (dark > limit.total or together > limit.together)

    if line.contains(" unusable ") { closed.push(row) }
    all_dark += dark
  }

  line = status(airfield)
  expect field(line, "dark") == "{all_dark}"
  expect (field(line, "09") == "unusable") == closed.any(row => row is not :approach27)
  expect (field(line, "27") == "unusable") == closed.any(row => row is not :approach09)
}

test "a marginal direction has a lamp that would close it" (
  lamps: List<Lamp>,
  direction: Direction,
) {
  var airfield = Airfield()
  for row in Row.all {
    airfield.set_limit(row, patterns.Limit { total: 4, together: 2 })
  }

  for lamp in lamps { airfield.fail_part(:lamp(lamp)) }

  if field(status(airfield), direction.label) != "marginal" { return }
  expect Row.all.flat_map(row => row.all_lamps()).any(lamp => {
    var later = copy airfield
    later.fail_part(:lamp(lamp))
    not usability.is_usable(later.outages, later.limits, direction)
  })
}

test "each job reads back as the command that clears it" (job: Outage) {
  expected: Request = if job is :tag(circuit) { :untag(circuit) } else { :command(:repair(job)) }
  expect protocol.parse(job_line(job)) == expected
}
