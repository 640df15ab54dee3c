// The claims stop short of the text, so these tests check the replies as a panel would read them.
import ./protocol { Request }

fn field(line: Str, name: Str) -> Text {
  line.words().filter_map(word => word.strip_prefix("{name}=")).join("")
}

fn number(text: Str) -> Int { text.to_int() else panic("not a number") }

fn listed(airfield: Airfield, query: Query) -> List<Text> {
  reply = answer(airfield, query)
  lines = reply.lines()
  expect lines[0] == "OK {lines.size - 1}"
  lines[1..].map(line => Text(line))
}

// Draws a row from the coordinates that LAMPS gives, with an x for each dark lamp.
fn picture(airfield: Airfield, row: Row) -> Text {
  listed(airfield, :lamps(row))
    .sorted_by(line => (number(field(line, "east")), number(field(line, "north"))))
    .map(line => if line.words().get(2) is some("failed" | "unpowered") { "x" } else { "." })
    .join("")
}

fn longest_run(seen: Str) -> Int { seen.split('.').map(gap => gap.size).max() else 0 }

fn is_over(seen: Str, limit: patterns.Limit) -> Bool {
  seen.count("x") > limit.total or longest_run(seen) > limit.together
}

// The line that ROWS should have for a row that looks like this.
fn expected_line(row: Row, seen: Str, limit: patterns.Limit) -> Text {
  counts = "dark={seen.count("x")}/{limit.total} together={longest_run(seen)}/{limit.together}"
  if is_over(seen, limit) { return "{row.name} unusable {counts}" }

  var critical = List<Text>()
  for at in 0..seen.size {
    if is_over("{seen[..at]}x{seen[at + 1..]}", limit) { critical.push("{at + 1}") }
  }

  if critical.is_empty() { return "{row.name} usable {counts}" }
  "{row.name} marginal {counts} critical={critical.join(",")}"
}

fn check_against_a_walk(airfield: Airfield) {
  rows = Row.all.map(row => expected_line(row, picture(airfield, row), airfield.limits.of(row)))
  expect listed(airfield, :rows) == rows

  line = status(airfield)
  expect field(line, "dark") == "{Row.all.sum(row => picture(airfield, row).count("x"))}"
  for (direction, far_end) in [("09", "approach27"), ("27", "approach09")] {
    needed = rows.filter(row => not row.starts_with(far_end)).join("\n")
    worst = ["unusable", "marginal", "usable"].first_where(word => needed.contains(" {word} "))
    expect field(line, direction) == worst
  }
}

test "ROWS and STATUS agree with a walk along the ground" (airfield: Airfield) {
  check_against_a_walk(airfield)
}

// A drawn limit is seldom close enough to the count to make a row marginal.
test "they agree with each limit just under, at and over a row's count" (
  row: Row,
  failed: [Bool; 59],
) {
  var airfield = Airfield()
  for lamp in row.all_lamps() {
    if failed[lamp.number - 1] { airfield.fail_part(:lamp(lamp)) }
  }

  seen = picture(airfield, row)
  for total in max(seen.count("x") - 1, 0)..=seen.count("x") + 1 {
    for together in max(longest_run(seen) - 1, 0)..=longest_run(seen) + 2 {
      airfield.set_limit(row, patterns.Limit { total, together })
      check_against_a_walk(airfield)
    }
  }
}

test "a marginal direction has a lamp that would close it" (
  lamps: List<Lamp>,
  direction: Direction,
) {
  var airfield = Airfield()
  for row in Row.all {
    airfield.set_limit(row, patterns.Limit { total: 4, together: 2 })
  }

  for lamp in lamps { airfield.fail_part(:lamp(lamp)) }

  if field(status(airfield), direction.label) != "marginal" { return }
  expect Row.all.flat_map(row => row.all_lamps()).any(lamp => {
    var later = copy airfield
    later.fail_part(:lamp(lamp))
    not usability.is_usable(later.outages, later.limits, direction)
  })
}

test "each job reads back as the command that clears it" (job: Outage) {
  expected: Request = if job is :tag(circuit) { :untag(circuit) } else { :command(:repair(job)) }
  expect protocol.parse(job_line(job)) == expected
}
