// The claims stop short of the text, so these tests check the replies as a panel would read them.
import ./changes { ElectricianChange }
import ./model { expected_line, longest_run, worst_of }
import ./schedule { RowLimit }
import ./sign_in

fn field(line: Str, name: Str) -> Text {
  line.words().filter_map(word => word.strip_prefix("{name}=")).join("")
}

fn number(text: Str) -> Int { text.to_int() else panic("not a number") }

fn listed(airfield: Airfield, query: Query) -> List<Text> {
  reply = answer(airfield, query)
  lines = reply.lines()
  expect lines[0] == "OK {lines.size - 1}"
  lines[1..].map(line => Text(line))
}

// Draws a row from the coordinates that LAMPS gives, with an x for each dark lamp.
fn picture(airfield: Airfield, row: Row) -> Text {
  listed(airfield, :lamps(row))
    .sorted_by(line => (number(field(line, "east")), number(field(line, "north"))))
    .map(line => if line.words().get(2) is some("failed" | "unpowered") { "x" } else { "." })
    .join("")
}

fn check_against_a_walk(airfield: Airfield) {
  rows = Row.all.map(row => {
    limit = airfield.current_limits().of(row)
    expected_line(row.name, picture(airfield, row), limit.total, limit.together)
  })

  expect listed(airfield, :rows(none)) == rows

  line = status(airfield)
  expect field(line, "dark") == "{Row.all.sum(row => picture(airfield, row).count("x"))}"
  for runway in ["09", "27"] { expect field(line, runway) == worst_of(rows, runway) }
}

test "ROWS and STATUS agree with a walk along the ground" (airfield: Airfield) {
  check_against_a_walk(airfield)
}

// A drawn limit is seldom close enough to the count to make a row marginal.
test "they agree with each limit just under, at and over a row's count" (
  row: Row,
  failed: [Bool; 59],
) {
  var airfield = Airfield()
  for lamp in row.all_lamps() {
    if failed[lamp.number - 1] { airfield.fail_part(:lamp(lamp)) }
  }

  seen = picture(airfield, row)
  for total in max(seen.count("x") - 1, 0)..=min(seen.count("x") + 1, row.lamps - 1) {
    for together in max(longest_run(seen) - 1, 0)..=longest_run(seen) + 2 {
      airfield.set_limit(sign_in.signed_in(), RowLimit {
        row,
        limit: patterns.Limit { total, together },
      })

      check_against_a_walk(airfield)
    }
  }
}

test "a marginal direction has a lamp that would close it" (
  lamps: List<Lamp>,
  direction: Direction,
) {
  var airfield = Airfield()
  for row in Row.all {
    airfield.set_limit(sign_in.signed_in(), RowLimit {
      row,
      limit: patterns.Limit { total: 4, together: 2 },
    })
  }

  for lamp in lamps { airfield.fail_part(:lamp(lamp)) }

  if field(status(airfield), direction.label) != "marginal" { return }
  expect Row.all.flat_map(row => row.all_lamps()).any(lamp => {
    var later = copy airfield
    later.fail_part(:lamp(lamp))
    not usability.is_usable(later.outages, later.current_limits(), direction)
  })
}

test "each job reads back as the command that clears it" (job: Outage) {
  expected: ElectricianChange = if job is :tag(circuit) { :untag(circuit) } else { :repair(job) }
  expect protocol.parse(job_line(job)) == :electrician_change(expected)
}
