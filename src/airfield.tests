import ./layout { Row }

fn Airfield.row_step(self, row: Row) -> Step { @step(Circuit { row, supply: :a }) }

test "a change of direction fades one approach out before the other starts" {
  var airfield = Airfield()
  airfield.report_visibility(2_000)
  airfield.select(:eastbound)
  for _ in 0..3 { airfield.ramp() }

  airfield.select(:westbound)
  for (east, west) in [(2, 0), (1, 0), (0, 0), (0, 1), (0, 2), (0, 3)] {
    expect not airfield.is_steady()
    airfield.ramp()
    expect airfield.row_step(:approach09) == east and airfield.row_step(:approach27) == west
    expect airfield.row_step(:north) == 3
  }

  expect airfield.is_steady()
}

test "from any state, the circuits settle in ten steps" (start: Airfield) {
  var airfield = copy start
  for _ in 0..10 { airfield.ramp() }
  expect airfield.is_steady()
}
