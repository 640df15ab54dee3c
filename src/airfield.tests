import ./layout { Row }

fn Airfield.row_step(self, row: Row) -> Step { @step(Circuit { row, supply: :a }) }

test "a change of direction fades one approach out before the other starts" {
  var airfield = Airfield()
  airfield.report_visibility(2_000)
  airfield.select(:eastbound)
  for _ in 0..3 { airfield.ramp() }

  airfield.select(:westbound)
  for (east, west) in [(2, 0), (1, 0), (0, 0), (0, 1), (0, 2), (0, 3)] {
    expect not airfield.is_steady()
    airfield.ramp()
    expect airfield.row_step(:approach09) == east and airfield.row_step(:approach27) == west
    expect airfield.row_step(:north) == 3
  }

  expect airfield.is_steady()
}

test "an inspected approach and the opposite one take turns, whoever asks for the opposite one" {
  var airfield = Airfield()
  airfield.inspect(sign_in.signed_in(), :approach09)
  for _ in 0..5 { airfield.ramp() }
  expect airfield.verdict() is :inspecting

  is_tower = each(true, false)
  if is_tower {
    airfield.select(:westbound)
  } else {
    airfield.inspect(sign_in.signed_in(), :approach27)
  }

  for beat in 1..=10 {
    expect airfield.verdict() is :ramping
    airfield.ramp()
    expect airfield.row_step(:approach09) == max(5 - beat, 0)
    expect airfield.row_step(:approach27) == max(beat - 5, 0)
  }

  expect airfield.verdict() == if is_tower { :usable } else { :inspecting }
}

test "an inspection leaves a tagged circuit dead" {
  var airfield = Airfield()
  airfield.tag(sign_in.signed_in(), Circuit { row: :north, supply: :a })
  airfield.inspect(sign_in.signed_in(), :north)
  for beat in 1..=5 {
    airfield.ramp()
    expect airfield.step(Circuit { row: :north, supply: :a }) == 0
    expect airfield.step(Circuit { row: :north, supply: :b }) == beat
  }

  expect airfield.verdict() is :inspecting
}

test "from any state, the circuits settle in ten steps" (start: Airfield) {
  var airfield = copy start
  for _ in 0..10 { airfield.ramp() }
  expect airfield.is_steady()
}
