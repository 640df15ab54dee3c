import ./layout { Circuit, Lamp }

fn failed(row: Row, numbers: [Int]) -> Set<Outage> {
  Set.of(numbers.map(number => Outage.lamp(Lamp { row, number })))
}

expect Row.all.map(row => Limits {}.of(row).total) == [4, 1, 4, 8, 4, 1, 4]

test "neighbors on the ground count though their circuits differ, and neighbors on a cable don't" {
  expect not is_usable(failed(:north, [7, 8]), Limits {}, :eastbound)
  expect is_usable(failed(:north, [7, 9]), Limits {}, :eastbound)
}

test "lamps that face each other across the runway aren't neighbors" {
  expect is_usable(failed(:north, [7]).union(failed(:south, [7])), Limits {}, :eastbound)
}

test "an approach only matters to its own direction, and a threshold matters to both" {
  expect not is_usable(failed(:approach09, [1, 2]), Limits {}, :eastbound)
  expect is_usable(failed(:approach09, [1, 2]), Limits {}, :westbound)
  expect not is_usable(failed(:threshold09, [1, 2]), Limits {}, each(Direction.all))
}

test "a lamp with four things wrong counts once" {
  var outages = failed(:north, [1])
  circuit = Circuit { row: :north, supply: :a }
  outages.extend([:regulator(circuit), :tag(circuit), :supply(:a)])
  expect patterns.dark_count(pattern_of(outages, :north)) == 16
}
