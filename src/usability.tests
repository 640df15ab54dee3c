import ./layout { Circuit }
import ./patterns { Limit }

fn failed(row: Row, numbers: [Int]) -> Set<Outage> {
  Set.of(numbers.map(number => Outage.lamp(Lamp { row, number })))
}

test "neighbors on the ground count though their circuits differ, and neighbors on a cable don't" {
  expect not is_usable(failed(:north, [7, 8]), Limits {}, :eastbound)
  expect is_usable(failed(:north, [7, 9]), Limits {}, :eastbound)
}

test "lamps that face each other across the runway aren't neighbors" {
  expect is_usable(failed(:north, [7]).union(failed(:south, [7])), Limits {}, :eastbound)
}

test "lamps in different rows aren't neighbors even at a corner, where they're 2 m apart" {
  corner = failed(:threshold09, [12]).union(failed(:north, [1]))
  expect is_usable(corner, Limits {}, :eastbound)
}

test "saved totals of whole rows don't excuse a runway that's wholly dark" {
  limits = Limits {
    by_row: Map.of(Row.all, row => (row, Limit { total: row.lamps, together: row.lamps })),
  }

  expect condition(Set.of([:supply(:a), :supply(:b)]), limits, :eastbound) is :unusable
}

test "an approach only matters to its own direction, and a threshold matters to both" {
  expect not is_usable(failed(:approach09, [1, 2]), Limits {}, :eastbound)
  expect is_usable(failed(:approach09, [1, 2]), Limits {}, :westbound)
  expect not is_usable(failed(:threshold09, [1, 2]), Limits {}, each(Direction.all))
}

test "a lamp with four things wrong counts once" {
  var outages = failed(:north, [1])
  circuit = Circuit { row: :north, supply: :a }
  outages.extend([:regulator(circuit), :tag(circuit), :supply(:a)])
  expect patterns.dark_count(pattern_of(outages, :north)) == 16
}

test "the neighbors of a dark lamp are critical, and at the total limit every working lamp is" {
  expect condition(Set(), Limits {}, :eastbound) is :usable
  expect condition(failed(:north, [7]), Limits {}, :eastbound) is :marginal
  expect critical_lamps(failed(:north, [1, 7]), Limits {}, :north).map(lamp => lamp.number)
    == [2, 6, 8]
  expect critical_lamps(failed(:north, [1, 3, 5, 7]), Limits {}, :north).size == 27
}

test "a lamp that would join two gaps is critical" {
  limits = Limits { by_row: Map.of_pairs([(Row.center, Limit { total: 8, together: 2 })]) }
  expect row_condition(failed(:center, [4, 7]), limits, :center) is :usable
  expect critical_lamps(failed(:center, [4, 6]), limits, :center)
    == [Lamp { row: :center, number: 5 }]
}
