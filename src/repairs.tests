import ./layout { Circuit, Lamp, Row, Supply }
import ./patterns { Limit }

fn lamps(row: Row, numbers: [Int]) -> List<Outage> {
  numbers.map(number => Outage.lamp(Lamp { row, number }))
}

fn plan_for(outages: [Outage]) -> List<Outage> { plan(Set.of(outages), Limits {}, :eastbound) }

expect plan_for([]) == []
expect plan_for(lamps(:north, [3, 5])) == []
expect plan_for(lamps(:approach27, [1, 2])) == []

test "the middle one of three neighbors is enough, in whatever order they failed" {
  expect plan_for(lamps(:north, each([4, 5, 6], [5, 4, 6], [6, 5, 4]))) == lamps(:north, [5])
}

test "a circuit with three things wrong needs all of them, and its tag comes off last" {
  circuit = Circuit { row: :center, supply: :b }
  expect plan_for([:tag(circuit), :supply(:b), :regulator(circuit)])
    == [:regulator(circuit), :supply(:b), :tag(circuit)]
}

// These allow one dead circuit in each row.
fn loose_limits() -> Limits {
  Limits { by_row: Map.of(Row.all, row => (row, Limit { total: row.lamps - 1, together: 1 })) }
}

test "a supply can stay off if the limits allow it" {
  limits = loose_limits()
  expect plan(Set.of([:supply(:a)]), limits, :eastbound) == []
  expect plan(Set.of([:supply(:a), :supply(:b)]), limits, :eastbound) == [:supply(:b)]
}

// Each bit of the mask is a lamp.
fn pattern(mask: Int) -> List<Bool> { List.filled_by(7, at => (mask >> at) & 1 == 1) }

test "no other choice changes fewer lamps, for any failures among seven" {
  limit = Limit { total: each(0..=5), together: each(0..=3) }
  limits = Limits { by_row: Map.of_pairs([(Row.threshold09, limit)]) }
  for mask in 0..128 {
    var most_left = 0
    for left in 0..=mask {
      if left & mask == left and patterns.is_within(pattern(left), limit) {
        most_left = max(most_left, patterns.dark_count(pattern(left)))
      }
    }

    failed = lamps(:threshold09, [1, 2, 3, 4, 5, 6, 7].filter(number => pattern(mask)[number - 1]))
    expect plan(Set.of(failed), limits, :eastbound).size == failed.size - most_left
  }
}

test "no tag is listed where mending would do, for any faults and tags on one row's circuits" {
  var limits = loose_limits()
  limits.by_row[:threshold09] = Limit { total: each(5, 6, 7, 11), together: each(1, 3, 12) }

  var possible = lamps(:threshold09, [1, 2, 3])
  for supply in Supply.all {
    circuit = Circuit { row: :threshold09, supply }
    possible.extend([:regulator(circuit), :supply(supply), :tag(circuit)])
  }

  for mask in 0..1 << possible.size {
    var outages = List<Outage>()
    for at, outage in possible {
      if (mask >> at) & 1 == 1 { outages.push(outage) }
    }

    jobs = plan(Set.of(outages), limits, :eastbound)
    left = outages.filter(outage => outage is :lamp(_) | :tag(_) and not jobs.has(outage))
    for job in jobs {
      if job is :tag(_) {
        expect not usability.is_usable(Set.of(left + [job]), limits, :eastbound)
      }
    }
  }
}

test "the lamps are chosen before the tags, even where changing another lamp would spare one" {
  tag = Outage.tag(Circuit { row: :north, supply: :a })
  expect plan(Set.of(lamps(:north, [8, 9]) + [tag]), loose_limits(), :eastbound)
    == lamps(:north, [9]) + [tag]
}
