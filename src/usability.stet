// Judges whether the lamps that are in service are enough to land by.
must not panic

import ./layout { Direction, Lamp, Row, Supply, far_approach }
import ./limits { Limits }
import ./outages { Outage, is_dark }
import ./patterns

// This restates the wiring for the claims, and shares nothing with the code that they check.
pub spec fn is_out(outages: Set<Outage>, row: Row, number: Int) -> Bool {
  feed: Supply = if number % 2 == 0 { :b } else { :a }
  any outage in outages {
    match outage {
      :lamp(lamp) => lamp.row == row and lamp.number == number
      :regulator(circuit) | :tag(circuit) => circuit.row == row and circuit.supply == feed
      :supply(supply) => supply == feed
    }
  }
}

pub spec fn true_pattern(outages: Set<Outage>, row: Row) -> [Bool] {
  range_list(1, row.lamps + 1).map(number => is_out(outages, row, number))
}

pub spec fn is_wholly_dark(outages: Set<Outage>, row: Row) -> Bool {
  every number in 1..=row.lamps { is_out(outages, row, number) }
}

pub fn pattern_of(outages: Set<Outage>, row: Row) -> List<Bool> {
  // **Exact counts.** Each lamp is here once, in its place, however many things are wrong with it.
  claim result == true_pattern(outages, row)

  row.all_lamps().map(lamp => is_dark(outages, lamp))
}

// A landing needs every row but the approach at the far end.
pub spec fn allows_landing(outages: Set<Outage>, limits: Limits, direction: Direction) -> Bool {
  opaque

  every row: Row {
    row == far_approach(direction) or patterns.meets(true_pattern(outages, row), limits.of(row))
  }
}

pub fn is_usable(outages: Set<Outage>, limits: Limits, direction: Direction) -> Bool {
  claim result == allows_landing(outages, limits, direction)

  Row.all.all(row => {
    not row.serves(direction) or patterns.is_within(pattern_of(outages, row), limits.of(row))
  })
}

// ## Warnings

// A marginal row or direction is usable, but one more failed lamp could end that.
pub type Condition = usable | marginal | unusable

// In a row that's within its limit, these are the lamps that it can't afford to lose.
pub fn critical_lamps(outages: Set<Outage>, limits: Limits, row: Row) -> List<Lamp> {
  claim every lamp: Lamp {
    result.has(lamp)
      == (lamp.row == row
        and not patterns.meets(
          true_pattern(outages, row).with_item_at(lamp.number - 1, true),
          limits.of(row),
        ))
  }

  pattern = pattern_of(outages, row)
  row.all_lamps().filter(lamp => patterns.is_critical(pattern, limits.of(row), lamp.number - 1))
}

pub fn row_condition(outages: Set<Outage>, limits: Limits, row: Row) -> Condition {
  spec pattern = true_pattern(outages, row)
  claim (result is :unusable) == not patterns.meets(pattern, limits.of(row))
  claim if result is not :unusable {
    (result is :marginal) == any lamp: Lamp {
      lamp.row == row
        and not patterns.meets(pattern.with_item_at(lamp.number - 1, true), limits.of(row))
    }
  }

  claim if is_wholly_dark(outages, row) { result is :unusable }

  if not patterns.is_within(pattern_of(outages, row), limits.of(row)) { return :unusable }
  if critical_lamps(outages, limits, row).is_empty() { :usable } else { :marginal }
}

// Whether the direction is closed once this lamp has failed as well.
spec fn would_close(
  outages: Set<Outage>,
  lamp: Lamp,
  limits: Limits,
  direction: Direction,
) -> Bool {
  opaque

  every later: Set<Outage> {
    if later.has_all(outages) and later.has(:lamp(lamp)) {
      not allows_landing(later, limits, direction)
    }
  }
}

pub fn condition(outages: Set<Outage>, limits: Limits, direction: Direction) -> Condition {
  claim (result is :unusable) == not allows_landing(outages, limits, direction)

  // **No black rows.** Whatever the limits are, a row that's wholly dark closes the direction.
  claim every row: Row {
    if row != far_approach(direction) and is_wholly_dark(outages, row) { result is :unusable }
  } by {
    needed_row_has_a_lamp(outages, limits, direction, row)
  }

  // **No surprises.** One lamp never closes a direction that had no warning.
  claim if result is :usable {
    every lamp: Lamp, later: Set<Outage> {
      if (every outage in later { outage == :lamp(lamp) or outages.has(outage) }) {
        allows_landing(later, limits, direction)
      }
    }
  }

  // **No false alarms.** A marginal direction has a lamp whose failure would close it.
  claim if result is :marginal {
    any lamp: Lamp { would_close(outages, lamp, limits, direction) }
  }

  if not is_usable(outages, limits, direction) { return :unusable }
  is_marginal = Row.all.any(
    row => row.serves(direction) and not critical_lamps(outages, limits, row).is_empty()
  )
  if is_marginal {
    prove every row: Row, lamp: Lamp {
      if row.serves(direction) and critical_lamps(outages, limits, row).has(lamp) {
        would_close(outages, lamp, limits, direction)
      }
    } by {
      critical_lamp_closes(outages, lamp, limits, direction)
    }

    prove every row: Row {
      spec critical = critical_lamps(outages, limits, row)
      if row.serves(direction) and not critical.is_empty() {
        would_close(outages, critical[0], limits, direction)
      }
    }

    return :marginal
  }

  prove every lamp: Lamp, later: Set<Outage> {
    if (every outage in later { outage == :lamp(lamp) or outages.has(outage) }) {
      allows_landing(later, limits, direction)
    }
  } by {
    spare_lamp_may_fail(outages, lamp, later, limits, direction)
  }

  :usable
}

// ## Lemmas

pub proof fn spare_lamp_may_fail(
  outages: Set<Outage>,
  lamp: Lamp,
  later: Set<Outage>,
  limits: Limits,
  direction: Direction,
) {
  require allows_landing(outages, limits, direction)
  require every outage in later { outage == :lamp(lamp) or outages.has(outage) }

  spec with_lamp = true_pattern(outages, lamp.row).with_item_at(lamp.number - 1, true)

  require not lamp.row.serves(direction) or patterns.meets(with_lamp, limits.of(lamp.row))

  claim allows_landing(later, limits, direction)

  prove every row: Row {
    if row.serves(direction) { patterns.meets(true_pattern(later, row), limits.of(row)) }
  } by {
    spec darker = if row == lamp.row { with_lamp } else { true_pattern(outages, row) }
    patterns.brighter_still_meets(true_pattern(later, row), darker, limits.of(row))
  }
}

proof fn critical_lamp_closes(
  outages: Set<Outage>,
  lamp: Lamp,
  limits: Limits,
  direction: Direction,
) {
  spec with_lamp = true_pattern(outages, lamp.row).with_item_at(lamp.number - 1, true)

  require lamp.row.serves(direction) and not patterns.meets(with_lamp, limits.of(lamp.row))

  claim would_close(outages, lamp, limits, direction)

  prove every later: Set<Outage> {
    if later.has_all(outages) and later.has(:lamp(lamp)) {
      not allows_landing(later, limits, direction)
    }
  } by {
    patterns.brighter_still_meets(with_lamp, true_pattern(later, lamp.row), limits.of(lamp.row))
  }
}

// No limits can open a runway that lacks a whole row.
pub proof fn needed_row_has_a_lamp(
  outages: Set<Outage>,
  limits: Limits,
  direction: Direction,
  row: Row,
) {
  claim if allows_landing(outages, limits, direction) and row != far_approach(direction) {
    not is_wholly_dark(outages, row)
  }
}

// No limits can close a runway that has nothing wrong with it.
pub proof fn perfect_is_usable(outages: Set<Outage>, limits: Limits, direction: Direction) {
  require outages.is_empty()

  claim allows_landing(outages, limits, direction)
}

// A repair never closes the runway, and a failure never opens it.
pub proof fn fewer_outages_never_hurt(
  fewer: Set<Outage>,
  more: Set<Outage>,
  limits: Limits,
  direction: Direction,
) {
  claim if more.has_all(fewer) and allows_landing(more, limits, direction) {
    allows_landing(fewer, limits, direction)
  }

  if more.has_all(fewer) {
    prove every row: Row {
      if patterns.meets(true_pattern(more, row), limits.of(row)) {
        patterns.meets(true_pattern(fewer, row), limits.of(row))
      }
    } by {
      patterns.brighter_still_meets(
        true_pattern(fewer, row),
        true_pattern(more, row),
        limits.of(row),
      )
    }
  }
}
