// How far the visibility can fall before a direction closes.
must not panic

import ./airfield { Airfield }
import ./brightness { Visibility }
import ./layout { Direction, Row }
import ./outages { Outage }
import ./patterns
import ./schedule { Schedule, later_is_easier }
import ./usability { allows_landing, true_pattern }

// Returns none if the direction is closed in any weather.
pub fn least_visibility(
  outages: Set<Outage>,
  schedule: Schedule,
  direction: Direction,
) -> Visibility? {
  claim every visibility: Visibility {
    allows_landing(outages, schedule.at(visibility), direction)
      == (result is some(least) and least <= visibility)
  }

  var needed: Visibility = 0
  for row in Row.all {
    if row.serves(direction) {
      needed = max(needed, try least_for_row(outages, schedule, row))
    }
  }

  needed
}

// A row's limits only get easier, so it meets all of them from the first that it meets.
fn least_for_row(outages: Set<Outage>, schedule: Schedule, row: Row) -> Visibility? {
  claim every visibility: Visibility {
    patterns.meets(true_pattern(outages, row), schedule.at(visibility).of(row))
      == (result is some(least) and least <= visibility)
  }

  pattern = usability.pattern_of(outages, row)
  settings = schedule.of_row(row)
  prove every visibility: Visibility { settings.has(schedule.applying(row, visibility)) }
  settings.first_where(setting => patterns.is_within(pattern, setting.limit))?.from
}

// A direction is unusable exactly when it has no least visibility, or the report is below it.
pub proof fn closed_below_least(airfield: Airfield, direction: Direction) {
  spec condition = usability.condition(airfield.outages, airfield.current_limits(), direction)
  claim (condition is :unusable)
    == match least_visibility(airfield.outages, airfield.schedule, direction) {
      none => true
      some(least) => airfield.visibility < least
    }
}

// **Better visibility never closes a direction,** whatever limits were set or removed.
pub proof fn better_never_closes(
  outages: Set<Outage>,
  schedule: Schedule,
  direction: Direction,
  worse: Visibility,
  better: Visibility,
) {
  require worse <= better

  claim if allows_landing(outages, schedule.at(worse), direction) {
    allows_landing(outages, schedule.at(better), direction)
  }

  prove every row: Row {
    schedule.at(better).of(row).covers(schedule.at(worse).of(row))
  } by {
    later_is_easier(schedule, schedule.applying(row, worse), schedule.applying(row, better))
  }
}
