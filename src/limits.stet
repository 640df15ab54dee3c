// The limits that the rows are judged by at one visibility. A Schedule has them for all weather.
must not panic

import ./layout { Row }
import ./patterns { Limit }

// A claim about any Limits holds at every visibility.
pub data Limits { by_row: Map<Row, Limit> = Map() }

pub fn Limits.of(self, row: Row) -> Limit {
  saved = @by_row.get(row) else return first_limit(row)
  short_of_whole_row(saved, row)
}

// Until it's set, 85% of a row has to work, with no two dark lamps next to each other.
fn first_limit(row: Row) -> Limit { Limit { total: row.lamps * 15 / 100, together: 1 } }

// The first version let a total be the whole row, which now counts as one less. Later versions have
// saved such totals again as they found them, so an upgrade of the oldest data would miss some.
fn short_of_whole_row(limit: Limit, row: Row) -> Limit {
  Limit { ..limit, total: min(limit.total, row.lamps - 1) }
}

expect Row.all.map(row => Limits {}.of(row).total) == [4, 1, 4, 8, 4, 1, 4]
