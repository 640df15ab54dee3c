// The electrician's limits for all weather, and which of them apply at a visibility.
must not panic

import server/store
import ./brightness { Visibility }
import ./layout { Row }
import ./limits { Limits }
import ./patterns { Limit }

// The claims on `of_row` and `refusal` spell out the owner's five, so that they check this too.
const max_limits_per_row = 5

// One of a row's limits is the one from 0.
const max_later_per_row = max_limits_per_row - 1

// The visibility at which a limit starts.
pub type Start = Int where 0 <= it <= 9_999

// A limit from 0 can't be removed, so a row always has one that applies.
pub type LaterStart = Start where it > 0

// A limit that may be set. It can't excuse the whole row.
pub data RowLimit { row: Row, limit: Limit, from: Start = 0 } where limit.total < row.lamps

// The caller gets "ERR" and the case's name.
pub type Refusal =
  | order  // The row would be judged more strictly in better weather.
  | many   // The row would have too many limits.

pub type Schedule {
  from_zero: Limits = Limits {},
  later: Set<RowLimit> = Set(),  // The limits that start above 0.
}
  claim every setting in @later { setting.from > 0 }
  // **Order.** No limit is stricter than one for worse weather.
  claim every setting in @later { setting.limit.covers(@from_zero.of(setting.row)) }
  // allow(slow-guard): The set has at most `max_later_per_row` limits for each row.
  claim every worse in @later, better in @later {
    if worse.row == better.row and worse.from <= better.from { better.limit.covers(worse.limit) }
  }
  // No row has too many limits.
  // allow(slow-guard): The set has at most `max_later_per_row` limits for each row.
  claim every setting in @later {
    @later.count(other => other.row == setting.row) <= max_later_per_row
  }

// Version 1 had one limit to a row, for all weather.
pub Schedule is store.Row {
  version = 2
  fn upgrade(take old: Limits) -> Schedule { Schedule { from_zero: old } }
}

pub fn Schedule.new() -> Schedule { Schedule {} }

// ## Reading

pub spec fn Schedule.has(self, setting: RowLimit) -> Bool {
  if setting.from == 0 { setting.limit == @from_zero.of(setting.row) } else { @later.has(setting) }
}

// Of its row's limits, this one has the greatest start that isn't above the visibility.
pub spec fn Schedule.applies(self, setting: RowLimit, visibility: Visibility) -> Bool {
  @has(setting) and setting.from <= visibility and every other: RowLimit {
    if @has(other) and other.row == setting.row { not setting.from < other.from <= visibility }
  }
}

fn Schedule.strictest(self, row: Row) -> RowLimit { RowLimit { row, limit: @from_zero.of(row) } }

// A row's limits, from the worst weather to the best.
pub fn Schedule.of_row(self, row: Row) -> List<RowLimit> {
  claim every setting: RowLimit {
    result.has(setting) == (setting.row == row and @has(setting))
  }

  claim every at in 0..result.size, earlier in 0..at { result[earlier].from < result[at].from }
  claim 1 <= result.size <= 5 and result[0].from == 0

  // `set` needs this to show that a limit that wasn't refused has room.
  claim every from: LaterStart {
    result.count(other => other.from != from)
      == 1 + @later.count(other => other.row == row and other.from != from)
  }

  var settings = @later.keys().filter(setting => setting.row == row)
  prove settings.size == @later.count(other => other.row == row)
  prove settings.is_empty() or (@later.has(settings[0]) and settings[0].row == row)
  prove settings.size <= max_later_per_row
  settings.push(@strictest(row))
  settings.sort_by(setting => setting.from)
  settings
}

pub fn Schedule.applying(self, row: Row, visibility: Visibility) -> RowLimit {
  claim result.row == row and @applies(result, visibility)

  reached = @later.keys().filter(setting => setting.row == row and setting.from <= visibility)
  reached.max_by(setting => setting.from) else @strictest(row)
}

// The limits that the rows are judged by at this visibility.
pub fn Schedule.at(self, visibility: Visibility) -> Limits {
  claim every row: Row { result.of(row) == @applying(row, visibility).limit }
  claim every setting: RowLimit {
    if @applies(setting, visibility) { result.of(setting.row) == setting.limit }
  } by {
    later_is_easier(self, setting, @applying(setting.row, visibility))
    later_is_easier(self, @applying(setting.row, visibility), setting)
  }

  by_row = Map.of(Row.all, row => (row, @applying(row, visibility).limit))
  prove every row: Row { by_row.get(row) == @applying(row, visibility).limit }
  Limits { by_row }
}

pub proof fn later_is_easier(schedule: Schedule, worse: RowLimit, better: RowLimit) {
  claim if schedule.has(worse)
      and schedule.has(better)
      and worse.row == better.row
      and worse.from <= better.from {
    better.limit.total >= worse.limit.total and better.limit.together >= worse.limit.together
  }
}

// ## Changing

// One of these would allow fewer dark lamps than the other, in better weather.
spec fn clash(first: RowLimit, second: RowLimit) -> Bool {
  (worse, better) = if first.from < second.from { (first, second) } else { (second, first) }
  worse.row == better.row
    and worse.from < better.from
    and (better.limit.total < worse.limit.total or better.limit.together < worse.limit.together)
}

pub fn Schedule.refusal(self, setting: RowLimit) -> Refusal? {
  claim (result == :order) == any other: RowLimit { @has(other) and clash(other, setting) }

  spec kept = @of_row(setting.row).count(other => other.from != setting.from)
  claim if result != :order { (result == :many) == (kept + 1 > 5) }

  others = @of_row(setting.row).filter(other => other.from != setting.from)
  if others.any(other => other.from < setting.from and not setting.limit.covers(other.limit))
      or others.any(other => other.from > setting.from and not other.limit.covers(setting.limit)) {
    return :order
  }

  if others.size >= max_limits_per_row { :many } else { none }
}

// This limit has replaced any that its row had from the same visibility, and the rest are kept.
pub spec fn sets_only(before: Schedule, after: Schedule, setting: RowLimit) -> Bool {
  every other: RowLimit {
    after.has(other)
      == if other.row == setting.row and other.from == setting.from {
        other == setting
      } else {
        before.has(other)
      }
  }
}

pub fn Schedule.set(edit self, setting: RowLimit) {
  claim fails == ((old self).refusal(setting) is not none)
  claim if fails { identical(self, old self) } else { sets_only(old self, self, setting) }

  if @refusal(setting) is some(reason) { fail reason }
  if setting.from == 0 {
    @from_zero.by_row[setting.row] = setting.limit
  } else {
    prove @later.count(other => other.row == setting.row and other.from != setting.from)
      < max_later_per_row
    @remove(setting.row, setting.from)
    prove @later.count(other => other.row == setting.row) < max_later_per_row
    @later.add(setting)
  }
}

// The row has no limit from this visibility, and the rest are kept.
pub spec fn removes_only(before: Schedule, after: Schedule, row: Row, from: Start) -> Bool {
  every other: RowLimit {
    after.has(other) == (before.has(other) and not (other.row == row and other.from == from))
  }
}

pub fn Schedule.remove(edit self, row: Row, from: LaterStart) {
  claim removes_only(old self, self, row, from)

  @later.retain(other => other.row != row or other.from != from)
}
