// Judges the pattern of dark lamps in one row. A pattern has an item for each lamp, in their order
// on the ground, which is true if that lamp is dark.
must not panic

// How many of a row's lamps may be dark in all, and how many of those may be next to each other.
pub data Limit { total: Size, together: Size }

// Whether this limit allows all that the other does.
pub fn Limit.covers(self, other: Limit) -> Bool {
  @total >= other.total and @together >= other.together
}

pub fn dark_count(pattern: [Bool]) -> Int {
  claim result == pattern.count_of(true)

  pattern.count(is_dark => is_dark)
}

spec fn is_gap(pattern: [Bool], from: Int, to: Int) -> Bool {
  0 <= from <= to <= pattern.size and every at in from..to { pattern[at] }
}

// The most dark lamps that are next to each other.
pub fn longest_gap(pattern: [Bool]) -> Size {
  // No gap is longer than the result, and there is one that long.
  claim every from: Int, to: Int {
    if is_gap(pattern, from, to) { to - from <= result }
  }

  claim any from: Int { is_gap(pattern, from, from + result) }

  var longest = 0, start = 0
  spec var longest_start = 0
  for at, is_dark in pattern {
    // The gap that reaches this lamp begins at `start`.
    invariant is_gap(pattern, start, at) and (start == 0 or not pattern[start - 1])

    // The longest one so far begins at `longest_start`.
    invariant is_gap(pattern, longest_start, longest_start + longest)

    if not is_dark {
      start = at + 1
    } else if at + 1 - start > longest {
      longest = at + 1 - start
      spec longest_start = start
    }
  }

  longest
}

pub spec fn meets(pattern: [Bool], limit: Limit) -> Bool {
  pattern.count(is_dark => is_dark) <= limit.total and every from: Int, to: Int {
    if is_gap(pattern, from, to) { to - from <= limit.together }
  }
}

pub fn is_within(pattern: [Bool], limit: Limit) -> Bool {
  claim result == meets(pattern, limit)

  dark_count(pattern) <= limit.total and longest_gap(pattern) <= limit.together
}

// Whether the row would be over its limit if the lamp at this index went dark.
pub fn is_critical(pattern: [Bool], limit: Limit, at: Int) -> Bool {
  require 0 <= at < pattern.size

  claim result == not meets(pattern.with_item_at(at, true), limit)

  var worse = copy pattern
  worse[at] = true
  not is_within(worse, limit)
}

// If the limit is one, as it is at first, a row that passes has no two dark neighbors.
pub proof fn no_dark_neighbors(pattern: [Bool], limit: Limit, at: Size) {
  require meets(pattern, limit), limit.together == 1, at + 1 < pattern.size

  claim not pattern[at] or not pattern[at + 1]

  prove not is_gap(pattern, at, at + 2)
}

// Lighting more of a row's lamps can't break its limit.
pub proof fn brighter_still_meets(brighter: [Bool], darker: [Bool], limit: Limit) {
  require brighter.size == darker.size
  require every at in 0..brighter.size { darker[at] or not brighter[at] }

  claim if meets(darker, limit) { meets(brighter, limit) }
}

// ## Lemmas for the fewest repairs

pub proof fn brighter_has_fewer(brighter: [Bool], darker: [Bool]) {
  require brighter.size == darker.size
  require every at in 0..brighter.size { darker[at] or not brighter[at] }

  claim brighter.count(is_dark => is_dark) <= darker.count(is_dark => is_dark)
}

pub proof fn counts_add_up(some_lamps: [Bool], the_rest: [Bool], all: [Bool]) {
  require some_lamps.size == all.size, the_rest.size == all.size
  require every at in 0..all.size { Int(some_lamps[at]) + Int(the_rest[at]) == Int(all[at]) }

  claim some_lamps.count(is_dark => is_dark) + the_rest.count(is_dark => is_dark)
    == all.count(is_dark => is_dark)
}

// The row is at its total, or the lamps just before this index are a gap that may grow no longer.
pub spec fn has_no_room(pattern: [Bool], limit: Limit, at: Int) -> Bool {
  pattern.count(is_dark => is_dark) >= limit.total or is_gap(pattern, at - limit.together, at)
}

pub proof fn darker_has_no_room(brighter: [Bool], darker: [Bool], limit: Limit, at: Int) {
  require brighter.size == darker.size, has_no_room(brighter, limit, at)
  require every index in 0..brighter.size { darker[index] or not brighter[index] }

  claim has_no_room(darker, limit, at)
}

// Past the last dark lamp, nothing but a lack of room stops another from going dark.
pub proof fn room_is_enough(pattern: [Bool], limit: Limit, at: Int) {
  require 0 <= at < pattern.size, every later in at..pattern.size { not pattern[later] }
  require meets(pattern, limit)

  claim has_no_room(pattern, limit, at) or meets(pattern.with_item_at(at, true), limit)
}

// Leaving each failed lamp dark unless there's no room for it leaves as many as any other choice.
pub proof fn greedy_keeps_most(failed: [Bool], kept: [Bool], other: [Bool], limit: Limit) {
  require kept.size == failed.size, other.size == failed.size, meets(other, limit)
  require other.size <= Int.max_value()
  require every at in 0..failed.size { failed[at] or not other[at] }
  require every at in 0..failed.size { kept[at] or not failed[at] or has_no_room(kept, limit, at) }

  claim other.count(is_dark => is_dark) <= kept.count(is_dark => is_dark)

  if kept.count(is_dark => is_dark) < limit.total {
    greedy_stays_ahead(kept, other, limit, kept.size)
  }
}

// Where `kept` passes over a lamp, it has just had a full gap, and `other` can't have one longer.
proof fn greedy_stays_ahead(kept: [Bool], other: [Bool], limit: Limit, end: Int) {
  require 0 <= end <= kept.size, other.size == kept.size, meets(other, limit)
  require other.size <= Int.max_value()
  require every at in 0..kept.size {
    kept[at] or not other[at] or is_gap(kept, at - limit.together, at)
  }

  claim other[..end].count(is_dark => is_dark) <= kept[..end].count(is_dark => is_dark)

  decreases end

  if end > 0 {
    if kept[end - 1] or not other[end - 1] {
      greedy_stays_ahead(kept, other, limit, end - 1)
    } else {
      spec start = end - 1 - limit.together
      greedy_stays_ahead(kept, other, limit, start)
      one_is_lit(other, limit, start, end)
      prove kept[start..end - 1].count(is_dark => is_dark) == limit.together
    }
  }
}

proof fn one_is_lit(pattern: [Bool], limit: Limit, from: Int, to: Int) {
  require meets(pattern, limit), from >= 0, from + limit.together < to <= pattern.size
  require pattern.size <= Int.max_value()  // `meets` only speaks of gaps whose ends fit an Int.

  claim pattern[from..to].count(is_dark => is_dark) < to - from

  prove not is_gap(pattern, from, to)
}
