// Judges the pattern of dark lamps in one row. A pattern has an item for each lamp, in their order
// on the ground, which is true if that lamp is dark.
must not panic

// How many of a row's lamps may be dark in all, and how many of those may be next to each other.
pub data Limit { total: Size, together: Size }

pub fn dark_count(pattern: [Bool]) -> Int {
  claim result == pattern.count_of(true)

  pattern.count(is_dark => is_dark)
}

spec fn is_gap(pattern: [Bool], from: Int, to: Int) -> Bool {
  0 <= from <= to <= pattern.size and every at in from..to { pattern[at] }
}

// The most dark lamps that are next to each other.
pub fn longest_gap(pattern: [Bool]) -> Size {
  // No gap is longer than the result, and there is one that long.
  claim every from: Int, to: Int {
    if is_gap(pattern, from, to) { to - from <= result }
  }

  claim any from: Int { is_gap(pattern, from, from + result) }

  var longest = 0, start = 0
  spec var longest_start = 0
  for at, is_dark in pattern {
    // The gap that reaches this lamp begins at `start`.
    invariant is_gap(pattern, start, at) and (start == 0 or not pattern[start - 1])

    // The longest one so far begins at `longest_start`.
    invariant is_gap(pattern, longest_start, longest_start + longest)

    if not is_dark {
      start = at + 1
    } else if at + 1 - start > longest {
      longest = at + 1 - start
      spec longest_start = start
    }
  }

  longest
}

pub spec fn meets(pattern: [Bool], limit: Limit) -> Bool {
  pattern.count(is_dark => is_dark) <= limit.total and every from: Int, to: Int {
    if is_gap(pattern, from, to) { to - from <= limit.together }
  }
}

pub fn is_within(pattern: [Bool], limit: Limit) -> Bool {
  claim result == meets(pattern, limit)

  dark_count(pattern) <= limit.total and longest_gap(pattern) <= limit.together
}

// Whether the row would be over its limit if the lamp at this index went dark.
pub fn is_critical(pattern: [Bool], limit: Limit, at: Int) -> Bool {
  require 0 <= at < pattern.size

  claim result == not meets(pattern.with_item_at(at, true), limit)

  var worse = copy pattern
  worse[at] = true
  not is_within(worse, limit)
}

// If the limit is one, as it is at first, a row that passes has no two dark neighbors.
pub proof fn no_dark_neighbors(pattern: [Bool], limit: Limit, at: Size) {
  require meets(pattern, limit), limit.together == 1, at + 1 < pattern.size

  claim not pattern[at] or not pattern[at + 1]

  prove not is_gap(pattern, at, at + 2)
}

// Lighting more of a row's lamps can't break its limit.
pub proof fn brighter_still_meets(brighter: [Bool], darker: [Bool], limit: Limit) {
  require brighter.size == darker.size
  require every at in 0..brighter.size { darker[at] or not brighter[at] }

  claim if meets(darker, limit) { meets(brighter, limit) }
}
