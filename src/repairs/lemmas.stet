// Why `plan` keeps its promises. Nothing here is built.
part of repairs

// ## The loop

// Each outage that has been seen is either tolerated or a job, and the jobs are right for those.
spec fn is_plan_for(
  seen: [Outage],
  tolerated: Set<Outage>,
  jobs: [Outage],
  limits: Limits,
  direction: Direction,
) -> Bool {
  is_split(seen, tolerated, jobs)
    and allows_landing(tolerated, limits, direction)
    and has_none_needless(jobs, seen, limits, direction)
    and spares_tags(jobs, seen, limits, direction)
    and every job in jobs { is_forced(job, tolerated, limits, direction) }
}

spec fn is_split(seen: [Outage], tolerated: Set<Outage>, jobs: [Outage]) -> Bool {
  (every job in jobs { seen.has(job) and not tolerated.has(job) })
    and (every kept in tolerated { seen.has(kept) })
    and every outage in seen { tolerated.has(outage) or jobs.has(outage) }
}

// What the proofs need from the order of the ranks.
spec fn comes_before(first: Outage, second: Outage) -> Bool {
  match second {
    :lamp(next) => first is :lamp(lamp) and (lamp.row != next.row or lamp.number < next.number)
    :tag(_) => first != second and first is :lamp(_) | :tag(_)
    :regulator(_) | :supply(_) => first != second
  }
}

// The next outage is tolerated if the runway can bear it, and is a job if it can't.
proof fn plan_grows(
  in_order: [Outage],
  at: Int,
  tolerated: Set<Outage>,
  trial: Set<Outage>,
  jobs: [Outage],
  limits: Limits,
  direction: Direction,
) {
  require 0 <= at < in_order.size

  spec next = in_order[at]

  require is_plan_for(in_order[..at], tolerated, jobs, limits, direction)
  require every seen in in_order[..at] { comes_before(seen, next) }
  require every outage: Outage {
    trial.has(outage) == (outage == next or tolerated.has(outage))
  }

  claim if allows_landing(trial, limits, direction) {
    is_plan_for(in_order[..at + 1], trial, jobs, limits, direction)
  } else {
    is_plan_for(in_order[..at + 1], tolerated, jobs + [next], limits, direction)
  }

  if allows_landing(trial, limits, direction) {
    prove every job in jobs { is_forced(job, trial, limits, direction) } by {
      stays_forced(job, tolerated, trial, limits, direction)
    }
  } else {
    refused_is_needed(in_order[..at], in_order[..at + 1], next, trial, jobs, limits, direction)
    refused_is_forced(next, tolerated, trial, limits, direction)
  }
}

// `trial` is what the earlier jobs leave of the outages that have been seen, along with `next`.
proof fn refused_is_needed(
  seen: [Outage],
  now_seen: [Outage],
  next: Outage,
  trial: Set<Outage>,
  jobs: [Outage],
  limits: Limits,
  direction: Direction,
) {
  require every outage: Outage { now_seen.has(outage) == (outage == next or seen.has(outage)) }
  require every earlier in seen { comes_before(earlier, next) }
  require every kept in trial { kept == next or (seen.has(kept) and not jobs.has(kept)) }
  require not allows_landing(trial, limits, direction)
  require has_none_needless(jobs, seen, limits, direction)
  require spares_tags(jobs, seen, limits, direction)

  claim has_none_needless(jobs + [next], now_seen, limits, direction)
  claim spares_tags(jobs + [next], now_seen, limits, direction)

  prove not seen.has(next)
  prove every left: Set<Outage> {
    if left.has_all(trial) { not allows_landing(left, limits, direction) }
  } by {
    fewer_outages_never_hurt(trial, left, limits, direction)
  }
}

// Once every outage has been seen, the jobs are right in any order.
proof fn plan_is_finished(
  outages: Set<Outage>,
  in_order: [Outage],
  tolerated: Set<Outage>,
  as_found: [Outage],
  jobs: [Outage],
  limits: Limits,
  direction: Direction,
) {
  require is_permutation(in_order, outages.keys()), is_permutation(jobs, as_found)
  require is_plan_for(in_order, tolerated, as_found, limits, direction)

  claim every job in jobs { outages.has(job) }
  claim is_enough(jobs, outages, limits, direction)
  claim has_none_needless(jobs, outages.keys(), limits, direction)
  claim changes_fewest_lamps(jobs, outages, limits, direction)
  claim spares_tags(jobs, outages.keys(), limits, direction)

  prove every outage in outages { in_order.has(outage) }
  prove every outage in outages { tolerated.has(outage) or jobs.has(outage) }
  prove every kept in tolerated { outages.has(kept) and not jobs.has(kept) }
  prove every left: Set<Outage> {
    if (every outage in left { outages.has(outage) and not jobs.has(outage) }) {
      allows_landing(left, limits, direction)
    }
  } by {
    fewer_outages_never_hurt(left, tolerated, limits, direction)
  }

  prove every left: Set<Outage>, row: Row {
    if outages.has_all(left) and allows_landing(left, limits, direction) {
      lamp_count(jobs, row) <= lamp_count(outages.keys(), row) - lamp_count(left.keys(), row)
    }
  } by {
    forced_jobs_are_fewest(outages, jobs, tolerated, left, row, limits, direction)
  }
}

// ## The fewest lamps

// If this job is a lamp, the lamps that stay failed leave no room for it.
spec fn is_forced(
  job: Outage,
  tolerated: Set<Outage>,
  limits: Limits,
  direction: Direction,
) -> Bool {
  opaque

  if job is :lamp(lamp) {
    lamp.row != far_approach(direction)
      and patterns.has_no_room(
        named_lamps(tolerated.keys(), lamp.row),
        limits.of(lamp.row),
        lamp.number - 1,
      )
  } else {
    true
  }
}

proof fn refused_is_forced(
  job: Outage,
  tolerated: Set<Outage>,
  trial: Set<Outage>,
  limits: Limits,
  direction: Direction,
) {
  require every kept in tolerated { comes_before(kept, job) }
  require every outage: Outage {
    trial.has(outage) == (outage == job or tolerated.has(outage))
  }

  require allows_landing(tolerated, limits, direction), not allows_landing(trial, limits, direction)

  claim is_forced(job, tolerated, limits, direction)

  if job is :lamp(lamp) {
    spec kept = named_lamps(tolerated.keys(), lamp.row)
    prove kept == usability.true_pattern(tolerated, lamp.row)
    if not lamp.row.serves(direction)
        or patterns.meets(kept.with_item_at(lamp.number - 1, true), limits.of(lamp.row)) {
      usability.spare_lamp_may_fail(tolerated, lamp, trial, limits, direction)
    }

    patterns.room_is_enough(kept, limits.of(lamp.row), lamp.number - 1)
  }
}

proof fn stays_forced(
  job: Outage,
  fewer: Set<Outage>,
  more: Set<Outage>,
  limits: Limits,
  direction: Direction,
) {
  require more.has_all(fewer), is_forced(job, fewer, limits, direction)

  claim is_forced(job, more, limits, direction)

  if job is :lamp(lamp) {
    spec brighter = named_lamps(fewer.keys(), lamp.row)
    spec darker = named_lamps(more.keys(), lamp.row)
    patterns.darker_has_no_room(brighter, darker, limits.of(lamp.row), lamp.number - 1)
  }
}

proof fn forced_jobs_are_fewest(
  outages: Set<Outage>,
  jobs: [Outage],
  tolerated: Set<Outage>,
  left: Set<Outage>,
  row: Row,
  limits: Limits,
  direction: Direction,
) {
  require every outage in outages { tolerated.has(outage) or jobs.has(outage) }
  require every kept in tolerated { outages.has(kept) and not jobs.has(kept) }
  require every job in jobs { outages.has(job) }
  require every job in jobs { is_forced(job, tolerated, limits, direction) }
  require outages.has_all(left), allows_landing(left, limits, direction)

  claim lamp_count(jobs, row) <= lamp_count(outages.keys(), row) - lamp_count(left.keys(), row)

  spec failed = named_lamps(outages.keys(), row)
  spec kept = named_lamps(tolerated.keys(), row)
  spec other = named_lamps(left.keys(), row)
  patterns.counts_add_up(named_lamps(jobs, row), kept, failed)
  if row == far_approach(direction) {
    // None of the far approach's lamps is a job, so they all stay failed.
    prove every job in jobs {
      if job is :lamp(lamp) { lamp.row != row }
    }

    patterns.brighter_has_fewer(other, kept)
  } else {
    patterns.brighter_still_meets(other, usability.true_pattern(left, row), limits.of(row))
    patterns.greedy_keeps_most(failed, kept, other, limits.of(row))
  }
}
