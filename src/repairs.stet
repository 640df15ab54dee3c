// Works out which repairs would make a direction usable again.
must not panic

import ./layout { Direction, Lamp, Row, far_approach }
import ./limits { Limits }
import ./outages { Outage }
import ./patterns
import ./usability { allows_landing, fewer_outages_never_hurt }

// Which of a row's lamps are named here, whatever has happened to their circuits.
spec fn named_lamps(outages: [Outage], row: Row) -> [Bool] {
  claim result.size == row.lamps

  range_list(1, row.lamps + 1).map(number => outages.has(:lamp(Lamp { row, number })))
}

spec fn lamp_count(outages: [Outage], row: Row) -> Int {
  opaque

  named_lamps(outages, row).count(is_named => is_named)
}

// Returns the outages to clear. It starts from a perfect airfield and puts the outages back one at
// a time, and each that would close the runway is a job.
pub fn plan(outages: Set<Outage>, limits: Limits, direction: Direction) -> List<Outage> {
  claim every job in result { outages.has(job) }

  // **Enough.** Once the jobs are done, the direction is usable.
  claim every left: Set<Outage> {
    if (every outage in left { outages.has(outage) and not result.has(outage) }) {
      allows_landing(left, limits, direction)
    }
  }

  // **None needless.** If one job is skipped, doing all the others isn't enough.
  claim every job in result {
    every left: Set<Outage> {
      if left.has(job) and (every outage in outages { result.has(outage) or left.has(outage) }) {
        not allows_landing(left, limits, direction)
      }
    }
  }

  // **Fewest lamps.** Any other way to make it usable changes as many lamps, in each row.
  claim every left: Set<Outage>, row: Row {
    if outages.has_all(left) and allows_landing(left, limits, direction) {
      lamp_count(result, row) <= lamp_count(outages.keys(), row) - lamp_count(left.keys(), row)
    }
  }

  // **Tags spared.** If a listed tag stays on, the other jobs aren't enough, even with every
  // regulator and supply mended as well.
  claim every job in result {
    every left: Set<Outage> {
      if job is :tag(_)
          and left.has(job)
          and (every outage in outages {
            result.has(outage) or outage is :regulator(_) | :supply(_) or left.has(outage)
          }) {
        not allows_landing(left, limits, direction)
      }
    }
  }

  // No job is listed twice.
  claim every job in result { result.count_of(job) == 1 }

  // **Tags last.** The list never has anyone work on a part after a tag has come off.
  claim every at in 1..result.size {
    if result[at - 1] is :tag(_) { result[at] is :tag(_) }
  }

  var tolerated = Set<Outage>(), jobs = List<Outage>()
  proof usability.perfect_is_usable(tolerated, limits, direction)
  in_order = outages.keys().sorted_by(rank)
  for at, outage in in_order {
    invariant allows_landing(tolerated, limits, direction)
    invariant every job in jobs { in_order[..at].has(job) and not tolerated.has(job) }
    invariant every job in jobs { jobs.count_of(job) == 1 }
    invariant every job in jobs { is_forced(job, tolerated, limits, direction) }
    invariant every kept in tolerated { in_order[..at].has(kept) }
    invariant every seen in in_order[..at] { tolerated.has(seen) or jobs.has(seen) }
    invariant every job in jobs {
      every left: Set<Outage> {
        if left.has(job) and left.has_all(tolerated) { not allows_landing(left, limits, direction) }
      }
    }

    invariant every job in jobs {
      every left: Set<Outage> {
        if job is :tag(_)
            and left.has(job)
            and (every kept in tolerated { kept is :regulator(_) | :supply(_) or left.has(kept) }) {
          not allows_landing(left, limits, direction)
        }
      }
    }

    prove every seen in in_order[..at] { comes_before(seen, outage) }
    var trial = copy tolerated
    trial.add(outage)
    if usability.is_usable(trial, limits, direction) {
      prove every job in jobs { is_forced(job, trial, limits, direction) } by {
        stays_forced(job, tolerated, trial, limits, direction)
      }

      tolerated = trial
    } else {
      prove every left: Set<Outage> {
        if left.has_all(trial) { not allows_landing(left, limits, direction) }
      } by {
        fewer_outages_never_hurt(trial, left, limits, direction)
      }

      proof refused_is_forced(outage, tolerated, trial, limits, direction)
      jobs.push(outage)
    }
  }

  // Tags are listed last, so that the list never has a circuit live before its work is done.
  jobs.sort_by(job => job is :tag(_))

  prove every outage in outages { in_order.has(outage) }
  prove every outage in outages { tolerated.has(outage) or jobs.has(outage) }
  prove every kept in tolerated { outages.has(kept) and not jobs.has(kept) }
  prove every left: Set<Outage> {
    if (every outage in outages { jobs.has(outage) or left.has(outage) }) {
      left.has_all(tolerated)
    }
  }

  prove every left: Set<Outage> {
    if (every outage in outages {
      jobs.has(outage) or outage is :regulator(_) | :supply(_) or left.has(outage)
    }) {
      every kept in tolerated { kept is :regulator(_) | :supply(_) or left.has(kept) }
    }
  }

  prove every left: Set<Outage> {
    if (every outage in left { outages.has(outage) and not jobs.has(outage) }) {
      allows_landing(left, limits, direction)
    }
  } by {
    fewer_outages_never_hurt(left, tolerated, limits, direction)
  }

  prove every left: Set<Outage>, row: Row {
    if outages.has_all(left) and allows_landing(left, limits, direction) {
      lamp_count(jobs, row) <= lamp_count(outages.keys(), row) - lamp_count(left.keys(), row)
    }
  } by {
    forced_jobs_are_fewest(outages, jobs, tolerated, left, row, limits, direction)
  }

  jobs
}

// Lamps come first, in their order on the ground, which leaves the fewest of them to be changed out
// on the runway. Tags come next, so that they're judged with every regulator and supply mended.
fn rank(outage: Outage) -> (Int, Int, Int) {
  match outage {
    :lamp(lamp) => (0, Int(lamp.row), lamp.number)
    :tag(circuit) => (1, Int(circuit.row), Int(circuit.supply))
    :regulator(circuit) => (2, Int(circuit.row), Int(circuit.supply))
    :supply(supply) => (3, 0, Int(supply))
  }
}

// ## Lemmas

// What the proofs need from the order of the ranks.
spec fn comes_before(first: Outage, second: Outage) -> Bool {
  match second {
    :lamp(next) => first is :lamp(lamp) and (lamp.row != next.row or lamp.number < next.number)
    :tag(_) => first != second and first is :lamp(_) | :tag(_)
    :regulator(_) | :supply(_) => first != second
  }
}

// If this job is a lamp, the lamps that stay failed leave no room for it.
spec fn is_forced(
  job: Outage,
  tolerated: Set<Outage>,
  limits: Limits,
  direction: Direction,
) -> Bool {
  opaque

  if job is :lamp(lamp) {
    lamp.row != far_approach(direction)
      and patterns.has_no_room(
        named_lamps(tolerated.keys(), lamp.row),
        limits.of(lamp.row),
        lamp.number - 1,
      )
  } else {
    true
  }
}

proof fn refused_is_forced(
  job: Outage,
  tolerated: Set<Outage>,
  trial: Set<Outage>,
  limits: Limits,
  direction: Direction,
) {
  require every kept in tolerated { comes_before(kept, job) }
  require every outage: Outage {
    trial.has(outage) == (outage == job or tolerated.has(outage))
  }

  require allows_landing(tolerated, limits, direction), not allows_landing(trial, limits, direction)

  claim is_forced(job, tolerated, limits, direction)

  if job is :lamp(lamp) {
    spec kept = named_lamps(tolerated.keys(), lamp.row)
    prove kept == usability.true_pattern(tolerated, lamp.row)
    if not lamp.row.serves(direction)
        or patterns.meets(kept.with_item_at(lamp.number - 1, true), limits.of(lamp.row)) {
      usability.spare_lamp_may_fail(tolerated, lamp, trial, limits, direction)
    }

    patterns.room_is_enough(kept, limits.of(lamp.row), lamp.number - 1)
  }
}

proof fn stays_forced(
  job: Outage,
  fewer: Set<Outage>,
  more: Set<Outage>,
  limits: Limits,
  direction: Direction,
) {
  require more.has_all(fewer), is_forced(job, fewer, limits, direction)

  claim is_forced(job, more, limits, direction)

  if job is :lamp(lamp) {
    spec brighter = named_lamps(fewer.keys(), lamp.row)
    spec darker = named_lamps(more.keys(), lamp.row)
    patterns.darker_has_no_room(brighter, darker, limits.of(lamp.row), lamp.number - 1)
  }
}

proof fn forced_jobs_are_fewest(
  outages: Set<Outage>,
  jobs: [Outage],
  tolerated: Set<Outage>,
  left: Set<Outage>,
  row: Row,
  limits: Limits,
  direction: Direction,
) {
  require every outage in outages { tolerated.has(outage) or jobs.has(outage) }
  require every kept in tolerated { outages.has(kept) and not jobs.has(kept) }
  require every job in jobs { outages.has(job) }
  require every job in jobs { is_forced(job, tolerated, limits, direction) }
  require outages.has_all(left), allows_landing(left, limits, direction)

  claim lamp_count(jobs, row) <= lamp_count(outages.keys(), row) - lamp_count(left.keys(), row)

  spec failed = named_lamps(outages.keys(), row)
  spec kept = named_lamps(tolerated.keys(), row)
  spec other = named_lamps(left.keys(), row)
  patterns.counts_add_up(named_lamps(jobs, row), kept, failed)
  if row == far_approach(direction) {
    // None of the far approach's lamps is a job, so they all stay failed.
    prove every job in jobs {
      if job is :lamp(lamp) { lamp.row != row }
    }

    patterns.brighter_has_fewer(other, kept)
  } else {
    patterns.brighter_still_meets(other, usability.true_pattern(left, row), limits.of(row))
    patterns.greedy_keeps_most(failed, kept, other, limits.of(row))
  }
}
