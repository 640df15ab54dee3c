// Works out which repairs would make a direction usable again.
must not panic

part repairs/lemmas

import ./layout { Direction, Lamp, Row, far_approach }
import ./limits { Limits }
import ./outages { Outage }
import ./patterns
import ./usability { allows_landing, fewer_outages_never_hurt }

// Returns the outages to clear. It starts from a perfect airfield and puts the outages back one at
// a time, and each that would close the runway is a job.
pub fn plan(outages: Set<Outage>, limits: Limits, direction: Direction) -> List<Outage> {
  claim every job in result { outages.has(job) }
  claim is_enough(result, outages, limits, direction)
  claim has_none_needless(result, outages.keys(), limits, direction)
  claim changes_fewest_lamps(result, outages, limits, direction)
  claim spares_tags(result, outages.keys(), limits, direction)

  // No job is listed twice.
  claim every job in result { result.count_of(job) == 1 }

  // **Tags last.** The list never has anyone work on a part after a tag has come off.
  claim every at in 1..result.size {
    if result[at - 1] is :tag(_) { result[at] is :tag(_) }
  }

  var tolerated = Set<Outage>(), jobs = List<Outage>()
  proof usability.perfect_is_usable(tolerated, limits, direction)
  in_order = outages.keys().sorted_by(rank)
  for at, outage in in_order {
    invariant is_plan_for(in_order[..at], tolerated, jobs, limits, direction)
    invariant every job in jobs { jobs.count_of(job) == 1 }

    var trial = copy tolerated
    trial.add(outage)
    proof plan_grows(in_order, at, tolerated, trial, jobs, limits, direction)
    if usability.is_usable(trial, limits, direction) {
      tolerated = trial
    } else {
      jobs.push(outage)
    }
  }

  spec as_found = jobs
  jobs.sort_by(job => job is :tag(_))
  proof plan_is_finished(outages, in_order, tolerated, as_found, jobs, limits, direction)
  jobs
}

// Lamps come first, in their order on the ground, which leaves the fewest of them to be changed out
// on the runway. Tags come next, so that they're judged with every regulator and supply mended.
fn rank(outage: Outage) -> (Int, Int, Int) {
  match outage {
    :lamp(lamp) => (0, Int(lamp.row), lamp.number)
    :tag(circuit) => (1, Int(circuit.row), Int(circuit.supply))
    :regulator(circuit) => (2, Int(circuit.row), Int(circuit.supply))
    :supply(supply) => (3, 0, Int(supply))
  }
}

// ## What `plan` promises
//
// In each, `left` is a set of outages that might remain after some work.

// **Enough.** Once the jobs are done, the direction is usable.
spec fn is_enough(
  jobs: [Outage],
  outages: Set<Outage>,
  limits: Limits,
  direction: Direction,
) -> Bool {
  every left: Set<Outage> {
    if (every outage in left { outages.has(outage) and not jobs.has(outage) }) {
      allows_landing(left, limits, direction)
    }
  }
}

// **None needless.** If one job is skipped, doing all the others isn't enough.
spec fn has_none_needless(
  jobs: [Outage],
  outages: [Outage],
  limits: Limits,
  direction: Direction,
) -> Bool {
  every job in jobs {
    every left: Set<Outage> {
      if left.has(job) and (every outage in outages { jobs.has(outage) or left.has(outage) }) {
        not allows_landing(left, limits, direction)
      }
    }
  }
}

// **Tags spared.** If a listed tag stays on, the other jobs aren't enough, even with every
// regulator and supply mended as well.
spec fn spares_tags(
  jobs: [Outage],
  outages: [Outage],
  limits: Limits,
  direction: Direction,
) -> Bool {
  every job in jobs {
    every left: Set<Outage> {
      if job is :tag(_)
          and left.has(job)
          and (every outage in outages {
            jobs.has(outage) or outage is :regulator(_) | :supply(_) or left.has(outage)
          }) {
        not allows_landing(left, limits, direction)
      }
    }
  }
}

// **Fewest lamps.** Any other way to make it usable changes as many lamps, in each row.
spec fn changes_fewest_lamps(
  jobs: [Outage],
  outages: Set<Outage>,
  limits: Limits,
  direction: Direction,
) -> Bool {
  every left: Set<Outage>, row: Row {
    if outages.has_all(left) and allows_landing(left, limits, direction) {
      lamp_count(jobs, row) <= lamp_count(outages.keys(), row) - lamp_count(left.keys(), row)
    }
  }
}

// Which of a row's lamps are named here, whatever has happened to their circuits.
spec fn named_lamps(outages: [Outage], row: Row) -> [Bool] {
  claim result.size == row.lamps

  range_list(1, row.lamps + 1).map(number => outages.has(:lamp(Lamp { row, number })))
}

spec fn lamp_count(outages: [Outage], row: Row) -> Int {
  opaque

  named_lamps(outages, row).count(is_named => is_named)
}
