// Works out which repairs would make a direction usable again.
must not panic

import ./layout { Direction }
import ./outages { Outage }
import ./usability { Limits, allows_landing, fewer_outages_never_hurt }

// Returns the outages to clear. It starts from a perfect airfield and puts the outages back one at
// a time, and each that would close the runway is a job.
pub fn plan(outages: Set<Outage>, limits: Limits, direction: Direction) -> List<Outage> {
  claim every job in result { outages.has(job) }

  // **Enough.** Once the jobs are done, the direction is usable.
  claim every left: Set<Outage> {
    if (every outage in left { outages.has(outage) and not result.has(outage) }) {
      allows_landing(left, limits, direction)
    }
  }

  // **None needless.** If one job is skipped, doing all the others isn't enough.
  claim every job in result {
    every left: Set<Outage> {
      if left.has(job) and (every outage in outages { result.has(outage) or left.has(outage) }) {
        not allows_landing(left, limits, direction)
      }
    }
  }

  // No job is listed twice.
  claim every job in result { result.count_of(job) == 1 }

  // **Tags last.** The list never has anyone work on a part after a tag has come off.
  claim every at in 1..result.size {
    if result[at - 1] is :tag(_) { result[at] is :tag(_) }
  }

  var tolerated = Set<Outage>(), jobs = List<Outage>()
  proof usability.perfect_is_usable(tolerated, limits, direction)
  in_order = outages.keys().sorted_by(rank)
  for at, outage in in_order {
    invariant allows_landing(tolerated, limits, direction)
    invariant every job in jobs { in_order[..at].has(job) and not tolerated.has(job) }
    invariant every job in jobs { jobs.count_of(job) == 1 }
    invariant every i in 1..jobs.size {
      if jobs[i - 1] is :tag(_) { jobs[i] is :tag(_) }
    }

    invariant every kept in tolerated { in_order[..at].has(kept) }
    invariant every seen in in_order[..at] { tolerated.has(seen) or jobs.has(seen) }
    invariant every job in jobs {
      every left: Set<Outage> {
        if left.has(job) and left.has_all(tolerated) { not allows_landing(left, limits, direction) }
      }
    }

    prove every seen in in_order[..at] { comes_before(seen, outage) }
    var trial = copy tolerated
    trial.add(outage)
    if usability.is_usable(trial, limits, direction) {
      tolerated = trial
    } else {
      prove every left: Set<Outage> {
        if left.has_all(trial) { not allows_landing(left, limits, direction) }
      } by {
        fewer_outages_never_hurt(trial, left, limits, direction)
      }

      jobs.push(outage)
    }
  }

  prove every outage in outages { in_order.has(outage) }
  prove every outage in outages { tolerated.has(outage) or jobs.has(outage) }
  prove every kept in tolerated { outages.has(kept) and not jobs.has(kept) }
  prove every left: Set<Outage> {
    if (every outage in outages { jobs.has(outage) or left.has(outage) }) {
      left.has_all(tolerated)
    }
  }

  prove every left: Set<Outage> {
    if (every outage in left { outages.has(outage) and not jobs.has(outage) }) {
      allows_landing(left, limits, direction)
    }
  } by {
    fewer_outages_never_hurt(left, tolerated, limits, direction)
  }

  jobs
}

// Lamps come first, in their order on the ground, which leaves the fewest of them to be changed out
// on the runway. Tags come last, so that the list never has a circuit live before its work is done.
fn rank(outage: Outage) -> (Int, Int, Int) {
  match outage {
    :lamp(lamp) => (0, Int(lamp.row), lamp.number)
    :regulator(circuit) => (1, Int(circuit.row), Int(circuit.supply))
    :supply(supply) => (2, 0, Int(supply))
    :tag(circuit) => (3, Int(circuit.row), Int(circuit.supply))
  }
}

// What the proofs need from the order of the ranks.
spec fn comes_before(first: Outage, second: Outage) -> Bool {
  match second {
    :lamp(next) => first is :lamp(lamp) and (lamp.row != next.row or lamp.number < next.number)
    :regulator(_) | :supply(_) => first != second and first is not :tag(_)
    :tag(_) => first != second
  }
}
