// The state of the lighting. Other modules can't write its fields, so the claims here cover every
// command. This file has the rules that always hold, and each part has those of its own methods.
//
// To say that nothing else changes, a claim has `identical(after, Airfield { ..before, … })` with
// the fields that may. That also covers any field that's added later.
must not panic

part airfield/settings, airfield/faults_and_tags, airfield/ramps, airfield/verdict

import server/store
import ./brightness { Step, Visibility }
import ./layout { Circuit, Direction, Lamp, Row, far_approach }
import ./limits { Limits }
import ./outages { Fault, Outage, can_energize, cuts }
import ./schedule { LaterStart, RowLimit, Schedule }
import ./sign_in { Electrician }
import ./usability

pub type Airfield {
  pub readonly direction: Direction? = none,  // With none, the lights are switched off.
  pub readonly visibility: Visibility = 0,    // Assume the worst until the first report.
  pub readonly outages: Set<Outage> = Set(),
  pub readonly schedule: Schedule = Schedule(),
  steps: Map<Circuit, Step> = Map(),    // A circuit that isn't here is at 0.
  pub readonly inspected: Row? = none,  // The row that the electrician has asked to have lit.
}
  // **The interlock.** The approach lights for opposite directions are never on together.
  claim (every circuit, step in @steps { circuit.row is not :approach09 or step == 0 })
    or (every circuit, step in @steps { circuit.row is not :approach27 or step == 0 })
  // A circuit that is tagged, or has lost its supply or its regulator, is dead.
  claim every circuit, step in @steps { step == 0 or can_energize(@outages, circuit) }
  // Only `untag`, which takes an Electrician, removes a tag.
  claim every method except [untag, clear_outage] {
    every circuit: Circuit {
      if (old self).is_tagged(circuit) { @is_tagged(circuit) }
    }
  }
  // Only `repair` and `untag`, which take an Electrician, clear an outage of any kind.
  claim every method except [repair, untag, clear_outage] { @outages.has_all(old @outages) }
  // Only `set_limit` and `remove_limit`, which take an Electrician, change a limit.
  claim every method except [set_limit, remove_limit] { identical(@schedule, old @schedule) }
  // Only `inspect`, which takes an Electrician, starts or moves an inspection, and only
  // `end_inspection`, which does nothing else, ends one.
  claim every method except [inspect, end_inspection] { @inspected == old @inspected }
  // Only a ramp raises a circuit's step.
  claim every method except [ramp] {
    every circuit: Circuit { @step(circuit) <= (old self).step(circuit) }
  }

// The schedule keeps the name that earlier versions saved it under.
pub Airfield is store.Row { schedule as "limits" }

pub fn Airfield.new() -> Airfield { Airfield {} }

pub fn Airfield.step(self, circuit: Circuit) -> Step { @steps.get(circuit) else 0 }

pub fn Airfield.is_tagged(self, circuit: Circuit) -> Bool { @outages.has(:tag(circuit)) }

// ## Terms that the parts share

spec fn Airfield.is_on(self, row: Row) -> Bool {
  @step(Circuit { row, supply: :a }) > 0 or @step(Circuit { row, supply: :b }) > 0
}

// A plane that has been cleared isn't sent around.
spec fn stays_usable(before: Airfield, after: Airfield) -> Bool {
  before.verdict() is not :usable or after.verdict() is :usable
}

// ## What the rules above mean to a caller

// The interlock again, in terms of the steps that callers are shown.
pub proof fn one_approach_at_most(airfield: Airfield) {
  claim not airfield.is_on(:approach09) or not airfield.is_on(:approach27)
}

// **Tags.** Whatever state the airfield is in, there's no current in a tagged circuit.
pub proof fn tagged_is_dead(airfield: Airfield, circuit: Circuit) {
  claim if airfield.is_tagged(circuit) { airfield.step(circuit) == 0 }
}
