// The changes that a caller can ask for, grouped by who may make them.
must not panic

import ./airfield { Airfield, adds_only, inspects_only, reports_only, selects_only }
import ./brightness { Visibility }
import ./layout { Circuit, Direction, Row }
import ./outages { Fault }
import ./schedule { LaterStart, RowLimit }
import ./sign_in { Electrician }

// ## Open to any caller

pub type OpenChange =
  | select(Direction?)
  | report_visibility(Visibility)
  | fail_part(Fault)
  | end_inspection

// All that an open change does to the airfield.
spec fn is_effect_of(change: OpenChange, before: Airfield, after: Airfield) -> Bool {
  match change {
    :select(direction) => selects_only(before, after, direction)
    :report_visibility(visibility) => reports_only(before, after, visibility)
    :fail_part(fault) => adds_only(before, after, fault)
    :end_inspection => inspects_only(before, after, none)
  }
}

pub fn obey_anyone(edit airfield: Airfield, change: OpenChange) {
  claim is_effect_of(change, old airfield, airfield)

  match change {
    :select(direction) => airfield.select(direction)
    :report_visibility(visibility) => airfield.report_visibility(visibility)
    :fail_part(fault) => airfield.fail_part(fault)
    :end_inspection => airfield.end_inspection()
  }
}

// **The harms that no open change can do.** These follow from `is_effect_of`, and are stated apart
// so that they also judge the effect of any change that's added to it.
pub proof fn open_change_is_harmless(change: OpenChange, before: Airfield, after: Airfield) {
  require is_effect_of(change, before, after)

  // None turns a circuit up. That's left to the ramp, and its interlock.
  claim every circuit: Circuit { after.step(circuit) <= before.step(circuit) }

  // None changes a limit.
  claim identical(after.schedule, before.schedule)

  // None starts or moves an inspection.
  claim after.inspected is none or after.inspected == before.inspected

  // None clears a failure.
  claim after.outages.has_all(before.outages)

  // None takes a tag off, or puts current in a tagged circuit.
  claim every circuit: Circuit {
    if before.is_tagged(circuit) { after.is_tagged(circuit) and after.step(circuit) == 0 }
  }
}

// ## For the electrician only

pub type ElectricianChange =
  | repair(Fault)
  | tag(Circuit)
  | untag(Circuit)
  | set_limit(RowLimit)
  | remove_limit(Row, LaterStart)
  | inspect(Row)

pub fn obey_electrician(edit airfield: Airfield, by: Electrician, change: ElectricianChange) {
  match change {
    :repair(fault) => airfield.repair(by, fault)
    :tag(circuit) => airfield.tag(by, circuit)
    :untag(circuit) => airfield.untag(by, circuit)
    :set_limit(setting) => airfield.set_limit(by, setting)
    :remove_limit(row, from) => airfield.remove_limit(by, row, from)
    :inspect(row) => airfield.inspect(by, row)
  }
}
