// The changes that a caller can ask for, grouped by who may make them.
must not panic

import ./airfield { Airfield, adds_only, inspects_only, reports_only, selects_only }
import ./brightness { Visibility }
import ./layout { Circuit, Direction, Row }
import ./outages { Fault }
import ./schedule { LaterStart, RowLimit }
import ./sign_in { Electrician }

// ## Open to any caller

pub type OpenChange =
  | select(Direction?)
  | report_visibility(Visibility)
  | fail_part(Fault)
  | end_inspection

// All that an open change does to the airfield.
spec fn is_effect_of(change: OpenChange, before: Airfield, after: Airfield) -> Bool {
  match change {
    :select(direction) => selects_only(before, after, direction)
    :report_visibility(visibility) => reports_only(before, after, visibility)
    :fail_part(fault) => adds_only(before, after, fault)
    :end_inspection => inspects_only(before, after, none)
  }
}

pub fn obey_anyone(edit airfield: Airfield, change: OpenChange) {
  claim is_effect_of(change, old airfield, airfield)

  // No command turns a circuit up. That's left to the ramp, and its interlock.
  claim every circuit: Circuit { airfield.step(circuit) <= (old airfield).step(circuit) }

  // Nothing that the tower can send changes a limit.
  claim identical(airfield.limits, old airfield.limits)

  // Nothing that the tower can send starts or moves an inspection.
  claim airfield.inspected is none or airfield.inspected == old airfield.inspected

  // Nothing that the tower can send clears a failure.
  claim airfield.outages.has_all(old airfield.outages)

  // Nothing that the tower can send takes a tag off, or puts current in a tagged circuit.
  claim every circuit: Circuit {
    if (old airfield).is_tagged(circuit) {
      airfield.is_tagged(circuit) and airfield.step(circuit) == 0
    }
  }

  match change {
    :select(direction) => airfield.select(direction)
    :report_visibility(visibility) => airfield.report_visibility(visibility)
    :fail_part(fault) => airfield.fail_part(fault)
    :end_inspection => airfield.end_inspection()
  }
}

// ## For the electrician only

pub type ElectricianChange =
  | repair(Fault)
  | tag(Circuit)
  | untag(Circuit)
  | set_limit(RowLimit)
  | remove_limit(Row, LaterStart)
  | inspect(Row)

pub fn obey_electrician(edit airfield: Airfield, by: Electrician, change: ElectricianChange) {
  match change {
    :repair(fault) => airfield.repair(by, fault)
    :tag(circuit) => airfield.tag(by, circuit)
    :untag(circuit) => airfield.untag(by, circuit)
    :set_limit(setting) => airfield.set_limit(by, setting)
    :remove_limit(row, from) => airfield.remove_limit(by, row, from)
    :inspect(row) => airfield.inspect(by, row)
  }
}
