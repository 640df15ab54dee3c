// What can put a lamp out of service.
must not panic

import ./layout { Circuit, Lamp, Supply }

pub type Outage = lamp(Lamp) | regulator(Circuit) | supply(Supply) | tag(Circuit)

// A broken part, as opposed to a tag that the electrician hung on purpose.
pub type Fault = Outage where it is not :tag(_)

// Whether this outage leaves the circuit with no current. Only claims use it.
pub spec fn cuts(outage: Outage, circuit: Circuit) -> Bool {
  match outage {
    :lamp(_) => false
    :regulator(other) | :tag(other) => other == circuit
    :supply(supply) => supply == circuit.supply
  }
}

pub fn can_energize(outages: Set<Outage>, circuit: Circuit) -> Bool {
  claim result == every outage in outages { not cuts(outage, circuit) }

  not outages.has(:supply(circuit.supply))
    and not outages.has(:regulator(circuit))
    and not outages.has(:tag(circuit))
}

// Whether a lamp would stay dark with its row switched on.
pub fn is_dark(outages: Set<Outage>, lamp: Lamp) -> Bool {
  outages.has(:lamp(lamp)) or not can_energize(outages, lamp.circuit())
}
