// Recording and clearing outages. One that cuts off a circuit kills it at once.
part of airfield

// This outage is recorded, the circuits that it cuts are dead, and nothing else has changed.
pub spec fn adds_only(before: Airfield, after: Airfield, outage: Outage) -> Bool {
  identical(after, Airfield { ..before, outages: after.outages, steps: after.steps })
    and (every other: Outage {
      after.outages.has(other) == (other == outage or before.outages.has(other))
    })
    and every circuit: Circuit {
      after.step(circuit) == if cuts(outage, circuit) { 0 } else { before.step(circuit) }
    }
}

// This outage is gone, and nothing else has changed.
spec fn clears_only(before: Airfield, after: Airfield, outage: Outage) -> Bool {
  (every other: Outage {
    after.outages.has(other) == (other != outage and before.outages.has(other))
  }) and identical(after, Airfield { ..before, outages: after.outages })
}

pub fn Airfield.fail_part(edit self, fault: Fault) { @add_outage(fault) }

pub fn Airfield.repair(edit self, _by: Electrician, fault: Fault) {
  claim clears_only(old self, self, fault)

  @clear_outage(fault)
}

pub fn Airfield.tag(edit self, _by: Electrician, circuit: Circuit) {
  claim @is_tagged(circuit) and @step(circuit) == 0
  claim adds_only(old self, self, :tag(circuit))

  @add_outage(:tag(circuit))
}

pub fn Airfield.untag(edit self, _by: Electrician, circuit: Circuit) {
  // The other tags stay on, a broken part stays broken, and the circuit waits for a ramp.
  claim clears_only(old self, self, :tag(circuit))

  @clear_outage(:tag(circuit))
}

// A circuit that this cuts off goes dead at once, without a ramp.
fn Airfield.add_outage(edit self, outage: Outage) {
  claim adds_only(old self, self, outage)

  @outages.add(outage)
  @steps.retain((circuit, _) => can_energize(@outages, circuit))
}

fn Airfield.clear_outage(edit self, outage: Outage) {
  claim clears_only(old self, self, outage)

  @outages.swap_remove(outage)
}
