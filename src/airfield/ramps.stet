// Each circuit's target, and how it gets there.
part of airfield

// ## Targets

// The step that the visibility calls for.
pub fn Airfield.brightness(self) -> Step { brightness.step_for(@visibility) }

// A circuit is wanted if nothing has cut it off and the selected direction needs it. With no
// direction selected, only the inspected row is needed.
spec fn Airfield.wants(self, circuit: Circuit) -> Bool {
  is_needed = match @direction {
    some(direction) => circuit.row != far_approach(direction)
    none => @inspected == circuit.row
  }

  is_needed and every outage in @outages { not cuts(outage, circuit) }
}

spec fn Airfield.wanted_step(self, circuit: Circuit) -> Step {
  if not @wants(circuit) { return 0 }
  if @inspected == circuit.row { 5 } else { brightness.step_for(@visibility) }
}

spec fn Airfield.is_settled(self) -> Bool {
  every circuit: Circuit { @step(circuit) == @wanted_step(circuit) }
}

// The step at which a circuit will settle.
pub fn Airfield.target(self, circuit: Circuit) -> Step {
  claim result == @wanted_step(circuit)

  // On a runway that's switched off, only the inspected row is lit.
  claim if @direction is none and @inspected != circuit.row { result == 0 }

  // No light invites a plane to the wrong end, not even for an inspection.
  claim if circuit.row is :approach09 and @direction == :westbound { result == 0 }
  claim if circuit.row is :approach27 and @direction == :eastbound { result == 0 }

  // An inspection never dims a circuit that the tower needs.
  claim if @direction is not none and @wants(circuit) { result >= brightness.step_for(@visibility) }

  // An outage and the selected direction both outrank an inspection. If the far approach had a
  // target, the interlock could keep the tower's own approach waiting forever.
  if not can_energize(@outages, circuit) { return 0 }
  if @direction is some(direction) and not circuit.row.serves(direction) { return 0 }

  if @inspected == circuit.row { return brightness.inspection_step }
  if @direction is none { 0 } else { @brightness() }
}

pub fn Airfield.is_steady(self) -> Bool {
  claim result == @is_settled()

  layout.all_circuits().all(circuit => @step(circuit) == @target(circuit))
}

// ## The beat

// An approach has to wait until the opposite one has faded out.
fn Airfield.must_wait(self, circuit: Circuit) -> Bool {
  @steps.any((other, step) => step > 0 and other.opposes(circuit))
}

fn Airfield.next_step(self, circuit: Circuit) -> Step {
  step = @step(circuit)
  target = @target(circuit)
  if step > target { return step - 1 }
  if step < target and not @must_wait(circuit) { return step + 1 }
  step
}

// Whether this circuit lights an approach, and the opposite one is on.
spec fn Airfield.is_opposed(self, circuit: Circuit) -> Bool {
  (circuit.row is :approach09 and @is_on(:approach27))
    or (circuit.row is :approach27 and @is_on(:approach09))
}

// Moves each circuit one step toward its target.
pub fn Airfield.ramp(edit self) {
  claim identical(self, Airfield { ..old self, steps: @steps })
  claim stays_usable(old self, self)

  // **Ramping.** No circuit jumps a step, or moves away from its target.
  claim every circuit: Circuit {
    spec before = (old self).step(circuit)
    spec after = @step(circuit)
    before - 1 <= after <= before + 1
      and min(before, @target(circuit)) <= after <= max(before, @target(circuit))
  }

  // Each circuit that's off its target moves, unless it's an approach that has to wait its turn.
  claim every circuit: Circuit {
    spec before = (old self).step(circuit)
    spec is_waiting = before < @target(circuit) and (old self).is_opposed(circuit)
    (@step(circuit) == before) == (before == @target(circuit) or is_waiting)
  }

  steps = Map.of(layout.all_circuits(), circuit => (circuit, @next_step(circuit)))
  prove every circuit: Circuit { steps.get(circuit) == @next_step(circuit) }
  @steps = steps
}

// **Settling.** From any state, ten ramps are enough: five to fade out, and five to come up. The
// server doesn't call this. It's a function because a lemma can't call `ramp`.
pub fn settles_in_ten_ramps(start: Airfield) -> Bool {
  claim result

  var airfield = copy start
  for done in 0..10 {
    invariant every circuit: Circuit {
      spec target = airfield.target(circuit)
      min(target, done - 5) <= airfield.step(circuit) <= max(target, 5 - done)
    }

    airfield.ramp()
  }

  airfield.is_steady()
}
