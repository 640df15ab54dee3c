// The state of the lighting. Other modules can't write its fields, so the claims here cover every
// command.
must not panic

import server/store
import ./brightness { Step, Visibility }
import ./layout { Circuit, Direction, Lamp, Row, far_approach }
import ./outages { Fault, Outage, can_energize, cuts }
import ./schedule { LaterStart, RowLimit, Schedule }
import ./sign_in { Electrician }
import ./usability { Limits }

pub type Airfield {
  pub readonly direction: Direction? = none,  // With none, the lights are switched off.
  pub readonly visibility: Visibility = 0,    // Assume the worst until the first report.
  pub readonly outages: Set<Outage> = Set(),
  pub readonly limits: Schedule = Schedule(),
  steps: Map<Circuit, Step> = Map(),    // A circuit that isn't here is at 0.
  pub readonly inspected: Row? = none,  // The row that the electrician has asked to have lit.
}
  // **The interlock.** The approach lights for opposite directions are never on together.
  claim (every circuit, step in @steps { circuit.row is not :approach09 or step == 0 })
    or (every circuit, step in @steps { circuit.row is not :approach27 or step == 0 })
  // A circuit that is tagged, or has lost its supply or its regulator, is dead.
  claim every circuit, step in @steps { step == 0 or can_energize(@outages, circuit) }
  // Only `untag`, which takes an Electrician, removes a tag.
  claim every method except [untag, clear_outage] {
    every circuit: Circuit {
      if (old self).is_tagged(circuit) { @is_tagged(circuit) }
    }
  }
  // Only `repair` and `untag`, which take an Electrician, clear an outage of any kind.
  claim every method except [repair, untag, clear_outage] { @outages.has_all(old @outages) }
  // Only `set_limit` and `remove_limit`, which take an Electrician, change a limit.
  claim every method except [set_limit, remove_limit] { identical(@limits, old @limits) }
  // Only `inspect`, which takes an Electrician, starts or moves an inspection, and only
  // `end_inspection`, which does nothing else, ends one.
  claim every method except [inspect, end_inspection] { @inspected == old @inspected }
  // Only a ramp raises a circuit's step.
  claim every method except [ramp] {
    every circuit: Circuit { @step(circuit) <= (old self).step(circuit) }
  }

pub Airfield is store.Row

pub fn Airfield.new() -> Airfield { Airfield {} }

// ## The tower's controls

pub fn Airfield.select(edit self, direction: Direction?) { @direction = direction }

pub fn Airfield.report_visibility(edit self, visibility: Visibility) { @visibility = visibility }

// ## The electrician's limits

pub fn Airfield.set_limit(edit self, _by: Electrician, setting: RowLimit) {
  claim fails == ((old @limits).refusal(setting) is not none)
  claim if fails { identical(@limits, old @limits) }
  claim if succeeds { schedule.sets_only(old @limits, @limits, setting) }

  // Nothing else changes.
  claim identical(self, Airfield { ..old self, limits: @limits })

  @limits.set(setting)
}

pub fn Airfield.remove_limit(edit self, _by: Electrician, row: Row, from: LaterStart) {
  claim schedule.removes_only(old @limits, @limits, row, from)

  // Nothing else changes.
  claim identical(self, Airfield { ..old self, limits: @limits })

  @limits.remove(row, from)
}

// The limits that apply at the reported visibility.
pub fn Airfield.current_limits(self) -> Limits {
  claim every setting: RowLimit {
    if @limits.applies(setting, @visibility) { result.of(setting.row) == setting.limit }
  }

  @limits.at(@visibility)
}

// ## Inspections

pub fn Airfield.inspect(edit self, _by: Electrician, row: Row) {
  // The outages, the limits and the visibility stay as they were, and the judgments go by those.
  claim identical(self, Airfield { ..old self, inspected: row })
  claim stays_usable(old self, self)

  @inspected = row
}

// Anyone may do this, since a row that was forgotten at full brightness could dazzle a pilot.
pub fn Airfield.end_inspection(edit self) {
  claim identical(self, Airfield { ..old self, inspected: none })
  claim stays_usable(old self, self)

  @inspected = none
}

// ## Outages

// The direction, the visibility, the limits and the inspection are as they were.
spec fn keeps_settings(before: Airfield, after: Airfield) -> Bool {
  after.direction == before.direction
    and after.visibility == before.visibility
    and identical(after.limits, before.limits)
    and after.inspected == before.inspected
}

pub spec fn keeps_steps(before: Airfield, after: Airfield) -> Bool {
  every circuit: Circuit { after.step(circuit) == before.step(circuit) }
}

// This outage is recorded, the circuits that it cuts are dead, and nothing else has changed.
pub spec fn adds_only(before: Airfield, after: Airfield, outage: Outage) -> Bool {
  keeps_settings(before, after)
    and (every other: Outage {
      after.outages.has(other) == (other == outage or before.outages.has(other))
    })
    and every circuit: Circuit {
      after.step(circuit) == if cuts(outage, circuit) { 0 } else { before.step(circuit) }
    }
}

// This outage is gone, and nothing else has changed.
spec fn clears_only(before: Airfield, after: Airfield, outage: Outage) -> Bool {
  keeps_settings(before, after) and keeps_steps(before, after) and every other: Outage {
    after.outages.has(other) == (other != outage and before.outages.has(other))
  }
}

pub fn Airfield.fail_part(edit self, fault: Fault) { @add_outage(fault) }

pub fn Airfield.repair(edit self, _by: Electrician, fault: Fault) {
  claim clears_only(old self, self, fault)

  @clear_outage(fault)
}

pub fn Airfield.tag(edit self, _by: Electrician, circuit: Circuit) {
  claim @is_tagged(circuit) and @step(circuit) == 0
  claim adds_only(old self, self, :tag(circuit))

  @add_outage(:tag(circuit))
}

pub fn Airfield.untag(edit self, _by: Electrician, circuit: Circuit) {
  // The other tags stay on, a broken part stays broken, and the circuit waits for a ramp.
  claim clears_only(old self, self, :tag(circuit))

  @clear_outage(:tag(circuit))
}

pub fn Airfield.is_tagged(self, circuit: Circuit) -> Bool { @outages.has(:tag(circuit)) }

// A circuit that this cuts off goes dead at once, without a ramp.
fn Airfield.add_outage(edit self, outage: Outage) {
  claim adds_only(old self, self, outage)

  @outages.add(outage)
  @steps.retain((circuit, _) => can_energize(@outages, circuit))
}

fn Airfield.clear_outage(edit self, outage: Outage) {
  claim clears_only(old self, self, outage)

  @outages.swap_remove(outage)
}

// ## The regulators

// The step that the visibility calls for.
pub fn Airfield.brightness(self) -> Step { brightness.step_for(@visibility) }

pub fn Airfield.step(self, circuit: Circuit) -> Step { @steps.get(circuit) else 0 }

// A circuit is wanted if nothing has cut it off and the selected direction needs it. With no
// direction selected, only the inspected row is needed.
spec fn Airfield.wants(self, circuit: Circuit) -> Bool {
  is_needed = match @direction {
    some(direction) => circuit.row != far_approach(direction)
    none => @inspected == circuit.row
  }

  is_needed and every outage in @outages { not cuts(outage, circuit) }
}

spec fn Airfield.wanted_step(self, circuit: Circuit) -> Step {
  if not @wants(circuit) { return 0 }
  if @inspected == circuit.row { 5 } else { brightness.step_for(@visibility) }
}

spec fn Airfield.is_settled(self) -> Bool {
  every circuit: Circuit { @step(circuit) == @wanted_step(circuit) }
}

// The step at which a circuit will settle.
pub fn Airfield.target(self, circuit: Circuit) -> Step {
  claim result == @wanted_step(circuit)

  // On a runway that's switched off, only the inspected row is lit.
  claim if @direction is none and @inspected != circuit.row { result == 0 }

  // No light invites a plane to the wrong end, not even for an inspection.
  claim if circuit.row is :approach09 and @direction == :westbound { result == 0 }
  claim if circuit.row is :approach27 and @direction == :eastbound { result == 0 }

  // An inspection never dims a circuit that the tower needs.
  claim if @direction is not none and @wants(circuit) { result >= brightness.step_for(@visibility) }

  // An outage and the selected direction both outrank an inspection. If the far approach had a
  // target, the interlock could keep the tower's own approach waiting forever.
  if not can_energize(@outages, circuit) { return 0 }
  if @direction is some(direction) and not circuit.row.serves(direction) { return 0 }

  if @inspected == circuit.row { return brightness.inspection_step }
  if @direction is none { 0 } else { @brightness() }
}

pub fn Airfield.is_steady(self) -> Bool {
  claim result == @is_settled()

  layout.all_circuits().all(circuit => @step(circuit) == @target(circuit))
}

// An approach has to wait until the opposite one has faded out.
fn Airfield.must_wait(self, circuit: Circuit) -> Bool {
  @steps.any((other, step) => step > 0 and other.opposes(circuit))
}

fn Airfield.next_step(self, circuit: Circuit) -> Step {
  step = @step(circuit)
  target = @target(circuit)
  if step > target { return step - 1 }
  if step < target and not @must_wait(circuit) { return step + 1 }
  step
}

spec fn Airfield.is_on(self, row: Row) -> Bool {
  @step(Circuit { row, supply: :a }) > 0 or @step(Circuit { row, supply: :b }) > 0
}

// Whether this circuit lights an approach, and the opposite one is on.
spec fn Airfield.is_opposed(self, circuit: Circuit) -> Bool {
  (circuit.row is :approach09 and @is_on(:approach27))
    or (circuit.row is :approach27 and @is_on(:approach09))
}

// Moves each circuit one step toward its target.
pub fn Airfield.ramp(edit self) {
  claim identical(@outages, old @outages) and keeps_settings(old self, self)
  claim stays_usable(old self, self)

  // **Ramping.** No circuit jumps a step, or moves away from its target.
  claim every circuit: Circuit {
    spec before = (old self).step(circuit)
    spec after = @step(circuit)
    before - 1 <= after <= before + 1
      and min(before, @target(circuit)) <= after <= max(before, @target(circuit))
  }

  // Each circuit that's off its target moves, unless it's an approach that has to wait its turn.
  claim every circuit: Circuit {
    spec before = (old self).step(circuit)
    spec is_waiting = before < @target(circuit) and (old self).is_opposed(circuit)
    (@step(circuit) == before) == (before == @target(circuit) or is_waiting)
  }

  steps = Map.of(layout.all_circuits(), circuit => (circuit, @next_step(circuit)))
  prove every circuit: Circuit { steps.get(circuit) == @next_step(circuit) }
  @steps = steps
}

// **Settling.** From any state, ten ramps are enough: five to fade out, and five to come up. The
// server doesn't call this. It's a function because a lemma can't call `ramp`.
pub fn settles_in_ten_ramps(start: Airfield) -> Bool {
  claim result

  var airfield = copy start
  for done in 0..10 {
    invariant every circuit: Circuit {
      spec target = airfield.target(circuit)
      min(target, done - 5) <= airfield.step(circuit) <= max(target, 5 - done)
    }

    airfield.ramp()
  }

  airfield.is_steady()
}

// The interlock again, in terms of the steps that callers are shown.
pub proof fn one_approach_at_most(airfield: Airfield) {
  claim not airfield.is_on(:approach09) or not airfield.is_on(:approach27)
}

// **Tags.** Whatever state the airfield is in, there's no current in a tagged circuit.
pub proof fn tagged_is_dead(airfield: Airfield, circuit: Circuit) {
  claim if airfield.is_tagged(circuit) { airfield.step(circuit) == 0 }
}

// ## Usability

// Whether the row has a lamp that works, on a circuit that's live.
spec fn Airfield.shows_light(self, row: Row) -> Bool {
  any lamp: Lamp {
    lamp.row == row and not @outages.has(:lamp(lamp)) and @step(lamp.circuit()) > 0
  }
}

// The far approach is out, and each other circuit is either cut off, or at least as bright as the
// visibility calls for.
spec fn Airfield.is_lit_for(self, direction: Direction) -> Bool {
  not @is_on(far_approach(direction)) and every circuit: Circuit {
    if circuit.row != far_approach(direction)
        and every outage in @outages { not cuts(outage, circuit) } {
      @step(circuit) >= brightness.step_for(@visibility)
    }
  }
}

// A circuit that's too bright, as in an inspection or while it dims, doesn't hold up a landing.
fn Airfield.is_ready(self, circuit: Circuit, direction: Direction) -> Bool {
  if not circuit.row.serves(direction) { return @step(circuit) == 0 }
  not can_energize(@outages, circuit) or @step(circuit) >= @brightness()
}

// What the tower is told about the direction that it has selected.
pub type Verdict = off | inspecting | ramping | usable | unusable

pub fn Airfield.verdict(self) -> Verdict {
  // The lights are called off exactly when nobody has asked for any and every circuit is dead.
  claim (result is :off)
    == (@direction is none
      and @inspected is none
      and every circuit: Circuit { @step(circuit) == 0 })

  claim (result is :inspecting) == (@direction is none and @inspected is not none and @is_settled())
  claim if @direction is none { result is :off | :inspecting | :ramping }

  // The tower is never told `off` while a lamp is alight.
  claim every row: Row {
    if @shows_light(row) { result is not :off }
  }

  claim if @direction is some(direction) {
    (result is :unusable) == not usability.allows_landing(@outages, @current_limits(), direction)
  }

  // No plane is cleared until every circuit that the judgment counted on is bright enough, and
  // the far approach is off. Nor is one kept waiting after that.
  claim if @direction is some(direction) {
    (result is :usable)
      == (usability.allows_landing(@outages, @current_limits(), direction)
        and @is_lit_for(direction))
  }

  // A pilot who's cleared sees nothing at the wrong end, and no working lamp that's too dim.
  claim every direction: Direction, lamp: Lamp {
    if result is :usable and @direction == direction {
      if lamp.row == far_approach(direction) {
        @step(lamp.circuit()) == 0
      } else {
        usability.is_out(@outages, lamp.row, lamp.number)
          or @step(lamp.circuit()) >= brightness.step_for(@visibility)
      }
    }
  }

  // Whatever limits were set or saved, a pilot who's cleared has some light in each row.
  claim every direction: Direction, row: Row {
    if result is :usable and @direction == direction and row != far_approach(direction) {
      @shows_light(row)
    }
  } by {
    usability.needed_row_has_a_lamp(@outages, @current_limits(), direction, row)
    lit_row_shows_light(self, direction, row)
  }

  if @direction is some(direction) {
    if not usability.is_usable(@outages, @current_limits(), direction) { return :unusable }
    is_lit = layout.all_circuits().all(circuit => @is_ready(circuit, direction))
    return if is_lit { :usable } else { :ramping }
  }

  if not @is_steady() { return :ramping }
  if @inspected is none { :off } else { :inspecting }
}

// A plane that has been cleared isn't sent around.
spec fn stays_usable(before: Airfield, after: Airfield) -> Bool {
  before.verdict() is not :usable or after.verdict() is :usable
}

proof fn lit_row_shows_light(airfield: Airfield, direction: Direction, row: Row) {
  require airfield.is_lit_for(direction), row != far_approach(direction)
  require not usability.is_wholly_dark(airfield.outages, row)

  claim airfield.shows_light(row)

  prove every number in 1..=row.lamps {
    spec lamp = Lamp { row, number }
    if not usability.is_out(airfield.outages, row, number) {
      not airfield.outages.has(:lamp(lamp)) and airfield.step(lamp.circuit()) > 0
    }
  }
}
