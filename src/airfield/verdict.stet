// What the tower is told in `state`.
part of airfield

// The far approach is out, and each other circuit is either cut off, or at least as bright as the
// visibility calls for.
spec fn Airfield.is_lit_for(self, direction: Direction) -> Bool {
  not @is_on(far_approach(direction)) and every circuit: Circuit {
    if circuit.row != far_approach(direction)
        and every outage in @outages { not cuts(outage, circuit) } {
      @step(circuit) >= brightness.step_for(@visibility)
    }
  }
}

// A circuit that's too bright, as in an inspection or while it dims, doesn't hold up a landing.
fn Airfield.is_ready(self, circuit: Circuit, direction: Direction) -> Bool {
  if not circuit.row.serves(direction) { return @step(circuit) == 0 }
  not can_energize(@outages, circuit) or @step(circuit) >= @brightness()
}

// What the tower is told about the direction that it has selected.
pub type Verdict = off | inspecting | ramping | usable | unusable

// Between them, these claims fix the result for every airfield.
pub fn Airfield.verdict(self) -> Verdict {
  // The lights are called off exactly when nobody has asked for any and every circuit is dead.
  claim (result is :off)
    == (@direction is none
      and @inspected is none
      and every circuit: Circuit { @step(circuit) == 0 })

  claim (result is :inspecting) == (@direction is none and @inspected is not none and @is_settled())
  claim if @direction is none { result is :off | :inspecting | :ramping }

  claim if @direction is some(direction) {
    (result is :unusable) == not usability.allows_landing(@outages, @current_limits(), direction)
  }

  // No plane is cleared until every circuit that the judgment counted on is bright enough, and
  // the far approach is off. Nor is one kept waiting after that.
  claim if @direction is some(direction) {
    (result is :usable)
      == (usability.allows_landing(@outages, @current_limits(), direction)
        and @is_lit_for(direction))
  }

  if @direction is some(direction) {
    if not usability.is_usable(@outages, @current_limits(), direction) { return :unusable }
    is_lit = layout.all_circuits().all(circuit => @is_ready(circuit, direction))
    return if is_lit { :usable } else { :ramping }
  }

  if not @is_steady() { return :ramping }
  if @inspected is none { :off } else { :inspecting }
}

// ## The harms that the verdict rules out
//
// Each follows from its claims, and is stated apart so that a change to those can't lose it.

// Whether the row has a lamp that works, on a circuit that's live.
spec fn Airfield.shows_light(self, row: Row) -> Bool {
  any lamp: Lamp {
    lamp.row == row and not @outages.has(:lamp(lamp)) and @step(lamp.circuit()) > 0
  }
}

// The tower is never told `off` while a lamp is alight.
pub proof fn off_is_dark(airfield: Airfield, row: Row) {
  claim if airfield.shows_light(row) { airfield.verdict() is not :off }
}

// A pilot who's cleared sees nothing at the wrong end, and no working lamp that's too dim.
pub proof fn usable_is_bright_enough(airfield: Airfield, direction: Direction, lamp: Lamp) {
  spec step = airfield.step(lamp.circuit())
  claim if airfield.verdict() is :usable and airfield.direction == direction {
    if lamp.row == far_approach(direction) {
      step == 0
    } else {
      usability.is_out(airfield.outages, lamp.row, lamp.number)
        or step >= brightness.step_for(airfield.visibility)
    }
  }
}

// Whatever limits were set or saved, a pilot who's cleared has some light in each row.
pub proof fn usable_lights_each_row(airfield: Airfield, direction: Direction, row: Row) {
  claim if airfield.verdict() is :usable
      and airfield.direction == direction
      and row != far_approach(direction) {
    airfield.shows_light(row)
  } by {
    usability.needed_row_has_a_lamp(airfield.outages, airfield.current_limits(), direction, row)
    lit_row_shows_light(airfield, direction, row)
  }
}

proof fn lit_row_shows_light(airfield: Airfield, direction: Direction, row: Row) {
  require airfield.is_lit_for(direction), row != far_approach(direction)
  require not usability.is_wholly_dark(airfield.outages, row)

  claim airfield.shows_light(row)

  prove every number in 1..=row.lamps {
    spec lamp = Lamp { row, number }
    if not usability.is_out(airfield.outages, row, number) {
      not airfield.outages.has(:lamp(lamp)) and airfield.step(lamp.circuit()) > 0
    }
  }
}
