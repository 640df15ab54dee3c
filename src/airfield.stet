// The state of the lighting. Other modules can't write its fields, so the claims here cover every
// command.
must not panic

import server/store
import ./brightness { Step, Visibility }

pub type Airfield {
  pub readonly visibility: Visibility = 0,  // Assume the worst until the first report.
}

pub Airfield is store.Row

pub fn Airfield.new() -> Airfield { Airfield {} }

pub fn Airfield.report_visibility(edit self, visibility: Visibility) { @visibility = visibility }

// The step that the visibility calls for.
pub fn Airfield.brightness(self) -> Step { brightness.step_for(@visibility) }
