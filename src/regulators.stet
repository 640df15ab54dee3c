// The beat on which the regulators ramp.
import tasks
import ./state

const step_time = 500ms

// Runs until the server stops.
pub fn run() {
  var is_stalled = false
  while tasks.sleep(step_time) is :woke {
    if state.current().is_steady() { continue }
    state.change(airfield => airfield.ramp()) catch e {
      if not is_stalled {
        Log.line("the circuits can't ramp until a change can be saved: {e}")
      }

      is_stalled = true
      continue
    }

    is_stalled = false
  }
}
