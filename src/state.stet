// Keeps the airfield on disk, so that a restart forgets nothing.
import server/rules
import server/saved_state
import server/store
import ./airfield { Airfield }

// The airfield is small and can't grow, so it's saved whole.
pub type State { pub airfield: Airfield = Airfield() }

pub State is store.Tables

pub State is saved_state.Stored {
  // The rules are claims on Airfield.
  fn rules(_before: State, _after: State, edit _tx: saved_state.Tx) {}
}

pub const database = saved_state.Database<State>.new()

pub fn current() -> Airfield { database.state().airfield }

// Returns once the change is on disk. If `apply` fails, nothing is saved.
pub fn change<E: Copy + Owned>(apply: pure fn(edit Airfield) fails E uses nothing) {
  claim if succeeds { saved_state.Database.change returned _ }

  database.change(rules.no_caller(), (state, tx) => {
    tx.allow_when_full()  // The tower still needs its lights when the disk fills up.
    apply(edit state.airfield)
  })
}

// The watch is due once the airfield differs from `seen`.
pub fn watch_for_change(seen: Airfield) -> saved_state.Watch {
  database.watch(state => state.airfield != seen)
}
