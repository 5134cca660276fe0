// The state that all connections share. A change runs on a draft, so if it fails or panics, the
// state stays as it was and the other connections carry on.
import shared_state { SharedState, Visitor }
import ./archive { Archive }
import ./station { Station }

pub shared port Shared = SharedState<State>

pub type State { pub station: Station, pub readonly archive: Archive = Archive() }

fn State.visit_tables(edit self, edit visitor: Visitor) { @archive.visit_tables(edit visitor) }

pub fn new(take station: Station) -> SharedState<State> {
  shared_state.new(State { station }, State.visit_tables)
}

pub fn State.run(edit self, samples: Int) {
  for _ in 0..samples {
    for report in @station.tick() { @archive.add(report) }
  }
}
