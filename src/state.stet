// The state that all connections share. A change runs on a draft, so if it fails or panics, the
// state stays as it was and the other connections carry on.
import shared_state { SharedState }
import ./station { Station }

pub shared port Shared = SharedState<State>

pub type State { pub readonly station: Station }

pub fn new(take station: Station) -> SharedState<State> { shared_state.new(State { station }) }

pub fn State.run(edit self, samples: Int) {
  for _ in 0..samples { @station.tick() }
}
