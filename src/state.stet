// The state that all connections share. A change runs on a draft, so if it fails or panics, the
// state stays as it was and the other connections carry on.
import shared_state { SharedState }
import ./station_time { Time, sample_interval }

pub shared port Shared = SharedState<State>

pub type State { pub readonly now: Time = 0 }

pub fn new() -> SharedState<State> { shared_state.new(State {}) }

pub fn State.run(edit self, samples: Int) {
  for _ in 0..samples { @now += sample_interval }
}
