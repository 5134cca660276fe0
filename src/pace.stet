// Keeps the station's time moving with the real clock.
import shared_state
import tasks
import ./state { Shared }
import ./station_time { sample_interval }

// Seconds of station time in a real second. At 0, only ADVANCE moves the station's time.
pub type Speed = Int where 0 <= it <= 3600

const check_interval = 100ms

// Samples are counted from the start, so a late wake neither skips any nor makes the time drift.
pub fn keep_sampling(speed: Speed) {
  if speed == 0 { return }
  started = Clock.monotonic()
  var taken = 0
  while tasks.sleep(check_interval) is :woke {
    due = (Clock.monotonic() - started).ms() * speed / (sample_interval * 1000)
    if due == taken { continue }
    shared_state.change(Shared, (state, _) => state.run(due - taken))
    taken = due
  }
}
