// Times calls by one thread's CPU time.
import unix { Process }

pub fn seconds_of(run: fn()) -> F64 {
  start = Process.read_clock(:thread)
  run()
  F64(Process.read_clock(:thread) - start) / 1e9
}

// Returns how many times as long as a baseline a call takes, if that's more than `most_times`. One
// that seems slow is timed again.
pub fn too_slow(most_times: F64, run: fn(), baseline: fn()) -> F64? {
  if seconds_of(run) / seconds_of(baseline) <= most_times { return none }
  times = seconds_of(run) / seconds_of(baseline)
  if times <= most_times { none } else { times }
}
