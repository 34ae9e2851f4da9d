// Judges a beach by the samples that are saved for it. Each function here finds the facts in the
// store, and advisory.stet decides what they mean. The caller saves the beach.
import ./sample { Sample }
import ./state { Beach, State }

// Raises the advisory that would stand if the window had moved each time that a sample left it. The
// job can be late, as after a restart, and by now the mean may have fallen again. Call this before
// saving or voiding a sample, since either could hide that rise.
pub fn catch_up(edit beach: Beach, state: State, id: Str, now: Moment) {
  if beach.water.advisory is none and state.missed_rise(id, beach, now) is some(rose_at) {
    update_window(edit beach, state, id, rose_at)
  }
}

// `state` already has the sample.
pub fn after_saving(edit beach: Beach, state: State, id: Str, sample: Sample, now: Moment) {
  beach.water.record(sample, state.window_at(id, beach.standard, now), beach.standard, now)
}

pub fn after_voiding(edit beach: Beach, state: State, id: Str, now: Moment) {
  update_window(edit beach, state, id, now)
  if beach.water.advisory is none and state.lacks_resample(id, beach) {
    beach.water.lose_resample(now)
  }
}

pub fn after_aging(edit beach: Beach, state: State, id: Str, now: Moment) {
  catch_up(edit beach, state, id, now)
  update_window(edit beach, state, id, now)
}

fn update_window(edit beach: Beach, state: State, id: Str, at: Moment) {
  beach.water.age(state.window_at(id, beach.standard, at), beach.standard, at)
}
