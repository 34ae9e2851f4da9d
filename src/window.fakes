// The window of a list of samples, which may include those that don't count. It's for tests that
// have no store. The server calls `State.window_at`, which needs no list.
pub fn window_of_list(samples: [Sample], standard: Standard, at: Moment) -> Window? {
  var tally = Tally()
  for sample in samples {
    if sample.is_in_window(standard, at) { tally.add(sample) }
  }

  tally.window()
}
