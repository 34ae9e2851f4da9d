// The window of a list of samples, which may include those that don't count.
pub fn window_at(samples: [Sample], standard: Standard, at: Moment) -> Window? {
  var tally = Tally()
  for sample in samples {
    if sample.is_in_window(standard, at) { tally.add(sample) }
  }

  tally.window()
}
