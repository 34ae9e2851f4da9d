// Samples, which of them count, and what the last thirty days of them come to.
import ./mean { Factor, geometric_mean, mean_exceeds }
import ./standard { Count, Standard, Tenths }

pub const window_length = 720h

// It's a whole number, so that half of it is a Count.
pub type DetectionLimit = Int where 1 <= it <= 10_000_000

// `detection_limit` is that of the instrument that posted it.
pub data Sample { taken_at: Moment, read_at: Moment, count: Count, detection_limit: DetectionLimit }

// The valid samples of the last thirty days. `mean` is rounded up to a tenth, and `oldest` and
// `newest` are when the first and the last of them were taken.
pub data Window { size: Size, mean: Count, oldest: Moment, newest: Moment }

pub spec fn was_held_too_long(sample: Sample, standard: Standard) -> Bool {
  sample.read_at.micros() - sample.taken_at.micros() > standard.holding_minutes * 60_000_000
}

pub spec fn is_in_window(sample: Sample, standard: Standard, now: Moment) -> Bool {
  not was_held_too_long(sample, standard)
    and now.micros() - sample.taken_at.micros() < 30 * 24 * 3_600_000_000
}

// What a sample counts as in a mean, in tenths.
pub spec fn treated_as(sample: Sample) -> Factor {
  limit = sample.detection_limit * 10
  if sample.count.units < limit { limit / 2 } else { sample.count.units }
}

pub spec fn window_mean_exceeds(
  samples: [Sample],
  standard: Standard,
  now: Moment,
  level: Int,
) -> Bool {
  mean_exceeds(
    samples.filter(it => is_in_window(it, standard, now)).map(it => treated_as(it)),
    level,
  )
}

// Whether `found` has a mean just when some sample counts, and that mean is the true one rounded
// up, and lies between the smallest and the largest count.
pub spec fn is_window_of(
  found: Window?,
  samples: [Sample],
  standard: Standard,
  now: Moment,
) -> Bool {
  window = found else return not samples.any(it => is_in_window(it, standard, now))
  mean = window.mean.units
  samples.any(it => is_in_window(it, standard, now) and treated_as(it) <= mean)
    and samples.any(it => is_in_window(it, standard, now) and treated_as(it) >= mean)
    and every level: Size {
      (mean > level) == window_mean_exceeds(samples, standard, now, level)
    }
}

pub fn Sample.is_valid(self, standard: Standard) -> Bool {
  claim result == not was_held_too_long(self, standard)

  @read_at - @taken_at <= 1m * standard.holding_minutes
}

pub fn Sample.counts_at(self, standard: Standard, now: Moment) -> Bool {
  claim result == is_in_window(self, standard, now)

  @is_valid(standard) and now - @taken_at < window_length
}

pub fn Sample.is_below_detection(self) -> Bool { @count.units < @detection_limit * 10 }

fn Sample.factor(self) -> Factor {
  claim result == treated_as(self)

  if @is_below_detection() { @detection_limit * 5 } else { @count.units }
}

// The samples may be in any order, and may include those that don't count.
pub fn window_at(samples: [Sample], standard: Standard, now: Moment) -> Window? {
  claim is_window_of(result, samples, standard, now)
  claim if result is some(window) {
    every sample in samples {
      if is_in_window(sample, standard, now) { window.oldest <= sample.taken_at <= window.newest }
    }
  }

  claim if result is some(window) {
    samples.any(it => is_in_window(it, standard, now) and it.taken_at == window.newest)
  }

  counted = samples.filter(it => it.counts_at(standard, now))
  mean = try geometric_mean(counted.map(it => it.factor()))
  times = counted.map(it => it.taken_at)
  Window {
    size: counted.size,
    mean: Tenths.units(mean),
    oldest: try times.min(),
    newest: try times.max(),
  }
}
