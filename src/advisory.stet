// When an advisory is raised and lifted.
import ./standard { Standard }
import ./window {
  Sample, Window, has_mean_over, in_window, is_in_window, is_surely_over, is_surely_within,
  is_window_of, never_counts, window_at,
}

pub type Cause = single_sample | geometric_mean | resample_voided
pub data Advisory { cause: Cause, raised_at: Moment }

// What the samples say about a beach. Only a sample taken after `resample_after` can lift an
// advisory. That's kept from one advisory to the next, since samples can arrive out of order.
pub data Water {
  advisory: Advisory? = none,
  resample_after: Moment = Moment.epoch(),
  window: Window? = none,
}

pub spec fn is_mean_high(samples: [Sample], standard: Standard, now: Moment) -> Bool {
  has_mean_over(in_window(samples, standard, now), standard.mean_limit.units)
}

// Whether the sample is a high one at a beach that has no advisory yet. These can't come in a
// flood, since it takes a clean sample to make way for the next.
pub fn Water.is_first_warning(self, sample: Sample, standard: Standard) -> Bool {
  @advisory is none and sample.is_high(standard)
}

// Takes in a sample that has just arrived. `samples` has the beach's recent ones, including it.
pub fn Water.record(edit self, sample: Sample, samples: [Sample], standard: Standard, now: Moment) {
  spec is_trusted = not never_counts(sample, standard)
  spec is_high = is_surely_over(sample, standard.single_sample_limit)
  spec was_under_advisory = (old @advisory) is not none
  spec is_resample = is_surely_within(sample, standard.single_sample_limit)
    and is_in_window(sample, standard, now)
    and sample.taken_at > (old @resample_after)

  claim if not is_trusted { self == old self }
  claim if is_trusted { is_window_of(@window, in_window(samples, standard, now)) }

  claim if is_trusted {
    (@advisory is not none)
      == (is_high
        or is_mean_high(samples, standard, now)
        or (was_under_advisory and not is_resample))
  }

  // With the claim above, these keep an earlier sample from ever undoing this one.
  claim if is_trusted and (is_high or (not was_under_advisory and @advisory is not none)) {
    @resample_after >= sample.taken_at
  }

  claim @resample_after >= old @resample_after

  // The sample that tips the mean may have arrived late, and so not be the newest in it.
  claim if not was_under_advisory and @advisory is not none and not is_high {
    every other in samples {
      if is_in_window(other, standard, now) { @resample_after >= other.taken_at }
    }
  }

  // An advisory that's new says why and when, and one that stands is left as it is.
  claim if @advisory is some(advisory) {
    cause: Cause = if is_high { :single_sample } else { :geometric_mean }
    advisory == ((old @advisory) else Advisory { cause, raised_at: now })
  }

  // No beach is kept waiting for a time that no valid sample has.
  claim @resample_after == old @resample_after
    or @resample_after == sample.taken_at
    or samples.any(it => is_in_window(it, standard, now) and it.taken_at == @resample_after)

  if not sample.is_trusted(standard) { return }

  @window = window_at(samples, standard, now)
  verdict = sample.verdict(standard.single_sample_limit)
  if verdict is :high {
    @raise(:single_sample, sample.taken_at, now)
  } else if high_window(@window, standard) is some(window) {
    if @advisory is none {
      @raise(:geometric_mean, max(window.newest, sample.taken_at), now)
    }
  } else if verdict is :clean
      and sample.counts_at(standard, now)
      and sample.taken_at > @resample_after {
    @advisory = none
  }
}

// Moves the window up to `now`. The mean can rise as low counts leave it.
pub fn Water.age(edit self, samples: [Sample], standard: Standard, now: Moment) {
  claim is_window_of(@window, in_window(samples, standard, now))
  claim (@advisory is not none)
    == (old @advisory is not none or is_mean_high(samples, standard, now))
  claim if old @advisory is none and @advisory is not none {
    every sample in samples {
      if is_in_window(sample, standard, now) { @resample_after >= sample.taken_at }
    }
  }

  claim if @advisory is some(advisory) {
    advisory == ((old @advisory) else Advisory { cause: :geometric_mean, raised_at: now })
  }

  claim @resample_after >= old @resample_after
  claim if (old @advisory is none) == (@advisory is none) { @resample_after == old @resample_after }
  claim @resample_after == old @resample_after
    or samples.any(it => is_in_window(it, standard, now) and it.taken_at == @resample_after)

  @window = window_at(samples, standard, now)
  if @advisory is none and high_window(@window, standard) is some(window) {
    @raise(:geometric_mean, window.newest, now)
  }
}

// An advisory that already stands keeps its cause and its date.
fn Water.raise(edit self, cause: Cause, taken_at: Moment, now: Moment) {
  if @advisory is none { @advisory = Advisory { cause, raised_at: now } }
  @resample_after = max(@resample_after, taken_at)
}

fn high_window(window: Window?, standard: Standard) -> Window? {
  if (try window).mean > standard.mean_limit { window } else { none }
}
