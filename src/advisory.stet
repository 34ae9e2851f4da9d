// When an advisory is raised and lifted.
import ./instrument_clock { max_believed_age }
import ./sample { Sample }
import ./sample_spec { is_clean, is_high, is_in_window, is_valid }
import ./standard { Standard }
import ./window { Window }

pub type Cause = single_sample | geometric_mean | resample_voided
pub data Advisory { cause: Cause, raised_at: Moment }

// What the samples say about a beach. Only a sample taken after `resample_after` can lift an
// advisory. That's kept from one advisory to the next, since samples can arrive out of order.
pub data Water {
  advisory: Advisory? = none,
  resample_after: Moment = Moment.epoch(),
  window: Window? = none,
}

spec fn is_over_limit(window: Window?, standard: Standard) -> Bool {
  window is some(it) and it.mean > standard.mean_limit
}

// The latest that a high count which arrives `now` could have been taken. A date that's over 90
// days back may be from a clock that was reset.
pub spec fn latest_taken(sample: Sample, now: Moment) -> Moment {
  is_doubted = now.micros() - sample.taken_at.micros() > 90 * 24 * 3_600_000_000
  if is_doubted { now } else { sample.taken_at }
}

// Whether the sample is a valid high one at a beach that has no advisory yet. These can't come in a
// flood, since it takes a clean sample to make way for the next.
pub fn Water.is_first_warning(self, sample: Sample, standard: Standard) -> Bool {
  @advisory is none and sample.is_valid_high(standard)
}

// Takes in a sample that has just arrived. `window` is the beach's as of `now`, with that sample.
pub fn Water.record(edit self, sample: Sample, window: Window?, standard: Standard, now: Moment) {
  spec is_valid_sample = is_valid(sample, standard)
  spec is_high_sample = is_high(sample, standard.single_sample_limit)
  spec was_under_advisory = (old @advisory) is not none
  spec is_resample = is_clean(sample, standard.single_sample_limit)
    and is_in_window(sample, standard, now)
    and sample.taken_at > (old @resample_after)

  claim if not is_valid_sample { self == old self }
  claim if is_valid_sample { @window == window }

  claim if is_valid_sample {
    (@advisory is not none)
      == (is_high_sample
        or is_over_limit(window, standard)
        or (was_under_advisory and not is_resample))
  }

  // With the claim above, these keep an earlier sample from ever undoing this one.
  claim if is_valid_sample and is_high_sample {
    @resample_after == max(old @resample_after, latest_taken(sample, now))
  }

  claim if is_valid_sample and not is_high_sample and (was_under_advisory or @advisory is none) {
    holds = was_under_advisory and sample.qualifier == :greater_than
    @resample_after
      == if holds { max(old @resample_after, sample.taken_at) } else { old @resample_after }
  }

  claim if is_valid_sample and not was_under_advisory and @advisory is not none {
    @resample_after >= sample.taken_at
  }

  claim @resample_after >= old @resample_after

  // The sample that tips the mean may have arrived late, and so not be the newest in it.
  claim if not was_under_advisory and @advisory is not none and not is_high_sample {
    window is some(it) and @resample_after >= it.newest
  }

  // An advisory that's new says why and when, and one that stands is left as it is.
  claim if @advisory is some(advisory) {
    cause: Cause = if is_high_sample { :single_sample } else { :geometric_mean }
    advisory == ((old @advisory) else Advisory { cause, raised_at: now })
  }

  // Otherwise no beach is kept waiting for a time that no valid sample has.
  claim is_high_sample
    or @resample_after == old @resample_after
    or @resample_after == sample.taken_at
    or window?.newest == @resample_after

  if not sample.is_valid(standard) { return }

  @window = window
  verdict = sample.verdict(standard.single_sample_limit)
  if verdict is :high {
    @warn(sample, now)
  } else if sample.qualifier == :greater_than and @advisory is not none {
    @resample_after = max(@resample_after, sample.taken_at)
  } else if high_window(window, standard) is some(high) {
    if @advisory is none {
      @raise(:geometric_mean, max(high.newest, sample.taken_at), now)
    }
  } else if verdict is :clean
      and sample.is_in_window(standard, now)
      and sample.taken_at > @resample_after {
    @advisory = none
  }
}

// Takes in a valid high count, whether or not there's room to save it.
pub fn Water.warn(edit self, high: Sample, now: Moment) {
  is_doubted = high.taken_at < now - max_believed_age
  @raise(:single_sample, if is_doubted { now } else { high.taken_at }, now)
}

// Takes in the beach's window as of `now`. The mean can rise as low counts leave it.
pub fn Water.age(edit self, window: Window?, standard: Standard, now: Moment) {
  claim @window == window
  claim (@advisory is not none) == (old @advisory is not none or is_over_limit(window, standard))
  claim if old @advisory is none and @advisory is not none {
    window is some(it) and @resample_after >= it.newest
  }

  claim if @advisory is some(advisory) {
    advisory == ((old @advisory) else Advisory { cause: :geometric_mean, raised_at: now })
  }

  claim @resample_after >= old @resample_after
  claim if (old @advisory is none) == (@advisory is none) { @resample_after == old @resample_after }
  claim @resample_after == old @resample_after or window?.newest == @resample_after

  @window = window
  if @advisory is none and high_window(window, standard) is some(high) {
    @raise(:geometric_mean, high.newest, now)
  }
}

// Takes in that every sample which could have lifted the last advisory is now void. The next
// resample has to follow the same time that they did.
pub fn Water.lose_resample(edit self, now: Moment) {
  @raise(:resample_voided, @resample_after, now)
}

// An advisory that already stands keeps its cause and its date.
fn Water.raise(edit self, cause: Cause, taken_at: Moment, now: Moment) {
  if @advisory is none { @advisory = Advisory { cause, raised_at: now } }
  @resample_after = max(@resample_after, taken_at)
}

fn high_window(window: Window?, standard: Standard) -> Window? {
  if (try window).mean > standard.mean_limit { window } else { none }
}
