// What the words in sample.stet mean, for claims. Sample's methods are proved to agree with these.
// Neither calls the other, so that one slip can't change both.
import ./mean { Factor }
import ./sample { Sample }
import ./standard { Limit, Standard }

pub spec fn was_held_too_long(sample: Sample, standard: Standard) -> Bool {
  sample.read_at.micros() - sample.taken_at.micros() > standard.holding_minutes * 60_000_000
}

pub spec fn is_valid(sample: Sample, standard: Standard) -> Bool {
  not was_held_too_long(sample, standard) and sample.voiding is none
}

pub spec fn is_in_window(sample: Sample, standard: Standard, now: Moment) -> Bool {
  is_valid(sample, standard) and now.micros() - sample.taken_at.micros() < 30 * 24 * 3_600_000_000
}

// Whether the true count is known to be over the limit.
pub spec fn is_high(sample: Sample, limit: Limit) -> Bool {
  match sample.qualifier {
    none => sample.count > limit
    some(:less_than) => false
    some(:greater_than) => sample.count >= limit
  }
}

// Whether the true count is known to be within the limit.
pub spec fn is_clean(sample: Sample, limit: Limit) -> Bool {
  sample.qualifier != :greater_than and sample.count <= limit
}

// What a sample counts as in a mean, in tenths.
pub spec fn treated_as(sample: Sample) -> Factor {
  limit = sample.detection_limit * 10
  if sample.qualifier == :less_than or sample.count.units < limit {
    limit / 2
  } else {
    sample.count.units
  }
}
