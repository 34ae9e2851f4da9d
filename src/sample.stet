// A sample, and the words that the rest of the program uses for one.
import json { Json }
import ./mean { Factor }
import ./standard { Count, Limit, Standard }

pub const window_length = 720h

// It's a whole number, so that half of it is a Count.
pub type DetectionLimit = Int where 1 <= it <= 10_000_000

// A lab's sign, which says that the true count is less than the one given, or greater.
pub type Qualifier = less_than | greater_than

pub Qualifier is Json {
  less_than as "<"
  greater_than as ">"
}

pub data Sample {
  taken_at: Moment,
  read_at: Moment,
  count: Count,
  qualifier: Qualifier? = none,
  detection_limit: DetectionLimit,  // N for "<N", and otherwise that of its instrument
  voiding: Int? = none,  // If staff have voided it, this is the key of the row that says why.
}

pub spec fn was_held_too_long(sample: Sample, standard: Standard) -> Bool {
  sample.read_at.micros() - sample.taken_at.micros() > standard.holding_minutes * 60_000_000
}

pub spec fn never_counts(sample: Sample, standard: Standard) -> Bool {
  was_held_too_long(sample, standard) or sample.voiding is not none
}

pub spec fn is_in_window(sample: Sample, standard: Standard, now: Moment) -> Bool {
  not never_counts(sample, standard)
    and now.micros() - sample.taken_at.micros() < 30 * 24 * 3_600_000_000
}

// Whether the true count is known to be over the limit.
pub spec fn is_surely_over(sample: Sample, limit: Limit) -> Bool {
  match sample.qualifier {
    none => sample.count > limit
    some(:less_than) => false
    some(:greater_than) => sample.count >= limit
  }
}

// Whether it's known not to be. A result with a sign may be neither.
pub spec fn is_surely_within(sample: Sample, limit: Limit) -> Bool {
  sample.qualifier != :greater_than and sample.count <= limit
}

// What a sample counts as in a mean, in tenths.
pub spec fn treated_as(sample: Sample) -> Factor {
  limit = sample.detection_limit * 10
  if sample.qualifier == :less_than or sample.count.units < limit {
    limit / 2
  } else {
    sample.count.units
  }
}

pub fn Sample.is_valid(self, standard: Standard) -> Bool {
  claim result == not was_held_too_long(self, standard)

  @read_at - @taken_at <= 1m * standard.holding_minutes
}

pub fn Sample.is_void(self) -> Bool { @voiding is not none }

pub fn Sample.has_same_result(self, other: Sample) -> Bool {
  @count == other.count and @qualifier == other.qualifier
}

pub fn Sample.is_trusted(self, standard: Standard) -> Bool {
  claim result == not never_counts(self, standard)

  @is_valid(standard) and not @is_void()
}

pub fn Sample.is_high(self, standard: Standard) -> Bool {
  @is_valid(standard) and @verdict(standard.single_sample_limit) is :high
}

// How a result stands to the single-sample limit. An inconclusive one could be on either side of
// it, as ">80" and "<200" could be of 104.
pub type Verdict = clean | high | inconclusive

pub fn Sample.verdict(self, limit: Limit) -> Verdict {
  claim (result is :high) == is_surely_over(self, limit)
  claim (result is :clean) == is_surely_within(self, limit)

  match @qualifier {
    none => if @count > limit { :high } else { :clean }
    some(:less_than) => if @count > limit { :inconclusive } else { :clean }
    some(:greater_than) => if @count < limit { :inconclusive } else { :high }
  }
}

pub fn Sample.counts_at(self, standard: Standard, now: Moment) -> Bool {
  claim result == is_in_window(self, standard, now)

  @is_trusted(standard) and now - @taken_at < window_length
}

pub fn Sample.is_below_detection(self) -> Bool {
  @qualifier == :less_than or @count.units < @detection_limit * 10
}

pub fn Sample.factor(self) -> Factor {
  claim result == treated_as(self)

  if @is_below_detection() { @detection_limit * 5 } else { @count.units }
}
