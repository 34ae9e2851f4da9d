// A sample, and the words that the program and README.md use for one:
//
// - It's *valid* unless it was *held too long* before it was read, or staff have made it *void*.
//   Only a valid sample counts toward a mean or an advisory.
// - Its result is *high*, *clean* or *inconclusive*, whether or not it's valid.
import json { Json }
import ./mean { Factor }
import ./sample_spec { is_clean, is_high, is_in_window, is_valid, treated_as, was_held_too_long }
import ./standard { Count, Limit, Standard }

// How long a sample stays in its beach's mean.
pub const window_length = 720h

// It's a whole number, so that half of it is a Count.
pub type DetectionLimit = Int where 1 <= it <= 10_000_000

// A lab's sign, which says that the true count is less than the one given, or greater.
pub type Qualifier = less_than | greater_than

pub Qualifier is Json {
  less_than as "<"
  greater_than as ">"
}

pub data Sample {
  taken_at: Moment,
  read_at: Moment,
  count: Count,
  qualifier: Qualifier? = none,
  detection_limit: DetectionLimit,  // N for "<N", and otherwise that of its instrument
  voiding: Int? = none,  // If staff have voided it, this is the key of the row that says why.
}

// How a result stands to the single-sample limit. An inconclusive one could be on either side of
// it, as ">80" and "<200" could be of 104.
pub type Verdict = clean | high | inconclusive

pub fn Sample.was_held_too_long(self, standard: Standard) -> Bool {
  claim result == was_held_too_long(self, standard)

  @read_at - @taken_at > 1m * standard.holding_minutes
}

pub fn Sample.is_void(self) -> Bool { @voiding is not none }

pub fn Sample.is_valid(self, standard: Standard) -> Bool {
  claim result == is_valid(self, standard)

  not @was_held_too_long(standard) and not @is_void()
}

pub fn Sample.is_in_window(self, standard: Standard, now: Moment) -> Bool {
  claim result == is_in_window(self, standard, now)

  @is_valid(standard) and now - @taken_at < window_length
}

pub fn Sample.verdict(self, limit: Limit) -> Verdict {
  claim (result is :high) == is_high(self, limit)
  claim (result is :clean) == is_clean(self, limit)

  match @qualifier {
    none => if @count > limit { :high } else { :clean }
    some(:less_than) => if @count > limit { :inconclusive } else { :clean }
    some(:greater_than) => if @count < limit { :inconclusive } else { :high }
  }
}

pub fn Sample.is_valid_high(self, standard: Standard) -> Bool {
  @is_valid(standard) and @verdict(standard.single_sample_limit) is :high
}

pub fn Sample.is_below_detection(self) -> Bool {
  @qualifier == :less_than or @count.units < @detection_limit * 10
}

pub fn Sample.treated_as(self) -> Factor {
  claim result == treated_as(self)

  if @is_below_detection() { @detection_limit * 5 } else { @count.units }
}

pub fn Sample.has_same_result(self, other: Sample) -> Bool {
  @count == other.count and @qualifier == other.qualifier
}
