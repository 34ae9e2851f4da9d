// Samples, which of them count, and what the last thirty days of them come to.
import json { Json }
import ./mean { Factor, Factors, mean_exceeds }
import ./standard { Count, Limit, Standard, Tenths }

pub const window_length = 720h

// It's a whole number, so that half of it is a Count.
pub type DetectionLimit = Int where 1 <= it <= 10_000_000

// A lab's sign, which says that the true count is less than the one given, or greater.
pub type Qualifier = less_than | greater_than

pub Qualifier is Json {
  less_than as "<"
  greater_than as ">"
}

pub data Sample {
  taken_at: Moment,
  read_at: Moment,
  count: Count,
  qualifier: Qualifier? = none,
  detection_limit: DetectionLimit,  // N for "<N", and otherwise that of its instrument
  voiding: Int? = none,  // If staff have voided it, this is the key of the row that says why.
}

// The valid samples of the last thirty days that aren't void. `mean` is rounded up to a tenth, and
// `oldest` and `newest` are when the first and the last of them were taken.
pub data Window { size: Size, mean: Count, oldest: Moment, newest: Moment }

pub spec fn was_held_too_long(sample: Sample, standard: Standard) -> Bool {
  sample.read_at.micros() - sample.taken_at.micros() > standard.holding_minutes * 60_000_000
}

pub spec fn never_counts(sample: Sample, standard: Standard) -> Bool {
  was_held_too_long(sample, standard) or sample.voiding is not none
}

pub spec fn is_in_window(sample: Sample, standard: Standard, now: Moment) -> Bool {
  not never_counts(sample, standard)
    and now.micros() - sample.taken_at.micros() < 30 * 24 * 3_600_000_000
}

// Whether the true count is known to be over the limit.
pub spec fn is_surely_over(sample: Sample, limit: Limit) -> Bool {
  match sample.qualifier {
    none => sample.count > limit
    some(:less_than) => false
    some(:greater_than) => sample.count >= limit
  }
}

// Whether it's known not to be. A result with a sign may be neither.
pub spec fn is_surely_within(sample: Sample, limit: Limit) -> Bool {
  sample.qualifier != :greater_than and sample.count <= limit
}

// What a sample counts as in a mean, in tenths.
pub spec fn treated_as(sample: Sample) -> Factor {
  limit = sample.detection_limit * 10
  if sample.qualifier == :less_than or sample.count.units < limit {
    limit / 2
  } else {
    sample.count.units
  }
}

pub spec fn in_window(samples: [Sample], standard: Standard, now: Moment) -> [Sample] {
  samples.filter(it => is_in_window(it, standard, now))
}

// Whether there's a true geometric mean, and it's more than `level` tenths.
pub spec fn has_mean_over(counted: [Sample], level: Int) -> Bool {
  counted.size > 0 and mean_exceeds(counted.map(it => treated_as(it)), level)
}

spec fn spans(counted: [Sample], oldest: Moment, newest: Moment) -> Bool {
  counted.all(it => oldest <= it.taken_at <= newest)
    and counted.any(it => it.taken_at == oldest)
    and counted.any(it => it.taken_at == newest)
}

// Whether `found` has a mean just when some sample counts, and that mean is the true one rounded
// up, and lies between the smallest and the largest count.
pub spec fn is_window_of(found: Window?, counted: [Sample]) -> Bool {
  window = found else return counted.size == 0
  mean = window.mean.units
  window.size == counted.size
    and spans(counted, window.oldest, window.newest)
    and counted.any(it => treated_as(it) <= mean)
    and counted.any(it => treated_as(it) >= mean)
    and every level: Size { (mean > level) == has_mean_over(counted, level) }
}

// So a window needs no work until its oldest sample leaves it, or another sample arrives.
pub proof fn window_lasts(
  window: Window?,
  samples: [Sample],
  standard: Standard,
  now: Moment,
  later: Moment,
) {
  require is_window_of(window, in_window(samples, standard, now)), now <= later
  require if window is some(it) { later - it.oldest < window_length }
  claim is_window_of(window, in_window(samples, standard, later))

  filter_same(
    samples,
    it => is_in_window(it, standard, now),
    it => is_in_window(it, standard, later),
  )
}

pub fn Sample.is_valid(self, standard: Standard) -> Bool {
  claim result == not was_held_too_long(self, standard)

  @read_at - @taken_at <= 1m * standard.holding_minutes
}

pub fn Sample.is_void(self) -> Bool { @voiding is not none }

pub fn Sample.has_same_result(self, other: Sample) -> Bool {
  @count == other.count and @qualifier == other.qualifier
}

pub fn Sample.is_trusted(self, standard: Standard) -> Bool {
  claim result == not never_counts(self, standard)

  @is_valid(standard) and not @is_void()
}

pub fn Sample.is_high(self, standard: Standard) -> Bool {
  @is_valid(standard) and @verdict(standard.single_sample_limit) is :high
}

// How a result stands to the single-sample limit. An inconclusive one could be on either side of
// it, as ">80" and "<200" could be of 104.
pub type Verdict = clean | high | inconclusive

pub fn Sample.verdict(self, limit: Limit) -> Verdict {
  claim (result is :high) == is_surely_over(self, limit)
  claim (result is :clean) == is_surely_within(self, limit)

  match @qualifier {
    none => if @count > limit { :high } else { :clean }
    some(:less_than) => if @count > limit { :inconclusive } else { :clean }
    some(:greater_than) => if @count < limit { :inconclusive } else { :high }
  }
}

pub fn Sample.counts_at(self, standard: Standard, now: Moment) -> Bool {
  claim result == is_in_window(self, standard, now)

  @is_trusted(standard) and now - @taken_at < window_length
}

pub fn Sample.is_below_detection(self) -> Bool {
  @qualifier == :less_than or @count.units < @detection_limit * 10
}

fn Sample.factor(self) -> Factor {
  claim result == treated_as(self)

  if @is_below_detection() { @detection_limit * 5 } else { @count.units }
}

// Works out a window from the samples that count, in any order, without keeping them.
pub type Tally {
  pub readonly counted: ProofOnly<List<Sample>> = proof_only([]),
  factors: Factors = Factors(),
  times: (Moment, Moment)? = none,  // of the oldest and the newest
}
  claim @factors.all == @counted.map(it => treated_as(it))
  claim match @times {
    none => @counted.is_empty()
    some((oldest, newest)) => spans(@counted, oldest, newest)
  }

pub fn Tally.new() -> Tally { Tally {} }

pub fn Tally.add(edit self, sample: Sample) {
  claim @counted == old @counted + [sample]

  (oldest, newest) = @times else (sample.taken_at, sample.taken_at)
  @times = (min(oldest, sample.taken_at), max(newest, sample.taken_at))
  @factors.add(sample.factor())
  @counted = proof_only(@counted + [sample])
}

pub fn Tally.window(self) -> Window? {
  claim is_window_of(result, @counted)

  (oldest, newest) = try @times
  Window { size: @factors.size, mean: Tenths.units(try @factors.geometric_mean()), oldest, newest }
}

// Finds the first time that a sample leaves the window and the mean of the rest is over the limit.
// An exact mean for each time would be quadratic, so this uses floats, and passes over a mean
// that's within a millionth of the limit.
pub type RiseSearch {
  rises_at: Moment? = none,
  next_taken_at: Moment? = none,
  excess: F64 = 0.0,  // how far the samples so far are over the limit, as a sum of logarithms
}

pub fn RiseSearch.new() -> RiseSearch { RiseSearch {} }

// The samples have to come newest first.
pub fn RiseSearch.add(edit self, sample: Sample, standard: Standard) {
  if not sample.is_trusted(standard) { return }

  // Samples that were taken together leave together.
  if @next_taken_at != sample.taken_at and @excess > 0.000_001 {
    @rises_at = sample.taken_at + window_length
  }

  @excess += F64(sample.factor()).ln() - F64(standard.mean_limit.units).ln()
  @next_taken_at = sample.taken_at
}

pub fn RiseSearch.first_rise(self, until: Moment) -> Moment? {
  claim if result is some(rose_at) { rose_at <= until }

  if (try @rises_at) <= until { @rises_at } else { none }
}
