// What the last thirty days of a beach's samples come to.
import ./mean { Factors, mean_exceeds }
import ./sample { Sample, window_length }
import ./sample_spec { is_in_window, treated_as }
import ./standard { Count, Standard, Tenths }

// The valid samples of the last thirty days. `mean` is rounded up to a tenth, and `oldest` and
// `newest` are when the first and the last of them were taken.
pub data Window { size: Size, mean: Count, oldest: Moment, newest: Moment }

pub spec fn in_window(samples: [Sample], standard: Standard, now: Moment) -> [Sample] {
  samples.filter(it => is_in_window(it, standard, now))
}

// Whether there's a true geometric mean, and it's more than `level` tenths.
pub spec fn has_mean_over(counted: [Sample], level: Int) -> Bool {
  counted.size > 0 and mean_exceeds(counted.map(it => treated_as(it)), level)
}

spec fn spans(counted: [Sample], oldest: Moment, newest: Moment) -> Bool {
  counted.all(it => oldest <= it.taken_at <= newest)
    and counted.any(it => it.taken_at == oldest)
    and counted.any(it => it.taken_at == newest)
}

// Whether `found` has a mean just when some sample counts, and that mean is the true one rounded
// up, and lies between the smallest and the largest count.
pub spec fn is_window_of(found: Window?, counted: [Sample]) -> Bool {
  window = found else return counted.size == 0
  mean = window.mean.units
  window.size == counted.size
    and spans(counted, window.oldest, window.newest)
    and counted.any(it => treated_as(it) <= mean)
    and counted.any(it => treated_as(it) >= mean)
    and every level: Size { (mean > level) == has_mean_over(counted, level) }
}

// So a window needs no work until its oldest sample leaves it, or another sample arrives.
pub proof fn window_lasts(
  window: Window?,
  samples: [Sample],
  standard: Standard,
  now: Moment,
  later: Moment,
) {
  require is_window_of(window, in_window(samples, standard, now)), now <= later
  require if window is some(it) { later - it.oldest < window_length }
  claim is_window_of(window, in_window(samples, standard, later))

  filter_same(
    samples,
    it => is_in_window(it, standard, now),
    it => is_in_window(it, standard, later),
  )
}

// Works out a window from the samples that count, in any order, without keeping them.
pub type Tally {
  pub readonly counted: ProofOnly<List<Sample>> = proof_only([]),
  factors: Factors = Factors(),
  times: (Moment, Moment)? = none,  // of the oldest and the newest
}
  claim @factors.all == @counted.map(it => treated_as(it))
  claim match @times {
    none => @counted.is_empty()
    some((oldest, newest)) => spans(@counted, oldest, newest)
  }

pub fn Tally.new() -> Tally { Tally {} }

pub fn Tally.add(edit self, sample: Sample) {
  claim @counted == old @counted + [sample]

  (oldest, newest) = @times else (sample.taken_at, sample.taken_at)
  @times = (min(oldest, sample.taken_at), max(newest, sample.taken_at))
  @factors.add(sample.treated_as())
  @counted = proof_only(@counted + [sample])
}

pub fn Tally.window(self) -> Window? {
  claim is_window_of(result, @counted)

  (oldest, newest) = try @times
  Window { size: @factors.size, mean: Tenths.units(try @factors.geometric_mean()), oldest, newest }
}

// Finds the first time that a sample leaves the window and the mean of the rest is over the limit.
// An exact mean for each time would be quadratic, so this uses floats, and passes over a mean
// that's within a millionth of the limit.
pub type RiseSearch {
  rises_at: Moment? = none,
  next_taken_at: Moment? = none,
  excess: F64 = 0.0,  // how far the samples so far are over the limit, as a sum of logarithms
}

pub fn RiseSearch.new() -> RiseSearch { RiseSearch {} }

// The samples have to come newest first.
pub fn RiseSearch.add(edit self, sample: Sample, standard: Standard) {
  if not sample.is_valid(standard) { return }

  // Samples that were taken together leave together.
  if @next_taken_at != sample.taken_at and @excess > 0.000_001 {
    @rises_at = sample.taken_at + window_length
  }

  @excess += F64(sample.treated_as()).ln() - F64(standard.mean_limit.units).ln()
  @next_taken_at = sample.taken_at
}

pub fn RiseSearch.first_rise(self, until: Moment) -> Moment? {
  claim if result is some(rose_at) { rose_at <= until }

  if (try @rises_at) <= until { @rises_at } else { none }
}
