import ./sample { DetectionLimit, Qualifier }
import ./standard { Count }
import ./window { window_of_list }

const start = Moment.from_seconds(1_800_000_000)

// A beach with the default standard. Times are in hours from `start`.
type Shore { water: Water = Water {}, samples: List<Sample> = [], now: Moment = start }

// Posts a sample, once it has been read, and returns the cause of any advisory that then stands.
fn Shore.post(edit self, count: Count, taken: Int, held: Duration = 1h) -> Cause? {
  taken_at = start + 1h * taken
  sample = Sample { taken_at, read_at: taken_at + held, count, detection_limit: 10 }
  @take_in(sample)
}

fn Shore.post_signed(edit self, qualifier: Qualifier, count: Count, taken: Int) -> Cause? {
  taken_at = start + 1h * taken
  detection_limit: DetectionLimit = if qualifier is :less_than { count.units / 10 } else { 10 }
  @take_in(Sample { taken_at, read_at: taken_at, count, qualifier, detection_limit })
}

fn Shore.take_in(edit self, sample: Sample) -> Cause? {
  @now = max(@now, sample.read_at)
  @samples.push(sample)
  @water.record(sample, window_of_list(@samples, Standard {}, @now), Standard {}, @now)
  @water.advisory?.cause
}

fn Shore.wait_until(edit self, hour: Int) -> Cause? {
  @now = start + 1h * hour
  @water.age(window_of_list(@samples, Standard {}, @now), Standard {}, @now)
  @water.advisory?.cause
}

// Has so many low counts that a few high ones don't bring the mean to its limit.
fn clean_shore() -> Shore {
  var shore = Shore {}
  for hour in -20..0 { _ = shore.post(0, taken: hour) }
  shore
}

test "a sample over the limit raises an advisory, and a clean resample lifts it" {
  var shore = clean_shore()
  expect shore.post(104, taken: 1) is none
  expect shore.post(104.1, taken: 2) == :single_sample
  expect shore.post(104, taken: 3) is none
}

test "greater than the limit raises an advisory, and less than the limit lifts it" {
  var shore = clean_shore()
  expect shore.post_signed(:greater_than, 104, taken: 1) == :single_sample
  expect shore.post_signed(:less_than, 104, taken: 2) is none
}

test "a result that could be on either side of the limit neither raises nor lifts an advisory" {
  result: (Qualifier, Count) =
    each((:greater_than, 10), (:greater_than, 103.9), (:less_than, 105), (:less_than, 1_000))
  var shore = clean_shore()
  expect shore.post_signed(result.0, result.1, taken: 1) is none
  _ = shore.post(500, taken: 2)
  expect shore.post_signed(result.0, result.1, taken: 4) == :single_sample
  expect (shore.post(0, taken: 3) is none) == (result.0 is :less_than)
  expect shore.post(0, taken: 5) is none
}

test "such a result can still raise one through the mean" {
  var shore = Shore {}
  expect shore.post_signed(:greater_than, 80, taken: 1) == :geometric_mean

  shore = Shore {}
  expect shore.post_signed(:less_than, 200, taken: 1) == :geometric_mean
}

test "a mean over the limit raises an advisory, and one at the limit doesn't" {
  var shore = Shore {}
  expect shore.post(25, taken: 1) is none
  expect shore.post(49, taken: 2) is none
  expect shore.post(35.1, taken: 3) == :geometric_mean
}

test "a low count doesn't lift an advisory while the mean is high" {
  var shore = Shore {}
  expect shore.post(1_000, taken: 1) == :single_sample
  expect shore.post(10, taken: 2) == :single_sample
  expect shore.post(10, taken: 3) == :single_sample
  expect shore.post(10, taken: 4) is none
}

test "a resample has to be taken after every high sample" {
  var shore = clean_shore()
  _ = shore.post(500, taken: 2)
  _ = shore.post(500, taken: 5)
  expect shore.post(0, taken: each(1, 2, 3, 5)) == :single_sample
  expect shore.post(0, taken: 6) is none
}

test "a high count that arrives late raises an advisory, and doesn't hide a newer one" {
  var shore = clean_shore()
  _ = shore.post(500, taken: 5)
  expect shore.post(0, taken: 6) is none
  expect shore.post(500, taken: 1) == :single_sample
  expect shore.post(0, taken: 2) == :single_sample
  expect shore.post(0, taken: 7) is none
}

test "if a late sample tips the mean, a resample has to be newer than every sample in it" {
  var shore = Shore {}
  expect shore.post(30, taken: 5) is none
  expect shore.post(100, taken: 1) == :geometric_mean
  expect shore.post(0, taken: each(2, 5)) == :geometric_mean
  expect shore.water.window is some(window) and window.mean < 35
  expect shore.post(0, taken: 6) is none
}

test "a sample that was held too long neither raises nor lifts an advisory" {
  var shore = clean_shore()
  expect shore.post(9_000, taken: 1, held: 9h) is none
  _ = shore.post(500, taken: 2)
  expect shore.post(0, taken: 3, held: 9h) == :single_sample
}

test "a void sample neither raises nor lifts an advisory" {
  var shore = clean_shore()
  count: Count = each(0, 9_000)
  if count == 0 { _ = shore.post(500, taken: 1) }

  was = shore.water
  taken_at = start + 2h
  sample = Sample { taken_at, read_at: taken_at, count, detection_limit: 10, voiding: 0 }
  _ = shore.take_in(sample)
  expect shore.water == was
}

test "the mean raises an advisory when a low count leaves the window" {
  var shore = Shore {}
  _ = shore.post(10, taken: 0)
  _ = shore.post(100, taken: 100)
  expect shore.wait_until(719) is none
  expect shore.wait_until(720) == :geometric_mean
  expect shore.post(0, taken: 99) == :geometric_mean
  expect shore.post(0, taken: 101) is none
}

test "neither time nor a sample from before the window lifts an advisory" {
  var shore = Shore {}
  _ = shore.post(500, taken: 1)
  expect shore.wait_until(1_000) == :single_sample and shore.water.window is none
  expect shore.post(0, taken: 2) == :single_sample
  expect shore.post(0, taken: 1_000) is none
}

type Hour = Int where 0 <= it <= 30
type Level = low | middling | high

test "a beach is never open unless a low count is newer than every high one" (
  posts: List<(Level, Hour, Bool)>,
) {
  var shore = clean_shore(), last_high = -2, last_low = -1
  for (level, hour, is_spoiled) in posts {
    count: Count = match level {
      :low => 0
      :middling => 100
      :high => 200
    }

    cause = shore.post(count, taken: hour, held: if is_spoiled { 9h } else { 1h })
    if is_spoiled { continue }
    if level is :high { last_high = max(last_high, hour) } else { last_low = max(last_low, hour) }
    expect cause is not none or last_low > last_high
  }
}
