import ./sample { DetectionLimit }

const now = Moment.from_seconds(1_800_000_000)

fn sample(count: Count, age: Duration = 12h, held: Duration = 1h) -> Sample {
  Sample { taken_at: now - age, read_at: now - age + held, count, detection_limit: 10 }
}

fn mean_of(samples: [Sample]) -> Count? { window_of_list(samples, Standard {}, now)?.mean }

test "a window has the mean, the number and the span of its samples, in any order" {
  window = window_of_list([sample(100, 24h), sample(10, 48h), sample(1_000, 12h)], Standard {}, now)
  expect window == Window { size: 3, mean: 100, oldest: now - 48h, newest: now - 12h }
}

test "a window with no valid samples has no mean" {
  expect mean_of([]) is none
  expect mean_of([sample(50, held: 9h), sample(50, age: 800h)]) is none
}

test "a sample counts if it's read at its holding time, but not after" {
  expect mean_of([sample(10), sample(1_000, held: 8h)]) == 100
  expect mean_of([sample(10), sample(1_000, held: 8h + 1us)]) == 10
}

fn voided(sample: Sample) -> Sample { Sample { ..sample, voiding: 0 } }

test "a void sample that was read in time is left out of the mean, the number and the span" {
  samples = [voided(sample(0, 48h)), sample(20, 24h), voided(sample(24_000, 12h))]
  expect samples.all(it => not it.was_held_too_long(Standard {}))
  expect window_of_list(samples, Standard {}, now)
    == Window { size: 1, mean: 20, oldest: now - 24h, newest: now - 24h }
  expect mean_of([voided(sample(20))]) is none
}

test "a sample leaves the window when it's thirty days old" {
  expect mean_of([sample(10), sample(1_000, age: 720h - 1us)]) == 100
  expect mean_of([sample(10), sample(1_000, age: 720h)]) == 10
}

test "a count below the detection limit is treated as half of it" {
  expect mean_of([sample(0)]) == 5
  expect mean_of([sample(9.9)]) == 5
  expect mean_of([sample(10)]) == 10
  expect mean_of([sample(0), sample(500)]) == 50
  expect mean_of([Sample { ..sample(0), detection_limit: 1 }]) == 0.5
}

fn less_than(limit: DetectionLimit) -> Sample {
  Sample { ..sample(Tenths.units(limit * 10)), qualifier: :less_than, detection_limit: limit }
}

fn greater_than(count: Count) -> Sample { Sample { ..sample(count), qualifier: :greater_than } }

test "less than N is half of N in a mean, and greater than N is N" {
  expect mean_of([less_than(1)]) == 0.5
  expect mean_of([less_than(10)]) == 5
  expect mean_of([less_than(10_000_000)]) == 5_000_000
  expect mean_of([greater_than(10)]) == 10
  expect mean_of([less_than(20), greater_than(1_000)]) == 100
}

// The first rise up to `until`, of samples that are oldest first.
fn first_rise(samples: [Sample], standard: Standard, until: Moment) -> Moment? {
  var search = RiseSearch()
  for it in reverse samples { search.add(it, standard) }
  search.first_rise(until)
}

test "the mean first rises when the count that held it down leaves" {
  samples = [sample(10, 760h), sample(10, 750h), sample(100, 740h), sample(30)]
  expect first_rise(samples, Standard {}, now) == now - 30h
  expect first_rise(samples, Standard {}, now - 30h) == now - 30h
  expect first_rise(samples, Standard {}, now - 30h - 1us) is none
}

test "a mean that comes to its limit hasn't risen, however many samples it has" {
  at_limit = List.filled_by(90_000, i => sample(if i < 45_000 { 49 } else { 25 }))
  expect first_rise([sample(10, 730h)] + at_limit, Standard {}, now) is none
}

type Day = Int where 26 <= it <= 34
type Tens = Int where 0 <= it <= 7

test "the first rise is the one that an exact mean finds, with ties, held and void samples" (
  drawn: List<(Day, Tens, Bool, Bool)>,
) {
  samples = drawn.first_items(8)
    .map(((days, tens, is_held, is_void)) => {
      posted = sample(Tenths.units(tens * 100), 24h * days, held: if is_held { 9h } else { 1h })
      if is_void { voided(posted) } else { posted }
    })
    .sorted_by(it => it.taken_at)
  departures = samples.filter(it => it.is_valid(Standard {})).map(it => it.taken_at + 720h)
  expected = departures.first_where(at => {
    at <= now and window_of_list(samples, Standard {}, at) is some(window) and window.mean > 35
  })

  expect first_rise(samples, Standard {}, now) == expected
}
