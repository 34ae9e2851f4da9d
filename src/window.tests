const now = Moment.from_seconds(1_800_000_000)

fn sample(count: Count, age: Duration = 12h, held: Duration = 1h) -> Sample {
  Sample { taken_at: now - age, read_at: now - age + held, count, detection_limit: 10 }
}

fn mean_of(samples: [Sample]) -> Count? { window_at(samples, Standard {}, now)?.mean }

test "a window has the mean, the number and the span of its samples, in any order" {
  window = window_at([sample(100, 24h), sample(10, 48h), sample(1_000, 12h)], Standard {}, now)
  expect window == Window { size: 3, mean: 100, oldest: now - 48h, newest: now - 12h }
}

test "a window with no valid samples has no mean" {
  expect mean_of([]) is none
  expect mean_of([sample(50, held: 9h), sample(50, age: 800h)]) is none
}

test "a sample counts if it's read at its holding time, but not after" {
  expect mean_of([sample(10), sample(1_000, held: 8h)]) == 100
  expect mean_of([sample(10), sample(1_000, held: 8h + 1us)]) == 10
}

test "a sample leaves the window when it's thirty days old" {
  expect mean_of([sample(10), sample(1_000, age: 720h - 1us)]) == 100
  expect mean_of([sample(10), sample(1_000, age: 720h)]) == 10
}

test "a count below the detection limit is treated as half of it" {
  expect mean_of([sample(0)]) == 5
  expect mean_of([sample(9.9)]) == 5
  expect mean_of([sample(10)]) == 10
  expect mean_of([sample(0), sample(500)]) == 50
  expect mean_of([Sample { ..sample(0), detection_limit: 1 }]) == 0.5
}
