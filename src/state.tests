// These break each rule on purpose. The routes never do, so nothing else would notice if a rule
// were weakened.
import ./advisory { Advisory }
import ./standard { Count }

const noon = Moment.from_seconds(1_800_000_000)

fn add_sample(edit state: State, beach: Str, count: Count, taken_at: Moment, held: Duration = 1h) {
  sample = Sample { taken_at, read_at: taken_at + held, count, detection_limit: 10 }
  state.samples.put((beach, taken_at, "sonde"), sample)
}

fn set_water(edit state: State, beach: Str, is_advised: Bool, resample_after: Moment = noon) {
  advisory: Advisory? = if is_advised {
    Advisory { cause: :single_sample, raised_at: noon }
  } else {
    none
  }

  state.beaches.put(beach, Beach {
    name: "Beach",
    standard: Standard {},
    water: Water { advisory, resample_after },
  })
}

// Returns whether the rules allow this edit, when the cove is under advisory for a sample that was
// taken at noon, and the dunes are open.
fn is_allowed(make_edit: fn(edit State)) -> Bool {
  var before = State {}
  add_sample(edit before, "cove", 500, noon)
  set_water(edit before, "cove", is_advised: true)
  set_water(edit before, "dunes", is_advised: false)

  var after = copy before, tx = saved_state.fake_tx("", noon)
  make_edit(edit after)
  saved_state.run_rules(before, after, edit tx)
  tx.broken_rule is none
}

test "a sample is never changed or removed" {
  expect is_allowed(state => add_sample(edit state, "cove", 5, noon + 1h))
  expect not is_allowed(state => add_sample(edit state, "cove", 5, noon))
  expect not is_allowed(state => state.samples.remove(("cove", noon, "sonde")))
}

test "a valid sample over the limit leaves an advisory" {
  expect is_allowed(state => add_sample(edit state, "dunes", 500, noon, held: 9h))
  expect not is_allowed(state => add_sample(edit state, "dunes", 500, noon))
  expect not is_allowed(state => add_sample(edit state, "cove", 500, noon + 1h))
}

test "the time that a resample has to follow never goes back" {
  expect is_allowed(state => set_water(edit state, "dunes", false, noon + 1h))
  expect not is_allowed(state => set_water(edit state, "dunes", false, noon - 1h))
}

fn may_lift_with(beach: Str, count: Count, taken_at: Moment, held: Duration = 1h) -> Bool {
  is_allowed(state => {
    add_sample(edit state, beach, count, taken_at, held)
    set_water(edit state, "cove", is_advised: false)
  })
}

test "only a clean resample lifts an advisory" {
  expect may_lift_with("cove", 5, noon + 1h)
  expect not may_lift_with("cove", 500, noon + 1h)
  expect not may_lift_with("cove", 5, noon - 1h)
  expect not may_lift_with("cove", 5, noon + 1h, held: 9h)
  expect not may_lift_with("dunes", 5, noon + 1h)
  expect not is_allowed(state => set_water(edit state, "cove", is_advised: false))
  expect not is_allowed(state => state.beaches.remove("cove"))
}
