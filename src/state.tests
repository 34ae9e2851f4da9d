// These break each rule on purpose. The routes never do, so nothing else would notice if a rule
// were weakened.
import ./advisory { Advisory, Cause }
import ./sample { Qualifier }
import ./standard { Count }
import ./window { Window }

const noon = Moment.from_seconds(1_800_000_000)
const evening = noon + 6h

fn add_sample(edit state: State, beach: Str, count: Count, taken_at: Moment, held: Duration = 1h) {
  sample = Sample { taken_at, read_at: taken_at + held, count, detection_limit: 10 }
  state.samples.put((beach, taken_at, "{beach} sonde", 0), sample)
}

fn add_instrument(edit state: State, id: Str, beach: Str, revoked_at: Moment? = none) {
  state.instruments.put(id, Instrument { beach, name: "Sonde", detection_limit: 10, revoked_at })
}

// The newest sample in the mean, if there's a mean, was taken at noon.
fn set_water(
  edit state: State,
  beach: Str,
  cause: Cause?,
  resample_after: Moment = noon,
  mean: Count? = none,
) {
  water = Water {
    advisory: cause.map(it => Advisory { cause: it, raised_at: noon }),
    resample_after,
    window: mean.map(it => Window { size: 1, mean: it, oldest: noon, newest: noon }),
  }

  state.beaches.put(beach, Beach { name: "Beach", standard: Standard {}, water })
}

// The state before and after an edit, which is made at `evening`.
data Change { before: State, after: State }

// Makes an edit when the cove is under advisory for a sample that was taken at noon, and the dunes
// are open. Each has a sonde, the cove has also lost one, and the lake has never had any.
fn change(make_edit: fn(edit State)) -> Change {
  var before = State {}
  add_sample(edit before, "cove", 500, noon)
  set_water(edit before, "cove", :single_sample)
  set_water(edit before, "dunes", none, noon - 5h)
  set_water(edit before, "lake", none)
  for beach in ["cove", "dunes"] { add_instrument(edit before, "{beach} sonde", beach) }
  add_instrument(edit before, "lost", "cove", revoked_at: noon)

  var after = copy before
  make_edit(edit after)
  Change { before, after }
}

fn Change.is_allowed(self) -> Bool {
  var tx = saved_state.fake_tx("", evening)
  saved_state.run_rules(@before, @after, edit tx)
  tx.broken_rule is none
}

// It names the rule, since another one may refuse the same change.
fn Change.breaks(self, rule: fn(State, State) -> Bool) -> Bool {
  not rule(@before, @after) and not @is_allowed()
}

fn post(beach: Str, count: Count, taken_at: Moment, held: Duration = 1h) -> Change {
  change(state => add_sample(edit state, beach, count, taken_at, held))
}

fn edit_dunes(make_edit: fn(edit Beach)) -> Change {
  change(state => { _ = state.beaches.update("dunes", make_edit) })
}

fn set_dunes(cause: Cause?, resample_after: Moment = noon, mean: Count? = none) -> Change {
  change(state => set_water(edit state, "dunes", cause, resample_after, mean))
}

fn post_and_set_dunes(count: Count, cause: Cause?, held: Duration = 1h) -> Change {
  change(state => {
    add_sample(edit state, "dunes", count, noon, held)
    set_water(edit state, "dunes", cause, mean: 20)
  })
}

fn lift_cove_with(
  beach: Str,
  count: Count,
  taken_at: Moment,
  held: Duration = 1h,
  mean: Count? = none,
) -> Change {
  change(state => {
    add_sample(edit state, beach, count, taken_at, held)
    set_water(edit state, "cove", none, noon, mean)
  })
}

const high_key: SampleKey = ("cove", noon, "cove sonde", 0)

fn void(edit state: State, key: SampleKey, number: Int = 0, at: Moment = evening) {
  state.voidings.put(number, Voiding { by: "ann", at, reason: "Lab typo" })
  _ = state.samples.update(key, it => it.voiding = number)
}

// Makes an edit once the cove's sample has been voided.
fn change_after_voiding(make_edit: fn(edit State)) -> Change {
  before = change(state => void(edit state, high_key)).after
  var after = copy before
  make_edit(edit after)
  Change { before: copy before, after }
}

test "a sample is never removed, and changes only by being voided" {
  expect change(state => void(edit state, high_key)).is_allowed()
  for bad in [
    change(state => {
      add_sample(edit state, "cove", 5, noon)
      void(edit state, high_key)
    }),
    change(state => {
      add_sample(edit state, "cove", 5, noon + 1h)
      void(edit state, ("cove", noon + 1h, "cove sonde", 0))
    }),
    change_after_voiding(state => add_sample(edit state, "cove", 500, noon)),
    change_after_voiding(state => void(edit state, high_key, number: 1)),
    change_after_voiding(state => state.samples.remove(high_key)),
  ] {
    expect bad.breaks(rules.keeps_samples)
  }

  expect post("cove", 5, noon + 1h).is_allowed()
  expect post("cove", 5, noon).breaks(rules.keeps_samples)
  expect change(state => state.samples.remove(("cove", noon, "cove sonde", 0)))
    .breaks(rules.keeps_samples)
}

test "who voided a sample, when and why are kept for good" {
  for bad in [
    change(state => { _ = state.samples.update(high_key, it => it.voiding = 0) }),
    change(state => void(edit state, high_key, at: noon)),
    change_after_voiding(state => { _ = state.voidings.update(0, it => it.by = "bo") }),
    change_after_voiding(state => state.voidings.remove(0)),
  ] {
    expect bad.breaks((before, after) => rules.keeps_voidings(before, after, evening))
  }
}

fn save_under(key: SampleKey, detection_limit: DetectionLimit = 10) -> Change {
  sample = Sample { taken_at: noon, read_at: noon, count: 5, detection_limit }
  change(state => state.samples.put(key, sample))
}

test "a sample is saved under its time and the beach of an instrument that isn't revoked" {
  expect save_under(("dunes", noon, "dunes sonde", 0)).is_allowed()
  for bad in [
    save_under(("cove", noon, "lost", 0)),
    save_under(("cove", noon, "unknown", 0)),
    save_under(("cove", noon, "dunes sonde", 0)),
    save_under(("dunes", noon + 1us, "dunes sonde", 0)),
    save_under(("dunes", noon, "dunes sonde", 0), detection_limit: 1),
  ] {
    expect bad.breaks(rules.samples_come_from_working_instruments)
  }
}

fn save_signed(qualifier: Qualifier, count: Count, detection_limit: DetectionLimit = 10) -> Change {
  sample = Sample { taken_at: noon, read_at: noon, count, qualifier, detection_limit }
  change(state => state.samples.put(("dunes", noon, "dunes sonde", 0), sample))
}

test "less than N has N as its detection limit, and greater than N was detected" {
  expect save_signed(:less_than, 20, detection_limit: 20).is_allowed()
  expect save_signed(:greater_than, 10).is_allowed()
  for bad in [
    save_signed(:less_than, 20),
    save_signed(:greater_than, 9.9),
    save_signed(:greater_than, 20, detection_limit: 20),
  ] {
    expect bad.breaks(rules.samples_come_from_working_instruments)
  }
}

test "a result keeps its sign for good, even as it's voided" {
  key: SampleKey = ("dunes", noon, "dunes sonde", 0)
  before = save_signed(:less_than, 10).after
  qualifier: Qualifier? = each(none, :greater_than)
  var after = copy before
  _ = after.samples.update(key, it => it.qualifier = qualifier)
  if each(false, true) { void(edit after, key) }
  expect Change { before: copy before, after }.breaks(rules.keeps_samples)
}

// Raises an advisory at the dunes.
fn post_high(taken_at: Moment, resample_after: Moment = evening) -> Change {
  change(state => {
    add_sample(edit state, "dunes", 500, taken_at)
    set_water(edit state, "dunes", :single_sample, max(taken_at, resample_after))
  })
}

fn post_many(size: Int) -> Change {
  change(state => {
    for i in 0..size { add_sample(edit state, "dunes", 5, noon + 1s * i) }
  })
}

test "a sample is within its instrument's quota, or raises an advisory" {
  (oldest, newest) = (evening - 24h * 90, evening + 5m)
  for good in [
    post("dunes", 5, oldest),
    post("dunes", 5, newest),
    post_high(evening + 24h),
    post_many(300),
    post_high(oldest - 1us),
  ] {
    expect good.is_allowed()
  }

  for bad in [
    post("dunes", 5, oldest - 1us),
    post("dunes", 5, newest + 1us),
    post_high(evening + 24h + 1us),
    post_many(301),
    post("dunes", 500, oldest - 1us, held: 9h),
    post("cove", 500, oldest - 1us),
  ] {
    expect bad.breaks((before, after) => rules.samples_are_within_quotas(before, after, evening))
  }
}

test "an instrument changes only by being revoked" {
  expect change(state => add_instrument(edit state, "cove sonde", "cove", noon)).is_allowed()
  for bad in [
    change(state => add_instrument(edit state, "lost", "cove", revoked_at: none)),
    change(state => add_instrument(edit state, "cove sonde", "dunes")),
    change(state => state.instruments.remove("lost")),
  ] {
    expect bad.breaks(rules.instruments_are_only_revoked)
  }
}

test "an instrument's beach exists" {
  expect change(state => add_instrument(edit state, "new", "lake")).is_allowed()
  expect change(state => add_instrument(edit state, "new", "bay"))
    .breaks(rules.instruments_have_beaches)
  expect change(state => state.beaches.remove("lake")).is_allowed()
  expect change(state => state.beaches.remove("dunes")).breaks(rules.instruments_have_beaches)
}

test "a beach's name and limits never change" {
  closed = Decision { status: :closed, note: "", decided_at: evening }
  expect edit_dunes(it => it.decision = closed).is_allowed()
  expect edit_dunes(it => it.name = "Dunes").breaks(rules.keeps_names_and_limits)
  expect edit_dunes(it => it.standard.holding_minutes = 600).breaks(rules.keeps_names_and_limits)
}

// Makes an edit when staff have closed the lake.
fn change_closed_lake(make_edit: fn(edit State)) -> Change {
  closed = Decision { status: :closed, note: "", decided_at: noon }
  var before = State {}
  before.beaches.put("lake", Beach { name: "Beach", standard: Standard {}, decision: closed })
  var after = copy before
  make_edit(edit after)
  Change { before, after }
}

fn decide(edit state: State, beach: Str, decided_at: Moment?) {
  decision = decided_at.map(it => Decision { status: :open, note: "", decided_at: it })
  _ = state.beaches.update(beach, it => it.decision = decision)
}

test "a decision stands until another, which is a change of its own" {
  expect change_closed_lake(state => decide(edit state, "lake", evening)).is_allowed()
  for bad in [
    change_closed_lake(state => decide(edit state, "lake", none)),
    change_closed_lake(state => decide(edit state, "lake", noon)),
    change_closed_lake(state => state.beaches.remove("lake")),
    change_closed_lake(state => {
      set_water(edit state, "lake", none, mean: 20)
      decide(edit state, "lake", evening)
    }),
    change(state => {
      add_sample(edit state, "dunes", 5, noon)
      decide(edit state, "dunes", evening)
    }),
    change(state => {
      void(edit state, high_key)
      decide(edit state, "cove", evening)
    }),
  ] {
    expect bad.breaks((before, after) => rules.decisions_stand(before, after, evening))
  }
}

test "a sample that was held too long leaves its beach as it was" {
  expect post_and_set_dunes(20, none, held: 8h).is_allowed()
  expect post_and_set_dunes(20, none, held: 8h + 1us).breaks(rules.held_samples_change_nothing)
}

fn leaves_advisories(before: State, after: State) -> Bool {
  rules.high_samples_leave_advisories(before, after, evening)
}

test "a high count that's dated over 90 days back needs a resample from after it arrived" {
  oldest = evening - 24h * 90
  expect post_high(oldest, resample_after: noon).is_allowed()
  expect post_high(oldest - 1us, resample_after: evening).is_allowed()
  expect post_high(oldest - 1us, resample_after: evening - 1us).breaks(leaves_advisories)
}

test "a valid sample over the limit leaves an advisory" {
  expect post("dunes", 500, noon, held: 9h).is_allowed()
  expect post("dunes", 500, noon).breaks(leaves_advisories)
  expect post("cove", 500, noon + 1h).breaks(leaves_advisories)
}

test "a mean over the limit leaves an advisory" {
  expect set_dunes(none, mean: 35).is_allowed()
  expect set_dunes(none, mean: 35.1).breaks(rules.high_means_leave_advisories)
  expect lift_cove_with("cove", 5, noon + 1h, mean: 35).is_allowed()
  expect lift_cove_with("cove", 5, noon + 1h, mean: 35.1).breaks(rules.high_means_leave_advisories)
}

test "an advisory that blames a sample or the mean needs a high one, and then keeps its cause" {
  expect post_and_set_dunes(104.1, :single_sample).is_allowed()
  expect set_dunes(:geometric_mean, mean: 35.1).is_allowed()
  for bad in [
    post_and_set_dunes(104, :single_sample),
    post_and_set_dunes(500, :single_sample, held: 9h),
    set_dunes(:geometric_mean, mean: 35),
    set_dunes(:geometric_mean, resample_after: noon - 1us, mean: 50),
    change(state => set_water(edit state, "cove", :geometric_mean, mean: 50)),
  ] {
    expect bad.breaks((before, after) => rules.advisories_have_causes(before, after, evening))
  }
}

// The dunes reopened after noon, on two samples. This voids some of them, and raises an advisory.
fn blame_resample(
  voided_hours: [Int],
  raised_at: Moment = evening,
  resample_after: Moment = noon,
  mean: Count? = none,
) -> Change {
  reopened = change(state => {
    for hours in 1..=2 { add_sample(edit state, "dunes", 5, noon + 1h * hours) }
    set_water(edit state, "dunes", none)
  })

  var after = copy reopened.after
  for hours in voided_hours {
    void(edit after, ("dunes", noon + 1h * hours, "dunes sonde", 0))
  }

  set_water(edit after, "dunes", none, resample_after, mean)
  advisory = Advisory { cause: :resample_voided, raised_at }
  _ = after.beaches.update("dunes", it => it.water.advisory = advisory)
  Change { before: copy reopened.after, after }
}

test "an advisory that blames a voided resample needs the last one to be voided" {
  expect blame_resample([1, 2]).is_allowed()
  for bad in [
    blame_resample([1]),
    blame_resample([1, 2], raised_at: noon),
    blame_resample([1, 2], resample_after: noon + 3h),
    blame_resample([1, 2], mean: 35.1),
    edit_dunes(it => it.water.advisory = Advisory { cause: :resample_voided, raised_at: evening }),
  ] {
    expect bad.breaks((before, after) => rules.advisories_have_causes(before, after, evening))
  }
}

test "the time that a resample has to follow never goes back" {
  expect set_dunes(none, noon + 1h).is_allowed()
  expect set_dunes(none, noon - 6h).breaks(rules.resample_times_never_go_back)
}

test "only a clean resample lifts an advisory" {
  expect lift_cove_with("cove", 5, noon + 1h).is_allowed()
  for bad in [
    lift_cove_with("cove", 500, noon + 1h),
    lift_cove_with("cove", 5, noon - 1h),
    lift_cove_with("cove", 5, noon + 1h, held: 9h),
    lift_cove_with("dunes", 5, noon + 1h),
    change(state => set_water(edit state, "cove", none)),
    change(state => state.beaches.remove("cove")),
    change(state => {
      void(edit state, high_key)
      set_water(edit state, "cove", none)
    }),
  ] {
    expect bad.breaks(rules.only_resamples_lift_advisories)
  }
}

// Saves a result with a sign that was taken after noon, and leaves its beach with that advisory.
fn post_signed(beach: Str, qualifier: Qualifier, count: Count, cause: Cause?) -> Change {
  taken_at = noon + 1h
  detection_limit: DetectionLimit = if qualifier is :less_than { count.units / 10 } else { 10 }
  sample = Sample { taken_at, read_at: taken_at, count, qualifier, detection_limit }
  change(state => {
    state.samples.put((beach, taken_at, "{beach} sonde", 0), sample)
    set_water(edit state, beach, cause, taken_at)
  })
}

test "a result with a sign raises or lifts an advisory only if it's on one side of the limit" {
  expect post_signed("dunes", :greater_than, 104, :single_sample).is_allowed()
  expect post_signed("dunes", :greater_than, 104, none).breaks(leaves_advisories)
  expect post_signed("cove", :less_than, 104, none).is_allowed()

  result: (Qualifier, Count) = each((:greater_than, 103.9), (:less_than, 105))
  expect post_signed("dunes", result.0, result.1, none).is_allowed()
  expect post_signed("dunes", result.0, result.1, :single_sample)
    .breaks((before, after) => rules.advisories_have_causes(before, after, evening))
  expect post_signed("cove", result.0, result.1, none).breaks(rules.only_resamples_lift_advisories)
}

test "a valid result of greater than N holds an advisory" {
  expect post_signed("cove", :greater_than, 10, :single_sample).is_allowed()

  var bad = post_signed("cove", :greater_than, 10, :single_sample)
  set_water(edit bad.after, "cove", :single_sample, noon + 1h - 1us)
  expect bad.breaks(rules.greater_than_results_hold_advisories)
}

test "a result that could be over the limit can't stand in for a resample" {
  for (posted, lacks_resample) in [
    (post_signed("cove", :less_than, 104, none), false),
    (post_signed("cove", :less_than, 105, none), true),
    (post_signed("cove", :greater_than, 10, none), true),
  ] {
    cove = posted.before.beaches.get("cove") else panic("the cove is there")
    expect posted.after.lacks_resample("cove", cove) == lacks_resample
  }
}

// Earlier builds left `resample_after` at the epoch for such a count.
test "a resample is needed for a high count that's dated before the epoch" {
  var state = State {}
  set_water(edit state, "cove", none, Moment.epoch())
  cove = state.beaches.get("cove") else panic("the cove is there")
  expect not state.lacks_resample("cove", cove)
  add_sample(edit state, "cove", 500, Moment.epoch() - 5h)
  expect state.lacks_resample("cove", cove)
  void(edit state, ("cove", Moment.epoch() - 5h, "cove sonde", 0))
  expect state.lacks_resample("cove", cove)
}
