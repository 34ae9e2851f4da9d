// The route with which instruments post samples.
import error
import json { Json }
import server/api_keys
import server/http { Accepted, Created, Reply, Request, Response, SignedIn }
import server/rules
import server/saved_state { Tx }
import server/verbs { Verbs }
import ./admission { NoRoom, admit }
import ./advisory { Water, latest_taken }
import ./instrument_clock { max_clock_skew, max_high_count_skew }
import ./judging
import ./posted_count { PostedCount }
import ./rules as state_rules
import ./sample { Sample }
import ./sample_key { SampleKey, beach_of, taken_at_of }
import ./sample_spec { is_high, was_held_too_long }
import ./sample_view { instrument_view }
import ./state { database, Beach, State }

pub fn add_routes(edit router: http.Router<Text>) {
  // A sonde may hang up as soon as it has sent a sample, and never send it again.
  from_instruments = http.Options { caller_kinds: ["team_key"], slow: :finish }
  router.with(from_instruments, group => group.write("POST /samples", add))
}

data NewSample is Json { count: PostedCount, taken_at: Moment, read_at: Moment }

fn add(caller: SignedIn<Text>, request: Request, new: NewSample) -> Response {
  if new.read_at < new.taken_at { fail error.bad_request("read_at can't be before taken_at") }

  // Otherwise a reply would be stored for each idempotency key, which no quota covers.
  author = rules.caller(caller).ignore_idempotency_key()
  database.write(
    request,
    author,
    (state, tx) => receive(edit state, edit tx, caller, new),
  ) catch e {
    if e.status != 507 { fail e }

    // Even with no room for it, a high count has to hold its beach's advisory. Any other sample
    // gets the store's own refusal.
    database.change(
      author,
      (state, tx) => receive(edit state, edit tx, caller, new, is_full: true),
    ) catch error.Error { status: 507, .. } {
      fail e
    }
  }
}

data NotSaved is Json { not_saved: NoRoom }

fn receive(
  edit state: State,
  edit tx: Tx,
  caller: SignedIn<Text>,
  new: NewSample,
  is_full: Bool = false,
) -> Response {
  NewSample { taken_at, read_at, .. } = new
  instrument_id =
    api_keys.team_of(tx.members, caller) else panic("a change checks the caller's key")
  instrument = state.instruments.get(instrument_id) else panic("each key has an instrument")
  if instrument.revoked_at is not none { panic("a revoked instrument has no key") }

  beach = state.beaches.get(instrument.beach) else panic("each instrument has a beach")
  sample = new.count.to_sample(taken_at, read_at, instrument.detection_limit)
  max_skew = if sample.is_valid_high(beach.standard) { max_high_count_skew } else { max_clock_skew }
  if read_at > tx.now + max_skew { fail error.bad_request("read_at is in the future") }

  // An instrument that missed a reply sends its sample again, and that mustn't count twice.
  sampling = (instrument.beach, taken_at, instrument_id)
  if state.find_bottle(sampling, sample) is some((saved_key, saved)) {
    if saved.read_at != read_at { fail error.conflict(code: "sample_differs") }
    return http.json_of(200, instrument_view(saved_key, saved, beach.standard))
  }

  key = (instrument.beach, taken_at, instrument_id, state.samples.count_under(sampling))
  match take_in(edit state, edit tx, key, sample, is_full) {
    :saved => Created(instrument_view(key, sample, beach.standard)).respond()
    :only_heeded(reason) => Accepted(NotSaved { not_saved: reason }).respond()
  }
}

type Outcome = saved | only_heeded(NoRoom)

// Does with a new sample what `admit` decides, and fails if it's refused.
fn take_in(
  edit state: State,
  edit tx: Tx,
  key: SampleKey,
  sample: Sample,
  is_full: Bool,
) -> Outcome {
  spec resample_after = latest_taken(sample, (old tx).now)

  require not sample.is_void()

  // Whatever limits an instrument has, none keeps a high count from warning the public, or lets an
  // earlier sample undo that. It mustn't fail, since then its edits would be discarded.
  claim if (old state).beaches.row(beach_of(key)) is some(was)
      and not was_held_too_long(sample, was.standard)
      and is_high(sample, was.standard.single_sample_limit) {
    succeeds
      and state.beaches.row(beach_of(key)) is some(beach)
      and beach.water.advisory is not none
      and beach.water.resample_after >= resample_after
  }

  // No other sample has any effect without being saved, and a high one has only that one.
  claim if succeeds {
    if result is :saved {
      state.samples.row(key) == sample
    } else {
      identical(state.samples, (old state).samples)
        and (old state).beaches.row(beach_of(key)) is some(was)
        and not was_held_too_long(sample, was.standard)
        and is_high(sample, was.standard.single_sample_limit)
        and state.beaches.row(beach_of(key))?.water
          == Water { ..was.water, resample_after: max(was.water.resample_after, resample_after) }
    }
  }

  // `State.rules` asks these of every change, and they're quicker to prove here.
  spec starts_right = (old state).has_samples_by_time() and taken_at_of(key) == sample.taken_at
  claim if succeeds and starts_right { state_rules.means_are_true(old state, state, tx.now) }
  claim if succeeds and starts_right {
    state_rules.only_high_means_are_blamed(old state, state, tx.now)
  }

  beach_id = beach_of(key)
  beach = state.beaches.get(beach_id) else panic("each instrument has a beach")
  match admit(state, key, sample, beach, tx.now, is_full) {
    :save => {}
    :save_regardless => tx.allow_when_full()
    :only_heed(reason) => {
      heed(edit state, edit tx, beach_id, beach, sample)
      return :only_heeded(reason)
    }
    :refuse(reason) => fail error.new(reason.status, code: "{reason}")
  }

  save(edit state, key, beach, sample, tx.now)
  :saved
}

// Holds the beach's advisory for a valid high count that isn't saved.
fn heed(edit state: State, edit tx: Tx, beach_id: Str, take beach: Beach, high: Sample) {
  earlier = beach.water
  beach.water.warn(high, tx.now)
  if beach.water != earlier {
    state.beaches.put(beach_id, beach)
    tx.allow_when_full()
  }
}

fn save(edit state: State, key: SampleKey, take beach: Beach, sample: Sample, now: Moment) {
  if sample.was_held_too_long(beach.standard) { return state.samples.insert(key, sample) }

  beach_id = beach_of(key)
  judging.catch_up(edit beach, state, beach_id, now)
  state.samples.insert(key, sample)
  judging.after_saving(edit beach, state, beach_id, sample, now)
  state.beaches.put(beach_id, beach)
}
