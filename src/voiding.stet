// The routes with which staff void samples that can't be trusted.
import error
import json { Json }
import system
import server/http { Request, Response, SignedIn }
import server/saved_state { Tx }
import server/verbs { Verbs }
import ./advisory { Advisory, Water }
import ./judging
import ./rules
import ./sample { Sample }
import ./sample_id { SampleId }
import ./sample_key { SampleKey, beach_of, instrument_of, taken_at_of }
import ./sample_view { staff_view }
import ./state { database, Beach, Reason, State, Voiding, keys_go_by_time }

pub fn add_routes(edit router: http.Router<Text>) {
  router.write("POST /samples/:id/void", void_one)

  // A span may have years of samples, and they're all voided in one change.
  long_change = http.Options { time_limit: 10m, memory: system.no_limit }
  router.with(long_change, group => group.write("POST /instruments/:id/void", void_many))
}

data OneSample is Json { reason: Reason }

fn void_one(caller: SignedIn<Text>, request: Request, id: SampleId, wanted: OneSample) -> Response {
  database.write(request, caller, (state, tx) => {
    beach_id = error.found(state.instruments.get(id.instrument)).beach
    key: SampleKey = (beach_id, id.taken_at, id.instrument, id.bottle)
    if not error.found(state.samples.get(key)).is_void() {
      void_samples(edit state, edit tx, beach_id, [key], wanted.reason)
    }

    sample = state.samples.get(key) else panic("a void sample is kept")
    beach = state.beaches.get(beach_id) else panic("each instrument has a beach")
    http.json_of(200, staff_view(state, key, sample, beach.standard))
  })
}

data Span is Json { reason: Reason, from: Moment, until: Moment? }
data Voided is Json { voided: Int }

fn void_many(caller: SignedIn<Text>, request: Request, id: Str, wanted: Span) -> Response {
  if wanted.until is some(until) and until <= wanted.from {
    fail error.bad_request("until has to be after from")
  }

  database.write(request, caller, (state, tx) => {
    beach_id = error.found(state.instruments.get(id)).beach
    keys = find_unvoided(state, beach_id, id, wanted.from, wanted.until)
    if not keys.is_empty() {
      void_samples(edit state, edit tx, beach_id, keys, wanted.reason)
    }

    http.json_of(200, Voided { voided: keys.size })
  })
}

spec fn is_in_span(
  key: SampleKey,
  beach_id: Str,
  instrument_id: Str,
  from: Moment,
  until: Moment?,
) -> Bool {
  beach_of(key) == beach_id
    and instrument_of(key) == instrument_id
    and taken_at_of(key) >= from
    and not (until is some(end) and taken_at_of(key) >= end)
}

spec fn is_unvoided(state: State, key: SampleKey) -> Bool {
  state.samples.row(key) is some(sample) and sample.voiding is none
}

fn find_unvoided(
  state: State,
  beach_id: Str,
  instrument_id: Str,
  from: Moment,
  until: Moment?,
) -> List<SampleKey> {
  claim every key: SampleKey {
    result.has(key)
      == (is_in_span(key, beach_id, instrument_id, from, until) and is_unvoided(state, key))
  }

  proof keys_go_by_time(beach_id, from)
  proof keys_go_by_time(beach_id, until else from)
  var rows = state.samples.all().under(beach_id).from((beach_id, from))
  if until is some(end) { rows = rows.before((beach_id, end)) }

  var keys = List<SampleKey>()
  for row in take rows {
    invariant every wanted: SampleKey {
      if is_in_span(wanted, beach_id, instrument_id, from, until) and is_unvoided(state, wanted) {
        keys.has(wanted) or _rest.rows_left().has(wanted)
      }
    }

    key = row.key()
    if instrument_of(key) == instrument_id and not row.value().is_void() { keys.push(key) }
  }

  keys
}

// Voids some of a beach's samples that aren't void yet, and judges it once on what's left.
fn void_samples(edit state: State, edit tx: Tx, beach_id: Str, keys: [SampleKey], reason: Reason) {
  require not keys.is_empty()
  proved require every key in keys { beach_of(key) == beach_id and is_unvoided(state, key) }

  // It voids just those samples.
  claim every key: SampleKey {
    if keys.has(key) and (old state).samples.row(key) is some(sample) {
      state.samples.row(key) == Sample { ..sample, voiding: (old state).voidings.size() }
    } else {
      state.samples.row(key) == (old state).samples.row(key)
    }
  }

  claim state.beaches.differs_only_at((old state).beaches, beach_id)
  claim (old state).beaches.row(beach_id) is some(was)
    and state.beaches.row(beach_id) is some(beach)
    and beach == Beach { ..was, water: beach.water }
    and is_judged_rightly(state, beach_id, was, beach, tx.now)

  // `State.rules` asks this of every change, and it's quicker to prove here.
  claim if (old state).has_samples_by_time() {
    rules.only_high_means_are_blamed(old state, state, tx.now)
  }

  var beach = state.beaches.get(beach_id) else panic("each instrument has a beach")
  judging.catch_up(edit beach, state, beach_id, tx.now)

  account = tx.members.get(tx.user_id) else panic("a change checks the caller's account")
  number = state.voidings.size()
  state.voidings.insert(number, Voiding { by: account.name, at: tx.now, reason })
  for key in keys {
    _ = state.samples.update(key, sample => sample.voiding = number)
  }

  judging.after_voiding(edit beach, state, beach_id, tx.now)
  state.beaches.put(beach_id, beach)
  tx.allow_when_full()
}

// How a beach that `was` has to be left, given the samples that `state` has after a voiding.
spec fn is_judged_rightly(state: State, id: Str, was: Beach, beach: Beach, now: Moment) -> Bool {
  Water { advisory, resample_after, window } = beach.water
  keeps_resample_after = resample_after == was.water.resample_after
  if was.water.advisory is not none {
    advisory == was.water.advisory and keeps_resample_after
  } else if was.is_window_due(now) and advisory?.cause == :geometric_mean {
    true  // The mean may have risen before the call, which `only_high_means_are_blamed` covers.
  } else if window is some(it) and it.mean > was.standard.mean_limit {
    advisory == Advisory { cause: :geometric_mean, raised_at: now } and resample_after >= it.newest
  } else if state.has_had_advisory(id, beach) and not state.has_resample(id, beach) {
    advisory == Advisory { cause: :resample_voided, raised_at: now } and keeps_resample_after
  } else {
    advisory is none and keeps_resample_after
  }
}
