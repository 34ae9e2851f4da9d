// The routes with which staff void samples that can't be trusted.
import error
import json { Json }
import system
import server/http { Request, Response, SignedIn }
import server/saved_state { Tx }
import server/verbs { Verbs }
import ./advisory { Advisory }
import ./sample_id { SampleId }
import ./samples { catch_up, staff_view }
import ./state { database, Reason, SampleKey, State, Voiding }

pub fn add_routes(edit router: http.Router<Text>) {
  router.write("POST /samples/:id/void", void_one)

  // A span may have years of samples, and they're all voided in one change.
  long_change = http.Options { time_limit: 10m, memory: system.no_limit }
  router.with(long_change, group => group.write("POST /instruments/:id/void", void_many))
}

data OneSample is Json { reason: Reason }

fn void_one(caller: SignedIn<Text>, request: Request, id: SampleId, wanted: OneSample) -> Response {
  database.write(request, caller, (state, tx) => {
    beach_id = error.found(state.instruments.get(id.instrument)).beach
    key: SampleKey = (beach_id, id.taken_at, id.instrument, id.bottle)
    if not error.found(state.samples.get(key)).is_void() {
      void_samples(edit state, edit tx, beach_id, [key], wanted.reason)
    }

    sample = state.samples.get(key) else panic("a void sample is kept")
    beach = state.beaches.get(beach_id) else panic("each instrument has a beach")
    http.json_of(200, staff_view(state, key, sample, beach.standard))
  })
}

data Span is Json { reason: Reason, from: Moment, until: Moment? }
data Voided is Json { voided: Int }

fn void_many(caller: SignedIn<Text>, request: Request, id: Str, wanted: Span) -> Response {
  if wanted.until is some(until) and until <= wanted.from {
    fail error.bad_request("until has to be after from")
  }

  database.write(request, caller, (state, tx) => {
    beach_id = error.found(state.instruments.get(id)).beach
    keys = find_unvoided(state, beach_id, id, wanted.from, wanted.until)
    if not keys.is_empty() {
      void_samples(edit state, edit tx, beach_id, keys, wanted.reason)
    }

    http.json_of(200, Voided { voided: keys.size })
  })
}

fn find_unvoided(
  state: State,
  beach_id: Str,
  instrument_id: Str,
  from: Moment,
  until: Moment?,
) -> List<SampleKey> {
  var rows = state.samples.all().under(beach_id).from((beach_id, from))
  if until is some(end) { rows = rows.before((beach_id, end)) }

  var keys = List<SampleKey>()
  for row in take rows {
    key = row.key()
    if key.2 == instrument_id and not row.value().is_void() { keys.push(key) }
  }

  keys
}

// Voids some of a beach's samples that aren't void yet, and judges it once on what's left.
fn void_samples(edit state: State, edit tx: Tx, beach_id: Str, keys: [SampleKey], reason: Reason) {
  // If the job is late, voiding mustn't hide an advisory that it would have raised by now.
  var beach = state.beaches.get(beach_id) else panic("each instrument has a beach")
  catch_up(edit beach, state, beach_id, tx.now)

  account = tx.members.get(tx.user_id) else panic("a change checks the caller's account")
  number = state.voidings.size()
  state.voidings.insert(number, Voiding { by: account.name, at: tx.now, reason })
  for key in keys {
    _ = state.samples.update(key, sample => sample.voiding = number)
  }

  beach.water.age(state.recent_samples(beach_id, tx.now), beach.standard, tx.now)
  if beach.water.advisory is none and state.lacks_resample(beach_id, beach) {
    beach.water.advisory = Advisory { cause: :resample_voided, raised_at: tx.now }
  }

  state.beaches.put(beach_id, beach)
  tx.allow_when_full()
}
