// The routes with which staff give each sonde and sampler a key, and take it away.
import error
import json { Json }
import uuid
import server/account { Password }
import server/api_keys
import server/http { Created, Reply, Request, Response, SignedIn }
import server/members
import server/verbs { Verbs }
import ./sample { DetectionLimit }
import ./state { database, Instrument, Name }

// Each sample is weighed against all of its beach's window, so this bounds the work.
const max_active_per_beach = 10

pub fn add_routes(edit router: http.Router<Text>) {
  router.with(members.slow, group => group.write("POST /beaches/:id/instruments", add))
  router.read("GET /beaches/:id/instruments", list)
  router.write("DELETE /instruments/:id", revoke)
}

data InstrumentView { id: Text, name: Text, detection_limit: Int, revoked_at: Moment? }
InstrumentView is Json { writes_null = true }

fn view(id: Str, instrument: Instrument) -> InstrumentView {
  Instrument { name, detection_limit, revoked_at, .. } = instrument
  InstrumentView { id, name, detection_limit, revoked_at }
}

data NewInstrument is Json { name: Name, detection_limit: DetectionLimit, password: Password? }

// A key outlasts the session that makes it, so an older session has to send its password.
fn add(caller: SignedIn<Text>, request: Request, id: Str, new: NewInstrument) -> Response {
  instrument_id = "{uuid.v4(Random.bytes(16))}"
  api_keys.create(
    request,
    caller,
    new.password,
    new.name,
    database,
    password_grace: 10m,
    rights: :team(instrument_id),
    (state, _, _) => {
      beach = error.found(state.beaches.get(id))

      // Otherwise water that's over the limit could read as nothing detected, and lift an advisory.
      if new.detection_limit * 10 > beach.standard.single_sample_limit.units {
        fail error.bad_request("detection_limit can't be over the beach's single-sample limit")
      }

      if state.instruments.count_by(it => it.active_at_beach, id) >= max_active_per_beach {
        fail error.conflict(code: "too_many_instruments")
      }

      instrument = Instrument { beach: id, name: new.name, detection_limit: new.detection_limit }
      state.instruments.insert(instrument_id, instrument)
      Created(view(instrument_id, instrument)).respond()
    },
  )
}

data Instruments is Json { instruments: List<InstrumentView> }

fn list(_: SignedIn<Text>, request: Request, id: Str) -> Instruments {
  database.read(request, state => {
    if not state.beaches.has(id) { fail error.not_found() }
    rows = state.instruments.all_with_key(it => it.beach, id).to_list()
    Instruments { instruments: rows.map(((key, instrument)) => view(key, instrument)) }
  })
}

// The row is kept, since the instrument's samples name it.
fn revoke(caller: SignedIn<Text>, request: Request, id: Str) -> Response {
  database.write(request, caller, (state, tx) => {
    var instrument = error.found(state.instruments.get(id))
    instrument.revoked_at = instrument.revoked_at else tx.now
    state.instruments.put(id, instrument)
    api_keys.revoke_team_keys(edit tx, id)
    tx.allow_when_full()
    http.empty(204)
  })
}
