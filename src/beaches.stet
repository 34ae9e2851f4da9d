// The routes for beaches.
import error
import json { Json }
import server/http { Anyone, Created, Reply, Request, Response, SignedIn }
import server/verbs { Verbs }
import ./advisory { Cause, Water }
import ./standard { Count, Standard }
import ./state { database, Beach, BeachId, Name }
import ./status { Decision, Note, Status }

// The public page shows every beach at once.
const max_beaches = 1_000

pub fn add_routes(edit router: http.Router<Text>) {
  router.read("GET /beaches", list)
  router.read("GET /beaches/:id", show)
  router.write("POST /beaches", add)
  router.write("DELETE /beaches/:id", remove)
  router.write("PUT /beaches/:id/decision", set_decision)
}

data AdvisoryView { cause: Cause, raised_at: Moment, resample_after: Moment }

data BeachView {
  id: Text,
  name: Text,
  status: Status,
  decision: Decision?,
  advisory: AdvisoryView?,
  geometric_mean: Count?,
  samples_in_mean: Int,
  last_sampled_at: Moment?,
  standard: Standard,
}

BeachView is Json { writes_null = true }

fn view(id: Str, beach: Beach) -> BeachView {
  Water { advisory, resample_after, window } = beach.water
  BeachView {
    id,
    name: beach.name,
    status: beach.status(),
    decision: beach.decision,
    advisory: advisory.map(it => AdvisoryView {
      cause: it.cause,
      raised_at: it.raised_at,
      resample_after,
    }),
    geometric_mean: window?.mean,
    samples_in_mean: window?.size else 0,
    last_sampled_at: window?.newest,
    standard: beach.standard,
  }
}

data Beaches is Json { beaches: List<BeachView> }

fn list(_: Anyone, request: Request) -> Beaches {
  database.read(request, state => {
    Beaches { beaches: state.beaches.all().to_list().map(((id, beach)) => view(id, beach)) }
  })
}

fn show(_: Anyone, request: Request, id: Str) -> BeachView {
  view(id, error.found(database.read(request, state => state.beaches.get(id))))
}

data NewBeach is Json { id: BeachId, name: Name, standard: Standard = Standard {} }

fn add(caller: SignedIn<Text>, request: Request, new: NewBeach) -> Response {
  database.write(request, caller, (state, _) => {
    if state.beaches.has(new.id) { fail error.conflict(code: "id_taken") }
    if state.beaches.size() >= max_beaches { fail error.conflict(code: "too_many_beaches") }

    beach = Beach { name: new.name, standard: new.standard }
    state.beaches.insert(new.id, beach)
    Created(view(new.id, beach)).respond()
  })
}

// This is for a beach that was entered wrongly. Once it has an instrument, it may have a history.
fn remove(caller: SignedIn<Text>, request: Request, id: Str) -> Response {
  database.write(request, caller, (state, _) => {
    beach = error.found(state.beaches.get(id))
    has_instruments = state.instruments.count_by(it => it.beach, id) > 0
    if has_instruments or beach.status() is not :open { fail error.conflict(code: "in_use") }

    state.beaches.remove(id)
    http.empty(204)
  })
}

data NewDecision is Json { status: Status, note: Note = "" }

// The reply has the status that results, which is stricter than `open` while an advisory stands.
fn set_decision(caller: SignedIn<Text>, request: Request, id: Str, new: NewDecision) -> Response {
  database.write(request, caller, (state, tx) => {
    var beach = error.found(state.beaches.get(id))
    beach.decision = Decision { status: new.status, note: new.note, decided_at: tx.now }
    state.beaches.put(id, beach)
    tx.allow_when_full()
    http.json_of(200, view(id, beach))
  })
}
