// The routes for beaches.
import error
import json { Json }
import server/http { Created, Reply, Request, Response, SignedIn }
import server/verbs { Verbs }
import ./standard { Standard }
import ./state { database, Beach, BeachId, Name }

// The public page shows every beach at once.
const max_beaches = 1_000

pub fn add_routes(edit router: http.Router<Text>) { router.write("POST /beaches", add) }

data BeachView { id: Text, name: Text, standard: Standard }
BeachView is Json { writes_null = true }

fn view(id: Str, beach: Beach) -> BeachView {
  BeachView { id, name: beach.name, standard: beach.standard }
}

data NewBeach is Json { id: BeachId, name: Name, standard: Standard = Standard {} }

fn add(caller: SignedIn<Text>, request: Request, new: NewBeach) -> Response {
  database.write(request, caller, (state, _) => {
    if state.beaches.has(new.id) { fail error.conflict(code: "id_taken") }
    if state.beaches.size() >= max_beaches { fail error.conflict(code: "too_many_beaches") }

    beach = Beach { name: new.name, standard: new.standard }
    state.beaches.insert(new.id, beach)
    Created(view(new.id, beach)).respond()
  })
}
