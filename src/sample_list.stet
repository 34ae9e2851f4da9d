// The route with which staff read a beach's samples.
import error
import json { Json }
import system
import server/http { Request, SignedIn }
import server/verbs { Verbs }
import ./sample_view { SampleView, staff_view }
import ./state { database }

pub fn add_routes(edit router: http.Router<Text>) { router.read("GET /beaches/:id/samples", list) }

type PageSize = Int where 1 <= it <= 500
data Wanted is http.Query { from: Text = "", limit: PageSize = 100 }

data Samples { samples: List<SampleView>, next: Text? }
Samples is Json { writes_null = true }

// The newest come first.
fn list(_: SignedIn<Text>, request: Request, id: Str, wanted: Wanted) -> Samples {
  database.read(request, state => {
    standard = error.found(state.beaches.get(id)).standard
    newest_first = state.samples.all().under(id).reversed()
    page = newest_first.page(
      wanted.from,
      wanted.limit,
      (key, sample) => staff_view(state, key, sample, standard),
      max_bytes: system.no_limit,  // Long reasons mustn't cut a page short of its `limit`.
    )
    Samples { samples: page.items, next: page.next }
  })
}
