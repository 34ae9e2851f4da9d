// Runs the built server on real sockets and files, with a month of samples at five-minute steps,
// which is about as many as one instrument may post.
import exec
import json { Json }
import settings
import web

data Login is Json { name: Text, password: Text }
data Session is Json { token: Text }
data NewBeach is Json { id: Text, name: Text }
data NewInstrument is Json { name: Text, detection_limit: Int }
data Instrument is Json { key: Text }
data Sample is Json { count: Int, taken_at: Moment, read_at: Moment }
data Beach is Json { status: Text, geometric_mean: F64?, samples_in_mean: Int }

const month_of_samples = 8_600

const admin = Login { name: "admin", password: "a long password" }

// Starts the server, and waits until it says that it's ready.
fn start() -> exec.Child {
  program = settings.program("PROGRAM") else panic("PROGRAM isn't set")
  options = exec.Start {
    output: :pipe,
    error: :inherit,
    env: [
      exec.Variable { name: "ADMIN_NAME", value: admin.name },
      exec.Variable { name: "ADMIN_PASSWORD", value: admin.password },
    ],
    overrides: exec.any_environment(),
  }

  :started(server) = exec.start(program, options) else panic("the server didn't start")
  if Exec.stream(server, :output)?.next() is none { panic("the server didn't start") }
  server
}

fn post(sonde: web.Client, count: Int, taken_at: Moment) {
  _ = sonde.post("/samples", :json(json.encode(Sample { count, taken_at, read_at: taken_at })))
}

fn main() {
  url = settings.url("URL") else panic("URL isn't set")
  var staff = web.Client { site: web.site(url) }, server = start()
  token = staff.post_json<Session>("/login", json.encode(admin)).token
  staff.auth = web.bearer_from_secret(copy token, url)
  _ = staff.post("/beaches", :json(json.encode(NewBeach { id: "cove", name: "Cove" })))

  new_sonde = json.encode(NewInstrument { name: "Pier sonde", detection_limit: 10 })
  key = staff.post_json<Instrument>("/beaches/cove/instruments", new_sonde).key
  sonde = web.Client { site: web.site(url), auth: web.bearer_from_secret(copy key, url) }

  // The mean of 49 and 25 is exactly the limit of 35, so each pair raises an advisory and lifts it.
  first = Clock.now() - 5m * month_of_samples
  for i in 0..month_of_samples {
    post(sonde, if i % 2 == 0 { 49 } else { 25 }, first + 5m * i)
  }

  public = web.Client { site: web.site(url) }
  at_limit = Beach { status: "open", geometric_mean: 35.0, samples_in_mean: month_of_samples }
  if public.get_json<Beach>("/beaches/cove") != at_limit { panic("a mean at the limit isn't open") }

  post(sonde, 36, Clock.now())
  _ = exec.stop(server, :kill, 0s)
  server = start()
  over = Beach { status: "advisory", geometric_mean: 35.1, samples_in_mean: month_of_samples + 1 }
  if public.get_json<Beach>("/beaches/cove") != over { panic("the advisory is missing") }
  if not public.get("/").body.contains("swimming is not advised") { panic("the page doesn't warn") }

  if exec.stop(server, :term, 10s) is not :exited(0) { panic("the server didn't stop cleanly") }
}
