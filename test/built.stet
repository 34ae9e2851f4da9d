// Steps for the scripts that run the built server.
import exec
import json { Json }
import settings
import tasks
import web

data Login is Json { name: Text, password: Text }
data Session is Json { token: Text }
data NewBeach is Json { id: Text, name: Text }
data NewInstrument is Json { name: Text, detection_limit: Int }
data Instrument is Json { key: Text }
data Sample is Json { count: Int, taken_at: Moment, read_at: Moment }
data Listed is Json { id: Text }
data Instruments is Json { instruments: List<Listed> }
data Span is Json { reason: Text, from: Moment }
data Voided is Json { voided: Int }
pub data Beach is Json { status: Text, geometric_mean: F64?, samples_in_mean: Int }

const admin = Login { name: "admin", password: "a long password" }

// Starts the server, and waits until it says that it's ready. A `memory` of "0" is no limit.
pub fn start(memory: Str = "0") -> exec.Child {
  program = settings.program("PROGRAM") else panic("PROGRAM isn't set")
  options = exec.Start {
    output: :pipe,
    error: :inherit,
    env: [
      exec.Variable { name: "ADMIN_NAME", value: admin.name },
      exec.Variable { name: "ADMIN_PASSWORD", value: admin.password },
      exec.Variable { name: "STET_MEMORY", value: memory },
    ],
    overrides: exec.any_environment(),
  }

  :started(server) = exec.start(program, options) else panic("the server didn't start")
  if Exec.stream(server, :output)?.next() is none { panic("the server didn't start") }
  server
}

pub fn anonymous() -> web.Client {
  web.Client { site: web.site(settings.url("URL") else panic("URL isn't set")) }
}

fn bearer(token: Str) -> web.Client {
  url = settings.url("URL") else panic("URL isn't set")
  web.Client { site: web.site(url), auth: web.bearer_from_secret(copy token, url) }
}

pub fn log_in() -> web.Client {
  bearer(anonymous().post_json<Session>("/login", json.encode(admin)).token)
}

// Adds a beach that has one sonde, and returns a client that has its key.
pub fn add_beach(staff: web.Client, id: Str) -> web.Client {
  _ = staff.post("/beaches", :json(json.encode(NewBeach { id, name: id })))
  add_sonde(staff, id)
}

pub fn add_sonde(staff: web.Client, beach: Str) -> web.Client {
  sonde = json.encode(NewInstrument { name: "Pier sonde", detection_limit: 10 })
  bearer(staff.post_json<Instrument>("/beaches/{beach}/instruments", sonde).key)
}

// Returns the reply's status.
pub fn post(sonde: web.Client, count: Int, taken_at: Moment) -> Int {
  sample = json.encode(Sample { count, taken_at, read_at: taken_at })
  call = web.Request { method: "POST", body: :json(sample) }
  :response(response) = sonde.send("/samples", call) else panic("the server didn't answer")
  response.status
}

// Posts a 10 for every five minutes of that many days up to `newest`, and returns the statuses.
pub fn post_days(sonde: web.Client, days: Int, newest: Moment, max_tasks: Int = 16) -> List<Int> {
  tasks.map_index(days * 288, max_tasks, i => post(sonde, 10, newest - 5m * i))
}

// Posts those days, and returns whether the server had room for them.
pub fn fits(sonde: web.Client, days: Int, newest: Moment, max_tasks: Int = 16) -> Bool {
  not post_days(sonde, days, newest, max_tasks).has(507)
}

// Voids every sample from the sonde that `add_beach` added, and returns how many weren't void yet.
pub fn void_all(staff: web.Client, beach: Str, reason: Str) -> Int {
  sonde = staff.get_json<Instruments>("/beaches/{beach}/instruments").instruments[0]
  span = json.encode(Span { reason, from: Moment.epoch() })
  staff.post_json<Voided>("/instruments/{sonde.id}/void", span).voided
}

pub fn published(id: Str) -> Beach { anonymous().get_json<Beach>("/beaches/{id}") }
