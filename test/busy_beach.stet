// Fills the built server's memory, and checks that a beach with a month of samples from each of its
// sondes gets the answers that a quiet one does. slow/run.sh also runs it at a larger size.
import exec
import json
import settings
import web
import /test/built { add_beach, add_sonde, anonymous, fits, log_in, post, published, start }

fn main() {
  memory = Env.get("MEMORY") else "64M"
  sonde_count = settings.int("SONDES", 1, 10) else 1

  var server = start()
  staff = log_in()
  var sondes: List<web.Client> = [add_beach(staff, "cove")]
  while sondes.size < sonde_count { sondes.push(add_sonde(staff, "cove")) }

  fillers = List.filled_by(100, i => add_beach(staff, "filler-{i}"))
  last_fillers = List.filled_by(20, i => add_beach(staff, "last-filler-{i}"))

  // Logging in may take more memory than this.
  _ = exec.stop(server, :term, 10s)
  server = start(memory)
  if not sondes.all(it => fits(it, 29, Clock.now() - 6h)) { panic("the memory filled too soon") }

  // Requests that ran at once took memory too, so the last sondes fill what they've left.
  if fillers.all(it => fits(it, 58, Clock.now() - 721h))
      or last_fillers.all(it => fits(it, 58, Clock.now() - 721h, max_tasks: 1)) {
    panic("the memory didn't fill")
  }

  if post(sondes[0], 5_000, Clock.now() - 1h) != 201 { panic("a high count was refused") }
  cause = json.parse(anonymous().get("/beaches/cove").body).at("advisory").at("cause").text()
  if cause != "single_sample" { panic("a high count raised no advisory") }

  id = json.parse(staff.get("/beaches/cove/samples").body).at("samples").item(1).at("id").text()
  _ = staff.post("/samples/{id}/void", :json(`{"reason":"Fouled"}`))
  if published("cove").samples_in_mean != sondes.size * 29 * 288 { panic("a void sample counts") }
  _ = exec.stop(server, :term, 10s)
}
