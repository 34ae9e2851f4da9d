// Fills the built server's memory, and checks that it still warns the public. It takes two
// minutes, so the gate doesn't run it. slow/run.sh does.
import exec
import tasks
import web
import /test/built { add_beach, fits, log_in, post, published, start, void_all }

// Requests that ran at once took memory too, so this fills what they've left.
fn top_up(sonde: web.Client) {
  if fits(sonde, 59, Clock.now() - 721h, max_tasks: 1) { panic("the memory didn't fill") }
}

fn main() {
  var server = start()
  staff = log_in()
  (cove, dunes) = (add_beach(staff, "cove"), add_beach(staff, "dunes"))
  fillers = List.filled_by(30, i => add_beach(staff, "filler-{i}"))

  // The lake is reopened by a sample that will be voided.
  lake = add_beach(staff, "lake")
  _ = post(lake, 105, Clock.now() - 2h)
  _ = post(lake, 0, Clock.now() - 1h)

  // These keep the mean at the cove low.
  for hours in 2..6 { _ = post(cove, 0, Clock.now() - 1h * hours) }

  // The mean at the dunes goes over its limit when the low count leaves the window.
  rises_at = Clock.now() + 2m
  _ = post(dunes, 10, rises_at - 720h)
  _ = post(dunes, 100, Clock.now())

  // Logging in takes more memory than this.
  _ = exec.stop(server, :term, 10s)
  server = start(memory: "32M")
  if fillers.all(sonde => fits(sonde, 59, Clock.now() - 721h)) { panic("the memory didn't fill") }
  top_up(fillers[28])
  if published("dunes").status != "open" { panic("the memory took too long to fill") }

  _ = tasks.sleep(rises_at + 5s - Clock.now())
  if published("dunes").status != "advisory" { panic("a high mean raised no advisory") }

  top_up(fillers[29])
  if post(cove, 10, Clock.now()) != 507 { panic("the memory isn't full") }
  if post(cove, 500, Clock.now() - 1h) != 201 { panic("a high count was refused") }
  if published("cove").status != "advisory" { panic("a high count raised no advisory") }

  if published("lake").status != "open" { panic("a resample lifted no advisory") }
  if void_all(staff, "lake", "Lost") != 2 { panic("some samples weren't voided") }
  if published("lake").status != "advisory" { panic("a void resample left its beach open") }

  // There's no room for a second high count, but it has to outlast the shortage.
  if post(cove, 5_000, Clock.now()) != 202 { panic("a high count was saved or ignored") }
  _ = exec.stop(server, :kill, 0s)
  server = start()
  if post(cove, 0, Clock.now() - 30m) != 201 { panic("a sample was refused") }
  if published("cove").status != "advisory" { panic("an earlier sample reopened the beach") }
  _ = exec.stop(server, :term, 10s)
}
