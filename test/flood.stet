// Posts all that a stolen key can, to the built server with little memory.
import exec
import web
import ./built { add_beach, log_in, post, post_days, start }

// Posts a sample for every five minutes, going back from the window's edge, until one is refused.
// Returns how many days were taken in full, and the status of the refusal.
fn flood(sonde: web.Client) -> (Int, Int) {
  edge = Clock.now() - 721h
  var days = 0
  loop {
    statuses = post_days(sonde, 1, edge - 24h * days)
    if statuses.first_where(it => it != 201) is some(status) { return (days, status) }
    days += 1
  }
}

fn main() {
  var server = start()
  staff = log_in()
  (stolen, other) = (add_beach(staff, "cove"), add_beach(staff, "dunes"))

  // Logging in takes more memory than this.
  _ = exec.stop(server, :term, 10s)
  server = start(memory: "32M")

  (days, status) = flood(stolen)
  if status != 409 { panic("the flood ended with {status}, after {days} days") }
  if days < 59 { panic("a sonde can't send a backlog of 90 days") }
  if post(other, 10, Clock.now()) != 201 { panic("one key has shut out another") }
  _ = exec.stop(server, :term, 10s)
}
