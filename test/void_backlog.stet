// Voids all that one key can post at once, in one call to the built server, for the longest reason.
import exec
import json { Json }
import tasks
import ./built { Beach, add_beach, log_in, post, published, start, void_all }

data Void is Json { reason: Text }
data Sample is Json { void: Void? }
data Samples is Json { samples: List<Sample> }

const backlog = 89 * 300

fn main() {
  var server = start()
  staff = log_in()
  lost = add_beach(staff, "cove")

  // Each day's quota is filled from its start. The oldest come first, which keeps the window small.
  first_day = Clock.now().round_down(24h) - 24h * 89
  statuses = tasks.map_index(
    backlog,
    max_tasks: 16,
    i => post(lost, 10, first_day + 24h * (i / 300) + 1m * (i % 300)),
  )
  if statuses.any(it => it != 201) { panic("a sample was refused") }

  reason = "🌊".repeat(500)
  if void_all(staff, "cove", reason) != backlog { panic("some samples weren't voided") }

  _ = exec.stop(server, :kill, 0s)
  server = start()
  if published("cove") != Beach { status: "open", geometric_mean: none, samples_in_mean: 0 } {
    panic("a void sample still counts")
  }

  listed = staff.get_json<Samples>("/beaches/cove/samples?limit=500").samples
  if listed.count(it => it.void?.reason == reason) != 500 { panic("the reason wasn't kept") }
  if void_all(staff, "cove", reason) != 0 { panic("a sample was voided twice") }
  _ = exec.stop(server, :term, 10s)
}
