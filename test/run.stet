// Runs the built server on real sockets and files, with a month of samples at five-minute steps,
// which is about as many as one instrument may post.
import exec
import ./built { Beach, add_beach, anonymous, log_in, post, published, start }

const month_of_samples = 8_600

fn main() {
  var server = start()
  sonde = add_beach(log_in(), "cove")

  // The mean of 49 and 25 is exactly the limit of 35, so each pair raises an advisory and lifts it.
  first = Clock.now() - 5m * month_of_samples
  for i in 0..month_of_samples {
    count = if i % 2 == 0 { 49 } else { 25 }
    if post(sonde, count, first + 5m * i) != 201 { panic("a sample was refused") }
  }

  at_limit = Beach { status: "open", geometric_mean: 35.0, samples_in_mean: month_of_samples }
  if published("cove") != at_limit { panic("a mean at the limit isn't open") }

  if post(sonde, 36, Clock.now()) != 201 { panic("a sample was refused") }
  _ = exec.stop(server, :kill, 0s)
  server = start()
  over = Beach { status: "advisory", geometric_mean: 35.1, samples_in_mean: month_of_samples + 1 }
  if published("cove") != over { panic("the advisory is missing") }
  if not anonymous().get("/").body.contains("swimming is not advised") {
    panic("the page doesn't warn")
  }

  if exec.stop(server, :term, 10s) is not :exited(0) { panic("the server didn't stop cleanly") }
}
