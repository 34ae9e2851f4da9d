// The busiest beach that the quotas allow, for tests of the memory that judging it takes.
import system
import tasks
import server/rules as callers
import ./standard { Count }

// Ten instruments can have 96,000 samples in a window, since it touches 32 days. Eleven that post
// at even steps have a few more.
const instrument_count = 11
pub const busiest_window = instrument_count * 300 * 30

// An exact mean takes more memory as the counts grow. A full server leaves a request a little over
// a hundredth of its own, so these are what README.md's least sizes rest on.
//
// The usual load needs nearly all of a hundredth, and what it needs varies by about 5% with the
// tests that run beside it. So it gets an eightieth. The largest has room to spare in a hundredth.
pub table Load | count: Count | memory: Int {
  usual        | 104          | (128 << 20) / 80
  largest      | 9_999_999.9  | (512 << 20) / 100
}

// Opens a store whose beach "cove" has that count all through its window, and as many samples again
// that the job has yet to move out. Its limits are the highest, so it has never had an advisory.
pub fn open_busiest_beach(count: Count) -> saved_state.OpenStore<State> {
  var opened = database.open(saved_state.Options { max_change_bytes: system.no_limit })
  with saved_state.Store = edit opened {
    database.change(callers.no_caller(), (state, tx) => add_cove(edit state, edit tx, count))
    database.change(callers.no_caller(), (state, tx) => add_backlog(edit state, edit tx, count))
  }

  opened
}

fn add_cove(edit state: State, edit tx: Tx, count: Count) {
  tx.skip_proof()
  standard = Standard { single_sample_limit: 10_000_000, mean_limit: 10_000_000 }
  (oldest, newest) = (tx.now - 1_440h, tx.now - 720h)
  window = Window { size: busiest_window, mean: count, oldest, newest }
  state.beaches.put("cove", Beach { name: "Cove", standard, water: Water { window } })
  for id in 0..instrument_count {
    state.instruments.put("{id}", Instrument { beach: "cove", name: "Sonde", detection_limit: 10 })
  }
}

fn add_backlog(edit state: State, edit tx: Tx, count: Count) {
  tx.skip_proof()
  for step in 0..300 * 60 {
    taken_at = tx.now - 1m - 24h / 300 * step
    sample = Sample { taken_at, read_at: taken_at, count, detection_limit: 10 }
    for id in 0..instrument_count { state.samples.put(("cove", taken_at, "{id}", 0), sample) }
  }
}

// Makes a change in that much memory, and returns how many samples are then in the cove's mean.
pub fn change_within(memory: Int, change: saved_state.Edit<State>) -> Int? {
  limits = tasks.Limits { memory }
  tasks.isolated(limits, () => database.change(callers.no_caller(), change))
  database.state().beaches.get("cove")?.water.window?.size
}
