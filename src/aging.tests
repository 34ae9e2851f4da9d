import json
import server/scenarios { becomes_true, day, kill, move_clock, start, wait }
import ./scenes { mean_at, now, published, with_cove }
import ./state { Load, busiest_window, change_within, open_busiest_beach }

with scenarios

test "the mean raises an advisory when a low count ages out, with no new sample" {
  with_cove((_, sonde) => {
    _ = sonde.post(10, now() - day * 29 + 1us, held: 1h)
    _ = sonde.post(100, now() - 2h, held: 1h)
    expect published("cove", "advisory") == "null"

    move_clock(day)
    expect becomes_true(5s, () => mean_at("cove") == "100.0 from 1")
    expect published("cove", "advisory.cause") == `"geometric_mean"`
  })
}

test "the window moves as a sample turns thirty days old, and not before" {
  extra = each(0us, 1us, 999us)
  with_cove((_, sonde) => {
    _ = sonde.post(10, now() - day * 30 + 10s + extra, held: 1h)
    wait(9s)
    expect mean_at("cove") == "10.0 from 1"
    wait(1.1s)
    expect mean_at("cove") == "null from 0"
  })
}

test "a window that empties while the server is down has no mean, and its advisory stands" {
  with_cove((_, sonde) => {
    _ = sonde.post(500, now() - 2h)
    kill()
    move_clock(day * 31)
    start([])
    expect becomes_true(5s, () => mean_at("cove") == "null from 0")
    expect published("cove", "advisory.cause") == `"single_sample"`
  })
}

test "a mean that rises and falls while the server is down leaves an advisory" {
  with_cove((_, sonde) => {
    low_at = now() - day * 29
    _ = sonde.post(10, low_at, held: 1h)
    _ = sonde.post(100, now() - day * 28, held: 1h)
    _ = sonde.post(30, now() - 3h, held: 1h)
    kill()
    move_clock(day * 3)
    start([])

    expect becomes_true(5s, () => mean_at("cove") == "30.0 from 1")
    expect published("cove", "status") == `"advisory"`
    expect published("cove", "advisory.raised_at") == json.encode(low_at + day * 30)

    _ = sonde.post(30, now() - 2h, held: 1h)
    expect published("cove", "status") == `"open"`
  })
}

test "an earlier sample that gets in ahead of the job doesn't hide a mean that had risen" {
  is_resample = each(false, true)
  with_cove((_, sonde) => {
    high_at = now() - 3h
    _ = sonde.post(10, now() - day * 29, held: 1h)
    _ = sonde.post(100, high_at, held: 1h)

    // Once the job is asleep, it takes a second or two to notice the clock.
    wait(10s)
    move_clock(day * 2)
    expect mean_at("cove") == "31.7 from 2"
    _ = sonde.post(0, if is_resample { high_at + 1h } else { high_at - 1h }, held: 1h)

    wait(5s)
    expect mean_at("cove") == "22.4 from 2"
    expect published("cove", "status") == if is_resample { `"open"` } else { `"advisory"` }
  })
}

test "the busiest beach has its window moved in little memory" {
  set_time_limit(120s)
  load = each(Load.all)
  with saved_state.Store = open_busiest_beach(load.count) {
    expect busiest_window
      == change_within(load.memory, (state, tx) => move_window(edit state, edit tx, "cove"))
  }
}
