// High counts from instruments whose clocks are wrong.
import server/scenarios
import ./scenes { mean_at, now, published, resample_after, with_clean_cove }

with scenarios

test "only a valid high count may be read over five minutes ahead" {
  with_clean_cove((_, sonde, start) => {
    for reply in [
      sonde.post(10, start + 6m, held: 0s),
      sonde.post_result(">80", start + 6m),
      sonde.post(5_000, start + 25h, held: 0s),
      sonde.post(5_000, start - 8h, held: 9h),
    ] {
      expect reply.status() == 400
    }

    expect published("cove", "status") == `"open"`
  })
}

test "a high count from a fast clock raises an advisory, with its times as posted" {
  with_clean_cove((_, sonde, start) => {
    expect sonde.post(5_000, start + 6m, held: 0s).status() == 201
    expect published("cove", "advisory.cause") == `"single_sample"`
    expect resample_after("cove") == start + 6m and mean_at("cove") == "18.7 from 10"

    expect sonde.post(10, start, held: 0s).status() == 201
    expect published("cove", "status") == `"advisory"` and mean_at("cove") == "17.6 from 11"

    expect sonde.post(900, start + 23h, held: 0s).status() == 201
    expect resample_after("cove") == start + 23h
  })
}

test "a high count may be read 24 hours ahead, and no more" {
  result = each("105", ">104")
  with_clean_cove((_, sonde, _) => {
    expect sonde.post_result(result, now() + 23h + 1s, held: 1h).status() == 400
    taken_at = now() + 23h
    expect sonde.post_result(result, taken_at, held: 1h).status() == 201
    expect sonde.post_result(result, taken_at, held: 1h).status() == 200
  })
}
