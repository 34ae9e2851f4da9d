// High counts from instruments whose clocks are wrong.
import json
import server/scenarios { move_clock, wait }
import ./scenes {
  add_sonde, mean_at, now, published, resample_after, saved_id, void, with_clean_cove, with_cove,
}

with scenarios

test "only a valid high count may be read over five minutes ahead" {
  with_clean_cove((_, sonde, start) => {
    for reply in [
      sonde.post(10, start + 6m),
      sonde.post(">80", start + 6m),
      sonde.post(5_000, start + 25h),
      sonde.post(5_000, start - 8h, held: 9h),
    ] {
      expect reply.status() == 400
    }

    expect published("cove", "status") == `"open"`
  })
}

test "a high count from a fast clock raises an advisory, with its times as posted" {
  with_clean_cove((_, sonde, start) => {
    expect sonde.post(5_000, start + 6m).status() == 201
    expect published("cove", "advisory.cause") == `"single_sample"`
    expect resample_after("cove") == start + 6m and mean_at("cove") == "18.7 from 10"

    expect sonde.post(10, start).status() == 201
    expect published("cove", "status") == `"advisory"` and mean_at("cove") == "17.6 from 11"

    expect sonde.post(900, start + 23h).status() == 201
    expect resample_after("cove") == start + 23h
  })
}

test "a high count may be read 24 hours ahead, and no more" {
  result = each("105", ">104")
  with_clean_cove((_, sonde, _) => {
    expect sonde.post(result, now() + 23h + 1s, held: 1h).status() == 400
    taken_at = now() + 23h
    expect sonde.post(result, taken_at, held: 1h).status() == 201
    expect sonde.post(result, taken_at, held: 1h).status() == 200
  })
}

// Where a clock starts again once it has lost power, which is 2000-01-01.
const reset = Moment.from_seconds(946_684_800)

test "a high count from a reset clock is only lifted by water from after it arrived" {
  with_clean_cove((staff, sonde, start) => {
    sampler = add_sonde(staff, "cove", "sampler")
    sent_at = now()
    expect sonde.post(5_000, reset).status() == 201
    arrived_at = resample_after("cove")
    expect sent_at <= arrived_at <= now()
    for field in ["taken_at", "read_at"] {
      listed = staff.get("/beaches/cove/samples").json_at("samples.9.{field}")
      expect listed == json.encode(reset)
    }

    for taken_at in [start - 24h * 20, start - 1h] {
      expect sampler.post(10, taken_at).status() == 201
      expect published("cove", "status") == `"advisory"`
    }

    _ = sampler.post(10, arrived_at + 1s)
    expect published("cove", "status") == `"open"` and mean_at("cove") == "10.0 from 12"

    expect sonde.post(5_000, reset).status() == 200
    expect published("cove", "status") == `"open"`
  })
}

test "a high count from a reset clock holds an advisory, though it isn't saved" {
  with_clean_cove((_, sonde, start) => {
    _ = sonde.post(900, start - 9h)
    sent_at = now()
    unsaved = sonde.post(5_000, reset)
    expect unsaved.status() == 202 and unsaved.text_at("not_saved") == "too_old"
    expect sent_at <= resample_after("cove") <= now()

    expect sonde.post(10, start - 8h).status() == 201
    expect published("cove", "status") == `"advisory"` and mean_at("cove") == "15.1 from 11"
  })
}

test "a high count's date is believed for 90 days" {
  age = each(24h * 89, 24h * 90 - 1s)
  with_clean_cove((_, sonde, start) => {
    expect sonde.post(5_000, start - age).status() == 201
    expect resample_after("cove") == start - age
  })
}

test "a high count from a clock that's five minutes fast holds its beach no longer than that" {
  with_cove((_, sonde) => {
    expect sonde.post(104, now() + 5m + 1s).status() == 400
    expect sonde.post(105, now() + 5m).status() == 201
    _ = sonde.post(0, now())
    expect published("cove", "status") == `"advisory"`

    move_clock(5m)
    _ = sonde.post(0, now())
    expect published("cove", "status") == `"open"`
  })
}

test "a high count from a fast clock holds its advisory even once it's void" {
  with_clean_cove((staff, sonde, start) => {
    id = saved_id(sonde.post(5_000, start + 23h))
    expect published("cove", "last_sampled_at") == json.encode(start + 23h)

    expect void(staff, id).status() == 200
    expect published("cove", "last_sampled_at") == json.encode(start - 24h)
    expect mean_at("cove") == "10.0 from 9"
    expect published("cove", "status") == `"advisory"` and resample_after("cove") == start + 23h

    expect sonde.post(10, start).status() == 201
    expect published("cove", "status") == `"advisory"` and resample_after("cove") == start + 23h
  })
}

test "a high count from a reset clock is new each time that it's sent, until it's saved" {
  with_clean_cove((_, sonde, start) => {
    _ = sonde.post(900, start - 9h)
    expect published("cove", "status") == `"advisory"`
    for _ in 0..2 {
      sent_at = now()
      expect sonde.post(5_000, reset).status() == 202
      expect sent_at <= resample_after("cove") <= now()
      wait(1s)
    }

    _ = sonde.post(10, now())
    expect published("cove", "status") == `"open"` and mean_at("cove") == "15.1 from 11"

    expect sonde.post(5_000, reset).status() == 201
    expect published("cove", "advisory.cause") == `"single_sample"`
    expect mean_at("cove") == "15.1 from 11"
  })
}
