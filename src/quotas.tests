// What an instrument may post, and what a high count still does past that.
import tasks
import server/scenarios { day, move_clock, power_loss, start }
import ./scenes { Sonde, add_sonde, mean_at, now, published, resample_after, with_cove }
import ./standard { Tenths }

with scenarios

test "an instrument has 300 samples a day, which staff read a page at a time" {
  with_cove((staff, sonde) => {
    yesterday = now() - 24h
    for i in 0..300 { expect sonde.post(10, yesterday + 1s * i).status() == 201 }
    expect sonde.post(10, yesterday + 1h).status() == 409
    expect sonde.post(20, now() - 2h).status() == 201

    first = staff.get("/beaches/cove/samples?limit=300")
    expect first.json_at("samples.0.count") == "20.0"
    expect staff.get("/beaches/cove/samples?from={first.text_at("next")}").int_at("samples.size")
      == 1
  })
}

test "each bottle counts toward the day's quota" {
  with_cove((_, sonde) => {
    taken_at = now() - 2h
    for tenths in 0..300 {
      expect sonde.post(Tenths.units(tenths), taken_at).status() == 201
    }

    expect sonde.post(30, taken_at).text_at("error") == "too_many_samples"
    expect sonde.post(29.9, taken_at).status() == 200
  })
}

test "an instrument that has used its quota still raises an advisory, but only one at a time" {
  with_cove((_, sonde) => {
    yesterday = now() - 24h
    for i in 0..300 { _ = sonde.post(10, yesterday + 1s * i) }
    expect sonde.post(104, yesterday + 1h).status() == 409
    expect sonde.post(105, yesterday + 1h, held: 9h).status() == 409

    expect sonde.post(105, yesterday + 1h).status() == 201
    expect published("cove", "advisory.cause") == `"single_sample"`
    expect sonde.post(105, yesterday + 1h).status() == 200
    expect sonde.post(105, yesterday + 2h).status() == 202
  })
}

// A time of day in UTC, on the day before a scene starts.
fn yesterday_at(hour: Int, minute: Int = 0) -> Moment {
  now().round_down(day) - day + 1h * hour + 1m * minute
}

// Runs a scene in which a sonde has used yesterday's quota and then raised an advisory at 06:40,
// and gives it that sonde and a second instrument.
fn with_spent_sonde(scene: fn(Sonde, Sonde)) {
  with_cove((staff, sonde) => {
    for minute in 0..300 {
      expect sonde.post(10, yesterday_at(0, minute)).status() == 201
    }

    expect sonde.post(900, yesterday_at(6, 40)).status() == 201
    scene(sonde, add_sonde(staff, "cove", "sampler"))
  })
}

test "a high count past the quota keeps an earlier sample from reopening the beach" {
  with_spent_sonde((sonde, sampler) => {
    unsaved = sonde.post(5_000, yesterday_at(15))
    expect unsaved.status() == 202 and unsaved.text_at("not_saved") == "too_many_samples"
    expect mean_at("cove") == "10.2 from 301"

    expect sampler.post(10, yesterday_at(8, 20)).status() == 201
    expect published("cove", "status") == `"advisory"`
    expect resample_after("cove") == yesterday_at(15)

    power_loss()
    start([])
    expect published("cove", "status") == `"advisory"`
    expect resample_after("cove") == yesterday_at(15)

    _ = sampler.post(10, yesterday_at(15, 1))
    expect published("cove", "status") == `"open"`
  })
}

test "a high count past the quota changes nothing if it was held too long" {
  with_spent_sonde((sonde, sampler) => {
    refused = sonde.post(5_000, yesterday_at(15), held: 8h + 1m)
    expect refused.status() == 409 and refused.text_at("error") == "too_many_samples"
    expect resample_after("cove") == yesterday_at(6, 40)
    _ = sampler.post(10, yesterday_at(8, 20))
    expect published("cove", "status") == `"open"`
  })
}

test "a high count past the quota and an earlier clean one leave an advisory, whichever is first" {
  with_spent_sonde((sonde, sampler) => {
    _ = simulate(
      only: [],
      () => tasks.all(
        () => sonde.post(5_000, yesterday_at(15), held: 1h),
        () => sampler.post(10, yesterday_at(8), held: 1h),
      ),
    )
    expect resample_after("cove") == yesterday_at(15)
  })
}

test "a high count past the quota changes nothing if its key was revoked" {
  with_cove((staff, lost) => {
    _ = lost.post(500, Moment.epoch())
    arrived_at = resample_after("cove")
    _ = staff.delete("/instruments/{lost.id}")
    expect lost.post(500, Moment.epoch() + 1h).status() == 401
    expect resample_after("cove") == arrived_at
  })
}

test "past the quota, only a result that's known to be over the limit gets through" {
  with_cove((_, sonde) => {
    for minute in 0..300 {
      expect sonde.post("<10", yesterday_at(0, minute)).status() == 201
    }

    for result in ["<10", "<1000", ">103.9"] {
      refused = sonde.post(result, yesterday_at(6))
      expect refused.status() == 409 and refused.text_at("error") == "too_many_samples"
    }

    expect sonde.post(">2419.6", yesterday_at(7)).status() == 201
    expect published("cove", "advisory.cause") == `"single_sample"`
    for (result, hour) in [(">24196", 8), (">104", 9)] {
      expect sonde.post(result, yesterday_at(hour)).status() == 202
      expect resample_after("cove") == yesterday_at(hour)
    }
  })
}

test "a sample from over 90 days ago is refused, unless it raises an advisory" {
  with_cove((_, sonde) => {
    late = now() - day * 90 + 1s
    expect sonde.post(10, late, held: 1h).status() == 201
    expect sonde.post(10, late - 2s, held: 1h).status() == 409
    expect sonde.post(500, late - 2s, held: 9h).status() == 409

    // This is how a sonde's samples are dated once its clock has lost power.
    expect sonde.post(500, Moment.epoch(), held: 1h).status() == 201
    expect published("cove", "status") == `"advisory"`
    expect sonde.post(500, Moment.epoch() + 5m, held: 1h).text_at("not_saved") == "too_old"

    move_clock(day)
    expect sonde.post(10, late, held: 1h).status() == 200
  })
}
