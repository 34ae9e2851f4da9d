// What a server still does once its disk is full.
import json
import tasks
import server/scenarios { anonymous, becomes_true, day, kill, set_disk_fault, start, wait }
import ./scenes {
  add_beach, add_sonde, fill_disk, fill_store, free_disk, mean_at, now, published, resample_after,
  with_clean_cove, with_cove,
}
import ./standard { Count }

with scenarios

test "on a full disk, a mean that rises as samples age raises an advisory" {
  with_cove((staff, sonde) => {
    for beach in ["dunes", "lake"] { add_beach(staff, beach) }
    (dunes, lake) = (add_sonde(staff, "dunes"), add_sonde(staff, "lake"))
    rises_at = now() + 2m
    for leaves_at in [rises_at - 1m, rises_at] { _ = sonde.post(10, leaves_at - 720h) }
    _ = sonde.post(100, now())
    expect published("cove", "status") == `"open"` and mean_at("cove") == "21.6 from 3"

    fill_disk()
    expect dunes.post(10, now()).status() == 507
    wait(rises_at - 1s - now())
    expect published("cove", "status") == `"open"`

    expect becomes_true(90s, () => published("cove", "status") == `"advisory"`)
    for restarts in [false, true] {
      if restarts {
        kill()
        start([])
      }

      expect published("cove", "advisory.cause") == `"geometric_mean"`
      expect published("cove", "advisory.raised_at") == json.encode(rises_at)
      expect mean_at("cove") == "100.0 from 1"
      page = anonymous().get("/")
      expect page.contains("The 30-day mean was over") and page.contains("mean: 100.0")
    }

    expect lake.post(900, now()).status() == 201
  })
}

test "means that raise no advisory neither use a full disk's reserve, nor hold up one that does" {
  set_time_limit(120s)
  with_cove((staff, sonde) => {
    rises_at = now() + 10m
    for leaves_at in [rises_at - 4m, rises_at] { _ = sonde.post(10, leaves_at - 720h) }
    _ = sonde.post(100, now())

    // Half of these windows are due before the cove's, and half just as its mean rises.
    others = List.filled_by(200, i => "bay-{i}")
    for i, beach in others {
      add_beach(staff, beach)
      _ = add_sonde(staff, beach).post(10, rises_at - 720h - 5m * (i % 2))
    }

    fill_store(sonde)
    wait(rises_at - now())
    expect becomes_true(90s, () => published("cove", "status") == `"advisory"`)
    wait(90s)
    expect others.count(it => mean_at(it) == "10.0 from 1") == others.size

    free_disk()
    wait(90s)
    expect others.all(it => mean_at(it) == "null from 0")
  })
}

test "on a full disk, high counts that arrive among clean ones all hold the advisory" {
  with_clean_cove((_, sonde, start_time) => {
    fill_disk()
    expect sonde.post(10, start_time).status() == 507

    times = [start_time - 1h, Moment.epoch(), start_time + 2h]
    (highs, others) = simulate(
      only: [],
      () => tasks.all(
        () => tasks.map(times, it => sonde.post(5_000, it).status()),
        () => tasks.map(["10", ">80"], it => sonde.post(it, start_time).status()),
      ),
    )
    expect highs.sorted() == [201, 202, 202] and others == [507, 507]
    expect resample_after("cove") == start_time + 2h
  })
}

// This fault leaves the store no reserve, so not even a high count gets through.
test "an instrument is told to try again if the disk can't take anything" {
  count: Count = each(10, 5_000)
  with_cove((_, sonde) => {
    _ = sonde.post(500, now() - 3h)
    set_disk_fault(:full)
    refused = sonde.post(count, now() - 2h)
    expect refused.status() == 507 and refused.header("retry-after") == "1"

    set_disk_fault(:ok)
    expect sonde.post(count, now() - 2h).status() == 201
  })
}
