import server/scenarios
import ./scenes { now, saved_id, with_cove }

with scenarios

test "a page of samples has 100, unless staff ask for 1 to 500" {
  with_cove((staff, sonde) => {
    start_time = now()
    ids = List.filled_by(101, i => saved_id(sonde.post(10, start_time - 1h * (i + 1))))

    first = staff.get("/beaches/cove/samples")
    expect first.int_at("samples.size") == 100
    last = staff.get("/beaches/cove/samples?from={first.text_at("next")}")
    expect last.int_at("samples.size") == 1 and last.text_at("samples.0.id") == ids[100]
    expect last.json_at("next") == "null"

    for limit in [0, 501] {
      expect staff.get("/beaches/cove/samples?limit={limit}").status() == 400
    }

    expect staff.get("/beaches/dunes/samples").status() == 404
  })
}
