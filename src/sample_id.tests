// Ids never change, so later builds have to spell them this way too.
expect SampleId { instrument: "a1", taken_at: Moment.from_seconds(5), bottle: 2 }.text()
  == "a1_5000000_2"

expect SampleId.read(each("", "a1", "a1_5", "a1_5_0_", "a1_05_0", "a1_+5_0", "a1_5_-0")) is none
expect SampleId.read("a1_{Int.max_value()}_0") is none

test "any id is read back, and needs no escapes in a path" (taken_at: Moment, bottle: Size) {
  id = SampleId { instrument: "a1-b2", taken_at, bottle }
  expect SampleId.read(id.text()) == id
  expect id.text().percent_encode() == id.text()
}
