// A count as an instrument posts it, with any number of decimal places, and how it's rounded.
import json
import ./standard { Count, Limit, Tenths }
import ./window { DetectionLimit }

// The tenths on either side of the count, which are the same if it needs no rounding.
pub type PostedCount { floor: Count, ceiling: Count } where 0 <= ceiling.units - floor.units <= 1

pub PostedCount is Shown, FromText {
  is_number = true
  misfit = "must be a number from 0 to 10000000"

  // Its other places are gone, so this gives a count that's rounded in the same way.
  fn text(self) -> Text {
    if @floor == @ceiling { "{@floor}" } else { "{@floor}5" }
  }

  // A float would lose a last digit that takes the count past a limit, so it only finds the
  // nearest tenth, and the digits decide which side of that the count is on.
  fn read(text: Str) -> PostedCount? {
    number = try json.Number.of(text)
    nearest = try Count.of(try Tenths.from_float(try number.float(), :half_even))
    side = try number.compare(json.Number.of("{nearest}") else panic("a Count prints as a number"))
    PostedCount {
      floor: if side < 0 { try Count.of(nearest - 0.1) } else { nearest },
      ceiling: if side > 0 { try Count.of(nearest + 0.1) } else { nearest },
    }
  }
}

// Whether the count could be exactly `tenths / divisor` tenths.
spec fn PostedCount.could_be(self, tenths: Int, divisor: Int) -> Bool {
  (low, high) = (@floor.units * divisor, @ceiling.units * divisor)
  divisor > 0 and (low == tenths == high or low < tenths < high)
}

// The count as it's kept.
pub fn PostedCount.round(self, detection_limit: DetectionLimit) -> Count {
  spec lowest_detected = detection_limit * 10
  claim result == if result.units < lowest_detected { @floor } else { @ceiling }

  // It's never moved across the detection limit, or any limit that the instrument can detect.
  claim every tenths: Int {
    every divisor: Int {
      if @could_be(tenths, divisor) {
        (result.units < lowest_detected) == (tenths < lowest_detected * divisor)
          and every limit: Limit {
            if limit.units >= lowest_detected {
              (result > limit) == (tenths > limit.units * divisor)
            }
          }
      }
    }
  }

  if @floor.units < detection_limit * 10 { @floor } else { @ceiling }
}
