// A count as an instrument posts it, with any sign and any number of decimal places, and how it's
// kept.
import error
import json
import ./sample { DetectionLimit, Qualifier, Sample }
import ./sample_spec { is_clean, is_high, treated_as }
import ./standard { Count, Limit, Tenths }

// The tenths on either side of the number, which are the same if it needs no rounding.
pub type PostedCount { qualifier: Qualifier?, floor: Count, ceiling: Count }
  where 0 <= ceiling.units - floor.units <= 1

pub PostedCount is Shown, FromText {
  is_number = true
  misfit = "must be a number from 0 to 10000000, which may follow < or >"

  // Its other places are gone, so this gives a count that's rounded in the same way.
  fn text(self) -> Text {
    sign = match @qualifier {
      none => ""
      some(:less_than) => "<"
      some(:greater_than) => ">"
    }

    if @floor == @ceiling { "{sign}{@floor}" } else { "{sign}{@floor}5" }
  }

  // A float would lose a last digit that takes the count past a limit, so it only finds the
  // nearest tenth, and the digits decide which side of that the count is on.
  fn read(text: Str) -> PostedCount? {
    (qualifier, digits) = split_sign(text)
    number = try json.Number.of(digits)
    nearest = try Count.of(try Tenths.from_float(try number.float(), :half_even))
    side = try number.compare(json.Number.of("{nearest}") else panic("a Count prints as a number"))
    PostedCount {
      qualifier,
      floor: if side < 0 { try Count.of(nearest - 0.1) } else { nearest },
      ceiling: if side > 0 { try Count.of(nearest + 0.1) } else { nearest },
    }
  }
}

// Takes off any sign, and the spaces after it.
fn split_sign(text: Str) -> (Qualifier?, Str) {
  qualifier: Qualifier = match text.get(0) {
    some('<') => :less_than
    some('>') => :greater_than
    else => return (none, text)
  }

  (qualifier, text[text.skip(1, " ")..])
}

// Whether the count could be exactly `tenths / divisor` tenths.
spec fn PostedCount.could_be(self, tenths: Int, divisor: Int) -> Bool {
  (low, high) = (@floor.units * divisor, @ceiling.units * divisor)
  divisor > 0 and (low == tenths == high or low < tenths < high)
}

// A plain count as it's kept.
fn PostedCount.round(self, detection_limit: DetectionLimit) -> Count {
  spec lowest_detected = detection_limit * 10
  claim result == if result.units < lowest_detected { @floor } else { @ceiling }

  // It's never moved across the detection limit, or any limit that the instrument can detect.
  claim every tenths: Int {
    every divisor: Int {
      if @could_be(tenths, divisor) {
        (result.units < lowest_detected) == (tenths < lowest_detected * divisor)
          and every limit: Limit {
            if limit.units >= lowest_detected {
              (result > limit) == (tenths > limit.units * divisor)
            }
          }
      }
    }
  }

  if @floor.units < detection_limit * 10 { @floor } else { @ceiling }
}

// Whether a lab could rightly give that sign and number for water that had that count.
spec fn is_true_of(qualifier: Qualifier?, number: Int, water: Int) -> Bool {
  match qualifier {
    none => water == number
    some(:less_than) => water < number
    some(:greater_than) => water > number
  }
}

// The sample as it's kept, or a 400 if the number is one that its sign can't take.
pub fn PostedCount.to_sample(
  self,
  taken_at: Moment,
  read_at: Moment,
  instrument_limit: DetectionLimit,
) -> Sample {
  claim succeeds == match @qualifier {
    none => true
    some(:less_than) => @floor == @ceiling
      and DetectionLimit.of(@floor.units / 10) is some(whole)
      and whole * 10 == @floor.units
    some(:greater_than) => @floor.units >= instrument_limit * 10
  }

  claim if succeeds {
    result.taken_at == taken_at and result.read_at == read_at and not result.is_void()
  }

  claim if succeeds {
    result.qualifier == @qualifier and match @qualifier {
      none => result == Sample {
        taken_at,
        read_at,
        count: @round(instrument_limit),
        detection_limit: instrument_limit,
      }
      some(:less_than) => result.count == @floor
        and treated_as(result) * 2 == @floor.units
        and result.is_below_detection()
      some(:greater_than) => result.count == @floor
        and treated_as(result) == @floor.units
        and not result.is_below_detection()
    }
  }

  // Whatever the water truly had, it's never called clean if that's over the limit, or high if it
  // isn't. And rounding never hides that a "greater than" is over the limit.
  claim every limit: Limit {
    every divisor: Int {
      every number: Int {
        every water: Int {
          if succeeds
              and limit.units >= instrument_limit * 10
              and @could_be(number, divisor)
              and is_true_of(@qualifier, number, water) {
            level = limit.units * divisor
            (water <= level or not is_clean(result, limit))
              and (water > level or not is_high(result, limit))
              and (@qualifier != :greater_than or is_high(result, limit) == (number >= level))
          }
        }
      }
    }
  }

  rounded_down = Sample {
    taken_at,
    read_at,
    count: @floor,
    qualifier: @qualifier,
    detection_limit: instrument_limit,
  }

  match @qualifier {
    none => Sample { ..rounded_down, count: @round(instrument_limit) }
    some(:less_than) => {
      if @floor != @ceiling or @floor.units % 10 != 0 or @floor < 1 {
        fail error.bad_request("a count after < has to be a whole number from 1 to 10000000")
      }

      Sample { ..rounded_down, detection_limit: @floor.units / 10 }
    }
    some(:greater_than) => {
      if @floor.units < instrument_limit * 10 {
        fail error.bad_request("a count after > can't be under the instrument's detection limit")
      }

      rounded_down
    }
  }
}
