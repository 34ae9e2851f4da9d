// Counts that are posted with more than one decimal place.
import json
import server/scenarios
import ./scenes { add_beach, add_sonde, mean_at, now, published, verbatim, with_cove }
import ./standard { Tenths }

with scenarios

test "a count with more decimal places is kept rounded up, and is a repeat if it's kept the same" {
  with_cove((_, sonde) => {
    taken_at = now() - 1h
    reply = sonde.post(verbatim("104.01"), taken_at)
    expect reply.status() == 201 and reply.json_at("count") == "104.1"
    expect published("cove", "advisory.cause") == `"single_sample"`

    for count in ["104.01", "104.1"] {
      expect sonde.post(verbatim(count), taken_at).status() == 200
    }
  })
}

test "a count below the detection limit is rounded down, and the mean uses what's kept" {
  with_cove((staff, sonde) => {
    low = sonde.post(verbatim("9.96"), now() - 1h)
    expect low.status() == 201 and low.json_at("count") == "9.9"
    expect low.json_at("is_below_detection") == "true" and low.json_at("qualifier") == "null"
    expect mean_at("cove") == "5.0 from 1"

    add_beach(staff, "dunes")
    third = add_sonde(staff, "dunes").post(verbatim("33.333333333333336"), now() - 1h)
    expect third.status() == 201 and third.json_at("count") == "33.4"
    expect mean_at("dunes") == "33.4 from 1"
  })
}

// How far a count is past a whole number of tenths. A float can't hold the longer ones.
type Places = Int where 0 <= it <= 400
type Excess = nothing | barely(Places) | nearly_a_tenth(Places)
type Spelling = plain | quoted | negative_exponent | positive_exponent

fn spell(tenths: Int, excess: Excess, spelling: Spelling) -> Text {
  rest = match excess {
    :nothing => "0"
    :barely(places) => "0".repeat(places) + "1"
    :nearly_a_tenth(places) => "9".repeat(places + 1)
  }

  plain = "{tenths / 10}.{tenths % 10}{rest}"
  match spelling {
    :plain => plain
    :quoted => json.quote(plain)
    :negative_exponent => "{tenths}.{rest}e-1"
    :positive_exponent => "0.{tenths.zero_pad(9)}{rest}E+8"
  }
}

test "a count is on the same side of every limit as it was posted, however it's written" (
  excess: Excess,
  spelling: Spelling,
) {
  set_time_limit(120s)
  with_cove((_, sonde) => {
    // These keep the mean from raising an advisory first.
    for hours in 2..6 { _ = sonde.post(0, now() - 1h * hours) }

    taken_at = now() - 1h
    for i, tenths in [0, 99, 100, 1_039, 1_040, 24_195, 99_999_999, 100_000_000] {
      ceiling = if excess is :nothing { tenths } else { tenths + 1 }
      reply = sonde.post(verbatim(spell(tenths, excess, spelling)), taken_at + 1m * i)
      if ceiling > 100_000_000 {
        expect reply.status() == 400
        continue
      }

      expect reply.status() == 201
      expect reply.json_at("count")
        == Tenths.units(if tenths < 100 { tenths } else { ceiling }).text()
      expect reply.json_at("is_below_detection") == "{tenths < 100}"
      expect (published("cove", "advisory") != "null") == (ceiling > 1_040)
    }
  })
}
