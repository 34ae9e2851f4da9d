// Which samples an instrument may post. Samples are kept for good, so together these limit how much
// of the server's memory one key can take.

// An instrument's clock may be this far ahead. With no limit, one clean count dated next year would
// pass for a resample of any high count until then.
pub const max_clock_skew = 5m

// Refusing a valid high count would leave its beach open, so its clock may be further ahead. With
// no limit, one dated next year would leave an advisory that no resample could lift.
pub const max_high_count_skew = 24h

// This leaves room for a sonde that was out of reach for a season. The instrument chooses a
// sample's day, so with no limit, it would have a quota for every day in history.
pub const max_age = 24h * 90

// This allows one every five minutes, and keeps a faulty instrument from swamping a window.
pub const max_per_instrument_day = 300
