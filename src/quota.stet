// Which samples an instrument may post. Samples are kept for good, so together these limit how much
// of the server's memory one key can take.

// This leaves room for a sonde that was out of reach for a season. The instrument chooses a
// sample's day, so with no limit, it would have a quota for every day in history.
pub const max_age = 24h * 90

// This allows one every five minutes, and keeps a faulty instrument from swamping a window.
pub const max_per_instrument_day = 300
