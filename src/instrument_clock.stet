// How far an instrument's clock is believed.

// An instrument's clock may be this far ahead. With no limit, one clean count dated next year would
// pass for a resample of any high count until then.
pub const max_clock_skew = 5m

// Refusing a valid high count would leave its beach open, so its clock may be further ahead. With
// no limit, one dated next year would leave an advisory that no resample could lift.
pub const max_high_count_skew = 24h

// A high count that's dated further back may be from a clock that was reset, so its resample has to
// follow its arrival. A true backlog is no older than this, since the quotas refuse it.
pub const max_believed_age = 24h * 90
