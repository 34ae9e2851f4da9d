// Whether there's room for a new sample, and what becomes of it if there isn't.
import time
import ./quota { max_age, max_per_instrument_day }
import ./sample { Sample }
import ./sample_key { SampleKey }
import ./state { Beach, State }

// Why there's no room for a sample, and the status that refuses it.
pub table NoRoom   | status: u16 {
  too_old          | 409
  too_many_samples | 409
  full             | 507
}

pub type Admission =
  | save
  | save_regardless    // even past a quota, or from a full store's reserve
  | only_heed(NoRoom)  // It isn't saved, but a resample has to follow it.
  | refuse(NoRoom)

pub fn admit(
  state: State,
  key: SampleKey,
  sample: Sample,
  beach: Beach,
  now: Moment,
  is_full: Bool,
) -> Admission {
  if beach.water.is_first_warning(sample, beach.standard) { return :save_regardless }

  reason = why_no_room(state, key, now, is_full) else return :save
  if sample.is_valid_high(beach.standard) { :only_heed(reason) } else { :refuse(reason) }
}

fn why_no_room(state: State, key: SampleKey, now: Moment, is_full: Bool) -> NoRoom? {
  (_, taken_at, instrument_id, _) = key
  if taken_at < now - max_age { return :too_old }

  day = (instrument_id, time.date(taken_at))
  if state.samples.count_by(it => it.instrument_day, day) >= max_per_instrument_day {
    return :too_many_samples
  }

  if is_full { :full } else { none }
}
