// The rules that every change to the stored data has to pass. `State.rules` lists them.
import time
import ./instrument_clock { max_believed_age, max_clock_skew, max_high_count_skew }
import ./quota { max_age, max_per_instrument_day }
import ./sample { Sample }
import ./sample_key { SampleKey, beach_of, bottle_of, instrument_of, with_bottle }
import ./sample_spec { was_held_too_long }
import ./standard { Standard }
import ./state { Beach, Instrument, State }
import ./window { has_mean_over, in_window, is_window_of }

// So voiding one is final.
pub fn keeps_samples(before: State, after: State) -> Bool {
  after.samples.all_changes(before.samples, (_, old_sample, new_sample) => {
    sample = new_sample else return false
    was = old_sample else return not sample.is_void()
    not was.is_void() and sample == Sample { ..was, voiding: sample.voiding }
  })
}

// The change that voids a sample saves a record of its own, which never changes.
pub fn keeps_voidings(before: State, after: State, now: Moment) -> Bool {
  after.voidings.all_old_rows(before.voidings, _ => false)
    and after.samples.all_changes(before.samples, (_, _, new_sample) => {
      number = new_sample?.voiding else return true
      not before.voidings.has(number) and after.voidings.get(number)?.at == now
    })
}

// Its key is how it's found for a mean, so that has to have the right beach and time.
pub fn samples_come_from_working_instruments(before: State, after: State) -> Bool {
  all_added_samples(before, after, (key, sample) => {
    (beach_id, taken_at, instrument_id, _) = key
    instrument = before.instruments.get(instrument_id) else return false
    instrument.revoked_at is none
      and beach_id == instrument.beach
      and taken_at == sample.taken_at
      and has_right_detection_limit(sample, instrument)
  })
}

// A mean goes by the detection limit, so this is what makes "<N" half of N there, and ">N" N.
fn has_right_detection_limit(sample: Sample, instrument: Instrument) -> Bool {
  is_instruments = sample.detection_limit == instrument.detection_limit
  match sample.qualifier {
    none => is_instruments
    some(:less_than) => sample.count.units == sample.detection_limit * 10
    some(:greater_than) => is_instruments and sample.count.units >= sample.detection_limit * 10
  }
}

// An instrument has only so many days to post for, and so many samples for each. All that gets past
// that is the sample that raises an advisory.
pub fn samples_are_within_quotas(before: State, after: State, now: Moment) -> Bool {
  all_added_samples(before, after, (key, sample) => {
    beach = after.beaches.get(beach_of(key)) else return false
    max_skew = if is_valid_high(sample, beach) { max_high_count_skew } else { max_clock_skew }
    day = (instrument_of(key), time.date(sample.taken_at))
    is_within_quota = sample.taken_at >= now - max_age
      and after.samples.count_by(it => it.instrument_day, day) <= max_per_instrument_day
    raises_advisory =
      before.beaches.get(beach_of(key))?.water.advisory is none and is_valid_high(sample, beach)
    sample.taken_at <= now + max_skew and (is_within_quota or raises_advisory)
  })
}

// So revoking one is final.
pub fn instruments_are_only_revoked(before: State, after: State) -> Bool {
  after.instruments.all_changes(before.instruments, (_, old_instrument, new_instrument) => {
    was = old_instrument else return true
    instrument = new_instrument else return false
    was.revoked_at is none and instrument == Instrument { ..was, revoked_at: instrument.revoked_at }
  })
}

// A beach that was removed and added again would forget what its samples had said.
pub fn instruments_have_beaches(before: State, after: State) -> Bool {
  after.instruments.all_new_values(before.instruments, it => it.beach, id => after.beaches.has(id))
    and after.beaches.all_changes(before.beaches, (id, _, new_beach) => {
      new_beach is not none or after.instruments.count_by(it => it.beach, id) == 0
    })
}

// The other rules judge a beach by its limits, so they'd miss a change to those.
pub fn keeps_names_and_limits(before: State, after: State) -> Bool {
  after.beaches.all_changes(before.beaches, (_, old_beach, new_beach) => {
    was = old_beach else return true
    beach = new_beach else return true
    beach.name == was.name and beach.standard == was.standard
  })
}

// So no sample, voiding or passage of time reopens a beach that staff closed, and nor does removing
// it.
pub fn decisions_stand(before: State, after: State, now: Moment) -> Bool {
  after.beaches.all_changes(before.beaches, (id, old_beach, new_beach) => {
    was = old_beach else return true
    beach = new_beach else return was.status() is :open
    beach.decision == was.decision
      or (beach.decision?.decided_at == now
        and beach.water == was.water
        and after.samples.all_changes(before.samples, (key, _, _) => beach_of(key) != id))
  })
}

pub fn held_samples_change_nothing(before: State, after: State) -> Bool {
  all_added_samples(before, after, (key, sample) => {
    was = before.beaches.get(beach_of(key)) else return false
    not sample.was_held_too_long(was.standard) or after.beaches.get(beach_of(key)) == was
  })
}

// One that's dated over 90 days back may have been taken at any time before it arrived.
pub fn high_samples_leave_advisories(before: State, after: State, now: Moment) -> Bool {
  all_added_samples(before, after, (key, sample) => {
    beach = after.beaches.get(beach_of(key)) else return false
    if not is_valid_high(sample, beach) { return true }

    beach.water.advisory is not none
      and beach.water.resample_after >= sample.taken_at
      and (beach.water.resample_after >= now or sample.taken_at >= now - max_believed_age)
  })
}

// However low N is, ">N" could be any amount, so no earlier sample may lift the advisory.
pub fn greater_than_results_hold_advisories(before: State, after: State) -> Bool {
  all_added_samples(before, after, (key, sample) => {
    beach = after.beaches.get(beach_of(key)) else return false
    sample.qualifier != :greater_than
      or sample.was_held_too_long(beach.standard)
      or beach.water.advisory is none
      or beach.water.resample_after >= sample.taken_at
  })
}

// This both raises an advisory and keeps one from being lifted.
pub fn high_means_leave_advisories(before: State, after: State) -> Bool {
  after.beaches.all_changes(before.beaches, (_, old_beach, new_beach) => {
    beach = new_beach else return true
    old_beach?.water == beach.water or not has_high_mean(beach) or beach.water.advisory is not none
  })
}

// If it's the mean that raises one, a resample has to be newer than every sample in that mean. A
// window that was due to move may have had a high mean that's never saved, and that's left to
// `only_high_means_are_blamed`.
pub fn advisories_have_causes(before: State, after: State, now: Moment) -> Bool {
  after.beaches.all_changes(before.beaches, (id, old_beach, new_beach) => {
    beach = new_beach else return true
    advisory = beach.water.advisory else return true
    if old_beach?.water.advisory is some(standing) { return advisory == standing }

    match advisory.cause {
      :single_sample => adds_sample(before, after, id, sample => is_valid_high(sample, beach))
      :geometric_mean if old_beach is some(was) and was.is_window_due(now) => true
      :geometric_mean => has_high_mean(beach)
        and beach.water.window is some(window)
        and beach.water.resample_after >= window.newest
      :resample_voided => after.voidings.size() > before.voidings.size()
        and after.lacks_resample(id, beach)
        and not has_high_mean(beach)
        and advisory.raised_at == now
        and old_beach?.water.resample_after == beach.water.resample_after
    }
  })
}

pub fn resample_times_never_go_back(before: State, after: State) -> Bool {
  after.beaches.all_changes(before.beaches, (_, old_beach, new_beach) => {
    was = old_beach else return true
    beach = new_beach else return true
    beach.water.resample_after >= was.water.resample_after
  })
}

pub fn only_resamples_lift_advisories(before: State, after: State) -> Bool {
  after.beaches.all_changes(before.beaches, (id, old_beach, new_beach) => {
    was = old_beach else return true
    was.water.advisory is none
      or new_beach?.water.advisory is not none
      or adds_sample(before, after, id, sample => is_clean_resample(sample, was))
  })
}

// A change that adds or voids a valid sample, or touches a beach's window or its advisory, leaves
// the beach with the true window of all the samples that it has, and under advisory if their true
// mean is over the limit. This is only proved, since checking it would work out each mean twice.
pub spec fn means_are_true(before: State, after: State, now: Moment) -> Bool {
  every id: Text {
    if after.beaches.row(id) is some(beach) and not leaves_water_alone(before, after, id, beach) {
      samples = after.samples_at(id)
      is_window_of(beach.water.window, in_window(samples, beach.standard, now))
        and (beach.water.advisory is not none or not is_mean_high(samples, beach.standard, now))
    }
  }
}

// A new advisory that blames the mean is dated when the true mean was over the limit, with or
// without the change's sample, and a resample has to be newer than every sample in that mean.
pub spec fn only_high_means_are_blamed(before: State, after: State, now: Moment) -> Bool {
  every id: Text {
    if before.beaches.row(id)?.water.advisory is none
        and after.beaches.row(id) is some(beach)
        and beach.water.advisory is some(advisory)
        and advisory.cause is :geometric_mean {
      advisory.raised_at <= now
        and (waits_on_high_mean(beach, before.samples_at(id), advisory.raised_at)
          or waits_on_high_mean(beach, after.samples_at(id), advisory.raised_at))
    }
  }
}

spec fn is_mean_high(samples: [Sample], standard: Standard, now: Moment) -> Bool {
  has_mean_over(in_window(samples, standard, now), standard.mean_limit.units)
}

spec fn waits_on_high_mean(beach: Beach, samples: [Sample], at: Moment) -> Bool {
  is_mean_high(samples, beach.standard, at)
    and in_window(samples, beach.standard, at).all(it => it.taken_at <= beach.water.resample_after)
}

spec fn leaves_water_alone(before: State, after: State, id: Str, beach: Beach) -> Bool {
  was = before.beaches.row(id) else return false
  was.water.window == beach.water.window
    and was.water.advisory == beach.water.advisory
    and every key: SampleKey {
      if beach_of(key) == id
          and after.samples.row(key) is some(sample)
          and before.samples.row(key) != sample {
        was_held_too_long(sample, beach.standard)
      }
    }
}

// So a sample that's sent twice counts once, and a void one that's sent again stays void. A bottle
// is only saved again to correct the reading time of one that's void.
pub spec fn has_each_bottle_once(state: State) -> Bool {
  every key: SampleKey {
    every bottle: Int {
      if bottle != bottle_of(key)
          and state.samples.row(key) is some(sample)
          and state.samples.row(with_bottle(key, bottle)) is some(other)
          and other.count == sample.count
          and other.qualifier == sample.qualifier {
        other.read_at != sample.read_at and (other.is_void() or sample.is_void())
      }
    }
  }
}

// So no beach stays open on a resample that's void.
pub spec fn reopened_beaches_have_resamples(state: State) -> Bool {
  every id: Text {
    if state.beaches.row(id) is some(beach)
        and beach.water.advisory is none
        and state.has_had_advisory(id, beach) {
      state.has_resample(id, beach)
    }
  }
}

// What those proofs need to know of the rows that a change doesn't touch.
pub spec fn is_consistent(state: State) -> Bool {
  state.has_samples_by_time()
    and every key: SampleKey {
      if state.samples.row(key) is not none {
        state.instruments.row(instrument_of(key))?.beach == beach_of(key)
      }
    }
    and every id: Text {
      if state.instruments.row(id) is some(instrument) {
        state.beaches.row(instrument.beach) is not none
      }
    }
}

fn has_high_mean(beach: Beach) -> Bool {
  beach.water.window is some(window) and window.mean > beach.standard.mean_limit
}

// This and `is_clean_resample` repeat `Sample.verdict` on purpose. These rules check the code that
// calls it, so if they called it too, one slip would change both.
fn is_valid_high(sample: Sample, beach: Beach) -> Bool {
  limit = beach.standard.single_sample_limit
  sample.is_valid(beach.standard)
    and sample.qualifier != :less_than
    and (sample.count > limit or (sample.count == limit and sample.qualifier == :greater_than))
}

fn is_clean_resample(sample: Sample, beach: Beach) -> Bool {
  sample.is_valid(beach.standard)
    and sample.qualifier != :greater_than
    and sample.count <= beach.standard.single_sample_limit
    and sample.taken_at > beach.water.resample_after
}

// Whether the change gives the beach a sample that `matches`.
fn adds_sample(before: State, after: State, beach_id: Str, matches: fn(Sample) -> Bool) -> Bool {
  not all_added_samples(
    before,
    after,
    (key, sample) => beach_of(key) != beach_id or not matches(sample),
  )
}

// Whether `rule` holds of each sample that the change adds. It isn't asked about one that's voided.
fn all_added_samples(before: State, after: State, rule: fn(SampleKey, Sample) -> Bool) -> Bool {
  after.samples.all_changes(before.samples, (key, old_sample, new_sample) => {
    sample = new_sample else return true
    old_sample is not none or rule(key, sample)
  })
}
