// The rules that every change to the stored data has to pass. `State.rules` lists them.
import ./state { Beach, State }
import ./window { Sample }

pub fn keeps_samples(before: State, after: State) -> Bool {
  after.samples.all_old_rows(before.samples, _ => false)
}

pub fn high_samples_leave_advisories(before: State, after: State) -> Bool {
  after.samples.all_changes(before.samples, (key, _, new_sample) => {
    sample = new_sample else return true
    beach = after.beaches.get(key.0) else return false
    is_high = sample.is_valid(beach.standard) and sample.count > beach.standard.single_sample_limit
    not is_high
      or (beach.water.advisory is not none and beach.water.resample_after >= sample.taken_at)
  })
}

pub fn resample_times_never_go_back(before: State, after: State) -> Bool {
  after.beaches.all_changes(before.beaches, (_, old_beach, new_beach) => {
    was = old_beach else return true
    beach = new_beach else return true
    beach.water.resample_after >= was.water.resample_after
  })
}

pub fn only_resamples_lift_advisories(before: State, after: State) -> Bool {
  after.beaches.all_changes(before.beaches, (id, old_beach, new_beach) => {
    was = old_beach else return true
    was.water.advisory is none
      or new_beach?.water.advisory is not none
      or adds_sample(before, after, id, sample => is_clean_resample(sample, was))
  })
}

fn is_clean_resample(sample: Sample, beach: Beach) -> Bool {
  sample.is_valid(beach.standard)
    and sample.count <= beach.standard.single_sample_limit
    and sample.taken_at > beach.water.resample_after
}

// Whether the change gives the beach a sample that `matches`.
fn adds_sample(before: State, after: State, beach_id: Str, matches: fn(Sample) -> Bool) -> Bool {
  adds_none = after.samples.all_changes(before.samples, (key, _, new_sample) => {
    sample = new_sample else return true
    key.0 != beach_id or not matches(sample)
  })

  not adds_none
}
