// Why a walk over a range of keys finds all of a beach's samples that count.
part of state

type SampleRow = (SampleKey, Sample)

spec fn rows_since(rows: [SampleRow], beach_id: Str, since: Moment) -> [SampleRow] {
  rows.filter(((key, _)) => beach_of(key) == beach_id and taken_at_of(key) >= since)
}

pub spec fn walk_start(beach_id: Str, since: Moment) -> store.Prefix<SampleKey> {
  (beach_id, since)
}

pub proof fn keys_go_by_time(beach_id: Str, since: Moment) {
  claim every key: SampleKey {
    if beach_of(key) == beach_id {
      walk_start(beach_id, since).follows(key) == (taken_at_of(key) < since)
        and walk_start(beach_id, since).covers(key) == (taken_at_of(key) == since)
    }
  } by {
    if beach_of(key) == beach_id { key_goes_by_time(key, beach_id, since) }
  }
}

proof fn key_goes_by_time(key: SampleKey, beach_id: Str, since: Moment) {
  require beach_of(key) == beach_id
  claim walk_start(beach_id, since).follows(key) == (taken_at_of(key) < since)
  claim walk_start(beach_id, since).covers(key) == (taken_at_of(key) == since)
}

proof fn are_rows_since(rows: [SampleRow], state: State, beach_id: Str, since: Moment) {
  spec wanted = rows_since(state.samples.entries(), beach_id, since)

  require rows.strictly_sorted(((key, _), (next_key, _)) => key < next_key)
  require every (key, sample) in rows {
    beach_of(key) == beach_id and taken_at_of(key) >= since and state.samples.row(key) == sample
  }

  require every key: SampleKey {
    if beach_of(key) == beach_id
        and taken_at_of(key) >= since
        and state.samples.row(key) is some(sample) {
      rows.has((key, sample))
    }
  }

  claim rows == wanted

  prove state.samples.entries().strictly_sorted(((key, _), (next_key, _)) => key < next_key)
  same_members_sorted(rows, wanted, ((key, _), (next_key, _)) => key < next_key)
}

proof fn older_rows_never_count(rows: [SampleRow], beach_id: Str, now: Moment) {
  spec recent = rows_since(rows, beach_id, now - window_length).map(((_, sample)) => sample)
  spec all = rows.filter(((key, _)) => beach_of(key) == beach_id).map(((_, sample)) => sample)
  claim if every (key, sample) in rows { sample.taken_at == taken_at_of(key) } {
    every limits: Standard {
      in_window(recent, limits, now) == in_window(all, limits, now)
    }
  }

  if rows.size > 0 { older_rows_never_count(rows[..rows.size - 1], beach_id, now) }
}
