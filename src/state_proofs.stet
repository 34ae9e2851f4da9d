// Why a walk over a range of keys finds all of a beach's samples that count.
part of state

type SampleRow = (SampleKey, Sample)

spec fn rows_since(rows: [SampleRow], beach_id: Str, since: Moment) -> [SampleRow] {
  rows.filter(it => it.0.0 == beach_id and it.0.1 >= since)
}

pub spec fn walk_start(beach_id: Str, since: Moment) -> store.Prefix<SampleKey> {
  (beach_id, since)
}

pub proof fn keys_go_by_time(beach_id: Str, since: Moment) {
  claim every key: SampleKey {
    if key.0 == beach_id {
      walk_start(beach_id, since).follows(key) == (key.1 < since)
        and walk_start(beach_id, since).covers(key) == (key.1 == since)
    }
  } by {
    if key.0 == beach_id { key_goes_by_time(key, beach_id, since) }
  }
}

proof fn key_goes_by_time(key: SampleKey, beach_id: Str, since: Moment) {
  require key.0 == beach_id
  claim walk_start(beach_id, since).follows(key) == (key.1 < since)
  claim walk_start(beach_id, since).covers(key) == (key.1 == since)
}

proof fn are_rows_since(rows: [SampleRow], state: State, beach_id: Str, since: Moment) {
  spec wanted = rows_since(state.samples.entries(), beach_id, since)

  require rows.strictly_sorted((a, b) => a.0 < b.0)
  require every (key, sample) in rows {
    key.0 == beach_id and key.1 >= since and state.samples.row(key) == sample
  }

  require every key: SampleKey {
    if key.0 == beach_id and key.1 >= since and state.samples.row(key) is some(sample) {
      rows.has((key, sample))
    }
  }

  claim rows == wanted

  prove state.samples.entries().strictly_sorted((a, b) => a.0 < b.0)
  same_members_sorted(rows, wanted, (a, b) => a.0 < b.0)
}

proof fn older_rows_never_count(rows: [SampleRow], beach_id: Str, now: Moment) {
  spec recent = rows_since(rows, beach_id, now - window_length).map(it => it.1)
  spec all = rows.filter(it => it.0.0 == beach_id).map(it => it.1)
  claim if every (key, sample) in rows { sample.taken_at == key.1 } {
    every limits: Standard {
      in_window(recent, limits, now) == in_window(all, limits, now)
    }
  }

  if rows.size > 0 { older_rows_never_count(rows[..rows.size - 1], beach_id, now) }
}
