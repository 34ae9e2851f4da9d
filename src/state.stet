// The stored data, and the rules that every change to it has to pass.
part state_proofs

import time
import server/saved_state { Tx }
import server/store
import ./advisory { Water }
import ./rules
import ./sample { DetectionLimit, Sample, window_length }
import ./sample_key { SampleKey, Sampling, beach_of, instrument_of, sampling_of, taken_at_of }
import ./sample_spec { is_clean, is_high, is_valid, was_held_too_long }
import ./standard { Standard }
import ./status { Decision, Status, status_of }
import ./window { RiseSearch, Tally, Window, in_window, is_window_of }

// Staff choose a beach's id, and it appears in paths.
pub type BeachId = Text
  where 1 <= it.size <= 60 and it.bytes.all(c => c is 'a'..='z' | '0'..='9' | '-'),
    "must be 1 to 60 lower-case letters, digits and hyphens"

pub type Name = Text
  where not it.is_blank() and it.char_count() <= 100, "must be 1 to 100 characters"

pub data Beach {
  name: Name,
  standard: Standard,
  water: Water = Water {},
  decision: Decision? = none,
}

pub fn Beach.status(self) -> Status { status_of(@decision, @water) }

// When the oldest sample in a beach's mean turns thirty days old. It's rounded up, since the time
// of a change is in whole milliseconds, and mustn't fall just short of it.
pub fn Beach.window_moves_at(self) -> Moment? {
  claim (result is none) == (@water.window is none)

  // Sums of times stop at the end of their range, so this is for samples up to the year 10,000.
  claim if result is some(due)
      and @water.window is some(window)
      and window.oldest.seconds() < 1 << 38 {
    0 <= due.micros() - window.oldest.micros() - 30 * 24 * 3_600_000_000 < 1_000
  }

  ((try @water.window).oldest + window_length).round_up(1ms)
}

pub fn Beach.is_window_due(self, now: Moment) -> Bool {
  @water.window is some(window) and now - window.oldest >= window_length
}

pub data BeachIndexes { window_moves: store.Due }

BeachIndexes is store.Indexes<Text, Beach> {
  fn add_keys(edit self, _id: Text, beach: Beach) { @window_moves.add(beach.window_moves_at()) }
}

// A sonde or a field sampler. Its id is the team that its key belongs to, in server/api_keys.
pub data Instrument {
  beach: Text,
  name: Name,
  detection_limit: DetectionLimit,
  revoked_at: Moment? = none,
}

pub data InstrumentIndexes { beach: store.Index<Text>, active_at_beach: store.Index<Text> }

InstrumentIndexes is store.Indexes<Text, Instrument> {
  fn add_keys(edit self, _id: Text, instrument: Instrument) {
    @beach.add(instrument.beach)
    if instrument.revoked_at is none { @active_at_beach.add(instrument.beach) }
  }
}

// Version 1 of the keys had room for only one bottle.
fn first_bottle(sampling: Sampling) -> SampleKey? {
  (beach_id, taken_at, instrument_id) = sampling
  (beach_id, taken_at, instrument_id, 0)
}

pub data SampleIndexes { instrument_day: store.Index<(Text, time.Date)> }

SampleIndexes is store.Indexes<SampleKey, Sample> {
  fn add_keys(edit self, key: SampleKey, sample: Sample) {
    @instrument_day.add((instrument_of(key), time.date(sample.taken_at)))
  }
}

pub type Reason = Text
  where not it.is_blank() and it.char_count() <= 500, "must be 1 to 500 characters, and not blank"

// One call that voided samples, which may be many. `by` is the account's name, since the account
// may be removed.
pub data Voiding { by: Text, at: Moment, reason: Reason }

pub type State {
  pub beaches: store.Table<Text, Beach, store.InMemory, BeachIndexes> = store.Table(),
  pub instruments: store.Table<Text, Instrument, store.InMemory, InstrumentIndexes> = store.Table(),
  pub samples: store.Table<SampleKey, Sample, store.InMemory, SampleIndexes> = store.Table(),
  pub voidings: store.Table<Int, Voiding> = store.Table(),  // They're numbered from 0.

  // Counts the changes to a table, by its name. It's a row so that other saves don't wake the
  // streams that watch it.
  versions: store.Table<Text, Int> = store.Table(),
}

pub State is store.Tables { samples as store.key_version(2, by: first_bottle) }

pub const database = saved_state.Database<State>.new()

pub fn State.beaches_version(self) -> Int { @versions.get("beaches") else 0 }

// Every sample that was ever saved for the beach.
pub spec fn State.samples_at(self, beach_id: Str) -> [Sample] {
  @samples.entries().filter(((key, _)) => beach_of(key) == beach_id).map(((_, sample)) => sample)
}

pub spec fn State.has_samples_by_time(self) -> Bool {
  every key: SampleKey {
    if @samples.row(key) is some(sample) { sample.taken_at == taken_at_of(key) }
  }
}

// Bottles that were filled together are told apart by their counts and signs. This finds the one
// that a post repeats, or else one that it contradicts by its `read_at`, unless that's void.
pub fn State.find_bottle(self, sampling: Sampling, posted: Sample) -> (SampleKey, Sample)? {
  claim (result is not none) == any key: SampleKey {
    sampling_of(key) == sampling
      and @samples.row(key) is some(saved)
      and saved.count == posted.count
      and saved.qualifier == posted.qualifier
      and (saved.read_at == posted.read_at or saved.voiding is none)
  }

  rows = @samples.all().under(sampling).to_list()
  rows.first_where(
    ((_, saved)) => saved.has_same_result(posted) and saved.read_at == posted.read_at
  ) else rows.first_where(((_, saved)) => saved.has_same_result(posted) and not saved.is_void())
}

// What the beach's last thirty days come to. No walk over a beach's samples may gather them in a
// list, since a full server has no memory for that.
pub fn State.window_at(self, beach_id: Str, standard: Standard, now: Moment) -> Window? {
  // It misses no sample that counts, and has none twice or from another beach.
  claim if @has_samples_by_time() {
    is_window_of(result, in_window(@samples_at(beach_id), standard, now))
  }

  proof older_rows_never_count(@samples.entries(), beach_id, now)

  @tally(beach_id, standard, now).window()
}

// The first time since the beach's window was saved that its mean seems to have gone over the
// limit.
pub fn State.missed_rise(self, beach_id: Str, beach: Beach, now: Moment) -> Moment? {
  claim if result is some(rose_at) { rose_at <= now and beach.is_window_due(now) }

  if not beach.is_window_due(now) { return none }

  oldest = (try beach.water.window).oldest
  var search = RiseSearch()
  for row in @samples.all().under(beach_id).from((beach_id, oldest)).reversed() {
    search.add(row.value(), beach.standard)
  }

  search.first_rise(until: now)
}

// A lifted advisory leaves no record of its own. But each moves `resample_after` past the epoch,
// unless an earlier build raised it for a high count from a reset clock, and that count is kept.
pub spec fn State.has_had_advisory(self, beach_id: Str, beach: Beach) -> Bool {
  beach.water.resample_after > Moment.epoch() or any key: SampleKey {
    beach_of(key) == beach_id
      and @samples.row(key) is some(sample)
      and not was_held_too_long(sample, beach.standard)
      and is_high(sample, beach.standard.single_sample_limit)
  }
}

spec fn State.is_resample(self, key: SampleKey, beach_id: Str, beach: Beach) -> Bool {
  beach_of(key) == beach_id
    and taken_at_of(key) > beach.water.resample_after
    and @samples.row(key) is some(sample)
    and is_valid(sample, beach.standard)
    and is_clean(sample, beach.standard.single_sample_limit)
}

pub spec fn State.has_resample(self, beach_id: Str, beach: Beach) -> Bool {
  any key: SampleKey { @is_resample(key, beach_id, beach) }
}

// Whether the beach has had an advisory, and has no sample left that could have lifted it.
pub fn State.lacks_resample(self, beach_id: Str, beach: Beach) -> Bool {
  claim result == (@has_had_advisory(beach_id, beach) and not @has_resample(beach_id, beach))

  resample_after = beach.water.resample_after
  limit = beach.standard.single_sample_limit
  proof keys_go_by_time(beach_id, resample_after)
  for row in @samples.all().under(beach_id).after((beach_id, resample_after)) {
    invariant every key: SampleKey {
      if @is_resample(key, beach_id, beach) { _rest.rows_left().has(key) }
    }

    sample = row.value()
    if sample.verdict(limit) is :clean and sample.is_valid(beach.standard) { return false }
  }

  if resample_after > Moment.epoch() { return true }

  // Only data from earlier builds needs this search. They believed a clock that was reset, so a
  // high count dated at or before the epoch raised an advisory and left `resample_after` where it
  // was. It did so even if it has been voided since.
  @samples.all().under(beach_id).any(row => {
    sample = row.value()
    not sample.was_held_too_long(beach.standard) and sample.verdict(limit) is :high
  })
}

fn State.tally(self, beach_id: Str, standard: Standard, now: Moment) -> Tally {
  spec recent = rows_since(@samples.entries(), beach_id, now - window_length)
  claim result.counted == in_window(recent.map(((_, sample)) => sample), standard, now)

  since = now - window_length
  proof keys_go_by_time(beach_id, since)
  var tally = Tally()
  spec var rows: [SampleRow] = []
  for row in @samples.all().under(beach_id).from((beach_id, since)) {
    invariant tally.counted == in_window(rows.map(((_, sample)) => sample), standard, now)
    invariant rows.strictly_sorted(((key, _), (next_key, _)) => key < next_key)
    invariant every (key, sample) in rows {
      beach_of(key) == beach_id and taken_at_of(key) >= since and @samples.row(key) == sample
    }

    invariant every key: SampleKey {
      if beach_of(key) == beach_id
          and taken_at_of(key) >= since
          and @samples.row(key) is some(sample) {
        rows.has((key, sample)) or _rest.rows_left().has(key)
      }
    }

    invariant every (key, _) in rows {
      every later: SampleKey {
        if _rest.rows_left().has(later) { key < later }
      }
    }

    found = row.value()
    if found.is_in_window(standard, now) { tally.add(found) }
    spec rows = rows + [(row.key(), found)]
  }

  proof are_rows_since(rows, self, beach_id, since)
  tally
}

pub State is saved_state.Stored {
  keeps_members = true

  fn add_to_change(before: State, edit after: State, edit _tx: Tx) {
    is_unchanged = after.beaches.all_changes(before.beaches, (_, _, _) => false)
    if not is_unchanged { after.versions.put("beaches", before.beaches_version() + 1) }
  }

  // These run after every change, and are proved of every route and job.
  fn rules(before: State, after: State, edit tx: Tx) {
    kept_samples = tx.keeps_rule(
      "a sample is never removed, and changes only by being voided",
      rules.keeps_samples(before, after),
    )
    proved require kept_samples

    kept_voidings = tx.keeps_rule(
      "who voided a sample, when and why are kept for good",
      rules.keeps_voidings(before, after, tx.now),
    )
    proved require kept_voidings

    kept_source = tx.keeps_rule(
      "a sample is saved under its time and the beach of an instrument that isn't revoked",
      rules.samples_come_from_working_instruments(before, after),
    )
    proved require kept_source

    kept_quotas = tx.keeps_rule(
      "a sample is within its instrument's quota, or raises an advisory",
      rules.samples_are_within_quotas(before, after, tx.now),
    )
    proved require kept_quotas

    kept_instruments = tx.keeps_rule(
      "an instrument changes only by being revoked",
      rules.instruments_are_only_revoked(before, after),
    )
    proved require kept_instruments

    kept_beaches =
      tx.keeps_rule("an instrument's beach exists", rules.instruments_have_beaches(before, after))
    proved require kept_beaches

    kept_limits = tx.keeps_rule(
      "a beach's name and limits never change",
      rules.keeps_names_and_limits(before, after),
    )
    proved require kept_limits

    kept_decisions = tx.keeps_rule(
      "a decision stands until another, which is a change of its own",
      rules.decisions_stand(before, after, tx.now),
    )
    proved require kept_decisions

    kept_held = tx.keeps_rule(
      "a sample that was held too long leaves its beach as it was",
      rules.held_samples_change_nothing(before, after),
    )
    proved require kept_held

    kept_raised = tx.keeps_rule(
      "a valid sample over the limit leaves an advisory",
      rules.high_samples_leave_advisories(before, after, tx.now),
    )
    proved require kept_raised

    kept_standing = tx.keeps_rule(
      "a valid result of greater than N holds an advisory",
      rules.greater_than_results_hold_advisories(before, after),
    )
    proved require kept_standing

    kept_mean = tx.keeps_rule(
      "a mean over the limit leaves an advisory",
      rules.high_means_leave_advisories(before, after),
    )
    proved require kept_mean

    kept_cause = tx.keeps_rule(
      "only a high sample, a high mean or a voided resample raises an advisory",
      rules.advisories_have_causes(before, after, tx.now),
    )
    proved require kept_cause

    kept_in_order = tx.keeps_rule(
      "the time that a resample has to follow never goes back",
      rules.resample_times_never_go_back(before, after),
    )
    proved require kept_in_order

    kept_lifted = tx.keeps_rule(
      "only a clean resample lifts an advisory",
      rules.only_resamples_lift_advisories(before, after),
    )
    proved require kept_lifted

    // Only tests may skip the proof (package.stet).
    if not tx.skips_proof {
      proved require if rules.has_each_bottle_once(before) { rules.has_each_bottle_once(after) }
      proved require if rules.is_consistent(before) { rules.is_consistent(after) }
      proved require if rules.is_consistent(before) { rules.means_are_true(before, after, tx.now) }
      proved require if rules.is_consistent(before) {
        rules.only_high_means_are_blamed(before, after, tx.now)
      }

      proved require if rules.is_consistent(before)
          and rules.reopened_beaches_have_resamples(before) {
        rules.reopened_beaches_have_resamples(after)
      }
    }
  }
}

pub proof fn new_state_is_consistent() {
  claim rules.is_consistent(State {}) and rules.has_each_bottle_once(State {})
  claim rules.reopened_beaches_have_resamples(State {})
}
