// A sample as it's shown in JSON.
import json { Json }
import ./sample { Qualifier, Sample }
import ./sample_id { SampleId }
import ./sample_key { SampleKey, bottle_of, instrument_of, taken_at_of }
import ./standard { Count, Standard }
import ./state { State }

pub data VoidView { by: Text, at: Moment, reason: Text }

pub data SampleView {
  id: SampleId,
  instrument: Text,
  count: Count,
  qualifier: Qualifier?,
  taken_at: Moment,
  read_at: Moment,
  is_valid: Bool,  // In the JSON, this says only that it was read in time, even if it's void.
  is_below_detection: Bool,
  is_void: Bool,
  void: VoidView?? = none,  // It's left out for instruments.
}

pub SampleView is Json { writes_null = true }

pub fn instrument_view(key: SampleKey, sample: Sample, standard: Standard) -> SampleView {
  SampleView {
    id: SampleId {
      instrument: instrument_of(key),
      taken_at: taken_at_of(key),
      bottle: bottle_of(key),
    },
    instrument: instrument_of(key),
    count: sample.count,
    qualifier: sample.qualifier,
    taken_at: sample.taken_at,
    read_at: sample.read_at,
    is_valid: not sample.was_held_too_long(standard),
    is_below_detection: sample.is_below_detection(),
    is_void: sample.is_void(),
  }
}

pub fn staff_view(state: State, key: SampleKey, sample: Sample, standard: Standard) -> SampleView {
  void = sample.voiding.map(number => {
    voiding = state.voidings.get(number) else panic("a voiding is kept for good")
    VoidView { by: voiding.by, at: voiding.at, reason: voiding.reason }
  })

  SampleView { ..instrument_view(key, sample, standard), void: some(void) }
}
