// The key that a sample is saved under. It's a tuple, because the store can walk a beach's samples
// by a tuple's first parts but not by a record's. Read its parts with these functions, or a
// pattern.

// A sample's beach, when it was taken, and its instrument.
pub type Sampling = (Text, Moment, Text)

// A Sampling, and which of its bottles this is. They're numbered from 0 as they arrive.
pub type SampleKey = (Text, Moment, Text, Int)

pub fn beach_of(key: SampleKey) -> Str { key.0 }
pub fn taken_at_of(key: SampleKey) -> Moment { key.1 }
pub fn instrument_of(key: SampleKey) -> Str { key.2 }
pub fn bottle_of(key: SampleKey) -> Int { key.3 }

pub spec fn sampling_of(key: SampleKey) -> Sampling { (key.0, key.1, key.2) }
pub spec fn with_bottle(key: SampleKey, bottle: Int) -> SampleKey { (key.0, key.1, key.2, bottle) }
