// A plain version of the rules, for one beach whose limits are 150, 40 and 4 hours. Times are in
// hours from the start. comparison.tests checks the server against it, so it calls none of the
// server's code.
import time
import ./status { Status }

pub data Reading { hour: Int, counts_as: F64, is_clean: Bool }
pub data Bottle { source: Source, hour: Int, sign: Sign = :plain, count: Int, is_held: Bool }
pub data Saved { id: Text, bottle: Bottle, is_void: Bool = false }

pub type Sign = plain | less | greater

pub table Source | detection_limit: Int {
  sonde          | 10
  sampler        | 20
}

// The least and the most that the water could have had.
fn Bottle.range(self) -> (F64, F64) {
  count = F64(@count)
  match @sign {
    :plain => (count, count)
    :less => (0.0, count - 0.01)
    :greater => (count + 0.01, F64.infinity())
  }
}

pub fn hours_held(is_held: Bool) -> Int {
  if is_held { 5 } else { 4 }
}

fn Bottle.is_high(self) -> Bool { @range().0 > 150.0 }
fn Bottle.is_clean(self) -> Bool { @range().1 <= 150.0 }
fn Bottle.is_valid_high(self) -> Bool { @is_high() and not @is_held }

pub data Model {
  start_time: Moment,
  saved: List<Saved> = [],
  hour: Int = 0,
  cause: Text = "",
  resample_after: Int = -9_999,
  has_been_lifted: Bool = false,
  decided: Status = :open,
  is_full: Bool = false,

  // This lags behind `cause` until the job has run. A high count that gets in first is saved.
  has_published_advisory: Bool = false,
}

pub fn Model.time_of(self, hour: Int) -> Moment { @start_time + 1h * hour }

pub fn Model.status(self) -> Status {
  if @decided is :open and @cause != "" { :advisory } else { @decided }
}

fn Model.readings(self) -> List<Reading> {
  @saved.filter(it => not it.bottle.is_held and not it.is_void).map(it => {
    Bottle { source, hour, sign, count, .. } = it.bottle
    limit = source.detection_limit
    counts_as = match sign {
      :plain => F64(if count < limit { limit / 2 } else { count })
      :less => F64(count) / 2.0
      :greater => F64(count)
    }

    Reading { hour, counts_as, is_clean: it.bottle.is_clean() }
  })
}

pub fn Model.recent(self) -> List<Reading> { @readings().filter(it => @hour - it.hour < 720) }

fn Model.mean(self) -> F64? {
  recent = @recent()
  if recent.is_empty() { return none }
  (recent.sum(it => it.counts_as.ln()) / F64(recent.size)).exp()
}

// It's published rounded up to a tenth.
pub fn Model.rounded_mean(self) -> F64? { ((try @mean()) * 10.0 - 0.000_001).ceil() / 10.0 }

fn Model.is_mean_high(self) -> Bool { @mean() is some(mean) and mean > 40.000_001 }

fn Model.raise_if_mean_is_high(edit self) {
  if @cause != "" or not @is_mean_high() { return }
  @cause = "geometric_mean"
  for reading in @recent() { @resample_after = max(@resample_after, reading.hour) }
}

pub fn Model.pass(edit self, hours: Int) {
  for _ in 0..hours {
    @hour += 1
    @raise_if_mean_is_high()
  }
}

pub fn Model.run_job(edit self) { @has_published_advisory = @cause != "" }

pub fn Model.is_too_old(self, hour: Int) -> Bool { @hour - hour >= 90 * 24 }

// How many more samples the instrument may post for the UTC day that has this hour.
pub fn Model.quota_left(self, source: Source, hour: Int) -> Int {
  day = time.date(@time_of(hour))
  300
    - @saved.count(it => it.bottle.source == source and time.date(@time_of(it.bottle.hour)) == day)
}

pub fn Model.find(self, bottle: Bottle) -> Saved? { @saved.first_where(it => it.bottle == bottle) }

// What an instrument is told.
pub table Answer | status: Int {
  saved          | 201
  repeat         | 200
  only_heeded    | 202
  impossible     | 400
  differs        | 409
  past_quota     | 409
  full           | 507
}

pub fn Model.answer_to(self, bottle: Bottle) -> Answer {
  Bottle { source, hour, sign, count, is_held } = bottle
  hours_ahead = hour + hours_held(is_held) - @hour
  if sign is :greater and count < source.detection_limit { return :impossible }
  if hours_ahead > (if bottle.is_valid_high() { 24 } else { 0 }) { return :impossible }

  reread = Bottle { ..bottle, is_held: not is_held }
  if @find(bottle) is not none { return :repeat }
  if @saved.any(it => it.bottle == reread and not it.is_void) { return :differs }

  is_past_quota = @quota_left(source, hour) <= 0 or @is_too_old(hour)
  if not is_past_quota and not @is_full { return :saved }
  if not bottle.is_valid_high() {
    return if is_past_quota { :past_quota } else { :full }
  }

  if @has_published_advisory { :only_heeded } else { :saved }
}

fn Model.warn(edit self, hour: Int) {
  if @cause == "" { @cause = "single_sample" }
  @resample_after = max(@resample_after, if @is_too_old(hour) { @hour } else { hour })
}

fn Model.take_in(edit self, sample: Saved) {
  @saved.push(sample)
  Bottle { hour, is_held, .. } = sample.bottle
  if is_held { return }

  if sample.bottle.is_high() {
    @warn(hour)
  } else if sample.bottle.sign is :greater and @cause != "" {
    @resample_after = max(@resample_after, hour)
  } else if sample.bottle.is_clean()
      and hour > @resample_after
      and @hour - hour < 720
      and not @is_mean_high() {
    if @cause != "" { @has_been_lifted = true }
    @cause = ""
  }

  @raise_if_mean_is_high()
}

// The server chooses ids, so `new_id` is asked for one if the bottle is saved.
pub fn Model.post(edit self, bottle: Bottle, new_id: fn() -> Text) {
  match @answer_to(bottle) {
    :saved => @take_in(Saved { id: new_id(), bottle })
    :only_heeded => @warn(bottle.hour)
    :repeat | :impossible | :differs | :past_quota | :full => {}
  }
}

// Returns how many were newly voided.
pub fn Model.void(edit self, is_chosen: fn(Saved) -> Bool) -> Int {
  voided = @saved.count(it => is_chosen(it) and not it.is_void)
  for edit sample in @saved {
    if is_chosen(sample) { sample.is_void = true }
  }

  @raise_if_mean_is_high()
  if @cause == ""
      and @has_been_lifted
      and not @readings().any(it => it.is_clean and it.hour > @resample_after) {
    @cause = "resample_voided"
  }

  voided
}

// Returns how many were newly voided, or none if the span is refused.
pub fn Model.void_span(edit self, source: Source, from: Int, until: Int?) -> Int? {
  end = until else Int.max_value()
  if end <= from { return none }
  @void(it => it.bottle.source == source and from <= it.bottle.hour < end)
}
