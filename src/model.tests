// Runs generated actions on the whole server and on a plain version of its rules. This covers what
// lies past the proofs: reading a request, the job's timing, the JSON and the page.
import json
import time
import server/scenarios { anonymous, move_clock, power_loss, start, wait }
import ./scenes { add_sonde, log_in, now, with_cove }
import ./standard { Tenths }
import ./status { Status }

with scenarios

// A plain version of NOTES.md for one beach, whose limits are 150, 40 and 4 hours. Times are in
// hours from the start.
data Reading { hour: Int, counts_as: F64 }

type Model {
  readings: List<Reading> = [],
  hour: Int = 0,
  cause: Text = "",
  resample_after: Int = -9_999,
  decided: Status = :open,
}

fn Model.recent(self) -> List<Reading> { @readings.filter(it => @hour - it.hour < 720) }

fn Model.mean(self) -> F64? {
  recent = @recent()
  if recent.is_empty() { return none }
  (recent.sum(it => it.counts_as.ln()) / F64(recent.size)).exp()
}

fn Model.is_mean_high(self) -> Bool { @mean() is some(mean) and mean > 40.000_001 }

fn Model.raise_if_mean_is_high(edit self) {
  if @cause != "" or not @is_mean_high() { return }
  @cause = "geometric_mean"
  for reading in @recent() { @resample_after = max(@resample_after, reading.hour) }
}

fn Model.pass(edit self, hours: Int) {
  for _ in 0..hours {
    @hour += 1
    @raise_if_mean_is_high()
  }
}

fn Model.warn(edit self, hour: Int) {
  if @cause == "" { @cause = "single_sample" }
  @resample_after = max(@resample_after, hour)
}

fn Model.take_in(edit self, reading: Reading) {
  @readings.push(reading)
  if reading.counts_as > 150.0 {
    @warn(reading.hour)
  } else if reading.hour > @resample_after and @hour - reading.hour < 720 and not @is_mean_high() {
    @cause = ""
  }

  @raise_if_mean_is_high()
}

fn Model.expect_published(self, start_time: Moment) {
  beach = anonymous().get("/beaches/lake")
  status: Status = if @decided is :open and @cause != "" { :advisory } else { @decided }
  expect beach.text_at("status") == status.name
  expect anonymous().get("/").body.contains("class=\"{status.name}\"><h2>Lake<")
  expect @cause
    == if beach.json_at("advisory") == "null" { "" } else { beach.text_at("advisory.cause") }
  if @cause != "" {
    expect beach.json_at("advisory.resample_after")
      == json.encode(start_time + 1h * @resample_after)
  }

  expect beach.int_at("samples_in_mean") == @recent().size

  // It's rounded up to a tenth.
  rounded = @mean().map(mean => ((mean * 10.0 - 0.000_001).ceil() / 10.0).to_fixed(1))
  expect beach.json_at("geometric_mean") == (rounded else "null")
}

table Level  | count: Int {
  undetected | 0
  low        | 12
  at_limit   | 150
  high       | 151
}

table Age | hours: Int {
  fresh   | 6
  late    | 9
  old     | 400
  older   | 500
  expired | 721
  too_old | 2_160
}

table Source | detection_limit: Int {
  sonde      | 10
  sampler    | 20
}

type Action =
  | post(Source, Level, Age)
  | post_held(Source, Level)
  | use_quota(Source, Age)  // It fills that day with samples that were held too long.
  | post_next_door
  | decide(Status)
  | pass(Age)
  | pass_unnoticed(Age)  // The next action comes before the job has run.
  | crash

type Actions = List<Action> where it.size <= 14

test "what's published agrees with a plain version of the rules" (actions: Actions) {
  set_time_limit(120s)
  compare_with_model(actions)
}

// Actions that are drawn freely seldom leave an open beach whose mean is about to rise.
test "it also agrees when only an old count holds the mean down" (
  level: Level,
  gap: Age,
  is_noticed: Bool,
  next: (Level, Age),
) {
  set_time_limit(120s)
  compare_with_model([
    :post(:sonde, :undetected, :old),
    :post(:sonde, :at_limit, :late),
    :post(:sonde, level, :fresh),
    if is_noticed { :pass(gap) } else { :pass_unnoticed(gap) },
    :post(:sonde, next.0, next.1),
  ])
}

// Nor do they often post on a day whose quota is used, while an advisory stands.
test "it also agrees when an instrument has used its quota" (
  level: Level,
  age: Age,
  next: (Level, Age),
) {
  set_time_limit(120s)
  compare_with_model([
    :post(:sonde, :undetected, :older),
    :post(:sonde, :high, :old),
    :use_quota(:sonde, age),
    :post(:sonde, level, age),
    :post(:sampler, next.0, next.1),
  ])
}

test "it also agrees on any bottles that were taken together" (bottles: [(Source, Level); 5]) {
  set_time_limit(120s)
  earlier: List<Action> = [:post(:sonde, :undetected, :older), :post(:sonde, :high, :old)]
  compare_with_model(earlier + bottles.map(it => Action.post(it.0, it.1, :fresh)))
}

fn compare_with_model(actions: [Action]) {
  with_cove((admin, next_door) => {
    standard = `{"single_sample_limit":150,"mean_limit":40,"holding_minutes":240}`
    _ = admin.post("/beaches", "\{\"id\":\"lake\",\"name\":\"Lake\",\"standard\":{standard}}")
    sondes = Source.all.map(it => add_sonde(admin, "lake", it.name, it.detection_limit))
    start_time = now() - 1m
    var model = Model {}, used = Map<(Int, time.Date), Int>()

    // Whether each saved bottle was held too long, by its instrument, hour and count.
    var saved = Map<(Int, Int, Int), Bool>()

    // This lags behind the model until the job has run. A high count that gets in first is saved.
    var has_published_advisory = false

    for action in actions {
      match action {
        :post(source, level, _) | :post_held(source, level) => {
          is_held = action is :post_held(_, _)
          hour = model.hour - if action is :post(_, _, age) { age.hours } else { 7 }
          held = if is_held { 5h } else { 4h }
          taken_at = start_time + 1h * hour
          bottle = (Int(source), hour, level.count)
          day = (Int(source), time.date(taken_at))
          is_high = level is :high and not is_held
          is_past_quota = (used.get(day) else 0) >= 300 or model.hour - hour >= 90 * 24
          reply = sondes[Int(source)].post(Tenths.units(level.count * 10), taken_at, held)
          if saved.get(bottle) is some(was_held) {
            expect reply.status() == if was_held == is_held { 200 } else { 409 }
          } else if is_past_quota and not is_high {
            expect reply.status() == 409
          } else if is_past_quota and has_published_advisory {
            expect reply.status() == 202
            model.warn(hour)
          } else {
            expect reply.status() == 201
            used.increment(day)
            saved[bottle] = is_held
            counts_as = if level.count < source.detection_limit {
              source.detection_limit / 2
            } else {
              level.count
            }

            if not is_held { model.take_in(Reading { hour, counts_as: F64(counts_as) }) }
          }
        }
        :use_quota(_, :too_old) => {}
        :use_quota(source, age) => {
          taken_at = start_time + 1h * (model.hour - age.hours)
          edit count = used.get_or_insert((Int(source), time.date(taken_at)), 0)
          while count < 300 {
            count += 1
            expect sondes[Int(source)].post(0, taken_at + 1ms * count, held: 5h).status() == 201
          }
        }
        :post_next_door => expect next_door.post(9_000, now() - 2h).status() is 200 | 201
        :decide(status) => {
          _ = log_in("admin").put("/beaches/lake/decision", "\{\"status\":\"{status.name}\"}")
          model.decided = status
        }
        :pass(age) | :pass_unnoticed(age) => {
          move_clock(1h * age.hours)
          model.pass(age.hours)
          if action is :pass_unnoticed(_) { continue }
        }
        :crash => {
          power_loss()
          start([])
        }
      }

      wait(3s)
      model.expect_published(start_time)
      has_published_advisory = model.cause != ""
    }
  })
}
