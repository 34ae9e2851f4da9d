// Runs generated actions on the whole server and on the model in model.tests. This covers what
// lies past the proofs: reading a request, the job's timing, the JSON and the page.
import json
import server/scenarios { anonymous, move_clock, power_loss, start, wait }
import ./model { Bottle, Model, Saved, Sign, Source, hours_held }
import ./scenes {
  Sonde, add_sonde, fill_store, free_disk, log_in, mean_at, now, published, resample_after, void,
  void_span, with_cove,
}
import ./standard { Tenths }
import ./status { Status }

with scenarios

table Level   | sign: Sign | count: Int {
  undetected  | :plain     | 0
  low         | :plain     | 12
  at_limit    | :plain     | 150
  high        | :plain     | 151
  under_low   | :less      | 12
  under_limit | :less      | 150
  under_high  | :less      | 151
  over_low    | :greater   | 12
  over_limit  | :greater   | 150
}

table Age | hours: Int {
  fresh   | 6
  late    | 9
  old     | 400
  older   | 500
  expired | 721
  too_old | 2_160
}

// How far ahead an instrument's clock is.
table Lead | hours: Int {
  an_hour  | 1
  a_day    | 24
  too_far  | 25
}

// One of the last samples that were saved, counting back from the newest.
type Pick = Int where 0 <= it <= 3

type Action =
  | post(Source, Level, Age)
  | post_held(Source, Level)
  | post_ahead(Source, Level, Lead, is_held: Bool)
  | resend(Pick, is_reread: Bool)
  | void(Pick)
  | void_span(Source, from: Age, until: Age?)
  | use_quota(Source, Age)  // It fills that day with samples that were held too long.
  | post_next_door
  | decide(Status)
  | pass(Age)
  | pass_unnoticed(Age)  // The next action comes before the job has run.
  | crash
  | fill_disk
  | free_disk

type Actions = List<Action> where it.size <= 14

test "what's published agrees with a plain version of the rules" (actions: Actions) {
  set_time_limit(120s)
  compare_with_model(actions)
}

// Actions that are drawn freely seldom leave an open beach whose mean is about to rise.
test "it also agrees when only an old count holds the mean down" (
  level: Level,
  gap: Age,
  is_noticed: Bool,
  next: (Level, Age),
) {
  set_time_limit(120s)
  compare_with_model([
    :post(:sonde, :undetected, :old),
    :post(:sonde, :at_limit, :late),
    :post(:sonde, level, :fresh),
    if is_noticed { :pass(gap) } else { :pass_unnoticed(gap) },
    :post(:sonde, next.0, next.1),
  ])
}

test "it also agrees on a full disk, whatever raises the advisory" (next: Action) {
  set_time_limit(120s)
  compare_with_model([
    :post(:sonde, :high, :expired),
    :post(:sonde, :undetected, :older),
    :post(:sonde, each(:over_low, :under_high), :late),
    :fill_disk,
    each(:pass(:old), :post(:sampler, :high, :fresh), :void(1), :void_span(:sonde, :older, none)),
    next,
  ])
}

// Actions that are drawn freely seldom post on a day whose quota is used, while an advisory stands.
test "it also agrees when an instrument has used its quota" (
  level: Level,
  age: Age,
  next: (Level, Age),
) {
  set_time_limit(120s)
  compare_with_model([
    :post(:sonde, :undetected, :older),
    :post(:sonde, :high, :old),
    :use_quota(:sonde, age),
    :post(:sonde, level, age),
    :post(:sampler, next.0, next.1),
  ])
}

test "it also agrees on every result from a fast clock" {
  set_time_limit(120s)
  compare_with_model([
    :post(:sonde, :undetected, :older),
    :post_ahead(:sonde, each(Level.all), each(Lead.all), is_held: each(false, true)),
    :pass(:late),
    :post(:sampler, :undetected, :fresh),
  ])
}

test "it also agrees on any bottles that were taken together" (bottles: [(Source, Level); 5]) {
  set_time_limit(120s)
  earlier: List<Action> = [:post(:sonde, :undetected, :older), :post(:sonde, :high, :old)]
  compare_with_model(earlier + bottles.map(it => Action.post(it.0, it.1, :fresh)))
}

// Actions that are drawn freely seldom void anything at a beach whose advisory was lifted.
test "it also agrees when samples are voided and sent again after a resample" (
  resample: (Source, Age),
  gap: Age?,
  picks: [Pick; 3],
  is_reread: Bool,
) {
  set_time_limit(120s)
  lifted: List<Action> = [
    :post(:sonde, :undetected, :older),
    :post(:sonde, :high, :old),
    :post(resample.0, :low, resample.1),
    :post(:sampler, :undetected, :fresh),
  ]

  pause: List<Action> = if gap is some(age) { [:pass_unnoticed(age)] } else { [] }
  compare_with_model(
    lifted + pause + [:void(picks[0]), :void(picks[1]), :resend(picks[2], is_reread)]
  )
}

test "it also agrees on which results can lift an advisory, or stand in for a void resample" {
  set_time_limit(120s)
  compare_with_model([
    :post(:sonde, :undetected, :older),
    :post(:sonde, :undetected, :old),
    :post(:sonde, :over_limit, :old),
    :post(:sonde, each(Level.all), :late),
    :post(:sampler, :under_low, :fresh),
    :void(0),
  ])
}

// By then, the job has tried again at any window that it had no room to move.
const retry_time = 90s

// The server's beach "lake", and the model of it.
type Comparison {
  model: Model,
  sondes: List<Sonde>,  // one for each Source
  next_door: Sonde,

  // For an hour in which a count from a reset clock arrived, when the last was sent and answered.
  arrivals: Map<Int, (Moment, Moment)> = Map(),
}

fn compare_with_model(actions: [Action]) {
  with_cove((admin, next_door) => {
    standard = `{"single_sample_limit":150,"mean_limit":40,"holding_minutes":240}`
    _ = admin.post("/beaches", "\{\"id\":\"lake\",\"name\":\"Lake\",\"standard\":{standard}}")
    sondes = Source.all.map(it => add_sonde(admin, "lake", it.name, it.detection_limit))
    var comparison = Comparison { model: Model { start_time: now() - 1m }, sondes, next_door }
    for action in actions { comparison.act(action) }
  })
}

// Does the action to both, lets the job run, and checks that they agree.
fn Comparison.act(edit self, action: Action) {
  match action {
    :post(..) | :post_held(..) | :post_ahead(..) | :resend(..) =>
      @post(@bottle_for(action) else return)
    :void(pick) => @void(@pick(pick) else return)
    :void_span(source, from, until) => @void_span(source, from, until)
    :use_quota(source, age) => @use_quota(source, age)
    :post_next_door => @post_next_door()
    :decide(status) => @decide(status)
    :pass(age) => @pass(age)
    :pass_unnoticed(age) => return @pass(age)
    :crash => @crash()
    :fill_disk => @fill_disk()
    :free_disk => @free_disk()
  }

  wait(if @model.is_full { retry_time } else { 3s })
  @model.run_job()
  @expect_same_advisory()

  // A full server's mean may be out of date, but its advisory never is.
  if not @model.is_full { @expect_same_mean() }
}

fn Comparison.pick(self, pick: Pick) -> Saved? { @model.saved.get(@model.saved.size - 1 - pick) }

fn Comparison.bottle_for(self, action: Action) -> Bottle? {
  match action {
    :post(source, level, age) => {
      Bottle {
        source,
        hour: @model.hour - age.hours,
        sign: level.sign,
        count: level.count,
        is_held: false,
      }
    }
    :post_held(source, level) => Bottle {
      source,
      hour: @model.hour - 7,
      sign: level.sign,
      count: level.count,
      is_held: true,
    }
    :post_ahead(source, level, lead, is_held) => Bottle {
      source,
      hour: @model.hour + lead.hours - hours_held(is_held),
      sign: level.sign,
      count: level.count,
      is_held,
    }
    :resend(pick, is_reread) => {
      bottle = (try @pick(pick)).bottle
      Bottle { ..bottle, is_held: bottle.is_held != is_reread }
    }
    else => none
  }
}

fn Comparison.post(edit self, bottle: Bottle) {
  Bottle { source, hour, sign, count, is_held } = bottle
  (taken_at, held) = (@model.time_of(hour), 1h * hours_held(is_held))
  (sonde, sent_at) = (@sondes[Int(source)], now())
  reply = match sign {
    :plain => sonde.post(Tenths.units(count * 10), taken_at, held)
    :less => sonde.post("<{count}", taken_at, held)
    :greater => sonde.post(">{count}", taken_at, held)
  }

  answer = @model.answer_to(bottle)
  expect reply.status() == answer.status
  if answer is :repeat {
    saved = @model.find(bottle) else panic("a repeat was saved before")
    expect reply.text_at("id") == saved.id and reply.json_at("is_void") == "{saved.is_void}"
  }

  if @model.is_too_old(hour) and answer is :saved | :only_heeded {
    @arrivals[@model.hour] = (sent_at, now())
  }

  @model.post(bottle, () => reply.text_at("id"))
}

fn Comparison.void(edit self, sample: Saved) {
  expect void(log_in("admin"), sample.id).status() == 200
  _ = @model.void(it => it.id == sample.id)
}

fn Comparison.void_span(edit self, source: Source, from_age: Age, until_age: Age?) {
  (from, until) = (@model.hour - from_age.hours, until_age.map(it => @model.hour - it.hours))
  reply = void_span(
    log_in("admin"),
    @sondes[Int(source)].id,
    @model.time_of(from),
    until.map(it => @model.time_of(it)),
  )
  match @model.void_span(source, from, until) {
    some(voided) => expect reply.int_at("voided") == voided
    none => expect reply.status() == 400
  }
}

fn Comparison.use_quota(edit self, source: Source, age: Age) {
  if age is :too_old or @model.is_full { return }

  hour = @model.hour - age.hours
  for left in reverse 0..@model.quota_left(source, hour) {
    @post(Bottle { source, hour, count: 1_300 - left, is_held: true })
  }

  expect @model.quota_left(source, hour) <= 0
}

fn Comparison.post_next_door(self) {
  status = @next_door.post(9_000, now() - 2h).status()
  expect status is 200 | 201 or (@model.is_full and status == 202)
}

fn Comparison.decide(edit self, status: Status) {
  _ = log_in("admin").put("/beaches/lake/decision", "\{\"status\":\"{status.name}\"}")
  @model.decided = status
}

fn Comparison.pass(edit self, age: Age) {
  move_clock(1h * age.hours)
  @model.pass(age.hours)
}

// A power cut frees what wasn't synced, so a full disk doesn't stay full.
fn Comparison.crash(edit self) {
  power_loss()
  free_disk()
  @model.is_full = false
  start([])
}

fn Comparison.fill_disk(edit self) {
  fill_store(@next_door)
  @model.is_full = true
}

fn Comparison.free_disk(edit self) {
  if not @model.is_full { return }

  free_disk()
  @model.is_full = false
  wait(retry_time)
}

fn Comparison.expect_same_advisory(self) {
  (beach, status) = (anonymous().get("/beaches/lake"), @model.status())
  expect beach.text_at("status") == status.name
  expect anonymous().get("/").body.contains("class=\"{status.name}\"><h2>Lake<")
  expect @model.cause
    == if beach.json_at("advisory") == "null" { "" } else { beach.text_at("advisory.cause") }
  if @model.cause != "" {
    on_the_hour = @model.time_of(@model.resample_after)
    (earliest, latest) = @arrivals.get(@model.resample_after) else (on_the_hour, on_the_hour)
    expect earliest <= resample_after("lake") <= latest
  }
}

fn Comparison.expect_same_mean(self) {
  recent = @model.recent()
  newest = recent.map(it => @model.time_of(it.hour)).max()
  expect published("lake", "last_sampled_at") == (newest.map(it => json.encode(it)) else "null")
  expect mean_at("lake") == "{@model.rounded_mean()?.to_fixed(1) else "null"} from {recent.size}"
}
