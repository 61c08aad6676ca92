// Compares the room, on its real store and rounds, with a plain list that follows README.md and
// shares none of its logic.
import settings
import system { FakeDisk, FakeEnv }
import tasks
import server/auth
import server/config
import server/credentials
import server/rules { no_caller }
import server/saved_state
import ./gateway { Silence, Stopwatch }
import ./gauge { Service }
import ./health { Health, Verdict }
import ./panels { warm_up }
import ./policy { Policy }
import ./portal { Gauges, Panel }
import ./room { BackInSeconds, Refusal, database }
import ./rounds { run_round }
import ./steps { PerStep, Step }
import ./timings { Timing }

const usual_timing = Timing {
  check_in_seconds: 1,
  grace_seconds: 3,
  start_seconds: 2,
  idle_seconds: 6,
  stall_seconds: 3,
}

// Until they're measured, uploads take so long that each session needs one of that service's two
// seats.
const services = PerStep {
  identity: Service { capacity: 9, step_seconds: 1, target_ms: 500 },
  form: Service { capacity: 9, step_seconds: 1, target_ms: 500 },
  upload: Service { capacity: 2, step_seconds: 100, target_ms: 500 },
}

const token = "gateway-token-0123456789"

with Env = FakeEnv { vars: Map.of_pairs([("TOKENS", "gateway:{token}")]) }
with Fs, Disk, FileInfo, FileControl = FakeDisk.new()
with saved_state.Store = database.open_in("data")
with Gauges = Panel(services)
with Silence = Stopwatch(), Health = Verdict()

type Name = ann | bo | cy | di
type Few = Int where 0 <= it <= 4
type FewAdmissions = Int where 1 <= it <= 3
type FewSamples = Int where 1 <= it <= 3
type QuietSeconds = Int where 2 <= it <= 4
type ShortAbsence = Int where 1 <= it <= 10

type Event =
  | join(Name)
  | everyone_joins
  | crowd_joins  // 19 others, who bring the line to around the length that pauses
  | check_in(Name)
  | back_in(Name, ShortAbsence)
  | reach(Name, Step)
  | leave(Name)
  | pass_seconds(Few)
  | limit(Few?)
  | drain(Bool)

data Person {
  name: Text,
  silent_for: Int = 0,
  is_admitted: Bool = false,
  times_told: Int = 0,
  step: Step? = none,
  on_step_for: Int = 0,  // since their last step call
  unheard_for: Int = 0,  // since their admission or any call, even one that renewed nothing
  due_back_in: Int = 0,  // This goes below zero once they're late.
  steps_called: Set<Step> = Set(),
  seconds_spent: List<Step> = [],  // the step that they were on, for each second that counts
}

fn Person.is_present_in_line(self) -> Bool { not @is_admitted and @silent_for <= 2 }

// A second counts in a service's load just when it counts in the time that's measured for its step,
// or the forecast would divide one by the other and get the wrong flow.
fn Person.weighs_on(self, timing: Timing) -> Step? {
  if @is_admitted and not @is_quiet(timing) { @step else :identity } else { none }
}

fn Person.is_quiet(self, timing: Timing) -> Bool {
  timing.quiet_seconds is some(quiet) and @unheard_for > quiet
}

// The grace period begins in the third silent second, and its last second is kept whole.
fn Person.longest_silence(self) -> Int {
  if @step is not none { 6 } else if @is_admitted { 2 + 3 + 2 } else { 3 + 3 }
}

fn Person.seconds_left(self) -> Int { max(@longest_silence() - @silent_for, @due_back_in) }

// `people` is in order of arrival.
data Model {
  timing: Timing,
  step_samples: FewSamples?,
  people: List<Person> = [],
  finishers: List<Person> = [],
  limit: Few? = none,
  is_draining: Bool = false,
  no_calls_for: Int = 0,
}

fn Model.load(self, step: Step) -> Int { @people.count(it => it.weighs_on(@timing) == step) }

fn Model.time_in_use(self, step: Step) -> Int {
  configured = services.at(step).step_seconds
  samples = @step_samples else return configured
  var times: List<Int> = List.filled(samples, Int(configured))
  for finisher in @finishers {
    times.push(finisher.seconds_spent.count(it => it == step).clamp(1, 10 * configured))
  }

  times.last_items(samples).sum().ceil_div(samples)
}

// A service needs a seat for everyone who could still reach it, or else enough to keep up with each
// step before it.
fn Model.can_take_another(self, service: Step) -> Bool {
  seats = services.at(service).capacity
  crowd = PerStep { identity: @load(:identity) + 1, form: @load(:form), upload: @load(:upload) }
  so_far = Step.all.first_items(Int(service) + 1)
  so_far.sum(step => crowd.at(step)) <= seats
    or so_far.all(step => crowd.at(step) * @time_in_use(service) <= seats * @time_in_use(step))
}

fn Model.has_space(self) -> Bool {
  if @limit is some(limit) and @people.count(it => it.is_admitted) >= limit { return false }
  not @is_draining and Step.all.all(service => @can_take_another(service))
}

fn Model.hear_from(edit self, name: Str, back_in_seconds: BackInSeconds? = none) -> Bool {
  edit person = @people.first_where(it => it.name == name) else return false
  person.unheard_for = 0
  if not person.is_admitted {
    person.silent_for = 0
  } else if person.step is not none {
    if person.on_step_for <= 3 { person.silent_for = 0 }
    for second in 1..=(back_in_seconds else 0) {
      if person.on_step_for + second > 3 + 6 { break }
      person.due_back_in = max(person.due_back_in, second)
    }
  } else {
    // The first two give back all but the two seconds for beginning.
    person.times_told += 1
    if person.times_told <= 2 { person.silent_for = min(person.silent_for, 2) }
  }

  true
}

fn Model.join(edit self, name: Str) -> Bool {
  if @hear_from(name) { return true }
  if not @is_draining { @people.push(Person { name }) }
  not @is_draining
}

fn Model.reach(edit self, name: Str, step: Step) -> Bool {
  edit person = @people.first_where(it => it.name == name and it.is_admitted) else return false
  person.step = step
  person.steps_called.add(step)
  person.on_step_for = 0
  person.unheard_for = 0
  person.silent_for = 0
  true
}

fn Model.leave(edit self, name: Str) {
  at = @people.find_where(it => it.name == name) else return
  leaver = @people.remove(at)
  if @step_samples is not none and leaver.steps_called.size == 3 { @finishers.push(leaver) }
}

fn Model.pass_second(edit self, max_admissions: FewAdmissions) {
  @no_calls_for += 1
  if @no_calls_for > 1 and @people.count(it => not it.is_admitted) >= 20 { return }

  for edit person in @people {
    person.silent_for += 1
    person.on_step_for += 1
    person.unheard_for += 1
    person.due_back_in -= 1
    if person.weighs_on(@timing) is some(step) { person.seconds_spent.push(step) }
  }

  @people.retain(person => person.seconds_left() >= 0)

  for _ in 0..max_admissions {
    if not @has_space() { break }
    edit next = @people.first_where(it => it.is_present_in_line()) else break
    next.is_admitted = true
    next.unheard_for = 0
  }
}

fn gateway() -> rules.Actor<Text> {
  found = auth.verify_token(credentials.any_from_text(token), config.tokens_from_env("TOKENS"))
  verified = found else panic("the token is in the list")
  rules.verified_user(verified.with_stamp(""))
}

fn end_silence(edit model: Model) {
  Silence.reset()
  model.no_calls_for = 0
}

fn join(name: Str, timing: Timing) {
  _ = database.change(gateway(), (room, _) => room.join(name, timing, max_tickets: 99))
}

fn join_both(edit model: Model, name: Str) {
  end_silence(edit model)
  if model.join(name) {
    join(name, model.timing)
  } else {
    expect join(name, model.timing) fails Refusal.line_closed
  }
}

fn check_in_both(edit model: Model, name: Str, back_in_seconds: BackInSeconds? = none) {
  end_silence(edit model)
  found =
    database.change(gateway(), (room, _) => room.check_in(name, model.timing, back_in_seconds))
  expect model.hear_from(name, back_in_seconds) == (found is not none)

  applicant = found else return
  at = model.people.find_where(it => it.name == name) else panic("they were just heard from")
  person = model.people[at]
  expect applicant.stage.has_session() == person.is_admitted
  if person.is_admitted {
    expect database.state().seconds_left(applicant) == person.seconds_left()
  }

  expect database.state().count_ahead(applicant)
    == model.people[..at].count(it => it.is_present_in_line())
}

fn compare(
  events: [Event],
  max_admissions: FewAdmissions,
  quiet_seconds: QuietSeconds? = none,
  step_samples: FewSamples? = none,
) {
  warm_up(services)
  timing = Timing { ..usual_timing, quiet_seconds }
  var model = Model { timing, step_samples }
  for event in events {
    match event {
      :join(name) => join_both(edit model, name.name)
      :everyone_joins => for name in Name.all { join_both(edit model, name.name) }
      :crowd_joins => for n in 0..19 { join_both(edit model, "other {n}") }
      :check_in(name) => check_in_both(edit model, name.name)
      :back_in(name, seconds) => check_in_both(edit model, name.name, seconds)
      :reach(name, step) => {
        end_silence(edit model)
        went_ahead =
          database.change(gateway(), (room, _) => room.reach_step(name.name, step, timing))
        expect went_ahead == model.reach(name.name, step)
      }
      :leave(name) => {
        end_silence(edit model)
        database.change(gateway(), (room, _) => room.leave(name.name, timing, step_samples))
        model.leave(name.name)
      }
      :pass_seconds(seconds) => for _ in 0..seconds {
        // Calls come halfway between rounds.
        _ = tasks.sleep(500ms)
        with settings.Given = settings.give(Policy { services, step_samples }) {
          run_round(timing, batch: max_admissions.ceil_div(2), max_admissions)
        }

        _ = tasks.sleep(500ms)
        model.pass_second(max_admissions)
      }
      :limit(limit) => {
        database.change(no_caller(), (room, _) => room.set_limit(limit))
        model.limit = limit
      }
      :drain(is_draining) => {
        database.change(no_caller(), (room, _) => room.set_draining(is_draining))
        model.is_draining = is_draining
      }
    }

    actual = database.state()
    expect actual.count(:waiting) == model.people.count(it => it.is_present_in_line())
    in_line = model.people.count(it => not it.is_admitted)
    expect actual.count(:waiting) + actual.count(:away) == in_line
    expect actual.session_count() == model.people.size - in_line
    for step in Step.all {
      expect actual.load(timing).at(step) == model.load(step)
      expect actual.times_in_use(services, step_samples).at(step) == model.time_in_use(step)
    }
  }

  for name in Name.all { check_in_both(edit model, name.name) }
}

test "the room agrees with a plain list" (events: List<Event>, max_admissions: FewAdmissions) {
  compare(events, max_admissions)
}

test "the room agrees with a plain list when sessions can go quiet" (
  events: List<Event>,
  max_admissions: FewAdmissions,
  quiet_seconds: QuietSeconds,
) {
  compare([Event.everyone_joins, :pass_seconds(1)] + events, max_admissions, quiet_seconds)
}

// An admission or a call for a step, and whatever happens before the next.
data Visit { seconds: Few, meanwhile: Event? }

// Generated events seldom make a finisher, so here each name tries to go through every step.
test "the room agrees with a plain list when finishers are measured" (
  journeys: [(Visit, PerStep<Visit>); 6],
  quiet_seconds: QuietSeconds?,
  step_samples: FewSamples,
) {
  var events: List<Event> = []
  for turn, (wait_to_begin, journey) in journeys {
    name = Name.all[turn % 4]
    events.append([:everyone_joins, :pass_seconds(1), :pass_seconds(wait_to_begin.seconds)])
    if wait_to_begin.meanwhile is some(event) { events.push(event) }
    for step in Step.all {
      visit = journey.at(step)
      events.append([:reach(name, step), :pass_seconds(visit.seconds), :everyone_joins])
      if visit.meanwhile is some(event) { events.push(event) }
    }

    events.push(:leave(name))
  }

  compare(events, max_admissions: 3, quiet_seconds, step_samples)
}

// Ann's later check-ins renew nothing, and the others are always ready to take her seat.
test "a session goes quiet on the model's second, and any call wakes it" {
  var events: List<Event> = [:everyone_joins, :pass_seconds(1)]
  if each(false, true) {
    events.push(:reach(:ann, :form))
  } else {
    events.grow_by(2, :check_in(:ann))
  }

  wakes_at = each(1..=7)
  call = each(Event.join(:ann), :check_in(:ann), :reach(:ann, :upload))
  for second in 1..=10 {
    events.append([:pass_seconds(1), :reach(:bo, :form), :check_in(:cy), :check_in(:di)])
    if second == wakes_at { events.push(call) }
  }

  compare(events, max_admissions: 2, quiet_seconds: 2)
}

test "someone who returns early in their grace period is present only for the usual time" {
  compare(
    [
      :join(:cy),
      :everyone_joins,
      :leave(:di),
      :pass_seconds(3),
      :leave(:cy),
      :everyone_joins,
      :pass_seconds(3),
      :pass_seconds(2),
      :pass_seconds(1),
      :pass_seconds(2),
    ],
    max_admissions: 1,
  )
}

test "the room pauses when the model does, with any line of around 20" {
  var events: List<Event> = [:limit(each(0..=2)), :crowd_joins, :join(:ann)]
  events.push(each(Event.leave(:ann), :join(:bo), :everyone_joins))
  for _ in 0..9 { events.append([:pass_seconds(4), :check_in(:ann)]) }
  compare(events, max_admissions: each(1, 2))
}

// Generated events seldom hit an exact second, so this tries them all.
test "every deadline falls on the model's second, whenever they were last heard from" {
  var events: List<Event> = [:limit(each(0, 1)), :join(:ann)]
  if each(false, true) { events.append([:pass_seconds(1), :reach(:ann, :identity)]) }
  events.grow_by(each(0..=8), :pass_seconds(1))
  events.push(each(Event.check_in(:ann), :reach(:ann, :form), :limit(none)))
  events.grow_by(9, :pass_seconds(1))
  compare(events, max_admissions: 1)
}

// Ann may be waiting, away, admitted or applying when she asks. Bo is ready to take her seat.
test "a hold ends on the model's second, whenever it's asked for" {
  (limit, has_begun) = each((0, false), (1, false), (1, true))
  var events: List<Event> = [:limit(limit), :join(:ann), :pass_seconds(1)]
  if has_begun { events.push(:reach(:ann, :form)) }
  asks_at = each(1..=7)
  for second in 1..=11 {
    events.append([:pass_seconds(1), :join(:bo)])
    if second == 1 { events.push(:check_in(:ann)) }
    if second == asks_at { events.push(:back_in(:ann, [1, 3, 7, 10][each(0..4)])) }
  }

  compare(events, max_admissions: 1, quiet_seconds: 2)
}
