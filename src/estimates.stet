// How long someone who is waiting is told that they'll wait.
import ./gauge { Capacity }
import ./pace { Load, Pace }
import ./room { Room }
import ./steps { Step, per_step }
import ./timings { Timing }
import ./units { Headcount }

// Estimates the wait of someone who has `ahead` people before them, or returns none while nobody
// is being admitted.
pub fn seconds_to_wait(room: Room, ahead: Size, pace: Pace, timing: Timing) -> Int? {
  if room.is_draining { return none }
  people = ahead + 1
  seconds = max(1, try services_delay(pace, room.load(timing), people))
  limit = room.max_sessions else return seconds
  max(seconds, try limit_delay(pace, limit, people - room.allowance(people)))
}

// Returns how long the services hold up the last of these `people`, or none if one lets nobody in.
fn services_delay(pace: Pace, load: Load, people: Size) -> Int? {
  if Step.all.any(step => pace.limits.at(step) == 0) { return none }
  if pace.can_bear(load, people) { return 0 }

  recovered = Pace { ..pace, limits: per_step(step => Headcount(pace.ceilings.at(step))) }
  left_over = people - recovered.openings(load, people)
  min(seconds_to_admit(pace, people), pace.recovery_seconds + seconds_to_admit(pace, left_over))
}

// The same for the operator's limit, which only holds up those beyond its free seats.
fn limit_delay(pace: Pace, limit: Headcount, people_beyond: Size) -> Int? {
  seats = try Capacity.of(limit)
  turnover_seconds(people_beyond, seats, Step.all.sum(step => Int(pace.step_seconds.at(step))))
}

// Returns how long it takes a full portal to admit this many people, at the rate of its tightest
// ceiling, since the limits swing too much to plan by.
fn seconds_to_admit(pace: Pace, people: Size) -> Int {
  each_step =
    per_step(step => turnover_seconds(people, pace.ceilings.at(step), pace.step_seconds.at(step)))
  max(each_step.identity, max(each_step.form, each_step.upload))
}

fn turnover_seconds(people: Size, seats: Capacity, seconds_each: Int) -> Int {
  (people * seconds_each).ceil_div(seats)
}
