// Compares the room with a plain list that follows README.md, and shares none of its logic.
import ./pace { Pace }
import ./room { Room, Timing }
import ./steps { PerStep, Step }

const timing = Timing { check_in_seconds: 1, grace_seconds: 3, start_seconds: 2, idle_seconds: 6 }

// Uploads take so long that each session needs one of that service's two seats.
const two_seats = Pace {
  limits: PerStep { identity: 9, form: 9, upload: 2 },
  ceilings: PerStep { identity: 9, form: 9, upload: 2 },
  step_seconds: PerStep { identity: 1, form: 1, upload: 100 },
}

type Name = ann | bo | cy | di
type Few = Int where 0 <= it <= 4

type Event =
  | join(Name)
  | everyone_joins
  | check_in(Name)
  | reach(Name, Step)
  | leave(Name)
  | pass_seconds(Few)
  | limit(Few?)
  | drain(Bool)

data Person { name: Name, silent_for: Int = 0, is_admitted: Bool = false, step: Step? = none }

fn Person.is_present_in_line(self) -> Bool { not @is_admitted and @silent_for <= 2 }

// The grace period begins in the third silent second, and its last second is kept whole.
fn Person.longest_silence(self) -> Int {
  if @step is not none { 6 } else if @is_admitted { 2 + 3 + 2 } else { 3 + 3 }
}

// `people` is in order of arrival.
data Model { people: List<Person> = [], seats: Int = 2, is_draining: Bool = false }

fn Model.hear_from(edit self, name: Name) -> Bool {
  edit person = @people.first_where(it => it.name == name) else return false
  if not person.is_admitted or person.step is not none { person.silent_for = 0 }
  true
}

fn Model.join(edit self, name: Name) -> Bool {
  if @hear_from(name) { return true }
  if not @is_draining { @people.push(Person { name }) }
  not @is_draining
}

fn Model.reach(edit self, name: Name, step: Step) -> Bool {
  edit person = @people.first_where(it => it.name == name and it.is_admitted) else return false
  person.step = step
  person.silent_for = 0
  true
}

fn Model.pass_second(edit self) {
  for edit person in @people { person.silent_for += 1 }
  @people.retain(person => person.silent_for <= person.longest_silence())

  var free = if @is_draining { 0 } else { @seats - @people.count(it => it.is_admitted) }
  for edit person in @people {
    if free > 0 and person.is_present_in_line() {
      person.is_admitted = true
      free -= 1
    }
  }
}

fn join_both(edit actual: Room, edit model: Model, name: Name) {
  if model.join(name) {
    _ = actual.join(name.name, timing, max_tickets: 9)
  } else {
    expect actual.join(name.name, timing, max_tickets: 9) fails :line_closed
  }
}

fn check_in_both(edit actual: Room, edit model: Model, name: Name) {
  found = actual.check_in(name.name, timing)
  expect model.hear_from(name) == (found is not none)

  applicant = found else return
  at = model.people.find_where(it => it.name == name) else panic("they were just heard from")
  expect applicant.stage.has_session() == model.people[at].is_admitted
  expect actual.count_ahead(applicant) == model.people[..at].count(it => it.is_present_in_line())
}

test "the room agrees with a plain list" (events: List<Event>) {
  var actual = Room.new(), model = Model {}
  for event in events {
    match event {
      :join(name) => join_both(edit actual, edit model, name)
      :everyone_joins => for name in Name.all { join_both(edit actual, edit model, name) }
      :check_in(name) => check_in_both(edit actual, edit model, name)
      :reach(name, step) => {
        expect actual.reach_step(name.name, step, timing) == model.reach(name, step)
      }
      :leave(name) => {
        actual.leave(name.name)
        model.people.retain(it => it.name != name)
      }
      :pass_seconds(seconds) => for _ in 0..seconds {
        actual.tick()
        while actual.expire(1, timing) > 0 {}
        actual.admit(9, two_seats, timing)
        model.pass_second()
      }
      :limit(limit) => {
        actual.max_sessions = limit
        model.seats = min(2, limit else 2)
      }
      :drain(is_draining) => {
        actual.is_draining = is_draining
        model.is_draining = is_draining
      }
    }

    expect actual.count(:waiting) == model.people.count(it => it.is_present_in_line())
    for step in Step.all {
      at_step = model.people.count(it => it.is_admitted and (it.step else :identity) == step)
      expect actual.load().at(step) == at_step
    }
  }

  for name in Name.all { check_in_both(edit actual, edit model, name) }
}
