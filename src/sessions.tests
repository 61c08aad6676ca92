// Draws what an applicant does after beginning, and judges how long the session lasts from their
// side, and from that of whoever is waiting for it.
import ./pace { Pace }
import ./room { BackInSeconds, Room }
import ./steps { Step, per_step }
import ./timings { Timing }

type Few = Int where 1 <= it <= 9

type Call = nothing | check_in | back_in(BackInSeconds) | join | step(Step)

// The same call, once a second.
data Spell { call: Call, seconds: Few }

const healthy = Pace {
  limits: per_step(_ => 9),
  ceilings: per_step(_ => 9),
  step_seconds: per_step(_ => 1),
}

fn pass_second(edit hall: Room, timing: Timing) {
  hall.tick(silence: 0s, timing)
  _ = hall.expire(1000, timing)
  hall.admit(1000, healthy, silence: 0s, timing)
}

test "a session lasts while its applicant is active, and check-ins alone don't keep it" (
  spells: List<Spell>,
  stall_seconds: Few,
) {
  timing = Timing { check_in_seconds: 1, grace_seconds: 2, idle_seconds: 4, stall_seconds }
  var hall = Room.new()
  _ = hall.join("ann", timing, max_tickets: 1)
  pass_second(edit hall, timing)
  expect hall.reach_step("ann", :form, timing)

  var since_step = 0, since_call = 0
  for spell in spells {
    for _ in 0..spell.seconds {
      pass_second(edit hall, timing)
      since_step += 1
      since_call += 1
      if Step.all.all(step => hall.count(:applying(step)) == 0) {
        expect since_step > stall_seconds or since_call > timing.idle_seconds
        return
      }

      expect since_step <= stall_seconds + timing.idle_seconds
      match spell.call {
        :nothing => continue
        :check_in => expect hall.check_in("ann", timing)?.stage.has_session() == true
        :back_in(seconds) =>
          expect hall.check_in("ann", timing, seconds)?.stage.has_session() == true
        :join => expect hall.join("ann", timing, max_tickets: 1).stage.has_session()
        :step(step) => {
          expect hall.reach_step("ann", step, timing)
          since_step = 0
        }
      }

      since_call = 0
    }
  }
}

// Makes the call, and returns the seconds that Ann's session then has left, if it's still held.
fn seconds_left_after(edit hall: Room, call: Call, timing: Timing) -> Int? {
  ann = match call {
    :nothing => return none
    :check_in => try hall.check_in("ann", timing)
    :back_in(seconds) => try hall.check_in("ann", timing, seconds)
    :join => hall.join("ann", timing, max_tickets: 0) catch _ { return none }
    :step(step) => {
      if not hall.reach_step("ann", step, timing) { return none }
      try hall.check_in("ann", timing)
    }
  }

  expect ann.stage.has_session()
  hall.seconds_left(ann)
}

test "a session is answered as if it had never been quiet, however full the portal gets" (
  spells: List<Spell>,
) {
  plain = Timing {
    check_in_seconds: 1,
    grace_seconds: 6,
    start_seconds: 2,
    idle_seconds: 12,
    stall_seconds: 5,
  }

  quieting = Timing { ..plain, quiet_seconds: 2 }
  var hall = Room.new()
  _ = hall.join("ann", plain, max_tickets: 1)
  pass_second(edit hall, plain)
  var crowded = copy hall
  for at, spell in spells {
    for second in 0..spell.seconds {
      for n in 0..9 {
        _ = crowded.join("{at} {second} {n}", quieting, max_tickets: 1000)
      }

      pass_second(edit hall, plain)
      pass_second(edit crowded, quieting)
      expect seconds_left_after(edit crowded, spell.call, quieting)
        == seconds_left_after(edit hall, spell.call, plain)
    }
  }
}

test "a begun session lasts as long as any reply said, even if a restart changes the timings" (
  spells: List<(Spell, Few)>,
) {
  usual = Timing { check_in_seconds: 1, grace_seconds: 2, idle_seconds: 4, stall_seconds: 9 }
  var hall = Room.new()
  _ = hall.join("ann", usual, max_tickets: 1)
  pass_second(edit hall, usual)
  expect hall.reach_step("ann", :form, usual)

  var promised = 4
  for (spell, stall_seconds) in spells {
    timing = Timing { ..usual, stall_seconds, idle_seconds: 3 + stall_seconds }
    for _ in 0..spell.seconds {
      if seconds_left_after(edit hall, spell.call, timing) is some(told) {
        promised = max(promised, told)
      }

      pass_second(edit hall, timing)
      promised -= 1
      expect hall.has_session("ann") == (promised >= 0)
    }
  }
}
