// The routes that the portal's gateway calls for each applicant.
import error
import json { Json }
import server/http { Request, Response, SignedIn }
import server/saved_state { Edit }
import server/verbs { Verbs }
import ./estimates
import ./gateway { Silence }
import ./gauge { Gauge }
import ./health { Health }
import ./memory
import ./policy { Policy }
import ./portal { Gauges }
import ./room { Applicant, BackInSeconds, Room, Ticket, database }
import ./steps { PerStep, Step }
import ./timings { Timing }

pub fn add_routes(edit router: http.Router<Text>) {
  router.write("PUT /tickets/:ticket", join)
  router.write("POST /tickets/:ticket/check-in", check_in)
  router.write("POST /tickets/:ticket/steps/:step", reach_step)
  router.write("DELETE /tickets/:ticket", leave)
}

// Every route here makes its change through this. A call ends the gateway's silence even if it's
// refused or can't be saved.
inline fn write(
  request: Request,
  caller: SignedIn<Text>,
  ticket: Str,
  change: Edit<Room, Response>,
) -> Response {
  Silence.reset()
  usage = memory.usage()
  database.write(request, caller, (room, tx) => {
    usage.let_session_use_reserve(room, ticket, edit tx)
    change(edit room, edit tx)
  }) catch e {
    if e.status >= 500 { Health.record_failure() }
    memory.note_failed_call(e)
    fail e
  }
}

// What an applicant is told.
type Standing = waiting(Place) | admitted(Session)
Standing is Json { tag = :member("state") }

data Place {
  number: Int,
  ahead: Int,
  estimate_seconds: Int?,
  is_draining: Bool,
  check_in_seconds: Int,
}

Place is Json { writes_null = true }

data Session { number: Int, check_in_seconds: Int, expires_in_seconds: Int }

fn standing(room: Room, applicant: Applicant, gauges: PerStep<Gauge>, timing: Timing) -> Standing {
  number = applicant.number
  check_in_seconds = timing.check_in_seconds
  if applicant.stage.has_session() {
    expires_in_seconds = room.seconds_left(applicant)
    return :admitted(Session { number, check_in_seconds, expires_in_seconds })
  }

  ahead = room.count_ahead(applicant)
  estimate_seconds =
    estimates.seconds_to_wait(room, ahead, portal.current_pace(room, gauges), timing)
  :waiting(Place {
    number,
    ahead,
    estimate_seconds,
    is_draining: room.is_draining,
    // Those at the front come back sooner, so that their sessions don't sit unused.
    check_in_seconds: min(check_in_seconds, estimate_seconds else check_in_seconds),
  })
}

fn join(caller: SignedIn<Text>, request: Request, ticket: Ticket) -> Response {
  Policy { timing, max_tickets, .. } = policy.current()
  usage = memory.usage()
  gauges = Gauges.all()
  write(request, caller, ticket, (room, _) => {
    is_newcomer = not room.has_ticket(ticket)
    is_memory_full = not usage.has_room_for_newcomer(room)
    applicant = room.join(ticket, timing, max_tickets, is_memory_full) catch refusal {
      fail error.conflict(code: "{refusal}")
    }

    if is_newcomer { usage.save_limit_for_newcomer(edit room) }
    http.json_of(200, standing(room, applicant, gauges, timing))
  })
}

data Absence { back_in_seconds: BackInSeconds? }
Absence is http.Query { null_is_none = false }  // An empty value is refused.

fn check_in(
  caller: SignedIn<Text>,
  request: Request,
  ticket: Ticket,
  absence: Absence,
) -> Response {
  timing = policy.current().timing
  gauges = Gauges.all()
  write(request, caller, ticket, (room, _) => {
    applicant = error.found(room.check_in(ticket, timing, absence.back_in_seconds))
    http.json_of(200, standing(room, applicant, gauges, timing))
  })
}

// The gateway asks this before it passes a request on to the step's service.
fn reach_step(caller: SignedIn<Text>, request: Request, ticket: Ticket, step: Step) -> Response {
  timing = policy.current().timing
  write(request, caller, ticket, (room, _) => {
    if not room.reach_step(ticket, step, timing) { fail error.conflict(code: "not_admitted") }
    http.empty(204)
  })
}

fn leave(caller: SignedIn<Text>, request: Request, ticket: Ticket) -> Response {
  claim before Room.leave(_, leaver) { leaver == ticket }

  Policy { timing, step_samples, .. } = policy.current()
  write(request, caller, ticket, (room, _) => {
    room.leave(ticket, timing, step_samples)
    http.empty(204)
  })
}
