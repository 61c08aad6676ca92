// The routes that the portal's gateway calls for each applicant.
import error
import json { Json }
import server/http { Request, Response, SignedIn }
import server/verbs { Verbs }
import ./policy
import ./room { Applicant, Room, Ticket, Timing, database }

pub fn add_routes(edit router: http.Router<Text>) {
  router.write("PUT /tickets/:ticket", join)
  router.write("POST /tickets/:ticket/check-in", check_in)
  router.write("DELETE /tickets/:ticket", leave)
}

// What an applicant is told.
data Standing is Json { number: Int, ahead: Int, check_in_seconds: Int }

fn standing_reply(room: Room, applicant: Applicant, timing: Timing) -> Response {
  ahead = room.count_ahead(applicant)
  check_in_seconds = timing.check_in_seconds
  http.json_of(200, Standing { number: applicant.number, ahead, check_in_seconds })
}

fn join(caller: SignedIn<Text>, request: Request, ticket: Ticket) -> Response {
  timing = policy.current().timing
  database.write(request, caller, (room, _) => {
    applicant = room.join(ticket, timing)
    standing_reply(room, applicant, timing)
  })
}

fn check_in(caller: SignedIn<Text>, request: Request, ticket: Ticket) -> Response {
  timing = policy.current().timing
  database.write(request, caller, (room, _) => {
    applicant = error.found(room.check_in(ticket, timing))
    standing_reply(room, applicant, timing)
  })
}

fn leave(caller: SignedIn<Text>, request: Request, ticket: Ticket) -> Response {
  database.write(request, caller, (room, _) => {
    room.leave(ticket)
    http.empty(204)
  })
}
