// The routes that the portal's gateway calls for each applicant.
import json { Json }
import server/http { Request, Response, SignedIn }
import server/verbs { Verbs }
import ./room { Ticket, database }

pub fn add_routes(edit router: http.Router<Text>) { router.write("PUT /tickets/:ticket", join) }

// What an applicant is told.
data Standing is Json { number: Int }

fn join(caller: SignedIn<Text>, request: Request, ticket: Ticket) -> Response {
  database.write(request, caller, (room, _) => {
    http.json_of(200, Standing { number: room.join(ticket).number })
  })
}
