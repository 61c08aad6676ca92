// The routes for whoever runs the waiting room.
import json { Json }
import server/http { Staff }
import server/verbs { Verbs }
import ./portal { Gauges }
import ./steps { PerStep, per_step }

pub fn add_routes(edit router: http.Router<Text>) { router.read("GET /status", show_status) }

data Status is Json { services: PerStep<ServiceStatus> }

data ServiceStatus { response_ms: Int?, limit: Int }
ServiceStatus is Json { writes_null = true }

fn show_status(_: Staff<Text>) -> Status {
  gauges = Gauges.all()
  pace = portal.current_pace()
  Status {
    services: per_step(step => ServiceStatus {
      response_ms: gauges.at(step).response_ms,
      limit: pace.limits.at(step),
    }),
  }
}
