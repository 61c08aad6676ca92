// The routes for whoever runs the waiting room.
import json { Json }
import server/http { Request, Response, Staff }
import server/verbs { Verbs }
import ./gateway { Silence }
import ./pace { awake_count }
import ./policy { Policy }
import ./portal { Gauges }
import ./room { database }
import ./steps { PerStep, per_step }
import ./units { Headcount }

pub fn add_routes(edit router: http.Router<Text>) {
  router.read("GET /status", show_status)
  router.write("PUT /limit", (caller: Staff<Text>, request: Request, limit: Limit) => {
    set_limit(caller, request, limit.max_sessions)
  })

  router.write("DELETE /limit", (caller: Staff<Text>, request: Request) => {
    set_limit(caller, request, none)
  })

  router.write("PUT /drain", (caller: Staff<Text>, request: Request) => {
    set_draining(caller, request, true)
  })

  router.write("DELETE /drain", (caller: Staff<Text>, request: Request) => {
    set_draining(caller, request, false)
  })

  router.write("DELETE /measurements", forget_finishers)
}

data Limit is Json { max_sessions: Headcount }

fn set_limit(caller: Staff<Text>, request: Request, max_sessions: Headcount?) -> Response {
  database.write(request, caller, (room, tx) => {
    room.set_limit(max_sessions)
    match max_sessions {
      some(limit) => tx.log_after_commit("{tx.caller_id} limited sessions to {limit}")
      none => tx.log_after_commit("{tx.caller_id} lifted the limit on sessions")
    }

    http.empty(204)
  })
}

fn set_draining(caller: Staff<Text>, request: Request, is_draining: Bool) -> Response {
  database.write(request, caller, (room, tx) => {
    room.set_draining(is_draining)
    tx.log_after_commit("{tx.caller_id} set draining to {is_draining}")
    http.empty(204)
  })
}

fn forget_finishers(caller: Staff<Text>, request: Request) -> Response {
  database.write(request, caller, (room, tx) => {
    room.forget_finishers()
    tx.log_after_commit("{tx.caller_id} cleared the measurements")
    http.empty(204)
  })
}

type Line = open | draining | drained

data Status {
  line: Line,
  is_paused: Bool,
  waiting: Int,
  away: Int,
  sessions: Int,
  quiet: Int,
  measured: Int,
  max_sessions: Headcount?,
  services: PerStep<ServiceStatus>,
}

data ServiceStatus { response_ms: Int?, limit: Int, load: Int, forecast: Int, step_seconds: Int }

Status is Json { writes_null = true }
ServiceStatus is Json { writes_null = true }

fn show_status(_: Staff<Text>) -> Status {
  Policy { timing, step_samples, .. } = policy.current()
  room = database.state()
  gauges = Gauges.all()
  current = portal.current_pace(room, gauges)
  load = room.load(timing)
  forecast = current.forecast(load)
  sessions = room.session_count()
  Status {
    line: if not room.is_draining { :open } else if sessions > 0 { :draining } else { :drained },
    is_paused: room.is_paused(Silence.elapsed(), timing),
    waiting: room.count(:waiting),
    away: room.count(:away),
    sessions,
    quiet: sessions - awake_count(load),
    measured: room.measured(step_samples).size,
    max_sessions: room.max_sessions,
    services: per_step(step => ServiceStatus {
      response_ms: gauges.at(step).response_ms,
      limit: current.limits.at(step),
      load: load.at(step),
      forecast: forecast.at(step),
      step_seconds: current.step_seconds.at(step),
    }),
  }
}
