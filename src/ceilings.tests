// Scenes about which trouble lowers a service's ceiling. gauge.tests has the arithmetic.
import server/scenarios { set_peer, wait, wait_for }
import ./configs { adaptive_portal, small_portal }
import ./scenes {
  admit, admitted_among, join, next_second, pass_seconds, per_service, reach, restart_with_config,
  status, with_full_limits, with_worker,
}
import ./steps { Step }

with scenarios

fn upload_limit() -> Int { per_service("limit")[2] }

fn stay_on_uploads(tickets: [Text], seconds: Int) {
  for _ in 0..seconds by 2 {
    for ticket in tickets { expect reach(ticket, "upload") == 204 }
    _ = join("latecomer")
    wait(2s)
  }
}

test "an outage lowers the ceiling only if the service was a quarter full" {
  set_time_limit(120s)
  (uploading, limit) = each((24, 100), (25, 50))
  with_full_limits(adaptive_portal, () => {
    tickets = List.filled_by(uploading, number => "t{number}")
    for ticket in tickets { _ = join(ticket) }
    next_second()
    for ticket in tickets { expect reach(ticket, "upload") == 204 }

    // Six probes fail.
    set_peer("upload", :status(503))
    wait_for(5s, () => upload_limit() == 0)
    stay_on_uploads(tickets, 26)
    expect admitted_among(["latecomer"]) == ""

    set_peer("upload", :ok)
    for ticket in tickets { expect reach(ticket, "upload") == 204 }
    wait(100s)
    expect upload_limit() == limit
  })
}

test "an overload lowers the ceiling only of the service that had applicants" {
  with_worker(() => {
    restart_with_config(small_portal.with_services([:form], capacity: 4))
    _ = join("ann")
    wait(2s)
    expect reach("ann", "form") == 204
    services = ["identity", "form"]
    for name in services { set_peer(name, :slow(1s)) }
    wait(45s)
    for name in services { set_peer(name, :ok) }
    wait(120s)
    expect per_service("limit")[..2] == [20, 2]
  })
}

test "an overload doesn't lower the ceiling of a service whose only applicant is quiet" {
  with_full_limits(adaptive_portal.with_services(Step.all, capacity: 4), () => {
    admit("ann")
    expect status().int_at("sessions") == 1 and status().int_at("quiet") == 0
    _ = join("bob")
    next_second()
    expect reach("ann", "form") == 204 and reach("bob", "upload") == 204
    pass_seconds(6, ["bob"])

    for name in ["form", "upload"] { set_peer(name, :slow(1s)) }
    pass_seconds(45, ["bob"])
    for name in ["form", "upload"] { set_peer(name, :ok) }
    wait(120s)
    expect per_service("limit") == [4, 4, 2]
  })
}
