// Scenes about which trouble lowers a service's ceiling.
import server/scenarios { set_peer, wait, wait_for }
import ./configs { adaptive_portal }
import ./scenes {
  admitted_among, check_in, join, next_second, per_service, reach, with_full_limits,
}

with scenarios

fn upload_limit() -> Int { per_service("limit")[2] }

fn stay_on_uploads(tickets: [Text], seconds: Int) {
  for _ in 0..seconds by 2 {
    for ticket in tickets { expect reach(ticket, "upload") == 204 }
    _ = join("latecomer")
    wait(2s)
  }
}

test "an outage lowers the ceiling only if the service was a quarter full" {
  set_time_limit(120s)
  (uploading, limit) = each((24, 100), (25, 50))
  with_full_limits(adaptive_portal, () => {
    tickets = List.filled_by(uploading, number => "t{number}")
    for ticket in tickets { _ = join(ticket) }
    next_second()
    for ticket in tickets { expect reach(ticket, "upload") == 204 }

    // Six probes fail.
    set_peer("upload", :status(503))
    wait_for(5s, () => upload_limit() == 0)
    stay_on_uploads(tickets, 26)
    expect admitted_among(["latecomer"]) == ""

    set_peer("upload", :ok)
    for ticket in tickets { expect reach(ticket, "upload") == 204 }
    wait(100s)
    expect upload_limit() == limit
  })
}
