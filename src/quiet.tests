// Scenes in which a session falls silent, and gives up the capacity that was reserved for it.
import tasks
import server/scenarios { kill, start, wait }
import ./configs { Config, adaptive_portal }
import ./scenes {
  admit, admitted_among, check_in, join, next_second, olga, pass_seconds, per_service, reach,
  restart_with_config, set_limit, status, with_full_limits,
}

with scenarios

const one_identity_seat = adaptive_portal.with_services([:identity], capacity: 1)

fn sessions_and_quiet() -> (Int, Int) {
  seen = status()
  (seen.int_at("sessions"), seen.int_at("quiet"))
}

test "someone is admitted in a quiet session's stead, and newcomers wait once it wakes" {
  with_full_limits(one_identity_seat, () => {
    admit("ann", ahead_of: ["bob", "cy"])
    expect sessions_and_quiet() == (1, 0)
    expect reach("ann", "identity") == 204
    pass_seconds(5, ["bob", "cy"])
    expect admitted_among(["bob", "cy"]) == ""

    next_second()
    expect admitted_among(["bob", "cy"]) == "bob"
    expect sessions_and_quiet() == (2, 1) and per_service("load") == [1, 0, 0]
    expect reach("bob", "identity") == 204

    pass_seconds(14, ["bob", "cy"])
    reply = check_in("ann")
    expect reply.text_at("state") == "admitted" and reply.int_at("expires_in_seconds") == 30
    expect sessions_and_quiet() == (2, 0) and per_service("load") == [2, 0, 0]

    for ticket in ["ann", "bob"] {
      expect admitted_among(["cy"]) == ""
      expect reach(ticket, "form") == 204
      pass_seconds(1, ["ann", "bob", "cy"])
    }

    expect admitted_among(["cy"]) == "cy"
  })
}

test "a quiet session still counts toward the operator's limit, and a drain waits for it" {
  is_draining = each(false, true)
  with_full_limits(adaptive_portal, () => {
    set_limit(1)
    admit("ann", ahead_of: ["bob"])
    expect sessions_and_quiet() == (1, 0)
    expect reach("ann", "form") == 204
    pass_seconds(1, ["bob"])
    if is_draining { expect olga().put("/drain", "").status() == 204 }

    pass_seconds(4, ["bob"])
    for _ in 6..=30 {
      next_second()
      expect sessions_and_quiet() == (1, 1) and admitted_among(["bob"]) == ""
      expect per_service("load") == [0, 0, 0] and per_service("forecast") == [0, 0, 0]
    }

    expect status().text_at("line") == if is_draining { "draining" } else { "open" }
    next_second()
    expect status().text_at("line") == if is_draining { "drained" } else { "open" }
    expect admitted_among(["bob"]) == if is_draining { "" } else { "bob" }
  })
}

test "a session that hasn't begun goes quiet too, and can still begin" {
  with_full_limits(one_identity_seat, () => {
    admit("ann", ahead_of: ["bob"])
    expect sessions_and_quiet() == (1, 0)
    pass_seconds(5, ["bob"])
    expect admitted_among(["bob"]) == ""
    next_second()
    expect admitted_among(["bob"]) == "bob"

    pass_seconds(3, ["bob"])
    expect reach("ann", "identity") == 204 and sessions_and_quiet() == (2, 0)
  })
}

test "downtime makes nobody quiet, and a restart goes by the new quiet_seconds at once" {
  with_full_limits(adaptive_portal, () => {
    admit("ann")
    expect sessions_and_quiet() == (1, 0)
    kill()
    wait(1h)
    start([])
    pass_seconds(5, [])
    expect sessions_and_quiet() == (1, 0)

    restart_with_config(Config { ..adaptive_portal, quiet_seconds: 4 })
    expect sessions_and_quiet() == (1, 1)
    restart_with_config(Config { ..adaptive_portal, quiet_seconds: none })
    pass_seconds(5, [])
    expect sessions_and_quiet() == (1, 0)
  })
}

test "a gateway outage that pauses the room makes nobody quiet" {
  with_full_limits(one_identity_seat, () => {
    admit("ann")
    expect sessions_and_quiet() == (1, 0)
    for number in 1..=20 { _ = join("t{number}") }
    wait(60s)
    expect sessions_and_quiet() == (1, 0)
  })
}

test "quiet sessions that wake together, as a round comes, are all let back into a full portal" {
  with_full_limits(one_identity_seat, () => {
    admit("ann", ahead_of: ["bob", "cy", "di", "ed"])
    expect sessions_and_quiet() == (1, 0)
    expect reach("ann", "identity") == 204
    pass_seconds(6, ["bob", "cy", "di", "ed"])
    pass_seconds(6, ["cy", "di", "ed"])
    pass_seconds(6, ["di", "ed"])
    expect sessions_and_quiet() == (4, 3)

    are_let_in = simulate(only: [], () => tasks.map_index(3, at => {
      wait(900ms + 50ms * at)
      match at {
        0 => join("ann").text_at("state") == "admitted"
        1 => check_in("bob").text_at("state") == "admitted"
        else => reach("cy", "identity") == 204
      }
    }))

    expect are_let_in == [true, true, true]
    expect sessions_and_quiet() == (4, 0) and admitted_among(["ed"]) == ""
  })
}
