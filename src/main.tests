import tasks
import server/scenarios {
  Behavior, anonymous, checkpoint, move_clock, peer_address, power_loss, send_sigterm,
  set_disk_fault, set_peer, set_peer_behavior, start, wait,
}
import ./configs { Config, adaptive_portal, small_portal }
import ./scenes {
  admitted_among, before_starting, check_in, gateway, gateway_token, healthz, join, leave, olga,
  open_portal, operator_token, pass_seconds, per_service, reach, restart_with_config, set_limit,
  status, stay, with_config, with_portal_down, with_worker,
}

with scenarios

const everyone: [Str] = ["ann", "bo", "cy", "di"]

test "places are given out in order, and outlast a loss of power" {
  with_portal_down(() => {
    expect join("ann").int_at("number") == 1
    expect join("bo").int_at("number") == 2

    power_loss()
    start([])
    expect join("cy").int_at("number") == 3
    expect join("ann").int_at("number") == 1
  })
}

test "a ticket that joins from several tabs at once gets one place, whatever fails" {
  with_portal_down(() => {
    _ = simulate(() => tasks.map_index(3, _ => join("ann")))
    expect join("ann").int_at("number") == 1
    expect join("bo").int_at("number") == 2
  })
}

test "a stranger can't join" {
  with_portal_down(() => { expect anonymous().put("/tickets/ann", "").status() == 401 })
}

test "a ticket has at most 256 bytes" {
  with_portal_down(() => {
    expect join("t".repeat(256)).status() == 200
    expect join("t".repeat(257)).status() == 404
  })
}

test "a brief disconnection is forgiven, and a long one isn't" {
  with_portal_down(() => {
    for ticket in ["ann", "bo", "cy"] { _ = join(ticket) }
    stay(["cy"], 150)
    expect check_in("cy").int_at("ahead") == 0
    expect check_in("ann").int_at("number") == 1
    expect check_in("cy").int_at("ahead") == 1

    stay(["ann", "cy"], 5)
    expect check_in("bo").status() == 404
    expect join("bo").int_at("ahead") == 2
  })
}

test "leaving gives up the place, and is safe to repeat" {
  with_portal_down(() => {
    for ticket in ["ann", "bo"] { _ = join(ticket) }
    for _ in 0..2 { expect leave("ann").status() == 204 }
    expect check_in("ann").status() == 404
    expect check_in("bo").int_at("ahead") == 0
  })
}

test "the worker's downtime and a jump of the clock cost nobody their place" {
  with_portal_down(() => {
    for ticket in ["ann", "bo"] { _ = join(ticket) }
    power_loss()
    wait(3h)
    start([])
    move_clock(each(24h, -24h))
    wait(10s)
    expect check_in("bo").int_at("ahead") == 1
  })
}

test "a full disk costs nobody their place" {
  with_portal_down(() => {
    for ticket in ["ann", "bo"] { _ = join(ticket) }
    wait(2s)
    set_disk_fault(:full)
    for _ in 0..20 {
      wait(15s)
      for ticket in ["ann", "bo"] { _ = check_in(ticket) }
    }

    set_disk_fault(:ok)
    wait(10s)
    expect check_in("bo").int_at("ahead") == 1
  })
}

test "a service's limit follows its response times" {
  with_worker(() => {
    wait(61s)
    expect status().int_at("services.form.limit") == 20

    set_peer("form", :slow(1s))
    wait(12s)

    // The simulated network adds a few milliseconds of its own.
    expect 1000 <= status().int_at("services.form.response_ms") < 1010
    expect status().int_at("services.form.limit") == 11

    set_peer("form", :ok)
    wait(50s)
    expect status().int_at("services.form.limit") == 20
  })
}

test "a service that fails bears nobody, and the others are still watched" {
  with_worker(() => {
    set_peer("identity", each(:down, :stall, :drop, :status(503), :status(429), :slow(2100ms)))
    wait(51s)
    expect status().int_at("services.identity.limit") == 0
    expect status().int_at("services.form.limit") == 20
  })
}

test "the gateway can't use the operator's routes" {
  with_worker(() => {
    expect gateway().get("/status").status() == 403
    for path in ["/limit", "/drain"] {
      expect gateway().put(path, "").status() == 403 and gateway().delete(path).status() == 403
    }
  })
}

test "the first to arrive are admitted, and the next when one of them finishes" {
  with_worker(() => {
    for ticket in everyone { _ = join(ticket) }
    wait(5s)
    expect admitted_among(everyone) == "ann bo"
    expect reach("cy", "identity") == 409 and reach("nobody", "upload") == 409
    expect reach("ann", "payment") == 404

    // The upload service is idle at first, but it's reserved for Ann and Bo.
    for step in ["identity", "form", "upload"] {
      expect reach("ann", step) == 204
      wait(5s)
      expect admitted_among(everyone) == "ann bo"
    }

    _ = leave("ann")
    wait(2s)
    expect admitted_among(everyone[1..]) == "bo cy"
  })
}

test "someone who is away is passed, and is first in line on their return" {
  with_portal_down(() => {
    for ticket in everyone { _ = join(ticket) }
    stay(everyone[1..], 35)
    open_portal()
    stay(everyone[1..], 15)
    expect admitted_among(everyone) == "bo cy"

    _ = leave("bo")
    wait(2s)
    expect admitted_among(["ann", "di"]) == "ann"
  })
}

test "a session that's never used goes to the next in line, even if its tab checks in" {
  with_worker(() => {
    for ticket in everyone { _ = join(ticket) }
    stay(everyone, 200)
    expect reach("bo", "identity") == 204
    wait(15s)
    expect check_in("ann").status() == 404
    expect admitted_among(everyone[1..]) == "bo cy"
  })
}

test "a brief disconnection is forgiven just after learning of a session, too" {
  with_worker(() => {
    _ = join("ann")
    wait(110s)

    // Keeping a session isn't a new admission, so the operator's controls don't stop it.
    if each(false, true) {
      set_limit(0)
      expect olga().put("/drain", "").status() == 204
    }

    expect admitted_among(["ann"]) == "ann"
    wait(110s)
    expect check_in("ann").status() == 200 and reach("ann", "identity") == 204
  })
}

test "a failing portal stops admissions, and throws nobody out" {
  with_worker(() => {
    _ = join("ann")
    wait(2s)
    expect reach("ann", "form") == 204
    set_peer("upload", :stall)
    wait(10s)
    _ = join("bo")
    stay(["bo"], 60)
    expect admitted_among(["ann", "bo"]) == "ann"
  })
}

test "whatever fails as a crowd joins, sessions go to the earliest numbers and are kept" {
  with_worker(() => {
    told = simulate(() => tasks.map(everyone, ticket => {
      _ = join(ticket)
      wait(2s)
      check_in(ticket)
    }))

    numbers = everyone.map(ticket => join(ticket).int_at("number"))
    expect numbers.sorted() == [1, 2, 3, 4]

    wait(15s)
    for at, ticket in everyone {
      expect (check_in(ticket).text_at("state") == "admitted") == (numbers[at] <= 2)
      if told[at].end is :status(200) {
        expect told[at].int_at("number") == numbers[at]
        expect told[at].text_at("state") == "waiting" or numbers[at] <= 2
      }
    }
  })
}

test "lowering the limit throws nobody out, and holds back the line until it's lifted" {
  with_worker(() => {
    for ticket in everyone { _ = join(ticket) }
    wait(2s)
    for ticket in ["ann", "bo"] { expect reach(ticket, "form") == 204 }

    expect olga().put("/limit", `{"max_sessions":-1}`).status() == 400
    set_limit(each(0, 1))
    wait(5s)
    expect admitted_among(everyone) == "ann bo"

    _ = leave("ann")
    wait(5s)
    expect admitted_among(everyone[1..]) == "bo"

    expect olga().delete("/limit").status() == 204
    wait(2s)
    expect admitted_among(everyone[1..]) == "bo cy"
  })
}

test "a drain closes the line, outlasts a restart, and lets current applicants finish" {
  with_worker(() => {
    for ticket in ["ann", "bo", "cy"] { _ = join(ticket) }
    wait(2s)
    expect olga().put("/drain", "").status() == 204
    start([])
    expect join("di").text_at("error") == "line_closed"
    expect join("cy").int_at("number") == 3

    for ticket in ["ann", "bo"] {
      expect status().text_at("line") == "draining"
      for step in ["identity", "form", "upload"] { expect reach(ticket, step) == 204 }
      _ = leave(ticket)
      wait(5s)
    }

    expect status().text_at("line") == "drained"
    expect olga().delete("/drain").status() == 204
    expect join("di").status() == 200
    wait(2s)
    expect admitted_among(["cy", "di"]) == "cy di"
  })
}

test "the status shows the line, and each service's load and forecast" {
  with_worker(() => {
    for ticket in everyone { _ = join(ticket) }
    stay(["cy"], 35)
    _ = reach("ann", "form")

    seen = status()
    expect seen.text_at("line") == "open"
    expect ["waiting", "away", "sessions"].map(name => seen.int_at(name)) == [1, 1, 2]
    expect per_service("load") == [1, 1, 0] and per_service("forecast") == [1, 1, 2]
  })
}

test "those waiting get estimates, unless nobody is being admitted" {
  with_worker(() => {
    wait(1s)
    expect join("ann").int_at("check_in_seconds") == 1
    expect join("bo").int_at("estimate_seconds") == 1
    for ticket in ["cy", "di"] { _ = join(ticket) }
    wait(2s)
    expect check_in("cy").int_at("estimate_seconds") == 300
    expect check_in("di").int_at("estimate_seconds") == 600
    expect check_in("di").int_at("check_in_seconds") == 15

    is_drained = each(false, true)
    if is_drained { _ = olga().put("/drain", "") } else { set_peer("form", :down) }
    wait(6s)
    expect check_in("di").json_at("estimate_seconds") == "null"
    expect check_in("di").json_at("is_draining") == "{is_drained}"
  })
}

test "a full line turns away newcomers, but not those who reconnect" {
  with_portal_down(() => {
    for ticket in everyone { _ = join(ticket) }
    wait(60s)
    expect join("ed").text_at("error") == "line_full"
    expect join("bo").int_at("number") == 2

    _ = leave("ann")
    expect join("ed").int_at("number") == 5
  })
}

test "the operator's limit outlasts a restart, and so does lifting it" {
  with_worker(() => {
    set_limit(1)
    if each(true, false) { power_loss() } else { send_sigterm() }
    start([])
    for ticket in everyone { _ = join(ticket) }
    stay(everyone, 20)
    expect status().int_at("max_sessions") == 1 and admitted_among(everyone) == "ann"

    expect olga().delete("/limit").status() == 204
    power_loss()
    start([])
    stay(everyone, 5)
    expect status().json_at("max_sessions") == "null" and admitted_among(everyone) == "ann bo"
  })
}

test "a restart forgets what the probes have learned, and admits nobody until they answer" {
  with_worker(() => {
    wait(61s)
    expect status().int_at("services.form.limit") == 20
    send_sigterm()
    set_peer("upload", :stall)
    start([])
    _ = join("ann")
    wait(3s)

    // That's half of the capacity, and a twentieth more for the first probe.
    expect status().int_at("services.form.limit") == 11
    expect status().text_at("line") == "open" and admitted_among(["ann"]) == ""
  })
}

test "someone who is applying outlasts a limit of 0, a drain, an outage and downtime, until idle" {
  with_worker(() => {
    _ = join("ann")
    wait(2s)
    expect reach("ann", "form") == 204
    set_limit(0)
    expect olga().put("/drain", "").status() == 204
    set_peer("form", :down)
    power_loss()
    wait(3h)
    start([])

    stay([], 895)
    expect admitted_among(["ann"]) == "ann"
    stay([], 895)
    expect status().text_at("line") == "draining"
    stay([], 10)
    expect status().text_at("line") == "drained" and reach("ann", "upload") == 409
  })
}

test "someone who is away loses no grace while the disk won't take their reconnection" {
  with_portal_down(() => {
    for ticket in ["ann", "bo"] { _ = join(ticket) }
    stay(["bo"], 140)
    set_disk_fault(each(:full, :error, :slow(20s)))
    for _ in 0..8 {
      wait(5s)
      _ = check_in("ann")
    }

    set_disk_fault(:ok)
    start([])
    expect check_in("ann").int_at("number") == 1
  })
}

test "nobody gets in once a drain or a limit of 0 is confirmed, even as they're joining" {
  is_drain = each(true, false)
  with_worker(() => {
    (_, sessions) = simulate(
      only: [],
      () => tasks.all(
        () => tasks.map_index(4, at => {
          wait(500ms * (at + 1))
          join(everyone[at])
        }),
        () => {
          wait(1s)
          if is_drain { expect olga().put("/drain", "").status() == 204 } else { set_limit(0) }
          status().int_at("sessions")
        },
      ),
    )

    wait(5s)
    expect status().int_at("sessions") == sessions
  })
}

test "each service is judged by its own target" {
  with_worker(() => {
    restart_with_config(small_portal.with_services([:upload], target_ms: 1500))
    for name in ["identity", "form", "upload"] { set_peer(name, :slow(1s)) }
    wait(60s)
    expect per_service("limit") == [1, 1, 2]
  })
}

test "an overload lowers the ceiling only of the service that had applicants" {
  with_worker(() => {
    restart_with_config(small_portal.with_services([:form], capacity: 4))
    _ = join("ann")
    wait(2s)
    expect reach("ann", "form") == 204
    services = ["identity", "form"]
    for name in services { set_peer(name, :slow(1s)) }
    wait(45s)
    for name in services { set_peer(name, :ok) }
    wait(120s)
    expect per_service("limit")[..2] == [20, 2]
  })
}

test "a repeated call can't vouch for a session that has since ended" {
  with_worker(() => {
    _ = join("Ann")
    wait(2s)
    retrier = gateway().with_header("idempotency-key", "first-step")
    expect retrier.post("/tickets/Ann/steps/form", "").status() == 204
    _ = leave("Ann")
    expect retrier.post("/tickets/Ann/steps/form", "").status() == 409
  })
}

test "a token that's in both lists is an operator's" {
  before_starting(adaptive_portal, scene: () => {
    start(["GATEWAY_TOKENS=gateway:{gateway_token},olga:{operator_token}"])
    expect olga().get("/status").status() == 200 and olga().put("/tickets/ann", "").status() == 200
    expect gateway().get("/status").status() == 403
    expect anonymous().get("/status").status() == 401
  })
}

test "a probe that's redirected has failed, even if the other page answers" {
  before_starting(adaptive_portal, scene: () => {
    location = peer_address("identity")
    set_peer_behavior("form", Behavior {
      response: :status(302),
      headers: [("location", location)],
    })

    start([])
    _ = join("ann")
    pass_seconds(10, ["ann"])
    expect status().json_at("services.form.response_ms") == "null"
    expect status().int_at("services.form.limit") == 0

    ann = check_in("ann")
    expect ann.text_at("state") == "waiting" and ann.json_at("estimate_seconds") == "null"
    expect healthz() == 200
  })
}

test "the worker won't start without each service's URL" {
  variable = each("IDENTITY_URL", "FORM_URL", "UPLOAD_URL")
  before_starting(adaptive_portal, unset: variable, () => {
    since = checkpoint()
    start([])
    expect since.exit_codes() == [2] and since.was_logged("{variable}: is required")
  })
}

test "lowering max_tickets throws nobody out, and turns newcomers away until there's room" {
  with_config(adaptive_portal, () => {
    set_limit(0)
    for ticket in ["ann", "bob", "cy"] { _ = join(ticket) }
    restart_with_config(Config { ..adaptive_portal, max_tickets: 2 })
    expect ["ann", "bob", "cy"].map(ticket => join(ticket).int_at("number")) == [1, 2, 3]
    expect join("dee").text_at("error") == "line_full"

    expect olga().put("/drain", "").status() == 204
    expect join("dee").text_at("error") == "line_closed"
    expect olga().delete("/drain").status() == 204

    _ = leave("ann")
    expect join("dee").text_at("error") == "line_full"
    _ = leave("bob")
    dee = join("dee")
    expect dee.int_at("number") == 4 and dee.int_at("ahead") == 1
  })
}

test "the operator's limit is a whole number up to 10,000,000" {
  with_config(adaptive_portal, () => {
    set_limit(10_000_000)
    for body in [
      `{"max_sessions":10000001}`,
      `{"max_sessions":null}`,
      `{"max_sessions":1.5}`,
      `{}`,
    ] {
      expect olga().put("/limit", body).status() == 400
      expect status().int_at("max_sessions") == 10_000_000
    }
  })
}

// A restart with this config has to work if it's valid, and otherwise exit with 2 and complain.
fn expect_restart(config: Config, is_valid: Bool, complaint: Str) {
  with_worker(() => {
    since = checkpoint()
    restart_with_config(config)
    if is_valid {
      expect join("ann").status() == 200
    } else {
      expect since.exit_codes() == [0, 2] and since.was_logged(complaint)
    }
  })
}

test "the worker won't start if a session could lapse within the grace period" {
  (idle_seconds, is_valid) = each((149, false), (150, true))
  expect_restart(Config { ..small_portal, idle_seconds }, is_valid, "idle_seconds must cover")
}

test "the worker won't start if one late check-in could make a session quiet" {
  (seconds, is_valid) = each((0, false), (3, false), (4, true), (86_400, true), (86_401, false))
  expect_restart(Config { ..adaptive_portal, quiet_seconds: seconds }, is_valid, "quiet_seconds")
}

test "step_samples is from 1 to 1,000" {
  (step_samples, is_valid) = each((0, false), (1000, true), (1001, false))
  expect_restart(Config { ..adaptive_portal, step_samples }, is_valid, "step_samples")
}
