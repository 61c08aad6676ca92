// Scenes about the limits that the probes set. ceilings.tests has those about the ceilings.
import server/scenarios {
  Behavior, peer_address, send_sigterm, set_peer, set_peer_behavior, start, wait,
}
import ./configs { adaptive_portal, small_portal }
import ./scenes {
  admitted_among, before_starting, check_in, healthz, join, pass_seconds, per_service,
  restart_with_config, status, with_worker,
}

with scenarios

test "a service's limit follows its response times" {
  with_worker(() => {
    wait(61s)
    expect status().int_at("services.form.limit") == 20

    set_peer("form", :slow(1s))
    wait(12s)

    // The simulated network adds a few milliseconds of its own.
    expect 1000 <= status().int_at("services.form.response_ms") < 1010
    expect status().int_at("services.form.limit") == 11

    set_peer("form", :ok)
    wait(50s)
    expect status().int_at("services.form.limit") == 20
  })
}

test "each service is judged by its own target" {
  with_worker(() => {
    restart_with_config(small_portal.with_services([:upload], target_ms: 1500))
    for name in ["identity", "form", "upload"] { set_peer(name, :slow(1s)) }
    wait(60s)
    expect per_service("limit") == [1, 1, 2]
  })
}

test "a service that fails bears nobody, and the others are still watched" {
  with_worker(() => {
    set_peer("identity", each(:down, :stall, :drop, :status(503), :status(429), :slow(2100ms)))
    wait(51s)
    expect status().int_at("services.identity.limit") == 0
    expect status().int_at("services.form.limit") == 20
  })
}

test "a probe that's redirected has failed, even if the other page answers" {
  before_starting(adaptive_portal, scene: () => {
    location = peer_address("identity")
    set_peer_behavior("form", Behavior {
      response: :status(302),
      headers: [("location", location)],
    })

    start([])
    _ = join("ann")
    pass_seconds(10, ["ann"])
    expect status().json_at("services.form.response_ms") == "null"
    expect status().int_at("services.form.limit") == 0

    ann = check_in("ann")
    expect ann.text_at("state") == "waiting" and ann.json_at("estimate_seconds") == "null"
    expect healthz() == 200
  })
}

test "a restart forgets what the probes have learned, and admits nobody until they answer" {
  with_worker(() => {
    wait(61s)
    expect status().int_at("services.form.limit") == 20
    send_sigterm()
    set_peer("upload", :stall)
    start([])
    _ = join("ann")
    wait(3s)

    // That's half of the capacity, and a twentieth more for the first probe.
    expect status().int_at("services.form.limit") == 11
    expect status().text_at("line") == "open" and admitted_among(["ann"]) == ""
  })
}
