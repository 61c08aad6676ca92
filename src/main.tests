// These tests run the real main on a simulated network, disk and clock.
import tasks
import server/scenarios {
  Reply, TestClient, anonymous, as_user, move_clock, peer_address, power_loss, set_disk_fault,
  set_peer, start, wait,
}

with scenarios

const gateway_token = "gateway-token-0123456789"
const operator_token = "operator-token-0123456789"

// The upload service is the bottleneck, and bears two applicants.
const small_portal = `
  { "services": {
    "identity": { "capacity": 20, "step_seconds": 60, "target_ms": 500 },
    "form": { "capacity": 20, "step_seconds": 60, "target_ms": 500 },
    "upload": { "capacity": 2, "step_seconds": 600, "target_ms": 500 }
  } }
  `

fn with_worker(scene: fn()) {
  scenarios.run(
    main,
    settings: [
      "--config",
      "config.json",
      "GATEWAY_TOKENS=gateway:{gateway_token}",
      "OPERATOR_TOKENS=olga:{operator_token}",
      "IDENTITY_URL={peer_address("identity")}",
      "FORM_URL={peer_address("form")}",
      "UPLOAD_URL={peer_address("upload")}",
    ],
    files: [("config.json", small_portal)],
    scene,
  )
}

fn olga() -> TestClient {
  as_user("olga").with_header("authorization", "Bearer {operator_token}")
}

fn status() -> Reply { olga().get("/status") }

fn gateway() -> TestClient {
  as_user("gateway").with_header("authorization", "Bearer {gateway_token}")
}

fn join(ticket: Str) -> Reply { gateway().put("/tickets/{ticket}", "") }
fn check_in(ticket: Str) -> Reply { gateway().post("/tickets/{ticket}/check-in", "") }
fn leave(ticket: Str) -> Reply { gateway().delete("/tickets/{ticket}") }

// Lets time pass, while these tickets check in every five seconds.
fn stay(tickets: [Str], seconds: Int) {
  for _ in 0..seconds by 5 {
    wait(5s)
    for ticket in tickets { expect check_in(ticket).status() == 200 }
  }
}

test "places are given out in order, and outlast a loss of power" {
  with_worker(() => {
    expect join("ann").int_at("number") == 1
    expect join("bo").int_at("number") == 2

    power_loss()
    start([])
    expect join("cy").int_at("number") == 3
    expect join("ann").int_at("number") == 1
  })
}

test "a ticket that joins from several tabs at once gets one place, whatever fails" {
  with_worker(() => {
    _ = simulate(() => tasks.map_index(3, _ => join("ann")))
    expect join("ann").int_at("number") == 1
    expect join("bo").int_at("number") == 2
  })
}

test "a stranger can't join" {
  with_worker(() => { expect anonymous().put("/tickets/ann", "").status() == 401 })
}

test "a ticket has at most 256 bytes" {
  with_worker(() => {
    expect join("t".repeat(256)).status() == 200
    expect join("t".repeat(257)).status() == 404
  })
}

test "a brief disconnection is forgiven, and a long one isn't" {
  with_worker(() => {
    for ticket in ["ann", "bo", "cy"] { _ = join(ticket) }
    stay(["cy"], 150)
    expect check_in("cy").int_at("ahead") == 0
    expect check_in("ann").int_at("number") == 1
    expect check_in("cy").int_at("ahead") == 1

    stay(["ann", "cy"], 5)
    expect check_in("bo").status() == 404
    expect join("bo").int_at("ahead") == 2
  })
}

test "leaving gives up the place, and is safe to repeat" {
  with_worker(() => {
    for ticket in ["ann", "bo"] { _ = join(ticket) }
    for _ in 0..2 { expect leave("ann").status() == 204 }
    expect check_in("ann").status() == 404
    expect check_in("bo").int_at("ahead") == 0
  })
}

test "the worker's downtime and a jump of the clock cost nobody their place" {
  with_worker(() => {
    for ticket in ["ann", "bo"] { _ = join(ticket) }
    power_loss()
    wait(3h)
    start([])
    move_clock(each(24h, -24h))
    wait(10s)
    expect check_in("bo").int_at("ahead") == 1
  })
}

test "a full disk costs nobody their place" {
  with_worker(() => {
    for ticket in ["ann", "bo"] { _ = join(ticket) }
    wait(2s)
    set_disk_fault(:full)
    for _ in 0..20 {
      wait(15s)
      for ticket in ["ann", "bo"] { _ = check_in(ticket) }
    }

    set_disk_fault(:ok)
    wait(10s)
    expect check_in("bo").int_at("ahead") == 1
  })
}

test "a service's limit follows its response times" {
  with_worker(() => {
    wait(61s)
    expect status().int_at("services.form.limit") == 20

    set_peer("form", :slow(1s))
    wait(12s)

    // The simulated network adds a few milliseconds of its own.
    expect 1000 <= status().int_at("services.form.response_ms") < 1010
    expect status().int_at("services.form.limit") == 11

    set_peer("form", :ok)
    wait(50s)
    expect status().int_at("services.form.limit") == 20
  })
}

test "a service that fails bears nobody, and the others are still watched" {
  with_worker(() => {
    set_peer("identity", each(:down, :stall, :drop, :status(503)))
    wait(51s)
    expect status().int_at("services.identity.limit") == 0
    expect status().int_at("services.form.limit") == 20
  })
}

test "the gateway can't use the operator's routes" {
  with_worker(() => { expect gateway().get("/status").status() == 403 })
}
