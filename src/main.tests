// These tests run the real main on a simulated network, disk and clock.
import tasks
import server/scenarios { Reply, TestClient, anonymous, as_user, power_loss, start }

with scenarios

const gateway_token = "gateway-token-0123456789"

fn with_worker(scene: fn()) {
  scenarios.run(main, settings: ["GATEWAY_TOKENS=gateway:{gateway_token}"], scene)
}

fn gateway() -> TestClient {
  as_user("gateway").with_header("authorization", "Bearer {gateway_token}")
}

fn join(ticket: Str) -> Reply { gateway().put("/tickets/{ticket}", "") }

test "places are given out in order, and outlast a loss of power" {
  with_worker(() => {
    expect join("ann").int_at("number") == 1
    expect join("bo").int_at("number") == 2

    power_loss()
    start([])
    expect join("cy").int_at("number") == 3
    expect join("ann").int_at("number") == 1
  })
}

test "a ticket that joins from several tabs at once gets one place, whatever fails" {
  with_worker(() => {
    _ = simulate(() => tasks.map_index(3, _ => join("ann")))
    expect join("ann").int_at("number") == 1
    expect join("bo").int_at("number") == 2
  })
}

test "a stranger can't join" {
  with_worker(() => { expect anonymous().put("/tickets/ann", "").status() == 401 })
}

test "a ticket has at most 256 bytes" {
  with_worker(() => {
    expect join("t".repeat(256)).status() == 200
    expect join("t".repeat(257)).status() == 404
  })
}
