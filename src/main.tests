// Scenes about starting the worker, and signing in to it.
import server/scenarios { anonymous, checkpoint, start }
import ./configs { Config, adaptive_portal, small_portal }
import ./scenes {
  before_starting, gateway, gateway_token, join, olga, operator_token, restart_with_config,
  with_portal_down, with_worker,
}

with scenarios

test "a stranger can't join" {
  with_portal_down(() => { expect anonymous().put("/tickets/ann", "").status() == 401 })
}

test "the gateway can't use the operator's routes" {
  with_worker(() => {
    expect gateway().get("/status").status() == 403
    for path in ["/limit", "/drain"] {
      expect gateway().put(path, "").status() == 403 and gateway().delete(path).status() == 403
    }
  })
}

test "a token that's in both lists is an operator's" {
  before_starting(adaptive_portal, scene: () => {
    start(["GATEWAY_TOKENS=gateway:{gateway_token},olga:{operator_token}"])
    expect olga().get("/status").status() == 200 and olga().put("/tickets/ann", "").status() == 200
    expect gateway().get("/status").status() == 403
    expect anonymous().get("/status").status() == 401
  })
}

test "the worker won't start without each service's URL" {
  variable = each("IDENTITY_URL", "FORM_URL", "UPLOAD_URL")
  before_starting(adaptive_portal, unset: variable, () => {
    since = checkpoint()
    start([])
    expect since.exit_codes() == [2] and since.was_logged("{variable}: is required")
  })
}

// A restart with this config has to work if it's valid, and otherwise exit with 2 and complain.
fn expect_restart(config: Config, is_valid: Bool, complaint: Str) {
  with_worker(() => {
    since = checkpoint()
    restart_with_config(config)
    if is_valid {
      expect join("ann").status() == 200
    } else {
      expect since.exit_codes() == [0, 2] and since.was_logged(complaint)
    }
  })
}

test "the worker won't start if a session could lapse within the grace period" {
  (idle_seconds, is_valid) = each((149, false), (150, true))
  expect_restart(Config { ..small_portal, idle_seconds }, is_valid, "idle_seconds must cover")
}

test "the worker won't start if one late check-in could make a session quiet" {
  (seconds, is_valid) = each((0, false), (3, false), (4, true), (86_400, true), (86_401, false))
  expect_restart(Config { ..adaptive_portal, quiet_seconds: seconds }, is_valid, "quiet_seconds")
}

test "step_samples is from 1 to 1,000" {
  (step_samples, is_valid) = each((0, false), (1000, true), (1001, false))
  expect_restart(Config { ..adaptive_portal, step_samples }, is_valid, "step_samples")
}
