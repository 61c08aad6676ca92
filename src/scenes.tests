// Helpers that run the real main on a simulated network, disk and clock.
import json
import server/scenarios {
  Reply, TestClient, anonymous, as_user, peer_address, send_sigterm, set_peer, start, stored_rows,
  wait, write_file,
}
import ./configs { Config, short_timings, small_portal }
import ./main

pub const gateway_token = "gateway-token-0123456789"
pub const operator_token = "operator-token-0123456789"

// As many as `small_portal` lets join.
pub const everyone: [Str] = ["ann", "bo", "cy", "di"]

pub fn with_worker(scene: fn()) { with_config(small_portal, scene) }
pub fn with_short_timings(scene: fn()) { with_config(short_timings, scene) }

// Begins the scene once each service's limit has reached its capacity.
pub fn with_full_limits(config: Config, scene: fn()) {
  with_config(config, () => {
    wait(50500ms)
    scene()
  })
}

pub fn with_config(config: Config, scene: fn()) {
  before_starting(config, scene: () => {
    start([])
    scene()
  })
}

// The scene has to start the worker itself. `unset` names a variable to leave out.
pub fn before_starting(config: Config, unset: Str? = none, scene: fn()) {
  variables: List<(Str, Text)> = [
    ("GATEWAY_TOKENS", "gateway:{gateway_token}"),
    ("OPERATOR_TOKENS", "olga:{operator_token}"),
    ("IDENTITY_URL", peer_address("identity")),
    ("FORM_URL", peer_address("form")),
    ("UPLOAD_URL", peer_address("upload")),
  ]

  var settings: List<Text> = ["--config", "config.json"]
  for (name, value) in variables {
    if name != unset { settings.push("{name}={value}") }
  }

  scenarios.run(
    main.main,
    autostart: false,
    settings,
    files: [("config.json", config.file_text())],
    scene,
  )
}

pub fn olga() -> TestClient {
  as_user("olga").with_header("authorization", "Bearer {operator_token}")
}

pub fn status() -> Reply { olga().get("/status") }
pub fn healthz() -> Int { anonymous().get("/healthz").status() }

// Returns one field of each service's status, for identity, form and upload.
pub fn per_service(field: Str) -> List<Int> {
  seen = status()
  ["identity", "form", "upload"].map(name => seen.int_at("services.{name}.{field}"))
}

pub fn set_limit(max_sessions: Int) {
  body = json.object().put("max_sessions", max_sessions).finish()
  expect olga().put("/limit", body).status() == 204
}

pub fn gateway() -> TestClient {
  as_user("gateway").with_header("authorization", "Bearer {gateway_token}")
}

pub fn join(ticket: Str) -> Reply { gateway().put("/tickets/{ticket}", "") }
pub fn check_in(ticket: Str) -> Reply { gateway().post("/tickets/{ticket}/check-in", "") }
pub fn leave(ticket: Str) -> Reply { gateway().delete("/tickets/{ticket}") }

// Waits for the next second on the room's clock, and for the rest of that round.
pub fn next_second() {
  before = stored_rows("clock")
  wait(800ms)
  while stored_rows("clock") == before { wait(100ms) }
  wait(20ms)
}

// Lets seconds pass on the room's clock, while these tickets check in after every round.
pub fn pass_seconds(seconds: Int, tickets: [Str]) {
  for _ in 0..seconds {
    next_second()
    for ticket in tickets { expect check_in(ticket).status() == 200 }
  }
}

// Lets time pass, while these tickets check in every five seconds.
pub fn stay(tickets: [Str], seconds: Int) {
  for _ in 0..seconds by 5 {
    wait(5s)
    for ticket in tickets { expect check_in(ticket).status() == 200 }
  }
}

// Nobody is admitted until the scene calls `open_portal`.
pub fn with_portal_down(scene: fn()) {
  with_worker(() => {
    set_peer("upload", :status(503))
    wait(6s)
    scene()
  })
}

pub fn open_portal() { set_peer("upload", :ok) }

pub fn reach(ticket: Str, step: Str) -> Int {
  gateway().post("/tickets/{ticket}/steps/{step}", "").status()
}

// The ticket joins, with the others behind it, and the next round admits it. That's its second 0.
pub fn admit(ticket: Str, ahead_of: [Str] = []) {
  _ = join(ticket)
  for other in ahead_of { _ = join(other) }
  next_second()
}

// The same, and it calls its first step at once.
pub fn begin(ticket: Str, step: Str = "form", ahead_of: [Str] = []) {
  admit(ticket, ahead_of)
  expect reach(ticket, step) == 204
}

// Checks these tickets in, and returns the ones that have sessions, as in "ann bo".
pub fn admitted_among(tickets: [Str]) -> Text {
  tickets.filter(ticket => check_in(ticket).text_at("state") == "admitted").join(" ")
}

pub fn restart_with_config(config: Config) {
  send_sigterm()
  write_file("config.json", config.file_text())
  start([])
}
