// A waiting room for a benefits portal. README.md has its settings and routes.
import cli
import cores
import json { Json }
import settings
import system
import server/auth
import server/config
import server/http
import server/saved_state
import ./room { Timing, database }
import ./rounds
import ./tickets

// Admits waiting applicants at the pace that the portal can bear.
data Options is cli.Cli {
  config: cli.File,  // the settings, in JSON
}

data Policy is Json { timing: Timing = Timing {} }

// An audit line for each check-in would flood the log.
const http_config = http.Config { max_body: 65_536, audit_before_write: false }

// Every call is safe to repeat, and a stored reply could vouch for a session that has since ended.
const store_options = saved_state.Options { idempotency_key_ttl: 0s }

fn main() {
  system.private_file_modes()  // so that this machine's other users can't read the tickets
  policy = settings.json_file<Policy>(cli.read<Options>("waiting-room").config.path())
  host = settings.host("HOST") else "127.0.0.1"
  port = settings.port("PORT") else 8080
  gateways = config.tokens_from_env("GATEWAY_TOKENS")
  http_config.validate(host)

  with saved_state.Store = database.open(store_options),
      settings.Given = settings.give(policy.timing) {
    cores.each(config.core_count(port), _ => {
      http.serve(
        host,
        port,
        http_config,
        request => auth.by_token(request.bearer(), gateways),
        http.coded_errors,
        store: database.upkeep(),
        router => {
          router.background(() => rounds.run(policy.timing))
          tickets.add_routes(edit router)
          router.health("/healthz", () => true)
        },
      )
    })
  }
}
