// A waiting room for a benefits portal. README.md has its settings and routes.
import cores
import settings
import system
import server/auth
import server/config
import server/http
import server/saved_state
import ./room { database }
import ./tickets

// An audit line for each check-in would flood the log.
const http_config = http.Config { max_body: 65_536, audit_before_write: false }

// Every call is safe to repeat, and a stored reply could vouch for a session that has since ended.
const store_options = saved_state.Options { idempotency_key_ttl: 0s }

fn main() {
  system.private_file_modes()  // so that this machine's other users can't read the tickets
  host = settings.host("HOST") else "127.0.0.1"
  port = settings.port("PORT") else 8080
  gateways = config.tokens_from_env("GATEWAY_TOKENS")
  http_config.validate(host)

  with saved_state.Store = database.open(store_options) {
    cores.each(config.core_count(port), _ => {
      http.serve(
        host,
        port,
        http_config,
        request => auth.by_token(request.bearer(), gateways),
        http.coded_errors,
        store: database.upkeep(),
        router => {
          tickets.add_routes(edit router)
          router.health("/healthz", () => true)
        },
      )
    })
  }
}
