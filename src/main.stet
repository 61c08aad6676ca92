// A waiting room for a benefits portal. README.md has its settings and routes.
import cli
import client
import cores
import net
import settings
import system
import server/auth
import server/config
import server/http
import server/saved_state
import ./gateway { Silence, Stopwatch }
import ./health { Health, Verdict }
import ./memory { LatestShortage, Shortage }
import ./operator
import ./policy { Policy }
import ./portal { Gauges, Panel }
import ./room { Room, database }
import ./rounds
import ./steps { PerStep }
import ./tickets

// No other route or job can pass off an eviction as someone's leaving.
claim never uses Room.leave except [tickets.leave]

// Nor can one pass off a check-in as a step.
claim never uses Room.reach_step except [tickets.reach_step]

// Admits waiting applicants at the pace that the portal can bear.
data Options is cli.Cli {
  config: cli.File,  // the timing and each service's capacity, in JSON
}

const operator_role = 1

// An audit line for each check-in would flood the log.
const http_config = http.Config {
  max_body: 65_536,
  staff_role: operator_role,
  audit_before_write: false,
}

// Every call is safe to repeat, and a stored reply could vouch for a session that has since ended.
const store_options = saved_state.Options { idempotency_key_ttl: 0s }

type Callers { gateways: config.Tokens, operators: config.Tokens }

fn Callers.sign_in(self, request: http.SignInRequest) -> auth.SignIn<Text> {
  if auth.verify_token(request.bearer(), @operators) is some(operator_proof) {
    return auth.by_proof(operator_proof, operator_role)
  }

  auth.by_token(request.bearer(), @gateways)
}

fn add_routes(edit router: http.Router<Text>, urls: PerStep<Url>) {
  router.background(() => portal.watch(urls))
  router.background(() => rounds.run(policy.current().timing))
  router.background(() => health.watch())
  tickets.add_routes(edit router)
  operator.add_routes(edit router)
  router.health("/healthz", () => Health.is_good())
}

fn serve(host: Host, port: net.Port, callers: Callers, urls: PerStep<Url>) {
  with Http = client.new_pool() {
    http.serve(
      host,
      port,
      http_config,
      request => callers.sign_in(request),
      http.coded_errors,
      router => add_routes(edit router, urls),
      store: database.upkeep(),
    )
  }
}

fn main() {
  system.private_file_modes()  // so that this machine's other users can't read the tickets

  // allow(mass-assignment): the store has a PerStep of seconds, and never one of services.
  configured = settings.json_file<Policy>(cli.read<Options>("waiting-room").config.path())
  host = settings.host("HOST") else "127.0.0.1"
  port = settings.port("PORT") else 8080
  urls = portal.urls_from_env()
  callers = Callers {
    gateways: config.tokens_from_env("GATEWAY_TOKENS"),
    operators: config.tokens_from_env("OPERATOR_TOKENS"),
  }

  http_config.validate(host)
  memory.check_minimum()
  with saved_state.Store = database.open(store_options),
      settings.Given = settings.give(configured),
      Gauges = Panel(configured.services),
      Silence = Stopwatch(),
      Shortage = LatestShortage(),
      Health = Verdict() {
    memory.check_saved_line()
    memory.save_limit_if_smaller()
    cores.each(config.core_count(port), _ => serve(host, port, callers, urls))
  }
}
