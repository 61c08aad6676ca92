// Watches the response times of the portal's three services.
import logging
import settings
import tasks
import web
import server/http
import ./gauge { Gauge, Service, probe_interval }
import ./pace { Pace }
import ./policy { Policy }
import ./room { Room, database }
import ./steps { PerStep, Step, per_step }

pub locked port Gauges = Panel { all, set }

pub type Panel { gauges: PerStep<Gauge> }

pub fn Panel.new(services: PerStep<Service>) -> Panel {
  Panel { gauges: per_step(step => Gauge(services.at(step))) }
}

fn Panel.all(self) -> PerStep<Gauge> { @gauges }
fn Panel.set(edit self, step: Step, gauge: Gauge) { @gauges.at(step) = gauge }

// Call this inside the change that acts on it, since any finish may change the times in use.
pub fn current_pace(room: Room, gauges: PerStep<Gauge>) -> Pace {
  Policy { services, step_samples, .. } = policy.current()
  Pace.of(services, room.times_in_use(services, step_samples), gauges)
}

pub fn urls_from_env() -> PerStep<Url> {
  PerStep {
    identity: settings.url("IDENTITY_URL")
      else fail settings.invalid("IDENTITY_URL", "is required"),
    form: settings.url("FORM_URL") else fail settings.invalid("FORM_URL", "is required"),
    upload: settings.url("UPLOAD_URL") else fail settings.invalid("UPLOAD_URL", "is required"),
  }
}

// Each service has a task of its own, so one that hangs doesn't hide news of the others.
pub fn watch(urls: PerStep<Url>) {
  _ = tasks.map(Step.all, step => watch_service(step, urls.at(step)))
}

// Only this task sets the step's gauge.
fn watch_service(step: Step, url: Url) {
  service = policy.current().services.at(step)
  timing = policy.current().timing
  while not http.is_stopping() {
    response_ms = probe(url, service)
    if tasks.is_canceled() { return }
    if response_ms is none { logging.warn("a probe failed", [("service", "{step}")]) }

    var reading = copy Gauges.all().at(step)
    reading.record(service, response_ms, database.state().count_awake(:applying(step), timing))
    Gauges.set(step, reading)
    if tasks.sleep(probe_interval) is not :woke { return }
  }
}

// Returns the response time in milliseconds, or none if there's no 2xx in four times the target.
fn probe(url: Url, service: Service) -> Int? {
  started = Clock.monotonic()
  request = web.Request { timeout: Duration.from_ms(4 * service.target_ms) }
  :response(response) = web.send(url, request) else return none
  if 200 <= response.status <= 299 { (Clock.monotonic() - started).ms() } else { none }
}
