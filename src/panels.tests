// A helper for tests that run the real store and rounds, with no server or probes.
import ./gauge { Gauge, Service }
import ./portal { Gauges }
import ./steps { PerStep, Step }

// Brings each service's limit up to its capacity, where it stays.
pub fn warm_up(services: PerStep<Service>) {
  for step in Step.all {
    var healthy = Gauge(services.at(step))
    for _ in 0..20 { healthy.record(services.at(step), response_ms: 0, users: 0) }
    Gauges.set(step, healthy)
  }
}
