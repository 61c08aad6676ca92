const service = Service { capacity: 100, step_seconds: 60, target_ms: 500 }

fn limit_after(limit: Headcount, response_ms: Int?) -> Int {
  Gauge { limit, response_ms: none }.after_probe(service, response_ms).limit
}

expect Gauge(service).usable_limit() == 0
expect limit_after(80, 500) == 85
expect limit_after(98, 0) == 100
expect limit_after(80, 501) == 60
expect limit_after(80, none) == 40
expect limit_after(1, 9000) == 1
