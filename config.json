{
  "timing": { "check_in_seconds": 15, "grace_seconds": 120, "quiet_seconds": 45 },
  "step_samples": 200,
  "services": {
    "identity": { "capacity": 400, "step_seconds": 120, "target_ms": 800 },
    "form": { "capacity": 3000, "step_seconds": 900, "target_ms": 500 },
    "upload": { "capacity": 300, "step_seconds": 180, "target_ms": 1500 }
  }
}
