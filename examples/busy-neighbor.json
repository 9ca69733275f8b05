{
  "ticks": 70,
  "policy": {"step": 10, "return_step": 10, "lease_ticks": 5, "target_percent": 100},
  "network": {"seed": 140, "loss_percent": 30, "max_delay_ticks": 3},
  "classes": {"video": {"limit_ms": 50}},
  "sites": {
    "east": {"capacity": 100},
    "west": {"capacity": 100},
    "hub": {"capacity": 100}
  },
  "regions": {
    "e": {"home": "east", "delay_ms": {"east": 5, "hub": 10}, "demand": {"video": 150}},
    "w": {"home": "west", "delay_ms": {"west": 5, "hub": 10}, "demand": {"video": 150}},
    "h": {
      "home": "hub",
      "delay_ms": {"hub": 5},
      "demand": {"video": 0},
      "changes": [{"at": 30, "demand": {"video": 50}}]
    }
  }
}
