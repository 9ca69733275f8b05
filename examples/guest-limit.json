{
  "ticks": 100,
  "policy": {"step": 100, "return_step": 25, "target_percent": 100},
  "classes": {"video": {"limit_ms": 60}},
  "sites": {
    "london": {"capacity": 1000},
    "paris": {"capacity": 1000, "guest_limit": 300, "changes": [{"at": 50, "guest_limit": 100}]},
    "madrid": {"capacity": 1000, "guest_limit": 150}
  },
  "regions": {
    "england": {
      "home": "london",
      "delay_ms": {"london": 5, "paris": 15, "madrid": 35},
      "demand": {"video": 1300}
    },
    "france": {"home": "paris", "delay_ms": {"paris": 5}, "demand": {"video": 500}}
  }
}
