{
  "ticks": 100,
  "policy": {"step": 100, "return_step": 25},
  "classes": {
    "interactive": {"limit_ms": 25},
    "video": {"limit_ms": 60},
    "downloads": {"limit_ms": 200}
  },
  "sites": {
    "london": {"capacity": 1000},
    "paris": {"capacity": 1000},
    "newyork": {"capacity": 1000}
  },
  "regions": {
    "england": {
      "home": "london",
      "delay_ms": {"london": 5, "paris": 15, "newyork": 75},
      "demand": {"interactive": 300, "video": 300, "downloads": 200},
      "changes": [
        {"at": 20, "demand": {"video": 750}},
        {"at": 60, "demand": {"video": 300}}
      ]
    },
    "france": {
      "home": "paris",
      "delay_ms": {"london": 15, "paris": 5, "newyork": 80},
      "demand": {"interactive": 300, "video": 250, "downloads": 150}
    },
    "us-east": {
      "home": "newyork",
      "delay_ms": {"london": 75, "paris": 80, "newyork": 5},
      "demand": {"interactive": 200, "video": 200, "downloads": 100}
    }
  }
}
