{
  "ticks": 120,
  "policy": {"step": 100, "return_step": 25},
  "network": {"loss_percent": 10, "repeat_percent": 5, "max_delay_ticks": 2},
  "classes": {
    "interactive": {"limit_ms": 30},
    "video": {"limit_ms": 80},
    "downloads": {"limit_ms": 200}
  },
  "sites": {
    "tokyo": {"capacity": 1000},
    "osaka": {"capacity": 800, "maintenance": [{"from": 50, "until": 80}]},
    "seoul": {"capacity": 800},
    "singapore": {"capacity": 1200}
  },
  "regions": {
    "kanto": {
      "home": "tokyo",
      "delay_ms": {"tokyo": 3, "osaka": 9, "seoul": 33, "singapore": 70},
      "demand": {"interactive": 400, "video": 400, "downloads": 200}
    },
    "kansai": {
      "home": "osaka",
      "delay_ms": {"tokyo": 9, "osaka": 3, "seoul": 25, "singapore": 65},
      "demand": {"interactive": 200, "video": 200, "downloads": 100}
    },
    "korea": {
      "home": "seoul",
      "delay_ms": {"tokyo": 33, "osaka": 25, "seoul": 3, "singapore": 75},
      "demand": {"interactive": 200, "video": 200}
    },
    "malaysia": {
      "home": "singapore",
      "delay_ms": {"tokyo": 75, "osaka": 70, "seoul": 80, "singapore": 8},
      "demand": {"interactive": 200, "video": 200}
    }
  }
}
