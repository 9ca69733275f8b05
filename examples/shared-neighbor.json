{
  "ticks": 100,
  "policy": {"step": 100, "return_step": 25},
  "classes": {
    "interactive": {"limit_ms": 10},
    "video": {"limit_ms": 15}
  },
  "sites": {
    "chicago": {"capacity": 1000},
    "cleveland": {"capacity": 1000},
    "newyork": {"capacity": 1000}
  },
  "regions": {
    "illinois": {
      "home": "chicago",
      "delay_ms": {"chicago": 3, "cleveland": 10, "newyork": 20},
      "demand": {"interactive": 400, "video": 400},
      "changes": [{"at": 10, "demand": {"video": 850}}, {"at": 60, "demand": {"video": 400}}]
    },
    "ohio": {
      "home": "cleveland",
      "delay_ms": {"chicago": 10, "cleveland": 3, "newyork": 12},
      "demand": {"interactive": 250, "video": 250}
    },
    "new-york": {
      "home": "newyork",
      "delay_ms": {"chicago": 20, "cleveland": 12, "newyork": 3},
      "demand": {"interactive": 400, "video": 400},
      "changes": [{"at": 10, "demand": {"video": 850}}, {"at": 60, "demand": {"video": 400}}]
    }
  }
}
