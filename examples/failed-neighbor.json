{
  "ticks": 100,
  "policy": {"step": 100, "return_step": 25},
  "classes": {
    "api": {"limit_ms": 30, "urgent": true},
    "downloads": {"limit_ms": 200}
  },
  "sites": {
    "london": {"capacity": 1000},
    "paris": {"capacity": 1000},
    "brussels": {
      "capacity": 500,
      "changes": [{"at": 30, "capacity": 0}, {"at": 70, "capacity": 500}]
    },
    "newyork": {"capacity": 1000}
  },
  "regions": {
    "england": {
      "home": "london",
      "delay_ms": {"london": 5, "paris": 15, "newyork": 80},
      "demand": {"api": 400, "downloads": 400},
      "changes": [{"at": 10, "demand": {"downloads": 800}}]
    },
    "france": {
      "home": "paris",
      "delay_ms": {"paris": 5},
      "demand": {"api": 300, "downloads": 300}
    },
    "belgium": {
      "home": "brussels",
      "delay_ms": {"brussels": 5, "paris": 10, "newyork": 90},
      "demand": {"api": 200, "downloads": 100}
    }
  }
}
