{"ticks": 50, "policy": {"step": 100, "return_step": 25, "target_percent": 100},
 "classes": {"chat": {"limit_ms": 20}, "downloads": {"limit_ms": 200}},
 "sites": {"london": {"capacity": 1000},
   "paris": {"capacity": 1000, "changes": [{"at": 50, "guest_limit": 100}]}},
 "regions": {"england": {"home": "london", "delay_ms": {"london": 5, "paris": 15},
   "demand": {"chat": 1000, "downloads": 900},
   "changes": [{"at": 44, "demand": {"chat": 1001}}]}}}
