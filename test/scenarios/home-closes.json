{"ticks": 60, "policy": {"step": 100, "return_step": 25, "target_percent": 100},
 "classes": {"chat": {"limit_ms": 20}, "downloads": {"limit_ms": 200}},
 "sites": {"london": {"capacity": 1000, "maintenance": [{"from": 60, "until": 70}]},
   "paris": {"capacity": 1000}, "madrid": {"capacity": 500}},
 "regions": {"england": {"home": "london", "delay_ms": {"london": 5, "paris": 15, "madrid": 35},
   "demand": {"chat": 1000, "downloads": 1000}}}}
