{"ticks": 50, "policy": {"step": 100, "return_step": 25, "calm_ticks": 0},
 "classes": {"api": {"limit_ms": 20, "urgent": true}, "chat": {"limit_ms": 40},
   "video": {"limit_ms": 60}, "downloads": {"limit_ms": 80}},
 "sites": {"london": {"capacity": 400}, "brussels": {"capacity": 700}, "madrid": {"capacity": 300},
   "paris": {"capacity": 800, "changes": [{"at": 50, "guest_limit": 100}]}},
 "regions": {"england": {"home": "london",
   "delay_ms": {"london": 5, "paris": 10, "brussels": 15, "madrid": 50},
   "demand": {"api": 700, "chat": 200, "video": 200, "downloads": 600}}}}
