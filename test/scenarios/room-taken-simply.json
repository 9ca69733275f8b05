{"ticks": 47, "policy": {"step": 100, "return_step": 25, "target_percent": 100},
 "classes": {"api": {"limit_ms": 20, "urgent": true}, "video": {"limit_ms": 60}},
 "sites": {
   "london": {"capacity": 1200, "changes": [{"at": 40, "capacity": 0}]},
   "paris": {"capacity": 1400},
   "madrid": {"capacity": 500},
   "rome": {"capacity": 1300}},
 "regions": {
   "england": {"home": "london", "delay_ms": {"london": 5, "paris": 10},
     "demand": {"api": 1200}},
   "east": {"home": "madrid", "delay_ms": {"madrid": 5, "paris": 15, "rome": 18},
     "demand": {"api": 500, "video": 300}},
   "north": {"home": "madrid", "delay_ms": {"madrid": 5, "paris": 15},
     "demand": {"api": 400, "video": 100}}}}
