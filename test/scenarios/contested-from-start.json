{"ticks": 4000, "policy": {"step": 100, "return_step": 25, "target_percent": 100},
 "classes": {"api": {"limit_ms": 20, "urgent": true}, "video": {"limit_ms": 60}},
 "sites": {"london": {"capacity": 500}, "madrid": {"capacity": 1000},
   "paris": {"capacity": 500}, "rome": {"capacity": 200}},
 "regions": {
   "england": {"home": "london", "delay_ms": {"london": 5, "paris": 15}, "demand": {"api": 1000}},
   "spain": {"home": "madrid", "delay_ms": {"madrid": 5, "paris": 15, "rome": 30},
     "demand": {"api": 500, "video": 201}},
   "portugal": {"home": "madrid", "delay_ms": {"madrid": 10}, "demand": {"video": 749}}}}
