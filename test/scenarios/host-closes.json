{"ticks": 80, "policy": {"step": 100, "return_step": 50, "target_percent": 100, "notice_ticks": 40},
 "classes": {"chat": {"limit_ms": 40}, "video": {"limit_ms": 60}, "downloads": {"limit_ms": 200}},
 "sites": {"london": {"capacity": 500}, "madrid": {"capacity": 2000}, "oslo": {"capacity": 500},
   "paris": {"capacity": 2000, "maintenance": [{"from": 80, "until": 90}]}},
 "regions": {
   "scotland": {"home": "london", "delay_ms": {"london": 5, "oslo": 20}, "demand": {"chat": 500}},
   "wales": {"home": "london", "delay_ms": {"london": 5, "madrid": 30}, "demand": {"video": 500}},
   "england": {"home": "london", "delay_ms": {"london": 5, "paris": 15, "madrid": 30},
     "demand": {"downloads": 2000}}}}
