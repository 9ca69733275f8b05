# Reviews

## 2027-01-07, at c7e5197

I read the code, and ran the built program on about 70 odd or broken inputs: bad numbers, repeated
keys, strange names, a file cut short, links, pipes and the largest settings. All got a fair answer.
On 140,000 drawn scenarios with no messages lost, I checked the timeline for guest limits, settling,
bouncing, the order of classes, rule 13 and early refusals. Only the last turned anything up.
Another 100,000, with lost messages, cuts and many changes, caused no panic.

There are three bugs. In each, traffic is brought home to be refused while its room at an idle host
stands empty. Run each input with `--timeline`.

### Bug 1: one extra chat request before a limit falls gets 2,100 downloads refused

```json
{"ticks": 50, "policy": {"step": 100, "return_step": 25, "target_percent": 100},
 "classes": {"chat": {"limit_ms": 20}, "downloads": {"limit_ms": 200}},
 "sites": {"london": {"capacity": 1000},
   "paris": {"capacity": 1000, "changes": [{"at": 50, "guest_limit": 100}]}},
 "regions": {"england": {"home": "london", "delay_ms": {"london": 5, "paris": 15},
   "demand": {"chat": 1000, "downloads": 900},
   "changes": [{"at": 44, "demand": {"chat": 1001}}]}}}
```

- **Right answer:** 1 request refused in each of ticks 44 to 49. NOTES.md says that traffic with
  nowhere else to go stays until the limit falls, unless more sensitive traffic needs the room. Chat
  needs room for 1. If the limit falls to 0 in place of 100, that's just what the program refuses.
- **What it did:** it refused 101, 201, 301, 401, 501 and 601. It emptied 600 of its room in Paris,
  and chat never got any of it. With chat urgent and rising to 1,100, the same downloads are sent
  home, and all 600 extra urgent requests are refused too.

### Bug 2: a site's notice of maintenance makes it refuse visitors while every site is open

```json
{"ticks": 60, "policy": {"step": 100, "return_step": 25, "target_percent": 100},
 "classes": {"chat": {"limit_ms": 20}, "downloads": {"limit_ms": 200}},
 "sites": {"london": {"capacity": 1000, "maintenance": [{"from": 60, "until": 70}]},
   "paris": {"capacity": 1000}, "madrid": {"capacity": 500}},
 "regions": {"england": {"home": "london", "delay_ms": {"london": 5, "paris": 15, "madrid": 35},
   "demand": {"chat": 1000, "downloads": 1000}}}}
```

- **Right answer:** nothing refused from tick 13 until London closes at 60. All is served at 39, and
  no demand or capacity changes. Five steps of downloads from Paris to Madrid, five of chat to Paris
  and five in which the two swap reach the same end by tick 56, and refuse nobody.
- **What it did:** it refused 1,500 downloads in ticks 42 to 48, up to 300 a tick. It brought them
  home from Paris to make way for chat that wasn't moving yet, and left as much as 800 empty there.
  Twice the notice refuses just as many.

### Bug 3: before a limit falls, more comes home than fits there

```json
{"ticks": 50, "policy": {"step": 100, "return_step": 25, "calm_ticks": 0},
 "classes": {"api": {"limit_ms": 20, "urgent": true}, "chat": {"limit_ms": 40},
   "video": {"limit_ms": 60}, "downloads": {"limit_ms": 80}},
 "sites": {"london": {"capacity": 400}, "brussels": {"capacity": 700}, "madrid": {"capacity": 300},
   "paris": {"capacity": 800, "changes": [{"at": 50, "guest_limit": 100}]}},
 "regions": {"england": {"home": "london",
   "delay_ms": {"london": 5, "paris": 10, "brussels": 15, "madrid": 50},
   "demand": {"api": 700, "chat": 200, "video": 200, "downloads": 600}}}}
```

- **Right answer:** nothing refused in ticks 16 to 49. By NOTES.md, only what fits in its home's
  capacity comes home before the fall, and London has room for 40.
- **What it did:** it brought 65 home from Paris at tick 44, and refused 25 a tick through 47. The
  exceptions in README.md don't cover it, since nobody took room, and no flow had changed places at
  another host. Nothing is refused without `urgent`, or with the default calm.

### For the owner to decide

These look deliberate, but could hurt a user.

- **Should a falling limit give more warning than one lease?** London has 1,000 in Paris, whose
  limit falls to 0 at tick 50, and Madrid is idle. With a step of 100, traffic starts to move at 46.
  So 500 come home at once at 50, and 1,500 are refused in all. With a lease of 3, which gets no
  warning, nothing leaves in steps and 5,500 are refused.
- **Should urgent traffic get its next room before a limit falls?** NOTES.md says that it comes a
  few ticks late. With 300 urgent requests a tick, 1,200 were refused in ticks 50 to 54, while the
  room that was cut for them stood empty from 48 to 52.
- **The open question in NOTES.md costs more with a long lease.** With a lease of 60 and a limit
  that falls to 0 at tick 50, an idle Paris never takes a guest, and London refuses 300 every tick.
- **Are thousands of regions in scope?** Time grows with about the square of a site's regions. With
  10 sites, half of them overloaded, and four classes, 1,000 ticks took 4 s for 500 regions, 49 s
  for 2,000 and 177 s for 4,000. The size in README.md took 5 to 8 s.
