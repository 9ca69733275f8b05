# Reviews

Bugs 1 to 6 have been fixed, and their inputs are in test/scenarios. The owner has settled the
question about long leases, and left the rest of what's listed for them as it is.

## 2027-01-07, at c7e5197

I read the code, and ran the built program on about 70 odd or broken inputs: bad numbers, repeated
keys, strange names, a file cut short, links, pipes and the largest settings. All got a fair answer.
On 140,000 drawn scenarios with no messages lost, I checked the timeline for guest limits, settling,
bouncing, the order of classes, rule 13 and early refusals. Only the last turned anything up.
Another 100,000, with lost messages, cuts and many changes, caused no panic.

There are three bugs. In each, traffic is brought home to be refused while its room at an idle host
stands empty. Run each input with `--timeline`.

### Bug 1: one extra chat request before a limit falls gets 2,100 downloads refused

```json
{"ticks": 50, "policy": {"step": 100, "return_step": 25, "target_percent": 100},
 "classes": {"chat": {"limit_ms": 20}, "downloads": {"limit_ms": 200}},
 "sites": {"london": {"capacity": 1000},
   "paris": {"capacity": 1000, "changes": [{"at": 50, "guest_limit": 100}]}},
 "regions": {"england": {"home": "london", "delay_ms": {"london": 5, "paris": 15},
   "demand": {"chat": 1000, "downloads": 900},
   "changes": [{"at": 44, "demand": {"chat": 1001}}]}}}
```

- **Right answer:** 1 request refused in each of ticks 44 to 49. NOTES.md says that traffic with
  nowhere else to go stays until the limit falls, unless more sensitive traffic needs the room. Chat
  needs room for 1. If the limit falls to 0 in place of 100, that's just what the program refuses.
- **What it did:** it refused 101, 201, 301, 401, 501 and 601. It emptied 600 of its room in Paris,
  and chat never got any of it. With chat urgent and rising to 1,100, the same downloads are sent
  home, and all 600 extra urgent requests are refused too.

### Bug 2: a site's notice of maintenance makes it refuse visitors while every site is open

```json
{"ticks": 60, "policy": {"step": 100, "return_step": 25, "target_percent": 100},
 "classes": {"chat": {"limit_ms": 20}, "downloads": {"limit_ms": 200}},
 "sites": {"london": {"capacity": 1000, "maintenance": [{"from": 60, "until": 70}]},
   "paris": {"capacity": 1000}, "madrid": {"capacity": 500}},
 "regions": {"england": {"home": "london", "delay_ms": {"london": 5, "paris": 15, "madrid": 35},
   "demand": {"chat": 1000, "downloads": 1000}}}}
```

- **Right answer:** nothing refused from tick 13 until London closes at 60. All is served at 39, and
  no demand or capacity changes. Five steps of downloads from Paris to Madrid, five of chat to Paris
  and five in which the two swap reach the same end by tick 56, and refuse nobody.
- **What it did:** it refused 1,500 downloads in ticks 42 to 48, up to 300 a tick. It brought them
  home from Paris to make way for chat that wasn't moving yet, and left as much as 800 empty there.
  Twice the notice refuses just as many.

### Bug 3: before a limit falls, more comes home than fits there

```json
{"ticks": 50, "policy": {"step": 100, "return_step": 25, "calm_ticks": 0},
 "classes": {"api": {"limit_ms": 20, "urgent": true}, "chat": {"limit_ms": 40},
   "video": {"limit_ms": 60}, "downloads": {"limit_ms": 80}},
 "sites": {"london": {"capacity": 400}, "brussels": {"capacity": 700}, "madrid": {"capacity": 300},
   "paris": {"capacity": 800, "changes": [{"at": 50, "guest_limit": 100}]}},
 "regions": {"england": {"home": "london",
   "delay_ms": {"london": 5, "paris": 10, "brussels": 15, "madrid": 50},
   "demand": {"api": 700, "chat": 200, "video": 200, "downloads": 600}}}}
```

- **Right answer:** nothing refused in ticks 16 to 49. By NOTES.md, only what fits in its home's
  capacity comes home before the fall, and London has room for 40.
- **What it did:** it brought 65 home from Paris at tick 44, and refused 25 a tick through 47. The
  exceptions in README.md don't cover it, since nobody took room, and no flow had changed places at
  another host. Nothing is refused without `urgent`, or with the default calm.

### For the owner to decide

These look deliberate, but could hurt a user.

- **Should a falling limit give more warning than one lease?** London has 1,000 in Paris, whose
  limit falls to 0 at tick 50, and Madrid is idle. With a step of 100, traffic starts to move at 46.
  So 500 come home at once at 50, and 1,500 are refused in all. With a lease of 3, which gets no
  warning, nothing leaves in steps and 5,500 are refused.
- **Should urgent traffic get its next room before a limit falls?** NOTES.md says that it comes a
  few ticks late. With 300 urgent requests a tick, 1,200 were refused in ticks 50 to 54, while the
  room that was cut for them stood empty from 48 to 52.
- **The open question in NOTES.md costs more with a long lease.** With a lease of 60 and a limit
  that falls to 0 at tick 50, an idle Paris never takes a guest, and London refuses 300 every tick.
- **Are thousands of regions in scope?** Time grows with about the square of a site's regions. With
  10 sites, half of them overloaded, and four classes, 1,000 ticks took 4 s for 500 regions, 49 s
  for 2,000 and 177 s for 4,000. The size in README.md took 5 to 8 s.

## 2027-01-07, second review, at 210befe

The code hasn't changed, so the three bugs above still stand. I looked where that review didn't: at
sites whose regions reach different hosts, at the gaps that README.md and NOTES.md name, and at the
earlier tickets' rules. That took several hundred thousand drawn scenarios, and some made by hand.

I found no fault in lowering demand or raising capacity once traffic has settled, in recovering from
cuts, or with late and repeated messages. On 15,000 scenarios with a bad network, the output matched
that of the builds from before the last three tickets, where those tickets say that it must. A day
of 86,400 ticks on 10 sites took 3 s, or 25 s with a calm of 3,600 and a lease of 600. With six
neighbors each, 1,000 ticks took 3 s for 100 sites and 33 s for 400.

There are three more bugs, worst first. Each has a site whose regions reach different hosts, and no
network faults. They're rare in drawn scenarios, at about one in 30,000 or fewer. Run each input
with `--timeline`.

### Bug 4: with nothing changing, a site loses all its urgent traffic's room, over 3,500 ticks

```json
{"ticks": 4000, "policy": {"step": 100, "return_step": 25, "target_percent": 100},
 "classes": {"api": {"limit_ms": 20, "urgent": true}, "video": {"limit_ms": 60}},
 "sites": {"london": {"capacity": 500}, "madrid": {"capacity": 1000},
   "paris": {"capacity": 500}, "rome": {"capacity": 200}},
 "regions": {
   "england": {"home": "london", "delay_ms": {"london": 5, "paris": 15}, "demand": {"api": 1000}},
   "spain": {"home": "madrid", "delay_ms": {"madrid": 5, "paris": 15, "rome": 30},
     "demand": {"api": 500, "video": 201}},
   "portugal": {"home": "madrid", "delay_ms": {"madrid": 10}, "demand": {"video": 749}}}}
```

- **Right answer:** traffic settles within a lease or two, and Madrid keeps about 250 API calls in
  Paris. Urgent traffic never loses room to another site (rule 10), and steady traffic settles (rule
  13). If Spain's video is 200 and Portugal's 750, it settles at tick 8 and Madrid refuses no more.
- **What it did:** Madrid's 247 API calls in Paris fell by one every 14 ticks, to none at tick
  3,466, and London got the room. Madrid's refusals crept from 2 a tick to 250, and came to 569,204
  video requests from tick 8 on. So a run of 100 or 1,000 ticks ends with traffic still moving.

### Bug 5: a site whose room is taken withdraws its urgent traffic, and leaves its video there

```json
{"ticks": 80, "policy": {"step": 100, "return_step": 25, "target_percent": 100},
 "classes": {"api": {"limit_ms": 20, "urgent": true}, "video": {"limit_ms": 60}},
 "sites": {"london": {"capacity": 1200, "changes": [{"at": 40, "capacity": 0}]},
   "paris": {"capacity": 1400}, "madrid": {"capacity": 1300}, "rome": {"capacity": 1300}},
 "regions": {
   "england": {"home": "london", "delay_ms": {"london": 5, "paris": 10}, "demand": {"api": 1200}},
   "east": {"home": "madrid", "delay_ms": {"madrid": 5, "paris": 15, "rome": 18},
     "demand": {"api": 700, "video": 600}},
   "north": {"home": "madrid", "delay_ms": {"madrid": 5, "paris": 15},
     "demand": {"api": 1000, "video": 300}},
   "south": {"home": "madrid", "delay_ms": {"madrid": 5, "rome": 30},
     "demand": {"api": 300, "video": 1000}}}}
```

- **Right answer:** Madrid refuses no urgent request after tick 9. When London fails, it may take
  only the room of Madrid's video (rules 10 and 14), and NOTES.md says that a site whose room is cut
  withdraws its ordinary traffic first. The 700 API calls can stay in Paris until Rome has room.
- **What it did:** Madrid refused 3,900 urgent requests in ticks 45 to 57, up to 500 a tick. By 53
  it had taken all 700 API calls out of Paris, and had only 200 in Rome. All that time, 300 of its
  video requests were still served in Paris.

### Bug 6: a host's notice gets visitors refused while it's still open and idle

```json
{"ticks": 80, "policy": {"step": 100, "return_step": 50, "target_percent": 100, "notice_ticks": 40},
 "classes": {"chat": {"limit_ms": 40}, "video": {"limit_ms": 60}, "downloads": {"limit_ms": 200}},
 "sites": {"london": {"capacity": 500}, "madrid": {"capacity": 2000}, "oslo": {"capacity": 500},
   "paris": {"capacity": 2000, "maintenance": [{"from": 80, "until": 90}]}},
 "regions": {
   "scotland": {"home": "london", "delay_ms": {"london": 5, "oslo": 20}, "demand": {"chat": 500}},
   "wales": {"home": "london", "delay_ms": {"london": 5, "madrid": 30}, "demand": {"video": 500}},
   "england": {"home": "london", "delay_ms": {"london": 5, "paris": 15, "madrid": 30},
     "demand": {"downloads": 2000}}}}
```

- **Right answer:** nothing refused from tick 28 on. By NOTES.md, traffic stays at a closing host as
  far as its site would otherwise refuse requests, and room at home counts only once other traffic
  has left it. If Oslo's capacity is 0, so that there's less room, nothing is refused in that time.
- **What it did:** it refused 4,750 requests in ticks 51 to 66, up to 500 a tick. It brought video
  home from Madrid to a full London from tick 51, but moved no chat to Oslo until 63. Paris stood
  empty from 62, 18 ticks before it closed. Unlike in bug 2, it's the host that's closing.

### For the owner to decide

These look deliberate, but could hurt a user. Each has a step of 100 and the default calm and lease.

- **Should traffic wait at a failed host for its next one, when its home has room?** London is over
  its target but within its capacity, and has 500 in Paris, whose capacity falls to 0. With no other
  host, the traffic comes home in steps and 1,500 are refused. With an idle Madrid too, it keeps
  going to Paris until it can move there, and 2,500 are refused.
- **Should one busy tick at a host send all its guests home?** London needs the 500 that it has in
  Paris, whose own visitors fill it for one tick. The guests leave after the spike is over, and
  London refuses 6,500 in the next 17 ticks, beside an idle host. A guest limit of 0 for one tick
  costs 8,000.
- **Should a short spike that keeps coming back get room?** NOTES.md says that it doesn't. London is
  500 over its capacity for two ticks in every four, and Paris is idle. London was still refusing
  all 500 in every spike after 100 ticks.
