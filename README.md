# spill

Simulates content delivery sites that send their excess visitors to nearby cities. You give it the
demand by region and service class, the sites' capacities and the travel delays. The sites then
negotiate over a network that loses, delays and repeats messages, and a table shows where each
region was served and what was refused.

    stet build
    tmp/main examples/surge.json

```text
region   class         demand  london   paris  newyork  refused
england  interactive   30,000  30,000       -        -        -
england  video         48,000  40,575   7,225        -      200
england  downloads     20,000   8,100   3,025    8,375      500
france   interactive   30,000       -  30,000        -        -
france   video         25,000       -  25,000        -        -
france   downloads     15,000       -  15,000        -        -
us-east  interactive   20,000       -       -   20,000        -
us-east  video         20,000       -       -   20,000        -
us-east  downloads     10,000       -       -   10,000        -
total                 218,000  78,675  80,250   58,375      700

messages: 1,194 sent, 0 lost, 0 repeated
```

`--timeline` also shows each site's figures whenever they change, and `--seed N` tries other network
faults. `-` reads the scenario from standard input.

    tmp/main examples/maintenance.json --timeline --seed 7
    tmp/main - < examples/shared-neighbor.json

It exits with 1 for a mistake in the scenario, 2 for a wrong option or an unreadable file, and 3 if
output was lost. 100 sites and 500 regions with four classes take 10 to 15 seconds for 1,000 ticks.

## The scenario

Time is counted in ticks from 0, and every amount of traffic is a whole number of requests per tick.

```json
{
  "ticks": 100,
  "policy": {"step": 100, "return_step": 25},
  "network": {
    "loss_percent": 10,
    "cuts": [{"sites": ["paris"], "during": {"from": 30, "until": 35}}]
  },
  "classes": {"video": {"limit_ms": 60}, "downloads": {"limit_ms": 200}},
  "sites": {
    "london": {"capacity": 1000, "maintenance": [{"from": 60, "until": 70}]},
    "paris": {"capacity": 1000, "changes": [{"at": 50, "capacity": 1500}]}
  },
  "regions": {
    "england": {
      "home": "london",
      "delay_ms": {"london": 5, "paris": 15},
      "demand": {"video": 500, "downloads": 200},
      "changes": [{"at": 20, "demand": {"video": 900}}]
    }
  }
}
```

The higher a class's `limit_ms`, the less delay-sensitive it is. A region can't use a site that's
missing from its `delay_ms`. A change lasts until the next one, and a period ends just before
`until`. `network`, `changes` and `maintenance` are optional.

| In `policy` | Default | Meaning |
|-|-|-|
| `step` | | The most that a site moves to hosts in a tick, and the most that it takes back |
| `return_step` | | The most that it brings home in a tick by its own choice |
| `target_percent` | 90 | It sheds above this much of its capacity, and lends what's spare below it |
| `calm_ticks` | 10 | How long room must have been spare before it's lent, or traffic comes home to it |
| `lease_ticks` | 8 | How long a promise lasts. Under three times `max_delay_ticks`, it can run out between renewals |
| `notice_ticks` | 20 | How long before its maintenance a site starts to empty |

| In `network` | Default | Meaning |
|-|-|-|
| `loss_percent`, `repeat_percent` | 0 | How many messages are lost, and how many arrive twice |
| `max_delay_ticks` | 1 | A message takes from 1 to this many ticks |
| `cuts` | | While a cut lasts, messages between its sites and the others are lost |
| `seed` | 1 | The same seed gives the same run |

## What each site does in a tick

1. **Plans** (src/planner.stet). If it's over its target, it picks the least sensitive traffic that
   has somewhere to go, and the nearest hosts that have said they have room.
2. **Moves** (src/router.stet) one step toward that plan, and only into room that's been promised.
   Traffic comes home in smaller steps, once it hasn't had to be away for `calm_ticks`.
3. **Asks** (src/site.stet) each host for all the room that it wants there.
4. **Lends** (src/lender.stet). It renews its guests' promises, and shares any free room evenly among
   those who ask. It holds each promise until it runs out, whether or not the message arrived. If
   its spare room has shrunk, it cuts its guests evenly, but gives none of them room that's still
   promised to another.
5. **Serves** (src/admission.stet) what reaches it, up to its capacity, and refuses the rest.

## What's proved

- In every tick and in the totals, each region's served and refused requests add up exactly to its
  demand, class by class. No site serves more than its capacity.
- A site never promises the same room twice: its promises for a tick, whether this one or one to
  come, grow only if all of them together fit in its spare room. Each is held until it runs out.
- A site never routes more to a host than the promise that it holds, and what it routes away grows
  by at most `step` in a tick.
- A site that's sent traffic either serves it or refuses it, and never passes it on. It refuses only
  what doesn't fit: its own visitors before its guests, and within each, the least sensitive first.

## What's checked at run time

Nothing is served from beyond its class's delay limit. Every dispatch is checked against the limit,
and it's proved that nothing can be counted as served in any other way.

## What's only tested

- Reading the scenario, looking up a tick's demand and capacity, and printing the tables.
- That the sites work together: each is given its true spare room and the promises that were really
  made, so no host promises or is sent more than it had spare when it made them. This runs on random
  scenarios and faults.
- That the plan serves as much as it can and moves the least sensitive traffic, against a model.
- The step limit on moves between hosts and back home, and that traffic doesn't bounce.
- That while nothing changes, a busy host doesn't draw traffic in and send it back over and over.
  This is tested with no messages lost, and leases of at least three times `max_delay_ticks`.
- That hosts share evenly, and that once the changes and losses stop, traffic settles with no site
  overloaded while a host that could help has room.
