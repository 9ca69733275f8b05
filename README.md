# spill

Simulates content delivery sites that send their excess visitors to nearby cities. You give it the
demand by region and service class, the sites' capacities and the travel delays. The sites then
negotiate over a network that loses, delays and repeats messages, and a table shows where each
region was served and what was refused.

    stet build
    tmp/main examples/surge.json

```text
region   class         demand  london   paris  newyork  refused
england  interactive   30,000  30,000       -        -        -
england  video         48,000  40,575   7,225        -      200
england  downloads     20,000   8,100   3,025    8,375      500
france   interactive   30,000       -  30,000        -        -
france   video         25,000       -  25,000        -        -
france   downloads     15,000       -  15,000        -        -
us-east  interactive   20,000       -       -   20,000        -
us-east  video         20,000       -       -   20,000        -
us-east  downloads     10,000       -       -   10,000        -
total                 218,000  78,675  80,250   58,375      700

messages: 1,194 sent, 0 lost, 0 repeated
```

`--timeline` also shows each site's figures whenever they change, and `--seed N` tries other network
faults. `-` reads the scenario from standard input.

    tmp/main examples/maintenance.json --timeline --seed 7
    tmp/main - < examples/shared-neighbor.json

It exits with 1 for a mistake in the scenario, 2 for a wrong option or an unreadable file, and 3 if
output was lost. 100 sites and 500 regions with four classes take 10 to 15 seconds for 1,000 ticks.

## Urgent traffic

A class with `"urgent": true` goes first, across sites. In this example, Brussels fails at tick 30,
while a surge of England's downloads holds all the room that Paris can spare. Belgium's API calls
can't go any farther, so they take that room, and the downloads move to New York.

    tmp/main examples/failed-neighbor.json

```text
region   class       demand  london   paris  brussels  newyork  refused
england  api         40,000  40,000       -         -        -        -
england  downloads   76,000  49,400  13,000         -   13,100      500
france   api         30,000       -  30,000         -        -        -
france   downloads   30,000       -  30,000         -        -        -
belgium  api         20,000       -   8,800     9,300        -    1,900
belgium  downloads   10,000       -       -     4,050    5,750      200
total               206,000  89,400  81,800    13,350   18,850    2,600

messages: 796 sent, 0 lost, 0 repeated
urgent: 1,900 of 90,000 refused
```

Paris cuts the downloads at 31, and the API calls move at 39, once the old promises have run out.
Without `urgent`, all 8,000 API calls during the outage are refused.

## Guest limits

A site's `guest_limit` is the most requests from other sites that it serves in a tick, all together
and urgent ones included. It's a whole number, and 0 means no guests. The site lends its spare room
or its limit, whichever is less, and `target_percent` doesn't scale the limit. It doesn't apply to
the site's own visitors, or to what the site sends away.

```json
"paris": {"capacity": 1000, "guest_limit": 300, "changes": [{"at": 50, "guest_limit": 100}]}
```

A new limit applies from its own tick. Room that a higher one opens is lent after `calm_ticks`. A
site sees a lower one coming, so it never has to break a promise: in the last `lease_ticks` before
the change, it promises only what the new limit allows. Traffic that's already there leaves in steps
if it has somewhere to go, and otherwise stays until the change.

    tmp/main examples/guest-limit.json

```text
region   class   demand   london   paris  madrid  refused
england  video  130,000  100,000  17,950   8,050    4,000
france   video   50,000        -  50,000       -        -
total           180,000  100,000  67,950   8,050    4,000

messages: 398 sent, 0 lost, 0 repeated
```

England has 300 in Paris, whose limit falls to 100 at tick 50. By 47, 150 have moved to Madrid,
which is all that its own limit allows. The other 50 stay through tick 49, and are then refused.

## The scenario

Time is counted in ticks from 0, and every amount of traffic is a whole number of requests per tick.

```json
{
  "ticks": 100,
  "policy": {"step": 100, "return_step": 25},
  "network": {
    "loss_percent": 10,
    "cuts": [{"sites": ["paris"], "during": {"from": 30, "until": 35}}]
  },
  "classes": {"video": {"limit_ms": 60}, "downloads": {"limit_ms": 200}},
  "sites": {
    "london": {"capacity": 1000, "maintenance": [{"from": 60, "until": 70}]},
    "paris": {"capacity": 1000, "changes": [{"at": 50, "capacity": 1500}]}
  },
  "regions": {
    "england": {
      "home": "london",
      "delay_ms": {"london": 5, "paris": 15},
      "demand": {"video": 500, "downloads": 200},
      "changes": [{"at": 20, "demand": {"video": 900}}]
    }
  }
}
```

The higher a class's `limit_ms`, the less delay-sensitive it is. A region can't use a site that's
missing from its `delay_ms`. A change lasts until the next one, and a period ends just before
`until`. `network`, `changes` and `maintenance` are optional. So is a class's `urgent`, which is
false by default. An urgent class's `limit_ms` has to be lower than every ordinary class's.

A site's `guest_limit` is optional too. Each of a site's `changes` gives `capacity`, `guest_limit`
or both, and what it leaves out stays as it was. Neither can change twice at the same tick.

| In `policy` | Default | Meaning |
|-|-|-|
| `step` | | The most that a site moves to hosts in a tick, and the most that it takes back |
| `return_step` | | The most that it brings home in a tick by its own choice |
| `target_percent` | 90 | It sheds above this much of its capacity, and lends what's spare below it |
| `calm_ticks` | 10 | How long room must have been spare before it's lent, or traffic comes home to it |
| `lease_ticks` | 8 | How long a promise lasts. Under three times `max_delay_ticks`, it can run out between renewals, and a warning on standard error says so |
| `notice_ticks` | 20 | How long before its maintenance a site starts to empty |

| In `network` | Default | Meaning |
|-|-|-|
| `loss_percent`, `repeat_percent` | 0 | How many messages are lost, and how many arrive twice |
| `max_delay_ticks` | 1 | A message takes from 1 to this many ticks |
| `cuts` | | Messages that are sent between a cut's sites and the others while it lasts are lost |
| `seed` | 1 | The same seed gives the same run |

## What each site does in a tick

1. **Plans** (src/planner.stet). If it's over its target, it picks the least sensitive traffic that
   has somewhere to go, and the nearest hosts that have said they have room. Nothing moves to
   a host that's closing for maintenance, but what's there stays while requests would be refused
   without it. So does what's over a host's coming guest limit (src/vanishing.stet). If urgent
   requests would be refused even with all the room that it can have, it works out how much to take,
   from the nearest hosts first (src/urgent.stet).
2. **Moves** (src/router.stet) one step toward that plan, and only into room that's been promised.
   Urgent traffic moves first, as far as it exceeds its home's capacity. Traffic comes home in
   smaller steps, once it hasn't had to be away for `calm_ticks`. It hurries only if its promise has
   run out, its host is closing, or its host or more sensitive traffic needs its room. One bounce is
   allowed, since it serves far more requests: at a full host, downloads use room that sensitive
   traffic leaves empty in a dip, and go home at the next peak. It tries each tick's steps first,
   and holds back whatever would come home to be refused and could have stayed (src/holdback.stet).
3. **Asks** (src/site.stet) each host for all the room that it wants there, and says how much is
   for urgent traffic, and whether that has to take room.
4. **Lends** (src/lender.stet). It renews its guests' promises, and shares any free room evenly among
   those who ask, urgent traffic first. It holds each promise until it runs out, whether or not the
   message arrived. If its spare room has shrunk, it cuts ordinary traffic evenly, and only then
   urgent traffic. It also cuts ordinary traffic for a site that takes room (src/taking.stet). But
   it gives nobody room that's still promised to another. When it's closing, it offers no more room,
   lets nobody take any, and tells each guest how much it may keep. It tells them that before its
   guest limit falls, too.
5. **Serves** (src/admission.stet) what reaches it, up to its capacity, and refuses the rest.

### When a move still gets requests refused

- Traffic comes home, whether or not there's room, if its host needs the room back or its promise
  runs out. So what hasn't left a host by the time it closes, or its limit falls, may be refused.
- Less sensitive traffic is refused if that serves more sensitive traffic. Before a limit falls,
  that can cost much more than it gains, since nothing gets in until the site is down to its new
  share. One extra chat request can get hundreds of downloads refused in each tick. A site starts
  only if there's time, but a change meanwhile can make it all in vain.
- Urgent traffic gives up room that another site's urgent requests need, as far as its own site
  would be under its target with all the ordinary traffic away that could use that host. Some
  ordinary traffic may then be refused.
- A full site may need a chain of moves: chat leaves home for Paris, video goes from Paris to Rome,
  and downloads come home from Rome. Only if those are made in one tick is nobody refused, and that
  takes a `step` of at least the number of hosts in the chain. With less, one request goes at a
  time, and an ordinary one is refused until each chain is complete.

## What's proved

These hold in every tick of every scenario, whatever the network does to the messages. They're
claimed of a whole tick, in src/simulation.stet, against the scenario's own numbers.

A site's spare room is how far its own demand is below its target, up to its lowest guest limit in
the lease ahead. It has none if it closes within that lease. It may lend what has stayed spare for
`calm_ticks`, or during its notice, what's spare now. It's overbooked if its promises exceed that.

- Each region's served and refused requests add up exactly to its demand, class by class. The totals
  start at zero and grow by just each tick's figures: demand, served at each site, and refused.
- Nobody is served from beyond their class's delay limit.
- A site serves all that reaches it, up to its capacity and no further. It refuses its own visitors
  before its guests, and within each, the least sensitive first.
- Nothing is passed on. A site serves only what a region's own home sent it.
- A site never promises the same room twice. Its promises for a tick, whether this one or one to
  come, add up to no more than it could lend in one of the ticks when they could have been made.
  This and the next three cover room that's taken for urgent traffic too.
- A guest routes to a host no more than that host has promised it, and is still holding for it.
- No host is swamped. Its guests together fit in what it had spare in one tick of the last lease,
  and it has none during maintenance.
- No site serves more guests than its guest limit for that tick, even in the tick when it falls. It
  isn't sent more either, so a limit never makes it break a promise.
- A host refuses no guest unless its capacity has fallen within the last lease. While it has guests,
  it refuses nobody at all unless its capacity has fallen or its own demand has risen in that time.
- A host that isn't overbooked renews all the room that a guest holds and still asks for as urgent.
  It cuts the rest by no more in all than guests ask to take, so not at all if none does. While it
  has room left to lend, every guest is promised all that it asks for. That's proved of the host's
  own records. That a guest says truly what's urgent and what it has to take, and that the host
  notes what's asked and sends its offers, is only tested.
- A site routes at most `step` more to hosts in a tick, whether from home or from other hosts. That
  limits its routes. Within them, traffic rises and falls with demand, by any amount.
- At most `step` comes home in a tick, and at most twice `step` has to leave a site's hosts: one
  step for home, and one for other hosts. Traffic whose promise has run out isn't counted, and comes
  home all at once. That happens even with no messages lost, when a host closes or its limit falls.

These are proved of one part of a site. That the site gives the part the right figures, such as its
target and what it has heard, and sends on its answers, is only tested.

- Traffic comes home by at most `return_step`, again apart from promises that have run out, while
  each host in use has room for what's there and for the site's whole excess (src/router.stet).
- A guest asks to keep all the room that it uses (src/router.stet). Unless it has traffic at a host
  that's closing, or over its share of a coming guest limit, it plans to shed no more than it's over
  its target, which is 0 during its own notice (src/stages.stet).
- A host answers every guest that's still asking, and promises no more than was asked for. Unless
  it's overbooked or room is being taken, it says how much is free (src/lender.stet).
- An overbooked host renews what a guest asks for, up to the room that the guest would still hold
  once enough old promises had run out for the rest to fit. It takes back no more than it needs to.
  While room is being taken, only urgent traffic's renewal is proved. The room that a guest would
  still hold is often none, so this doesn't prove that urgent traffic is cut last (src/lender.stet).
- A closing host whose promises fit below its target asks for no room back. Otherwise it asks for
  just what it needs of the room that its guests are using. Working out what they're using is only
  tested (src/lender.stet).

The proofs start once the scenario has been read, and end before the tables are printed. They cover
the ticks that finish, and don't rule out a panic. They don't say that traffic ever moves, or
stays where it's served: a site that kept it at home, or brought it home in steps to be refused,
could meet them. That it does neither is only tested.

## What's checked at run time

Before a run starts, it's checked that each region's home is within the limits of its classes, and
that changes are in time order. The proofs rely on both.

## What's only tested

- Reading the scenario, running it for the right number of ticks, and printing the tables. The
  tables are read back and compared with the run's figures, on random scenarios.
- That the plan serves as much as it can and moves the least sensitive traffic, against a model, and
  that traffic follows the plan, to the nearest hosts first.
- That a site empties before its maintenance, given enough room elsewhere, and enough notice for its
  steps.
- That no traffic moves to a closing host, and that none leaves one that's idle to be refused at
  home. The second is tested with messages late but not lost. What stays is tested against a model.
- That traffic with nowhere else to go stays until a guest limit falls. This is tested with no
  messages lost. Ordinary requests can still be refused where urgent traffic takes room ahead of the
  fall.
- That a site's moves get no more refused than if nothing had moved, ahead of maintenance or a
  falling limit and after a change in its demand or capacity, unless they serve more sensitive
  traffic. This is tested on one site with idle hosts, with no messages lost or late.
- That the older example runs, which have no guest limit, print the tables that they always did.
- The warning about a short lease.
- That traffic waits for calm before it comes home, and keeps to `return_step` even from a full
  host, unless the host or more sensitive traffic needs its room.
- That no more than twice `step` changes sites in a tick in all, while promises hold.
- That while nothing changes, a busy host doesn't draw traffic in and send it back over and over.
  This is tested with no messages lost, and leases of at least three times `max_delay_ticks`. It
  allows one bounce after the last change, or two where room is being taken.
- That hosts share evenly, and that once the changes and losses stop, traffic settles with no site
  overloaded while a host that could help has room.
- That urgent traffic moves first, gets free room first and is cut last by a busy host, and when
  taken room changes hands. How much a site takes is tested against a model.
- That once traffic has settled, no urgent request is refused while a host within its limit serves
  ordinary guests, and that other sites never make a steady site refuse more of its urgent requests.
  Both are tested with no messages lost.
- That a site whose room is taken withdraws its ordinary traffic first, and that its urgent traffic
  doesn't lose its room bit by bit.
- That the network loses, delays and repeats messages as it's asked to.
