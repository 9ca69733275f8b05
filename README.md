# spill

When a content delivery site is overloaded or closes for maintenance, sites in nearby cities have to
take its visitors. This program simulates that, so that an engineer can see how a set of sites would
cope. You give it the demand from each region, the sites' capacities and the travel delays. The
sites then ask each other for spare room, over a network that can lose, delay and repeat their
messages, and a table shows where each region was served and what had to be refused.

## Running a scenario

A scenario is a JSON file that describes one run. In this one, England's demand for video surges
past what London can serve. Run these commands in the project's folder.

    stet build
    tmp/main examples/surge.json

```text
region   class         demand  london   paris  newyork  refused
england  interactive   30,000  30,000       -        -        -
england  video         48,000  40,575   7,225        -      200
england  downloads     20,000   8,100   3,025    8,375      500
france   interactive   30,000       -  30,000        -        -
france   video         25,000       -  25,000        -        -
france   downloads     15,000       -  15,000        -        -
us-east  interactive   20,000       -       -   20,000        -
us-east  video         20,000       -       -   20,000        -
us-east  downloads     10,000       -       -   10,000        -
total                 218,000  78,675  80,250   58,375      700

messages: 1,194 sent, 0 lost, 0 repeated
```

Each row counts one region's requests of one class over the whole run. London sent its downloads
away first, since they can stand the most delay, and then some video, which could go no farther than
Paris. It refused 700 requests while it was asking for room and moving traffic into it.

`--timeline` also shows each site's figures whenever they change, and `--seed N` tries another draw
of the network's faults. A `-` in place of the file reads the scenario from standard input.

    tmp/main examples/maintenance.json --timeline --seed 7
    tmp/main - < examples/shared-neighbor.json

The program exits with 1 for a mistake in the scenario, 2 for a wrong option or an unreadable file,
and 3 if its output was lost.

## How the sites behave

Time is counted in **ticks** from 0, and every amount of traffic is a whole number of requests per
tick. Each region has a **home** site. Each **class** of traffic has a limit on its travel delay,
and the higher that limit, the less **sensitive** the class is.

A site tries to stay under its **target**, which is a share of its capacity. When it's over, it
sends away the least sensitive traffic that has somewhere to go, to the nearest sites that have
room. A site that takes such traffic is a **host**, and the site that sends it is the host's
**guest**. The requests themselves are also called guests, as in the timeline.

Traffic moves only into room that a host has **promised**. A promise lasts for a fixed number of
ticks, called the **lease**, and the host renews it in each tick while the guest still asks. A host
lends only room that's spare below its own target, and shares it evenly among those who ask. If it
gets busy, it **takes back** room by renewing less, evenly again, but it keeps its earlier promises
until they run out.

A site moves only a limited amount in a tick, called a **step**. It also waits for a **calm**, which
is a number of ticks in which room has stayed spare, before it lends that room or brings traffic
home to it. Traffic then comes home in smaller steps. It comes sooner only if its promise has run
out, its room is about to go, or its host or more sensitive traffic needs that room.

A site starts to empty some ticks before its maintenance, and that period is its **notice**. It's
then **closing**, and no more traffic moves to it. Its guests leave in steps if they have somewhere
to go, and otherwise stay until it closes.

## Writing a scenario

```json
{
  "ticks": 100,
  "policy": {"step": 100, "return_step": 25},
  "network": {
    "loss_percent": 10,
    "cuts": [{"sites": ["paris"], "during": {"from": 30, "until": 35}}]
  },
  "classes": {"video": {"limit_ms": 60}, "downloads": {"limit_ms": 200}},
  "sites": {
    "london": {"capacity": 1000, "maintenance": [{"from": 60, "until": 70}]},
    "paris": {"capacity": 1000, "changes": [{"at": 50, "capacity": 1500}]}
  },
  "regions": {
    "england": {
      "home": "london",
      "delay_ms": {"london": 5, "paris": 15},
      "demand": {"video": 500, "downloads": 200},
      "changes": [{"at": 20, "demand": {"video": 900}}]
    }
  }
}
```

A region can't use a site that's missing from its `delay_ms`. A change lasts until the next one, and
a period ends just before `until`. You can leave out `network`, `changes` and `maintenance`. Each of
a site's `changes` gives `capacity`, `guest_limit` or both, and what it leaves out stays as it was.
No amount can change twice at the same tick.

| In `policy` | Default | Meaning |
|-|-|-|
| `step` | | The most that a site moves to hosts in a tick, and the most that it withdraws from them |
| `return_step` | | The most that it brings home in a tick by its own choice |
| `target_percent` | 90 | Its target, as a percentage of its capacity |
| `calm_ticks` | 10 | How long a calm is |
| `lease_ticks` | 8 | How long a promise lasts. Under three times `max_delay_ticks`, it can run out between renewals, and a warning on standard error says so |
| `notice_ticks` | 20 | How long before its maintenance a site starts to empty |

| In `network` | Default | Meaning |
|-|-|-|
| `loss_percent`, `repeat_percent` | 0 | How many messages are lost, and how many arrive twice |
| `max_delay_ticks` | 1 | A message takes from 1 to this many ticks |
| `cuts` | | While a cut lasts, the messages that are sent between its sites and the others are lost |
| `seed` | 1 | The same seed gives the same run |

### Urgent traffic

A class with `"urgent": true` goes first, across sites. The other classes are **ordinary**, and an
urgent class's `limit_ms` has to be lower than all of theirs. Urgent traffic gets free room first,
and is the last to have room taken back. If urgent requests would still be refused, their site
**takes** room from other sites' ordinary traffic, at the nearest hosts first. A full host is
**contested** while another site needs more there than it can take.

In this example, Brussels fails at tick 30, while a surge of England's downloads holds all the room
that Paris can spare. Belgium's API calls can't go any farther, so they take that room, and the
downloads move to New York.

    tmp/main examples/failed-neighbor.json

```text
region   class       demand  london   paris  brussels  newyork  refused
england  api         40,000  40,000       -         -        -        -
england  downloads   76,000  49,400  13,000         -   13,100      500
france   api         30,000       -  30,000         -        -        -
france   downloads   30,000       -  30,000         -        -        -
belgium  api         20,000       -   8,800     9,300        -    1,900
belgium  downloads   10,000       -       -     4,050    5,750      200
total               206,000  89,400  81,800    13,350   18,850    2,600

messages: 796 sent, 0 lost, 0 repeated
urgent: 1,900 of 90,000 refused
```

Paris starts to take the room back at 31, and the API calls move at 39, once the old promises have
run out. Without `urgent`, all 8,000 API calls during the outage are refused.

### Guest limits

A site's optional `guest_limit` is the most requests from other sites that it serves in a tick, all
together and urgent ones included. It's a whole number, and 0 means no guests. The site lends its
spare room or its limit, whichever is less, and `target_percent` doesn't scale the limit. It doesn't
apply to the site's own visitors, or to what the site sends away.

```json
"paris": {"capacity": 1000, "guest_limit": 300, "changes": [{"at": 50, "guest_limit": 100}]}
```

A new limit applies from its own tick, and room that a higher one opens is lent after a calm. A site
sees a lower one coming, so it never has to break a promise: in the last lease before the change, it
promises only what the new limit allows. The rest of the room is **vanishing**, as all of a closing
host's is. Traffic leaves it in steps if it has somewhere to go, and otherwise stays until it's
gone.

    tmp/main examples/guest-limit.json

```text
region   class   demand   london   paris  madrid  refused
england  video  130,000  100,000  17,950   8,050    4,000
france   video   50,000        -  50,000       -        -
total           180,000  100,000  67,950   8,050    4,000

messages: 398 sent, 0 lost, 0 repeated
```

England has 300 in Paris, whose limit falls to 100 at tick 50. By 47, 150 have moved to Madrid,
which is all that its own limit allows. The other 50 stay through tick 49, and are then refused.

## Limits

The sites are slow to trust spare room, which can cost requests.

- A short spike gets no room, however often it comes back, since asking takes a round trip.
- One busy tick at a host can send all its guests home, and they go back only after a calm. So can a
  guest limit that's 0 for one tick.
- A site that has reopened lends nothing until a calm has passed.
- Traffic at a host that has failed waits there for its next host, and is refused meanwhile, even if
  its home has capacity above the target.

A falling guest limit has its own costs.

- Guests get only one lease of warning. What hasn't left by then comes home at once, and may be
  refused. So does what's still at a host when it closes.
- With a long lease, the room between the two limits goes unused for that long, unless traffic is
  in it already.
- Urgent traffic that has to take room elsewhere gets it a few ticks after the limit falls.
- A site may give up much room to serve a little more sensitive traffic, since nothing gets in until
  it's down to its new share. One extra chat request can get hundreds of downloads refused in each
  tick. It starts only if the chat would get in, but a later change can make that all in vain.

Some other moves get requests refused too.

- Traffic comes home when its host needs the room or its promise runs out, even if its home is full.
- At a contested host, urgent traffic gives up the room that its site could do without if all the
  ordinary traffic were away that could use that host. Some ordinary traffic may then be refused.
- A full site may need a chain of moves: chat leaves home for Paris, video goes from Paris to Rome,
  and downloads come home from Rome. If `step` is less than the number of hosts in the chain, one
  request goes at a time, and an ordinary one is refused until each chain is complete.

A run of 1,000 ticks with 100 sites, 500 regions and four classes takes 5 to 15 seconds. The time
grows with about the square of a site's regions, so thousands of regions on ten sites can take
minutes.

## What's proved

The compiler proves these for every tick of every scenario, whatever the network does. Here a host's
spare room is what's below its target and within its lowest guest limit in the lease ahead, and it
has none if it closes within that lease. It may lend what has stayed spare for a calm, or during its
notice, what's spare now. It's **overbooked** if its promises exceed that.

- **Every request is counted.** Each region's served and refused requests add up exactly to its
  demand, class by class, and the totals are just the sums of the ticks' figures.
- **Nobody is served from too far away,** and nothing is passed on: a site serves only what a
  region's own home sent it.
- **A site serves all that reaches it, up to its capacity** and no further. It refuses its own
  visitors before its guests, and within each, the least sensitive first.
- **No room is promised twice.** A host's promises for any tick add up to no more than it could lend
  in one of the ticks when they could have been made, and a guest sends no more than it's promised.
- **No host is swamped.** Its guests fit in what it had spare in one tick of the last lease, and in
  its guest limit for this tick. It has none during maintenance. It refuses no guest unless its
  capacity has fallen within the last lease, and while it has guests, it refuses nobody at all
  unless that has happened or its own demand has risen.
- **A host that isn't overbooked withholds no room.** By its own records, it renews all the urgent
  room that's still asked for, and takes back no more of the rest than guests ask to take. While it
  has room left to lend, every guest is promised all that it asks for.
- **Traffic moves in steps.** In a tick, a site routes at most one step more to hosts, at most one
  comes home, and at most two have to leave its hosts. Within its routes, traffic still rises and
  falls with demand. Traffic whose promise has run out isn't counted, and comes home all at once.

The following are proved of one part of a site. That the rest of the site gives that part the right
figures, and sends on its answers, is only tested.

- **As a guest,** a site asks to keep all the room that it uses. It plans to send away no more than
  it's over its target, which is 0 during its notice, unless it has traffic in vanishing room. While
  each host in use has room for what's there and for the site's whole excess, at most `return_step`
  comes home in a tick, again apart from promises that have run out.
- **As a host,** it answers every guest that's still asking, and promises no more than was asked
  for. It says how much is free, unless it's closing or overbooked, or room is being taken.
- **When it's overbooked,** it takes back no more than it needs. It renews what a guest asks for, up
  to what that guest would still hold once enough old promises had run out, which is often nothing.
  While room is being taken, only urgent traffic's renewal is proved.
- **When its room is vanishing,** it lets its guests keep all that they were promised if that fits
  below its target, and otherwise as much of what they're using as does fit. Working out what
  they're using is only tested.

The proofs start once the scenario has been read, and end before the tables are printed. They rely
on two checks that are made before each run: that every region's home is within the limits of its
classes, and that changes are in time order. They cover the ticks that finish, and don't rule out a
panic. Nor do they say that traffic ever moves, or that it stays where it's served.

## What's only tested

The tests use hand-made scenarios and randomly drawn ones, and compare some decisions with simple
models. Settling, bouncing, keeping urgent room and needless refusals are tested only for times when
no messages are being lost.

- **The command.** It reads the scenario, runs the right number of ticks with the faults that were
  asked for, warns of a short lease, and prints tables that match the run.
- **The plan.** A site serves as much as it can, and moves the least sensitive traffic to the
  nearest hosts. No more than two steps change sites in a tick while promises hold, and traffic
  waits for a calm before it comes home.
- **Sharing.** Guests say truly what they want and use, and hosts note that and share evenly.
- **Settling.** Once nothing changes, traffic settles, with no site overloaded while a host that
  could help has room, and no urgent request refused while a host in reach serves ordinary guests.
  With a lease that gets no warning, traffic bounces to a host and back at most once after the last
  change, or twice where room is being taken.
- **Maintenance and falling limits.** A site empties in time, given enough room and notice. Nothing
  moves to a closing host, and traffic with nowhere else to go stays until its room is gone.
- **Needless refusals.** A site's moves get no more refused than if nothing had moved, unless they
  serve more sensitive traffic. That's tested on one site with idle hosts, and no messages late.
- **Urgent traffic.** It moves first, gets free room first, has room taken back last, and takes just
  what it needs. A site whose room is taken withdraws its ordinary traffic first, and other sites
  never make a steady site refuse more of its urgent requests.

## Finding your way in the code

In each tick, src/simulation.stet delivers the messages, and every site (src/site.stet) does this.

1. It **plans** where its traffic should be. src/stages.stet lists the stages of that plan.
2. It **moves** one step toward the plan (src/moves.stet). It tries the step first, and holds back
   whatever would come home to be refused and could have stayed (src/holdback.stet).
3. It **asks** each host for the room that it wants there (src/router.stet), including any that it
   has to take (src/urgent.stet).
4. It **lends** to its own guests (src/lender.stet and src/taking.stet).
5. It **serves** what reaches it, and refuses the rest (src/admission.stet).

NOTES.md has the rules that must always hold, and the finer ones that this page leaves out. The
tests of each rule have a file in src/rules, and a module's own tests are beside it. `stet prove`
checks the proofs, and `stet test --scripts` runs the tests.
