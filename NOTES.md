# Notes

## Rules that must always hold
README.md explains the words that are used here, and gives the limits of these rules.

1. Every request is accounted for: served and refused requests add up exactly to demand.
2. A site never promises the same spare room twice, whatever happens to the messages, and even when
   room changes hands. Its promises in force in any tick, including ticks still to come, add up to
   no more than the most that it had spare in any one tick when they were made.
3. A site never passes on traffic that it took as a guest.
4. Nobody is served from farther away than their class's delay limit.
5. No site serves more than its capacity, or is sent more guests than it has promised room for. It
   serves no more guests than its guest limit for that tick, urgent ones included, and has none
   during its maintenance, whatever happens to the messages.
6. A promise is kept until it runs out, even if its room is being taken. A host that gets busy after
   it has promised room refuses its own visitors before its guests, and asks for the room back. Only
   a fall in capacity, which comes without notice, can break a promise: rule 5 outranks this one.
7. A site sheds its least delay-sensitive traffic first. The class with the highest delay limit is
   the first to be moved, if it has somewhere to go, and the first to be refused. The exceptions are:
   - As far as a site's urgent requests at home exceed its capacity, they move first.
   - A host's own visitors are refused before its guests, whatever their classes (rule 6).
   - Urgent traffic that won't fit at home doesn't stay in vanishing room just so that ordinary
     traffic from home can have the room that lasts.
   - At a host that has cut a site's room, urgent traffic stays while ordinary traffic goes home
     (rule 10). After a calm, the site may still swap them, if the urgent traffic fits at home.
   - No ordinary traffic moves to a contested host, since it would only be sent back (rule 8), and
     urgent traffic may stay there in its place (rule 10).
8. Traffic moves in limited steps, comes home gradually, and doesn't bounce. While demand, capacity,
   guest limits and the network stay steady, a busy host doesn't draw traffic in and send it back
   over and over. The exceptions are:
   - Traffic whose promise has run out comes home at once.
   - At a full host that isn't contested, less sensitive traffic uses room that sensitive traffic
     leaves empty in a dip, and is sent home again at the next peak. That serves far more requests
     than holding the room would.
9. Traffic that could stay where it's served isn't brought home to be refused, or to have other
   traffic refused there, unless that serves more sensitive traffic. So it doesn't leave a closing
   host early just to be refused, while the host still holds room for it and doesn't need that room
   back. Traffic that has somewhere else to go still leaves in limited steps.
10. A guest keeps the room that it uses, and only free room is shared, except that a site may take
    room from other sites' ordinary traffic for urgent requests that would be refused without it.
    - A host that isn't short of room cuts only ordinary traffic, and by no more than urgent traffic
      asks for. Nothing is taken from a closing host, however long its notice.
    - Urgent traffic never loses room to another site, not even bit by bit. A site whose room is
      taken never refuses urgent requests that it was serving, just because it withdrew them.
11. Once demand, capacity, guest limits and the network stay steady, with no messages lost and a
    lease that gets no warning, traffic settles. No urgent request is then refused while a host
    within its delay limit serves ordinary guests, unless that host is closing.

## Other rules
- The sites share one clock. A site that's closed, or has no capacity, still negotiates and routes.
- A refused request is gone. It isn't queued or tried again.
- Every run starts with all traffic at home and nothing known, so the first spill takes two round
  trips. Later ones take one, so a shorter spike finds no new room, however often it comes back.
- A site moves at most `step` a tick during its notice too. What's left at home when it closes is
  refused until it has moved.
- A host is closing from the start of its notice, or from when it can no longer promise a whole
  lease, if that's earlier. No traffic moves to it, so what leaves in a dip doesn't go back.
- Traffic stays at a closing host as far as its site would otherwise refuse requests, until its
  promise runs out. With no messages lost or late, that's the tick when the host closes. Where
  there's a choice, the least sensitive traffic stays, and at the nearest host.
- Urgent traffic that won't fit at home doesn't stay at a closing host just so that ordinary traffic
  from home can have the room at an open one.
- The rest leaves in steps, without waiting for calm: whatever another host has room for, and
  whatever fits in its home's capacity, even above the target. A home that's emptying has no room.
  Room that other traffic, or the home's guests, have still to leave counts once they've left it.
- A closing host asks for the room that its own demand needs below its target, right up to its last
  tick. Its guests give up that much in steps, as at any busy host. It stops asking as soon as the
  need is over, with no calm.
- A closing host makes its last promise a lease before it closes. Room that it needs in that tick
  can't be promised again, so traffic that's still in it comes home before the host closes.
- The step limits apply to routes. Within a route, traffic rises and falls with its demand.
- After a calm, a route gives up its empty room all at once. Room that's in use goes only in steps.
- At a full host, traffic comes home without waiting for calm if more sensitive traffic from the
  same site needs its room. It doesn't for less sensitive traffic, which gets only its empty room.
- Traffic comes home to a full site only as other traffic leaves it in the same tick, or as a host
  needs the room. If that takes a chain of moves through several hosts, they share the step. If
  the step is too small for that, and the chain would get an urgent request refused, nothing moves.
- Traffic that's taken back from a host fills its route's empty room at other hosts before it comes
  home. So a step out and a step back can both end at hosts in the same tick.
- A host that needs its room back cuts ordinary traffic evenly, and only then urgent traffic, evenly
  too. They leave in steps, without waiting for calm, for another host or else for home. So does
  traffic whose room is taken.
- A site whose room is cut withdraws its ordinary traffic first, even if that has to wait for its
  next host. After a calm, it may still put that in the place of its own urgent traffic that fits
  at home, as rule 7 has it.
- No ordinary traffic moves to a full host where another site needs more than it can take, since it
  would only be sent back. Urgent traffic stays there as far as its site would be over its target
  even with all the ordinary traffic away that could use that host. The site's other hosts don't
  count. There, rules 8 and 10 outrank both rule 7 and the use of empty room in a dip.
- A guest that has let its room go, or has gone unheard, gets it back from a busy host only if the
  promises to the others leave it free.
- A site promises no more than its lowest guest limit in the lease ahead, however long the lease. So
  in the last lease before a limit falls, no new traffic gets the room between the two limits.
- A host whose promises exceed a coming guest limit is short of room, and cuts them as a busy host
  does. Traffic that has another host, or fits in its home's capacity, leaves in steps. The rest
  stays until its promise runs out, unless the host or its own site's more sensitive traffic needs
  the room. With no messages lost or late, that's the tick when the limit falls.
- Nothing moves to that host until the site is down to its new share there. So it makes way for more
  sensitive traffic only if that's being refused, and its steps would get some of it in before the
  fall. While it has moves to other hosts to make too, that has to happen in the same tick.
- A `guest_limit` of `null` counts as left out, so a change can raise a limit but not remove it.
- Traffic stays at a far host even when a nearer one has room again.
- When regions compete within a class, the one listed first is served first and moved last,
  except that urgent traffic that moves first goes by class, and then in the order listed.
- Moving first goes by a site's real capacity, even during its notice. Taking room goes by its plan,
  in which a home that's emptying has no room.
- Where urgent traffic that moves first needs the room of its own site's ordinary traffic, that
  traffic goes straight to its next host. But if more of it has still to leave home, it comes home.
- Free room goes to urgent traffic first, even if its site is only over its target.
- A site takes room only after counting its home's whole capacity, free room at any host and its own
  ordinary traffic's room. It takes from the nearest host first, and never from a closing one.
- Urgent traffic at a closing host takes room elsewhere before that host closes. Urgent traffic
  that's over a coming guest limit asks as soon as it hears of the cut. That's less than a lease
  ahead, so room that it has to take comes a few ticks after the limit falls.
- A site keeps waiting for room that it has asked to take, even if a nearer host could then be cut.
- Taken room changes hands as the old promises run out. Until then, all the sites that need it share
  it evenly, whichever asked first.
- A short lease is never refused, since engineers simulate to see what a bad setting does. Rule 8
  needs a `lease_ticks` of three times `max_delay_ticks`, for an offer, the request that answers it
  and the next offer. With less, defaults included, one line on standard error warns of it.
- A scenario is refused if a region's home is beyond the limit of a class in which it has demand, or
  if its counts of requests or ticks could pass 2^56.
- The table has no row for a class in which a region has no demand anywhere in the scenario.
