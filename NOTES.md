# Notes

## Rules that must always hold
README.md explains the words that are used here, and gives the limits of these rules.

1. Every request is accounted for: served and refused requests add up exactly to demand.
2. A site never promises the same spare room twice, whatever happens to the messages, and even when
   room changes hands. Its promises in force in any tick, including ticks still to come, add up to
   no more than the most that it had spare in any one tick when they were made.
3. A site never passes on traffic that it took as a guest.
4. Nobody is served from farther away than their class's delay limit.
5. No site serves more than its capacity, or is sent more guests than it has promised room for. It
   serves no more guests than its guest limit for that tick, urgent ones included, and has none
   during its maintenance, whatever happens to the messages.
6. A promise is kept until it runs out, even if its room is being taken. A host that gets busy after
   it has promised room refuses its own visitors before its guests, and asks for the room back. Only
   a fall in capacity, which comes without notice, can break a promise: rule 5 outranks this one.
7. A site sheds its least delay-sensitive traffic first. The class with the highest delay limit is
   the first to be moved, if it has somewhere to go, and the first to be refused. The exceptions
   are:
   - As far as a site's urgent requests at home exceed its capacity, they move first.
   - A host's own visitors are refused before its guests, whatever their classes (rule 6).
   - Urgent traffic that won't fit at home doesn't stay in vanishing room just so that ordinary
     traffic from home can have the room that lasts.
   - At a host that takes back a site's room, urgent traffic stays while ordinary traffic goes home
     (rule 10). After a calm, the site may still swap them, if the urgent traffic fits at home.
   - No ordinary traffic moves to a contested host, since it would only be sent back (rule 8), and
     urgent traffic may stay there in its place (rule 10).
8. Traffic moves in limited steps, comes home gradually, and doesn't bounce. While demand, capacity,
   guest limits and the network stay steady, a busy host doesn't draw traffic in and send it back
   over and over. The exceptions are:
   - Traffic whose promise has run out comes home at once.
   - At a full host that isn't contested, less sensitive traffic uses room that sensitive traffic
     leaves empty in a dip, and is sent home again at the next peak. That serves far more requests
     than holding the room would.
9. Traffic that could stay where it's served isn't brought home to be refused, or to have other
   traffic refused there, unless that serves more sensitive traffic. So it doesn't leave a closing
   host early just to be refused, while the host still holds room for it and doesn't need that room
   back. Traffic that has somewhere else to go still leaves in limited steps.
10. A guest keeps the room that it uses, and only free room is shared, except that a site may take
    room from other sites' ordinary traffic for urgent requests that would be refused without it.
    - A host that isn't short of room takes back only ordinary traffic's room, and no more than
      urgent traffic asks for. Nothing is taken from a closing host, however long its notice.
    - Urgent traffic never loses room to another site, not even bit by bit. A site whose room is
      taken never refuses urgent requests that it was serving, just because it withdrew them.
11. Once demand, capacity, guest limits and the network stay steady, with no messages lost and a
    lease that gets no warning, traffic settles. No urgent request is then refused while a host
    within its delay limit serves ordinary guests, unless that host is closing.

## Other rules

### Time and scenarios
- The sites share one clock. A site that's closed, or has no capacity, still negotiates and routes.
- A refused request is gone. It isn't queued or tried again.
- Every run starts with all traffic at home and nothing known, so the first spill takes two round
  trips. Later ones take one.
- A short lease is never refused, since engineers simulate to see what a bad setting does. Rule 8
  needs one that gets no warning, and the defaults can get the warning too.
- A scenario is refused if a region's home is beyond the limit of a class in which it has demand, or
  if its counts of requests or ticks could pass 2^56.
- A `guest_limit` of `null` counts as left out, so a change can raise a limit but not remove it.
- The table has no row for a class in which a region has no demand anywhere in the scenario.

### Moving traffic
- When regions compete within a class, the one listed first is served first and moved last,
  except that urgent traffic that moves first goes by class, and then in the order listed.
- Traffic stays at a far host even when a nearer one has room again.
- After a calm, a route gives up its empty room all at once. Room that's in use goes only in steps.
- At a full host, traffic doesn't come home before a calm to make room for less sensitive traffic
  from the same site, which gets only its empty room.
- Traffic comes home to a full site only as other traffic leaves it in the same tick, or as a host
  needs the room. If that takes a chain of moves through several hosts, they share the step. If
  the step is too small for that, and the chain would get an urgent request refused, nothing moves.
- Traffic whose room is taken back leaves in steps, for another host or else for home. It fills its
  route's empty room at other hosts first, so a step out and a step back can both end at hosts.
- A guest that has let its room go, or has gone unheard, gets it back from a busy host only if the
  promises to the others leave it free.

### Maintenance and falling limits
- A site moves at most `step` a tick during its notice too. What's left at home when it closes is
  refused until it has moved.
- A host is also closing once it can't promise a whole lease, if that's before its notice. What
  leaves a closing host in a dip doesn't go back.
- Traffic stays in vanishing room as far as its site would otherwise refuse requests, until its
  promise runs out. With no messages lost or late, that's the tick when the room goes. Where there's
  a choice, the least sensitive traffic stays, and at the nearest host.
- The rest leaves: whatever another host has room for, and whatever fits in its home's capacity,
  even above the target. A home that's emptying has no room. Room that other traffic, or the home's
  guests, have still to leave counts once they've left it.
- A host whose room is vanishing still takes back what its own demand needs below its target, right
  up to the last tick. A closing host stops as soon as the need is over, with no calm.
- A closing host makes its last promise a lease before it closes. Room that it needs in that tick
  can't be promised again, so traffic that's still in it comes home before the host closes.
- A host whose promises exceed a coming guest limit is short of room, and shares out the new limit
  as a busy host would its spare room.
- A site gives up room before a limit falls for more sensitive traffic only if that's being refused.
  While it has moves to other hosts to make too, some of that traffic has to get in in the same
  tick.

### Urgent traffic
- A busy host that has to take back urgent traffic's room too does that evenly.
- Free room goes to urgent traffic first even if its site is only over its target.
- Moving first goes by a site's real capacity, even during its notice. Taking room goes by its plan,
  in which a home that's emptying has no room.
- Where urgent traffic that moves first needs the room of its own site's ordinary traffic, that
  traffic goes straight to its next host. But if more of it has still to leave home, it comes home.
- A site takes room only after counting its home's whole capacity, free room at any host and its own
  ordinary traffic's room.
- Urgent traffic at a closing host takes room elsewhere before that host closes. Urgent traffic
  that's over a coming guest limit asks as soon as it hears of that.
- A site keeps waiting for room that it has asked to take, even if a nearer host's could then be
  had.
- Until taken room has changed hands, all the sites that need it share it evenly, whichever asked
  first.
- A site whose room is taken back withdraws its ordinary traffic first, even if that has to wait for
  its next host.
- How much urgent traffic stays at a contested host doesn't depend on the site's other hosts.
