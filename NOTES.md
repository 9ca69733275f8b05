# Notes

## Open questions about the spec
- **Who loses when a host gets busy after it has promised room?** Here a promise holds until it runs
  out, so the host refuses its own visitors before its guests, and asks for the room back.
- **May one site's urgent traffic push out another site's downloads?** Here it may not, since that
  would bounce traffic around. A guest keeps the room that it uses, and only free room is shared.
- **Does "shedding" cover refusals as well as moves?** Here it covers both: the class with the
  highest delay limit is the first to be moved, and the first to be refused.

## Rules that must always hold
1. Every request is accounted for: served and refused requests add up exactly to demand.
2. A site never promises the same spare room twice, whatever happens to the messages.
3. A site never passes on traffic that it took as a guest.
4. Nobody is served from farther away than their class's delay limit.
5. No site serves more than its capacity, or is sent more guests than it has promised room for.
6. The least delay-sensitive traffic is shed first.
7. Traffic moves in limited steps, comes home gradually, and doesn't bounce.
