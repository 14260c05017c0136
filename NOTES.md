# Notes

## Open questions about the spec
- **Does a cord that's too short carry power in a test?** Here it does, since the plan means it to be
  there, and leaving it out would hide the load that it shifts. It stays red, and the report warns
  about each survivor that depends on one.
- **If a strip and the feed above it are overloaded together, which trips?** Here both do. The test
  doesn't bet on one breaker being quicker than another.
- **Are several cuts made in turn, or together?** Here together, so their order doesn't matter.

## Rules that must always hold
1. A machine is never called redundant if its two cords lead to the same feed, however far upstream.
2. A machine that a cut would leave without power is never shown as running.
3. If shifted load overloads a feed or a strip, I'm told of that outage and what caused it.
4. Testing never changes my plan, on the screen or in its file.
5. Two devices never share a slot, nothing sticks out of its rack, and no cable leads to a socket
   that isn't there.
6. A rack that's over its weight or power limit is red, and so is a cable that's too short.
7. My room comes back as I left it, and a file that the planner can't read is never overwritten.
