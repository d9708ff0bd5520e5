# Notes

## Open questions
- **Who must communicate?** The spec doesn't say how that's given. Here each network lists its
  zones, and all the networks in a zone must communicate. One with no zone must communicate with
  every other, so leaving something out never hides a clash.
- **Two branches that only talk to the data center** still need different addresses, or it can't
  tell them apart. Putting all three in one zone says so. If each branch shares a different zone
  with the data center, their overlap isn't a clash, as is right behind NAT or in separate VRFs.
- **Should a wildcard mask stop the run?** The spec says "catching". Here it does, since a plan
  that rests on a guessed range could send someone to the wrong island.
- **What's a device's effort worth beside a trip?** The user gives one price per device, in rupiah.

## Rules that must always hold
1. No two networks that we leave unchanged, and that must communicate, share an address, unless
   both are fixed.
2. We're never told to renumber a fixed network.
3. We're told of every clash between two fixed networks.
4. We pay for one trip to each island that has work, and for no other trip.
5. Nobody renumbers a network for nothing: each change names a clash with a network that stays.
6. A wildcard mask is never taken for a netmask.
7. A plan is only called the cheapest if no plan costs less.
