# Notes

## Open questions about the spec
- **Who names the sites and the protected pairs?** The spec doesn't say. Here the center does.
  Carriers see the sites' names, which their links have to use, and never see the pairs.
- **May a customer's traffic use any link?** Here any chain of sealed links is a path, whoever owns
  them and whichever sites it crosses. If some links serve only some customers, the service will
  count a path that isn't there, and plans would need to say whom each link serves.
- **What about a pair that has no path even with no work under way,** as when a carrier seals
  nothing? The service can't tell which work matters to it, so it holds none for that pair, and
  reports the pair to the center as unprotected. The alternative is to hold everyone's work.
- **How much may a reason say?** The customer or the hours of a clash could identify a rival's job,
  so a carrier is told neither. A decision still tells it something: that another path existed at
  that time, or didn't.
- **Whose job gives way?** Carriers take turns, in an order that's drawn by lot at each closing.

## What must always hold
1. The approved schedule never disconnects a protected pair of sites, even if every job uses all of
   its overrun allowance.
2. No carrier sees another's links, or the identity of the job that it clashed with.
3. My job is only ever approved for a time that I offered.
4. My job is moved or held only if the times that I preferred aren't safe, and a held job has a
   reason.
5. Nobody else can write my plan, and nobody can change it after closing.
6. Once I've been given a decision, it never changes.
