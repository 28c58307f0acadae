# Notes

## Open questions about the spec
None.

## What must always hold
1. The approved schedule never disconnects a protected pair of sites, even if every job uses all of
   its overrun allowance, part of the route belongs to a carrier that sealed nothing, or a site was
   listed after a plan had used its name for a junction. A fixed pair is disconnected once the links
   that name its customer give it no path, whatever other links join its sites.
2. No carrier sees another's links, or the identity of the job that it clashed with. Apart from its
   own decisions, nothing tells it whether a name is protected or whom a rival carries. No decision
   names a customer, a site, another carrier or its work, or the hours of a clash. No report or log
   shows a link, or any name from a link's list but a protected pair's customer.
3. A job is only given a time that its carrier offered, and that hadn't passed. It's moved or held
   only if each time that the carrier preferred had passed or wasn't safe. A held job has a reason.
4. Only its carrier can write a plan, and nobody can change it after closing.
5. A decision never changes once it has been given.
6. A week's start never moves, and only the center can move its closing time. The week closes by the
   last time that the service accepted for it, and no sooner, even after a restart.
7. Neither moving a closing time nor canceling a week ever loses a sealed plan or a decision.
8. Once the center has been replaced, the old account can read and change nothing.

## Other rules

### Sites and pairs
- A name has 1 to 64 lower-case letters, digits, dashes, underscores and dots.
- Sites are never removed, and a new plan's junction can't have a listed site's name.
- A site that's listed after a week's deadline doesn't count in that week, even if it's closed late.
  If it can't be told which came first, as for a site that an earlier release listed, it counts.
- A customer may have pairs of both kinds. A pair's route can't be changed, so the center removes
  the pair and adds it again.
- The pairs that are protected in a week are those listed at its deadline. From then until the week
  has been closed, which is usually at once, a change to the pairs gets 409 `closing`. One that's
  added later isn't protected in that week, and nobody is warned of work that would cut it off.

### Weeks
- A week is 168 hours from a whole minute that the center chooses. One that would overlap another
  gets 409 `overlap`. Its closing time is in the future, and no later than its start.
- A closing time that has come is final, even if the step that closes the week is late. A move to a
  bad time gets 400 before any 409.
- Canceling an open week that has a plan gets 409 `has_plans`. A closed week that has any plan, even
  an empty one, is kept for good, and canceling it gets 409 `closed`.

### Plans
- Each week's plan stands alone, so a carrier with no work still seals its links. Otherwise they
  don't count as anyone's backup, and a route that needs them brings in README.md's cautious rule.
- A job starts on a whole minute, and at each time that it offers, it and its overrun have to end
  within the week. Another job may start in the minute that the overrun ends.
- A job takes a link down for all of its customers.
- A refusal names one fault. It looks for too many customers first, then for one that a link names
  twice, and then for faults in the junctions, the links and the jobs, in that order.
- The service believes the plans. If one carrier resells another's fiber, and both list it, it looks
  like a main line and a backup. That's a matter for the carriers' contract.

### Decisions
- Carriers take turns, in an order that's drawn by lot at each closing. Every carrier's first job
  has priority over anyone's second, and so on. A carrier's own jobs can clash with each other, and
  the reason doesn't say whose work it was.
- Jobs first get their requested times, in order of priority. Each of the rest then takes its best
  safe alternative, or failing that, as few others as possible are moved to times that they offered.
  No job is dropped to make room for another. A job whose requested time has passed is one of the
  rest, so its alternative doesn't come before another job's requested time.
- The search for such moves has limits. Where it takes many, more may be moved than were needed. In
  a very large week, or where many of the jobs in the way need room made in turn, a job may be held
  though some rearrangement had room for it. Giving each job its best time (rule 3) has no limit.
- A job goes ahead whole or not at all, and a held one isn't carried over to another week.
- A decision tells a carrier whether another path existed at that time, and `route_unknown` that
  some pair had no sealed path. With made-up jobs and links it can learn roughly when a rival works,
  and where its links run. That's for the contract too.
- A listed clash names the jobs on one cut, the nearest to the pair's first site. Other jobs may cut
  the same pair off at the same time.

### Accounts
- A carrier has one account, and its invitation works once, within a week. The center can't reset a
  password, since it could then read that carrier's plans, so it removes the carrier and invites it
  again. The new account can't read the old one's plans or decisions.
- Removing a carrier withdraws its plans from the weeks whose deadlines are still to come, and its
  other plans stay and count. While one of those weeks is yet to be closed, an invitation gets 409
  `closing`. If the clock is set back, so does moving that week's closing time later, since the plan
  could then neither count nor be dropped.
- `CENTER_NAME` ignores case, as logging in does. If it names an existing center account, the others
  are ended whatever `CENTER_PASSWORD` is. A start that can't save the new account or the ending
  exits without serving.
- An ended center's name is free for a carrier, and the invitations that it gave still work.
