# Notes

## Open questions about the spec
None.

## What must always hold
1. The approved schedule never disconnects a protected pair of sites, even if every job uses all of
   its overrun allowance, and even where part of its route belongs to a carrier that sealed nothing.
   A fixed pair is disconnected once the links that name its customer give it no path, whatever
   other links join its sites.
2. No carrier sees another's links, or the identity of the job that it clashed with. Apart from its
   own decisions, nothing tells it whether a name is protected or whom a rival carries. No decision
   names a customer, a site, another carrier or its work.
3. My job is only ever approved for a time that I offered.
4. My job is never given a time that had passed, and is moved or held only if each time that I
   preferred had passed or wasn't safe. A held job has a reason.
5. Nobody else can write my plan, and nobody can change it after closing.
6. Once I've been given a decision, it never changes.
7. Once the center has been replaced, the old account can read and change nothing.
8. Only the center can move a closing time, and doing so never moves the week's start or loses a
   sealed plan.
9. A week closes by the last time that the service accepted for it, and no sooner, even after a
   restart.
10. Approved work never cuts off a protected pair because a site was listed after a plan had used
    its name for a junction.
11. Canceling a week never loses a sealed plan or a decision.

## Other rules
- The center names the sites and the protected pairs. Carriers see the sites' names, which their
  links have to use, and never see the pairs.
- A job takes a link down for all of its customers, and a customer may have pairs of both kinds.
- A customer's own links come under the cautious rule only if one of its fixed pairs has no sealed
  path. Another customer's pair, or its own `any` pair, brings in just the rule over all links.
- A pair's route can't be changed, so the center removes the pair and adds it again.
- A plan that names too many customers is refused for that, before a repeated name is looked for.
- No report or log shows a link, or any name from a link's list but a protected pair's customer.
- The service believes the plans. If one carrier resells another's fiber, and both list it, it looks
  like a main line and a backup. That's a matter for the carriers' contract.
- A reason names no customer or hours. A decision still tells a carrier whether another path existed
  at that time, and `route_unknown` that some pair had no sealed path. With made-up jobs and links
  it can learn roughly when a rival works, and where its links run. That's for the contract too.
- A week is 168 hours from a whole minute that the center chooses, and weeks don't overlap. Its
  closing time is no later than its start. The center chooses how early to close.
- A closing time can be moved only until it comes, even if the step that closes the week is late,
  since nobody can change a plan after closing. A bad time gets 400 before any 409.
- If the clock is set back while an overdue week has a removed carrier's plan, moving that week's
  closing time later gets 409 `closing`. The plan could neither count nor be dropped.
- A closed week that has any plan, even an empty one or a removed carrier's, is kept for good.
  Canceling it gets 409 `closed`, and canceling an open one that has a plan gets 409 `has_plans`.
- A job starts on a whole minute, and at each time that it offers, it and its overrun have to end
  within the week. Another job may start in the minute that the overrun ends.
- Each week's plan stands alone, so a carrier with no work still seals its links. Otherwise they
  don't count as anyone's backup, and a route that needs them brings in README.md's cautious rule.
- The pairs that are protected in a week are those listed at its deadline. From then until the week
  has been closed, which is usually at once, a change to the pairs gets 409 `closing`. One that's
  added later isn't protected in that week, and nobody is warned of work that would cut it off.
- Carriers take turns, in an order that's drawn by lot at each closing. Every carrier's first job
  has priority over anyone's second, and so on. A carrier's own jobs can clash with each other, and
  the reason doesn't say whose work it was.
- Jobs first get their requested times, in order of priority. Each of the rest then takes its best
  safe alternative, or failing that, as few others as possible are moved to times that they offered.
  No job is dropped to make room for another. A job whose requested time has passed is one of the
  rest, so its alternative doesn't come before another job's requested time.
- The search for such moves has limits. Where it takes many, more may be moved than were needed. In
  a very large week, or where many of the jobs in the way need room made in turn, a job may be held
  though some rearrangement had room for it. Giving each job its best time (rule 4) has no limit, so
  a contrived plan can make closing many times slower.
- A job goes ahead whole or not at all, and a held one isn't carried over to another week.
- A listed clash names the jobs on one cut, the nearest to the pair's first site. Other jobs may cut
  the same pair off at the same time.
- A name has 1 to 64 lower-case letters, digits, dashes, underscores and dots. A new plan's junction
  can't have a listed site's name. Sites are never removed.
- A site that's listed after a week's deadline doesn't count in that week, even if it's closed late.
  If it can't be told which came first, as for a site that an earlier release listed, it counts.
- A carrier has one account, and its invitation works once, within a week. The center can't reset a
  password, since it could then read that carrier's plans, so it removes the carrier and invites it
  again. That withdraws its plans from open weeks, and the new account can't read the old one's.
- A carrier that's removed after a week's deadline keeps its plan in that week. Until the week has
  been closed, an invitation gets 409 `closing`.
- `CENTER_NAME` ignores case, as logging in does. If it names an existing center account, the others
  are ended whatever `CENTER_PASSWORD` is. A start that can't save the new account or the ending
  exits without serving.
- An ended center's name is free for a carrier, and the invitations that it gave still work.
