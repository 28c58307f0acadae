# Reviews

## 2027-01-09, of abf4bfe: no bug found

### What I tried, on the built server
- 4,000 small random weeks with both kinds of pair, against a separate model: safety, best times,
  reasons, room by rearranging, the schedule and the clashes. All agreed. No job was held in 170
  tight weeks of up to 42 jobs that were built to have room for all.
- Each center route as a carrier and a stranger, used and withdrawn invitations, repeated requests,
  a carrier that's removed and invited again, and a replaced center.
- Odd names, times and cursors, misspelt and doubled fields, the year 9999, the longest plan, and
  160 weeks closing at once.
- Two moves and a plan racing the deadline 120 times, with a kill in 40. Four restarts during one
  check, a restart after memory ran out, two servers on one folder, and data files cut short.
- Rings, meshes and fixed routes up to the limits. The slowest took 259 s to decide, which is within
  what README.md says, and no report took a second.

### Gaps for the owner to decide
I saw each of these. They look deliberate, but could hurt a user. The worst is first.
1. **A site that's listed after a plan used its name for a junction.** North seals a link from leeds
   to its junction `hull`, and a job on it. Before the deadline, the center lists the site `hull`
   and protects leeds to hull. The job is approved, though it takes down that pair's only line. The
   one sign is that the schedule has the pair under `unprotected`. Should North have to seal again?
2. **A wrong or partial plan gets unsafe work approved.** The bank has a fixed pair from leeds to
   york. In each of these, North's job on the bank's only line is approved:
   - North calls the customer `bank-plc`, and has another link between those sites.
   - North's link ends at its own junction, and the rest belongs to a carrier that sealed nothing.

   The pair shows under `unprotected`, but only once decisions are final. If two carriers both list
   one resold fiber, work on it is approved too, and the pair counts as protected.
3. **A week that's closed too early is lost for good.** Open a week, and move its closing time to a
   moment from now. Even with no plans, moving or canceling it then gets 409 `closed`, and opening
   it again gets 409 `overlap`. A new center account fares no better. So a typo, or a thief with the
   center's password, can block any future week, and README.md's steps after a theft can't undo it.
4. **One carrier can probe another.** North has a job from 05:00 to 07:00 on the bank's main line.
   South seals 24 made-up jobs of an hour on the backup, and just those at 05:00 and 06:00 are held.
   Likewise, of two made-up links that name `bank` and `shop`, only the protected one's job is held.
5. **A pair that's added after closing isn't protected that week.** Adding it gets 201 and no
   warning, though a job on its only line has been approved.
6. **A job can be held in a small week that has room for it.** Two carriers each have one of a
   pair's two lines. They take turns at 38 back-to-back jobs of 30 minutes, each offering the next
   half hour too. A last job offers only the first half hour, on the other line from the first job.
   It's held with `clash`, though all fit if each moves along. With 37 it's approved.
7. **A late closing approves times that have passed.** With the server down over a deadline at the
   week's start, a job for 08:27 was approved at 08:28.
8. **Weeks are decided one at a time.** A week with one empty plan stayed `checking` for over a
   minute, behind a large one that had closed two seconds earlier.
