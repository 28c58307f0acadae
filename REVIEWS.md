# Reviews

## 2027-01-09, of abf4bfe: no bug found

### What I tried, on the built server
- 4,000 small random weeks with both kinds of pair, against a separate model: safety, best times,
  reasons, room by rearranging, the schedule and the clashes. All agreed. No job was held in 170
  tight weeks of up to 42 jobs that were built to have room for all.
- Each center route as a carrier and a stranger, used and withdrawn invitations, repeated requests,
  a carrier that's removed and invited again, and a replaced center.
- Odd names, times and cursors, misspelt and doubled fields, the year 9999, the longest plan, and
  160 weeks closing at once.
- Two moves and a plan racing the deadline 120 times, with a kill in 40. Four restarts during one
  check, a restart after memory ran out, two servers on one folder, and data files cut short.
- Rings, meshes and fixed routes up to the limits. The slowest took 259 s to decide, which is within
  what README.md says, and no report took a second.

### Gaps for the owner to decide
I saw each of these. They look deliberate, but could hurt a user. The worst is first.
1. **A site that's listed after a plan used its name for a junction.** North seals a link from leeds
   to its junction `hull`, and a job on it. Before the deadline, the center lists the site `hull`
   and protects leeds to hull. The job is approved, though it takes down that pair's only line. The
   one sign is that the schedule has the pair under `unprotected`. Should North have to seal again?
2. **A wrong or partial plan gets unsafe work approved.** The bank has a fixed pair from leeds to
   york. In each of these, North's job on the bank's only line is approved:
   - North calls the customer `bank-plc`, and has another link between those sites.
   - North's link ends at its own junction, and the rest belongs to a carrier that sealed nothing.

   The pair shows under `unprotected`, but only once decisions are final. If two carriers both list
   one resold fiber, work on it is approved too, and the pair counts as protected.
3. **A week that's closed too early is lost for good.** Open a week, and move its closing time to a
   moment from now. Even with no plans, moving or canceling it then gets 409 `closed`, and opening
   it again gets 409 `overlap`. A new center account fares no better. So a typo, or a thief with the
   center's password, can block any future week, and README.md's steps after a theft can't undo it.
4. **One carrier can probe another.** North has a job from 05:00 to 07:00 on the bank's main line.
   South seals 24 made-up jobs of an hour on the backup, and just those at 05:00 and 06:00 are held.
   Likewise, of two made-up links that name `bank` and `shop`, only the protected one's job is held.
5. **A pair that's added after closing isn't protected that week.** Adding it gets 201 and no
   warning, though a job on its only line has been approved.
6. **A job can be held in a small week that has room for it.** Two carriers each have one of a
   pair's two lines. They take turns at 38 back-to-back jobs of 30 minutes, each offering the next
   half hour too. A last job offers only the first half hour, on the other line from the first job.
   It's held with `clash`, though all fit if each moves along. With 37 it's approved.
7. **A late closing approves times that have passed.** With the server down over a deadline at the
   week's start, a job for 08:27 was approved at 08:28.
8. **Weeks are decided one at a time.** A week with one empty plan stayed `checking` for over a
   minute, behind a large one that had closed two seconds earlier.

## 2027-01-09, of 7d01f97: one bug

### The bug
**After the center is replaced under an email address, the server won't start again.**

Input: from an empty folder, run these in turn, and stop each once it's ready.

    CENTER_NAME=center CENTER_PASSWORD='a long password' tmp/main
    CENTER_NAME=ops@example.com CENTER_PASSWORD='a new long password' tmp/main
    CENTER_NAME=ops@example.com CENTER_PASSWORD='a new long password' tmp/main

The right answer: the third start serves. These are README.md's steps for a stolen or lost password,
which say to keep the new name in the settings. Even for a name that can't be used, they promise a
warning and a server that serves.

What it did: the second start serves, and the new account logs in, so README.md's check passes. The
third prints only `error: taken` and exits with 1, as does each later one. So the service stays down
after its next restart, whenever that comes, and no plan can be sealed or week closed. No data is
lost, and it starts if `CENTER_NAME` is unset. `ops@noc` fails in the same way. An address that was
the name at the very first start works, and so did each new name without an `@`.

### What I tried, on the built server
- Restarts with odd center names and passwords, and with the name of a carrier that hasn't joined.
- Priority and the fewest moves in 800 small weeks, and 20,000 clashes over 400 pages, against brute
  force. All agreed, and the lot was even.
- Idempotency keys shared between callers, a second invitation, odd carrier names, time offsets,
  another time zone, nulls and odd numbers. No header or log line gave away anything from a plan.
- Data from the first release with decided, overdue and open weeks, and going back to old releases.
- A data folder reached by a link, and one replaced or deleted while in use. Failing writes at the
  deadline, and 25 kills while resealing a large plan. No restart lost a plan that had got 204.
- 50 large plans sealed at once, removing a carrier that has 157 of them, reports under load,
  crowded weeks of night work, and large weeks of long jobs.

### More gaps for the owner to decide
I saw each of these. They look deliberate, but could hurt a user. The worst is first.
1. **One carrier can block a rival's work all week.** South's first job takes the bank's backup down
   for all 10,080 minutes. All three of North's jobs on the main line are held whenever South wins
   the lot. If North's first job is elsewhere, its others on that line are always held.
2. **A week that's opened on the wrong day can't be canceled once anyone seals,** even an empty
   plan. Both of the real weeks that it overlaps then get 409 `overlap`, until that carrier
   withdraws its plan or is removed.
3. **A large week with no clash at all can take 20 minutes to decide.** 50 carriers each have 80
   routes of 25 links, and a job of two days on each. There are 2,000 fixed pairs, and the job on
   each one's backup starts as the job on its main line ends, each pair at its own minute. All 4,000
   were approved as requested, after 1,226 s, though `/clashes` gave an empty list in 4 s. It took
   659 s with `any` pairs, 88 s with 20 carriers, and 19 s with jobs of four hours. README.md warns
   of such times, but a move can put the closing at the week's very start.
4. **A carrier that forgets its password loses the decisions for a week that's about to start.**
   Once it's removed and invited again, they get 404, so the center has to pass them on.
5. **The list of clashes can mislead.** One job of eight hours on a pair's only line is listed as
   201 clashes if another carrier has 100 short, unrelated jobs in those hours. And where two
   separate cuts fall in one hour, only one's jobs are named, so moving those wouldn't clear it.
6. **No job can span the end of a week,** even if the next is open. So if weeks start at midnight,
   work from 23:00 to 01:00 on that night gets 400.
7. **Reports on a large week fail if memory is short.** With 117 MB of data and `STET_MEMORY=1G`,
   the largest week's reports work one at a time. With four at once, all get 500 or 503.
