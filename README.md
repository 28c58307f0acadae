# Confidential Maintenance Clashes

An HTTP service that compares rival carriers' sealed maintenance plans, and finds the nights when
their separate work would cut a shared customer off.

A neutral operations center lists the sites, says which pairs of them are protected, and opens each
week. Carriers seal their links and jobs until it closes. The service then approves each job, moves
it to one of its alternative times, or holds it with a reason. Each carrier hears only of its own.

## Running it

    stet build
    CENTER_NAME=center CENTER_PASSWORD='a long password' tmp/main

Those two settings make the center's account at the first start. `HOST` and `PORT` say where to
listen (127.0.0.1:8080), and `DATA` is the folder for its data (data/). Its files aren't encrypted,
so whoever runs the machine can read every plan. It speaks plain HTTP, so put it behind TLS.

Every week's plans stay in memory, which takes about 35 MB for a week of the largest size, or 80 MB
if its links name as many customers as they may. Deciding or reporting on such a week can take
400 MB more. Once three quarters of the memory limit (`STET_MEMORY`) is used, a week can't be
decided until the server is restarted with more. Once this release has listed a site or closed a
week, an earlier one can't open the data.

This walks through a week, with curl, jq and GNU date. North and South each have one of a bank's two
lines, and want to work on them on the same night. The lines are leased, so the bank's pair is fixed.

```sh
api=127.0.0.1:8080
send() { curl -s -X "$2" "$api$3" -H "Authorization: Bearer $1" ${4:+--json "$4"}; }
log_in() { curl -s $api/login --json '{"name":"'$1'","password":"a long password"}' | jq -r .token; }
admit() {
  code=$(send $center POST /carriers '{"name":"'$1'"}' | jq -r .code)
  curl -s $api/join --json '{"code":"'$code'","password":"a long password"}'
  log_in $1
}

center=$(log_in center); north=$(admit north); south=$(admit south)
send $center POST /sites '{"sites":["leeds","york"]}'
send $center POST /pairs '{"customer":"bank","a":"leeds","b":"york","route":"fixed"}'

week=$(date -u -d '+7 days' +%F); soon=$(date -u -d '+30 seconds' +%FT%TZ)
send $center POST /weeks '{"starts_at":"'$week'T00:00:00Z","closes_at":"'$soon'"}'

send $north PUT /weeks/$week/plan '{
  "links": [{"id":"main","a":"leeds","b":"york","customers":["bank","shop"]}],
  "jobs": [{"id":"splice","links":["main"],"starts_at":"'$week'T01:00:00Z",
            "minutes":120,"overrun_minutes":30}]}'
send $south PUT /weeks/$week/plan '{
  "junctions": ["hub"],
  "links": [{"id":"west","a":"leeds","b":"hub","customers":["bank"]},
            {"id":"east","a":"hub","b":"york","customers":["bank"]}],
  "jobs": [{"id":"swap","links":["east"],"starts_at":"'$week'T03:00:00Z",
            "minutes":60,"overrun_minutes":15,"alternatives":["'$week'T23:00:00Z"]}]}'

sleep 32
send $north GET /weeks/$week/decisions  # approved for 01:00
send $south GET /weeks/$week/decisions  # moved to 23:00, since North may overrun until 03:30
send $center GET /weeks/$week/clashes   # the bank, from 03:00 to 03:30
send $center GET /weeks/$week/schedule  # the bank is protected, and its carriers are north and south
```

### If a carrier's plan will be late
Until a week's closing time comes, the center can move it. Before the `sleep` above, this would
give every carrier another hour:

```sh
send $center GET /weeks/$week/receipts  # who is still missing
later=$(date -u -d '+1 hour' +%FT%TZ)
send $center PUT /weeks/$week/closing '{"closes_at":"'$later'"}'  # the week, with its new time
```

The new time may be later or earlier, but has to be in the future and no later than the week's
start. It can be moved again, as to close once the late plan is in. Sealed plans stay as they are.
Carriers see the new time wherever the week is shown, but not who was late. Once the closing time
has come, a move gets 409 `closed`. If nobody had sealed by then, cancel the week and open it afresh.

### If the center's password is stolen or lost
1. Restart with a `CENTER_NAME` that isn't the stolen account's or a carrier's, and a new
   `CENTER_PASSWORD`. That ends every other center account before any request is served, so their
   tokens and passwords get 401. A new password alone does nothing, since a start never changes one.
2. Check that the new account can log in and `GET /pairs`. If the name is a carrier's, as a thief
   could arrange, or the name or password can't be used, the server logs a warning and serves with
   the old account still good. Restart with others.
3. Keep the new name in the settings. A start with an ended name makes it a new account with that
   start's password, which may be the stolen one, and ends yours.
4. Go through the pairs, the open weeks and the carriers, since what the thief changed stays. Remove
   any carrier that they may have invited, even under a name that you know.

## Routes
A week's id is the UTC date on which it starts. A list that has a `next` goes on at `?from=NEXT`.

| Who | Route | |
|-|-|-|
| Anyone | `POST /join`, `POST /login` | Use an invitation's `code` to set a `password`; get a token |
| Signed in | `PUT /password`, `POST /logout` | The first takes `old_password` and `password` |
| | `GET /sites`, `GET /weeks`, `GET /weeks/:week` | A week's `stage` is `open`, `checking` or `decided` |
| A carrier | `PUT`, `GET`, `DELETE /weeks/:week/plan` | Seal, read or withdraw its own plan |
| | `GET /weeks/:week/decisions` | Each job's `status`: `approved`, `moved` or `held` |
| The center | `POST`, `GET /carriers`, `DELETE /carriers/:id` | Invite, list and remove carriers |
| | `POST /sites` | Add sites |
| | `POST`, `GET /pairs`, `DELETE /pairs/:id` | The protected pairs |
| | `POST /weeks`, `DELETE /weeks/:week` | Open a week, or cancel one that has no plans, at any stage |
| | `PUT /weeks/:week/closing` | Move an open week's `closes_at` |
| | `GET /weeks/:week/receipts` | Who has sealed a plan, and which of today's carriers haven't |
| | `GET /weeks/:week/clashes` | Each stretch in which the requested times would cut a pair off |
| | `GET /weeks/:week/schedule` | Every decision, the pairs that had no sealed path, and each fixed pair's carriers |

Each end of a link is a listed site, or one of the plan's `junctions`, which are private to it. Jobs
and alternatives go in order of preference.

A clash is one entry for as long as it names the same pair and the same jobs, even across pages.
The list is in order of `from`. In a week of the largest size, a page took up to two seconds.

**Fixed routes.** A pair's `route` is `any` (the default) or `fixed`. An `any` pair may use every
sealed link. A fixed pair may use only the links whose `customers` name its customer, whoever owns
them, so the customer gives its carriers the name that the center knows it by. Each pair is judged
over the links that it may use. In the schedule, a fixed pair's `carriers` are those that named its
customer that week, so the center can chase one that forgot or misspelt it.
- The service believes the names, so one that's left off can hide part of a route.
- Sealing accepts any well-formed name, protected or not. But made-up jobs can reveal, through their
  decisions, that a name is protected.

**The cautious rule.** If any protected pair has no sealed path, the service can't know where the
missing line runs. So in that week, approved work never separates any two listed sites that the
sealed links join. If the pair is fixed, the same also goes for the links that name its customer,
counted by themselves. The schedule lists such a pair under `unprotected`, and the list of clashes
leaves it out.

The center may list a site after a plan has used its name for a junction, and isn't told so. If
that's by the week's deadline, the junction stays private and joins nobody else's links, but the
cautious rule counts it as one more listed site. The carrier can seal again, with it as a site.
A route can still be hidden where it leaves a plan at any other junction, as when a link that
wasn't sealed, or another carrier's, ends there.

**Times that have passed.** An offered time has passed if its minute is over when the check that
decides the week begins, as after the server was down over the deadline. No job is given such a
time. A job is decided over the times that it has left, and is `moved` if it gets an alternative.
The list of clashes still goes by the requested times. A time can still pass during a slow check.

A held job's `reason` is the first of these that's true:
- `too_late`: each time that it offered has passed.
- `only_path`: by itself it would cut off a protected pair that has a sealed path.
- `clash`: at each time that it has left, it would cut off such a pair along with the approved work.
- `route_unknown`: it's held by the cautious rule.

There may be 50 carriers, 10,000 sites and 2,000 pairs. A plan may have 2,000 links, 2,000
junctions, 100 jobs and 10,000 entries in its links' `customers`, and a job 50 links and 7
alternatives. With no fixed pair, a week of that size took from seconds to two minutes to decide,
and ten minutes when its jobs lasted for days. A contrived plan can multiply that, so close a week
well before it starts.

A week of 5,000 jobs and 2,000 fixed pairs, each with two circuits of five links, took from seconds
to six minutes. Each entry that names a fixed pair's customer costs about as much as another link,
so the largest week takes some ten times as long when all 500,000 of them do. To run that one, which
takes minutes, build the server, and then from an empty folder:

    PROGRAM=PROJECT/tmp/main PORT=8080 URL=http://127.0.0.1:8080 \
      stet run PROJECT/slow/largest_fixed_week.stet

## What's proved, and what's tested
The proofs assume that the libraries for storage, sign-in and HTTP work as their authors say. They
don't show that closing finishes, or how soon.

### A decided week
These are proved of the saved plans, pairs and decisions. src/promises.stet states them.
- Closing takes in every sealed plan once, every pair that's listed at the deadline, and every site
  whose saved time of listing is no later. Each carrier that sealed gets one decision for each of
  its own jobs, saved under its id, and nobody else does.
- At no moment does a protected pair that has a sealed path lose every one, counting overruns. A
  fixed pair's paths use only links that name its customer.
- If some pair has no sealed path, no two listed sites that the sealed links join are separated.
  That also holds counting just the links that this pair may use, and a junction that has the name
  of one of the week's sites counts as one more.
- So a carrier that seals nothing can't get a pair cut off, so long as its links stay up. Nor can
  any such junction, whether or not it's really that site (src/harms.stet). This assumes that each
  sealed plan has all of its carrier's links, with the right customers, and that no other carrier's
  link and no pair really ends at any other junction. Otherwise approved work can cut a pair off.
- An approved job has its requested time, and a moved one has one of its alternatives.
- No job is given a time that had passed by the week's saved time of checking. That time is one
  that the check read from the clock. That it's read as the check begins is only tested.
- A job is moved or held only if each time that it preferred had passed, or would be unsafe with the
  other decisions as they are. The cautious rule makes a time unsafe only if some pair has no sealed
  path.
- The reason `too_late` is given exactly when all of a job's times had passed. `only_path` is given
  only if the job would cut a pair off however the others were decided, `clash` only if it would at
  each time that it had left, and `route_unknown` only in a week under the cautious rule.

They rest on two **checks at every closing.** The planner's timetable is checked for safety and for
offered times. Then, as the decisions are saved, the plans, pairs and sites that they came from
are compared with the stored ones. It's proved that the safety check accepts exactly the safe
timetables, and that what passes both checks keeps the promises above. That they always pass is only
tested. If one didn't, nothing would be saved, and the week would stay `checking`.

### Every route and background job
These are proved of every change to the stored data (src/state.stet).
- A plan is written only by its carrier, and removed only by it or once it's no longer a carrier.
- A stored plan is valid for its week: its ids are distinct, its jobs use its own links, and each
  time that it offers ends within the week, overrun and all.
- No two weeks overlap, so no work can run into another week.
- Removing a carrier withdraws its plans from every week that still takes plans. If a week that's
  overdue keeps one, nobody is admitted until it has closed.
- No plan changes after closing, a week's start never changes, and a week that has plans stays.
- Only the center moves a closing time, only before that time has come, and only to one that's in
  the future and no later than the week's start. A week is never closed before its stored time.
- A saved decision never changes.

What's proved of the data as a whole holds on a new server, and every change keeps it true
(src/valid_state.stet). Nothing checks it again in a data folder that was written some other way. A
week that an earlier release decided stays as it was. It may break the cautious rule, or have given
a job a time that had passed.

It's also proved that the code for sealing accepts a carrier's plan exactly when it's valid and in
time, whether or not the customers that it names are protected, and stores it as it was sent.
Reading it from the request's JSON is only tested.

Likewise, the code for moving a closing time accepts any such time for a week that still takes
plans, unless it would put off a week that has a removed carrier's plan (see NOTES.md). It stores
that time, and changes no plan, no other week and nothing else. Reading the request, and which
refusal it gets, are only tested.

The code for canceling accepts a week exactly when it has no plans, and changes no plan, no decision
and no other week. Which refusal it gets is only tested, and so is that a canceled week's check
doesn't disturb one that's opened in its place.

**Checked on every change, and not proved:** that only the center changes the sites, carriers and
pairs, that no site is removed, and the limits on how many there are of each.

### What a carrier sees
- It's proved that a carrier is shown just the plan and the decisions that are saved under its id.
- It's proved that the replies and refusals that it gets depend on nothing stored but the sites, the
  weeks' times and stages, and its own membership, plans and decisions.
- Its decisions do depend on rivals' plans and on the pairs. It's proved that they hold only its own
  job ids, times that it offered, and one of four reasons. A carrier can still learn from them,
  above all by sealing made-up jobs and links (see NOTES.md).
- Those proofs cover the seven routes that are listed in src/privacy.stet, from the function that
  each handler calls. That the handlers pass on the real caller and add nothing is only tested. So
  are the routes for accounts, and any route that isn't added to the list. The tests compare two
  worlds, before closing and for a held, a moved and an approved job. Nothing checks what a carrier
  might learn from a slow reply, a week that stays `checking` for long, or a full disk.
- The only other ways into a plan or a decision are the center's read of decisions, the store's own
  rule that a plan is valid, and one function that opens all of a week's plans. It's proved that
  this opens none while the week is open, and the compiler keeps it to the closing and the center's
  three reports.

### Only tested
- That others move to make room for a job, that priority is followed, and that the lot varies.
- That a held job that had a time left is told the first of the reasons that's true.
- The center's reports, including a fixed pair's `carriers`, and that they have no links and no
  other names from them. It's proved that each clash that the search finds is real in its first
  minute, but not how long it lasts, which jobs it names, or that each is listed exactly once.
- That a pair is saved with the route that was sent, and that older data opens with every pair `any`.
- That a site is saved with the time of its listing, and that the reply doesn't depend on a plan.
- That a week which an earlier release closed is decided with the sites that it had listed.
- That nothing from a plan is logged.
- That a start ends the center's other accounts and no carrier's, even with a crash or a failing
  disk.
- That a crash or a failing disk at closing loses nothing.
- That a week is closed promptly at the last time that was accepted for it, even after a crash, or
  if the move raced the closing or another move.
- That a plan which is sealed, replaced or withdrawn at the last moment gets a reply that matches
  what's then decided. One such request races the closing in hundreds of task orders, and three at
  once in about twenty.
