# Confidential Maintenance Clashes

Network carriers keep their routes secret, yet a customer's main and backup lines may belong to
different carriers. If both work on the same night, the customer is cut off. This HTTP service finds
those clashes without showing any carrier another's plans.

A neutral operations center lists the sites, says which pairs of them are protected, and opens each
week. Carriers seal their links and jobs until the week closes. The service then approves each job,
moves it to one of its alternative times, or holds it with a reason. A carrier can see the sites and
the weeks, and its own plans and decisions, but never the pairs.

## Running a week

Build the server and start it. The two settings make the center's account at the first start.

    stet build
    CENTER_NAME=center CENTER_PASSWORD='a long password' tmp/main

It listens on `HOST` and `PORT` (127.0.0.1:8080), and keeps its data in the folder `DATA` (data/).
- It speaks plain HTTP, so put it behind TLS.
- Its files aren't encrypted, so whoever runs the machine can read every plan.
- A release from before the reason `too_late` can't open the data once this one has listed a site or
  closed a week.

In this example, North and South each have one of a bank's two lines, and want to work on the same
night. Run it in bash against a new server. It needs curl, jq and GNU date.

```sh
api=127.0.0.1:8080
send() { curl -s -X "$2" "$api$3" -H "Authorization: Bearer $1" ${4:+--json "$4"} | jq -c .; }
log_in() {
  curl -s $api/login --json '{"name":"'$1'","password":"a long password"}' | jq -r .token
}
admit() {
  code=$(send $center POST /carriers '{"name":"'$1'"}' | jq -r .code)
  curl -s $api/join --json '{"code":"'$code'","password":"a long password"}'
  log_in $1
}

# The center admits the carriers, protects the bank's sites and opens a week.
center=$(log_in center); north=$(admit north); south=$(admit south)
week=$(date -u -d '+7 days' +%F); start=${week}T00:00:00Z
send $center POST /sites '{"sites":["leeds","york"]}'
send $center POST /pairs '{"customer":"bank","a":"leeds","b":"york","route":"fixed"}'
send $center POST /weeks '{"starts_at":"'$start'","closes_at":"'$start'"}'

# Each carrier seals its plan.
send $north PUT /weeks/$week/plan '{
  "links": [{"id":"main","a":"leeds","b":"york","customers":["bank","shop"]}],
  "jobs": [{"id":"splice","links":["main"],"starts_at":"'$week'T01:00:00Z",
            "minutes":120,"overrun_minutes":30}]}'
send $south PUT /weeks/$week/plan '{
  "junctions": ["hub"],
  "links": [{"id":"west","a":"leeds","b":"hub","customers":["bank"]},
            {"id":"east","a":"hub","b":"york","customers":["bank"]}],
  "jobs": [{"id":"swap","links":["east"],"starts_at":"'$week'T03:00:00Z",
            "minutes":60,"overrun_minutes":15,"alternatives":["'$week'T23:00:00Z"]}]}'

# Nobody is missing, so the center brings the closing time forward.
send $center GET /weeks/$week/receipts
send $center PUT /weeks/$week/closing '{"closes_at":"'$(date -u -d '+3 seconds' +%FT%TZ)'"}'
sleep 5

send $north GET /weeks/$week/decisions
send $south GET /weeks/$week/decisions
send $center GET /weeks/$week/clashes | jq -c '.clashes[] | [.pair.customer, .from, .to]'
send $center GET /weeks/$week/schedule | jq -c .protected
```

Each reply is printed on its own line. These are the last four, though your dates will differ. North
may overrun until 03:30, so South's job is moved to its alternative.

```json
{"decisions":[{"job":"splice","status":"approved","starts_at":"2027-01-16T01:00:00.000Z"}]}
{"decisions":[{"job":"swap","status":"moved","starts_at":"2027-01-16T23:00:00.000Z"}]}
["bank","2027-01-16T03:00:00.000Z","2027-01-16T03:30:00.000Z"]
[{"customer":"bank","a":"leeds","b":"york","route":"fixed","carriers":["north","south"]}]
```

### If a carrier's plan will be late
The center can move a closing time, earlier or later, as often as it likes. The new time has to be
in the future, and no later than the week's start. Sealed plans stay as they are, and carriers see
the new time but not who was late. Once the closing time has come, a move gets 409 `closed`. If
nobody had sealed by then, cancel the week and open it afresh.

### If the center's password is stolen or lost
1. Restart with a `CENTER_NAME` that isn't the stolen account's or a carrier's, and a new
   `CENTER_PASSWORD`. That ends every other center account before any request is served, so their
   tokens and passwords get 401. A new password alone does nothing, since a start never changes one.
2. Check that the new account can log in and `GET /pairs`. If the name is a carrier's, as a thief
   could arrange, or the name or password can't be used, the server logs a warning and serves with
   the old account still good. Restart with others.
3. Keep the new name in the settings. A start with an ended name makes it a new account with that
   start's password, which may be the stolen one, and ends yours.
4. Go through the pairs, the open weeks and the carriers, since what the thief changed stays. Remove
   any carrier that they may have invited, even under a name that you know.

## Routes
A week's id is the UTC date on which it starts. A list that has a `next` goes on at `?from=NEXT`.

| Who | Route | What it does |
|-|-|-|
| Anyone | `POST /join` | Sets a `password`, given an invitation's `code`. |
| | `POST /login` | Gives a `token` for a `name` and a `password`. |
| Signed in | `PUT /password` | Changes `old_password` to `password`. |
| | `POST /logout` | Ends that token's session, and no other. |
| | `GET /sites` | Lists the sites. |
| | `GET /weeks`, `GET /weeks/:week` | Shows weeks, latest first. A `stage` is `open`, `checking` or `decided`. |
| A carrier | `PUT`, `GET`, `DELETE /weeks/:week/plan` | Seals, reads or withdraws its own plan. |
| | `GET /weeks/:week/decisions` | Gives each job's `status`: `approved`, `moved` or `held`. |
| The center | `POST`, `GET /carriers`, `DELETE /carriers/:id` | Invites, lists or removes carriers. |
| | `POST /sites` | Adds sites. |
| | `POST`, `GET /pairs`, `DELETE /pairs/:id` | Adds, lists or removes protected pairs. |
| | `POST /weeks`, `DELETE /weeks/:week` | Opens a week, or cancels one that has no plans, at any stage. |
| | `PUT /weeks/:week/closing` | Moves an open week's `closes_at`. |
| | `GET /weeks/:week/receipts` | Says who has sealed a plan, and which of today's carriers haven't. |
| | `GET /weeks/:week/clashes` | Lists when the requested times would cut a pair off, once the week has closed. |
| | `GET /weeks/:week/schedule` | Gives every decision, and which pairs had a sealed path, once the week is decided. |

The clashes are in order of `from`. Each is one entry for as long as it names the same pair and the
same jobs, even across pages.

## How a week is decided
Each end of a link is a listed site, or one of the plan's `junctions`, which are private to it. Jobs
and their alternatives go in order of preference. NOTES.md has the finer rules.

**A pair's `route` says which links it may use.** An `any` pair, which is the default, may use every
sealed link. A `fixed` pair may use only those whose `customers` name its customer, whoever owns
them, so the customer has to give its carriers the name that the center knows it by. The service
believes the names, so one that's left off can hide part of a route. The schedule shows which
`carriers` named each fixed pair's customer, so that the center can chase the others. Sealing
accepts any well-formed name, but made-up jobs can reveal, through their decisions, that a name is
protected.

**The cautious rule applies if any protected pair has no sealed path.** The missing line could run
anywhere, so in that week approved work never separates two listed sites that the sealed links join.
Only if that pair is fixed, the same also goes for its customer's links, counted by themselves. The
schedule lists the pair under `unprotected`, and the list of clashes leaves it out.

**A junction stays private even if the center later lists a site of that name,** and the center
isn't told. If the site is listed by the deadline, the cautious rule counts that junction as one
more site, and the carrier can seal again with it as a site. A route can still be hidden where it
leaves a plan at any other junction, as when an unsealed link, or another carrier's, ends there.

**No job is given a time that has passed,** which means that its minute was over when the week's
check began. That can happen if the server was down over the deadline. The job is decided over the
times that it has left, while the list of clashes goes by the requested ones. A time can still pass
during a slow check.

A held job's `reason` is the first of these that's true:
- `too_late` means that each time that it offered has passed.
- `only_path` means that by itself it would cut off a protected pair that has a sealed path.
- `clash` means that at each time left, it would cut off such a pair along with the approved work.
- `route_unknown` means that the cautious rule holds it.

## Limits
| What | At most |
|-|-|
| Carriers, sites and pairs | 50 carriers, 10,000 sites and 2,000 pairs |
| A plan | 2,000 links, 2,000 junctions, 100 jobs, and 10,000 entries in its links' `customers` |
| A job | 50 links and 7 alternatives |
| A page of weeks or clashes | 50 entries |
| The body of `PUT /weeks/:week/plan` | 2,097,152 bytes |
| The body of `POST /sites` | 1,048,576 bytes |
| The body of any other request | 65,536 bytes |

A larger body gets 413 `too_large`, and changes nothing.

**Close a week well before it starts.** Weeks are decided one at a time, and a contrived plan can
multiply any of these times.
- With no fixed pair, a week of the largest size took from seconds to two minutes to decide, and ten
  minutes when its jobs lasted for days.
- A week of 5,000 jobs and 2,000 fixed pairs, each with two circuits of five links, took from
  seconds to six minutes. One with longer routes and jobs of two days took twenty.
- Each entry that names a fixed pair's customer costs about as much as another link, so the largest
  week takes some ten times as long when all 500,000 of them do.
- A page of the largest week's clashes took up to two seconds.

**Every week's plans stay in memory.** The largest week takes about 35 MB, or 80 MB if its links
name as many customers as they may, and deciding or reporting on it can take 400 MB more. Once three
quarters of the memory limit (`STET_MEMORY`) is used, no week can be decided until the server is
restarted with more.

## What's proved, and what's tested
`stet prove --thorough` runs the proofs, and `stet test --thorough --scripts` runs the tests. The
largest week of fixed pairs takes minutes, so it's run by hand, from an empty folder:

    PROGRAM=PROJECT/tmp/main PORT=8080 URL=http://127.0.0.1:8080 \
      stet run PROJECT/slow/largest_fixed_week.stet

### What's proved
**A decided week is safe, and moves or holds nothing needlessly** (src/promises.stet, harms.stet).
- It takes in each sealed plan, and the pairs and sites that are stored as listed by the deadline.
  Each carrier that sealed gets one decision for each of its jobs, and nobody else gets any.
- No protected pair that has a sealed path ever loses every path that it may use, counting overruns.
  If some pair has none, the cautious rule is kept. So a carrier that seals nothing can't get a pair
  cut off, and nor can a junction that has a listed site's name.
- An approved job has its requested time, and a moved one has an alternative. Neither had passed by
  the saved time of checking, which was read from the clock.
- A job is moved or held only if each time that it preferred had passed, or would be unsafe with the
  other decisions as they are.
- `too_late` is given exactly when it's true, `only_path` and `clash` only when they are, and
  `route_unknown` only in a week under the cautious rule.

**No route or background job breaks these rules** (src/state_rules.stet, valid_state.stet).
- A plan is written only by its carrier, and removed only by it or once it's no longer a carrier. No
  plan changes after closing, and no saved decision ever changes.
- A stored plan is valid, its work ends within its week, and no two weeks overlap.
- Removing a carrier withdraws its plans from every week that still takes plans. If an overdue week
  keeps one, nobody is admitted until that week has closed.
- A week's start never changes, a week that has plans stays, and none is closed before its closing
  time. Only the center moves that time, before it comes, to between now and the week's start.

**Good requests are accepted,** once they've been read.
- A carrier's plan is accepted exactly when it's valid and in time, and is stored as it was sent.
- A move that keeps those rules is accepted and changes nothing else, unless it would put off a week
  that has a removed carrier's plan.
- A week is canceled exactly when it has no plans, and no plan, decision or other week changes.

**A carrier sees only its own,** on the seven routes that src/privacy.stet lists.
- It's shown just its own plan and decisions. Its replies depend on nothing else that's stored but
  the sites, the weeks and its membership.
- Its decisions hold only its own job ids, times that it offered, and one of the four reasons. They
  do depend on rivals' plans and on the pairs, so it can still learn from them (see NOTES.md).
- Apart from the store's test that a plan is valid, only the closing and the center's three reports
  can open others' plans or decisions, and they open no plan while its week is open.

### What's checked as it runs
The promises about a decided week rest on two checks at every closing. The planner's timetable is
checked for safety and for offered times, and the plans, pairs and sites that it came from are
compared with the stored ones. It's proved that the first accepts exactly the safe timetables, and
that whatever passes both keeps the promises. That they always pass is only tested. If one didn't,
nothing would be saved, and the week would stay `checking`.

Every change is also checked to see that only the center changes the sites, carriers and pairs, that
no site is removed, and that there aren't too many of each. That isn't proved.

### What's only tested
- Jobs move to make room for others, priority is followed, and the lot varies. A held job that had a
  time left is told the first of the reasons that's true.
- The center's reports are right, and show no links and no other names from them. It's proved that
  each clash that's found is real in its first minute, but not how long it lasts, which jobs it
  names, or that each is listed exactly once.
- Requests are read correctly and get the right refusals. A pair is saved with its route, and a site
  with the time of its listing. The check reads the clock as it begins.
- The handlers pass on the real caller and add nothing to a reply. No other route, such as those for
  accounts, gives away a plan, and nor does listing a site. Nothing from a plan is logged.
- A start ends the center's other accounts and no carrier's, even with a crash or a failing disk.
- A week closes promptly at the last time that was accepted for it, and loses nothing, even with a
  crash, a failing disk or a racing move. A canceled week's check doesn't disturb its replacement.
- A plan that's changed at the last moment gets a reply that matches what's then decided. One such
  request races the closing in hundreds of task orders, and three at once in about twenty.
- Older data opens. A pair from before routes is `any`, and a week that an earlier release closed is
  decided with the sites that it had listed.

Nothing shows that closing always finishes, or how soon. Nothing checks what a carrier might learn
from a slow reply, a week that stays `checking` for long, or a full disk.

### What the proofs assume
- The libraries for storage, sign-in and HTTP work as their authors say.
- Each sealed plan has all of its carrier's links, with the right customers, and a carrier that
  seals nothing keeps its links up. No other carrier's link and no pair really ends at a junction,
  unless it has a listed site's name. Otherwise approved work can cut a pair off.
- The data began on a new server, and only this program has changed it, since nothing checks it
  again as a whole. A week that an earlier release decided stays as it was, so it may break the
  cautious rule, or have given a job a time that had passed.
