# Confidential Maintenance Clashes

An HTTP service that compares rival carriers' sealed maintenance plans, and finds the nights when
their separate work would cut a shared customer off.

A neutral operations center lists the sites, says which pairs of them are protected, and opens each
week. Carriers seal their links and jobs until it closes. The service then approves each job, moves
it to one of its alternative times, or holds it with a reason. Each carrier hears only of its own.

## Running it

    stet build
    CENTER_NAME=center CENTER_PASSWORD='a long password' tmp/main

Those two settings make the center's account at the first start. `HOST` and `PORT` say where to
listen (127.0.0.1:8080), and `DATA` is the folder for its data (data/). Its files aren't encrypted,
so whoever runs the machine can read every plan.

This walks through a week, with curl, jq and GNU date. North and South each have one of a bank's two
lines, and want to work on them on the same night.

```sh
api=127.0.0.1:8080
send() { curl -s -X "$2" "$api$3" -H "Authorization: Bearer $1" ${4:+--json "$4"}; }
log_in() { curl -s $api/login --json '{"name":"'$1'","password":"a long password"}' | jq -r .token; }
admit() {
  code=$(send $center POST /carriers '{"name":"'$1'"}' | jq -r .code)
  curl -s $api/join --json '{"code":"'$code'","password":"a long password"}'
  log_in $1
}

center=$(log_in center); north=$(admit north); south=$(admit south)
send $center POST /sites '{"sites":["leeds","york"]}'
send $center POST /pairs '{"customer":"bank","a":"leeds","b":"york"}'

week=$(date -u -d '+7 days' +%F); soon=$(date -u -d '+30 seconds' +%FT%TZ)
send $center POST /weeks '{"starts_at":"'$week'T00:00:00Z","closes_at":"'$soon'"}'

send $north PUT /weeks/$week/plan '{
  "links": [{"id":"main","a":"leeds","b":"york"}],
  "jobs": [{"id":"splice","links":["main"],"starts_at":"'$week'T01:00:00Z",
            "minutes":120,"overrun_minutes":30}]}'
send $south PUT /weeks/$week/plan '{
  "junctions": ["hub"],
  "links": [{"id":"west","a":"leeds","b":"hub"}, {"id":"east","a":"hub","b":"york"}],
  "jobs": [{"id":"swap","links":["east"],"starts_at":"'$week'T03:00:00Z",
            "minutes":60,"overrun_minutes":15,"alternatives":["'$week'T23:00:00Z"]}]}'

sleep 32
send $north GET /weeks/$week/decisions  # approved for 01:00
send $south GET /weeks/$week/decisions  # moved to 23:00, since North may overrun until 03:30
send $center GET /weeks/$week/clashes   # the bank, from 03:00 to 03:30
```

## Routes
A week's id is the UTC date on which it starts. A list that has a `next` goes on at `?from=NEXT`.

| Who | Route | |
|-|-|-|
| Anyone | `POST /join`, `POST /login` | Use an invitation's `code` to set a `password`; get a token |
| Signed in | `PUT /password`, `POST /logout` | The first takes `old_password` and `password` |
| | `GET /sites`, `GET /weeks`, `GET /weeks/:week` | A week's `stage` is `open`, `checking` or `decided` |
| A carrier | `PUT`, `GET`, `DELETE /weeks/:week/plan` | Seal, read or withdraw its own plan |
| | `GET /weeks/:week/decisions` | Each job's `status`: `approved`, `moved` or `held` |
| The center | `POST`, `GET /carriers`, `DELETE /carriers/:id` | Invite, list and remove carriers |
| | `POST /sites` | Add sites |
| | `POST`, `GET /pairs`, `DELETE /pairs/:id` | The protected pairs |
| | `POST /weeks`, `DELETE /weeks/:week` | Open a week, or cancel an open one that has no plans |
| | `GET /weeks/:week/receipts` | Who has sealed a plan, and who hasn't |
| | `GET /weeks/:week/clashes` | Each stretch in which the requested times would cut a pair off |
| | `GET /weeks/:week/schedule` | Every decision, and the pairs that had no path to protect |

Each end of a link is a listed site, or one of the plan's `junctions`, which are private to it. Jobs
and alternatives go in order of preference. A held job's `reason` is `only_path` if it would cut a
pair off by itself, and `clash` if it would do so along with approved work at each time offered.

There may be 50 carriers, 10,000 sites and 2,000 pairs. A plan may have 2,000 links, 2,000 junctions
and 100 jobs, and a job 50 links and 7 alternatives. A week of that size took from seconds to two
minutes to decide, and ten minutes when its jobs lasted for days, so close it well before it starts.

## What's proved, and what's tested
**Checked at every closing:** at no minute does a protected pair that has a path lose every path,
counting overruns, and each job's time is one that it offered. It's proved that the check accepts
exactly the safe timetables, and that the planner returns none that hasn't passed it. Turning plans
into a network, and the timetable into decisions, is only tested, against a plain model.

**Proved of every route and background job:**
- A plan is written only by its carrier, and removed only by it or once it's no longer a carrier.
- No plan changes after closing, and a week's times never change.
- A saved decision never changes.

**Proved of reading:** a carrier's plan and decisions are read for a signed-in caller only under the
caller's own id. The only other ways in are the center's read of decisions, and one function that
opens all of a week's plans, and never while the week is open. The compiler keeps that function to
the closing and the center's two reports. What the replies and the log then show is only tested: a
held carrier gets the same bytes whichever of a rival's jobs it clashed with, and the center's
reports have no links.

**Only tested:** that a job is moved or held only if its better times aren't safe; that others move
to make room; the reasons; the list of clashes; taking turns; and that a crash or a failing disk at
closing loses nothing.
