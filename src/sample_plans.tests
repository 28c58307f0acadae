// Jobs, plans and weeks for the tests.
import json
import time
import ./names { Name }
import ./plan { Job, Link, Plan }
import ./pool { Entry, Unsealed }
import ./state { Pair }
import ./week { Week }

// Two hours of work on the link "line", which may overrun by half an hour. A time such as
// "09T01:00" is in March 2027.
pub fn job(id: Str, starts_at: Str, alternatives: [Str] = []) -> Job {
  Job {
    id,
    links: ["line"],
    starts_at: in_march(starts_at),
    minutes: 120,
    overrun_minutes: 30,
    alternatives: alternatives.map(in_march),
  }
}

// Work on the link "line" that has no overrun.
pub fn plain_job(
  id: Str,
  starts_at: Moment,
  minutes: Int,
  take alternatives: List<Moment> = [],
) -> Job {
  Job { id, links: ["line"], starts_at, minutes, overrun_minutes: 0, alternatives }
}

pub fn in_march(when: Str) -> Moment { time.parse("2027-03-{when}:00Z") else panic("a bad time") }

// Two links from leeds to york, by way of the carrier's own junction. The first is "line".
pub fn hub_plan(carrier: Str, take jobs: List<Job>, customers: [Name] = []) -> Text {
  links: List<Link> = [
    Link { id: "line", a: "leeds", b: "hub", customers },
    Link { id: "{carrier}-spur", a: "hub", b: "york", customers },
  ]
  json.encode(Plan { junctions: ["hub"], links, jobs })
}

// One link, "line", straight from one site to another.
pub fn direct_plan(a: Name, b: Name, take jobs: List<Job>, customers: [Name] = []) -> Text {
  json.encode(Plan { links: [Link { id: "line", a, b, customers }], jobs })
}

// One of the bank's lines from leeds to york.
pub fn bank_line(take jobs: List<Job>) -> Text { direct_plan("leeds", "york", jobs, ["bank"]) }

// North's, South's and East's plans for the night of that day in March. Each has a line from leeds
// to york. North's carries the bank, and East's the shop.
pub fn three_lines(date: Str, south_customer: Name = "bank") -> List<(Text, Text)> {
  swap = job("swap", "{date}T01:00", ["{date}T03:30"])
  [
    ("north", direct_plan("leeds", "york", [job("splice", "{date}T01:00")], ["bank"])),
    ("south", direct_plan("leeds", "york", [swap], [south_customer])),
    ("east", direct_plan("leeds", "york", [], ["shop"])),
  ]
}

// A closed week that starts at the epoch, for the tests that don't run the server.
pub fn closed_week(pairs: [Pair], sites: [Name], plans: [Plan]) -> Unsealed {
  Unsealed {
    week: Week { starts_at: Moment.epoch(), closes_at: Moment.epoch(), stage: :checking },
    pairs,
    sites,
    entries: plans.map(plan => Entry { carrier_id: "id", carrier: "name", plan }),
  }
}

// That many minutes into such a week.
pub fn at(minute: Int) -> Moment { Moment.from_seconds(minute * 60) }
