import random
import ./plan { Link }

const first_week = Week { starts_at: Moment.epoch(), closes_at: Moment.epoch(), stage: :checking }

fn at(minute: Int) -> Moment { Moment.from_seconds(minute * 60) }

fn link(id: Name, a: Name, b: Name) -> Link { Link { id, a, b } }

fn job_on(link_id: Name, start: Int) -> Job {
  Job { id: "at-{start}", links: [link_id], starts_at: at(start), minutes: 60, overrun_minutes: 0 }
}

fn unsealed(plans: [Plan]) -> Unsealed {
  Unsealed {
    week: first_week,
    pairs: [Pair { customer: "bank", a: "york", b: "hull" }],
    entries: plans.map(plan => Entry { carrier_id: "id", carrier: "name", plan }),
  }
}

fn outcomes(plans: [Plan]) -> List<List<Outcome>> {
  unsealed(plans).decide().map(decisions => decisions.map(decision => decision.outcome))
}

test "a backup path may cross two carriers at a site, but not at junctions that share a name" {
  main = Plan { links: [link("line", "york", "hull")], jobs: [job_on("line", 0)] }
  west = Plan { links: [link("line", "york", "hub")], jobs: [] }
  east = Plan { links: [link("line", "hub", "hull")], jobs: [] }
  expect outcomes([main, west, east])[0] == [:approved(at(0))]

  (own_west, own_east) = (Plan { ..west, junctions: ["hub"] }, Plan { ..east, junctions: ["hub"] })
  expect outcomes([main, own_west, own_east])[0] == [:held(:only_path)]

  // The center may list a site after a carrier has sealed a junction of that name.
  expect outcomes([main, own_west, east])[0] == [:held(:only_path)]
}

test "one carrier's first job comes before another's second" {
  links: List<Link> = [link("line", "york", "hull")]
  long = Plan { links, jobs: [job_on("line", 0), job_on("line", 100)] }
  short = Plan { links, jobs: [job_on("line", 100)] }
  expect outcomes([long, short]) == [[:approved(at(0)), :held(:clash)], [:approved(at(100))]]
}

// The rest is a model that works on the plans and decisions as people see them, with no numbering.
fn random_plan(edit rng: random.Rng) -> Plan {
  var ends: List<Name> = ["york", "hull", "leeds", "hub"]
  var plan = Plan { junctions: ["hub"], links: [], jobs: [] }
  for i in 0..rng.between(1, 3) {
    rng.shuffle(edit ends)
    plan.links.push(link("link-{i}", ends[0], ends[1]))
  }

  for i in 0..rng.below(4) {
    start = rng.below(4)
    plan.jobs.push(Job {
      id: "job-{i}",
      links: [plan.links[rng.below(plan.links.size)].id],
      starts_at: at(start),
      minutes: rng.between(1, 3),
      overrun_minutes: rng.below(3),
      alternatives: List.filled_by(rng.below(3), later => at(start + 2 + later * 3)),
    })
  }

  plan
}

fn bank_is_connected(plans: [Plan], is_down: fn(Int, Link) -> Bool) -> Bool {
  var reached = Set<Text>.of(["york"])
  for _ in 0..6 {
    for carrier, plan in plans {
      for each_link in plan.links {
        ends = [each_link.a, each_link.b].map(end => end.replace("hub", "hub of {carrier}"))
        if not is_down(carrier, each_link) and ends.any(end => reached.has(end)) {
          reached.extend(ends)
        }
      }
    }
  }

  reached.has("hull")
}

test "the decisions never cut the customer off, and use only offered times" (seed: Int) {
  var rng = random.new(seed)
  plans = List.filled_by(3, _ => random_plan(edit rng))
  decisions = unsealed(plans).decide()
  var outages = List<(Int, Text, Moment, Moment)>()
  for carrier, plan in plans {
    expect decisions[carrier].map(decision => decision.job) == plan.jobs.map(job => job.id)
    for i, job in plan.jobs {
      start = match decisions[carrier][i].outcome {
        :approved(start) => {
          expect start == job.starts_at
          start
        }
        :moved(start) => {
          expect job.alternatives.has(start)
          start
        }
        :held(_) => continue
      }

      outages.push((carrier, job.links[0], start, start + 1m * (job.minutes + job.overrun_minutes)))
    }
  }

  for minute in 0..15 {
    is_connected = bank_is_connected(plans, (carrier, down) => {
      outages.any(
        ((owner, id, from, to)) => owner == carrier and id == down.id and from <= at(minute) < to
      )
    })

    expect is_connected == bank_is_connected(plans, (_, _) => false)
  }
}
