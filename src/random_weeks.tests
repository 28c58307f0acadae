// Decides small random weeks, and has the model judge the decisions.
import random
import ./decision { Outcome, Reason }
import ./names { Name }
import ./plan { Job, Link, Plan }
import ./plans_model {
  approved_outages, cuts_anyone_off, every_two_sites, is_unsafe, Outage, sites, times_left,
}
import ./pool { Unsealed }
import ./sample_plans { at, closed_week }
import ./state { Pair, Route }

const customers: List<Name> = ["bank", "shop", "mill"]

// With fixed routes, links name customers and most pairs are fixed, though none is the mill's.
//
// "hub" is a site too, so it means the site in any plan that has no junction of that name. In half
// of the weeks it's left off the list, so that those junctions are ordinary ones.
fn random_week(seed: Int, has_fixed_routes: Bool) -> Unsealed {
  var rng = random.new(seed), ends = copy sites
  pairs = List.filled_by(rng.between(1, 3), _ => {
    rng.shuffle(edit ends)
    route: Route = if has_fixed_routes and rng.below(4) > 0 { :fixed } else { :any }
    Pair { customer: customers[rng.below(2)], a: ends[0], b: ends[1], route }
  })

  plans = List.filled_by(rng.between(2, 4), _ => random_plan(edit rng, has_fixed_routes))
  closed_week(pairs, sites[..rng.between(3, 4)], plans)
}

fn random_plan(edit rng: random.Rng, names_customers: Bool) -> Plan {
  var ends = copy sites
  var plan = Plan { junctions: if rng.below(3) == 0 { [] } else { ["hub"] }, links: [], jobs: [] }
  for i in 0..rng.between(1, 4) {
    rng.shuffle(edit ends)
    var link = Link { id: "link-{i}", a: ends[0], b: ends[1] }
    for name in customers {
      if names_customers and rng.below(3) > 0 { link.customers.push(name) }
    }

    plan.links.push(link)
  }

  for i in 0..rng.below(4) {
    start = rng.below(4)
    plan.jobs.push(Job {
      id: "job-{i}",
      links: List<Name>.filled_by(
        rng.between(1, 3),
        _ => plan.links[rng.below(plan.links.size)].id,
      ),
      starts_at: at(start),
      minutes: rng.between(1, 3),
      overrun_minutes: rng.below(3),
      alternatives: List.filled_by(rng.below(3), later => at(start + 2 + later * 3)),
    })
  }

  plan
}

fn check_time(seed: Int, is_late: Bool) -> Moment {
  if is_late { at(1) + 30s * seed.floor_mod(7) } else { at(0) }
}

test "the decisions never cut a customer off, and use only offered times that haven't passed" (
  seed: Int,
) {
  unsealed = random_week(seed, has_fixed_routes: each(false, true))
  checked_at = check_time(seed, is_late: each(false, true))
  decisions = unsealed.decide(checked_at)
  for carrier, entry in unsealed.entries {
    expect decisions[carrier].map(decision => decision.job) == entry.plan.jobs.map(job => job.id)
    for i, job in entry.plan.jobs {
      match decisions[carrier][i].outcome {
        :approved(start) => expect start == job.starts_at and times_left(checked_at, job).has(start)
        :moved(start) =>
          expect job.alternatives.has(start) and times_left(checked_at, job).has(start)
        :held(_) => {}
      }
    }
  }

  expect not cuts_anyone_off(unsealed, approved_outages(unsealed, decisions))
  expect not is_unsafe(unsealed, approved_outages(unsealed, decisions))
}

// Each pair in turn is the only one, or the work that's held for the others would often shield it.
test "no customer is cut off, whichever carriers keep their links to themselves" (seed: Int) {
  week = Unsealed { ..random_week(seed, has_fixed_routes: true), sites }
  for pair in every_two_sites("bank", each(Route.all)) {
    whole = Unsealed { ..week, pairs: [pair] }
    for sealing in 1..whole.entries.size {
      unsealed = Unsealed { ..whole, entries: whole.entries[..sealing] }
      expect not cuts_anyone_off(whole, approved_outages(unsealed, unsealed.decide(at(0))))
    }
  }
}

// In the real network, any of the junctions called "hub" may be the site of that name.
test "no customer is cut off, whichever junctions are really sites" (seed: Int) {
  week = Unsealed { ..random_week(seed, has_fixed_routes: true), sites }
  var rng = random.new(seed)
  for pair in every_two_sites("bank", each(Route.all)) {
    var whole = Unsealed { ..week, pairs: [pair] }
    unsealed = Unsealed { ..whole, entries: whole.entries[..rng.between(1, whole.entries.size)] }
    for edit entry in whole.entries {
      if rng.below(3) > 0 { entry.plan.junctions = [] }
    }

    expect not cuts_anyone_off(whole, approved_outages(unsealed, unsealed.decide(at(0))))
  }
}

test "a job is moved or held only if its better times have passed or would cut a customer off" (
  seed: Int,
) {
  unsealed = random_week(seed, has_fixed_routes: each(false, true))
  checked_at = check_time(seed, is_late: each(false, true))
  decisions = unsealed.decide(checked_at)
  outages = approved_outages(unsealed, decisions)
  for carrier, entry in unsealed.entries {
    for i, job in entry.plan.jobs {
      outcome = decisions[carrier][i].outcome
      times = times_left(checked_at, job)
      expect (outcome == :held(:too_late)) == times.is_empty()
      if times.is_empty() { continue }

      alone = Outage { carrier, job, start: job.starts_at }
      expect (outcome == :held(:only_path)) == cuts_anyone_off(unsealed, [alone])

      others = outages.filter(outage => outage.carrier != carrier or outage.job.id != job.id)
      for start in times {
        if outcome == :approved(start) or outcome == :moved(start) { break }
        expect is_unsafe(unsealed, others + [Outage { carrier, job, start }])
      }

      if outcome is :held(reason) and reason is not :only_path {
        always_clashes =
          times.all(start => cuts_anyone_off(unsealed, others + [Outage { carrier, job, start }]))
        expect reason == if always_clashes { :clash } else { :route_unknown }
      }
    }
  }
}

test "names on links change nothing in a week that has no fixed pair" (seed: Int) {
  var named = random_week(seed, has_fixed_routes: true)
  for edit pair in named.pairs { pair.route = :any }
  var plain = copy named
  for edit entry in plain.entries {
    for edit link in entry.plan.links { link.customers = [] }
  }

  expect named.decide(at(0)) == plain.decide(at(0))
}

test "the random weeks have every kind of decision" {
  has_fixed_routes = each(false, true)
  var found = List<Outcome>()
  for seed in 0..50 {
    checked_at = check_time(seed, is_late: seed % 3 == 0)
    for own in random_week(seed, has_fixed_routes).decide(checked_at) {
      found += own.map(decision => decision.outcome)
    }
  }

  expect found.any(outcome => outcome is :approved(_))
    and found.any(outcome => outcome is :moved(_))
  expect Reason.all.all(reason => found.has(:held(reason)))
}
