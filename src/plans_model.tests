// A slow, plain model that works on the plans and decisions as people see them, with no numbering.
// It shares only types with the program. model.tests has one for the numbered workload.
import ./decision { Decision }
import ./names { Name }
import ./plan { Job, Link }
import ./pool { Unsealed }
import ./sample_plans { at }
import ./state { Pair, Route }

// A week that it's given has no other sites, and all of its jobs are over by that minute.
pub const sites: List<Name> = ["york", "hull", "leeds", "hub"]
const last_minute = 15

pub data Outage { carrier: Int, job: Job, start: Moment }

fn Outage.takes_down(self, carrier: Int, line: Link, moment: Moment) -> Bool {
  @carrier == carrier
    and @job.links.has(line.id)
    and @start <= moment < @start + 1m * (@job.minutes + @job.overrun_minutes)
}

fn is_connected(unsealed: Unsealed, pair: Pair, is_down: fn(Int, Link) -> Bool) -> Bool {
  var reached = Set<Text>.of([pair.a]), earlier_size = 0
  while reached.size > earlier_size {
    earlier_size = reached.size
    for carrier, entry in unsealed.entries {
      for line in entry.plan.links {
        if is_down(carrier, line) { continue }
        if pair.route is :fixed and not line.customers.has(pair.customer) { continue }
        ends = [line.a, line.b].map(end => {
          if entry.plan.junctions.has(end) { "{end}-of-{carrier}" } else { "{end}" }
        })

        if ends.any(end => reached.has(end)) { reached.extend(ends) }
      }
    }
  }

  reached.has(pair.b)
}

pub fn cuts_anyone_off(unsealed: Unsealed, outages: [Outage]) -> Bool {
  for pair in unsealed.pairs {
    if not is_connected(unsealed, pair, (_, _) => false) { continue }
    for minute in 0..last_minute {
      is_served = is_connected(unsealed, pair, (carrier, line) => {
        outages.any(outage => outage.takes_down(carrier, line, at(minute)))
      })

      if not is_served { return true }
    }
  }

  false
}

// If any pair has no sealed path, every two sites are treated as a protected pair. If it's fixed,
// they're also treated as a fixed pair of its customer's. Each junction that has a listed name is
// one more site.
pub fn is_unsafe(unsealed: Unsealed, outages: [Outage]) -> Bool {
  var pairs = copy unsealed.pairs, places = copy sites
  for carrier, entry in unsealed.entries {
    for name in entry.plan.junctions {
      if unsealed.sites.has(name) { places.push("{name}-of-{carrier}") }
    }
  }

  for pair in unsealed.pairs {
    if is_connected(unsealed, pair, (_, _) => false) { continue }
    for sites_pair in every_two_sites("anyone", :any, places) { pairs.push_unique(sites_pair) }
    if pair.route is :fixed { pairs += every_two_sites(pair.customer, :fixed, places) }
  }

  cuts_anyone_off(Unsealed { ..unsealed, pairs }, outages)
}

pub fn every_two_sites(customer: Name, route: Route, among: [Name] = sites) -> List<Pair> {
  among.flat_map(a => among.filter(b => a < b).map(b => Pair { customer, a, b, route }))
}

pub fn approved_outages(unsealed: Unsealed, decisions: [List<Decision>]) -> List<Outage> {
  var outages = List<Outage>()
  for carrier, entry in unsealed.entries {
    for i, job in entry.plan.jobs {
      match decisions[carrier][i].outcome {
        :approved(start) | :moved(start) => outages.push(Outage { carrier, job, start })
        :held(_) => {}
      }
    }
  }

  outages
}

pub fn times_left(checked_at: Moment, job: Job) -> List<Moment> {
  this_minute = checked_at.round_down(1m)
  ([job.starts_at] + job.alternatives).filter(time => time >= this_minute)
}
