// The cautious rule, for a week in which some protected pair has no sealed path. The missing line
// could run between any listed sites, so no two that the sealed links join may be separated.
import ./clashes { Finder, Search }
import ./decision { Reason }
import ./network { components, Ends }
import ./planner { Schedule }
import ./safety
import ./workload { Minutes, Workload }

pub spec fn has_unknown_route(workload: Workload) -> Bool {
  any pair in workload.pairs { not safety.has_path(workload, pair) }
}

pub spec fn keeps_sites_joined(
  workload: Workload,
  sites: [Size],
  timetable: [Minutes?],
  minute: Int,
) -> Bool {
  every a in sites {
    every b in sites {
      if safety.has_path(workload, Ends { a, b }) {
        safety.keeps_path(workload, timetable, minute, Ends { a, b })
      }
    }
  }
}

// Whether what's safe for `planned` is just what's safe for the workload under the rule.
pub spec fn applies_rule(planned: Workload, workload: Workload, sites: [Size]) -> Bool {
  planned.jobs == workload.jobs and every timetable: List<Minutes?> {
    every minute: Int {
      safety.is_safe_at(planned, timetable, minute)
        == (safety.is_safe_at(workload, timetable, minute)
          and if has_unknown_route(workload) {
            keeps_sites_joined(workload, sites, timetable, minute)
          })
    }
  }
}

// The workload to give the planner. Under the cautious rule it has more pairs, so a time that would
// break the rule is unsafe like any other. `sites` are the nodes that aren't junctions.
pub fn to_plan(finder: Finder, sites: [Size]) -> Workload {
  claim applies_rule(result, finder.workload, sites)
  claim if not has_unknown_route(finder.workload) { result == finder.workload }

  workload = finder.workload
  if finder.unprotected.is_empty() { return workload }
  Workload { ..workload, pairs: workload.pairs + site_pairs(workload, sites) }
}

// Pairs each site with the first that it's joined to. While those stay joined, so do all the rest.
fn site_pairs(workload: Workload, sites: [Size]) -> List<Ends> {
  claim are_site_pairs(result, workload, sites)

  labels = components(workload.node_count, workload.links, List.filled(workload.links.size, false))
  var firsts = Map<Size, Size>(), pairs = List<Ends>()
  for i, site in sites {
    invariant every label: Size {
      if firsts.get(label) is some(first) { sites.has(first) and labels.get(first) == label }
    }

    invariant pairs.size == i and every done in 0..i {
      pairs[done].b == sites[done]
        and labels.get(sites[done]) is some(label)
        and firsts.get(label) == pairs[done].a
    }

    first = firsts.get_or_insert(labels[site], site)
    pairs.push(Ends { a: first, b: site })
  }

  pairs
}

spec fn are_site_pairs(pairs: [Ends], workload: Workload, sites: [Size]) -> Bool {
  pairs.size == sites.size and every i, pair in pairs {
    pair.b == sites[i]
      and sites.has(pair.a)
      and safety.has_path(workload, pair)
      and every other in pairs {
        if safety.has_path(workload, Ends { a: pair.b, b: other.b }) { other.a == pair.a }
      }
  }
}

pub spec fn is_true(reason: Reason, workload: Workload, timetable: [Minutes?], j: Size) -> Bool {
  match reason {
    :only_path => safety.is_hopeless(workload, j)
    :clash => safety.has_best_time(workload, timetable, j)
    :route_unknown => has_unknown_route(workload)
  }
}

// Why a job was held. The finder knows only of the protected pairs, and the schedule is for the
// workload that `to_plan` made from it.
pub fn reason_for(finder: Finder, schedule: Schedule, job: Size) -> Reason {
  proved require finder.workload.takes_time(job)
  proved require if not has_unknown_route(finder.workload) {
    safety.has_best_time(finder.workload, schedule.timetable, job)
      and if schedule.cuts_alone.get(job) == true { safety.is_hopeless(finder.workload, job) }
  }

  claim is_true(result, finder.workload, schedule.timetable, job)

  if finder.unprotected.is_empty() {
    return if schedule.cuts_alone[job] { :only_path } else { :clash }
  }

  if schedule.cuts_alone[job] and finder.cuts_alone(job) { return :only_path }
  is_clash = finder.workload.jobs[job].starts.all(
    start => clashes_at(finder, schedule.timetable, job, start)
  )
  if is_clash { :clash } else { :route_unknown }
}

// Whether a protected pair would be cut off while the job is under way, if it had this time.
fn clashes_at(finder: Finder, timetable: [Minutes?], job: Size, start: Minutes) -> Bool {
  claim if result {
    job < timetable.size
      and not safety.is_safe(finder.workload, timetable.with_item_at(job, some(start)))
  }

  var tried = copy timetable
  tried[job] = start
  search = Search { from: start, to: finder.workload.jobs[job].end(start), limit: 1 }
  finder.find(tried, search).clashes.first() is not none
}
