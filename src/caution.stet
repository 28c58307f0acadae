// The cautious rule, for a week in which some protected pair has no sealed path. The missing line
// could run between any listed sites, so no two that the sealed links join may be separated.
import ./clashes { Finder, Search }
import ./decision { Reason }
import ./network { components, Ends }
import ./planner { Schedule }
import ./workload { Workload }

// The workload to give the planner. Under the cautious rule it has more pairs, so a time that would
// break the rule is unsafe like any other. `sites` are the nodes that aren't junctions.
pub fn to_plan(finder: Finder, sites: [Size]) -> Workload {
  workload = finder.workload
  if finder.unprotected.is_empty() { return workload }
  Workload { ..workload, pairs: workload.pairs + site_pairs(workload, sites) }
}

// Pairs each site with the first that it's joined to. While those stay joined, so do all the rest.
fn site_pairs(workload: Workload, sites: [Size]) -> List<Ends> {
  labels = components(workload.node_count, workload.links, List.filled(workload.links.size, false))
  var firsts = Map<Size, Size>(), pairs = List<Ends>()
  for site in sites {
    first = firsts.get_or_insert(labels[site], site)
    pairs.push(Ends { a: first, b: site })
  }

  pairs
}

// Why a job was held. The finder knows only of the protected pairs, and the schedule is for the
// workload that `to_plan` made from it.
pub fn reason_for(finder: Finder, schedule: Schedule, job: Size) -> Reason {
  if finder.unprotected.is_empty() {
    return if schedule.cuts_alone[job] { :only_path } else { :clash }
  }

  if schedule.cuts_alone[job] and finder.cuts_alone(job) { return :only_path }

  work = finder.workload.jobs[job]
  var timetable = copy schedule.timetable
  for start in work.starts {
    timetable[job] = start
    found = finder.find(timetable, Search { from: start, to: work.end(start), limit: 1 })
    if found.clashes.is_empty() { return :route_unknown }
  }

  :clash
}
