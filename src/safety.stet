// What it means for a timetable to be safe, and the check that each one has to pass. The check
// knows nothing of how a timetable was found, so keep the planner's shortcuts out of it.
import ./network { components, Ends, same_side }
import ./workload { Minutes, Timetable, Workload }

// At no minute does a protected pair lose every path, unless it had none to lose.
pub spec fn is_safe(workload: Workload, timetable: Timetable) -> Bool {
  every minute: Int { is_safe_at(workload, timetable, minute) }
}

pub spec fn is_safe_at(workload: Workload, timetable: Timetable, minute: Int) -> Bool {
  every pair in workload.pairs {
    if has_path(workload, pair) { keeps_path(workload, timetable, minute, pair) }
  }
}

// However the nodes are split up, if no link joins two sides then the pair is on one side.
pub spec fn has_path(workload: Workload, pair: Ends) -> Bool {
  every sides: List<Size> {
    if every link in workload.links { same_side(sides, link) } { same_side(sides, pair) }
  }
}

// The same, with only the links that are working in that minute.
pub spec fn keeps_path(workload: Workload, timetable: Timetable, minute: Int, pair: Ends) -> Bool {
  every sides: List<Size> {
    if every i, link in workload.links {
      may_be_down(workload, timetable, minute, i) or same_side(sides, link)
    } {
      same_side(sides, pair)
    }
  }
}

pub spec fn may_be_down(workload: Workload, timetable: Timetable, minute: Int, link: Int) -> Bool {
  workload.originals.get(link) is some(original)
    and is_worked_on(workload, timetable, minute, original)
}

pub spec fn is_worked_on(workload: Workload, timetable: Timetable, minute: Int, link: Int) -> Bool {
  any j, job in workload.jobs {
    timetable.get(j) is some(some(start))
      and start <= minute < start + job.duration + job.overrun
      and job.links.any(each => each == link)
  }
}

// Each time that the job likes better than its own would be unsafe, with the others where they are.
// If it's held, that's every time that it offered.
pub spec fn has_best_time(workload: Workload, timetable: Timetable, j: Size) -> Bool {
  workload.jobs.get(j) is some(job) and j < timetable.size and every i, start in job.offers() {
    (any better in 0..i + 1 { timetable[j] == job.offers()[better] })
      or not is_safe(workload, timetable.with_item_at(j, some(start)))
  }
}

// No timetable in which the job goes ahead is safe.
pub spec fn is_hopeless(workload: Workload, j: Size) -> Bool {
  every timetable: Timetable {
    if timetable.get(j) is some(some(_)) { not is_safe(workload, timetable) }
  }
}

pub fn passes(workload: Workload, timetable: Timetable) -> Bool {
  proved require timetable.size == workload.jobs.size
  claim result == is_safe(workload, timetable)

  usual = components(workload.node_count, workload.links, List.filled(workload.links.size, false))

  // Links only go down when a job starts, so those are the worst minutes.
  var checked = Set<Int>()
  for entry in timetable {
    invariant every minute in checked { is_safe_at(workload, timetable, minute) }

    start = entry else continue
    if checked.has(start) { continue }
    if not passes_at(workload, timetable, start, usual) { return false }
    checked.add(start)
  }

  prove every minute: Int { is_safe_at(workload, timetable, minute) } by {
    starts_are_worst(workload, timetable, minute)
  }

  true
}

fn passes_at(workload: Workload, timetable: Timetable, minute: Int, usual: [Size]) -> Bool {
  proved require timetable.size == workload.jobs.size and usual.size == workload.node_count
  proved require every pair in workload.pairs { same_side(usual, pair) == has_path(workload, pair) }
  claim result == is_safe_at(workload, timetable, minute)

  labels = components(workload.node_count, workload.links, links_down(workload, timetable, minute))
  workload.pairs.all(pair => usual[pair.a] != usual[pair.b] or labels[pair.a] == labels[pair.b])
}

fn links_down(workload: Workload, timetable: Timetable, minute: Int) -> List<Bool> {
  proved require timetable.size == workload.jobs.size
  claim result.size == workload.links.size
  claim every link, is_down in result { is_down == may_be_down(workload, timetable, minute, link) }

  worked_on = links_worked_on(workload, timetable, minute)
  workload.originals.map(original => worked_on[original])
}

fn links_worked_on(workload: Workload, timetable: Timetable, minute: Int) -> List<Bool> {
  proved require timetable.size == workload.jobs.size
  claim result.size == workload.links.size
  claim every link, is_down in result { is_down == is_worked_on(workload, timetable, minute, link) }

  var is_down = List.filled(workload.links.size, false)
  for j, job in workload.jobs {
    if timetable[j] is some(start) and start <= minute < job.end(start) {
      for link in job.links { is_down[link] = true }
    }
  }

  is_down
}

// Every job that's under way in a minute was already under way at the last start before it.
proof fn starts_are_worst(workload: Workload, timetable: Timetable, minute: Int) {
  require timetable.size == workload.jobs.size
  require every entry in timetable {
    if entry is some(start) { is_safe_at(workload, timetable, start) }
  }

  claim is_safe_at(workload, timetable, minute)
  decreases max(minute + 1, 0)

  // If no job starts in this minute, then no link is down that wasn't down a minute before.
  is_a_start = any entry in timetable { entry is some(start) and start == minute }
  if minute >= 0 and not is_a_start { starts_are_worst(workload, timetable, minute - 1) }
}
