// Why each clash that's found is real. That none is missed isn't proved, since safety.stet checks
// each timetable by itself.
part of clashes

// The pair has a path, and loses it in that minute.
pub spec fn is_cut_off(workload: Workload, timetable: Timetable, minute: Int, p: Size) -> Bool {
  workload.pairs.get(p) is some(pair)
    and safety.has_path(workload, pair)
    and not safety.keeps_path(workload, timetable, minute, pair)
}

// Whether the list has just those of the first `count` pairs that have no path.
spec fn lists_pathless(listed: [Size], workload: Workload, count: Int) -> Bool {
  (every id in listed { id < count }) and every id, pair in workload.pairs {
    if id < count { listed.has(id) == not safety.has_path(workload, pair) }
  }
}

spec fn lists_users(jobs_by_link: [List<Size>], workload: Workload) -> Bool {
  every link, jobs in jobs_by_link {
    every j in jobs { workload.jobs.get(j) is some(job) and job.links.has(link) }
  }
}

spec fn Finder.has_job_on(self, link: Size, is_wanted: fn(Size) -> Bool) -> Bool {
  @workload.originals.get(link) is some(original)
    and @jobs_by_link.get(original) is some(jobs)
    and any job in jobs { is_wanted(job) }
}

spec fn are_spans(spans: [Span], workload: Workload, timetable: Timetable) -> Bool {
  spans.size == workload.jobs.size
    and every j, span in spans { is_span(span, workload.jobs[j], timetable.get(j)) }
}

spec fn is_span(span: Span, job: Work, given: Minutes??) -> Bool {
  if given is some(some(start)) {
    span.from == start and span.to == start + job.duration + job.overrun
  } else {
    span == idle
  }
}

// No job starts between one bound and the next.
spec fn are_stretches(bounds: [Int], spans: [Span]) -> Bool {
  (every bound in bounds { bound >= 0 }) and every i in 1..bounds.size {
    every span in spans { not (bounds[i - 1] < span.from < bounds[i]) }
  }
}

// If all of the graph's links are down, then each of its pairs whose ends are apart is cut off.
proof fn apart_is_cut_off(
  graph: Graph,
  workload: Workload,
  timetable: Timetable,
  minute: Int,
  p: Int,
) {
  require graph.stands_for(workload) and 0 <= p < graph.pairs.size
  require graph.pairs[p].a != graph.pairs[p].b
  require every link in graph.link_ids { safety.may_be_down(workload, timetable, minute, link) }
  claim not safety.keeps_path(workload, timetable, minute, workload.pairs[graph.pair_ids[p]])

  // The merged nodes are a split that no working link crosses. The prover can do without these
  // steps, but they're the argument.
  sides: List<Size> = graph.nodes
  prove not same_side(sides, workload.pairs[graph.pair_ids[p]])
  prove every i, link in workload.links {
    safety.may_be_down(workload, timetable, minute, i) or same_side(sides, link)
  }
}

// Whenever such a job starts, all of the graph's links go down.
proof fn alone_is_hopeless(graph: Graph, workload: Workload, j: Size) {
  require graph.stands_for(workload) and graph.pairs.first() is some(pair) and pair.a != pair.b
  require every link in graph.link_ids {
    workload.originals.get(link) is some(original)
      and workload.jobs.get(j) is some(job)
      and job.links.has(original)
  }

  claim safety.is_hopeless(workload, j)

  prove every timetable: Timetable {
    if timetable.get(j) is some(some(start)) { not safety.is_safe_at(workload, timetable, start) }
  } by {
    if timetable.get(j) is some(some(start)) {
      // The prover can do without this step, but it's the reason why the job is hopeless.
      apart_is_cut_off(graph, workload, timetable, start, 0)
    }
  }
}
