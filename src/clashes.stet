// Finds the clashes in a timetable, which are the times when a protected pair loses every path. The
// planner asks for a job's first clash, and the center for a list. One search answers both.
part clashes_search, clashes_list, clashes_proof

import ./graph { are_merged, Graph }
import ./network { components, Ends, same_side }
import ./safety
import ./workload { Minutes, minutes_per_week, Timetable, Work, Workload }

pub type Finder {
  pub readonly workload: Workload,
  pub readonly unprotected: List<Size>,  // the pairs that have no path even with no work under way
  jobs_by_link: List<List<Size>>,
  graph: Graph,  // It has only the links that some job takes down.
}
  claim @graph.stands_for(@workload) and lists_users(@jobs_by_link, @workload)
  claim lists_pathless(@unprotected, @workload, @workload.pairs.size)
  claim @unprotected.is_empty()
    == every pair in @workload.pairs { safety.has_path(@workload, pair) }

pub fn Finder.new(take workload: Workload) -> Finder {
  claim result.workload == old workload

  Workload { node_count, links, originals, pairs, jobs } = workload
  var jobs_by_link = List.filled(links.size, List<Size>())
  for j, job in jobs {
    invariant lists_users(jobs_by_link, workload)

    for link in job.links { jobs_by_link[link].push(j) }
  }

  usual = components(node_count, links, List.filled(links.size, false))
  var whole = Graph { node_count, links, link_ids: List<Size>.filled_by(links.size, i => i) }
  whole.nodes = proof_only(range_list(0, node_count).map(node => Size(node)))

  prove every i in 0..links.size { whole.link_ids[i] == i and whole.link_ids.has(i) }
  var unprotected = List<Size>()
  for id, pair in pairs {
    invariant are_merged(whole.pairs, whole.pair_ids, pairs, whole.nodes)
    invariant lists_pathless(unprotected, workload, id)
    invariant unprotected.is_empty()
      == every done in 0..id { safety.has_path(workload, pairs[done]) }

    if usual[pair.a] == usual[pair.b] {
      whole.pairs.push(pair)
      whole.pair_ids.push(id)
    } else {
      unprotected.push(id)
    }
  }

  graph = whole.merged(originals.map(original => not jobs_by_link[original].is_empty()))
  Finder { workload, unprotected, jobs_by_link, graph }
}

// In this minute, `jobs` are enough to cut the pair off, and they're the ones on the cut that's
// nearest to its first site.
pub data FirstClash { minute: Int, pair: Size, jobs: List<Size> }

// `steps` is roughly the work that it took.
pub data Found { clash: FirstClash? = none, steps: Int = 0 }

// Looks for the first clash, in order of time and then of pair, while this job is under way.
pub fn Finder.first_clash(self, timetable: Timetable, job: Size) -> Found {
  claim if result.clash is some(clash) {
    is_cut_off(@workload, timetable, clash.minute, clash.pair)
  }

  from = timetable[job] else return Found {}
  (spans, bounds) = @stretches(timetable, Span { from, to: @workload.jobs[job].end(from) })
  var first = First {}
  steps = @search(@graph, proof_only(timetable), spans, bounds, edit first)
  Found { clash: first.clash, steps: spans.size + steps }
}

data First { clash: FirstClash? = none }

First is Goal {
  spec fn has_noted(self, minute: Int, pair: Size) -> Bool {
    @clash is some(clash) and clash.minute == minute and clash.pair == pair
  }

  fn is_met(self) -> Bool { @clash is not none }

  fn note(edit self, finder: Finder, left: Graph, stretch: Span, spans: [Span]) {
    jobs = finder.jobs_during(stretch, left.nearest_cut(left.pairs[0], left.exits()), spans)
    @clash = FirstClash { minute: stretch.from, pair: left.pair_ids[0], jobs }
  }
}

// Whether the job cuts a pair off by itself, in which case no time is safe for it.
pub fn Finder.cuts_alone(self, job: Size) -> Bool {
  claim if result { safety.is_hopeless(@workload, job) }

  left = @graph.merged(@are_down(@graph.link_ids, other => other == job))
  if left.pairs.is_empty() { return false }

  proof alone_is_hopeless(left, @workload, job)
  true
}

fn Finder.jobs_on(self, link: Size) -> [Size] { @jobs_by_link[@workload.originals[link]] }

// Whether each of these links has a job that's at work. A trunk may have thousands of copies, which
// are next to each other, so its jobs are only gone through for the first.
fn Finder.are_down(self, links: [Size], is_at_work: fn(Size) -> Bool) -> List<Bool> {
  claim result.size == links.size
  claim every i, link in links { result[i] == @has_job_on(link, is_at_work) }

  (originals, jobs_by_link) = (@workload.originals[..], @jobs_by_link[..])
  var are_down = List.filled(links.size, false), last = -1, is_down = false
  for i, link in links {
    invariant every done in 0..i { are_down[done] == @has_job_on(links[done], is_at_work) }
    invariant last == -1
      or (jobs_by_link.get(last) is some(jobs) and is_down == any job in jobs { is_at_work(job) })

    original = originals[link]
    if original != last {
      last = original
      is_down = jobs_by_link[original].any(job => is_at_work(job))
    }

    are_down[i] = is_down
  }

  are_down
}

// The jobs that take any of these links down in the span, in order.
fn Finder.jobs_during(self, span: Span, links: [Size], spans: [Span]) -> List<Size> {
  var jobs = links.flat_map(link => @jobs_on(link))
  jobs.retain(job => spans[job].overlaps(span))
  jobs.sort()
  jobs.dedup()
  jobs
}
