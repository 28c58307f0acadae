// Finds the stretches of a timetable in which a protected pair loses every path.
//
// To search a span of time, it takes down the links of all the jobs that touch the span. If every
// pair survives that, the whole span is safe. Otherwise it merges the nodes that are still joined,
// which usually leaves a tiny graph, and searches each half of the span in that.
part clashes_list, clashes_proof

import ./graph { are_merged, Graph }
import ./network { components, Ends, same_side }
import ./safety
import ./workload { Minutes, minutes_per_week, Work, Workload }

// From `from` until `to`, `jobs` are enough to cut the pair off, and they're the ones on the cut
// that's nearest to its first site.
pub data Clash { from: Int, to: Int, pair: Size, jobs: List<Size> }

pub data Search { from: Int, to: Int, limit: Size }

// The clashes are in order of time, and then of pair, and each covers just one stretch in which no
// job starts or ends. `steps` is roughly the work that it took.
pub data Found { clashes: List<Clash> = [], steps: Int = 0 }

pub type Finder {
  pub readonly workload: Workload,
  pub readonly unprotected: List<Size>,  // the pairs that have no path even with no work under way
  jobs_by_link: List<List<Size>>,
  graph: Graph,  // It has only the links that some job takes down.
}
  claim @graph.stands_for(@workload) and lists_users(@jobs_by_link, @workload)
  claim lists_pathless(@unprotected, @workload, @workload.pairs.size)
  claim @unprotected.is_empty()
    == every pair in @workload.pairs { safety.has_path(@workload, pair) }

pub fn Finder.new(take workload: Workload) -> Finder {
  claim result.workload == old workload

  Workload { node_count, links, originals, pairs, jobs } = workload
  var jobs_by_link = List.filled(links.size, List<Size>())
  for j, job in jobs {
    invariant lists_users(jobs_by_link, workload)

    for link in job.links { jobs_by_link[link].push(j) }
  }

  usual = components(node_count, links, List.filled(links.size, false))
  var whole = Graph { node_count, links, link_ids: List<Size>.filled_by(links.size, i => i) }
  whole.nodes = proof_only(range_list(0, node_count).map(node => Size(node)))

  prove every i in 0..links.size { whole.link_ids[i] == i and whole.link_ids.has(i) }
  var unprotected = List<Size>()
  for id, pair in pairs {
    invariant are_merged(whole.pairs, whole.pair_ids, pairs, whole.nodes)
    invariant lists_pathless(unprotected, workload, id)
    invariant unprotected.is_empty()
      == every done in 0..id { safety.has_path(workload, pairs[done]) }

    if usual[pair.a] == usual[pair.b] {
      whole.pairs.push(pair)
      whole.pair_ids.push(id)
    } else {
      unprotected.push(id)
    }
  }

  graph = whole.merged(originals.map(original => not jobs_by_link[original].is_empty()))
  Finder { workload, unprotected, jobs_by_link, graph }
}

pub fn Finder.find(self, timetable: [Minutes?], search: Search) -> Found {
  require search.from >= 0
  claim every clash in result.clashes { is_real(clash, @workload, timetable) }
  claim if search.from >= search.to { result.clashes.is_empty() }

  if search.from >= search.to { return Found {} }

  (spans, bounds) = @stretches(timetable, Span { from: search.from, to: search.to })
  var found = Found { steps: spans.size }
  @collect(@graph, proof_only(timetable), spans, bounds, search.limit, edit found)
  found
}

// Returns each job's span, and the bounds at which those divide up the window.
fn Finder.stretches(self, timetable: [Minutes?], window: Span) -> (List<Span>, List<Int>) {
  proved require 0 <= window.from < window.to
  claim are_spans(result.0, @workload, timetable) and are_stretches(result.1, result.0)

  var spans = List<Span>(), bounds: List<Int> = [window.from, window.to]
  for j, job in @workload.jobs {
    invariant spans.size == j
      and every done, span in spans { is_span(span, @workload.jobs[done], timetable.get(done)) }
    invariant every span in spans {
      if window.from < span.from < window.to { bounds.has(span.from) }
    }

    span = if timetable[j] is some(start) { Span { from: start, to: job.end(start) } } else { idle }
    spans.push(span)
    if window.from < span.from < window.to { bounds.push(span.from) }
    if window.from < span.to < window.to { bounds.push(span.to) }
  }

  bounds.sort()
  bounds.dedup()
  prove every bound in bounds { window.from <= bound <= window.to }
  (spans, bounds)
}

// Whether the job cuts a pair off by itself, in which case no time is safe for it.
pub fn Finder.cuts_alone(self, job: Size) -> Bool {
  claim if result { safety.is_hopeless(@workload, job) }

  left = @graph.merged(@are_down(@graph.link_ids, other => other == job))
  if left.pairs.is_empty() { return false }

  proof alone_is_hopeless(left, @workload, job)
  true
}

fn Finder.jobs_on(self, link: Size) -> [Size] { @jobs_by_link[@workload.originals[link]] }

// Whether each of these links has a job that's at work. A trunk may have thousands of copies, which
// are next to each other, so its jobs are only gone through for the first.
fn Finder.are_down(self, links: [Size], is_at_work: fn(Size) -> Bool) -> List<Bool> {
  claim result.size == links.size
  claim every i, link in links { result[i] == @has_job_on(link, is_at_work) }

  (originals, jobs_by_link) = (@workload.originals[..], @jobs_by_link[..])
  var are_down = List.filled(links.size, false), last = -1, is_down = false
  for i, link in links {
    invariant every done in 0..i { are_down[done] == @has_job_on(links[done], is_at_work) }
    invariant last == -1
      or (jobs_by_link.get(last) is some(jobs) and is_down == any job in jobs { is_at_work(job) })

    original = originals[link]
    if original != last {
      last = original
      is_down = jobs_by_link[original].any(job => is_at_work(job))
    }

    are_down[i] = is_down
  }

  are_down
}

data Span { from: Int, to: Int }

// The span of a job that doesn't go ahead. It overlaps nothing in the week.
const idle = Span { from: 0, to: 0 }

fn Span.overlaps(self, other: Span) -> Bool { @from < other.to and other.from < @to }

// There's one stretch between each of the `bounds` and the next.
fn Finder.collect(
  self,
  graph: Graph,
  timetable: ProofOnly<List<Minutes?>>,
  spans: [Span],
  bounds: [Int],
  limit: Size,
  edit found: Found,
) {
  proved require graph.stands_for(@workload) and are_spans(spans, @workload, timetable)
  proved require are_stretches(bounds, spans)
  proved require every clash in found.clashes { is_real(clash, @workload, timetable) }
  claim every clash in found.clashes { is_real(clash, @workload, timetable) }
  decreases bounds.size

  if found.clashes.size >= limit { return }

  span = Span { from: bounds[0], to: bounds[bounds.size - 1] }
  is_down = @are_down(graph.link_ids, job => spans[job].overlaps(span))
  left = graph.merged(is_down)
  found.steps += graph.node_count + graph.links.size + graph.pairs.size
  if left.pairs.is_empty() { return }

  if bounds.size > 2 {
    middle = bounds.size / 2

    // allow(deep-input): Each call has half of the stretches.
    @collect(left, timetable, spans, bounds[..middle + 1], limit, edit found)
    @collect(left, timetable, spans, bounds[middle..], limit, edit found)
    return
  }

  prove every link in left.link_ids { safety.may_be_down(@workload, timetable, span.from, link) }
  exits = left.exits()
  for i, pair in left.pair_ids {
    // The prover can do without this step, but it's the reason why the clash is real.
    proof apart_is_cut_off(left, @workload, timetable, span.from, i)
    if found.clashes.size >= limit { return }
    jobs = @jobs_during(span, left.nearest_cut(left.pairs[i], exits), spans)
    found.clashes.push(Clash { from: span.from, to: span.to, pair, jobs })
  }
}

// The jobs that take any of these links down in the span, in order.
fn Finder.jobs_during(self, span: Span, links: [Size], spans: [Span]) -> List<Size> {
  var jobs = links.flat_map(link => @jobs_on(link))
  jobs.retain(job => spans[job].overlaps(span))
  jobs.sort()
  jobs.dedup()
  jobs
}
