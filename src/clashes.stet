// Finds the stretches of a timetable in which a protected pair loses every path.
//
// To search a span of time, it takes down the links of all the jobs that touch the span. If every
// pair survives that, the whole span is safe. Otherwise it merges the nodes that are still joined,
// which usually leaves a tiny graph, and searches each half of the span in that.
part clashes_proof

import ./network { components, Ends, same_side }
import ./safety
import ./workload { Minutes, Work, Workload }

// No job starts or ends between `from` and `to`. `jobs` are enough to cut the pair off, and they're
// the ones on the cut that's nearest to its first site.
pub data Clash { from: Int, to: Int, pair: Size, jobs: List<Size> }

// `first_pair` leaves out the lower pairs in the first stretch, so that a list can be resumed.
pub data Search { from: Int, to: Int, limit: Size, first_pair: Size = 0 }

// The clashes are in order of time, and then of pair. `steps` is roughly the work that it took.
pub data Found { clashes: List<Clash> = [], steps: Int = 0 }

// What's left of the network after some merging. The ids are the numbers in the workload.
data Graph {
  node_count: Size = 0,
  links: List<Ends> = [],
  link_ids: List<Size> = [],
  pairs: List<Ends> = [],
  pair_ids: List<Size> = [],
  nodes: ProofOnly<List<Size>> = proof_only([]),  // what each of the workload's was merged into
}

pub type Finder {
  pub readonly workload: Workload,
  pub readonly unprotected: List<Size>,  // the pairs that have no path even with no work under way
  jobs_by_link: List<List<Size>>,
  graph: Graph,  // It has only the links that some job takes down.
}
  claim @graph.stands_for(@workload) and lists_users(@jobs_by_link, @workload)
  claim lists_pathless(@unprotected, @workload, @workload.pairs.size)
  claim @unprotected.is_empty()
    == every pair in @workload.pairs { safety.has_path(@workload, pair) }

pub fn Finder.new(take workload: Workload) -> Finder {
  claim result.workload == old workload

  Workload { node_count, links, originals, pairs, jobs } = workload
  var jobs_by_link = List.filled(links.size, List<Size>())
  for j, job in jobs {
    invariant lists_users(jobs_by_link, workload)

    for link in job.links { jobs_by_link[link].push(j) }
  }

  usual = components(node_count, links, List.filled(links.size, false))
  var whole = Graph { node_count, links, link_ids: List<Size>.filled_by(links.size, i => i) }
  whole.nodes = proof_only(range_list(0, node_count).map(node => Size(node)))

  prove every i in 0..links.size { whole.link_ids[i] == i and whole.link_ids.has(i) }
  var unprotected = List<Size>()
  for id, pair in pairs {
    invariant are_merged(whole.pairs, whole.pair_ids, pairs, whole.nodes)
    invariant lists_pathless(unprotected, workload, id)
    invariant unprotected.is_empty()
      == every done in 0..id { safety.has_path(workload, pairs[done]) }

    if usual[pair.a] == usual[pair.b] {
      whole.pairs.push(pair)
      whole.pair_ids.push(id)
    } else {
      unprotected.push(id)
    }
  }

  graph = whole.merged(originals.map(original => not jobs_by_link[original].is_empty()))
  Finder { workload, unprotected, jobs_by_link, graph }
}

pub fn Finder.find(self, timetable: [Minutes?], search: Search) -> Found {
  require search.from >= 0
  claim every clash in result.clashes { is_real(clash, @workload, timetable) }
  claim if search.from >= search.to { result.clashes.is_empty() }

  if search.from >= search.to { return Found {} }

  var spans = List<Span>(), bounds: List<Int> = [search.from, search.to]
  for j, job in @workload.jobs {
    invariant spans.size == j
      and every done, span in spans { is_span(span, @workload.jobs[done], timetable.get(done)) }
    invariant every span in spans {
      if search.from < span.from < search.to { bounds.has(span.from) }
    }

    span = if timetable[j] is some(start) { Span { from: start, to: job.end(start) } } else { idle }
    spans.push(span)
    if search.from < span.from < search.to { bounds.push(span.from) }
    if search.from < span.to < search.to { bounds.push(span.to) }
  }

  bounds.sort()
  bounds.dedup()
  prove every bound in bounds { search.from <= bound <= search.to }

  var found = Found { steps: spans.size }
  @collect(@graph, proof_only(timetable), spans, bounds, search, edit found)
  found
}

// Whether the job cuts a pair off by itself, in which case no time is safe for it.
pub fn Finder.cuts_alone(self, job: Size) -> Bool {
  claim if result { safety.is_hopeless(@workload, job) }

  left = @graph.merged(@are_down(@graph.link_ids, other => other == job))
  if left.pairs.is_empty() { return false }

  proof alone_is_hopeless(left, @workload, job)
  true
}

fn Finder.jobs_on(self, link: Size) -> [Size] { @jobs_by_link[@workload.originals[link]] }

// Whether each of these links has a job that's at work. A trunk may have thousands of copies, which
// are next to each other, so its jobs are only gone through for the first.
fn Finder.are_down(self, links: [Size], is_at_work: fn(Size) -> Bool) -> List<Bool> {
  claim result.size == links.size
  claim every i, link in links { result[i] == @has_job_on(link, is_at_work) }

  (originals, jobs_by_link) = (@workload.originals[..], @jobs_by_link[..])
  var are_down = List.filled(links.size, false), last = -1, is_down = false
  for i, link in links {
    invariant every done in 0..i { are_down[done] == @has_job_on(links[done], is_at_work) }
    invariant last == -1
      or (jobs_by_link.get(last) is some(jobs) and is_down == any job in jobs { is_at_work(job) })

    original = originals[link]
    if original != last {
      last = original
      is_down = jobs_by_link[original].any(job => is_at_work(job))
    }

    are_down[i] = is_down
  }

  are_down
}

data Span { from: Int, to: Int }

// The span of a job that doesn't go ahead. It overlaps nothing in the week.
const idle = Span { from: 0, to: 0 }

fn Span.overlaps(self, other: Span) -> Bool { @from < other.to and other.from < @to }

// There's one stretch between each of the `bounds` and the next.
fn Finder.collect(
  self,
  graph: Graph,
  timetable: ProofOnly<List<Minutes?>>,
  spans: [Span],
  bounds: [Int],
  search: Search,
  edit found: Found,
) {
  proved require graph.stands_for(@workload) and are_spans(spans, @workload, timetable)
  proved require are_stretches(bounds, spans)
  proved require every clash in found.clashes { is_real(clash, @workload, timetable) }
  claim every clash in found.clashes { is_real(clash, @workload, timetable) }
  decreases bounds.size

  if found.clashes.size >= search.limit { return }

  span = Span { from: bounds[0], to: bounds[bounds.size - 1] }
  is_down = @are_down(graph.link_ids, job => spans[job].overlaps(span))
  left = graph.merged(is_down)
  found.steps += graph.node_count + graph.links.size + graph.pairs.size
  if left.pairs.is_empty() { return }

  if bounds.size > 2 {
    middle = bounds.size / 2

    // allow(deep-input): Each call has half of the stretches.
    @collect(left, timetable, spans, bounds[..middle + 1], search, edit found)
    @collect(left, timetable, spans, bounds[middle..], search, edit found)
    return
  }

  prove every link in left.link_ids { safety.may_be_down(@workload, timetable, span.from, link) }
  for i, pair in left.pair_ids {
    // The prover can do without this step, but it's the reason why the clash is real.
    proof apart_is_cut_off(left, @workload, timetable, span.from, i)
    if found.clashes.size >= search.limit { return }
    if span.from == search.from and pair < search.first_pair { continue }

    var jobs = left.nearest_cut(left.pairs[i]).flat_map(link => @jobs_on(link))
    jobs.retain(job => spans[job].overlaps(span))
    jobs.sort()
    jobs.dedup()
    found.clashes.push(Clash { from: span.from, to: span.to, pair, jobs })
  }
}

// Merges the nodes that working links join, and keeps only the links and pairs that are still
// apart.
fn Graph.merged(self, is_down: [Bool]) -> Graph {
  claim every workload: Workload {
    if @stands_for(workload) { result.stands_for(workload) }
  }

  claim every pair in result.pairs { pair.a != pair.b }
  claim if not result.pairs.is_empty() { not @pairs.is_empty() }
  claim every id in result.link_ids {
    any g, link in @link_ids { link == id and is_down.get(g) == true }
  }

  labels = components(@node_count, @links, is_down)
  if @pairs.all(pair => labels[pair.a] == labels[pair.b]) { return Graph {} }

  // A label is the lowest node that has it, so that node gets its new number first.
  var graph = Graph {}, numbers = List<Size>()
  for node, label in labels {
    invariant numbers.size == node and every done in 0..node {
      labels[done] <= done and numbers[done] == numbers[labels[done]]
    }

    numbers.push(if label == node { graph.node_count } else { numbers[label] })
    if label == node { graph.node_count += 1 }
  }

  graph.nodes = proof_only(@nodes.map(node => numbers.get(node) else 0))
  (graph.links, graph.link_ids) = still_apart(@links, @link_ids, numbers)
  (graph.pairs, graph.pair_ids) = still_apart(@pairs, @pair_ids, numbers)
  graph
}

fn still_apart(all: [Ends], ids: [Size], numbers: [Size]) -> (List<Ends>, List<Size>) {
  claim result.0.size == result.1.size
  claim every k, ends in result.0 {
    ends.a != ends.b and any i, was in all {
      ids.get(i) == result.1[k] and is_renumbered(ends, was, numbers)
    }
  }

  claim every i, ends in all {
    same_side(numbers, ends) or (ids.get(i) is some(id) and result.1.has(id))
  }

  var kept = List<Ends>(), kept_ids = List<Size>()
  for i, ends in all {
    if numbers[ends.a] == numbers[ends.b] { continue }
    kept.push(Ends { a: numbers[ends.a], b: numbers[ends.b] })
    kept_ids.push(ids[i])
  }

  (kept, kept_ids)
}

// Returns the links out of the pair's first node that lead on to its second, and not to a dead end.
fn Graph.nearest_cut(self, pair: Ends) -> List<Size> {
  leaves_a = @links.map(link => link.a == pair.a or link.b == pair.a)
  labels = components(@node_count, @links, leaves_a)
  var cut = List<Size>()
  for i, link in @links {
    far_end = if link.a == pair.a { link.b } else { link.a }
    if leaves_a[i] and labels[far_end] == labels[pair.b] { cut.push(@link_ids[i]) }
  }

  cut
}
