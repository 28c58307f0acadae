// Finds the stretches of a timetable in which a protected pair loses every path.
//
// To search a span of time, it takes down the links of all the jobs that touch the span. If every
// pair survives that, the whole span is safe. Otherwise it merges the nodes that are still joined,
// which usually leaves a tiny graph, and searches each half of the span in that.
part clashes_list, clashes_proof

import ./network { components, Ends, same_side }
import ./safety
import ./workload { Minutes, minutes_per_week, Work, Workload }

// From `from` until `to`, `jobs` are enough to cut the pair off, and they're the ones on the cut
// that's nearest to its first site.
pub data Clash { from: Int, to: Int, pair: Size, jobs: List<Size> }

pub data Search { from: Int, to: Int, limit: Size }

// The clashes are in order of time, and then of pair, and each covers just one stretch in which no
// job starts or ends. `steps` is roughly the work that it took.
pub data Found { clashes: List<Clash> = [], steps: Int = 0 }

// What's left of the network after some merging. The ids are the numbers in the workload, in
// order.
data Graph {
  node_count: Size = 0,
  links: List<Ends> = [],
  link_ids: List<Size> = [],
  pairs: List<Ends> = [],
  pair_ids: List<Size> = [],
  nodes: ProofOnly<List<Size>> = proof_only([]),  // what each of the workload's was merged into
}

pub type Finder {
  pub readonly workload: Workload,
  pub readonly unprotected: List<Size>,  // the pairs that have no path even with no work under way
  jobs_by_link: List<List<Size>>,
  graph: Graph,  // It has only the links that some job takes down.
}
  claim @graph.stands_for(@workload) and lists_users(@jobs_by_link, @workload)
  claim lists_pathless(@unprotected, @workload, @workload.pairs.size)
  claim @unprotected.is_empty()
    == every pair in @workload.pairs { safety.has_path(@workload, pair) }

pub fn Finder.new(take workload: Workload) -> Finder {
  claim result.workload == old workload

  Workload { node_count, links, originals, pairs, jobs } = workload
  var jobs_by_link = List.filled(links.size, List<Size>())
  for j, job in jobs {
    invariant lists_users(jobs_by_link, workload)

    for link in job.links { jobs_by_link[link].push(j) }
  }

  usual = components(node_count, links, List.filled(links.size, false))
  var whole = Graph { node_count, links, link_ids: List<Size>.filled_by(links.size, i => i) }
  whole.nodes = proof_only(range_list(0, node_count).map(node => Size(node)))

  prove every i in 0..links.size { whole.link_ids[i] == i and whole.link_ids.has(i) }
  var unprotected = List<Size>()
  for id, pair in pairs {
    invariant are_merged(whole.pairs, whole.pair_ids, pairs, whole.nodes)
    invariant lists_pathless(unprotected, workload, id)
    invariant unprotected.is_empty()
      == every done in 0..id { safety.has_path(workload, pairs[done]) }

    if usual[pair.a] == usual[pair.b] {
      whole.pairs.push(pair)
      whole.pair_ids.push(id)
    } else {
      unprotected.push(id)
    }
  }

  graph = whole.merged(originals.map(original => not jobs_by_link[original].is_empty()))
  Finder { workload, unprotected, jobs_by_link, graph }
}

pub fn Finder.find(self, timetable: [Minutes?], search: Search) -> Found {
  require search.from >= 0
  claim every clash in result.clashes { is_real(clash, @workload, timetable) }
  claim if search.from >= search.to { result.clashes.is_empty() }

  if search.from >= search.to { return Found {} }

  (spans, bounds) = @stretches(timetable, Span { from: search.from, to: search.to })
  var found = Found { steps: spans.size }
  @collect(@graph, proof_only(timetable), spans, bounds, search.limit, edit found)
  found
}

// Returns each job's span, and the bounds at which those divide up the window.
fn Finder.stretches(self, timetable: [Minutes?], window: Span) -> (List<Span>, List<Int>) {
  proved require 0 <= window.from < window.to
  claim are_spans(result.0, @workload, timetable) and are_stretches(result.1, result.0)

  var spans = List<Span>(), bounds: List<Int> = [window.from, window.to]
  for j, job in @workload.jobs {
    invariant spans.size == j
      and every done, span in spans { is_span(span, @workload.jobs[done], timetable.get(done)) }
    invariant every span in spans {
      if window.from < span.from < window.to { bounds.has(span.from) }
    }

    span = if timetable[j] is some(start) { Span { from: start, to: job.end(start) } } else { idle }
    spans.push(span)
    if window.from < span.from < window.to { bounds.push(span.from) }
    if window.from < span.to < window.to { bounds.push(span.to) }
  }

  bounds.sort()
  bounds.dedup()
  prove every bound in bounds { window.from <= bound <= window.to }
  (spans, bounds)
}

// Whether the job cuts a pair off by itself, in which case no time is safe for it.
pub fn Finder.cuts_alone(self, job: Size) -> Bool {
  claim if result { safety.is_hopeless(@workload, job) }

  left = @graph.merged(@are_down(@graph.link_ids, other => other == job))
  if left.pairs.is_empty() { return false }

  proof alone_is_hopeless(left, @workload, job)
  true
}

fn Finder.jobs_on(self, link: Size) -> [Size] { @jobs_by_link[@workload.originals[link]] }

// Whether each of these links has a job that's at work. A trunk may have thousands of copies, which
// are next to each other, so its jobs are only gone through for the first.
fn Finder.are_down(self, links: [Size], is_at_work: fn(Size) -> Bool) -> List<Bool> {
  claim result.size == links.size
  claim every i, link in links { result[i] == @has_job_on(link, is_at_work) }

  (originals, jobs_by_link) = (@workload.originals[..], @jobs_by_link[..])
  var are_down = List.filled(links.size, false), last = -1, is_down = false
  for i, link in links {
    invariant every done in 0..i { are_down[done] == @has_job_on(links[done], is_at_work) }
    invariant last == -1
      or (jobs_by_link.get(last) is some(jobs) and is_down == any job in jobs { is_at_work(job) })

    original = originals[link]
    if original != last {
      last = original
      is_down = jobs_by_link[original].any(job => is_at_work(job))
    }

    are_down[i] = is_down
  }

  are_down
}

data Span { from: Int, to: Int }

// The span of a job that doesn't go ahead. It overlaps nothing in the week.
const idle = Span { from: 0, to: 0 }

fn Span.overlaps(self, other: Span) -> Bool { @from < other.to and other.from < @to }

// There's one stretch between each of the `bounds` and the next.
fn Finder.collect(
  self,
  graph: Graph,
  timetable: ProofOnly<List<Minutes?>>,
  spans: [Span],
  bounds: [Int],
  limit: Size,
  edit found: Found,
) {
  proved require graph.stands_for(@workload) and are_spans(spans, @workload, timetable)
  proved require are_stretches(bounds, spans)
  proved require every clash in found.clashes { is_real(clash, @workload, timetable) }
  claim every clash in found.clashes { is_real(clash, @workload, timetable) }
  decreases bounds.size

  if found.clashes.size >= limit { return }

  span = Span { from: bounds[0], to: bounds[bounds.size - 1] }
  is_down = @are_down(graph.link_ids, job => spans[job].overlaps(span))
  left = graph.merged(is_down)
  found.steps += graph.node_count + graph.links.size + graph.pairs.size
  if left.pairs.is_empty() { return }

  if bounds.size > 2 {
    middle = bounds.size / 2

    // allow(deep-input): Each call has half of the stretches.
    @collect(left, timetable, spans, bounds[..middle + 1], limit, edit found)
    @collect(left, timetable, spans, bounds[middle..], limit, edit found)
    return
  }

  prove every link in left.link_ids { safety.may_be_down(@workload, timetable, span.from, link) }
  exits = left.exits()
  for i, pair in left.pair_ids {
    // The prover can do without this step, but it's the reason why the clash is real.
    proof apart_is_cut_off(left, @workload, timetable, span.from, i)
    if found.clashes.size >= limit { return }
    jobs = @jobs_during(span, left.nearest_cut(left.pairs[i], exits), spans)
    found.clashes.push(Clash { from: span.from, to: span.to, pair, jobs })
  }
}

// The jobs that take any of these links down in the span, in order.
fn Finder.jobs_during(self, span: Span, links: [Size], spans: [Span]) -> List<Size> {
  var jobs = links.flat_map(link => @jobs_on(link))
  jobs.retain(job => spans[job].overlaps(span))
  jobs.sort()
  jobs.dedup()
  jobs
}

// Merges the nodes that working links join, and keeps only the links and pairs that are still
// apart.
fn Graph.merged(self, is_down: [Bool]) -> Graph {
  claim every workload: Workload {
    if @stands_for(workload) { result.stands_for(workload) }
  }

  claim every pair in result.pairs { pair.a != pair.b }
  claim if not result.pairs.is_empty() { not @pairs.is_empty() }
  claim every id in result.link_ids {
    any g, link in @link_ids { link == id and is_down.get(g) == true }
  }

  labels = components(@node_count, @links, is_down)
  if @pairs.all(pair => labels[pair.a] == labels[pair.b]) { return Graph {} }
  @grouped(labels)
}

// Merges the nodes that have the same label, which has to be the lowest of them.
fn Graph.grouped(self, labels: [Size]) -> Graph {
  claim every workload: Workload {
    if @stands_for(workload) { result.stands_for(workload) }
  }

  claim every pair in result.pairs { pair.a != pair.b }
  claim if not result.pairs.is_empty() { not @pairs.is_empty() }
  claim every id in result.link_ids {
    any g, link in @links { @link_ids.get(g) == id and not same_side(labels, link) }
  }

  var graph = Graph {}, numbers = List<Size>()
  for node, label in labels {
    invariant numbers.size == node and every done in 0..node {
      labels[done] <= done and numbers[done] == numbers[labels[done]]
    }

    numbers.push(if label == node { graph.node_count } else { numbers[label] })
    if label == node { graph.node_count += 1 }
  }

  graph.nodes = proof_only(@nodes.map(node => numbers.get(node) else 0))
  (graph.links, graph.link_ids) = still_apart(@links, @link_ids, numbers)
  (graph.pairs, graph.pair_ids) = still_apart(@pairs, @pair_ids, numbers)
  graph
}

fn still_apart(all: [Ends], ids: [Size], numbers: [Size]) -> (List<Ends>, List<Size>) {
  claim result.0.size == result.1.size
  claim every k, ends in result.0 {
    ends.a != ends.b and any i, was in all {
      ids.get(i) == result.1[k] and is_renumbered(ends, was, numbers)
    }
  }

  claim every i, ends in all {
    same_side(numbers, ends) or (ids.get(i) is some(id) and result.1.has(id))
  }

  var kept = List<Ends>(), kept_ids = List<Size>()
  for i, ends in all {
    if numbers[ends.a] == numbers[ends.b] { continue }
    kept.push(Ends { a: numbers[ends.a], b: numbers[ends.b] })
    kept_ids.push(ids[i])
  }

  (kept, kept_ids)
}

// The links at each node, as linked lists. Exit `2 * i` leaves link i's `a`, and the next its `b`.
data Exits { first: List<Size?>, next: List<Size?> }

fn Graph.exits(self) -> Exits {
  var first = List<Size?>.filled(@node_count, none), next = List<Size?>()
  for link in @links {
    for node in [link.a, link.b] { next.push(replace(edit first[node], some(next.size))) }
  }

  Exits { first, next }
}

// Returns the links out of the pair's first node that lead on to its second, and not to a dead end.
// It walks back from the second, so it never visits the graph's other layers.
fn Graph.nearest_cut(self, pair: Ends, exits: Exits) -> List<Size> {
  var cut = List<Size>(), waiting: List<Size> = [pair.b], seen = List.filled(@node_count, false)
  seen[pair.b] = true
  while waiting.pop() is some(node) {
    var next = exits.first[node]
    while next is some(exit) {
      link = @links[exit / 2]
      far_end = if link.a == node { link.b } else { link.a }
      if far_end == pair.a {
        cut.push(@link_ids[exit / 2])
      } else if not replace(edit seen[far_end], true) {
        waiting.push(far_end)
      }

      next = exits.next[exit]
    }
  }

  cut
}
