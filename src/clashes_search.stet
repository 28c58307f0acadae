// The search for the stretches of time in which a protected pair is cut off.
//
// To search a span of time, it takes down the links of all the jobs that touch the span. If every
// pair survives that, the whole span is safe. Otherwise it merges the nodes that are still joined,
// which usually leaves a tiny graph, and searches each half of the span in that.
part of clashes

data Span { from: Int, to: Int }

// The span of a job that doesn't go ahead. It overlaps nothing in the week.
const idle = Span { from: 0, to: 0 }

fn Span.overlaps(self, other: Span) -> Bool { @from < other.to and other.from < @to }

// A stretch is a span in which no job starts or ends, and there's one between each of the `bounds`
// and the next. This is all of them together.
fn span_of(bounds: [Int]) -> Span { Span { from: bounds[0], to: bounds[bounds.size - 1] } }

// Returns each job's span, and the bounds at which those divide up the window.
fn Finder.stretches(self, timetable: Timetable, window: Span) -> (List<Span>, List<Int>) {
  proved require 0 <= window.from < window.to
  claim are_spans(result.0, @workload, timetable) and are_stretches(result.1, result.0)

  var spans = List<Span>(), bounds: List<Int> = [window.from, window.to]
  for j, job in @workload.jobs {
    invariant spans.size == j
      and every done, span in spans { is_span(span, @workload.jobs[done], timetable.get(done)) }
    invariant every span in spans {
      if window.from < span.from < window.to { bounds.has(span.from) }
    }

    span = if timetable[j] is some(start) { Span { from: start, to: job.end(start) } } else { idle }
    spans.push(span)
    if window.from < span.from < window.to { bounds.push(span.from) }
    if window.from < span.to < window.to { bounds.push(span.to) }
  }

  bounds.sort()
  bounds.dedup()
  prove every bound in bounds { window.from <= bound <= window.to }
  (spans, bounds)
}

// What a search is for.
trait Goal {
  // Whether it has a clash of that pair's that begins in that minute.
  spec has_noted(self, minute: Int, pair: Size) -> Bool

  is_met(self) -> Bool { false }

  // `left` is what's left of `graph` with all the work between these bounds under way. This may
  // drop the parts of it that the goal doesn't need searched.
  narrow(self, edit left: Graph, graph: Graph, bounds: [Int]) {
    claim left.is_part_of(old left)
  }

  // Each of `left`'s pairs is cut off in this stretch. The stretches come in order of time.
  note(edit self, finder: Finder, left: Graph, stretch: Span, spans: [Span])
    claim every minute: Int {
      every pair: Size {
        if @has_noted(minute, pair) {
          (old self).has_noted(minute, pair) or (minute == stretch.from and left.pair_ids.has(pair))
        }
      }
    }
}

spec fn are_real<G: Goal>(goal: G, workload: Workload, timetable: Timetable) -> Bool {
  every minute: Int {
    every pair: Size {
      if goal.has_noted(minute, pair) { is_cut_off(workload, timetable, minute, pair) }
    }
  }
}

// Returns roughly the work that it took. The planner's limits count that, so a change to it can
// change which jobs are held in a very large week.
fn Finder.search<G: Goal>(
  self,
  graph: Graph,
  timetable: ProofOnly<Timetable>,
  spans: [Span],
  bounds: [Int],
  edit goal: G,
) -> Int {
  proved require graph.stands_for(@workload) and are_spans(spans, @workload, timetable)
  proved require are_stretches(bounds, spans) and are_real(goal, @workload, timetable)
  claim are_real(goal, @workload, timetable)
  decreases bounds.size

  if goal.is_met() { return 0 }

  span = span_of(bounds)
  var left = graph.merged(@are_down(graph.link_ids, job => spans[job].overlaps(span)))
  goal.narrow(edit left, graph, bounds)
  steps = graph.node_count + graph.links.size + graph.pairs.size
  if left.pairs.is_empty() { return steps }

  if bounds.size > 2 {
    middle = bounds.size / 2

    // allow(deep-input): Each call has half of the stretches.
    earlier = @search(left, timetable, spans, bounds[..middle + 1], edit goal)
    later = @search(left, timetable, spans, bounds[middle..], edit goal)
    return steps + earlier + later
  }

  prove every i, pair in left.pair_ids { is_cut_off(@workload, timetable, span.from, pair) } by {
    // This step is the reason why the clashes are real.
    apart_is_cut_off(left, @workload, timetable, span.from, i)
  }

  goal.note(self, left, span, spans)
  steps
}
