// The center's list, in which a clash is one entry for as long as it names the same jobs.
//
// It halves the week as the search does. But once a pair's clash has been found, the pair is left
// out of any span through which that clash surely lasts, so unrelated work costs next to nothing.
part of clashes

// A place in the list, which is in order of time, and then of pair.
pub data Cursor { minute: Minutes, pair: Size }

// The last clash that was found for a pair. It lasts until `to`, when a job on its cut starts or
// ends, unless a nearer cut comes first. `place` is its position on the page, if it's there.
data Latest { cut: List<Size> = [], to: Int = 0, place: Size? = none }

data Page { start: Cursor, limit: Size, latest: List<Latest>, clashes: List<Clash> = [] }

// Returns up to `limit` clashes, from the first that begins at the cursor or after it.
pub fn Finder.list(self, timetable: [Minutes?], start: Cursor, limit: Size) -> List<Clash> {
  claim every clash in result { is_real(clash, @workload, timetable) }

  // It looks a minute back, so that a clash from an earlier page isn't taken for a new one.
  week = Span { from: max(start.minute - 1, 0), to: minutes_per_week }
  (spans, bounds) = @stretches(timetable, week)
  var page = Page { start, limit, latest: List.filled(@workload.pairs.size, Latest {}) }
  @fill(@graph, proof_only(timetable), spans, bounds, edit page)
  page.clashes
}

fn Finder.fill(
  self,
  graph: Graph,
  timetable: ProofOnly<List<Minutes?>>,
  spans: [Span],
  bounds: [Int],
  edit page: Page,
) {
  proved require graph.stands_for(@workload) and are_spans(spans, @workload, timetable)
  proved require are_stretches(bounds, spans)
  proved require every clash in page.clashes { is_real(clash, @workload, timetable) }
  claim every clash in page.clashes { is_real(clash, @workload, timetable) }
  decreases bounds.size

  span = Span { from: bounds[0], to: bounds[bounds.size - 1] }
  var left = graph.merged(@are_down(graph.link_ids, job => spans[job].overlaps(span)))
  left.retain_pairs(List.filled_by(left.pairs.size, i => page.may_change(left, i, span)))
  if left.pairs.is_empty() { return }

  if bounds.size > 2 {
    if left.pairs.size < graph.pairs.size { left = left.around_pairs() }
    middle = bounds.size / 2

    // allow(deep-input): Each call has half of the stretches.
    @fill(left, timetable, spans, bounds[..middle + 1], edit page)
    @fill(left, timetable, spans, bounds[middle..], edit page)
    return
  }

  prove every link in left.link_ids { safety.may_be_down(@workload, timetable, span.from, link) }
  exits = left.exits()
  for i, pair in left.pair_ids {
    // The prover can do without this step, but it's the reason why the clash is real.
    proof apart_is_cut_off(left, @workload, timetable, span.from, i)
    page.end_clash(pair, span.from)
    if page.is_full() { continue }

    cut = left.nearest_cut(left.pairs[i], exits)
    jobs = @jobs_during(span, cut, spans)
    page.add(Clash { from: span.from, to: @next_change(span.from, cut, spans), pair, jobs }, cut)
  }
}

// When a job on one of these links next starts or ends. One of them must be down.
fn Finder.next_change(self, after: Int, links: [Size], spans: [Span]) -> Int {
  times = links.flat_map(link => @jobs_on(link)).flat_map(job => [spans[job].from, spans[job].to])
  times.filter(time => time > after).min() else panic("the work on a cut ends")
}

fn Page.is_full(self) -> Bool { @clashes.size >= @limit }

// Whether the graph's pair `i` still matters to the page. The graph is what's left with all of the
// span's work under way.
fn Page.may_change(self, graph: Graph, i: Size, span: Span) -> Bool {
  latest = @latest[graph.pair_ids[i]]
  if @is_full() {
    if latest.place is none or latest.to <= span.from { return false }
  } else if latest.to < span.to {
    return true
  }

  // There's no nearer cut while the first site reaches every link of this one.
  not latest.cut.all(link => graph.ends_at(link, graph.pairs[i].a))
}

fn Page.end_clash(edit self, pair: Size, minute: Int) {
  edit latest = @latest[pair]
  if latest.to <= minute { return }
  latest.to = minute
  if latest.place is some(place) { @clashes[place].to = minute }
}

fn Page.add(edit self, take clash: Clash, take cut: List<Size>) {
  is_on_page = (clash.from, clash.pair) >= (@start.minute, @start.pair)
  place: Size? = if is_on_page { @clashes.size } else { none }
  @latest[clash.pair] = Latest { cut, to: clash.to, place }
  if is_on_page { @clashes.push(clash) }
}
