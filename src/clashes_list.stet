// The center's list, in which a clash is one entry for as long as it names the same jobs.
//
// Once a pair's clash has been found, the pair is left out of the search of any span through which
// that clash surely lasts, so unrelated work costs next to nothing.
part of clashes

// From `from` until `to`, `jobs` are enough to cut the pair off, and they're the ones on the cut
// that's nearest to its first site.
pub data Clash { from: Int, to: Int, pair: Size, jobs: List<Size> }

// A place in the list, which is in order of time, and then of pair.
pub data Cursor { minute: Minutes, pair: Size }

// The last clash that was found for a pair. It lasts until `to`, when a job on its cut starts or
// ends, unless a nearer cut comes first. `place` is its position on the page, if it's there.
data Latest { cut: List<Size> = [], to: Int = 0, place: Size? = none }

data Page { start: Cursor, limit: Size, latest: List<Latest>, clashes: List<Clash> = [] }

// Returns up to `limit` clashes, from the first that begins at the cursor or after it.
pub fn Finder.list(self, timetable: Timetable, start: Cursor, limit: Size) -> List<Clash> {
  claim every clash in result { is_cut_off(@workload, timetable, clash.from, clash.pair) }

  // It looks a minute back, so that a clash from an earlier page isn't taken for a new one.
  week = Span { from: max(start.minute - 1, 0), to: minutes_per_week }
  (spans, bounds) = @stretches(timetable, week)
  var page = Page { start, limit, latest: List.filled(@workload.pairs.size, Latest {}) }
  _ = @search(@graph, proof_only(timetable), spans, bounds, edit page)
  page.clashes
}

// A page is never met, since even once it's full, it has to find where its clashes end.
Page is Goal {
  spec fn has_noted(self, minute: Int, pair: Size) -> Bool {
    any clash in @clashes { clash.from == minute and clash.pair == pair }
  }

  fn narrow(self, edit left: Graph, graph: Graph, bounds: [Int]) {
    span = span_of(bounds)
    left.retain_pairs(List.filled_by(left.pairs.size, i => @may_change(left, i, span)))

    // This only pays if the span is to be halved again.
    if bounds.size > 2 and 0 < left.pairs.size < graph.pairs.size { left = left.around_pairs() }
  }

  fn note(edit self, finder: Finder, left: Graph, stretch: Span, spans: [Span]) {
    (from, exits) = (stretch.from, left.exits())
    for i, pair in left.pair_ids {
      @end_clash(pair, from)
      if @is_full() { continue }

      cut = left.nearest_cut(left.pairs[i], exits)
      jobs = finder.jobs_during(stretch, cut, spans)
      @add(Clash { from, to: finder.next_change(from, cut, spans), pair, jobs }, cut)
    }
  }
}

// When a job on one of these links next starts or ends. One of them must be down.
fn Finder.next_change(self, after: Int, links: [Size], spans: [Span]) -> Int {
  times = links.flat_map(link => @jobs_on(link)).flat_map(job => [spans[job].from, spans[job].to])
  times.filter(time => time > after).min() else panic("the work on a cut ends")
}

fn Page.is_full(self) -> Bool { @clashes.size >= @limit }

// Whether the graph's pair `i` still matters to the page. The graph is what's left with all of the
// span's work under way.
fn Page.may_change(self, graph: Graph, i: Size, span: Span) -> Bool {
  latest = @latest[graph.pair_ids[i]]
  if @is_full() {
    if latest.place is none or latest.to <= span.from { return false }
  } else if latest.to < span.to {
    return true
  }

  // There's no nearer cut while the first site reaches every link of this one.
  not latest.cut.all(link => graph.ends_at(link, graph.pairs[i].a))
}

fn Page.end_clash(edit self, pair: Size, minute: Int) {
  edit latest = @latest[pair]
  if latest.to <= minute { return }
  latest.to = minute
  if latest.place is some(place) { @clashes[place].to = minute }
}

fn Page.add(edit self, take clash: Clash, take cut: List<Size>) {
  is_on_page = (clash.from, clash.pair) >= (@start.minute, @start.pair)
  place: Size? = if is_on_page { @clashes.size } else { none }
  @latest[clash.pair] = Latest { cut, to: clash.to, place }
  if is_on_page { @clashes.push(clash) }
}
