// What the center is told about a week. It learns of jobs and their times, but never of links.
import error
import json { Json }
import server/http { Request, Staff }
import server/verbs { Verbs }
import ./access
import ./clashes { Cursor, Finder }
import ./pool { Pool, Unsealed }
import ./results { DecisionView }
import ./state { database, Pair, Route }
import ./week { WeekId }
import ./workload { Minutes }

pub fn add_routes(edit router: http.Router<Text>) {
  // These open every plan, so no carrier may call them.
  claim before http.Router.adds(_, route, _) { route.entry is :staff }

  router.read("GET /weeks/:week/receipts", show_receipts)

  // These pool the week again, which can have half a million copies of links.
  router.with(http.Options { memory: 1 << 30 }, group => {
    group.read("GET /weeks/:week/schedule", show_schedule)
    group.read("GET /weeks/:week/clashes", list_clashes)
  })
}

data Receipts is Json { sealed: List<Text>, missing: List<Text> }

// Tells the center whom to chase, since a missing plan hides paths that others' work relies on.
fn show_receipts(_: Staff<Text>, week: WeekId) -> Receipts {
  state = database.state()
  carriers = state.carriers.all().to_list()

  // A closed week's plans outlast the accounts that sealed them.
  senders: List<Text> = if error.found(state.weeks.get(week)).stage is :open {
    carriers.filter(((id, _)) => state.plans.has((week, id))).map(((_, carrier)) => carrier.name)
  } else {
    access.unseal(state, week).entries.map(entry => entry.carrier)
  }

  names: List<Text> = carriers.map(((_, carrier)) => carrier.name)
  Receipts { sealed: senders, missing: names.filter(name => not senders.has(name)) }
}

// Only a fixed pair has `carriers`, and only in the schedule.
data PairView is Json {
  customer: Text,
  a: Text,
  b: Text,
  route: Route,
  carriers: List<Text>? = none,
}

fn pair_view(pair: Pair) -> PairView {
  PairView { customer: pair.customer, a: pair.a, b: pair.b, route: pair.route }
}

data CarrierDecisions is Json { carrier: Text, decisions: List<DecisionView> }

// The carriers are in the order in which they took turns.
data Schedule is Json {
  carriers: List<CarrierDecisions>,
  protected: List<PairView>,
  unprotected: List<PairView>,  // The sealed links give these no path at all.
}

fn show_schedule(center: Staff<Text>, request: Request, week: WeekId) -> Schedule {
  state = database.state()
  state.expect_decided(week)
  unsealed = access.unseal(state, week)
  carriers = unsealed.entries.map(entry => CarrierDecisions {
    carrier: entry.carrier,
    decisions: access.decisions_of(state, center, week, entry.carrier_id).jobs.map(results.view),
  })

  pathless = request.compute(() => Finder(unsealed.pool(checked_at: none).workload).unprotected)
  named_by = request.compute(() => carriers_by_customer(unsealed))
  var report = Schedule { carriers, protected: [], unprotected: [] }
  for i, pair in unsealed.pairs {
    edit pairs = if pathless.has(i) { report.unprotected } else { report.protected }
    var view = pair_view(pair)
    if pair.route is :fixed { view.carriers = named_by.get(pair.customer) }
    pairs.push(view)
  }

  report
}

// For each pair's customer, the carriers that have a link that names it, in order of name.
fn carriers_by_customer(unsealed: Unsealed) -> Map<Text, List<Text>> {
  var named_by = Map<Text, List<Text>>.of(unsealed.pairs, pair => (pair.customer, []))
  for entry in unsealed.entries {
    for link in entry.plan.links {
      for customer in link.customers {
        if edit named_by.get(customer) is some(carriers) { carriers.push_unique(entry.carrier) }
      }
    }
  }

  for _, edit carriers in named_by { carriers.sort() }
  named_by
}

data JobView is Json { carrier: Text, job: Text }
data ClashView is Json { from: Moment, to: Moment, pair: PairView, jobs: List<JobView> }
data ClashList is Json { clashes: List<ClashView>, next: Text? }
data Wanted is http.Query { from: Text? }

const page_size = 50

// The clashes that there would be if every job went ahead as requested, even at a time that had
// passed. There can be millions, so they aren't stored, and each page is worked out from what was
// fixed at closing.
fn list_clashes(_: Staff<Text>, request: Request, week: WeekId, wanted: Wanted) -> ClashList {
  start = error.check_field("from", parse_cursor(wanted.from else "0.0"), "isn't a cursor")
  unsealed = access.unseal(database.state(), week)
  request.compute(() => {
    Pool { workload, sources, .. } = unsealed.pool(checked_at: none)
    requested = workload.jobs.map(job => job.requested)
    found = Finder(workload).list(requested, start, page_size + 1)
    page = found.first_items(page_size).map(clash => ClashView {
      from: unsealed.week.time_at(clash.from),
      to: unsealed.week.time_at(clash.to),
      pair: pair_view(unsealed.pairs[clash.pair]),
      jobs: clash.jobs.map(j => JobView {
        carrier: unsealed.entries[sources[j].entry].carrier,
        job: unsealed.job(sources[j]).id,
      }),
    })

    ClashList { clashes: page, next: found.get(page_size).map(next => "{next.from}.{next.pair}") }
  })
}

// A cursor is the minute and the pair of the page's first clash.
fn parse_cursor(cursor: Str) -> Cursor? {
  (minute, pair) = cursor.cut('.')
  Cursor { minute: try Minutes.of(try minute.to_int()), pair: try Size.of(try (try pair).to_int()) }
}
