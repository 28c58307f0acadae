// The protected pairs of sites. Only the center sees them, since they say who its customers are.
import error
import json { Json }
import server/http { Created, Reply, Request, Response, Staff }
import server/verbs { Verbs }
import ./names { Name }
import ./state { database, Pair, Route, State }

pub fn add_routes(edit router: http.Router<Text>) {
  router.read("GET /pairs", list)
  router.write("POST /pairs", add)
  router.write("DELETE /pairs/:id", remove)
}

data PairView is Json { id: Text, customer: Text, a: Text, b: Text, route: Route }
data PairList is Json { pairs: List<PairView> }

fn view(id: Str, pair: Pair) -> PairView {
  PairView { id, customer: pair.customer, a: pair.a, b: pair.b, route: pair.route }
}

fn list(_: Staff<Text>, request: Request) -> PairList {
  database.read(request, state => {
    PairList { pairs: state.pairs.all().to_list().map(((id, pair)) => view(id, pair)) }
  })
}

data NewPair is Json { customer: Name, a: Name, b: Name, route: Route = :any }

fn add(center: Staff<Text>, request: Request, new: NewPair) -> Response {
  if new.a == new.b {
    fail error.with_field(error.bad_request("the sites must differ"), "b")
  }

  pair = Pair { customer: new.customer, a: new.a, b: new.b, route: new.route }
  database.write(request, center, (state, tx) => {
    _ = error.check_field("a", state.sites.get(pair.a), "isn't a listed site")
    _ = error.check_field("b", state.sites.get(pair.b), "isn't a listed site")
    expect_no_week_due(state, tx.now)
    id = tx.new_id()
    state.pairs.insert(id, pair)
    Created(view(id, pair)).respond()
  })
}

fn remove(center: Staff<Text>, request: Request, id: Str) -> Response {
  database.write(request, center, (state, tx) => {
    if not state.pairs.has(id) { fail error.not_found() }
    expect_no_week_due(state, tx.now)
    state.pairs.remove(id)
    http.empty(204)
  })
}

// The step that closes a week may run late, and has to find the pairs as they were at the deadline.
fn expect_no_week_due(state: State, now: Moment) {
  if state.weeks.all().values().any(week => week.stage is :open and not week.is_open(now)) {
    fail error.conflict("a week is being closed, so try again shortly", code: "closing")
  }
}
