// Starts the built server on a data folder from before sites and checks had their times saved.
//
// That release wrote data_before_late_sites/, and wouldn't start on it, since the center had been
// replaced by `ops@example.com`. In two weeks of 2999, North sealed work on a link from leeds to
// its junction `hull`, and the center then listed that site and protected leeds to hull. The first
// was decided, and the server was killed while it checked the second. A third closed with no plans.
import web
import ./helpers/built_server { get, log_in, start, stop, try_log_in, unpack_data, wait_for_stage }

const old_files = embed "data_before_late_sites/"

fn check_decision(carrier: web.Client, week: Str, field: Str, expected: Str) {
  decisions = get(carrier, "/weeks/{week}/decisions")
  if decisions.at("decisions").item(0).at(field).text() != expected { panic("a decision is wrong") }
}

fn main() {
  unpack_data(old_files)

  server = start("ops@example.com")
  if try_log_in("center") is not none { panic("the old account can still log in") }
  center = log_in("ops@example.com")
  north = log_in("north")
  wait_for_stage(center, "2999-03-08", ["decided"])
  check_decision(north, "2999-03-01", "status", "approved")
  check_decision(north, "2999-03-08", "reason", "route_unknown")

  _ = center.request("/weeks/2999-03-15", web.Request { method: "DELETE" })
  if get(center, "/weeks").at("weeks").items().count() != 2 {
    panic("the empty week is still there")
  }

  stop(server)
}
