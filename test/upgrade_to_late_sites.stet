// Starts the built server on a data folder from before sites and checks had their times saved.
//
// That release wrote data_before_late_sites/, and wouldn't start on it, since the center had been
// replaced by `ops@example.com`. In two weeks of 2999, North sealed work on a link from leeds to
// its junction `hull`, and the center then listed that site and protected leeds to hull. The first
// was decided, and the server was killed while it checked the second. A third closed with no plans.
import exec
import io
import settings
import web
import ./upgrade_to_cautious_rule { get, log_in, start, wait_until_decided }

const old_files = embed "data_before_late_sites/"

fn check_decision(carrier: web.Client, week: Str, field: Str, expected: Str) {
  decisions = get(carrier, "/weeks/{week}/decisions")
  if decisions.at("decisions").item(0).at(field).text() != expected { panic("a decision is wrong") }
}

fn main() {
  url = settings.url("URL") else panic("URL isn't set")
  io.make_folders("data")
  for (name, bytes) in old_files { io.save("data/{name}", bytes) }

  server = start("ops@example.com")
  if log_in(url, "center") is not none { panic("the old account can still log in") }
  center = log_in(url, "ops@example.com") else panic("the center can't log in")
  north = log_in(url, "north") else panic("a carrier can't log in")
  wait_until_decided(center, "2999-03-08")
  check_decision(north, "2999-03-01", "status", "approved")
  check_decision(north, "2999-03-08", "reason", "route_unknown")

  _ = center.request("/weeks/2999-03-15", web.Request { method: "DELETE" })
  if get(center, "/weeks").at("weeks").items().count() != 2 {
    panic("the empty week is still there")
  }

  if exec.stop(server, :term, 10s) is not :exited(0) { panic("the server didn't stop cleanly") }
}
