// Starts the built server on a data folder from before pairs had routes and links had customers.
//
// That release wrote data_before_routes/. It has the bank's pair, the decided week of February 22,
// and one that was still open when the server stopped and is now overdue. That one starts in 2999,
// so that its times don't pass. In it North, South and East each have a line from leeds to york,
// and North and South ask for 01:00.
import json
import web
import ./helpers/built_server { get, log_in, start, stop, unpack_data, wait_for_stage }

const old_files = embed "data_before_routes/"

fn check_field(client: web.Client, path: Url, field: Str, expected: Str) {
  if get(client, path).at(field).json() != expected { panic("a reply has changed") }
}

fn check_decision(carrier: web.Client, week: Str, job: Str, status: Str, time: Str) {
  decision =
    json.object().put("job", job).put("status", status).put("starts_at", "{week}T{time}:00.000Z")
  check_field(carrier, "/weeks/{week}/decisions", "decisions", "[{decision.finish()}]")
}

fn main() {
  unpack_data(old_files)

  server = start()
  center = log_in("center")
  north = log_in("north")
  south = log_in("south")
  if get(center, "/pairs").at("pairs").item(0).at("route").text() != "any" {
    panic("an old pair should be `any`")
  }

  wait_for_stage(center, "2999-03-08", ["decided"])
  for week in ["2027-02-22", "2999-03-08"] {
    links = `[{"id":"line","a":"leeds","b":"york","customers":[]}]`
    check_field(north, "/weeks/{week}/plan", "links", links)
    check_field(south, "/weeks/{week}/plan", "links", links)
    pairs = `[{"customer":"bank","a":"leeds","b":"york","route":"any"}]`
    check_field(center, "/weeks/{week}/schedule", "protected", pairs)
  }

  check_decision(north, "2027-02-22", "splice", "approved", "01:00")
  check_decision(south, "2027-02-22", "swap", "moved", "03:30")
  check_decision(north, "2999-03-08", "splice", "approved", "01:00")
  check_decision(south, "2999-03-08", "swap", "approved", "01:00")
  stop(server)
}
