// Starts the built server on a data folder from before the cautious rule, when a new CENTER_NAME
// only added an account.
//
// That release wrote data_before_cautious_rule/. It has the accounts `center` and `center2`, and a
// week in which North's and South's links from leeds to hull were both approved for work at 01:00.
import exec
import io
import json
import settings
import web

const old_files = embed "data_before_cautious_rule/"
const password = "a long password"

pub fn start(center_name: Literal) -> exec.Child {
  program = settings.program("PROGRAM") else panic("PROGRAM isn't set")
  options = exec.Start {
    output: :pipe,
    error: :inherit,
    env: [
      exec.Variable { name: "CENTER_NAME", value: center_name },
      exec.Variable { name: "CENTER_PASSWORD", value: password },
    ],
    overrides: exec.any_environment(),
  }

  :started(server) = exec.start(program, options) else panic("the server didn't start")
  if Exec.stream(server, :output)?.next() is none { panic("the server didn't start") }
  server
}

// Returns none if the login gets 401.
pub fn log_in(url: Url, name: Str) -> web.Client? {
  var client = web.Client { site: web.site(url) }
  login = json.object().put("name", name).put("password", password).finish()
  :response(reply) =
    client.send("/login", web.Request { method: "POST", body: :json(login) }) else panic("no reply")
  if reply.status == 401 { return none }
  client.auth = web.bearer_from_secret(json.parse(reply.body).at("token").text(), url)
  client
}

pub fn get(client: web.Client, path: Url) -> json.Doc { json.parse(client.get(path).body) }

pub fn wait_until_decided(center: web.Client, week: Str) {
  for _ in 0..600 {
    if get(center, "/weeks/{week}").at("stage").text() == "decided" { return }
    _ = Timer.sleep(50ms)
  }

  panic("the week is stuck")
}

fn check_approved(decisions: json.Node) {
  first = decisions.at("decisions").item(0)
  if first.at("status").text() != "approved"
      or first.at("starts_at").text() != "2027-03-08T01:00:00.000Z" {
    panic("a decision has changed")
  }
}

fn main() {
  url = settings.url("URL") else panic("URL isn't set")
  io.make_folders("data")
  for (name, bytes) in old_files { io.save("data/{name}", bytes) }

  // The second start brings back a name that the old release made and the first one ended.
  starts: List<(Literal, Literal)> = [("center2", "center"), ("center", "center2")]
  for (kept, ended) in starts {
    server = start(kept)
    if log_in(url, ended) is not none { panic("the other account can still log in") }
    center = log_in(url, kept) else panic("the center can't log in")
    schedule = get(center, "/weeks/2027-03-08/schedule")
    for i, name in ["north", "south"] {
      check_approved(schedule.at("carriers").item(i))
      carrier = log_in(url, name) else panic("a carrier can't log in")
      check_approved(get(carrier, "/weeks/2027-03-08/decisions").root())
    }

    if exec.stop(server, :term, 10s) is not :exited(0) { panic("the server didn't stop cleanly") }
  }
}
