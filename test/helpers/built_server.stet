// Starting, calling and stopping the built server, for the scripts.
import exec
import io
import json
import settings
import web

// Every account has this one.
const password = "a long password"

// Writes the data folder that the server will find.
pub fn unpack_data(files: [(Str, [u8])]) {
  io.make_folders("data")
  for (name, bytes) in files { io.save("data/{name}", bytes) }
}

// Starts the server, and waits until it says that it's ready.
pub fn start(center_name: Literal = "center") -> exec.Child {
  program = settings.program("PROGRAM") else panic("PROGRAM isn't set")
  options = exec.Start {
    output: :pipe,
    error: :inherit,
    env: [
      exec.Variable { name: "CENTER_NAME", value: center_name },
      exec.Variable { name: "CENTER_PASSWORD", value: password },
    ],
    overrides: exec.any_environment(),
  }

  :started(server) = exec.start(program, options) else panic("the server didn't start")
  if Exec.stream(server, :output)?.next() is none { panic("the server didn't start") }
  server
}

pub fn stop(server: exec.Child) {
  if exec.stop(server, :term, 10s) is not :exited(0) { panic("the server didn't stop cleanly") }
}

// Fails unless the reply has a 2xx status.
pub fn call(client: web.Client, method: Str, path: Url, body: Str = "") -> json.Doc {
  request = web.Request { method, body: if body.is_empty() { :empty } else { :json(body) } }
  reply = client.request(path, request).body
  json.parse(if reply.is_empty() { "null".bytes } else { reply })
}

pub fn get(client: web.Client, path: Url) -> json.Doc { call(client, "GET", path) }

fn url() -> Url { settings.url("URL") else panic("URL isn't set") }

fn anonymous() -> web.Client { web.Client { site: web.site(url()) } }

// Returns none if the login gets 401.
pub fn try_log_in(name: Str) -> web.Client? {
  var client = anonymous()
  login = json.object().put("name", name).put("password", password).finish()
  :response(reply) =
    client.send("/login", web.Request { method: "POST", body: :json(login) }) else panic("no reply")
  if reply.status == 401 { return none }
  client.auth = web.bearer_from_secret(json.parse(reply.body).at("token").text(), url())
  client
}

pub fn log_in(name: Str) -> web.Client { try_log_in(name) else panic("an account can't log in") }

pub fn new_carrier(center: web.Client, name: Str) -> web.Client {
  invitation = call(center, "POST", "/carriers", json.object().put("name", name).finish())
  form = json.object().put("code", invitation.at("code").text()).put("password", password)
  _ = call(anonymous(), "POST", "/join", form.finish())
  log_in(name)
}

// Waits until the week is at one of these stages.
pub fn wait_for_stage(center: web.Client, week: Str, stages: [Str], limit: Duration = 30s) {
  for _ in 0..limit.ms() / 50 {
    if stages.has(get(center, "/weeks/{week}").at("stage").text()) { return }
    _ = Timer.sleep(50ms)
  }

  panic("the week is stuck")
}
