import json
import random
import server/scenarios { Reply, TestClient, anonymous, as_user, day, kill, move_clock, start }
import ./sample_plans { hub_plan, job }
import ./scenes {
  accept, close_week, decisions_path, log_in, new_carrier, plan_path, schedule_path, seal,
  send_invite, set_up_week, with_server,
}

with scenarios

test "a stolen account can't change anything once the center has a new one" {
  with_server(() => {
    thief = set_up_week()
    pair = thief.get("/pairs").text_at("pairs.0.id")
    passwords = `{"old_password":"center password","password":"the thief's own"}`
    stolen = thief.with_login(thief.put("/password", passwords))

    start(["CENTER_NAME=center2", "CENTER_PASSWORD=center2 password"])
    expect stolen.delete("/pairs/{pair}").status() == 401
    expect log_in("center2").get("/pairs").text_at("pairs.0.id") == pair
  })
}

fn try_login(name: Str, password: Str) -> Reply {
  anonymous().post("/login", json.object().put("name", name).put("password", password).finish())
}

test "a new center has the old one's data, and only a center's name replaces it" {
  with_server(() => {
    first = set_up_week()
    north = seal(first, "north", hub_plan("north", [job("splice", "09T01:00")]))
    invitation = send_invite(first, "south")
    close_week(first)
    paths = ["/pairs", "/carriers", "/sites", "/weeks", schedule_path]
    seen = paths.map(path => first.get(path).body)
    norths = [plan_path, decisions_path].map(path => north.get(path).body)

    start(["CENTER_NAME=center2", "CENTER_PASSWORD=center2 password"])
    expect first.get("/pairs").status() == 401
    expect try_login("center", "center password").status() == 401
    second = log_in("center2")
    expect paths.map(path => second.get(path).body) == seen
    expect [plan_path, decisions_path].map(path => north.get(path).body) == norths
    expect accept(invitation, "south password").status() == 204

    // Names that differ only in case are the same name.
    for name in ["", "center2", "CENTER2", "north", "not a/name"] {
      password = if name == "" { "" } else { "another password" }
      start(["CENTER_NAME={name}", "CENTER_PASSWORD={password}"])
      expect second.get("/pairs").status() == 200
      expect log_in("center2").get("/pairs").status() == 200
      expect north.get("/pairs").status() == 403
    }

    start(["CENTER_NAME=center", "CENTER_PASSWORD=a new password"])
    third = anonymous().with_login(try_login("center", "a new password"))
    expect third.get("/pairs").body == seen[0]
    expect try_login("center", "center password").status() == 401
    expect second.get("/pairs").status() == 401 and first.get("/pairs").status() == 401
  })
}

test "the server keeps starting after the center takes an address as its name" {
  name: Text = each("ops@example.com", "ops@noc")
  with_server(() => {
    old_center = set_up_week()
    for spelling in [name, name, name, name.upper_ascii()] {
      start(["CENTER_NAME={spelling}", "CENTER_PASSWORD=a new password"])
      expect anonymous().with_login(try_login(name, "a new password")).get("/pairs").status() == 200
      expect try_login("center", "center password").status() == 401
      expect old_center.get("/pairs").status() == 401
    }
  })
}

test "whatever fails as the center is replaced, the old account is never served" {
  name = each("center3", "center")  // a new name, and one that has been ended
  with_server(() => {
    start(["CENTER_NAME=center2", "CENTER_PASSWORD=center2 password"])
    thief = log_in("center2")
    kill()
    simulate(() => {
      start(["CENTER_NAME={name}", "CENTER_PASSWORD={name} password"])
      expect thief.get("/pairs").end is not :status(200)
    })

    expect thief.get("/pairs").status() == 401
    expect log_in(name).get("/pairs").status() == 200
  })
}

test "a start that's cut short never leaves the center with both accounts" {
  with_server(() => {
    thief = log_in("center")
    kill()
    simulate(() => {
      start(["CENTER_NAME=center2", "CENTER_PASSWORD=center2 password"])
      kill()
      start(["CENTER_NAME=", "CENTER_PASSWORD="])
    })

    statuses = (try_login("center2", "center2 password").status(), thief.get("/pairs").status())
    expect statuses is (200, 401) | (401, 200)
  })
}

data Login { name: Text, password: Text }

test "after any series of starts, only the last center that was named has access" (seed: Int) {
  with_server(() => {
    var current = Login { name: "center", password: "center password" }
    var logins: List<Login> = [current]
    var live: List<TestClient> = [set_up_week()], ended = List<TestClient>()
    north = new_carrier(live[0], "north")
    pairs = live[0].get("/pairs").body

    var rng = random.new(seed)
    for i in 0..8 {
      // Each start has a password of its own, which may be too short for a new account.
      name = ["", "north", "center", "center2", "center3", "center@example.com"][rng.below(6)]
      password = if rng.below(4) == 0 { "short" } else { "the password of start {i}" }
      start(["CENTER_NAME={name}", "CENTER_PASSWORD={password}"])
      if name != "" { logins.push(Login { name, password }) }
      if name.starts_with("center") and name != current.name and password != "short" {
        current = Login { name, password }
        ended += replace(edit live, [])
      }

      for login in logins {
        reply = try_login(login.name, login.password)
        expect reply.status() == if login == current { 200 } else { 401 }
        if login == current { live.push(as_user(login.name).with_login(reply)) }
      }

      for client in ended { expect client.get("/pairs").status() == 401 }
      for client in live { expect client.get("/pairs").body == pairs }
      expect north.get("/pairs").status() == 403 and log_in("north").get("/sites").status() == 200
    }
  })
}
