import json
import random
import server/scenarios { Reply, TestClient, anonymous, as_user, start }
import ./scenes { log_in, new_carrier, set_up_center, with_server }

with scenarios

test "a stolen account can't change anything once the center has a new one" {
  with_server(() => {
    thief = set_up_center()
    pair = thief.get("/pairs").text_at("pairs.0.id")
    passwords = `{"old_password":"center password","password":"the thief's own"}`
    stolen = thief.with_login(thief.put("/password", passwords))

    start(["CENTER_NAME=center2", "CENTER_PASSWORD=center2 password"])
    expect stolen.delete("/pairs/{pair}").status() == 401
    expect log_in("center2").get("/pairs").text_at("pairs.0.id") == pair
  })
}

fn try_login(name: Str, password: Str) -> Reply {
  anonymous().post("/login", json.object().put("name", name).put("password", password).finish())
}

data Login { name: Text, password: Text }

test "after any series of starts, only the last center that was named has access" (seed: Int) {
  with_server(() => {
    var current = Login { name: "center", password: "center password" }
    var logins: List<Login> = [current]
    var live: List<TestClient> = [set_up_center()], ended = List<TestClient>()
    north = new_carrier(live[0], "north")
    pairs = live[0].get("/pairs").body

    var rng = random.new(seed)
    for i in 0..8 {
      // Each start has a password of its own, which may be too short for a new account.
      name = ["", "north", "center", "center2", "center3"][rng.below(5)]
      password = if rng.below(4) == 0 { "short" } else { "the password of start {i}" }
      start(["CENTER_NAME={name}", "CENTER_PASSWORD={password}"])
      if name != "" { logins.push(Login { name, password }) }
      if name.starts_with("center") and name != current.name and password != "short" {
        current = Login { name, password }
        ended += replace(edit live, [])
      }

      for login in logins {
        reply = try_login(login.name, login.password)
        expect reply.status() == if login == current { 200 } else { 401 }
        if login == current { live.push(as_user(login.name).with_login(reply)) }
      }

      for client in ended { expect client.get("/pairs").status() == 401 }
      for client in live { expect client.get("/pairs").body == pairs }
      expect north.get("/pairs").status() == 403 and log_in("north").get("/sites").status() == 200
    }
  })
}
