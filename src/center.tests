import server/scenarios { start }
import ./scenes { log_in, set_up_center, with_server }

with scenarios

test "a stolen account can't change anything once the center has a new one" {
  with_server(() => {
    thief = set_up_center()
    pair = thief.get("/pairs").text_at("pairs.0.id")
    passwords = `{"old_password":"center password","password":"the thief's own"}`
    stolen = thief.with_login(thief.put("/password", passwords))

    start(["CENTER_NAME=center2", "CENTER_PASSWORD=center2 password"])
    expect stolen.delete("/pairs/{pair}").status() == 401
    expect log_in("center2").get("/pairs").text_at("pairs.0.id") == pair
  })
}
