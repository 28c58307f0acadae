import server/scenarios { anonymous }
import ./scenes { accept, log_in, new_carrier, send_invite, with_server }

with scenarios

test "a carrier joins by a code that works once" {
  with_server(() => {
    center = log_in("center")
    invitation = send_invite(center, "ann")
    expect anonymous().post("/join", `{"code":"guess","password":"ann password"}`).status() == 403
    expect accept(invitation, "ann password").status() == 204
    expect accept(invitation, "another password").status() == 403
    expect log_in("ann").get("/sites").status() == 200
    expect center.get("/carriers").text_at("carriers.0.name") == "ann"
  })
}

test "the center can't take over a carrier by inviting it again" {
  with_server(() => {
    center = log_in("center")
    _ = new_carrier(center, "ann")
    expect send_invite(center, "ann").status() == 409
  })
}

test "a removed carrier is signed out" {
  with_server(() => {
    center = log_in("center")
    ann = new_carrier(center, "ann")
    id = center.get("/carriers").text_at("carriers.0.id")
    expect ann.delete("/carriers/{id}").status() == 403
    expect center.delete("/carriers/{id}").status() == 204
    expect center.delete("/carriers/{id}").status() == 404
    expect ann.get("/sites").status() == 401
  })
}

test "there are at most 50 carriers" {
  with_server(() => {
    center = log_in("center")
    for i in 0..50 { expect send_invite(center, "carrier-{i}").status() == 201 }
    expect send_invite(center, "one-more").status() == 409
  })
}

test "a new password ends the old sessions" {
  with_server(() => {
    ann = new_carrier(log_in("center"), "ann")
    wrong = `{"old_password":"a wrong guess","password":"a better password"}`
    expect ann.put("/password", wrong).status() == 403
    changed = ann.put("/password", wrong.replace("a wrong guess", "ann password"))
    expect ann.get("/sites").status() == 401
    expect anonymous().with_login(changed).get("/sites").status() == 200
  })
}

test "logging out ends just that session" {
  with_server(() => {
    first = new_carrier(log_in("center"), "north")
    second = log_in("north")
    expect second.post("/logout", "").status() == 204
    expect second.get("/sites").status() == 401 and first.get("/sites").status() == 200
  })
}
