import server/scenarios { anonymous, kill, start }
import ./scenes { log_in, with_server }

with scenarios

test "the center adds sites, and they survive a crash" {
  with_server(() => {
    center = log_in("center")
    expect center.post("/sites", `{"sites":["leeds","york"]}`).status() == 204
    expect center.post("/sites", `{"sites":["york","hull"]}`).status() == 204
    expect center.post("/sites", `{"sites":["bath","York"]}`).status() == 400
    expect anonymous().post("/sites", `{"sites":["bath"]}`).status() == 401

    kill()
    start([])
    expect center.get("/sites").json_at("sites") == `["hull","leeds","york"]`
  })
}

test "a list of sites may have 1 MiB" {
  with_server(() => {
    center = log_in("center")
    expect center.post("/sites", `{"sites":["leeds"]}`.pad_end(1_048_576)).status() == 204
    refusal = center.post("/sites", `{"sites":["york"]}`.pad_end(1_048_577))
    expect refusal.status() == 413 and refusal.text_at("error") == "too_large"
    expect center.get("/sites").json_at("sites") == `["leeds"]`
  })
}
