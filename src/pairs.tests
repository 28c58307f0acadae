import server/scenarios
import ./scenes { log_in, new_carrier, protect, with_server }

with scenarios

test "the center protects a pair of listed sites, and carriers can't see it" {
  with_server(() => {
    center = log_in("center")
    _ = center.post("/sites", `{"sites":["leeds","york"]}`)
    expect protect(center, "bank", "leeds", "leeds").status() == 400
    expect protect(center, "bank", "leeds", "hull").text_at("field") == "b"
    expect protect(center, "bank", "hull", "york").text_at("field") == "a"

    id = protect(center, "bank", "leeds", "york").text_at("id")
    expect center.get("/pairs").json_at("pairs")
      == "[\{\"id\":\"{id}\",\"customer\":\"bank\",\"a\":\"leeds\",\"b\":\"york\"}]"
    expect new_carrier(center, "ann").get("/pairs").status() == 403

    expect center.delete("/pairs/{id}").status() == 204
    expect center.delete("/pairs/{id}").status() == 404
    expect center.get("/pairs").int_at("pairs.size") == 0
  })
}
