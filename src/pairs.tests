import server/scenarios
import ./scenes { new_carrier, protect, set_up_sites, with_server }

with scenarios

test "the center protects a pair of listed sites, and carriers can't see it" {
  with_server(() => {
    center = set_up_sites()
    expect protect(center, "bank", "leeds", "leeds").status() == 400
    expect protect(center, "bank", "leeds", "hull").text_at("field") == "b"
    expect protect(center, "bank", "hull", "york").text_at("field") == "a"

    id = protect(center, "bank", "leeds", "york").text_at("id")
    expect center.get("/pairs").json_at("pairs")
      == "[\{\"id\":\"{id}\",\"customer\":\"bank\",\"a\":\"leeds\",\"b\":\"york\",\"route\":\"any\"}]"
    expect new_carrier(center, "ann").get("/pairs").status() == 403

    expect center.delete("/pairs/{id}").status() == 204
    expect center.delete("/pairs/{id}").status() == 404
    expect center.get("/pairs").int_at("pairs.size") == 0
  })
}

fn pair_with_route(route: Str) -> Text {
  `{"customer":"bank","a":"leeds","b":"york","route":` + route + "}"
}

test "a pair's route is `any` or `fixed`, and a customer may have both" {
  with_server(() => {
    center = set_up_sites()
    for route in [
      `"pinned"`,
      `"Fixed"`,
      `""`,
      "null",
      "1",
      `["fixed"]`,
      `{"fixed":null}`,
      `{"fixed":[]}`,
    ] {
      refusal = center.post("/pairs", pair_with_route(route))
      expect refusal.status() == 400 and refusal.text_at("field") == "route"
    }

    for i, route in [`"fixed"`, `"any"`] {
      expect center.post("/pairs", pair_with_route(route)).json_at("route") == route
      expect center.get("/pairs").json_at("pairs.{i}.route") == route
    }
  })
}
