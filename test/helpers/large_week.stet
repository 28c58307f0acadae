// Runs a week that has the most carriers, sites, pairs and jobs through the built server, and kills
// the server while it's being checked.
//
// The carriers work in couples, which give 80 customers a main and a backup route each. Both ask to
// work on the same customers' routes at the same times, so exactly half of the jobs have to move.
import exec
import json { Json }
import web
import ./built_server { call, get, log_in, new_carrier, start, stop, wait_for_stage }

const carrier_count = 50
const routes = 80
const job_count = 100

// Unless the routes are sealed, each customer's far site is one that no sealed link reaches. If the
// links have names, then the pairs are fixed.
pub data Shape { are_routes_sealed: Bool = true, hops: Size = 25, names_per_link: Size = 0 }

data Link { id: Text, a: Text, b: Text, customers: List<Text> }

data Job {
  id: Text,
  links: List<Text>,
  starts_at: Moment,
  minutes: Int,
  overrun_minutes: Int,
  alternatives: List<Moment>,
}

data Plan is Json { junctions: List<Text> = [], links: List<Link> = [], jobs: List<Job> = [] }

fn longest(name: Str) -> Text { name.pad_end(64, '_') }

fn site(couple: Int, route: Int, end: Int) -> Text {
  longest("site-{(couple * routes + route) * 2 + end}")
}

fn customer(couple: Int, route: Int) -> Text { longest("customer-{couple}-{route}") }

fn plan_for(couple: Int, week_start: Moment, shape: Shape) -> Plan {
  hops = shape.hops
  var plan = Plan {}
  for route in 0..routes {
    junctions = List.filled_by(hops - 1, hop => longest("junction-{route}-{hop}"))
    nodes = [site(couple, route, 0)] + junctions + [site(couple, route, 1)]
    plan.junctions += junctions
    for hop in 0..hops {
      // The route's own customer comes first. The others change at each hop, so that their copies
      // of the links share no node.
      customers = List.filled_by(shape.names_per_link, i => {
        customer(
          couple,
          if i == 0 { route } else { (route + i + hop % 2 * shape.names_per_link) % routes },
        )
      })

      id = longest("link-{route}-{hop}")
      plan.links.push(Link { id, a: nodes[hop], b: nodes[hop + 1], customers })
    }
  }

  for j in 0..job_count {
    plan.jobs.push(Job {
      id: longest("job-{j}"),
      links: List.filled_by(2 * hops, i => plan.links[(j * hops + i) % plan.links.size].id),
      starts_at: week_start + 100m * j,
      minutes: 60,
      overrun_minutes: 30,
      alternatives: List.filled_by(7, i => week_start + 100m * ((j + 10 * i + 10) % job_count)),
    })
  }

  plan
}

fn check_size(client: web.Client, path: Url, field: Str, size: Int) {
  listed = get(client, path)
  if listed.at(field).items().count() != size { panic("a list has the wrong size") }
}

pub fn run(shape: Shape) {
  are_routes_sealed = shape.are_routes_sealed
  var server = start()
  center = log_in("center")
  sites = List.filled_by(10_000, i => longest("site-{i}"))
  _ = call(center, "POST", "/sites", json.object().put("sites", sites).finish())
  for couple in 0..carrier_count / 2 {
    for route in 0..routes {
      far_site = if are_routes_sealed { site(couple, route, 1) } else { sites[sites.size - 1] }
      ends = json.object().put("a", site(couple, route, 0)).put("b", far_site)
      pair = ends
        .put("customer", customer(couple, route))
        .put("route", if shape.names_per_link > 0 { "fixed" } else { "any" })
      _ = call(center, "POST", "/pairs", pair.finish())
    }
  }

  carriers = List.filled_by(carrier_count, i => new_carrier(center, longest("carrier-{i}")))
  starts_at = Clock.now().round_down(24h) + 72h
  plans =
    List.filled_by(carrier_count / 2, couple => json.encode(plan_for(couple, starts_at, shape)))
  times = json.object().put("starts_at", starts_at).put("closes_at", Clock.now() + 10m)
  week = call(center, "POST", "/weeks", times.finish()).at("id").text()
  for i, carrier in carriers { _ = call(carrier, "PUT", "/weeks/{week}/plan", plans[i / 2]) }

  // Every plan is in, so the center puts the closing off as far as it can, and then closes early.
  for closes_at in [starts_at, Clock.now() + 5s] {
    closing = json.object().put("closes_at", closes_at).finish()
    _ = call(center, "PUT", "/weeks/{week}/closing", closing)
  }

  wait_for_stage(center, week, ["checking", "decided"], 15m)
  _ = exec.stop(server, :kill, 0s)
  server = start()
  wait_for_stage(center, week, ["decided"], 15m)

  var statuses = Map<Text, Int>()
  for carrier in carriers {
    decisions = get(carrier, "/weeks/{week}/decisions")
    for decision in decisions.at("decisions").items() {
      statuses.increment(decision.at("status").text())
    }
  }

  if statuses != Map<Text, Int>.of_pairs([("approved", 2_500), ("moved", 2_500)]) {
    panic("half of the jobs should have moved")
  }

  check_size(center, "/sites", "sites", 10_000)
  check_size(center, "/pairs", "pairs", 2_000)
  check_size(center, "/weeks/{week}/receipts", "sealed", 50)
  check_size(
    center,
    "/weeks/{week}/schedule",
    if are_routes_sealed { "protected" } else { "unprotected" },
    2_000,
  )
  check_size(center, "/weeks/{week}/clashes", "clashes", if are_routes_sealed { 50 } else { 0 })
  check_size(carriers[0], "/weeks/{week}/plan", "links", routes * shape.hops)

  stop(server)
}
