// Worked examples of deciding a week. random_weeks.tests tries many more against a model.
import ./decision { Reason }
import ./sample_plans { at, closed_week }

const sites: List<Name> = ["york", "hull", "leeds", "hub"]

const bank = Pair { customer: "bank", a: "leeds", b: "york" }
const shop = Pair { customer: "shop", a: "leeds", b: "hull" }
const fixed_bank = Pair { ..bank, route: :fixed }
const clinic = Pair { customer: "clinic", a: "york", b: "hull" }

fn outcomes(pairs: [Pair], plans: [Plan], checked_at: Moment = at(0)) -> List<List<Outcome>> {
  decided = closed_week(pairs, sites, plans).decide(checked_at)
  decided.map(decisions => decisions.map(decision => decision.outcome))
}

fn link(id: Name, a: Name, b: Name) -> Link { Link { id, a, b } }

fn job_on(link_id: Name, start: Int) -> Job {
  Job { id: "at-{start}", links: [link_id], starts_at: at(start), minutes: 60, overrun_minutes: 0 }
}

test "a backup path may cross two carriers at a site, but not at junctions that share a name" {
  main = Plan { links: [link("line", "york", "hull")], jobs: [job_on("line", 0)] }
  west = Plan { links: [link("line", "york", "hub")], jobs: [] }
  east = Plan { links: [link("line", "hub", "hull")], jobs: [] }
  expect outcomes([clinic], [main, west, east])[0] == [:approved(at(0))]

  (own_west, own_east) = (Plan { ..west, junctions: ["hub"] }, Plan { ..east, junctions: ["hub"] })
  expect outcomes([clinic], [main, own_west, own_east])[0] == [:held(:only_path)]

  // The center may list a site after a carrier has sealed a junction of that name.
  expect outcomes([clinic], [main, own_west, east])[0] == [:held(:only_path)]
}

test "one carrier's first job comes before another's second" {
  links: List<Link> = [link("line", "york", "hull")]
  long = Plan { links, jobs: [job_on("line", 0), job_on("line", 100)] }
  short = Plan { links, jobs: [job_on("line", 100)] }
  expect outcomes([clinic], [long, short])
    == [[:approved(at(0)), :held(:clash)], [:approved(at(100))]]
}

// Two hours of work, which may overrun by half an hour. It asks for 01:00.
fn night_on(link_id: Name, alternatives: [Int] = []) -> Job {
  Job {
    ..job_on(link_id, 60),
    id: link_id,
    minutes: 120,
    overrun_minutes: 30,
    alternatives: alternatives.map(at),
  }
}

fn line_from_leeds(end: Name, alternatives: [Int] = []) -> Plan {
  Plan { links: [link("line", "leeds", end)], jobs: [night_on("line", alternatives)] }
}

test "on a partly sealed route, the job that can move does, whoever has the first turn" {
  (north, south) = (line_from_leeds("hull"), line_from_leeds("hull", [210]))
  expect outcomes([bank], [north, south]) == [[:approved(at(60))], [:moved(at(210))]]
  expect outcomes([bank], [south, north]) == [[:moved(at(210))], [:approved(at(60))]]
}

test "on a partly sealed route, the second in turn is held if moving can't clear the overrun" {
  (north, south) = (line_from_leeds("hull"), line_from_leeds("hull", [209]))
  for plans in [[north, south], [south, north]] {
    expect outcomes([bank], plans) == [[:approved(at(60))], [:held(:route_unknown)]]
  }
}

test "work on the only sealed link of a partly sealed route is held at any time" {
  expect outcomes([bank], [line_from_leeds("hull", [23 * 60])]) == [[:held(:route_unknown)]]
}

test "a site may be cut off only if every pair has a sealed path, and a junction always may" {
  north = Plan {
    junctions: ["yard"],
    links: [
      link("line", "leeds", "york"),
      link("spur", "leeds", "derby"),
      link("stub", "leeds", "yard"),
    ],
    jobs: [night_on("spur"), night_on("stub")],
  }

  south = Plan { ..line_from_leeds("york"), jobs: [] }
  expect outcomes([bank], [north, south])[0] == [:approved(at(60)), :approved(at(60))]
  expect outcomes([bank, shop], [north, south])[0] == [:held(:route_unknown), :approved(at(60))]
}

test "a pair that has a sealed path gives the usual reasons, though another has none" {
  line = line_from_leeds("york")
  expect outcomes([bank, shop], [line]) == [[:held(:only_path)]]
  expect outcomes([bank, shop], [line, line]) == [[:approved(at(60))], [:held(:clash)]]
}

test "a job that cuts a site off by itself is told `clash` only if it clashes at every time" {
  alternatives: List<Int> = each([], [209], [210])
  both = Plan {
    links: [link("line", "leeds", "york"), link("spur", "leeds", "derby")],
    jobs: [Job { ..night_on("line", alternatives), links: ["line", "spur"] }],
  }

  reason: Reason = if alternatives.has(210) { :route_unknown } else { :clash }
  expect outcomes([bank, shop], [both, line_from_leeds("york")])
    == [[:held(reason)], [:approved(at(60))]]
}

fn carrying(names: [Name], take plan: Plan) -> Plan {
  for edit line in plan.links { line.customers = names }
  plan
}

fn without_work(take plan: Plan) -> Plan { Plan { ..plan, jobs: [] } }

// Expects these outcomes for each plan in every order of turns.
fn expect_in_any_order(pairs: [Pair], plans: [Plan], expected: [List<Outcome>]) {
  var left = List<Size>.filled_by(plans.size, i => i)
  turns = List<Size>.filled_by(plans.size, _ => left.remove(each(0..left.size)))
  expect outcomes(pairs, turns.map(i => plans[i])) == turns.map(i => expected[i])
}

test "a link that doesn't name the customer is a backup only if the pair's route is `any`" {
  plans: List<Plan> = [
    carrying(["bank"], line_from_leeds("york")),
    carrying(["bank"], line_from_leeds("york", [210])),
    carrying(each(["shop"], []), without_work(line_from_leeds("york"))),
  ]

  pairs: List<Pair> = each([bank], [fixed_bank], [bank, fixed_bank])
  south: Outcome = if pairs.has(fixed_bank) { :moved(at(210)) } else { :approved(at(60)) }
  expect_in_any_order(pairs, plans, [[:approved(at(60))], [south], []])
}

test "a backup whose name is misspelt leaves a fixed pair with one path" {
  plans: List<Plan> = [
    carrying(["bank"], line_from_leeds("york")),
    carrying(["bnak"], line_from_leeds("york", [210])),
    carrying(["shop"], without_work(line_from_leeds("york"))),
  ]

  expect_in_any_order([fixed_bank], plans, [[:held(:only_path)], [:approved(at(60))], []])
}

test "a job takes a link down for all of its customers, and a fixed route may cross a junction" {
  by_hub = Plan {
    junctions: ["hub"],
    links: [link("west", "leeds", "hub"), link("line", "hub", "york")],
    jobs: [night_on("line")],
  }

  plans: List<Plan> = [
    carrying(["shop", "bank"], line_from_leeds("york", [210])),
    carrying(["bank"], by_hub),
    carrying(["shop"], line_from_leeds("york")),
  ]

  pairs: List<Pair> = [fixed_bank, Pair { ..fixed_bank, customer: "shop" }]
  expect_in_any_order(pairs, plans, [[:moved(at(210))], [:approved(at(60))], [:approved(at(60))]])
}

test "a fixed pair that no link names brings in the cautious rule" {
  line = line_from_leeds("york")
  expect outcomes([fixed_bank], [line, line]) == [[:approved(at(60))], [:held(:route_unknown)]]
}

// West's links join all three sites, and name nobody.
fn two_lines_to_hull() -> List<Plan> {
  line = carrying(["bank"], line_from_leeds("hull"))
  west = Plan { links: [link("near", "leeds", "hull"), link("far", "hull", "york")], jobs: [] }
  [line, line, west]
}

test "a partly sealed fixed route keeps its main or its backup line, whatever else joins its sites" {
  expect outcomes([fixed_bank], two_lines_to_hull())
    == [[:approved(at(60))], [:held(:route_unknown)], []]

  east = Plan { links: [Link { ..link("last", "hull", "york"), customers: ["bank"] }], jobs: [] }
  expect outcomes([fixed_bank], two_lines_to_hull() + [east])
    == [[:approved(at(60))], [:held(:clash)], [], []]
}

test "a customer's own links are under the cautious rule only if its fixed pair has no path" {
  other =
    each(Pair { ..fixed_bank, customer: "shop" }, Pair { customer: "bank", a: "leeds", b: "derby" })

  line = carrying(["bank"], without_work(line_from_leeds("york")))
  expect outcomes([fixed_bank, other], two_lines_to_hull() + [line])
    == [[:approved(at(60))], [:approved(at(60))], [], []]
}

test "a junction may be cut off under the cautious rule unless a listed site has its name" {
  stub = Plan { ..line_from_leeds("yard"), junctions: ["yard"] }
  week = closed_week([bank], sites, [stub])
  expect week.decide(at(0))[0][0].outcome == :approved(at(60))
  expect Unsealed { ..week, sites: sites + ["yard"] }.decide(at(0))[0][0].outcome
    == :held(:route_unknown)
}

test "a time has passed once its minute is over, and that reason comes before any other" {
  line = line_from_leeds("york")
  plans: List<Plan> = [line, line]
  expect outcomes([bank], plans, checked_at: at(61) - 1us) == [[:approved(at(60))], [:held(:clash)]]
  expect outcomes([bank], plans, checked_at: at(61)) == [[:held(:too_late)], [:held(:too_late)]]
  expect outcomes([bank], [line_from_leeds(each("york", "hull"))], checked_at: at(61))
    == [[:held(:too_late)]]
  expect outcomes([bank], [line_from_leeds("york", [61])], checked_at: at(61))
    == [[:held(:only_path)]]
}

test "no job is moved to a time that has passed to make room for another" {
  plans: List<Plan> = [
    Plan { ..line_from_leeds("york"), jobs: [Job { ..night_on("line", [0]), minutes: 1 }] },
    line_from_leeds("york"),
  ]

  expect outcomes([bank], plans, checked_at: at(0)) == [[:moved(at(0))], [:approved(at(60))]]
  expect outcomes([bank], plans, checked_at: at(1)) == [[:approved(at(60))], [:held(:clash)]]
}
