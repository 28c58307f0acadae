import random
import ./decision { Reason }
import ./plan { Link }
import ./state { Route }

const first_week = Week { starts_at: Moment.epoch(), closes_at: Moment.epoch(), stage: :checking }

fn at(minute: Int) -> Moment { Moment.from_seconds(minute * 60) }

fn link(id: Name, a: Name, b: Name) -> Link { Link { id, a, b } }

fn job_on(link_id: Name, start: Int) -> Job {
  Job { id: "at-{start}", links: [link_id], starts_at: at(start), minutes: 60, overrun_minutes: 0 }
}

fn unsealed(plans: [Plan]) -> Unsealed {
  Unsealed {
    week: first_week,
    pairs: [Pair { customer: "bank", a: "york", b: "hull" }],
    sites,
    entries: plans.map(plan => Entry { carrier_id: "id", carrier: "name", plan }),
  }
}

fn outcomes(plans: [Plan]) -> List<List<Outcome>> {
  unsealed(plans).decide(at(0)).map(decisions => decisions.map(decision => decision.outcome))
}

test "a backup path may cross two carriers at a site, but not at junctions that share a name" {
  main = Plan { links: [link("line", "york", "hull")], jobs: [job_on("line", 0)] }
  west = Plan { links: [link("line", "york", "hub")], jobs: [] }
  east = Plan { links: [link("line", "hub", "hull")], jobs: [] }
  expect outcomes([main, west, east])[0] == [:approved(at(0))]

  (own_west, own_east) = (Plan { ..west, junctions: ["hub"] }, Plan { ..east, junctions: ["hub"] })
  expect outcomes([main, own_west, own_east])[0] == [:held(:only_path)]

  // The center may list a site after a carrier has sealed a junction of that name.
  expect outcomes([main, own_west, east])[0] == [:held(:only_path)]
}

test "one carrier's first job comes before another's second" {
  links: List<Link> = [link("line", "york", "hull")]
  long = Plan { links, jobs: [job_on("line", 0), job_on("line", 100)] }
  short = Plan { links, jobs: [job_on("line", 100)] }
  expect outcomes([long, short]) == [[:approved(at(0)), :held(:clash)], [:approved(at(100))]]
}

// Two hours of work, which may overrun by half an hour. It asks for 01:00.
fn night_on(link_id: Name, alternatives: [Int] = []) -> Job {
  Job {
    ..job_on(link_id, 60),
    id: link_id,
    minutes: 120,
    overrun_minutes: 30,
    alternatives: alternatives.map(at),
  }
}

fn line_from_leeds(end: Name, alternatives: [Int] = []) -> Plan {
  Plan { links: [link("line", "leeds", end)], jobs: [night_on("line", alternatives)] }
}

const bank = Pair { customer: "bank", a: "leeds", b: "york" }
const shop = Pair { customer: "shop", a: "leeds", b: "hull" }

fn outcomes_for(pairs: [Pair], plans: [Plan]) -> List<List<Outcome>> {
  week = Unsealed { ..unsealed(plans), pairs }
  week.decide(at(0)).map(decisions => decisions.map(decision => decision.outcome))
}

test "on a partly sealed route, the job that can move does, whoever has the first turn" {
  (north, south) = (line_from_leeds("hull"), line_from_leeds("hull", [210]))
  expect outcomes_for([bank], [north, south]) == [[:approved(at(60))], [:moved(at(210))]]
  expect outcomes_for([bank], [south, north]) == [[:moved(at(210))], [:approved(at(60))]]
}

test "on a partly sealed route, the second in turn is held if moving can't clear the overrun" {
  (north, south) = (line_from_leeds("hull"), line_from_leeds("hull", [209]))
  for plans in [[north, south], [south, north]] {
    expect outcomes_for([bank], plans) == [[:approved(at(60))], [:held(:route_unknown)]]
  }
}

test "work on the only sealed link of a partly sealed route is held at any time" {
  expect outcomes_for([bank], [line_from_leeds("hull", [23 * 60])]) == [[:held(:route_unknown)]]
}

test "a site may be cut off only if every pair has a sealed path, and a junction always may" {
  north = Plan {
    junctions: ["yard"],
    links: [
      link("line", "leeds", "york"),
      link("spur", "leeds", "derby"),
      link("stub", "leeds", "yard"),
    ],
    jobs: [night_on("spur"), night_on("stub")],
  }

  south = Plan { ..line_from_leeds("york"), jobs: [] }
  expect outcomes_for([bank], [north, south])[0] == [:approved(at(60)), :approved(at(60))]
  expect outcomes_for([bank, shop], [north, south])[0] == [:held(:route_unknown), :approved(at(60))]
}

test "a pair that has a sealed path gives the usual reasons, though another has none" {
  line = line_from_leeds("york")
  expect outcomes_for([bank, shop], [line]) == [[:held(:only_path)]]
  expect outcomes_for([bank, shop], [line, line]) == [[:approved(at(60))], [:held(:clash)]]
}

test "a job that cuts a site off by itself is told `clash` only if it clashes at every time" {
  alternatives: List<Int> = each([], [209], [210])
  both = Plan {
    links: [link("line", "leeds", "york"), link("spur", "leeds", "derby")],
    jobs: [Job { ..night_on("line", alternatives), links: ["line", "spur"] }],
  }

  reason: Reason = if alternatives.has(210) { :route_unknown } else { :clash }
  expect outcomes_for([bank, shop], [both, line_from_leeds("york")])
    == [[:held(reason)], [:approved(at(60))]]
}

const fixed_bank = Pair { ..bank, route: :fixed }

fn carrying(names: [Name], take plan: Plan) -> Plan {
  for edit line in plan.links { line.customers = names }
  plan
}

fn without_work(take plan: Plan) -> Plan { Plan { ..plan, jobs: [] } }

// Expects these outcomes for each plan in every order of turns.
fn expect_in_any_order(pairs: [Pair], plans: [Plan], expected: [List<Outcome>]) {
  var left = List<Size>.filled_by(plans.size, i => i)
  turns = List<Size>.filled_by(plans.size, _ => left.remove(each(0..left.size)))
  expect outcomes_for(pairs, turns.map(i => plans[i])) == turns.map(i => expected[i])
}

test "a link that doesn't name the customer is a backup only if the pair's route is `any`" {
  plans: List<Plan> = [
    carrying(["bank"], line_from_leeds("york")),
    carrying(["bank"], line_from_leeds("york", [210])),
    carrying(each(["shop"], []), without_work(line_from_leeds("york"))),
  ]

  pairs: List<Pair> = each([bank], [fixed_bank], [bank, fixed_bank])
  south: Outcome = if pairs.has(fixed_bank) { :moved(at(210)) } else { :approved(at(60)) }
  expect_in_any_order(pairs, plans, [[:approved(at(60))], [south], []])
}

test "a backup whose name is misspelt leaves a fixed pair with one path" {
  plans: List<Plan> = [
    carrying(["bank"], line_from_leeds("york")),
    carrying(["bnak"], line_from_leeds("york", [210])),
    carrying(["shop"], without_work(line_from_leeds("york"))),
  ]

  expect_in_any_order([fixed_bank], plans, [[:held(:only_path)], [:approved(at(60))], []])
}

test "a job takes a link down for all of its customers, and a fixed route may cross a junction" {
  by_hub = Plan {
    junctions: ["hub"],
    links: [link("west", "leeds", "hub"), link("line", "hub", "york")],
    jobs: [night_on("line")],
  }

  plans: List<Plan> = [
    carrying(["shop", "bank"], line_from_leeds("york", [210])),
    carrying(["bank"], by_hub),
    carrying(["shop"], line_from_leeds("york")),
  ]

  pairs: List<Pair> = [fixed_bank, Pair { ..fixed_bank, customer: "shop" }]
  expect_in_any_order(pairs, plans, [[:moved(at(210))], [:approved(at(60))], [:approved(at(60))]])
}

test "a fixed pair that no link names brings in the cautious rule" {
  line = line_from_leeds("york")
  expect outcomes_for([fixed_bank], [line, line]) == [[:approved(at(60))], [:held(:route_unknown)]]
}

// West's links join all three sites, and name nobody.
fn two_lines_to_hull() -> List<Plan> {
  line = carrying(["bank"], line_from_leeds("hull"))
  west = Plan { links: [link("near", "leeds", "hull"), link("far", "hull", "york")], jobs: [] }
  [line, line, west]
}

test "a partly sealed fixed route keeps its main or its backup line, whatever else joins its sites" {
  expect outcomes_for([fixed_bank], two_lines_to_hull())
    == [[:approved(at(60))], [:held(:route_unknown)], []]

  east = Plan { links: [Link { ..link("last", "hull", "york"), customers: ["bank"] }], jobs: [] }
  expect outcomes_for([fixed_bank], two_lines_to_hull() + [east])
    == [[:approved(at(60))], [:held(:clash)], [], []]
}

test "a customer's own links are under the cautious rule only if its fixed pair has no path" {
  other =
    each(Pair { ..fixed_bank, customer: "shop" }, Pair { customer: "bank", a: "leeds", b: "derby" })

  line = carrying(["bank"], without_work(line_from_leeds("york")))
  expect outcomes_for([fixed_bank, other], two_lines_to_hull() + [line])
    == [[:approved(at(60))], [:approved(at(60))], [], []]
}

test "a junction may be cut off under the cautious rule unless a listed site has its name" {
  stub = Plan { ..line_from_leeds("yard"), junctions: ["yard"] }
  week = Unsealed { ..unsealed([stub]), pairs: [bank] }
  expect week.decide(at(0))[0][0].outcome == :approved(at(60))
  expect Unsealed { ..week, sites: sites + ["yard"] }.decide(at(0))[0][0].outcome
    == :held(:route_unknown)
}

fn outcomes_when(checked_at: Moment, plans: [Plan]) -> List<Outcome> {
  week = Unsealed { ..unsealed(plans), pairs: [bank] }
  week.decide(checked_at).map(decisions => decisions[0].outcome)
}

test "a time has passed once its minute is over, and that reason comes before any other" {
  line = line_from_leeds("york")
  plans: List<Plan> = [line, line]
  expect outcomes_when(at(61) - 1us, plans) == [:approved(at(60)), :held(:clash)]
  expect outcomes_when(at(61), plans) == [:held(:too_late), :held(:too_late)]
  expect outcomes_when(at(61), [line_from_leeds(each("york", "hull"))]) == [:held(:too_late)]
  expect outcomes_when(at(61), [line_from_leeds("york", [61])]) == [:held(:only_path)]
}

test "no job is moved to a time that has passed to make room for another" {
  plans: List<Plan> = [
    Plan { ..line_from_leeds("york"), jobs: [Job { ..night_on("line", [0]), minutes: 1 }] },
    line_from_leeds("york"),
  ]

  expect outcomes_when(at(0), plans) == [:moved(at(0)), :approved(at(60))]
  expect outcomes_when(at(1), plans) == [:approved(at(60)), :held(:clash)]
}

// The rest is a model that works on the plans and decisions as people see them, with no numbering.
// Every job in a random week is over by this minute.
const last_minute = 15

// "hub" is a site too, so it means the site in any plan that has no junction of that name. In some
// weeks it's left off the list, so that those junctions are ordinary ones.
const sites: List<Name> = ["york", "hull", "leeds", "hub"]

fn random_week(seed: Int) -> Unsealed {
  var rng = random.new(seed)
  var ends = copy sites
  pairs = List.filled_by(rng.between(1, 3), i => {
    rng.shuffle(edit ends)
    Pair { customer: "customer-{i}", a: ends[0], b: ends[1] }
  })

  Unsealed { ..unsealed(List.filled_by(rng.between(2, 4), _ => random_plan(edit rng))), pairs }
}

const customers: List<Name> = ["bank", "shop", "mill"]

// The same week with names on its links, and most of its pairs fixed. No pair is the mill's.
fn with_fixed_routes(take week: Unsealed, seed: Int) -> Unsealed {
  var rng = random.new(~seed)
  for edit pair in week.pairs {
    pair.customer = customers[rng.below(2)]
    pair.route = if rng.below(4) == 0 { :any } else { :fixed }
  }

  for edit entry in week.entries {
    for edit line in entry.plan.links {
      for name in customers {
        if rng.below(3) > 0 { line.customers.push(name) }
      }
    }
  }

  week
}

fn random_week_of_kind(seed: Int, has_fixed_routes: Bool) -> Unsealed {
  week = Unsealed { ..random_week(seed), sites: sites[..if seed % 2 == 0 { 3 } else { 4 }] }
  if has_fixed_routes { with_fixed_routes(week, seed) } else { week }
}

fn check_time(seed: Int, is_late: Bool) -> Moment {
  if is_late { at(1) + 30s * seed.floor_mod(7) } else { at(0) }
}

fn random_plan(edit rng: random.Rng) -> Plan {
  var ends = copy sites
  var plan = Plan { junctions: if rng.below(3) == 0 { [] } else { ["hub"] }, links: [], jobs: [] }
  for i in 0..rng.between(1, 4) {
    rng.shuffle(edit ends)
    plan.links.push(link("link-{i}", ends[0], ends[1]))
  }

  for i in 0..rng.below(4) {
    start = rng.below(4)
    plan.jobs.push(Job {
      id: "job-{i}",
      links: List<Name>.filled_by(
        rng.between(1, 3),
        _ => plan.links[rng.below(plan.links.size)].id,
      ),
      starts_at: at(start),
      minutes: rng.between(1, 3),
      overrun_minutes: rng.below(3),
      alternatives: List.filled_by(rng.below(3), later => at(start + 2 + later * 3)),
    })
  }

  plan
}

data Outage { carrier: Int, job: Job, start: Moment }

fn Outage.takes_down(self, carrier: Int, line: Link, moment: Moment) -> Bool {
  @carrier == carrier
    and @job.links.has(line.id)
    and @start <= moment < @start + 1m * (@job.minutes + @job.overrun_minutes)
}

fn is_connected(unsealed: Unsealed, pair: Pair, is_down: fn(Int, Link) -> Bool) -> Bool {
  var reached = Set<Text>.of([pair.a]), earlier_size = 0
  while reached.size > earlier_size {
    earlier_size = reached.size
    for carrier, entry in unsealed.entries {
      for line in entry.plan.links {
        if is_down(carrier, line) { continue }
        if pair.route is :fixed and not line.customers.has(pair.customer) { continue }
        ends = [line.a, line.b].map(end => {
          if entry.plan.junctions.has(end) { "{end}-of-{carrier}" } else { "{end}" }
        })

        if ends.any(end => reached.has(end)) { reached.extend(ends) }
      }
    }
  }

  reached.has(pair.b)
}

fn cuts_anyone_off(unsealed: Unsealed, outages: [Outage]) -> Bool {
  for pair in unsealed.pairs {
    if not is_connected(unsealed, pair, (_, _) => false) { continue }
    for minute in 0..last_minute {
      is_served = is_connected(unsealed, pair, (carrier, line) => {
        outages.any(outage => outage.takes_down(carrier, line, at(minute)))
      })

      if not is_served { return true }
    }
  }

  false
}

// If any pair has no sealed path, every two sites are treated as a protected pair. If it's fixed,
// they're also treated as a fixed pair of its customer's. Each junction that has a listed name is
// one more site.
fn is_unsafe(unsealed: Unsealed, outages: [Outage]) -> Bool {
  var pairs = copy unsealed.pairs, places = copy sites
  for carrier, entry in unsealed.entries {
    for name in entry.plan.junctions {
      if unsealed.sites.has(name) { places.push("{name}-of-{carrier}") }
    }
  }

  for pair in unsealed.pairs {
    if is_connected(unsealed, pair, (_, _) => false) { continue }
    for sites_pair in every_two_sites("anyone", :any, places) { pairs.push_unique(sites_pair) }
    if pair.route is :fixed { pairs += every_two_sites(pair.customer, :fixed, places) }
  }

  cuts_anyone_off(Unsealed { ..unsealed, pairs }, outages)
}

fn every_two_sites(customer: Name, route: Route, among: [Name] = sites) -> List<Pair> {
  among.flat_map(a => among.filter(b => a < b).map(b => Pair { customer, a, b, route }))
}

fn approved_outages(unsealed: Unsealed, decisions: [List<Decision>]) -> List<Outage> {
  var outages = List<Outage>()
  for carrier, entry in unsealed.entries {
    for i, job in entry.plan.jobs {
      match decisions[carrier][i].outcome {
        :approved(start) | :moved(start) => outages.push(Outage { carrier, job, start })
        :held(_) => {}
      }
    }
  }

  outages
}

fn times_left(checked_at: Moment, job: Job) -> List<Moment> {
  this_minute = checked_at.round_down(1m)
  ([job.starts_at] + job.alternatives).filter(time => time >= this_minute)
}

test "the decisions never cut a customer off, and use only offered times that haven't passed" (
  seed: Int,
) {
  unsealed = random_week_of_kind(seed, has_fixed_routes: each(false, true))
  checked_at = check_time(seed, is_late: each(false, true))
  decisions = unsealed.decide(checked_at)
  for carrier, entry in unsealed.entries {
    expect decisions[carrier].map(decision => decision.job) == entry.plan.jobs.map(job => job.id)
    for i, job in entry.plan.jobs {
      match decisions[carrier][i].outcome {
        :approved(start) => expect start == job.starts_at and times_left(checked_at, job).has(start)
        :moved(start) =>
          expect job.alternatives.has(start) and times_left(checked_at, job).has(start)
        :held(_) => {}
      }
    }
  }

  expect not cuts_anyone_off(unsealed, approved_outages(unsealed, decisions))
  expect not is_unsafe(unsealed, approved_outages(unsealed, decisions))
}

// Each pair in turn is the only one, or the work that's held for the others would often shield it.
test "no customer is cut off, whichever carriers keep their links to themselves" (seed: Int) {
  week = with_fixed_routes(random_week(seed), seed)
  for pair in every_two_sites("bank", each(Route.all)) {
    whole = Unsealed { ..week, pairs: [pair] }
    for sealing in 1..whole.entries.size {
      unsealed = Unsealed { ..whole, entries: whole.entries[..sealing] }
      expect not cuts_anyone_off(whole, approved_outages(unsealed, unsealed.decide(at(0))))
    }
  }
}

// In the real network, any of the junctions called "hub" may be the site of that name.
test "no customer is cut off, whichever junctions are really sites" (seed: Int) {
  week = with_fixed_routes(random_week(seed), seed)
  var rng = random.new(seed)
  for pair in every_two_sites("bank", each(Route.all)) {
    var whole = Unsealed { ..week, pairs: [pair] }
    unsealed = Unsealed { ..whole, entries: whole.entries[..rng.between(1, whole.entries.size)] }
    for edit entry in whole.entries {
      if rng.below(3) > 0 { entry.plan.junctions = [] }
    }

    expect not cuts_anyone_off(whole, approved_outages(unsealed, unsealed.decide(at(0))))
  }
}

test "a job is moved or held only if its better times have passed or would cut a customer off" (
  seed: Int,
) {
  unsealed = random_week_of_kind(seed, has_fixed_routes: each(false, true))
  checked_at = check_time(seed, is_late: each(false, true))
  decisions = unsealed.decide(checked_at)
  outages = approved_outages(unsealed, decisions)
  for carrier, entry in unsealed.entries {
    for i, job in entry.plan.jobs {
      outcome = decisions[carrier][i].outcome
      times = times_left(checked_at, job)
      expect (outcome == :held(:too_late)) == times.is_empty()
      if times.is_empty() { continue }

      alone = Outage { carrier, job, start: job.starts_at }
      expect (outcome == :held(:only_path)) == cuts_anyone_off(unsealed, [alone])

      others = outages.filter(outage => outage.carrier != carrier or outage.job.id != job.id)
      for start in times {
        if outcome == :approved(start) or outcome == :moved(start) { break }
        expect is_unsafe(unsealed, others + [Outage { carrier, job, start }])
      }

      if outcome is :held(reason) and reason is not :only_path {
        always_clashes =
          times.all(start => cuts_anyone_off(unsealed, others + [Outage { carrier, job, start }]))
        expect reason == if always_clashes { :clash } else { :route_unknown }
      }
    }
  }
}

test "names on links change nothing in a week that has no fixed pair" (seed: Int) {
  plain = random_week(seed)
  expect Unsealed { ..with_fixed_routes(plain, seed), pairs: plain.pairs }.decide(at(0))
    == plain.decide(at(0))
}

test "the random weeks have every kind of decision" {
  has_fixed_routes = each(false, true)
  found = List
    .filled_by(
      50,
      seed => random_week_of_kind(seed, has_fixed_routes)
        .decide(check_time(seed, is_late: seed % 3 == 0))
        .flat_map(own => own),
    )
    .flat_map(decisions => decisions.map(decision => decision.outcome))
  expect found.any(outcome => outcome is :approved(_))
    and found.any(outcome => outcome is :moved(_))
  expect Reason.all.all(reason => found.has(:held(reason)))
}
