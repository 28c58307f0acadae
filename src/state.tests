// These tests break each rule in `State.rules` on purpose. The routes never do, so nothing else
// would notice if a rule were weakened or removed.
import ./plan { Job, Link }

// The changes are made at the epoch. By then, two weeks are open and another has been decided.
const open_id = WeekId { year: 1970, month: 1, day: 9 }
const busy_id = WeekId { year: 1970, month: 1, day: 16 }  // This open one has a plan.
const decided_id = WeekId { year: 1970, month: 1, day: 2 }
const open = Week { starts_at: Moment.epoch() + 192h, closes_at: Moment.epoch() + 1h }
const decided = Week { starts_at: Moment.epoch() + 24h, closes_at: Moment.epoch(), stage: :decided }

fn sealed_by(owner: Str, carrier: Name = "ann") -> Private<Sealed> {
  Private(owner, Sealed { carrier, plan: Plan { links: [], jobs: [] } })
}

fn sample_state() -> State {
  var state = State {}
  state.sites.put("york", Site {})
  for name in ["ann", "bo"] { state.carriers.put(name, Carrier { name }) }
  state.weeks.put(open_id, open)
  state.weeks.put(busy_id, Week { ..open, starts_at: open.ends_at() })
  state.weeks.put(decided_id, decided)
  state.plans.put((decided_id, "ann"), sealed_by("ann"))
  state.plans.put((busy_id, "ann"), sealed_by("ann"))
  state.closings.put(decided_id, Closing { turns: ["ann"], pairs: [] })
  state.decisions.put((decided_id, "ann"), Private("ann", Decisions { jobs: [] }))
  state
}

// Returns whether the rules let this user make this edit to the sample.
fn is_allowed(user_id: Str, make_edit: fn(edit State)) -> Bool {
  is_allowed_from(sample_state(), Moment.epoch(), user_id, make_edit)
}

fn is_allowed_from(before: State, now: Moment, user_id: Str, make_edit: fn(edit State)) -> Bool {
  role = if user_id == "center" { center_role } else { 0 }
  var after = copy before, tx = saved_state.fake_tx(user_id, now, role)
  make_edit(edit after)
  saved_state.run_rules(before, after, edit tx)
  tx.broken_rule is none
}

test "the center adds sites, and they stay" {
  expect is_allowed("center", state => state.sites.put("hull", Site {}))
  expect not is_allowed("ann", state => state.sites.put("hull", Site {}))
  expect not is_allowed("center", state => state.sites.remove("york"))
}

test "there are at most 10,000 sites" {
  expect is_allowed("center", state => for i in 1..10_000 { state.sites.put("{i}", Site {}) })
  expect not is_allowed("center", state => for i in 0..10_000 { state.sites.put("{i}", Site {}) })
}

test "only the center admits and removes carriers" {
  expect is_allowed("center", state => state.carriers.put("cy", Carrier { name: "cy" }))
  expect not is_allowed("ann", state => state.carriers.put("cy", Carrier { name: "cy" }))
  expect not is_allowed("ann", state => state.carriers.remove("bo"))
}

test "only the center says which pairs are protected" {
  pair = Pair { customer: "bank", a: "york", b: "hull" }
  expect is_allowed("center", state => state.pairs.put("1", pair))
  expect not is_allowed("ann", state => state.pairs.put("1", pair))
  expect not is_allowed("center", state => for i in 0..2_001 { state.pairs.put("{i}", pair) })
}

test "a week keeps its start, and only moves forward" {
  earlier = Week { ..open, starts_at: open.starts_at - 1m }
  expect is_allowed("center", state => state.weeks.remove(open_id))
  expect not is_allowed("ann", state => state.weeks.remove(open_id))
  expect not is_allowed("center", state => state.weeks.remove(decided_id))
  expect not is_allowed("center", state => state.weeks.put(open_id, earlier))
  expect not is_allowed("", state => state.weeks.put(open_id, Week { ..open, stage: :checking }))
  expect not is_allowed("", state => state.weeks.put(decided_id, Week { ..decided, stage: :open }))
}

// Returns whether this user may give the open week this closing time.
fn may_move(user_id: Str, closes_at: Moment, now: Moment = Moment.epoch()) -> Bool {
  is_allowed_from(sample_state(), now, user_id, state => {
    state.weeks.put(open_id, Week { ..open, closes_at })
  })
}

test "only the center moves a deadline, before it comes, to between now and the week's start" {
  later = open.closes_at + 1m
  expect may_move("center", later) and not may_move("ann", later) and not may_move("", later)
  expect may_move("center", Moment.epoch() + 1ms) and not may_move("center", Moment.epoch())
  expect may_move("center", open.starts_at) and not may_move("center", open.starts_at + 1ms)
  expect may_move("center", later, open.closes_at - 1ms)
  expect not may_move("center", later, open.closes_at)

  // Setting the clock back doesn't help, even along with a step that the week may take.
  var before = sample_state()
  before.weeks.put(open_id, Week { ..open, stage: :checking })
  for closes_at in [open.closes_at, later] {
    may_decide = is_allowed_from(before, Moment.epoch(), "center", state => {
      state.weeks.put(open_id, Week { ..open, closes_at, stage: :decided, checked_at: closes_at })
    })

    expect may_decide == (closes_at == open.closes_at)
  }
}

test "a week that's decided has the time of its check" {
  var before = sample_state()
  before.weeks.put(open_id, Week { ..open, stage: :checking })
  checked_at: Moment? = each(none, open.closes_at)
  may_decide = is_allowed_from(before, open.closes_at, "", state => {
    state.weeks.put(open_id, Week { ..open, stage: :decided, checked_at })
  })

  expect may_decide == (checked_at is not none)
}

// Returns whether the center may add a week that starts this long after the epoch.
fn may_open(start: Duration) -> Bool {
  week = Week { ..open, starts_at: Moment.epoch() + start }
  is_allowed("center", state => state.weeks.put(WeekId { year: 1971, month: 1, day: 1 }, week))
}

test "a new week overlaps no other" {
  expect may_open(528h) and not may_open(528h - 1m)
  expect may_open(-144h) and not may_open(-144h + 1m)
  expect not may_open(192h)
}

test "a week that has plans stays" {
  expect not is_allowed("center", state => state.weeks.remove(busy_id))
  expect not is_allowed("center", state => {
    state.weeks.remove(decided_id)
    state.closings.remove(decided_id)
    state.carriers.remove("ann")
    for id in [decided_id, busy_id] { state.plans.remove((id, "ann")) }
    state.decisions.remove((decided_id, "ann"))
  })
}

test "only the center cancels a closed week that has no plans" {
  var before = sample_state()
  before.weeks.put(open_id, Week { ..open, stage: each(:checking, :decided) })
  before.closings.put(open_id, Closing { turns: [], pairs: [] })
  user_id = each("center", "ann", "")
  may_cancel = is_allowed_from(before, open.closes_at, user_id, state => {
    state.weeks.remove(open_id)
    state.closings.remove(open_id)
  })

  expect may_cancel == (user_id == "center")
}

test "a plan is changed only by its carrier, or removed with it" {
  expect is_allowed("ann", state => state.plans.put((open_id, "ann"), sealed_by("ann")))
  expect not is_allowed("ann", state => state.plans.put((open_id, "ann"), sealed_by("bo")))
  expect not is_allowed("bo", state => state.plans.put((open_id, "ann"), sealed_by("ann")))
  expect not is_allowed(
    "center",
    state => state.plans.put((open_id, "center"), sealed_by("center")),
  )
  expect is_allowed("ann", state => state.plans.remove((busy_id, "ann")))
  expect not is_allowed("center", state => state.plans.remove((busy_id, "ann")))
  expect is_allowed("center", state => {
    state.carriers.remove("ann")
    state.plans.remove((busy_id, "ann"))
  })
}

test "a removed carrier leaves no plan in an open week" {
  expect is_allowed("center", state => state.carriers.remove("bo"))
  expect not is_allowed("center", state => state.carriers.remove("ann"))
  expect is_allowed("center", state => {
    state.carriers.remove("ann")
    state.withdraw_open_plans("ann", Moment.epoch())
    expect state.plans.all().keys() == [(decided_id, "ann")]
  })
}

test "nobody is admitted while an unclosed week has a removed carrier's plan" {
  id = each(open_id, decided_id)
  var before = sample_state()
  before.plans.put((id, "gone"), sealed_by("gone"))
  may_admit = is_allowed_from(before, Moment.epoch(), "center", state => {
    state.carriers.put("cy", Carrier { name: "cy" })
  })

  expect may_admit == (id == decided_id)
}

test "a week that has a removed carrier's plan isn't put off" {
  (id, shift) = (each(open_id, busy_id), each(-1ms, 0ms, 1ms))
  var before = sample_state()
  before.plans.put((id, "gone"), sealed_by("gone"))
  may_shift = is_allowed_from(before, Moment.epoch(), "center", state => {
    _ = state.weeks.update(busy_id, week => { week.closes_at += shift })
  })

  expect may_shift == (id != busy_id or shift <= 0ms)
}

test "no plan changes after closing" {
  expect not is_allowed("bo", state => state.plans.put((decided_id, "bo"), sealed_by("bo")))
  expect not is_allowed(
    "ann",
    state => state.plans.put((decided_id, "ann"), sealed_by("ann", "new")),
  )
  expect not is_allowed("ann", state => state.plans.remove((decided_id, "ann")))

  // The deadline counts even though the step that closes the week hasn't run.
  for now in [open.closes_at - 1ms, open.closes_at] {
    may_seal = is_allowed_from(
      sample_state(),
      now,
      "bo",
      state => state.plans.put((open_id, "bo"), sealed_by("bo")),
    )
    expect may_seal == (now < open.closes_at)
  }
}

// Returns whether Ann may store a plan that has one link from York, and an hour's work.
fn may_store(far_end: Name, works_on: Name, start: Duration) -> Bool {
  starts_at = open.starts_at + start
  job = Job { id: "splice", links: [works_on], starts_at, minutes: 45, overrun_minutes: 15 }
  plan = Plan {
    junctions: ["hub"],
    links: [Link { id: "line", a: "york", b: far_end }],
    jobs: [job],
  }

  stored = Private("ann", Sealed { carrier: "ann", plan })
  is_allowed("ann", state => state.plans.put((open_id, "ann"), stored))
}

test "a plan is valid for its week" {
  expect may_store("hub", "line", 0h) and may_store("hub", "line", 167h)
  expect not may_store("hub", "line", -1m) and not may_store("hub", "line", 167h + 1m)
  expect not may_store("hub", "spur", 0h)
  expect not may_store("unlisted", "line", 0h)
}

const bank = Pair { customer: "bank", a: "york", b: "hull" }
const shop = Pair { ..bank, customer: "shop" }

test "no pair changes between a deadline and its closing" {
  var before = sample_state()
  before.pairs.put("bank", bank)
  now = open.closes_at + each(-1ms, 0ms, 1h)
  is_in_time = now < open.closes_at
  expect is_allowed_from(before, now, "center", state => state.pairs.remove("bank")) == is_in_time
  expect is_allowed_from(before, now, "center", state => state.pairs.put("2", shop)) == is_in_time
}

// Returns whether a week may be closed like this, if Ann and Bo have sealed and two pairs are
// listed.
fn may_close(closing: Closing?, now: Moment = open.closes_at) -> Bool {
  var before = sample_state()
  before.plans.put((busy_id, "bo"), sealed_by("bo"))
  for pair in [bank, shop] { before.pairs.put(pair.customer, pair) }
  is_allowed_from(before, now, "", state => {
    _ = state.weeks.update(busy_id, week => { week.stage = :checking })
    if closing is some(fixed) { state.closings.put(busy_id, fixed) }
  })
}

test "closing takes in every listed pair and site, and each sealed plan once" {
  whole = Closing { turns: ["bo", "ann"], pairs: [bank, shop], sites: ["york"] }
  expect may_close(whole) and not may_close(whole, open.closes_at - 1ms)
  expect not may_close(none)
  expect not may_close(Closing { ..whole, sites: [] })
  expect not may_close(Closing { ..whole, sites: none })
  expect not may_close(Closing { ..whole, pairs: [bank] })
  expect not may_close(Closing { ..whole, turns: ["bo"] })
  expect not may_close(Closing { ..whole, turns: ["bo", "ann", "bo"] })
  expect not may_close(Closing { ..whole, turns: ["bo", "ann", "cy"] })
}

test "a site counts for a week unless it was listed between the deadline and the closing" {
  var state = sample_state()
  for minute in 0..4 {
    state.sites.put("{minute}", Site { listed_at: open.closes_at + 1m * minute })
  }

  expect state.sites_listed_by(open.closes_at, open.closes_at + 2m) == ["0", "3", "york"]
  expect state.sites_for(Closing { turns: [], pairs: [] }) == ["york"]
}

test "what's fixed at closing stays fixed" {
  closing = Closing { turns: [], pairs: [] }
  expect not is_allowed("", state => state.closings.put(decided_id, closing))
  expect not is_allowed("", state => state.closings.put(open_id, closing))
  expect not is_allowed("center", state => state.closings.remove(decided_id))
}

test "decisions are saved as their week is decided, and never change" {
  held = Decisions { jobs: [Decision { job: "splice", outcome: :held(:clash) }] }
  expect not is_allowed("", state => state.decisions.put((decided_id, "ann"), Private("ann", held)))
  expect not is_allowed("", state => state.decisions.put((decided_id, "bo"), Private("bo", held)))
  expect not is_allowed("", state => state.decisions.put((busy_id, "ann"), Private("ann", held)))
  expect not is_allowed("", state => state.decisions.remove((decided_id, "ann")))
}
