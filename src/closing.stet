// What happens at a week's closing time. One change freezes what the week is decided from, a job
// does the long computation, and another change saves all of the decisions together.
import cores
import error
import random
import tasks
import server/http
import server/jobs
import server/private_rows { Private }
import server/saved_state { Tx }
import ./access
import ./decision { Decision }
import ./pool { Entry, Unsealed }
import ./promises
import ./state { Closing, database, Decisions, Sealed, State }
import ./week { Week, WeekId }

data Checks {}  // A job's value is the week's id.
Checks is jobs.Queue { name = "checks" }

pub fn add_tasks(edit router: http.Router<Text>) {
  // A check always ends, and one that was stopped for being slow would only be started again.
  options = jobs.Options {
    give_up: :not_ever,
    max_concurrent: 1,
    try_timeout: forever,
    limits: tasks.Limits { cpu: :total(forever) },
  }

  router.background(() => jobs.when_due(database, s => s.weeks.times(it => it.closes), close))
  router.background(() => Checks {}.run(database, :exact, check, publish, options))
}

fn close(edit state: State, edit tx: Tx, id: WeekId) {
  var week = state.weeks.get(id) else panic("a week that's due is there")
  if week.stage is not :open { panic("only an open week is due") }
  if tx.now < week.closes_at { fail error.unavailable("the clock has been set back") }

  // The lot is drawn now, so that nobody gains by their name or by when they seal.
  turns = draw_turns(state, id, seed: Random.below(1 << 62))
  sites = state.sites_listed_by(week.closes_at, tx.now)
  state.closings.insert(id, Closing { turns, pairs: state.pairs.all().values(), sites })
  week.stage = :checking
  state.weeks.put(id, week)
  Checks {}.add(edit tx, "center", "{id}")
}

// Returns the carriers that have sealed a plan for the week, in a random order.
fn draw_turns(state: State, id: WeekId, seed: Int) -> List<Text> {
  claim state.has_one_turn_each(id, result)
  claim every key in state.plans.all().under(id).keys() { result.has(key.1) }

  keys = state.plans.all().under(id).keys()
  var turns = keys.map(((_, carrier)) => carrier)
  prove every key in keys { key.0 == id and state.plans.row(key) is not none }
  prove every carrier: Text {
    turns.has(carrier) == (state.plans.row((id, carrier)) is not none)
  }

  prove keys.all_distinct(key => key)
  prove turns.all_distinct(turn => turn)
  var rng = random.new(seed)
  rng.shuffle(edit turns)
  turns
}

// A week's decisions, and what they were made from.
type Verdict { unsealed: Unsealed, checked_at: Moment, decisions: List<List<Decision>> }
  claim @decisions.size == @unsealed.entries.size
  claim if promises.plans_fit(@unsealed) { promises.are_kept(@unsealed, @checked_at, @decisions) }

// A check outlives a week that's canceled, and then returns none. If the week is opened again, its
// next closing adds another check, and whichever of them runs first decides it.
fn check(job: jobs.Job<Text>) -> Verdict? {
  claim if succeeds and result is some(verdict) { Clock.now returned verdict.checked_at }

  (state, id) = (database.state(), week_id(job.value))
  if state.weeks.get(id)?.stage != :checking { return none }
  checked_at = Clock.now()
  unsealed = access.unseal(state, id)
  decisions = cores.compute(() => unsealed.decide(checked_at))
    else fail error.stopped("the check was stopped")
  Verdict { unsealed, checked_at, decisions }
}

fn publish(edit state: State, edit _tx: Tx, value: Text, found: Verdict?) {
  id = week_id(value)
  verdict = found else return

  // The week may have been canceled during the check, and even opened again.
  week = state.weeks.get(id) else return
  if week != verdict.unsealed.week { return }
  if week.stage is not :checking { panic("a week is checked once") }

  // The check ran outside this change, so this is what ties its verdict to the stored plans.
  if not is_stored(state, id, verdict.unsealed) {
    panic("a verdict is about its week as it closed")
  }

  state.weeks.put(id, Week { ..week, stage: :decided, checked_at: verdict.checked_at })
  save_decisions(edit state, id, verdict)
}

fn is_stored(state: State, id: WeekId, unsealed: Unsealed) -> Bool {
  claim if result { state.holds_plans(id, unsealed) }

  closing = state.closings.get(id) else return false
  state.weeks.get(id) == unsealed.week
    and closing.turns == unsealed.entries.map(entry => entry.carrier_id)
    and closing.pairs == unsealed.pairs
    and state.sites_for(closing) == unsealed.sites
    and unsealed.entries.all(entry => {
      Entry { carrier_id, carrier, plan } = entry
      state.plans.get((id, carrier_id)) == Private(carrier_id, Sealed { carrier, plan })
    })
}

fn save_decisions(edit state: State, id: WeekId, verdict: Verdict) {
  claim identical(state, State { ..old state, decisions: state.decisions })
  claim state.holds_decisions(id, verdict.unsealed, verdict.decisions)
  claim only_added(old state, state, id, verdict.unsealed)

  for e, entry in verdict.unsealed.entries {
    invariant identical(state, State { ..old state, decisions: state.decisions })
    invariant only_added(old state, state, id, verdict.unsealed)
    invariant every done in 0..e {
      state.told(id, verdict.unsealed.entries[done].carrier_id)
        == Decisions { jobs: verdict.decisions[done] }
    }

    stored = Private(entry.carrier_id, Decisions { jobs: verdict.decisions[e] })
    state.decisions.insert((id, entry.carrier_id), stored)
  }
}

spec fn only_added(before: State, after: State, id: WeekId, unsealed: Unsealed) -> Bool {
  every key: (WeekId, Text) {
    identical(after.decisions.row(key), before.decisions.row(key))
      or (before.decisions.row(key) is none
        and key.0 == id
        and after.decisions.row(key)?.owner == key.1
        and any entry in unsealed.entries { entry.carrier_id == key.1 })
  }
}

fn week_id(value: Str) -> WeekId { WeekId.parse(value) else panic("a check holds a week's id") }
