// What happens at a week's closing time. One change freezes what the week is decided from, a job
// does the long computation, and another change saves all of the decisions together.
import cores
import error
import random
import tasks
import server/http
import server/jobs
import server/private_rows { Private }
import server/saved_state { Tx }
import ./access
import ./state { Closing, database, Decisions, State }
import ./week { WeekId }

data Checks {}  // A job's value is the week's id.
Checks is jobs.Queue { name = "checks" }

pub fn add_tasks(edit router: http.Router<Text>) {
  // A check always ends, and one that was stopped for being slow would only be started again.
  options = jobs.Options {
    give_up: :not_ever,
    max_concurrent: 1,
    try_timeout: forever,
    limits: tasks.Limits { cpu: :total(forever) },
  }

  router.background(() => jobs.when_due(database, s => s.weeks.times(it => it.closes), close))
  router.background(() => Checks {}.run(database, :exact, check, publish, options))
}

fn close(edit state: State, edit tx: Tx, id: WeekId) {
  var week = state.weeks.get(id) else panic("a week that's due is there")
  if week.stage is not :open { panic("only an open week is due") }
  if tx.now < week.closes_at { fail error.unavailable("the clock has been set back") }

  // The lot is drawn now, so that nobody gains by their name or by when they seal.
  turns = draw_turns(state, id, seed: Random.below(1 << 62))
  state.closings.insert(id, Closing { turns, pairs: state.pairs.all().values() })
  week.stage = :checking
  state.weeks.put(id, week)
  Checks {}.add(edit tx, "center", "{id}")
}

// Returns the carriers that have sealed a plan for the week, in a random order.
fn draw_turns(state: State, id: WeekId, seed: Int) -> List<Text> {
  claim state.has_one_turn_each(id, result)

  keys = state.plans.all().under(id).keys()
  var turns = keys.map(((_, carrier)) => carrier)
  prove every key in keys { key.0 == id and state.plans.row(key) is not none }
  prove every carrier: Text {
    turns.has(carrier) == (state.plans.row((id, carrier)) is not none)
  }

  prove keys.all_distinct(key => key)
  prove turns.all_distinct(turn => turn)
  var rng = random.new(seed)
  rng.shuffle(edit turns)
  turns
}

// Returns each carrier's id and decisions.
fn check(job: jobs.Job<Text>) -> List<(Text, Decisions)> {
  unsealed = access.unseal(database.state(), week_id(job.value))
  decided = cores.compute(() => unsealed.decide()) else fail error.stopped("the check was stopped")
  List.filled_by(
    decided.size,
    i => (unsealed.entries[i].carrier_id, Decisions { jobs: decided[i] }),
  )
}

fn publish(edit state: State, edit _tx: Tx, value: Text, decided: List<(Text, Decisions)>) {
  id = week_id(value)
  var week = state.weeks.get(id) else panic("a closed week stays")
  if week.stage is not :checking { panic("a week is checked once") }

  week.stage = :decided
  state.weeks.put(id, week)
  spec earlier = state.decisions
  for (carrier, decisions) in decided {
    invariant every key: (WeekId, Text) {
      identical(state.decisions.row(key), earlier.row(key))
        or (earlier.row(key) is none and key.0 == id and state.decisions.row(key)?.owner == key.1)
    }

    state.decisions.insert((id, carrier), Private(carrier, decisions))
  }
}

fn week_id(value: Str) -> WeekId { WeekId.parse(value) else panic("a check holds a week's id") }
