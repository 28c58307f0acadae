// Sealing a plan, and replacing or withdrawing it until the week closes.
import error
import server/http { Request, Response, SignedIn }
import server/private_rows { Private }
import server/verbs { Verbs }
import ./access
import ./plan { Plan }
import ./state { database, Sealed, State }
import ./week { WeekId }

pub fn add_routes(edit router: http.Router<Text>) {
  router.read("GET /weeks/:week/plan", show)
  router.with(
    http.Options { max_body: 2 << 20 },
    group => group.write("PUT /weeks/:week/plan", seal),
  )
  router.write("DELETE /weeks/:week/plan", withdraw)
}

fn show(caller: SignedIn<Text>, week: WeekId) -> Plan { plan_for(database.state(), caller, week) }

fn seal(caller: SignedIn<Text>, request: Request, week: WeekId, plan: Plan) -> Response {
  database.write(
    request,
    caller,
    (state, tx) => store_plan(edit state, tx.user_id, tx.now, week, plan),
  )
}

fn withdraw(caller: SignedIn<Text>, request: Request, week: WeekId) -> Response {
  database.write(request, caller, (state, tx) => remove_plan(edit state, tx.user_id, tx.now, week))
}

pub fn plan_for(state: State, caller: SignedIn<Text>, week: WeekId) -> Plan {
  claim if state.sealed(week, caller.id) is some(sealed) {
    succeeds and result == sealed.plan
  } else {
    fails
  }

  error.found(access.own_plan(state, caller, week))
}

// Nothing here may depend on other carriers' plans, or a carrier could probe them before closing.
pub fn store_plan(
  edit state: State,
  user_id: Text,
  now: Moment,
  id: WeekId,
  plan: Plan,
) -> Response {
  // A valid plan that comes in time is never refused, and it's stored as it was sent.
  claim succeeds
    == (state.carriers.row(user_id) is not none
      and state.weeks.row(id) is some(week)
      and week.is_open(now)
      and plan.fits(week)
      and plan.has_clear_ends(name => state.sites.has(name))
      and plan.has_clear_customers())
  claim if succeeds { state.sealed(id, user_id)?.plan == plan }

  carrier = state.carriers.get(user_id) else fail error.forbidden(code: "not_a_carrier")
  plan.validate(state.open_week(id, now), name => state.sites.has(name))
  state.plans.put((id, user_id), Private(user_id, Sealed { carrier: carrier.name, plan }))
  http.empty(204)
}

pub fn remove_plan(edit state: State, user_id: Text, now: Moment, id: WeekId) -> Response {
  claim if succeeds { state.plans.row((id, user_id)) is none }

  _ = state.open_week(id, now)
  if not state.plans.has((id, user_id)) { fail error.not_found() }
  state.plans.remove((id, user_id))
  http.empty(204)
}
