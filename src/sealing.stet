// Sealing a plan, and replacing or withdrawing it until the week closes.
import error
import json { Json }
import server/http { Request, Response, SignedIn, Staff }
import server/private_rows { Private }
import server/verbs { Verbs }
import ./access
import ./plan { Plan }
import ./state { database, Sealed }
import ./week { WeekId }

pub fn add_routes(edit router: http.Router<Text>) {
  router.read("GET /weeks/:week/plan", show)
  router.with(
    http.Options { max_body: 2 << 20 },
    group => group.write("PUT /weeks/:week/plan", seal),
  )
  router.write("DELETE /weeks/:week/plan", withdraw)
  router.read("GET /weeks/:week/receipts", receipts)
}

fn show(caller: SignedIn<Text>, week: WeekId) -> Plan {
  error.found(access.own_plan(database.state(), caller, week))
}

// Nothing here may depend on other carriers' plans, or a carrier could probe them before closing.
fn seal(caller: SignedIn<Text>, request: Request, week: WeekId, plan: Plan) -> Response {
  database.write(request, caller, (state, tx) => {
    carrier = state.carriers.get(tx.user_id) else fail error.forbidden(code: "not_a_carrier")
    plan.validate(state.open_week(week, tx.now), name => state.sites.has(name))
    state.plans.put((week, tx.user_id), Private(tx.user_id, Sealed { carrier: carrier.name, plan }))
    http.empty(204)
  })
}

fn withdraw(caller: SignedIn<Text>, request: Request, week: WeekId) -> Response {
  database.write(request, caller, (state, tx) => {
    _ = state.open_week(week, tx.now)
    if not state.plans.has((week, tx.user_id)) { fail error.not_found() }
    state.plans.remove((week, tx.user_id))
    http.empty(204)
  })
}

data Receipts is Json { sealed: List<Text>, missing: List<Text> }

// Tells the center whom to chase, since a missing plan hides paths that others' work relies on.
fn receipts(_: Staff<Text>, request: Request, week: WeekId) -> Receipts {
  database.read(request, state => {
    if not state.weeks.has(week) { fail error.not_found() }
    var found = Receipts { sealed: [], missing: [] }
    for (id, carrier) in state.carriers.all().to_list() {
      edit names = if state.plans.has((week, id)) { found.sealed } else { found.missing }
      names.push(carrier.name)
    }

    found
  })
}
