// Who may look inside a private row. A claim in main.stet says that there's no other way.
import error
import server/http
import server/private_rows
import ./plan { Plan }
import ./pool { Entry, Unsealed }
import ./state { Decisions, State }
import ./week { WeekId }

pub fn own_plan(state: State, caller: http.SignedIn<Text>, week: WeekId) -> Plan? {
  claim before private_rows.read_as(owner) { owner == caller.id }

  stored = try state.plans.get((week, caller.id))
  stored.read(private_rows.read_as(caller.id))?.plan
}

pub fn own_decisions(state: State, caller: http.SignedIn<Text>, week: WeekId) -> Decisions? {
  claim before private_rows.read_as(owner) { owner == caller.id }

  stored = try state.decisions.get((week, caller.id))
  stored.read(private_rows.read_as(caller.id))
}

// The center may read any carrier's decisions. Call this only for one that the week has decided.
pub fn decisions_of(
  state: State,
  _center: http.Staff<Text>,
  week: WeekId,
  carrier: Str,
) -> Decisions {
  stored = state.decisions.get((week, carrier)) else panic("each sealed plan gets decisions")
  stored.read(private_rows.read_as(carrier)) else panic("decisions are their carrier's")
}

// Opens every carrier's plan. package.stet says which modules may call this.
pub fn unseal(state: State, id: WeekId) -> Unsealed {
  // No seal is broken before closing.
  claim before private_rows.read_as(_) {
    state.weeks.row(id) is some(row) and row.stage is not :open
  }

  week = error.found(state.weeks.get(id))
  if week.stage is :open {
    fail error.conflict("the week hasn't closed yet", code: "not_closed")
  }

  closing = state.closings.get(id) else panic("a closed week has a closing")
  entries = closing.turns.map(carrier_id => {
    stored = state.plans.get((id, carrier_id)) else panic("a closed week's plans stay")
    sealed = stored.read(private_rows.read_as(carrier_id)) else panic("a plan is its carrier's")
    Entry { carrier_id, carrier: sealed.carrier, plan: sealed.plan }
  })

  Unsealed { week, pairs: closing.pairs, sites: state.sites_for(closing), entries }
}
