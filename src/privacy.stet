// Proves that no reply to a carrier depends on anything of a rival's, except through the carrier's
// own decisions. Nothing calls this code: `stet prove` proves it.
import error
import server/http { Response, SignedIn }
import ./plan { Plan }
import ./results
import ./sealing
import ./sites
import ./state { State }
import ./week { WeekId }
import ./weeks

// Each route of a carrier's that uses the State, with its inputs. Add a case for each new one.
pub type Call =
  | list_sites
  | list_weeks(from: Text)
  | show_week(WeekId)
  | show_plan(WeekId)
  | seal(WeekId, Plan)
  | withdraw(WeekId)
  | show_decisions(WeekId)

type Outcome = replied(Response) | refused(error.Error)

fn reply_to(edit state: State, caller: SignedIn<Text>, now: Moment, call: Call) -> Response {
  match call {
    :list_sites => http.json_of(200, sites.all_in(state))
    :list_weeks(from) => http.json_of(200, weeks.page_of(state, from))
    :show_week(id) => http.json_of(200, weeks.one_of(state, id))
    :show_plan(id) => http.json_of(200, sealing.plan_for(state, caller, id))
    :seal(id, plan) => sealing.store_plan(edit state, caller.id, now, id, plan)
    :withdraw(id) => sealing.remove_plan(edit state, caller.id, now, id)
    :show_decisions(id) => http.json_of(200, results.decisions_for(state, caller, id))
  }
}

fn outcome_of(edit state: State, caller: SignedIn<Text>, now: Moment, call: Call) -> Outcome {
  :replied(reply_to(edit state, caller, now, call) catch refusal { return :refused(refusal) })
}

// The two agree on all that this carrier may know. They may differ in any other way: in who the
// other carriers are, in their plans and decisions, in the order of turns and in the pairs.
spec fn look_alike(one: State, other: State, carrier: Text) -> Bool {
  identical(one.sites, other.sites)
    and identical(one.weeks, other.weeks)
    and identical(one.carriers.row(carrier), other.carriers.row(carrier))
    and every id: WeekId {
      identical(one.plans.row((id, carrier)), other.plans.row((id, carrier)))
        and identical(one.decisions.row((id, carrier)), other.decisions.row((id, carrier)))
    }
}

// The states still look alike afterward, so this covers any series of calls. `fails nothing` makes
// sure that refusals are caught and compared too.
pub fn rivals_change_no_reply(
  edit one: State,
  edit other: State,
  caller: SignedIn<Text>,
  now: Moment,
  call: Call,
) -> ProofOnly<Bool> fails nothing {
  claim result

  in_one = outcome_of(edit one, caller, now, call)
  in_other = outcome_of(edit other, caller, now, call)
  proof_only(
    if look_alike(old one, old other, caller.id) {
      identical(in_one, in_other) and look_alike(one, other, caller.id)
    }
  )
}
