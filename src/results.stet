// What a carrier is told after closing.
import error
import json { Json }
import server/http { SignedIn }
import server/verbs { Verbs }
import ./access
import ./decision { Decision, Reason }
import ./state { database, State }
import ./week { WeekId }

pub fn add_routes(edit router: http.Router<Text>) {
  router.read("GET /weeks/:week/decisions", show)
}

pub data DecisionView is Json {
  job: Text,
  status: Text,
  starts_at: Moment? = none,
  reason: Text? = none,
  message: Text? = none,
}

pub data DecisionList is Json { decisions: List<DecisionView> }

// A held job has a reason and no time, and any other has just the time that was decided.
spec fn shows(shown: DecisionView, decision: Decision) -> Bool {
  shown.job == decision.job and match decision.outcome {
    :approved(start) =>
      shown.status == "approved" and shown.starts_at == start and shown.reason is none
    :moved(start) => shown.status == "moved" and shown.starts_at == start and shown.reason is none
    :held(reason) =>
      shown.status == "held" and shown.starts_at is none and shown.reason == reason.name
  }
}

pub fn view(decision: Decision) -> DecisionView {
  claim shows(result, decision)

  job = decision.job
  match decision.outcome {
    :approved(starts_at) => DecisionView { job, status: "approved", starts_at }
    :moved(starts_at) => DecisionView { job, status: "moved", starts_at }
    :held(reason) => DecisionView {
      job,
      status: "held",
      reason: reason.name,
      message: explain(reason),
    }
  }
}

table explain(reason: Reason) -> Str {
  :only_path     => "This work would cut a protected customer off by itself, at any time."
  :clash         => "At each time offered, this and other approved work would cut a protected customer off."
  :route_unknown => "A protected customer's route wasn't fully sealed this week, so this work can't be shown to be safe."
  :too_late      => "Each time offered had passed when the week was checked."
}

fn show(caller: SignedIn<Text>, week: WeekId) -> DecisionList {
  decisions_for(database.state(), caller, week)
}

pub fn decisions_for(state: State, caller: SignedIn<Text>, week: WeekId) -> DecisionList {
  claim if state.weeks.row(week)?.stage == :decided and state.told(week, caller.id) is some(told) {
    succeeds
      and result.decisions.size == told.jobs.size
      and every k, decision in told.jobs { shows(result.decisions[k], decision) }
  } else {
    fails
  }

  state.expect_decided(week)
  DecisionList { decisions: error.found(access.own_decisions(state, caller, week)).jobs.map(view) }
}
