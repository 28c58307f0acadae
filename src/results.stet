// What a carrier is told after closing.
import error
import json { Json }
import server/http { SignedIn }
import server/verbs { Verbs }
import ./access
import ./decision { Decision, Reason }
import ./state { database, State }
import ./week { WeekId }

pub fn add_routes(edit router: http.Router<Text>) {
  router.read("GET /weeks/:week/decisions", show)
}

pub data DecisionView is Json {
  job: Text,
  status: Text,
  starts_at: Moment? = none,
  reason: Text? = none,
  message: Text? = none,
}

pub data DecisionList is Json { decisions: List<DecisionView> }

pub fn view(decision: Decision) -> DecisionView {
  job = decision.job
  match decision.outcome {
    :approved(starts_at) => DecisionView { job, status: "approved", starts_at }
    :moved(starts_at) => DecisionView { job, status: "moved", starts_at }
    :held(reason) => DecisionView {
      job,
      status: "held",
      reason: reason.name,
      message: explain(reason),
    }
  }
}

table explain(reason: Reason) -> Str {
  :only_path => "This work would cut a protected customer off by itself, at any time."
  :clash     => "At each time offered, this and other approved work would cut a protected customer off."
}

fn show(caller: SignedIn<Text>, week: WeekId) -> DecisionList {
  state = database.state()
  state.expect_decided(week)
  DecisionList { decisions: error.found(access.own_decisions(state, caller, week)).jobs.map(view) }
}
