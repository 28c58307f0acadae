// What can never be true of the stored data, worded from the side of those whom it would hurt.
// Nothing calls these: `stet prove` proves them.
import ./promises
import ./state { State }
import ./week { WeekId }

// A carrier that sealed a plan isn't left without an answer, or given the answer to another's.
pub proof fn every_plan_is_answered(state: State, id: WeekId, carrier: Text) {
  require state.is_valid() and state.weeks.row(id)?.stage == :decided
  claim (state.told(id, carrier) is none) == (state.plans.row((id, carrier)) is none)
  claim if state.sealed(id, carrier) is some(sealed) {
    state.told(id, carrier) is some(told) and promises.answers(sealed.plan, told.jobs)
  }
}

// Each week is decided by itself, which would be unsafe if another week's work could run into it.
pub proof fn no_work_runs_into_another_week(
  state: State,
  id: WeekId,
  carrier: Text,
  job: Size,
  other_id: WeekId,
  micros: Int,
) {
  require state.is_valid() and other_id != id
  claim if may_be_at_work(state, id, carrier, job, micros)
      and state.weeks.row(other_id) is some(other) {
    not (other.starts_at.micros() <= micros < other.end_micros())
  }
}

spec fn may_be_at_work(state: State, id: WeekId, carrier: Text, k: Size, micros: Int) -> Bool {
  state.sealed(id, carrier)?.plan.jobs.get(k) is some(job)
    and state.told(id, carrier)?.jobs.get(k) is some(decision)
    and promises.may_be_under_way(job, decision.outcome, micros)
}
