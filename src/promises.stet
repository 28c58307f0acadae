// What a week's decisions promise, in terms of the plans and decisions as people see them. Only
// claims use this, and it shares no code with the closing.
import ./decision { Decision }
import ./plan { Job, Plan }
import ./pool { Unsealed }

// Each carrier has a list of decisions that answers its own plan.
pub spec fn answers_all(sealed: Unsealed, decisions: [List<Decision>]) -> Bool {
  decisions.size == sealed.entries.size
    and every e, entry in sealed.entries { answers(entry.plan, decisions[e]) }
}

pub spec fn answers(plan: Plan, decisions: [Decision]) -> Bool {
  decisions.size == plan.jobs.size and every k, job in plan.jobs { answers_job(job, decisions[k]) }
}

// So a decision holds no name and no time that didn't come from its own job.
pub spec fn answers_job(job: Job, decision: Decision) -> Bool {
  decision.job == job.id and match decision.outcome {
    :approved(start) => start == job.starts_at
    :moved(start) => start != job.starts_at and job.alternatives.has(start)
    :held(_) => true
  }
}
