// What a week's decisions promise, in terms of the plans and decisions as people see them. Only
// claims use this, and it shares no code with the closing.
import ./decision { Decision, Outcome }
import ./names { Name }
import ./plan { Job, Link, Plan }
import ./pool { Place, Unsealed }
import ./state { Pair }

pub spec fn are_kept(sealed: Unsealed, decisions: [List<Decision>]) -> Bool {
  opaque
  answers_all(sealed, decisions) and is_safe(sealed, decisions)
}

// Each carrier has a list of decisions that answers its own plan.
pub spec fn answers_all(sealed: Unsealed, decisions: [List<Decision>]) -> Bool {
  decisions.size == sealed.entries.size
    and every e, entry in sealed.entries { answers(entry.plan, decisions[e]) }
}

pub spec fn answers(plan: Plan, decisions: [Decision]) -> Bool {
  decisions.size == plan.jobs.size and every k, job in plan.jobs { answers_job(job, decisions[k]) }
}

// So a decision holds no name and no time that didn't come from its own job.
pub spec fn answers_job(job: Job, decision: Decision) -> Bool {
  decision.job == job.id and match decision.outcome {
    :approved(start) => start == job.starts_at
    :moved(start) => start != job.starts_at and job.alternatives.has(start)
    :held(_) => true
  }
}

pub spec fn plans_fit(sealed: Unsealed) -> Bool {
  every entry in sealed.entries { entry.plan.fits(sealed.week) }
}

// At no moment does a protected pair lose every path, unless it had none to lose.
pub spec fn is_safe(sealed: Unsealed, decisions: [List<Decision>]) -> Bool {
  every micros: Int { is_safe_at(sealed, decisions, micros) }
}

pub spec fn is_safe_at(sealed: Unsealed, decisions: [List<Decision>], micros: Int) -> Bool {
  every pair in sealed.pairs {
    if has_path(sealed, pair) { keeps_path(sealed, decisions, micros, pair) }
  }
}

// With no decisions, no link is down.
pub spec fn has_path(sealed: Unsealed, pair: Pair) -> Bool { keeps_path(sealed, [], 0, pair) }

// Wherever a border is drawn between the pair's sites, a link that's sure to be working crosses it.
pub spec fn keeps_path(
  sealed: Unsealed,
  decisions: [List<Decision>],
  micros: Int,
  pair: Pair,
) -> Bool {
  every inside: List<Place> {
    if divides(inside, pair) { is_crossed(sealed, decisions, micros, inside) }
  }
}

pub spec fn is_crossed(
  sealed: Unsealed,
  decisions: [List<Decision>],
  micros: Int,
  inside: [Place],
) -> Bool {
  any e, entry in sealed.entries {
    any link in entry.plan.links {
      crosses(inside, e, entry.plan, link)
        and not may_be_down(entry.plan, decisions.get(e) else [], micros, link)
    }
  }
}

pub spec fn crosses(inside: [Place], e: Size, plan: Plan, link: Link) -> Bool {
  inside.has(place(e, plan, link.a)) != inside.has(place(e, plan, link.b))
}

pub spec fn divides(inside: [Place], pair: Pair) -> Bool {
  inside.has(:site(pair.a)) != inside.has(:site(pair.b))
}

// The place that a name means in the plan of entry `e`.
pub spec fn place(e: Size, plan: Plan, name: Name) -> Place {
  if plan.junctions.has(name) { :junction(e, name) } else { :site(name) }
}

pub spec fn may_be_down(plan: Plan, decisions: [Decision], micros: Int, link: Link) -> Bool {
  any k, job in plan.jobs {
    job.links.has(link.id)
      and decisions.get(k) is some(decision)
      and may_be_under_way(job, decision.outcome, micros)
  }
}

// This counts all of the job's overrun allowance.
pub spec fn may_be_under_way(job: Job, outcome: Outcome, micros: Int) -> Bool {
  match outcome {
    :approved(start) | :moved(start) =>
      start.micros() <= micros < start.micros() + job.outage_micros()
    :held(_) => false
  }
}
