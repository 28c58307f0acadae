// What a week's decisions promise, in terms of the plans and decisions as people see them. Only
// claims use this, and it shares no code with the closing.
import ./decision { Decision, Outcome }
import ./names { Name }
import ./plan { Job, Link, Plan }
import ./pool { Place, Unsealed }
import ./state { Pair }
import ./week { micros_per_minute }

// Which of the sealed links count.
pub type Scope = all_links | naming(Text)

pub spec fn scope_of(pair: Pair) -> Scope {
  match pair.route {
    :any => :all_links
    :fixed => :naming(pair.customer)
  }
}

pub spec fn counts(scope: Scope, link: Link) -> Bool {
  match scope {
    :all_links => true
    :naming(customer) => any name in link.customers { name == customer }
  }
}

// `checked_at` is when the check began, and is none if an earlier release decided the week.
pub spec fn are_kept(unsealed: Unsealed, checked_at: Moment?, decisions: [List<Decision>]) -> Bool {
  opaque
  answers_all(unsealed, decisions)
    and are_in_time(unsealed, checked_at, decisions)
    and is_safe(unsealed, decisions)
    and are_needed(unsealed, checked_at, decisions)
}

// Each carrier has a list of decisions that answers its own plan.
pub spec fn answers_all(unsealed: Unsealed, decisions: [List<Decision>]) -> Bool {
  decisions.size == unsealed.entries.size
    and every e, entry in unsealed.entries { answers(entry.plan, decisions[e]) }
}

pub spec fn answers(plan: Plan, decisions: [Decision]) -> Bool {
  decisions.size == plan.jobs.size and every k, job in plan.jobs { answers_job(job, decisions[k]) }
}

// So a decision holds no name and no time that didn't come from its own job. It's compared
// whole, so that a field that's added later can't carry anything else.
pub spec fn answers_job(job: Job, decision: Decision) -> Bool {
  decision == Decision { job: job.id, outcome: decision.outcome } and match decision.outcome {
    :approved(start) => start == job.starts_at
    :moved(start) => start != job.starts_at and job.alternatives.has(start)
    :held(_) => true
  }
}

// No job is given a time that had passed.
pub spec fn are_in_time(
  unsealed: Unsealed,
  checked_at: Moment?,
  decisions: [List<Decision>],
) -> Bool {
  every e, entry in unsealed.entries {
    every k in 0..entry.plan.jobs.size {
      if start_at(decisions, e, k) is some(start) { not had_passed(checked_at, start) }
    }
  }
}

// Whether that time's minute was over when the check began.
pub spec fn had_passed(checked_at: Moment?, time: Moment) -> Bool {
  checked_at is some(began) and time.micros() + micros_per_minute <= began.micros()
}

pub spec fn times_left(checked_at: Moment?, job: Job) -> [Moment] {
  job.offers().filter(time => not had_passed(checked_at, time))
}

// No job is moved or held for nothing, and no reason is given falsely.
pub spec fn are_needed(
  unsealed: Unsealed,
  checked_at: Moment?,
  decisions: [List<Decision>],
) -> Bool {
  every e, entry in unsealed.entries {
    every k, job in entry.plan.jobs {
      has_best_time(unsealed, checked_at, decisions, e, k, job)
        and has_true_reason(unsealed, checked_at, decisions, e, k, job)
    }
  }
}

pub spec fn has_true_reason(
  unsealed: Unsealed,
  checked_at: Moment?,
  decisions: [List<Decision>],
  e: Size,
  k: Size,
  job: Job,
) -> Bool {
  if times_left(checked_at, job).is_empty() {
    return outcome_at(decisions, e, k) == :held(:too_late)
  }

  match outcome_at(decisions, e, k) {
    some(:held(:too_late)) => false
    some(:held(:only_path)) => is_hopeless(unsealed, e, k)
    some(:held(:clash)) => always_clashes(unsealed, checked_at, decisions, e, k, job)
    some(:held(:route_unknown)) => has_unknown_route(unsealed)
    else => true
  }
}

// Each time that job `k` of entry `e` likes better than its own had passed, or would be unsafe with
// the other decisions as they are. If it's held, that's every time that it offered.
pub spec fn has_best_time(
  unsealed: Unsealed,
  checked_at: Moment?,
  decisions: [List<Decision>],
  e: Size,
  k: Size,
  job: Job,
) -> Bool {
  times = times_left(checked_at, job)
  every i, time in times {
    (any better in 0..i + 1 { start_at(decisions, e, k) == times[better] })
      or not is_safe(unsealed, with_time(decisions, e, k, job, time))
  }
}

// However the other jobs were decided, this one would cut a protected pair off.
pub spec fn is_hopeless(unsealed: Unsealed, e: Size, k: Size) -> Bool {
  every others: List<List<Decision>> {
    if answers_all(unsealed, others) and start_at(others, e, k) is not none {
      not serves_pairs(unsealed, others)
    }
  }
}

// At each time that it had left, it would cut a protected pair off along with the approved work.
pub spec fn always_clashes(
  unsealed: Unsealed,
  checked_at: Moment?,
  decisions: [List<Decision>],
  e: Size,
  k: Size,
  job: Job,
) -> Bool {
  every time in times_left(checked_at, job) {
    not serves_pairs(unsealed, with_time(decisions, e, k, job, time))
  }
}

pub spec fn with_time(
  decisions: [List<Decision>],
  e: Size,
  k: Size,
  job: Job,
  time: Moment,
) -> List<List<Decision>> {
  own = decisions.get(e) else return []
  if k >= own.size { return [] }
  outcome: Outcome = if time == job.starts_at { :approved(time) } else { :moved(time) }
  decisions.with_item_at(e, own.with_item_at(k, Decision { job: job.id, outcome }))
}

pub spec fn outcome_at(decisions: [List<Decision>], e: Size, k: Size) -> Outcome? {
  decisions.get(e)?.get(k)?.outcome
}

pub spec fn start_at(decisions: [List<Decision>], e: Size, k: Size) -> Moment? {
  match try outcome_at(decisions, e, k) {
    :approved(start) | :moved(start) => start
    :held(_) => none
  }
}

pub spec fn plans_fit(unsealed: Unsealed) -> Bool {
  every entry in unsealed.entries { entry.plan.fits(unsealed.week) }
}

pub spec fn is_safe(unsealed: Unsealed, decisions: [List<Decision>]) -> Bool {
  every micros: Int { is_safe_at(unsealed, decisions, micros) }
}

pub spec fn is_safe_at(unsealed: Unsealed, decisions: [List<Decision>], micros: Int) -> Bool {
  serves_pairs_at(unsealed, decisions, micros) and is_cautious_at(unsealed, decisions, micros)
}

// At no moment does a protected pair that has a sealed path lose every one that it may use.
pub spec fn serves_pairs(unsealed: Unsealed, decisions: [List<Decision>]) -> Bool {
  every micros: Int { serves_pairs_at(unsealed, decisions, micros) }
}

pub spec fn serves_pairs_at(unsealed: Unsealed, decisions: [List<Decision>], micros: Int) -> Bool {
  every pair in unsealed.pairs {
    stay_joined(unsealed, decisions, micros, scope_of(pair), :site(pair.a), :site(pair.b))
  }
}

pub spec fn has_route(unsealed: Unsealed, pair: Pair) -> Bool {
  has_path(unsealed, scope_of(pair), :site(pair.a), :site(pair.b))
}

pub spec fn has_unknown_route(unsealed: Unsealed) -> Bool {
  any pair in unsealed.pairs { not has_route(unsealed, pair) }
}

// The cautious rule, over all the sealed links and over those that the pair may use.
pub spec fn is_cautious_at(unsealed: Unsealed, decisions: [List<Decision>], micros: Int) -> Bool {
  every pair in unsealed.pairs {
    if not has_route(unsealed, pair) {
      keeps_sites_joined(unsealed, decisions, micros, :all_links)
        and keeps_sites_joined(unsealed, decisions, micros, scope_of(pair))
    }
  }
}

pub spec fn keeps_sites_joined(
  unsealed: Unsealed,
  decisions: [List<Decision>],
  micros: Int,
  scope: Scope,
) -> Bool {
  every a: Place {
    every b: Place {
      if may_be_site(unsealed, a) and may_be_site(unsealed, b) {
        stay_joined(unsealed, decisions, micros, scope, a, b)
      }
    }
  }
}

pub spec fn may_be_site(unsealed: Unsealed, place: Place) -> Bool {
  match place {
    :site(_) => true
    :junction(_, name) => any site in unsealed.sites { site == name }
  }
}

pub spec fn stay_joined(
  unsealed: Unsealed,
  decisions: [List<Decision>],
  micros: Int,
  scope: Scope,
  a: Place,
  b: Place,
) -> Bool {
  if has_path(unsealed, scope, a, b) { keeps_path(unsealed, decisions, micros, scope, a, b) }
}

// With no decisions, no link is down.
pub spec fn has_path(unsealed: Unsealed, scope: Scope, a: Place, b: Place) -> Bool {
  keeps_path(unsealed, [], 0, scope, a, b)
}

// Wherever a border is drawn between the two places, it's crossed by a link that counts and is sure
// to be working.
pub spec fn keeps_path(
  unsealed: Unsealed,
  decisions: [List<Decision>],
  micros: Int,
  scope: Scope,
  a: Place,
  b: Place,
) -> Bool {
  every inside: List<Place> {
    if inside.has(a) != inside.has(b) { is_crossed(unsealed, decisions, micros, scope, inside) }
  }
}

pub spec fn is_crossed(
  unsealed: Unsealed,
  decisions: [List<Decision>],
  micros: Int,
  scope: Scope,
  inside: [Place],
) -> Bool {
  any e, entry in unsealed.entries {
    any link in entry.plan.links {
      counts(scope, link)
        and crosses(inside, e, entry.plan, link)
        and not may_be_down(entry.plan, decisions.get(e) else [], micros, link)
    }
  }
}

pub spec fn crosses(inside: [Place], e: Size, plan: Plan, link: Link) -> Bool {
  inside.has(place(e, plan, link.a)) != inside.has(place(e, plan, link.b))
}

// The place that a name means in the plan of entry `e`.
pub spec fn place(e: Size, plan: Plan, name: Name) -> Place {
  if plan.junctions.has(name) { :junction(e, name) } else { :site(name) }
}

pub spec fn may_be_down(plan: Plan, decisions: [Decision], micros: Int, link: Link) -> Bool {
  any k, job in plan.jobs {
    job.links.has(link.id)
      and decisions.get(k) is some(decision)
      and may_be_under_way(job, decision.outcome, micros)
  }
}

// This counts all of the job's overrun allowance.
pub spec fn may_be_under_way(job: Job, outcome: Outcome, micros: Int) -> Bool {
  match outcome {
    :approved(start) | :moved(start) =>
      start.micros() <= micros < start.micros() + job.outage_micros()
    :held(_) => false
  }
}
