// What can never be true of the stored data, worded from the side of those whom it would hurt.
// Nothing calls these: `stet prove` proves them.
import ./decision { Decision }
import ./pool { Place, Unsealed }
import ./promises { Scope, scope_of }
import ./state { State }
import ./week { WeekId }

// A carrier that sealed a plan isn't left without an answer, or given the answer to another's.
pub proof fn every_plan_is_answered(state: State, id: WeekId, carrier: Text) {
  require state.is_valid() and state.weeks.row(id)?.stage == :decided
  claim (state.told(id, carrier) is none) == (state.plans.row((id, carrier)) is none)
  claim if state.sealed(id, carrier) is some(sealed) {
    state.told(id, carrier) is some(told) and promises.answers(sealed.plan, told.jobs)
  }
}

// Each week is decided by itself, which would be unsafe if another week's work could run into it.
pub proof fn no_work_runs_into_another_week(
  state: State,
  id: WeekId,
  carrier: Text,
  job: Size,
  other_id: WeekId,
  micros: Int,
) {
  require state.is_valid() and other_id != id
  claim if may_be_at_work(state, id, carrier, job, micros)
      and state.weeks.row(other_id) is some(other) {
    not (other.starts_at.micros() <= micros < other.end_micros())
  }
}

spec fn may_be_at_work(state: State, id: WeekId, carrier: Text, k: Size, micros: Int) -> Bool {
  state.sealed(id, carrier)?.plan.jobs.get(k) is some(job)
    and state.told(id, carrier)?.jobs.get(k) is some(decision)
    and promises.may_be_under_way(job, decision.outcome, micros)
}

// A customer isn't cut off because some carriers sealed nothing, whether its route is fixed or not.
// `whole` is the real network, which has their links too, and `places` is any list that has all of
// its places.
pub proof fn no_unsealed_route_is_cut(
  sealed: Unsealed,
  decisions: [List<Decision>],
  whole: Unsealed,
  places: List<Place>,
) {
  require promises.are_kept(sealed, decisions)
  require adds_carriers(whole, sealed) and lists_places(places, whole)
  claim promises.serves_pairs(whole, decisions)

  prove every micros: Int {
    every pair in whole.pairs {
      every inside: List<Place> {
        if promises.has_route(whole, pair)
            and inside.has(:site(pair.a)) != inside.has(:site(pair.b)) {
          promises.is_crossed(whole, decisions, micros, scope_of(pair), inside)
        }
      }
    }
  } by {
    prove promises.is_safe_at(sealed, decisions, micros)
    if not promises.has_route(sealed, pair)
        and not promises.is_crossed(whole, decisions, micros, scope_of(pair), inside) {
      border_was_never_crossed(sealed, decisions, micros, scope_of(pair), whole, places, inside)
    }
  }
}

spec fn adds_carriers(whole: Unsealed, sealed: Unsealed) -> Bool {
  whole.pairs == sealed.pairs
    and whole.entries.size >= sealed.entries.size
    and every e, entry in sealed.entries { identical(whole.entries[e], entry) }
}

spec fn lists_places(places: [Place], whole: Unsealed) -> Bool {
  (every pair in whole.pairs { places.has(:site(pair.a)) and places.has(:site(pair.b)) })
    and every e, entry in whole.entries {
      every link in entry.plan.links {
        places.has(promises.place(e, entry.plan, link.a))
          and places.has(promises.place(e, entry.plan, link.b))
      }
    }
}

// Under the cautious rule, a border that no working link crosses can be redrawn around the sealed
// junctions so that no link crosses it at all. So it separates only sites that never had a path.
proof fn border_was_never_crossed(
  sealed: Unsealed,
  decisions: [List<Decision>],
  micros: Int,
  scope: Scope,
  whole: Unsealed,
  places: List<Place>,
  inside: List<Place>,
) {
  require adds_carriers(whole, sealed) and lists_places(places, whole)
  require decisions.size == sealed.entries.size
    and promises.keeps_sites_joined(sealed, decisions, micros, scope)
  require not promises.is_crossed(whole, decisions, micros, scope, inside)
  claim every pair in whole.pairs {
    if inside.has(:site(pair.a)) != inside.has(:site(pair.b)) {
      not promises.has_path(whole, scope, :site(pair.a), :site(pair.b))
    }
  }

  prove not promises.is_crossed(sealed, decisions, micros, scope, inside)

  // This is where the rule is used: no sealed path joins a site outside the border to one inside.
  prove every name: Text {
    leads_inside(sealed, scope, :site(name), inside) == inside.has(:site(name))
  }

  redrawn: List<Place> = places.filter(place => is_in_redrawn(sealed, scope, place, inside))
  prove every e, entry in whole.entries {
    every link in entry.plan.links {
      if promises.counts(scope, link) { not promises.crosses(redrawn, e, entry.plan, link) }
    }
  } by {
    (a, b) = (promises.place(e, entry.plan, link.a), promises.place(e, entry.plan, link.b))
    if e < sealed.entries.size { ends_lead_alike(sealed, scope, a, b, inside) }
  }

  prove not promises.is_crossed(whole, [], 0, scope, redrawn)
}

spec fn is_in_redrawn(sealed: Unsealed, scope: Scope, place: Place, inside: [Place]) -> Bool {
  if place is :junction(e, _) and e < sealed.entries.size {
    leads_inside(sealed, scope, place, inside)
  } else {
    inside.has(place)
  }
}

// Whether sealed links join the place to a site that's inside the border.
spec fn leads_inside(sealed: Unsealed, scope: Scope, place: Place, inside: [Place]) -> Bool {
  any name: Text {
    inside.has(:site(name)) and promises.has_path(sealed, scope, place, :site(name))
  }
}

proof fn ends_lead_alike(sealed: Unsealed, scope: Scope, a: Place, b: Place, inside: [Place]) {
  require promises.has_path(sealed, scope, a, b)
  claim leads_inside(sealed, scope, a, inside) == leads_inside(sealed, scope, b, inside)
}
