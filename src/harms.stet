// What can never be true of the stored data, worded from the side of those whom it would hurt.
// Nothing calls these: `stet prove` proves them.
import ./decision { Decision }
import ./names { Name }
import ./pool { Place, Unsealed }
import ./promises { Scope, scope_of }
import ./state { Pair, State }
import ./week { WeekId }

// A carrier that sealed a plan isn't left without an answer, or given the answer to another's.
pub proof fn every_plan_is_answered(state: State, id: WeekId, carrier: Text) {
  require state.is_valid() and state.weeks.row(id)?.stage == :decided
  claim (state.told(id, carrier) is none) == (state.plans.row((id, carrier)) is none)
  claim if state.sealed(id, carrier) is some(sealed) {
    state.told(id, carrier) is some(told) and promises.answers(sealed.plan, told.jobs)
  }
}

// Each week is decided by itself, which would be unsafe if another week's work could run into it.
pub proof fn no_work_runs_into_another_week(
  state: State,
  id: WeekId,
  carrier: Text,
  job: Size,
  other_id: WeekId,
  micros: Int,
) {
  require state.is_valid() and other_id != id
  claim if may_be_at_work(state, id, carrier, job, micros)
      and state.weeks.row(other_id) is some(other) {
    not (other.starts_at.micros() <= micros < other.end_micros())
  }
}

spec fn may_be_at_work(state: State, id: WeekId, carrier: Text, k: Size, micros: Int) -> Bool {
  state.sealed(id, carrier)?.plan.jobs.get(k) is some(job)
    and state.told(id, carrier)?.jobs.get(k) is some(decision)
    and promises.may_be_under_way(job, decision.outcome, micros)
}

// A customer isn't cut off because some carriers sealed nothing, or because a site was listed after
// a plan had used its name for a junction, whether its route is fixed or not. `whole` is the real
// network, and `places` is any list that has all of its places and the sealed ones.
pub proof fn no_real_route_is_cut(
  unsealed: Unsealed,
  checked_at: Moment?,
  decisions: [List<Decision>],
  whole: Unsealed,
  places: List<Place>,
) {
  require promises.are_kept(unsealed, checked_at, decisions)
  require may_be_real(whole, unsealed)
    and lists_places(places, whole)
    and lists_places(places, unsealed)
  claim promises.serves_pairs(whole, decisions)

  prove every micros: Int {
    every pair in whole.pairs {
      every inside: List<Place> {
        if promises.has_route(whole, pair)
            and inside.has(:site(pair.a)) != inside.has(:site(pair.b)) {
          promises.is_crossed(whole, decisions, micros, scope_of(pair), inside)
        }
      }
    }
  } by {
    if promises.has_route(whole, pair) and inside.has(:site(pair.a)) != inside.has(:site(pair.b)) {
      border_is_crossed(unsealed, decisions, micros, pair, whole, places, inside)
    }
  }
}

// The real network may have more carriers, and any junction that has a listed site's name may be
// that site.
spec fn may_be_real(whole: Unsealed, unsealed: Unsealed) -> Bool {
  whole.pairs == unsealed.pairs
    and whole.entries.size >= unsealed.entries.size
    and every e, entry in unsealed.entries {
      real = whole.entries[e].plan
      identical(real.links, entry.plan.links)
        and identical(real.jobs, entry.plan.jobs)
        and every name: Name {
          real.junctions.has(name) == entry.plan.junctions.has(name)
            or (entry.plan.junctions.has(name) and unsealed.sites.has(name))
        }
    }
}

// What a place in the sealed plans is in the real network.
spec fn real_place(whole: Unsealed, unsealed: Unsealed, place: Place) -> Place {
  if place is :junction(e, name)
      and promises.may_be_site(unsealed, place)
      and whole.entries.get(e) is some(entry)
      and not any junction in entry.plan.junctions { junction == name } {
    :site(name)
  } else {
    place
  }
}

spec fn lists_places(places: [Place], whole: Unsealed) -> Bool {
  (every pair in whole.pairs { places.has(:site(pair.a)) and places.has(:site(pair.b)) })
    and every e, entry in whole.entries {
      every link in entry.plan.links {
        places.has(promises.place(e, entry.plan, link.a))
          and places.has(promises.place(e, entry.plan, link.b))
      }
    }
}

// Whether `seen` is the real network's border `inside`, as the sealed plans would draw it.
spec fn is_seen_as(
  inside: [Place],
  seen: [Place],
  whole: Unsealed,
  unsealed: Unsealed,
  places: [Place],
) -> Bool {
  every place in places {
    seen.has(place) == inside.has(real_place(whole, unsealed, place))
  }
}

proof fn ends_are_real(whole: Unsealed, unsealed: Unsealed, e: Size, name: Name) {
  require may_be_real(whole, unsealed) and e < unsealed.entries.size
  claim promises.place(e, whole.entries[e].plan, name)
    == real_place(whole, unsealed, promises.place(e, unsealed.entries[e].plan, name))
}

proof fn border_is_crossed(
  unsealed: Unsealed,
  decisions: [List<Decision>],
  micros: Int,
  pair: Pair,
  whole: Unsealed,
  places: List<Place>,
  inside: List<Place>,
) {
  require may_be_real(whole, unsealed)
    and lists_places(places, whole)
    and lists_places(places, unsealed)
  require promises.is_safe_at(unsealed, decisions, micros)
    and decisions.size == unsealed.entries.size
  require unsealed.pairs.has(pair) and promises.has_route(whole, pair)
  require inside.has(:site(pair.a)) != inside.has(:site(pair.b))
  claim promises.is_crossed(whole, decisions, micros, scope_of(pair), inside)

  scope = scope_of(pair)
  if promises.is_crossed(whole, decisions, micros, scope, inside) { return }
  seen: List<Place> = places.filter(place => inside.has(real_place(whole, unsealed, place)))
  prove is_seen_as(inside, seen, whole, unsealed, places)
  prove every e, entry in unsealed.entries {
    every link in entry.plan.links {
      promises.crosses(seen, e, entry.plan, link)
        == promises.crosses(inside, e, whole.entries[e].plan, link)
    }
  } by {
    ends_are_real(whole, unsealed, e, link.a)
    ends_are_real(whole, unsealed, e, link.b)  // The prover needs only one end, but both matter.
  }

  prove not promises.is_crossed(unsealed, decisions, micros, scope, seen)

  // A sealed path would have been kept, so the week is under the cautious rule.
  prove not promises.has_route(unsealed, pair)
  border_was_never_crossed(unsealed, decisions, micros, scope, whole, places, inside, seen)
}

// Under the cautious rule, a border that no working link crosses can be redrawn around the sealed
// junctions so that no link crosses it at all. So it separates only sites that never had a path.
proof fn border_was_never_crossed(
  unsealed: Unsealed,
  decisions: [List<Decision>],
  micros: Int,
  scope: Scope,
  whole: Unsealed,
  places: List<Place>,
  inside: List<Place>,
  seen: List<Place>,
) {
  require may_be_real(whole, unsealed)
    and lists_places(places, whole)
    and lists_places(places, unsealed)
  require is_seen_as(inside, seen, whole, unsealed, places)
  require decisions.size == unsealed.entries.size
    and promises.keeps_sites_joined(unsealed, decisions, micros, scope)
  require not promises.is_crossed(whole, decisions, micros, scope, inside)
  require not promises.is_crossed(unsealed, decisions, micros, scope, seen)
  claim every pair in whole.pairs {
    if inside.has(:site(pair.a)) != inside.has(:site(pair.b)) {
      not promises.has_path(whole, scope, :site(pair.a), :site(pair.b))
    }
  }

  // This is where the rule is used: no sealed path joins a site outside the border to one inside.
  prove every place: Place {
    if promises.may_be_site(unsealed, place) {
      leads_inside(unsealed, scope, place, seen) == seen.has(place)
    }
  }

  redrawn: List<Place> = places.filter(place => {
    if place is :junction(e, _) and e < unsealed.entries.size {
      leads_inside(unsealed, scope, place, seen)
    } else {
      inside.has(place)
    }
  })

  prove every place in places {
    real = real_place(whole, unsealed, place)
    if places.has(real) and (place is not :junction(e, _) or e < unsealed.entries.size) {
      redrawn.has(real) == leads_inside(unsealed, scope, place, seen)
    }
  }

  prove every e, entry in whole.entries {
    every link in entry.plan.links {
      if promises.counts(scope, link) { not promises.crosses(redrawn, e, entry.plan, link) }
    }
  } by {
    if e < unsealed.entries.size and promises.counts(scope, link) {
      plan = unsealed.entries[e].plan
      ends_are_real(whole, unsealed, e, link.a)
      ends_are_real(whole, unsealed, e, link.b)
      (a, b) = (promises.place(e, plan, link.a), promises.place(e, plan, link.b))
      ends_lead_alike(unsealed, scope, a, b, seen)
    }
  }

  prove not promises.is_crossed(whole, [], 0, scope, redrawn)
}

// Whether sealed links join the place to one that's inside the border, and may be a site.
spec fn leads_inside(unsealed: Unsealed, scope: Scope, place: Place, inside: [Place]) -> Bool {
  any site in inside {
    promises.may_be_site(unsealed, site) and promises.has_path(unsealed, scope, place, site)
  }
}

proof fn ends_lead_alike(unsealed: Unsealed, scope: Scope, a: Place, b: Place, inside: [Place]) {
  require promises.has_path(unsealed, scope, a, b)
  claim leads_inside(unsealed, scope, a, inside) == leads_inside(unsealed, scope, b, inside)
}
