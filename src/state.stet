// The stored data. state_rules.stet has the rules that every change to it has to pass.
part state_rules, valid_state

import error
import json { Json }
import server/private_rows { Private }
import server/saved_state { Tx }
import server/store
import ./decision { Decision }
import ./names { Name }
import ./plan { Plan }
import ./pool { Unsealed }
import ./promises
import ./week { Week, WeekId }

// The role of the operations center. Every other member is a carrier.
pub const center_role = 1

pub const max_carriers = 50
pub const max_sites = 10_000
pub const max_pairs = 2_000

// A place where carriers' links can meet, such as a customer's building or an exchange. Earlier
// releases didn't save when it was listed.
pub data Site { listed_at: Moment? = none }

pub data Carrier { name: Name }

// Whether a pair may use any sealed link, or only those that name its customer.
pub type Route = any | fixed
pub Route is Json

// Two of a customer's sites, which work must never cut off from each other.
pub data Pair { customer: Name, a: Name, b: Name, route: Route = :any } where a != b

// It has the carrier's name, since a closed week's plan outlasts the carrier's membership.
pub data Sealed { carrier: Name, plan: Plan }

// What's fixed at closing: the ids of the carriers that have sealed, in the order in which they
// take turns, the pairs that are protected, and the sites that were listed by the deadline. Earlier
// releases didn't save the sites.
pub data Closing { turns: List<Text>, pairs: List<Pair>, sites: List<Name>? = none }

pub data Decisions { jobs: List<Decision> }

pub data WeekIndexes { closes: store.Due }

pub WeekIndexes is store.Indexes<WeekId, Week> {
  fn add_keys(edit self, _id: WeekId, week: Week) {
    // A change's time is in whole milliseconds.
    if week.stage is :open { @closes.add(week.closes_at.round_up(1ms)) }
  }
}

// Only access.stet can look inside a `Private` row.
pub type State {
  pub sites: store.Table<Name, Site> = store.Table(),
  pub carriers: store.Table<Text, Carrier> = store.Table(),  // by member id
  pub pairs: store.Table<Text, Pair> = store.Table(),
  pub weeks: store.Table<WeekId, Week, store.InMemory, WeekIndexes> = store.Table(),
  pub plans: store.Table<(WeekId, Text), Private<Sealed>> = store.Table(),  // by week and carrier
  pub closings: store.Table<WeekId, Closing> = store.Table(),
  pub decisions: store.Table<(WeekId, Text), Private<Decisions>> = store.Table(),
}

pub State is store.Tables

pub const database = saved_state.Database<State>.new()

// Fails unless there's such a week, and it still takes plans.
pub fn State.open_week(self, id: WeekId, now: Moment) -> Week {
  week = error.found(@weeks.get(id))
  if not week.is_open(now) { fail week_has_closed() }
  week
}

pub fn week_has_closed() -> error.Error { error.conflict("the week has closed", code: "closed") }

// Fails unless there's such a week, and its decisions have been saved.
pub fn State.expect_decided(self, id: WeekId) {
  if error.found(@weeks.get(id)).stage is not :decided {
    fail error.conflict("the week hasn't been decided yet", code: "not_decided")
  }
}

// The step that closes a week may run late, so this leaves out the sites that have been listed
// since the deadline. One whose time is still to come was listed before the clock was set back.
pub fn State.sites_listed_by(self, deadline: Moment, now: Moment) -> List<Name> {
  claim every name: Name {
    result.has(name)
      == (@sites.row(name) is some(site)
        and (site.listed_at is not some(listed_at) or listed_at <= deadline or now < listed_at))
  }

  @sites.all().keys().filter(name => {
    not (@sites.get(name)?.listed_at is some(listed_at) and deadline < listed_at <= now)
  })
}

// If an earlier release closed the week, it's all the sites that were listed under that release.
pub fn State.sites_for(self, closing: Closing) -> List<Name> {
  closing.sites else @sites.all().keys().filter(name => @sites.get(name)?.listed_at is none)
}

pub fn State.withdraw_open_plans(edit self, carrier: Str, now: Moment) {
  claim identical(self, State { ..old self, plans: @plans })
  claim only_withdrew(old self, self, carrier, now)
  claim every id: WeekId {
    if @weeks.row(id) is some(week) and week.is_open(now) { @plans.row((id, carrier)) is none }
  }

  for id in @weeks.all().keys() {
    if @weeks.get(id) is some(week) and week.is_open(now) { @plans.remove((id, carrier)) }
  }
}

// Whether the week has a plan of a carrier that has since been removed, whatever its stage.
pub fn State.has_abandoned_plan(self, id: WeekId) -> Bool {
  claim result == any carrier: Text {
    @plans.row((id, carrier)) is not none and @carriers.row(carrier) is none
  }

  @plans.all().under(id).keys().any(((_, carrier)) => not @carriers.has(carrier))
}

// A carrier that's removed while a week is overdue leaves its plan there, and that week takes plans
// again if the clock is set back.
pub fn State.any_unclosed_week_has_abandoned_plan(self) -> Bool {
  @weeks.all().to_list().any(((id, week)) => week.stage is :open and @has_abandoned_plan(id))
}

spec fn only_withdrew(before: State, after: State, carrier: Str, now: Moment) -> Bool {
  every key: (WeekId, Text) {
    identical(after.plans.row(key), before.plans.row(key))
      or (after.plans.row(key) is none
        and key.1 == carrier
        and before.weeks.row(key.0) is some(week)
        and week.is_open(now))
  }
}

pub State is saved_state.Stored {
  keeps_members = true
  keeps_jobs = true

  fn rules(before: State, after: State, edit tx: Tx) {
    // A new table won't compile until it's listed here.
    State { sites: _, carriers: _, pairs: _, weeks: _, plans: _, closings: _, decisions: _ } = after
    guard_sites(before, after, edit tx)
    guard_carriers(before, after, edit tx)
    guard_pairs(before, after, edit tx)
    guard_week_calendar(before, after, edit tx)
    guard_week_stages(before, after, edit tx)
    guard_week_deadlines(before, after, edit tx)
    guard_plans(before, after, edit tx)
    guard_closings(before, after, edit tx)
    guard_decisions(before, after, edit tx)

    if not tx.skips_proof {
      proved require if before.is_valid() {
        after.is_valid() and after.carries_promises_from(before)
      }
    }
  }
}
