// The stored data, and the rules that every change to it has to pass.
part valid_state

import error
import json { Json }
import server/private_rows { Private }
import server/saved_state { Tx }
import server/store
import ./decision { Decision }
import ./names { Name }
import ./plan { Plan }
import ./pool { Unsealed }
import ./promises
import ./week { Week, WeekId }

// The role of the operations center. Every other member is a carrier.
pub const center_role = 1

pub const max_carriers = 50
pub const max_sites = 10_000
pub const max_pairs = 2_000

// A place where carriers' links can meet, such as a customer's building or an exchange. Earlier
// releases didn't save when it was listed.
pub data Site { listed_at: Moment? = none }

pub data Carrier { name: Name }

// Whether a pair may use any sealed link, or only those that name its customer.
pub type Route = any | fixed
pub Route is Json

// Two of a customer's sites, which work must never cut off from each other.
pub data Pair { customer: Name, a: Name, b: Name, route: Route = :any } where a != b

// It has the carrier's name, since a closed week's plan outlasts the carrier's membership.
pub data Sealed { carrier: Name, plan: Plan }

// What's fixed at closing: the ids of the carriers that have sealed, in the order in which they
// take turns, the pairs that are protected, and the sites that were listed by the deadline. Earlier
// releases didn't save the sites.
pub data Closing { turns: List<Text>, pairs: List<Pair>, sites: List<Name>? = none }

pub data Decisions { jobs: List<Decision> }

pub data WeekIndexes { closes: store.Due }

pub WeekIndexes is store.Indexes<WeekId, Week> {
  fn add_keys(edit self, _id: WeekId, week: Week) {
    // A change's time is in whole milliseconds.
    if week.stage is :open { @closes.add(week.closes_at.round_up(1ms)) }
  }
}

// Only access.stet can look inside a `Private` row.
pub type State {
  pub sites: store.Table<Name, Site> = store.Table(),
  pub carriers: store.Table<Text, Carrier> = store.Table(),  // by member id
  pub pairs: store.Table<Text, Pair> = store.Table(),
  pub weeks: store.Table<WeekId, Week, store.InMemory, WeekIndexes> = store.Table(),
  pub plans: store.Table<(WeekId, Text), Private<Sealed>> = store.Table(),  // by week and carrier
  pub closings: store.Table<WeekId, Closing> = store.Table(),
  pub decisions: store.Table<(WeekId, Text), Private<Decisions>> = store.Table(),
}

pub State is store.Tables

pub const database = saved_state.Database<State>.new()

// Fails unless there's such a week, and it still takes plans.
pub fn State.open_week(self, id: WeekId, now: Moment) -> Week {
  week = error.found(@weeks.get(id))
  if not week.is_open(now) { fail error.conflict("the week has closed", code: "closed") }
  week
}

// Fails unless there's such a week, and its decisions have been saved.
pub fn State.expect_decided(self, id: WeekId) {
  if error.found(@weeks.get(id)).stage is not :decided {
    fail error.conflict("the week hasn't been decided yet", code: "not_decided")
  }
}

// The step that closes a week may run late, so this leaves out the sites that have been listed
// since the deadline. One whose time is still to come was listed before the clock was set back.
pub fn State.sites_listed_by(self, deadline: Moment, now: Moment) -> List<Name> {
  claim every name: Name {
    result.has(name)
      == (@sites.row(name) is some(site)
        and (site.listed_at is not some(listed_at) or listed_at <= deadline or now < listed_at))
  }

  @sites.all().keys().filter(name => {
    not (@sites.get(name)?.listed_at is some(listed_at) and deadline < listed_at <= now)
  })
}

// If an earlier release closed the week, it's all the sites that were listed under that release.
pub fn State.sites_for(self, closing: Closing) -> List<Name> {
  closing.sites else @sites.all().keys().filter(name => @sites.get(name)?.listed_at is none)
}

pub fn State.withdraw_open_plans(edit self, carrier: Str, now: Moment) {
  claim identical(self, State { ..old self, plans: @plans })
  claim only_withdrew(old self, self, carrier, now)
  claim every id: WeekId {
    if @weeks.row(id) is some(week) and week.is_open(now) { @plans.row((id, carrier)) is none }
  }

  for id in @weeks.all().keys() {
    if @weeks.get(id) is some(week) and week.is_open(now) { @plans.remove((id, carrier)) }
  }
}

// A carrier that's removed while a week is overdue leaves its plan there, and that week takes plans
// again if the clock is set back.
pub fn State.has_abandoned_plan(self) -> Bool {
  @plans.all()
    .keys()
    .any(((id, carrier)) => @weeks.get(id)?.stage == :open and not @carriers.has(carrier))
}

pub fn State.has_abandoned_plan_for(self, id: WeekId) -> Bool {
  claim result == any carrier: Text {
    @plans.row((id, carrier)) is not none and @carriers.row(carrier) is none
  }

  @plans.all().under(id).keys().any(((_, carrier)) => not @carriers.has(carrier))
}

spec fn only_withdrew(before: State, after: State, carrier: Str, now: Moment) -> Bool {
  every key: (WeekId, Text) {
    identical(after.plans.row(key), before.plans.row(key))
      or (after.plans.row(key) is none
        and key.1 == carrier
        and before.weeks.row(key.0) is some(week)
        and week.is_open(now))
  }
}

pub State is saved_state.Stored {
  keeps_members = true
  keeps_jobs = true

  fn rules(before: State, after: State, edit tx: Tx) {
    // A new table won't compile until it's listed here.
    State { sites, carriers, pairs, weeks, plans, closings, decisions } = after
    is_center = tx.role >= center_role

    // Sealed plans refer to sites, so none is ever removed.
    sites_only_added = sites.all_changes(before.sites, (_, was, _) => is_center and was is none)
    tx.guard_rule("the center adds sites, and they stay", sites_only_added)
    tx.guard_rule("the sites fit", sites.size() <= max_sites, message: "There are too many sites.")

    center_admits = carriers.all_changes(before.carriers, (_, _, _) => is_center)
    tx.guard_rule("only the center admits and removes carriers", center_admits)
    carriers_fit = carriers.size() <= max_carriers
    tx.guard_rule("the carriers fit", carriers_fit, message: "There are too many carriers.")

    center_protects = pairs.all_changes(before.pairs, (_, _, _) => is_center)
    tx.guard_rule("only the center says which pairs are protected", center_protects)
    tx.guard_rule("the pairs fit", pairs.size() <= max_pairs, message: "There are too many pairs.")

    // So the pairs that a week takes in are those listed at its deadline, however late it's closed.
    pairs_wait = pairs.all_changes(before.pairs, (_, _, _) => {
      before.weeks.all().values().all(week => week.stage is not :open or tx.now < week.closes_at)
    })

    kept_pairs_wait =
      tx.keeps_rule("no pair changes between a deadline and its closing", pairs_wait)
    proved require kept_pairs_wait

    weeks_move_on = weeks.all_changes(before.weeks, (_, was, now) => match (was, now) {
      (none, some(week)) => is_center and week.is_open(tx.now)
      (some(_), none) => is_center
      (some(earlier), some(later)) => later.starts_at == earlier.starts_at
        and match (earlier.stage, later.stage) {
          (:open, :open) => is_center
          (:open, :checking) => earlier.closes_at <= tx.now
          (:checking, :decided) => later.checked_at is not none
          else => false
        }
      (none, none) => true
    })

    kept_weeks_move_on =
      tx.keeps_rule("a week keeps its start, and only moves forward", weeks_move_on)
    proved require kept_weeks_move_on

    // A deadline that has come is final, even if the step that closes the week is late.
    deadlines_move_in_time = weeks.all_changes(before.weeks, (_, was, now) => match (was, now) {
      (some(earlier), some(later)) if later.closes_at != earlier.closes_at => is_center
        and earlier.stage is :open
        and tx.now < earlier.closes_at
        and tx.now < later.closes_at <= later.starts_at
      else => true
    })

    kept_deadlines_move_in_time = tx.keeps_rule(
      "only the center moves a deadline, before it comes, to between now and the week's start",
      deadlines_move_in_time,
    )
    proved require kept_deadlines_move_in_time

    // Each week is checked by itself, so work in two that overlapped could clash unseen.
    weeks_apart = weeks.all_changes(before.weeks, (id, was, now) => match (was, now) {
      (none, some(week)) => weeks.all()
        .to_list()
        .all(((other_id, other)) => { other_id == id or are_apart(week, other) })
      else => true
    })

    kept_weeks_apart = tx.keeps_rule("a new week overlaps no other", weeks_apart)
    proved require kept_weeks_apart

    none_stranded = weeks.all_changes(before.weeks, (id, _, now) => {
      now is not none or plans.count_under(id) == 0
    })

    kept_none_stranded = tx.keeps_rule("a week that has plans stays", none_stranded)
    proved require kept_none_stranded

    own_plans = plans.all_changes(before.plans, ((_, carrier), _, now) => match now {
      some(stored) => carrier == tx.user_id and stored.owner == carrier and carriers.has(carrier)
      none => carrier == tx.user_id or not carriers.has(carrier)
    })

    kept_own_plans =
      tx.keeps_rule("a plan is changed only by its carrier, or removed with it", own_plans)
    proved require kept_own_plans

    // If the carrier came back under a new account, its old links would pass for backups.
    none_left = carriers.all_changes(before.carriers, (carrier, _, now) => {
      now is not none or weeks.all().to_list().all(((id, week)) => {
        week.stage is not :open or week.closes_at <= tx.now or not plans.has((id, carrier))
      })
    })

    kept_none_left = tx.keeps_rule("a removed carrier leaves no plan in an open week", none_left)
    proved require kept_none_left

    none_doubled = carriers.all_changes(before.carriers, (_, was, _) => {
      was is not none or not before.has_abandoned_plan()
    })

    kept_none_doubled = tx.keeps_rule(
      "nobody is admitted while an unclosed week has a removed carrier's plan",
      none_doubled,
    )
    proved require kept_none_doubled

    // By the later deadline the carrier was removed in time, and yet its links would count.
    none_put_off = weeks.all_changes(before.weeks, (id, was, now) => match (was, now) {
      (some(earlier), some(later)) if later.closes_at > earlier.closes_at =>
        not before.has_abandoned_plan_for(id)
      else => true
    })

    kept_none_put_off =
      tx.keeps_rule("a week that has a removed carrier's plan isn't put off", none_put_off)
    proved require kept_none_put_off

    in_time = plans.all_changes(before.plans, ((id, _), _, _) => {
      before.weeks.get(id) is some(week) and week.stage is :open and tx.now < week.closes_at
    })

    kept_in_time = tx.keeps_rule("no plan changes after closing", in_time)
    proved require kept_in_time

    plans_valid = plans.all_changes(before.plans, ((id, _), _, now) => {
      stored = now else return true
      sealed = stored.read(private_rows.read_as(stored.owner)) else return false
      sealed.plan.validate(weeks.get(id) else return false, name => sites.has(name)) catch _ {
        return false
      }

      true
    })

    kept_plans_valid = tx.keeps_rule("a plan is valid for its week", plans_valid)
    proved require kept_plans_valid

    closing_is_whole = weeks.all_changes(before.weeks, (id, was, now) => {
      if was?.stage != :open or now?.stage != :checking { return true }
      closing = closings.get(id) else return false
      closing.pairs == pairs.all().values()
        and closing.turns.all(carrier => plans.has((id, carrier)))
        and plans.all().under(id).keys().all(((_, carrier)) => closing.turns.has(carrier))
        and Set.of(closing.turns).size == closing.turns.size
    })

    kept_closing_is_whole = tx.keeps_rule(
      "closing takes in every listed pair, and each sealed plan once",
      closing_is_whole,
    )
    proved require kept_closing_is_whole

    sites_taken_in = closings.all_changes(before.closings, (id, _, now) => {
      closing = now else return true
      week = before.weeks.get(id) else return false
      closing.sites == before.sites_listed_by(week.closes_at, tx.now)
    })

    kept_sites_taken_in =
      tx.keeps_rule("closing takes in the sites that were listed by the deadline", sites_taken_in)
    proved require kept_sites_taken_in

    closing_is_final = closings.all_changes(before.closings, (id, was, now) => {
      if now is none { return not weeks.has(id) }
      was is none and before.weeks.get(id)?.stage == :open and weeks.get(id)?.stage == :checking
    })

    kept_closing_is_final =
      tx.keeps_rule("what's fixed at closing stays fixed while its week stays", closing_is_final)
    proved require kept_closing_is_final

    decisions_are_final = decisions.all_changes(before.decisions, ((id, carrier), was, now) => {
      was is none
        and now?.owner == carrier
        and before.weeks.get(id)?.stage == :checking
        and weeks.get(id)?.stage == :decided
    })

    kept_decisions_are_final = tx.keeps_rule(
      "decisions are saved as their week is decided, and never change",
      decisions_are_final,
    )
    proved require kept_decisions_are_final

    if not tx.skips_proof {
      proved require if before.is_valid() {
        after.is_valid() and after.carries_promises_from(before)
      }
    }
  }
}

// This doesn't call `Week.overlaps`, or a mistake there would change the rule along with the route.
fn are_apart(one: Week, other: Week) -> Bool {
  one.starts_at - other.starts_at >= 168h or other.starts_at - one.starts_at >= 168h
}
