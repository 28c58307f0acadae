// The rules that every change to the stored data has to pass, under the table whose changes they
// look at. The functions are inline so that each route and job proves their `proved require` lines.
part of state

inline fn guard_sites(before: State, after: State, edit tx: Tx) {
  State { sites, .. } = after

  // Sealed plans refer to sites, so none is ever removed.
  sites_only_added = sites.all_changes(before.sites, (_, was, _) => is_center(tx) and was is none)
  tx.guard_rule("the center adds sites, and they stay", sites_only_added)
  tx.guard_rule("the sites fit", sites.size() <= max_sites, message: "There are too many sites.")
}

inline fn guard_carriers(before: State, after: State, edit tx: Tx) {
  State { carriers, weeks, plans, .. } = after

  center_admits = carriers.all_changes(before.carriers, (_, _, _) => is_center(tx))
  tx.guard_rule("only the center admits and removes carriers", center_admits)
  carriers_fit = carriers.size() <= max_carriers
  tx.guard_rule("the carriers fit", carriers_fit, message: "There are too many carriers.")

  // If the carrier came back under a new account, its old links would pass for backups.
  none_left = carriers.all_changes(before.carriers, (carrier, _, now) => {
    now is not none or weeks.all().to_list().all(((id, week)) => {
      not takes_plans(week, tx.now) or not plans.has((id, carrier))
    })
  })

  kept_none_left = tx.keeps_rule("a removed carrier leaves no plan in an open week", none_left)
  proved require kept_none_left

  none_doubled = carriers.all_changes(before.carriers, (_, was, _) => {
    was is not none or not before.any_unclosed_week_has_abandoned_plan()
  })

  kept_none_doubled = tx.keeps_rule(
    "nobody is admitted while an unclosed week has a removed carrier's plan",
    none_doubled,
  )
  proved require kept_none_doubled
}

inline fn guard_pairs(before: State, after: State, edit tx: Tx) {
  State { pairs, .. } = after

  center_protects = pairs.all_changes(before.pairs, (_, _, _) => is_center(tx))
  tx.guard_rule("only the center says which pairs are protected", center_protects)
  tx.guard_rule("the pairs fit", pairs.size() <= max_pairs, message: "There are too many pairs.")

  // So the pairs that a week takes in are those listed at its deadline, however late it's closed.
  pairs_wait = pairs.all_changes(before.pairs, (_, _, _) => {
    before.weeks.all().values().all(week => week.stage is not :open or takes_plans(week, tx.now))
  })

  kept_pairs_wait = tx.keeps_rule("no pair changes between a deadline and its closing", pairs_wait)
  proved require kept_pairs_wait
}

inline fn guard_week_calendar(before: State, after: State, edit tx: Tx) {
  State { weeks, plans, .. } = after

  // Each week is checked by itself, so work in two that overlapped could clash unseen.
  weeks_apart = weeks.all_changes(before.weeks, (id, was, now) => match (was, now) {
    (none, some(week)) =>
      weeks.all().to_list().all(((other_id, other)) => { other_id == id or are_apart(week, other) })
    else => true
  })

  kept_weeks_apart = tx.keeps_rule("a new week overlaps no other", weeks_apart)
  proved require kept_weeks_apart

  none_stranded = weeks.all_changes(before.weeks, (id, _, now) => {
    now is not none or plans.count_under(id) == 0
  })

  kept_none_stranded = tx.keeps_rule("a week that has plans stays", none_stranded)
  proved require kept_none_stranded
}

inline fn guard_week_stages(before: State, after: State, edit tx: Tx) {
  State { pairs, weeks, plans, closings, .. } = after

  weeks_move_on = weeks.all_changes(before.weeks, (_, was, now) => match (was, now) {
    (none, some(week)) => is_center(tx) and takes_plans(week, tx.now)
    (some(_), none) => is_center(tx)
    (some(earlier), some(later)) => later.starts_at == earlier.starts_at
      and match (earlier.stage, later.stage) {
        (:open, :open) => is_center(tx)
        (:open, :checking) => earlier.closes_at <= tx.now
        (:checking, :decided) => later.checked_at is not none
        else => false
      }
    (none, none) => true
  })

  kept_weeks_move_on =
    tx.keeps_rule("a week keeps its start, and only moves forward", weeks_move_on)
  proved require kept_weeks_move_on

  closing_is_whole = weeks.all_changes(before.weeks, (id, was, now) => {
    if was?.stage != :open or now?.stage != :checking { return true }
    closing = closings.get(id) else return false
    closing.pairs == pairs.all().values()
      and closing.turns.all(carrier => plans.has((id, carrier)))
      and plans.all().under(id).keys().all(((_, carrier)) => closing.turns.has(carrier))
      and Set.of(closing.turns).size == closing.turns.size
  })

  kept_closing_is_whole =
    tx.keeps_rule("closing takes in every listed pair, and each sealed plan once", closing_is_whole)
  proved require kept_closing_is_whole
}

inline fn guard_week_deadlines(before: State, after: State, edit tx: Tx) {
  State { weeks, .. } = after

  // A deadline that has come is final, even if the step that closes the week is late.
  deadlines_move_in_time = weeks.all_changes(before.weeks, (_, was, now) => match (was, now) {
    (some(earlier), some(later)) if later.closes_at != earlier.closes_at =>
      is_center(tx) and takes_plans(earlier, tx.now) and tx.now < later.closes_at <= later.starts_at
    else => true
  })

  kept_deadlines_move_in_time = tx.keeps_rule(
    "only the center moves a deadline, before it comes, to between now and the week's start",
    deadlines_move_in_time,
  )
  proved require kept_deadlines_move_in_time

  // By the later deadline the carrier was removed in time, and yet its links would count.
  none_put_off = weeks.all_changes(before.weeks, (id, was, now) => match (was, now) {
    (some(earlier), some(later)) if later.closes_at > earlier.closes_at =>
      not before.has_abandoned_plan(id)
    else => true
  })

  kept_none_put_off =
    tx.keeps_rule("a week that has a removed carrier's plan isn't put off", none_put_off)
  proved require kept_none_put_off
}

inline fn guard_plans(before: State, after: State, edit tx: Tx) {
  State { sites, carriers, weeks, plans, .. } = after

  own_plans = plans.all_changes(before.plans, ((_, carrier), _, now) => match now {
    some(stored) => carrier == tx.user_id and stored.owner == carrier and carriers.has(carrier)
    none => carrier == tx.user_id or not carriers.has(carrier)
  })

  kept_own_plans =
    tx.keeps_rule("a plan is changed only by its carrier, or removed with it", own_plans)
  proved require kept_own_plans

  in_time = plans.all_changes(before.plans, ((id, _), _, _) => {
    before.weeks.get(id) is some(week) and takes_plans(week, tx.now)
  })

  kept_in_time = tx.keeps_rule("no plan changes after closing", in_time)
  proved require kept_in_time

  plans_valid = plans.all_changes(before.plans, ((id, _), _, now) => {
    stored = now else return true
    sealed = stored.read(private_rows.read_as(stored.owner)) else return false
    sealed.plan.validate(weeks.get(id) else return false, name => sites.has(name)) catch _ {
      return false
    }

    true
  })

  kept_plans_valid = tx.keeps_rule("a plan is valid for its week", plans_valid)
  proved require kept_plans_valid
}

inline fn guard_closings(before: State, after: State, edit tx: Tx) {
  State { weeks, closings, .. } = after

  sites_taken_in = closings.all_changes(before.closings, (id, _, now) => {
    closing = now else return true
    week = before.weeks.get(id) else return false
    closing.sites == before.sites_listed_by(week.closes_at, tx.now)
  })

  kept_sites_taken_in =
    tx.keeps_rule("closing takes in the sites that were listed by the deadline", sites_taken_in)
  proved require kept_sites_taken_in

  closing_is_final = closings.all_changes(before.closings, (id, was, now) => {
    if now is none { return not weeks.has(id) }
    was is none and before.weeks.get(id)?.stage == :open and weeks.get(id)?.stage == :checking
  })

  kept_closing_is_final =
    tx.keeps_rule("what's fixed at closing stays fixed while its week stays", closing_is_final)
  proved require kept_closing_is_final
}

inline fn guard_decisions(before: State, after: State, edit tx: Tx) {
  State { weeks, decisions, .. } = after

  decisions_are_final = decisions.all_changes(before.decisions, ((id, carrier), was, now) => {
    was is none
      and now?.owner == carrier
      and before.weeks.get(id)?.stage == :checking
      and weeks.get(id)?.stage == :decided
  })

  kept_decisions_are_final = tx.keeps_rule(
    "decisions are saved as their week is decided, and never change",
    decisions_are_final,
  )
  proved require kept_decisions_are_final
}

fn is_center(tx: Tx) -> Bool { tx.role >= center_role }

// These two don't call `Week.is_open` and `Week.overlaps`, or a mistake there would change the
// rules along with the routes.
fn takes_plans(week: Week, now: Moment) -> Bool { week.stage is :open and now < week.closes_at }

fn are_apart(one: Week, other: Week) -> Bool {
  one.starts_at - other.starts_at >= 168h or other.starts_at - one.starts_at >= 168h
}
