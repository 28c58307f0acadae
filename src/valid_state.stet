// What's true of all the stored data, and not just of the rows that a change touches. It holds on a
// new server, and `State.rules` has the proof that every route and job keeps it true.
part of state

pub spec fn State.is_valid(self) -> Bool {
  @weeks_are_apart()
    and @plans_fit()
    and @closings_are_whole()
    and @decisions_have_plans()
    and @plans_are_answered()
}

pub proof fn new_state_is_valid() { claim State {}.is_valid() }

spec fn State.weeks_are_apart(self) -> Bool {
  every id: WeekId {
    every other_id: WeekId {
      if id != other_id and @weeks.row(id) is some(week) and @weeks.row(other_id) is some(other) {
        are_apart(week, other)
      }
    }
  }
}

spec fn State.plans_fit(self) -> Bool {
  every key: (WeekId, Text) {
    if @plans.row(key) is not none {
      @weeks.row(key.0) is some(week)
        and @sealed(key.0, key.1) is some(sealed)
        and sealed.plan.fits(week)
    }
  }
}

spec fn State.closings_are_whole(self) -> Bool {
  every id: WeekId {
    if @weeks.row(id) is some(week) and week.stage is not :open {
      @closings.row(id) is some(closing) and @has_one_turn_each(id, closing.turns)
    }
  }
}

// Each carrier that has a plan for the week has one turn, and nobody else has any.
pub spec fn State.has_one_turn_each(self, id: WeekId, turns: [Text]) -> Bool {
  turns.all_distinct(turn => turn) and every carrier: Text {
    turns.has(carrier) == (@plans.row((id, carrier)) is not none)
  }
}

spec fn State.decisions_have_plans(self) -> Bool {
  every key: (WeekId, Text) {
    if @decisions.row(key) is not none {
      @weeks.row(key.0)?.stage == :decided and @plans.row(key) is not none
    }
  }
}

spec fn State.plans_are_answered(self) -> Bool {
  every id: WeekId {
    every carrier: Text {
      if @weeks.row(id)?.stage == :decided and @sealed(id, carrier) is some(sealed) {
        @told(id, carrier) is some(told) and promises.answers(sealed.plan, told.jobs)
      }
    }
  }
}

// A week keeps its promises when it's decided, and from then on. That isn't part of `is_valid`,
// since a data folder may have weeks that an earlier release decided by other rules.
spec fn State.carries_promises_from(self, before: State) -> Bool {
  every id: WeekId {
    if @weeks.row(id)?.stage == :decided
        and (before.weeks.row(id)?.stage != :decided or before.keeps_promises(id)) {
      @keeps_promises(id)
    }
  }
}

// Whether the week's saved decisions keep their promises to its saved plans and pairs, by its saved
// time of checking.
pub spec fn State.keeps_promises(self, id: WeekId) -> Bool {
  any unsealed: Unsealed {
    any checked_at: Moment? {
      any decisions: List<List<Decision>> {
        @holds_plans(id, unsealed)
          and @weeks.row(id)?.checked_at == checked_at
          and @holds_decisions(id, unsealed, decisions)
          and promises.are_kept(unsealed, checked_at, decisions)
      }
    }
  }
}

// Whether `unsealed` has the week's start, its pairs and sites, and the plan of each carrier that
// has a turn.
pub spec fn State.holds_plans(self, id: WeekId, unsealed: Unsealed) -> Bool {
  @weeks.row(id)?.starts_at == unsealed.week.starts_at
    and @closings.row(id) is some(closing)
    and closing.pairs == unsealed.pairs
    and (closing.sites is none or closing.sites == unsealed.sites)
    and closing.turns.size == unsealed.entries.size
    and every e, entry in unsealed.entries {
      closing.turns[e] == entry.carrier_id and @sealed(id, entry.carrier_id)?.plan == entry.plan
    }
}

// Whether each entry's decisions are saved under its carrier, with nothing beside them.
pub spec fn State.holds_decisions(
  self,
  id: WeekId,
  unsealed: Unsealed,
  decisions: [List<Decision>],
) -> Bool {
  decisions.size == unsealed.entries.size and every e, entry in unsealed.entries {
    @told(id, entry.carrier_id) == Decisions { jobs: decisions[e] }
  }
}

// The plan that's stored under a week and a carrier. Only proofs can call this, or the next.
pub spec fn State.sealed(self, id: WeekId, carrier: Text) -> Sealed? {
  stored = try @plans.row((id, carrier))
  stored.read(private_rows.read_as(carrier))
}

pub spec fn State.told(self, id: WeekId, carrier: Text) -> Decisions? {
  stored = try @decisions.row((id, carrier))
  stored.read(private_rows.read_as(carrier))
}
