// What's true of all the stored data, and not just of the rows that a change touches. It holds on a
// new server, and `State.rules` has the proof that every route and job keeps it true.
part of state

pub spec fn State.is_valid(self) -> Bool { @weeks_are_apart() }

pub proof fn new_state_is_valid() { claim State {}.is_valid() }

spec fn State.weeks_are_apart(self) -> Bool {
  every id: WeekId {
    every other_id: WeekId {
      if id != other_id and @weeks.row(id) is some(week) and @weeks.row(other_id) is some(other) {
        are_apart(week, other)
      }
    }
  }
}
