// A week of maintenance, and the deadline for its plans.
import json { Json }
import time
import ./workload { Minutes, minutes_per_week }

// It's `checking` from closing until the decisions are saved.
pub type Stage = open | checking | decided
pub Stage is Json

// `checked_at` is when the check that decided it began, which earlier releases didn't save.
pub data Week {
  starts_at: Moment,
  closes_at: Moment,
  stage: Stage = :open,
  checked_at: Moment? = none,
}

// A week is known by the UTC date on which it starts.
pub type WeekId = time.Date

pub fn Week.ends_at(self) -> Moment { @time_at(minutes_per_week) }

pub const micros_per_minute = 60_000_000

// Claims count in microseconds, since a Moment's own arithmetic is clamped at the ends of time.
pub spec fn Week.end_micros(self) -> Int { @starts_at.micros() + 168 * 60 * micros_per_minute }

pub fn Week.overlaps(self, other: Week) -> Bool {
  @starts_at < other.ends_at() and other.starts_at < @ends_at()
}

// The deadline counts even if the step that closes the week is late. Once that step has run,
// setting the clock back doesn't open the week again.
pub fn Week.is_open(self, now: Moment) -> Bool { @stage is :open and now < @closes_at }

pub fn Week.time_at(self, minute: Int) -> Moment { @starts_at + 1m * minute }

// Returns none unless the moment is a whole number of minutes into the week.
pub fn Week.minute_of(self, moment: Moment) -> Minutes? {
  claim if result is some(minute) { @time_at(minute) == moment }

  micros = moment.micros() - @starts_at.micros()
  if micros % micros_per_minute != 0 { return none }
  Minutes.of(micros / micros_per_minute)
}
