// Decides when each job goes ahead. The search only proposes a timetable, and safety.stet checks
// it.
import ./clashes { Finder, FirstClash }
import ./safety
import ./workload { Minutes, Timetable, Work, Workload }

// `hopeless` says, for each job, whether it was held because by itself it would cut off one of the
// pairs that the planner was given.
pub data Placement { timetable: Timetable, hopeless: List<Bool> }

pub fn place_jobs(workload: Workload) -> Placement {
  claim result.timetable.size == workload.jobs.size and result.hopeless.size == workload.jobs.size
  claim safety.is_safe(workload, result.timetable)
  claim every j, job in workload.jobs {
    if result.timetable[j] is some(start) { job.offers().has(start) }
  }

  claim every j in 0..workload.jobs.size { safety.has_best_time(workload, result.timetable, j) }
  claim every j, is_hopeless in result.hopeless {
    if is_hopeless { safety.is_hopeless(workload, j) }
  }

  var steps_left = total_steps
  proposed = propose(Finder(workload), edit steps_left)
  if not is_offered(workload, proposed.timetable) { panic("a job's time wasn't offered") }
  if not safety.passes(workload, proposed.timetable) { panic("the timetable isn't safe") }
  proposed
}

fn is_offered(workload: Workload, timetable: Timetable) -> Bool {
  timetable.size == workload.jobs.size
    and every j, job in workload.jobs { timetable[j] is not some(start) or job.starts().has(start) }
}

// Fitting in the most jobs is NP-hard, so the search for rearrangements has limits. They're counted
// in steps and not seconds, so that the same plans get the same timetable on any machine.
const total_steps = 2_000_000_000
const max_tries_per_job = 10_000

// A timetable in the making. It's safe, except while `make_room` is at work. `steps` is the work
// that its searches have taken so far.
type Draft { finder: Finder, timetable: Timetable, steps: Int = 0 }

fn propose(take finder: Finder, edit steps_left: Int) -> Placement {
  claim result.hopeless.size == (old finder).workload.jobs.size
  claim every j, is_hopeless in result.hopeless {
    if is_hopeless {
      safety.is_hopeless((old finder).workload, j)
    } else {
      safety.has_best_time((old finder).workload, result.timetable, j)
    }
  }

  job_count = finder.workload.jobs.size
  var draft = Draft { finder, timetable: Timetable.filled(job_count, none) }
  var hopeless = List.filled(job_count, false), waiting = List<Size>()

  // Requested times go first, so that nobody's alternative takes another's first choice for
  // nothing.
  for job in 0..job_count {
    if draft.work(job).start_count() == 0 { continue }
    if draft.work(job).requested is some(start) and draft.try_start(job, start) { continue }

    hopeless[job] = draft.finder.cuts_alone(job)
    if not hopeless[job] { waiting.push(job) }
  }

  // Most jobs need little of their share, so those that needed more go round again with the rest.
  loop {
    waiting = draft.fit_in(waiting, edit steps_left)
    if waiting.is_empty() or steps_left <= 0 { break }
  }

  draft.settle(hopeless)
  Placement { timetable: draft.timetable, hopeless }
}

fn Draft.work(self, job: Size) -> read Work { @finder.workload.jobs[job] }

// Gives each job its best safe time, or else an equal share of the steps that are left to make room
// for it. Returns the jobs that are still waiting because their share ran out.
fn Draft.fit_in(edit self, waiting: [Size], edit steps_left: Int) -> List<Size> {
  var cut_short = List<Size>()
  for done, job in waiting {
    if @improve(job) or steps_left <= 0 { continue }
    (share, steps_before) = (steps_left / (waiting.size - done), @steps)
    @make_room(job, share)
    spent = @steps - steps_before
    steps_left -= spent
    if @timetable[job] is none and spent > share { cut_short.push(job) }
  }

  cut_short
}

// Gives jobs better times until none can have one. That ends, since no job ever gets a worse one.
fn Draft.settle(edit self, hopeless: [Bool]) {
  claim every j, is_hopeless in hopeless {
    is_hopeless or safety.has_best_time(@finder.workload, @timetable, j)
  }

  var has_changed = true
  while has_changed {
    has_changed = false
    for job, is_hopeless in hopeless {
      if not is_hopeless and @improve(job) { has_changed = true }
    }
  }
}

// Moves the job to the time that it likes best of those that are safe. Returns whether it moved.
fn Draft.improve(edit self, job: Size) -> Bool {
  claim if not result {
    @timetable == old @timetable and safety.has_best_time(@finder.workload, @timetable, job)
  }

  given = @timetable[job]
  for start in @work(job).starts() {
    if given == some(start) { return false }
    if @try_start(job, start) { return true }
  }

  false
}

fn Draft.try_start(edit self, job: Size, start: Minutes) -> Bool {
  claim if not result {
    @timetable == old @timetable
      and job < @timetable.size
      and not safety.is_safe(@finder.workload, @timetable.with_item_at(job, some(start)))
  }

  was = replace(edit @timetable[job], start)
  if @first_clash(job) is none { return true }
  @timetable[job] = was
  false
}

// `pinned` is the job that's being fitted in, and then those that have been moved for it. A hasty
// search sends any job that's in the way to a safe time if it has one. It doesn't count that as a
// move or try that job's other times, so it's quick, but it can miss a way or a shorter one.
type Rearranging {
  last_step: Int,
  is_hasty: Bool,
  tries_left: Int = max_tries_per_job,
  pinned: List<Size> = [],
  wanted_more_moves: Bool = false,
}

// Returns false if the search has reached a limit.
fn Rearranging.take_try(edit self, steps: Int) -> Bool {
  if @tries_left == 0 or steps > @last_step { return false }
  @tries_left -= 1
  true
}

// Fits a job in by moving others to times that they offered. It never drops one. Finding the fewest
// moves takes too long if there are more than a few, so it first finds a way to fall back on.
fn Draft.make_room(edit self, job: Size, steps: Int) {
  last_step = @steps + steps
  before = copy @timetable
  _ = @rearrange(job, Rearranging { last_step, is_hasty: true })
  fallback = replace(edit @timetable, before)
  if not @rearrange(job, Rearranging { last_step, is_hasty: false }) { @timetable = fallback }
}

// Allows one more move each time, until the job fits or more wouldn't help.
fn Draft.rearrange(edit self, job: Size, take room: Rearranging) -> Bool {
  for moves in 0..@timetable.size {
    room.wanted_more_moves = false
    if @try_moving(job, moves, edit room) { return true }
    if not room.wanted_more_moves { break }
  }

  false
}

// Tries the job at each of its other times, with up to `moves` moves of others. If none of that is
// safe, it returns false and leaves the timetable as it was.
fn Draft.try_moving(edit self, job: Size, moves: Int, edit room: Rearranging) -> Bool {
  require moves >= 0
  decreases (moves, 1)

  // Others may step aside too, so all of it is put back. That costs less than one search for a
  // clash.
  before = copy @timetable
  room.pinned.push(job)
  for start in @work(job).starts() {
    if before[job] == some(start) { continue }
    @timetable[job] = start

    // allow(deep-input): Each level uses up one of at most `max_tries_per_job` tries.
    if @try_resolving(moves, edit room) { return true }
    @timetable = before
  }

  _ = room.pinned.pop()
  false
}

// Any new clash is while a pinned job is under way, and lasts unless one of its own jobs moves.
fn Draft.try_resolving(edit self, moves: Int, edit room: Rearranging) -> Bool {
  require moves >= 0
  decreases (moves, 0)

  for pinned in copy room.pinned {
    loop {
      if not room.take_try(@steps) { return false }
      clash = @first_clash(pinned) else break
      movable = clash.jobs.reversed()
        .filter(job => { not room.pinned.has(job) and @work(job).start_count() > 1 })

      if room.is_hasty and @step_aside(movable, edit room) { continue }
      for job in movable {
        if moves == 0 {
          room.wanted_more_moves = true
        } else if @try_moving(job, moves - 1, edit room) {
          return true
        }
      }

      return false
    }
  }

  true
}

// Moves the first of these jobs that has another safe time, to the best of those times.
fn Draft.step_aside(edit self, jobs: [Size], edit room: Rearranging) -> Bool {
  for job in jobs {
    for start in @work(job).starts() {
      if @timetable[job] == some(start) { continue }
      if not room.take_try(@steps) { return false }
      if @try_start(job, start) { return true }
    }
  }

  false
}

// The first clash while this job is under way.
fn Draft.first_clash(edit self, job: Size) -> FirstClash? {
  claim if result is not none { not safety.is_safe(@finder.workload, @timetable) }

  found = @finder.first_clash(@timetable, job)
  @steps += found.steps
  found.clash
}
