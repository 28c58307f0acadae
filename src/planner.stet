// Decides when each job goes ahead. The search only proposes a timetable, and safety.stet checks
// it.
import ./clashes { Clash, Finder, Search }
import ./safety
import ./workload { Minutes, Workload }

// `cuts_alone` says, for each job, whether it was held because no time could be safe for it.
// `unprotected` is the pairs that have no path even with no work under way.
pub data Schedule { timetable: List<Minutes?>, cuts_alone: List<Bool>, unprotected: List<Size> }

pub fn schedule(workload: Workload) -> Schedule {
  claim result.timetable.size == workload.jobs.size
  claim safety.is_safe(workload, result.timetable)
  claim every j, job in workload.jobs {
    if result.timetable[j] is some(start) { job.starts.has(start) }
  }

  proposed = propose(Finder(workload))
  if not is_offered(workload, proposed.timetable) { panic("a job's time wasn't offered") }
  if not safety.passes(workload, proposed.timetable) { panic("the timetable isn't safe") }
  proposed
}

fn is_offered(workload: Workload, timetable: [Minutes?]) -> Bool {
  timetable.size == workload.jobs.size
    and every j, job in workload.jobs { timetable[j] is not some(start) or job.starts.has(start) }
}

// A timetable in the making. Each method that's given a safe one leaves it safe.
type Draft { finder: Finder, timetable: List<Minutes?> }

fn propose(take finder: Finder) -> Schedule {
  job_count = finder.workload.jobs.size
  var draft = Draft { finder, timetable: List<Minutes?>.filled(job_count, none) }
  var cuts_alone = List.filled(job_count, false)

  // Requested times go first, so that nobody's alternative takes another's first choice for
  // nothing.
  for job in 0..job_count {
    if not draft.try_start(job, draft.starts(job)[0]) {
      cuts_alone[job] = draft.finder.cuts_alone(job)
    }
  }

  draft.settle(cuts_alone)
  Schedule { timetable: draft.timetable, cuts_alone, unprotected: draft.finder.unprotected }
}

fn Draft.starts(self, job: Size) -> [Minutes] { @finder.workload.jobs[job].starts }

// Gives jobs better times until none can have one. That ends, since no job ever gets a worse one.
fn Draft.settle(edit self, cuts_alone: [Bool]) {
  var has_changed = true
  while has_changed {
    has_changed = false
    for job, is_hopeless in cuts_alone {
      if not is_hopeless and @improve(job) { has_changed = true }
    }
  }
}

// Moves the job to the time that it likes best of those that are safe. Returns whether it moved.
fn Draft.improve(edit self, job: Size) -> Bool {
  for start in copy @starts(job) {
    if @timetable[job] == some(start) { return false }
    if @try_start(job, start) { return true }
  }

  false
}

fn Draft.try_start(edit self, job: Size, start: Minutes) -> Bool {
  was = replace(edit @timetable[job], start)
  if @first_clash(job) is none { return true }
  @timetable[job] = was
  false
}

// The first clash while this job is under way.
fn Draft.first_clash(self, job: Size) -> Clash? {
  from = try @timetable[job]
  to = @finder.workload.jobs[job].end(from)
  @finder.clashes(@timetable, Search { from, to, limit: 1 }).first()
}
