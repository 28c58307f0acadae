// Pools a closed week's plans into one workload, and turns its schedule into each carrier's
// decisions.
import ./decision { Decision, Outcome }
import ./names { Name }
import ./network { Ends }
import ./plan { Job, Plan }
import ./planner { Schedule }
import ./promises
import ./state { Pair }
import ./week { micros_per_minute, Week }
import ./workload { Minutes, Work, Workload }

pub data Entry { carrier_id: Text, carrier: Name, plan: Plan }

// Everything that a week is decided from. The entries are in the order in which they take turns.
pub data Unsealed { week: Week, pairs: List<Pair>, entries: List<Entry> }

// Where a job of the workload came from.
pub data Source { entry: Size, job: Size }

// The workload's pairs are in the same order as the week's, and `sources` has one for each job.
pub data Pool { workload: Workload, sources: List<Source> }

// A junction is known by its entry as well as its name, so that it's never taken for another's.
type Node = site(Text) | junction(Size, Text)

pub fn Unsealed.pool(self) -> Pool {
  claim @lists_jobs(result.sources) and result.workload.jobs.size == result.sources.size
  claim every j, source in result.sources {
    has_times_of(result.workload.jobs[j], @entries[source.entry].plan.jobs[source.job], @week)
  }

  var nodes = Map<Node, Size>(), links = List<Ends>(), link_numbers = List<Map<Text, Size>>()
  for index, entry in @entries {
    junctions = Set<Text>.of(entry.plan.junctions.map(name => Text(name)))
    var numbers = Map<Text, Size>()
    for link in entry.plan.links {
      numbers[link.id] = links.size
      a = number_of(edit nodes, node_named(link.a, index, junctions))
      b = number_of(edit nodes, node_named(link.b, index, junctions))
      links.push(Ends { a, b })
    }

    link_numbers.push(numbers)
  }

  pairs = @pairs.map(pair => Ends {
    a: number_of(edit nodes, :site(pair.a)),
    b: number_of(edit nodes, :site(pair.b)),
  })

  sources = @in_turns()
  jobs = sources.map(source => work_for(@job(source), @week, link_numbers[source.entry]))
  Pool { workload: Workload { node_count: nodes.size, links, pairs, jobs }, sources }
}

pub fn Unsealed.job(self, source: Source) -> read Job {
  @entries[source.entry].plan.jobs[source.job]
}

// Returns the decisions for each entry, in the order of its plan's jobs.
pub fn Unsealed.decide(self) -> List<List<Decision>> {
  claim promises.answers_all(self, result)

  Pool { workload, sources } = @pool()
  schedule = planner.schedule(workload)

  // The loop replaces every one of these outcomes.
  var decisions = @entries.map(entry => {
    entry.plan.jobs.map(job => Decision { job: job.id, outcome: :held(:clash) })
  })

  for j, source in sources {
    invariant promises.answers_all(self, decisions)

    decisions[source.entry][source.job].outcome =
      outcome_of(workload.jobs[j], @week, schedule.timetable[j], schedule.cuts_alone[j])
  }

  decisions
}

fn outcome_of(work: Work, week: Week, given: Minutes?, cuts_alone: Bool) -> Outcome {
  match given {
    some(start) if start == work.starts[0] => :approved(week.time_at(start))
    some(start) => :moved(week.time_at(start))
    none => :held(if cuts_alone { :only_path } else { :clash })
  }
}

// Each job of each plan is in the list once.
spec fn Unsealed.lists_jobs(self, sources: [Source]) -> Bool {
  sources.all_distinct(source => source)
    and every source: Source { sources.has(source) == @has_job(source) }
}

spec fn Unsealed.has_job(self, source: Source) -> Bool {
  source.entry < @entries.size and source.job < @entries[source.entry].plan.jobs.size
}

spec fn has_times_of(work: Work, job: Job, week: Week) -> Bool {
  work.duration == job.minutes
    and work.overrun == job.overrun_minutes
    and work.starts.size == job.offers().size
    and every i, time in job.offers() {
      time.micros() == week.starts_at.micros() + work.starts[i] * micros_per_minute
    }
}

// Every carrier's first job comes before anyone's second, so a long plan can't crowd out the
// others.
fn Unsealed.in_turns(self) -> List<Source> {
  claim @lists_jobs(result)

  var sources = List<Source>()
  for index, entry in @entries {
    invariant sources.all_distinct(source => source)
    invariant every source: Source {
      sources.has(source) == (source.entry < index and @has_job(source))
    }

    for job in 0..entry.plan.jobs.size {
      invariant sources.all_distinct(source => source)
      invariant every source: Source {
        sources.has(source)
          == (@has_job(source)
            and (source.entry < index or (source.entry == index and source.job < job)))
      }

      sources.push(Source { entry: index, job })
    }
  }

  sources.sorted_by(source => (source.job, source.entry))
}

fn node_named(name: Str, entry: Size, junctions: Set<Text>) -> Node {
  if junctions.has(name) { :junction(entry, name) } else { :site(name) }
}

fn number_of(edit nodes: Map<Node, Size>, take node: Node) -> Size {
  next = nodes.size
  nodes.get_or_insert(node, next)
}

fn work_for(job: Job, week: Week, link_numbers: Map<Text, Size>) -> Work {
  claim has_times_of(result, job, week)

  Work {
    links: job.links.map(id => link_numbers.get(id) else panic("a sealed job's links exist")),
    duration: job.minutes,
    overrun: job.overrun_minutes,
    starts: job.offered_times().map(time => {
      week.minute_of(time) else panic("a sealed job's times are in its week")
    }),
  }
}
