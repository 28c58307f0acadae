// One week's work, from all the carriers, with numbers in place of names.
import ./network { Ends }

pub const minutes_per_week = 7 * 24 * 60

// A time counted from the start of the week, or a length of time.
pub type Minutes = Int where 0 <= it <= minutes_per_week

// A job takes all of its `links` down. It has no time that has passed, so `requested` may be none.
pub data Work {
  links: List<Size>,
  duration: Minutes,
  overrun: Minutes,
  requested: Minutes?,
  alternatives: List<Minutes> = [],
} where duration > 0

// The network is laid out in layers that share no node, so a pair can only use the links of its
// own. One has all the sealed links. Each customer that has a fixed pair has another, with copies
// of the links that name it.
pub type Layer = whole | customer(Size)

// The jobs are in order of priority. A link may be a copy of another, between other nodes, and is
// then down whenever a job takes its original down. Any other link is its own original.
pub data Workload {
  node_count: Size,
  links: List<Ends>,
  originals: List<Size>,
  pairs: List<Ends>,
  jobs: List<Work>,
}
  where links.all(link => link.a < node_count and link.b < node_count)
    and originals.size == links.size
    and originals.all(link => link < links.size)
    and pairs.all(pair => pair.a < node_count and pair.b < node_count)
    and jobs.all(job => job.links.all(link => link < links.size))

// When each job starts, or none if it doesn't go ahead.
pub type Timetable = List<Minutes?>

// The first minute in which the job's links are sure to be back.
pub fn Work.end(self, start: Minutes) -> Int { start + @duration + @overrun }

// The times that the job may be given, with the best first.
pub fn Work.starts(self) -> List<Minutes> {
  claim result == @offers()

  if @requested is some(start) { [start] + @alternatives } else { @alternatives }
}

pub fn Work.start_count(self) -> Int {
  claim result == @offers().size

  @alternatives.size + if @requested is none { 0 } else { 1 }
}

pub spec fn Work.offers(self) -> [Minutes] {
  if @requested is some(start) { [start] + @alternatives } else { @alternatives }
}
