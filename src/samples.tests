// Small workloads for the tests of the safety check, the search for clashes and the planner.
import ./network { Ends }
import ./workload { Minutes, Work, Workload }

// One protected pair, joined by this many separate lines.
pub fn parallel_lines(count: Size, take jobs: List<Work>) -> Workload {
  ends = Ends { a: 0, b: 1 }
  originals = List<Size>.filled_by(count, link => link)
  Workload { node_count: 2, links: List.filled(count, ends), originals, pairs: [ends], jobs }
}

// Three lines, and a second pair that has copies of just the first two.
pub fn copied_lines(take jobs: List<Work>) -> Workload {
  (first, second) = (Ends { a: 0, b: 1 }, Ends { a: 2, b: 3 })
  Workload {
    node_count: 4,
    links: [first, first, first, second, second],
    originals: [0, 1, 2, 0, 1],
    pairs: [first, second],
    jobs,
  }
}

// The first of `starts` is the requested time.
pub fn work_on(
  take links: List<Size>,
  duration: Minutes,
  starts: [Minutes],
  overrun: Minutes = 0,
) -> Work {
  Work { links, duration, overrun, requested: starts[0], alternatives: starts[1..] }
}

pub fn hour_on(link: Size, starts: [Minutes], overrun: Minutes = 0) -> Work {
  work_on([link], 60, starts, overrun)
}
