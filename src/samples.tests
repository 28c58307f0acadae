// Small workloads for the tests of the safety check, the search for clashes and the planner.
import ./network { Ends }
import ./workload { Minutes, Work, Workload }

// One protected pair, joined by this many separate lines.
pub fn parallel_lines(count: Size, take jobs: List<Work>) -> Workload {
  ends = Ends { a: 0, b: 1 }
  Workload { node_count: 2, links: List.filled(count, ends), pairs: [ends], jobs }
}

pub fn hour_on(link: Size, take starts: List<Minutes>, overrun: Minutes = 0) -> Work {
  Work { links: [link], duration: 60, overrun, starts }
}
