import random
import ./model
import ./safety
import ./samples { copied_lines, hour_on, parallel_lines, work_on }

fn Finder.list_all(self, timetable: Timetable) -> List<Clash> {
  @list(timetable, Cursor { minute: 0, pair: 0 }, 1_000)
}

test "a clash covers just the overlap, and includes the overrun" {
  finder = Finder(parallel_lines(2, [hour_on(0, [0], overrun: 30), hour_on(1, [0])]))
  expect finder.list_all([0, 70]) == [Clash { from: 70, to: 90, pair: 0, jobs: [0, 1] }]
  expect finder.first_clash([0, 70], 0).clash == FirstClash { minute: 70, pair: 0, jobs: [0, 1] }
  expect finder.list_all([0, 90]).is_empty() and finder.first_clash([0, 90], 0).clash is none
}

test "work on a dead end isn't blamed" {
  var week = parallel_lines(2, [hour_on(0, [0]), hour_on(1, [0])])
  week.node_count = 3
  week.links[1] = Ends { a: 0, b: 2 }
  expect Finder(week).list_all([0, 0]).map(clash => clash.jobs) == [[0]]
  expect Finder(week).first_clash([0, 0], 1).clash?.jobs == [0]
}

test "a clash on copies of links names the jobs on their originals" {
  finder = Finder(copied_lines([hour_on(0, [0]), hour_on(1, [0])]))
  expect finder.list_all([0, 30]) == [Clash { from: 30, to: 60, pair: 1, jobs: [0, 1] }]
  expect finder.first_clash([0, 30], 1).clash == FirstClash { minute: 30, pair: 1, jobs: [0, 1] }
}

test "the clashes are those that the model finds, minute by minute" (seed: Int) {
  week = model.random_week(seed)
  timetable = week.jobs.map(job => job.starts().get(1))
  finder = Finder(week)
  clashes = finder.list_all(timetable)
  for minute in 0..model.last_minute {
    jobs = model.jobs_under_way(week, timetable, minute)
    for id, pair in week.pairs {
      found = clashes.filter(clash => clash.pair == id and clash.from <= minute < clash.to)
      expect found.size == if model.cut_off(week, jobs, pair) { 1 } else { 0 }
      expect found.all(clash => clash.jobs.all(job => jobs.has(job)))
      expect found.all(clash => model.cut_off(week, clash.jobs, pair))
      expect finder.unprotected.has(id) == not model.can_reach(week, [], pair)
    }
  }

  expect safety.passes(week, timetable) == model.harms_nobody(week, timetable)
}

// A tree with a few more links, so that most jobs cut something off, and cuts hide one another.
fn sparse_week(seed: Int) -> Workload {
  var rng = random.new(seed)
  var links = List.filled_by(8, i => Ends { a: i + 1, b: rng.below(i + 1) })
  for _ in 0..rng.below(4) { links.push(model.random_ends(edit rng, 9)) }
  pairs = List.filled_by(rng.between(1, 6), _ => model.random_ends(edit rng, 9))
  jobs = List.filled_by(rng.between(2, 12), _ => {
    start = rng.below(model.last_minute)
    Work {
      links: List<Size>.filled_by(rng.between(1, 3), _ => rng.below(links.size)),
      duration: rng.between(1, model.last_minute - start),
      overrun: 0,
      requested: start,
    }
  })

  Workload {
    node_count: 9,
    links,
    originals: List<Size>.filled_by(links.size, i => i),
    pairs,
    jobs,
  }
}

test "a job's first clash is the model's" (seed: Int) {
  week = if each(false, true) { sparse_week(seed) } else { model.random_week(seed) }
  choice = each(0, 1)  // Not every job has a second time, so some don't go ahead.
  timetable = week.jobs.map(job => job.starts().get(choice))
  finder = Finder(week)
  for job in 0..week.jobs.size {
    expect finder.first_clash(timetable, job).clash == model.first_clash(week, timetable, job)
  }
}

test "the list is the model's, with one entry for each clash, from any place on" (seed: Int) {
  week = if each(false, true) { sparse_week(seed) } else { model.random_week(seed) }
  timetable = week.jobs.map(job => job.requested)
  (finder, expected) = (Finder(week), model.listed_clashes(week, timetable))
  for minute in 0..model.last_minute {
    for pair in 0..week.pairs.size {
      rest = expected.filter(clash => (clash.from, clash.pair) >= (minute, pair))
      for limit in [1, 2, 5, 1_000] {
        expect finder.list(timetable, Cursor { minute, pair }, limit) == rest.first_items(limit)
      }
    }
  }
}

test "the most pairs, each cut off all week among the most jobs, are listed once each" {
  pairs = List.filled_by(2_000, i => Ends { a: 0, b: 1 + i })
  links = pairs + [Ends { a: 0, b: 2_001 }]
  originals = List<Size>.filled(2_000, 0) + [2_000]
  var jobs = List.filled_by(5_000, i => work_on([2_000], 1, [2 * i]))
  jobs[0] = work_on([0], minutes_per_week, [0])
  finder = Finder(Workload { node_count: 2_002, links, originals, pairs, jobs })
  timetable = jobs.map(job => job.requested)
  for first in 0..2_000 by 50 {
    expect finder.list(timetable, Cursor { minute: 0, pair: first }, 51)
      == List.filled_by(min(51, 2_000 - first), i => Clash {
        from: 0,
        to: minutes_per_week,
        pair: first + i,
        jobs: [0],
      })
  }
}
