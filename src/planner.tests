import random
import ./model
import ./samples { hour_on, parallel_lines, work_on }

fn timetable_for(lines: Size, take jobs: List<Work>) -> Timetable {
  place_jobs(parallel_lines(lines, jobs)).timetable
}

test "a job moves to its first safe alternative, after the other's overrun" {
  expect timetable_for(2, [hour_on(0, [0], overrun: 30), hour_on(1, [0, 60, 300, 90])]) == [0, 300]
}

test "an alternative doesn't take another job's requested time" {
  jobs: List<Work> = [hour_on(0, [0]), hour_on(1, [0, 100, 200]), hour_on(0, [100, 300])]
  expect timetable_for(2, jobs) == [0, 200, 100]
}

test "an alternative doesn't take another job's requested time, even if its own has passed" {
  late = Work { ..hour_on(0, [0, 100, 200]), requested: none }
  expect timetable_for(2, [late, hour_on(1, [100, 300])]) == [200, 100]
  expect timetable_for(2, [Work { ..late, alternatives: [100] }, hour_on(1, [100, 300])])
    == [100, 300]
  expect timetable_for(2, [Work { ..late, alternatives: [] }, hour_on(1, [100, 300])])
    == [none, 100]
}

test "a job with priority moves to make room for one that can't" {
  expect timetable_for(2, [hour_on(0, [0, 100]), hour_on(1, [0])]) == [100, 0]
}

test "two jobs move to make room for a long one" {
  long = work_on([1], 200, [0])
  expect timetable_for(2, [hour_on(0, [0, 500]), hour_on(0, [100, 600]), long]) == [500, 600, 0]
}

test "six jobs that have many alternatives move to make room for a long one" {
  var jobs = List.filled_by(6, i => {
    hour_on(0, List<Minutes>.filled_by(8, choice => choice * 1_000 + i * 60))
  })

  jobs.push(work_on([1], 360, [0]))
  expect timetable_for(2, jobs) == [1_000, 1_060, 1_120, 1_180, 1_240, 1_300, 0]
}

test "one job is moved to make room, and not two, if that's enough" {
  long = work_on([1], 200, [0, 300])
  jobs: List<Work> = [hour_on(0, [0, 700]), hour_on(0, [100, 800]), hour_on(0, [300, 900]), long]
  expect timetable_for(2, jobs) == [0, 100, 900, 300]
}

test "a chain of twenty moves makes room" {
  var jobs = List.filled_by(20, i => hour_on(i % 2, [i * 100, i * 100 + 100]))
  jobs.push(hour_on(1, [0]))
  expect timetable_for(2, jobs) == Timetable.filled_by(21, i => (i + 1) % 21 * 100)
}

test "a chain of moves makes room, however many other jobs simply take their alternatives" {
  var jobs = List.filled_by(30, i => hour_on(i % 2, [i * 100, i * 100 + 100]))
  jobs.push(hour_on(1, [0]))
  for _ in 0..500 { jobs += [hour_on(0, [5_000]), hour_on(1, [5_000, 6_000])] }
  expect timetable_for(2, jobs).count(start => start is none) == 0
}

test "a job goes back to its requested time once the clash has moved away" {
  jobs: List<Work> = [hour_on(0, [0, 500]), hour_on(1, [0, 100]), hour_on(1, [0])]
  expect timetable_for(2, jobs) == [500, 0, 0]
}

test "the search gives up on a hopeless puzzle" {
  // Each job takes down all but its own line, so they can only go one at a time.
  jobs = List.filled_by(13, own => Work {
    links: List<Size>.filled_by(12, i => (own + 1 + i) % 13),
    duration: 60,
    overrun: 0,
    requested: 0,
    alternatives: List<Minutes>.filled_by(11, i => (i + 1) * 60),
  })

  expect timetable_for(13, jobs).count(start => start is none) == 1
}

test "when only one job can go, it's the one with priority" {
  found = place_jobs(parallel_lines(2, [hour_on(0, [0]), hour_on(1, [0])]))
  expect found.timetable == [0, none] and found.hopeless == [false, false]
}

test "work on a pair's only path is held" {
  found = place_jobs(parallel_lines(1, [hour_on(0, [0, 100])]))
  expect found.timetable == [none] and found.hopeless == [true]
}

test "a week with no work has an empty timetable" { expect timetable_for(0, []).is_empty() }

test "a placement harms nobody, and gives no job a worse time than it could have" (seed: Int) {
  week = model.random_week(seed)
  found = place_jobs(week)
  expect model.harms_nobody(week, found.timetable)
  for j, job in week.jobs {
    expect found.hopeless[j] == week.pairs.any(pair => model.cut_off(week, [j], pair))
    for start in job.starts() {
      if found.timetable[j] == some(start) { break }
      var better = copy found.timetable
      better[j] = start
      expect not model.harms_nobody(week, better)
    }
  }
}

// Whether these jobs can all go ahead, along with those that are already in the timetable.
fn can_all_go(week: Workload, timetable: Timetable, jobs: [Size]) -> Bool {
  if not model.harms_nobody(week, timetable) { return false }
  job = jobs.first() else return true
  week.jobs[job].starts().any(start => {
    var more = copy timetable
    more[job] = start
    can_all_go(week, more, jobs[1..])
  })
}

fn could_fit_one_more(week: Workload, timetable: Timetable) -> Bool {
  jobs = List<Size>.filled_by(timetable.size, job => job)
  approved = jobs.filter(job => timetable[job] is not none)
  empty = Timetable.filled(jobs.size, none)
  jobs.any(job => not approved.has(job) and can_all_go(week, empty, [job] + approved))
}

test "in a small week, a job is held only if no rearrangement has room for it" (seed: Int) {
  week = model.random_week(seed)
  expect not could_fit_one_more(week, place_jobs(week).timetable)
}

// Several jobs on two lines want the same few minutes, so one often needs others to make room.
fn crowded_week(seed: Int) -> Workload {
  var rng = random.new(seed)
  jobs = List.filled_by(rng.between(4, 7), _ => Work {
    links: [rng.below(2)],
    duration: 1,
    overrun: 0,
    requested: rng.below(3),
    alternatives: List<Minutes>.filled_by(rng.below(3), _ => rng.below(3)),
  })

  parallel_lines(2, jobs)
}

test "with few steps, a job that could fit is held only once they're all spent" (seed: Int) {
  week = crowded_week(seed)
  for steps in 0..200 by 10 {
    var steps_left = steps
    timetable = propose(Finder(week), edit steps_left).timetable
    expect model.harms_nobody(week, timetable)
    expect steps_left <= 0 or not could_fit_one_more(week, timetable)
  }
}

// The last job is a long one, and each of its times has many short jobs in the way. At one of those
// times they can all move, though up to two of them first need another job to move.
fn week_with_room(seed: Int) -> Workload {
  var rng = random.new(seed)
  (taken, free, flexible) = (200, 300, 400)  // where the short jobs' alternatives are
  var jobs: List<Work> = [work_on([1], 100, [taken])]
  (times, length) = (List<Minutes>.filled_by(rng.between(1, 8), i => i * 20), rng.between(1, 20))
  lucky = times[rng.below(times.size)]
  for time in times {
    awkward = List.filled_by(rng.between(1, 2), _ => rng.below(length))
    for i in 0..length {
      var others = List<Minutes>.filled_by(rng.below(7), n => n + taken)
      if not awkward.has(i) {
        others = others.map(other => if rng.below(2) == 0 { other } else { other - taken + free })
        others.push(free + 7)
      } else if time == lucky {
        jobs.push(work_on([1], 1, [flexible + i, flexible + 100]))
        others.push(flexible + i)
      }

      rng.shuffle(edit others)
      jobs.push(work_on([0], 1, [time + i] + others))
    }
  }

  jobs.push(work_on([1], length, times))
  parallel_lines(2, jobs)
}

test "no job is held in a week that was built to have room for them all" (seed: Int) {
  expect place_jobs(week_with_room(seed)).timetable.all(start => start is not none)
}
