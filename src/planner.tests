import ./model
import ./samples { hour_on, parallel_lines }
import ./workload { Work }

fn timetable_for(lines: Size, take jobs: List<Work>) -> List<Minutes?> {
  schedule(parallel_lines(lines, jobs)).timetable
}

test "a job moves to its first safe alternative, after the other's overrun" {
  expect timetable_for(2, [hour_on(0, [0], overrun: 30), hour_on(1, [0, 60, 300, 90])]) == [0, 300]
}

test "an alternative doesn't take another job's requested time" {
  jobs: List<Work> = [hour_on(0, [0]), hour_on(1, [0, 100, 200]), hour_on(0, [100, 300])]
  expect timetable_for(2, jobs) == [0, 200, 100]
}

test "when only one job can go, it's the one with priority" {
  found = schedule(parallel_lines(2, [hour_on(0, [0]), hour_on(1, [0])]))
  expect found.timetable == [0, none] and found.cuts_alone == [false, false]
}

test "work on a pair's only path is held" {
  found = schedule(parallel_lines(1, [hour_on(0, [0, 100])]))
  expect found.timetable == [none] and found.cuts_alone == [true]
}

test "a week with no work has an empty timetable" { expect timetable_for(0, []).is_empty() }

test "a schedule harms nobody, and gives no job a worse time than it could have" (seed: Int) {
  week = model.random_week(seed)
  found = schedule(week)
  expect model.harms_nobody(week, found.timetable)
  for j, job in week.jobs {
    expect found.cuts_alone[j] == week.pairs.any(pair => model.cut_off(week, [j], pair))
    for start in job.starts {
      if found.timetable[j] == some(start) { break }
      var better = copy found.timetable
      better[j] = start
      expect not model.harms_nobody(week, better)
    }
  }
}
