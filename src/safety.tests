import ./samples { copied_lines, hour_on, parallel_lines }

test "the main and backup lines may not be down together, even for a minute of overrun" {
  workload = parallel_lines(2, [hour_on(0, [0], overrun: 30), hour_on(1, [0])])
  expect not passes(workload, [0, 0])
  expect not passes(workload, [0, 89])
  expect passes(workload, [0, 90])
  expect not passes(workload, [59, 0])
  expect passes(workload, [60, 0])
  expect passes(workload, [0, none])
}

test "three jobs can clash though no two of them do" {
  workload = parallel_lines(3, [hour_on(0, [0]), hour_on(1, [0]), hour_on(2, [0])])
  expect passes(workload, [0, 30, 60])
  expect not passes(workload, [0, 30, 59])
}

test "a pair that never had a path doesn't make work unsafe" {
  lines = parallel_lines(1, [hour_on(0, [0])])
  expect not passes(lines, [0])
  expect passes(Workload { ..lines, node_count: 3, pairs: [Ends { a: 0, b: 2 }] }, [0])
}

test "a copy of a link goes down with its original" {
  workload = copied_lines([hour_on(0, [0]), hour_on(1, [0]), hour_on(2, [0])])
  expect not passes(workload, [0, 0, none])
  expect passes(workload, [0, none, 0])
}
