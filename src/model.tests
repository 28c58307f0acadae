// A slow, plain model of the spec, which shares only types with the program, and random weeks that
// are small enough for it.
import random
import ./clashes { Clash, FirstClash }
import ./network { Ends }
import ./workload { Minutes, Timetable, Work, Workload }

// Every job in a random week is over by this minute.
pub const last_minute = 12

pub fn random_week(seed: Int) -> Workload {
  var rng = random.new(seed)
  node_count = rng.between(2, 5)
  links = List.filled_by(rng.between(3, 8), _ => random_ends(edit rng, node_count))
  pairs = List.filled_by(rng.between(1, 3), _ => random_ends(edit rng, node_count))
  jobs = List.filled_by(rng.between(2, 6), _ => Work {
    links: List<Size>.filled_by(rng.between(1, 2), _ => rng.below(links.size)),
    duration: rng.between(1, 3),
    overrun: rng.between(0, 2),
    requested: rng.below(7),
    alternatives: List<Minutes>.filled_by(rng.below(3), _ => rng.below(7)),
  })

  // Half of the weeks also have copies of some links.
  copied = List<Size>.filled_by(rng.below(2) * rng.between(1, 3), _ => rng.below(links.size))
  Workload {
    node_count,
    links: links + copied.map(_ => random_ends(edit rng, node_count)),
    originals: List<Size>.filled_by(links.size, link => link) + copied,
    pairs,
    jobs,
  }
}

pub fn random_ends(edit rng: random.Rng, node_count: Size) -> Ends {
  a = rng.below(node_count)
  Ends { a, b: (a + rng.between(1, node_count - 1)) % node_count }
}

pub fn jobs_under_way(week: Workload, timetable: Timetable, minute: Int) -> List<Size> {
  var jobs = List<Size>()
  for j, job in week.jobs {
    start = timetable[j] else continue
    if start <= minute and minute - start < job.duration + job.overrun { jobs.push(j) }
  }

  jobs
}

fn takes_down(week: Workload, job: Size, link: Size) -> Bool {
  week.jobs[job].links.has(week.originals[link])
}

fn reached_from(week: Workload, start: Size, is_barred: fn(Size) -> Bool) -> List<Bool> {
  var reached = List.filled(week.node_count, false)
  reached[start] = true
  for _ in 0..week.node_count {
    for i, link in week.links {
      if is_barred(i) { continue }
      if reached[link.a] { reached[link.b] = true }
      if reached[link.b] { reached[link.a] = true }
    }
  }

  reached
}

pub fn can_reach(week: Workload, jobs: [Size], pair: Ends) -> Bool {
  reached_from(week, pair.a, link => jobs.any(job => takes_down(week, job, link)))[pair.b]
}

pub fn cut_off(week: Workload, jobs: [Size], pair: Ends) -> Bool {
  can_reach(week, [], pair) and not can_reach(week, jobs, pair)
}

pub fn harms_nobody(week: Workload, timetable: Timetable) -> Bool {
  for minute in 0..last_minute {
    jobs = jobs_under_way(week, timetable, minute)
    if week.pairs.any(pair => cut_off(week, jobs, pair)) { return false }
  }

  true
}

// Those of the jobs that are on the cut that's nearest to the pair's first site.
fn jobs_to_blame(week: Workload, jobs: [Size], pair: Ends) -> List<Size> {
  near = reached_from(week, pair.a, link => jobs.any(job => takes_down(week, job, link)))
  far = reached_from(week, pair.b, link => near[week.links[link].a] or near[week.links[link].b])
  jobs.filter(job => any i, link in week.links {
    takes_down(week, job, i) and ((near[link.a] and far[link.b]) or (near[link.b] and far[link.a]))
  })
}

pub fn first_clash(week: Workload, timetable: Timetable, job: Size) -> FirstClash? {
  for minute in 0..last_minute {
    under_way = jobs_under_way(week, timetable, minute)
    if not under_way.has(job) { continue }
    pair = week.pairs.find_where(ends => cut_off(week, under_way, ends)) else continue
    return FirstClash { minute, pair, jobs: jobs_to_blame(week, under_way, week.pairs[pair]) }
  }

  none
}

// The center's list: a minute lengthens the entry before it if that has the same pair and jobs.
pub fn listed_clashes(week: Workload, timetable: Timetable) -> List<Clash> {
  var listed = List<Clash>()
  for minute in 0..last_minute {
    under_way = jobs_under_way(week, timetable, minute)
    for pair, ends in week.pairs {
      if not cut_off(week, under_way, ends) { continue }
      jobs = jobs_to_blame(week, under_way, ends)
      match listed.find_where(
        clash => clash.to == minute and clash.pair == pair and clash.jobs == jobs
      ) {
        some(i) => listed[i].to += 1
        none => listed.push(Clash { from: minute, to: minute + 1, pair, jobs })
      }
    }
  }

  listed
}
