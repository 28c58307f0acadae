// One carrier's plan for one week, and what makes it fit to seal.
import error
import json { Json }
import ./names { Name }
import ./week { Week }
import ./workload { Minutes, minutes_per_week }

// A link works both ways. Each end is a listed site, or one of the plan's own junctions.
pub data Link { id: Name, a: Name, b: Name }

pub type WorkMinutes = Int where 1 <= it <= minutes_per_week
pub type JobLinks = List<Name> where 1 <= it.size <= 50, "must have 1 to 50 links"
pub type Alternatives = List<Moment> where it.size <= 7, "may have at most 7 times"

// The overrun has no default, since one that was forgotten would make clashing work look safe.
pub data Job {
  id: Name,
  links: JobLinks,
  starts_at: Moment,
  minutes: WorkMinutes,
  overrun_minutes: Minutes,
  alternatives: Alternatives = [],  // other times to start, with the best first
}

pub type Junctions = List<Name> where it.size <= 2_000, "may have at most 2,000 junctions"
pub type Links = List<Link> where it.size <= 2_000, "may have at most 2,000 links"
pub type Jobs = List<Job> where it.size <= 100, "may have at most 100 jobs"

// Junctions are the carrier's private nodes, so two carriers' never meet, whatever they're called.
// The most important job is first.
pub data Plan { junctions: Junctions = [], links: Links, jobs: Jobs }
pub Plan is Json

pub fn Job.offered_times(self) -> List<Moment> { [@starts_at] + @alternatives }

// Fails with 400, and the path of the first field that's wrong.
pub fn Plan.validate(self, week: Week, is_site: fn(Name) -> Bool) {
  var junctions = Set<Text>(), link_ids = Set<Text>(), job_ids = Set<Text>()
  for i, name in @junctions {
    if is_site(name) {
      fail invalid("junctions[{i}]", "a junction can't have a site's name")
    }

    if not junctions.add(name) {
      fail invalid("junctions[{i}]", "the junction is listed twice")
    }
  }

  for i, link in @links {
    if not link_ids.add(link.id) { fail invalid("links[{i}].id", "another link has this id") }
    for (field, end) in [("a", link.a), ("b", link.b)] {
      if not junctions.has(end) and not is_site(end) {
        fail invalid("links[{i}].{field}", "this isn't a listed site or one of your junctions")
      }
    }

    if link.a == link.b { fail invalid("links[{i}].b", "a link's ends must differ") }
  }

  for i, job in @jobs {
    if not job_ids.add(job.id) { fail invalid("jobs[{i}].id", "another job has this id") }
    job.validate("jobs[{i}]", week, link_ids)
  }
}

fn Job.validate(self, path: Str, week: Week, link_ids: Set<Text>) {
  for i, link in @links {
    if not link_ids.has(link) {
      fail invalid("{path}.links[{i}]", "the plan has no such link")
    }
  }

  times = @offered_times()
  for i, time in times {
    field = if i == 0 { "{path}.starts_at" } else { "{path}.alternatives[{i - 1}]" }
    start = week.minute_of(time) else fail invalid(field, "this isn't a whole minute in the week")
    if times[..i].has(time) { fail invalid(field, "this time is offered twice") }

    // The next week is checked without this plan.
    if start + @minutes + @overrun_minutes > minutes_per_week {
      fail invalid(field, "the work and its overrun must end within the week")
    }
  }
}

fn invalid(field: Str, take reason: error.Sentence) -> error.Error {
  error.with_field(error.bad_request(reason), field)
}
