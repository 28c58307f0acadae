// One carrier's plan for one week, and what makes it fit to seal.
import error
import json { Json }
import ./names { Name }
import ./week { micros_per_minute, Week }
import ./workload { Minutes, minutes_per_week }

// A link works both ways. Each end is a listed site, or one of the plan's own junctions.
// `customers` says whose circuits ride on it.
pub data Link { id: Name, a: Name, b: Name, customers: List<Name> = [] }

const max_customer_entries = 10_000  // in all of a plan's links together

pub type WorkMinutes = Int where 1 <= it <= minutes_per_week
pub type JobLinks = List<Name> where 1 <= it.size <= 50, "must have 1 to 50 links"
pub type Alternatives = List<Moment> where it.size <= 7, "may have at most 7 times"

// The overrun has no default, since one that was forgotten would make clashing work look safe.
pub data Job {
  id: Name,
  links: JobLinks,
  starts_at: Moment,
  minutes: WorkMinutes,
  overrun_minutes: Minutes,
  alternatives: Alternatives = [],  // other times to start, with the best first
}

pub type Junctions = List<Name> where it.size <= 2_000, "may have at most 2,000 junctions"
pub type Links = List<Link> where it.size <= 2_000, "may have at most 2,000 links"
pub type Jobs = List<Job> where it.size <= 100, "may have at most 100 jobs"

// Junctions are the carrier's private nodes, so two carriers' never meet, whatever they're called.
// The most important job is first.
pub data Plan { junctions: Junctions = [], links: Links, jobs: Jobs }
pub Plan is Json

pub fn Job.offered_times(self) -> List<Moment> { [@starts_at] + @alternatives }

// What closing relies on: an id means one link or one job, and no work can reach outside the week.
pub spec fn Plan.fits(self, week: Week) -> Bool {
  @links.all_distinct(link => link.id)
    and @jobs.all_distinct(job => job.id)
    and every job in @jobs {
      (every id in job.links {
        any link in @links { link.id == id }
      }) and job.has_fit_times(week)
    }
}

pub spec fn Job.has_fit_times(self, week: Week) -> Bool {
  @offers().all_distinct(time => time) and every time in @offers() {
    (time.micros() - week.starts_at.micros()) % micros_per_minute == 0
      and week.starts_at <= time
      and time.micros() + @outage_micros() <= week.end_micros()
  }
}

pub spec fn Job.offers(self) -> [Moment] { [@starts_at] + @alternatives }

pub spec fn Job.outage_micros(self) -> Int { (@minutes + @overrun_minutes) * micros_per_minute }

// Sites may be added later, so this is only asked of a plan as it's sealed.
pub spec fn Plan.has_clear_ends(self, is_site: fn(Name) -> Bool) -> Bool {
  @has_clear_junctions(is_site) and every link in @links { @knows_ends(link, is_site) }
}

spec fn Plan.has_clear_junctions(self, is_site: fn(Name) -> Bool) -> Bool {
  @junctions.all_distinct(name => name) and every name in @junctions { not is_site(name) }
}

spec fn Plan.knows_ends(self, link: Link, is_site: fn(Name) -> Bool) -> Bool {
  link.a != link.b
    and (@junctions.has(link.a) or is_site(link.a))
    and (@junctions.has(link.b) or is_site(link.b))
}

pub spec fn Plan.has_clear_customers(self) -> Bool {
  @links.sum(link => link.customers.size) <= 10_000
    and every link in @links { link.customers.all_distinct(name => name) }
}

// Fails with 400, and the path of the first field that's wrong.
pub fn Plan.validate(self, week: Week, is_site: fn(Name) -> Bool) {
  claim succeeds == (@fits(week) and @has_clear_ends(is_site) and @has_clear_customers())

  @validate_customers()
  var junctions = Set<Text>(), link_ids = Set<Text>(), job_ids = Set<Text>()
  for i, name in @junctions {
    invariant every listed: Text {
      junctions.has(listed) == any k in 0..i { @junctions[k] == listed }
    }

    invariant @junctions[..i].all_distinct(listed => listed)
    invariant every k in 0..i { not is_site(@junctions[k]) }

    if is_site(name) {
      fail invalid("junctions[{i}]", "a junction can't have a site's name")
    }

    if not junctions.add(name) {
      fail invalid("junctions[{i}]", "the junction is listed twice")
    }
  }

  prove @has_clear_junctions(is_site)
  for i, link in @links {
    invariant every id: Text {
      link_ids.has(id) == any k in 0..i { @links[k].id == id }
    }

    invariant @links[..i].all_distinct(earlier => earlier.id)
    invariant every k in 0..i { @knows_ends(@links[k], is_site) }

    if not link_ids.add(link.id) { fail invalid("links[{i}].id", "another link has this id") }
    for (field, end) in [("a", link.a), ("b", link.b)] {
      if not junctions.has(end) and not is_site(end) {
        fail invalid("links[{i}].{field}", "this isn't a listed site or one of your junctions")
      }
    }

    if link.a == link.b { fail invalid("links[{i}].b", "a link's ends must differ") }
  }

  prove every id: Text {
    link_ids.has(id) == any link in @links { link.id == id }
  }

  for i, job in @jobs {
    invariant every id: Text {
      job_ids.has(id) == any k in 0..i { @jobs[k].id == id }
    }

    invariant @jobs[..i].all_distinct(earlier => earlier.id)
    invariant every k in 0..i {
      (every id in @jobs[k].links { link_ids.has(id) }) and @jobs[k].has_fit_times(week)
    }

    if not job_ids.add(job.id) { fail invalid("jobs[{i}].id", "another job has this id") }
    job.validate("jobs[{i}]", week, link_ids)
  }
}

// Any name will do, or a refusal would tell the carrier who is protected.
fn Plan.validate_customers(self) {
  claim succeeds == @has_clear_customers()

  if @links.sum(link => link.customers.size) > max_customer_entries {
    fail invalid("links", "the lists of customers may have at most 10,000 entries in all")
  }

  for i, link in @links {
    if first_repeat(link.customers) is some(n) {
      fail invalid("links[{i}].customers[{n}]", "the link names this customer twice")
    }
  }
}

fn first_repeat(names: [Name]) -> Size? {
  claim (result is none) == names.all_distinct(name => name)

  var seen = Set<Text>()
  for i, name in names {
    invariant every listed: Text {
      seen.has(listed) == any k in 0..i { names[k] == listed }
    }

    invariant names[..i].all_distinct(listed => listed)

    if not seen.add(name) { return i }
  }

  none
}

fn Job.validate(self, path: Str, week: Week, link_ids: Set<Text>) {
  claim succeeds == ((every id in @links { link_ids.has(id) }) and @has_fit_times(week))

  for i, link in @links {
    if not link_ids.has(link) {
      fail invalid("{path}.links[{i}]", "the plan has no such link")
    }
  }

  times = @offered_times()
  for i, time in times {
    field = if i == 0 { "{path}.starts_at" } else { "{path}.alternatives[{i - 1}]" }
    start = week.minute_of(time) else fail invalid(field, "this isn't a whole minute in the week")
    if times[..i].has(time) { fail invalid(field, "this time is offered twice") }

    // The next week is checked without this plan.
    if start + @minutes + @overrun_minutes > minutes_per_week {
      fail invalid(field, "the work and its overrun must end within the week")
    }
  }
}

fn invalid(field: Str, take reason: error.Sentence) -> error.Error {
  error.with_field(error.bad_request(reason), field)
}
