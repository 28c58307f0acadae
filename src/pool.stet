// Pools a closed week's plans into one workload, and turns its timetable into each carrier's
// decisions.
part pool_proof

import ./caution { Layout, SiteNode }
import ./clashes { Finder }
import ./decision { Decision, Outcome }
import ./names { Name }
import ./network { Ends, same_side }
import ./plan { Job, Link, Plan }
import ./planner { Placement }
import ./promises { Scope, scope_of }
import ./safety
import ./state { Pair }
import ./week { micros_per_minute, Week }
import ./workload { Layer, Minutes, minutes_per_week, Timetable, Work, Workload }

pub data Entry { carrier_id: Text, carrier: Name, plan: Plan }

// Everything that a week is decided from. The entries are in the order in which they take turns,
// and the sites are those that were listed by the deadline.
pub data Unsealed { week: Week, pairs: List<Pair>, sites: List<Name>, entries: List<Entry> }

// Where a job or a link of the workload came from.
pub data Source { entry: Size, index: Size }

// The workload's pairs are in the same order as the week's, and `sources` has one for each job.
// The jobs have none of the times that had passed by `checked_at`.
pub data Pool {
  workload: Workload,
  layout: Layout,
  sources: List<Source>,
  checked_at: Moment?,
  numbering: ProofOnly<Numbering>,
}

// A junction is known by its entry as well as its name, so that it's never taken for another's.
pub type Place = site(Text) | junction(Size, Text)

pub data Node { layer: Layer, place: Place }

// A link of the workload, which is a sealed link as it appears in one layer.
pub data Strand { original: Size, layer: Layer }

// With no `checked_at`, no time has passed.
pub fn Unsealed.pool(self, checked_at: Moment?) -> Pool {
  claim @is_pooled(result) and result.checked_at == checked_at

  var nodes = Map<Node, Size>()
  customers = number_customers(@pairs)
  link_sources = @all_links()
  strands = @all_strands(link_sources, customers)
  links = @number_links(strands, link_sources, edit nodes)
  pair_layers = @pairs.map(pair => layer_for(pair, customers))
  pairs = number_pairs(@pairs, pair_layers, edit nodes)
  prove @has_links(links, strands, link_sources, nodes)
  link_numbers = @links_by_id(link_sources)
  prove every e, entry in @entries {
    every index, link in entry.plan.links { link_numbers[e].has(link.id) }
  } by {
    prove link_sources.has(Source { entry: e, index })
  }

  sources = @in_turns()
  jobs = sources.map(source => @work_for(source, link_numbers[source.entry], checked_at))
  prove every j, source in sources { @has_work(source, jobs[j], link_sources, checked_at) }
  originals = strands.map(strand => strand.original)
  Pool {
    workload: Workload { node_count: nodes.size, links, originals, pairs, jobs },
    layout: Layout { sites: @sites_among(nodes), pair_layers },
    sources,
    checked_at,
    numbering: proof_only(Numbering { nodes, customers, links: link_sources, strands }),
  }
}

pub fn Unsealed.job(self, source: Source) -> read Job {
  @entries[source.entry].plan.jobs[source.index]
}

// Returns the decisions for each entry, in the order of its plan's jobs. No job is given a time
// that had passed by `checked_at`.
pub fn Unsealed.decide(self, checked_at: Moment) -> List<List<Decision>> {
  claim promises.answers_all(self, result)
  claim if promises.plans_fit(self) { promises.are_kept(self, checked_at, result) }

  pool = @pool(checked_at)
  Pool { workload, layout, sources, .. } = pool
  finder = Finder(workload)
  planned = caution.to_plan(finder, layout)
  placement = planner.place_jobs(planned)

  var outcomes = Map<Source, Outcome>()
  for j, source in sources {
    invariant every done in 0..j {
      outcomes.get(sources[done]) is some(outcome)
        and has_start(outcome, placement.timetable[done], @week)
        and promises.answers_job(@job(sources[done]), Decision {
          job: @job(sources[done]).id,
          outcome,
        })
        and if outcome is :held(reason) {
          caution.is_true(reason, workload, placement.timetable, done)
        }
    }

    outcomes[source] = outcome_of(finder, placement, j, @week)
  }

  decisions = @by_entry(outcomes)
  prove promises.are_in_time(self, checked_at, decisions) by {
    decisions_are_in_time(self, pool, placement.timetable, decisions)
  }

  prove if promises.plans_fit(self) { promises.is_safe(self, decisions) } by {
    decisions_are_safe(self, pool, planned, placement.timetable, decisions)
  }

  prove if promises.plans_fit(self) { promises.are_needed(self, checked_at, decisions) } by {
    decisions_are_needed(self, pool, planned, placement.timetable, decisions)
  }

  decisions
}

// It's inline so that `decide` proves what `reason_for` requires.
inline fn outcome_of(finder: Finder, placement: Placement, job: Size, week: Week) -> Outcome {
  match placement.timetable[job] {
    some(start) if start == finder.workload.jobs[job].requested => :approved(week.time_at(start))
    some(start) => :moved(week.time_at(start))
    none => :held(caution.reason_for(finder, placement, job))
  }
}

fn Unsealed.by_entry(self, outcomes: Map<Source, Outcome>) -> List<List<Decision>> {
  claim result.size == @entries.size and every e, entry in @entries {
    result[e].size == entry.plan.jobs.size and every index, job in entry.plan.jobs {
      outcomes.get(Source { entry: e, index }) is some(outcome)
        and result[e][index] == Decision { job: job.id, outcome }
    }
  }

  List.filled_by(@entries.size, entry => List.filled_by(@entries[entry].plan.jobs.size, index => {
    source = Source { entry, index }
    outcome = outcomes.get(source) else panic("each job has a turn")
    Decision { job: @job(source).id, outcome }
  }))
}

// Every carrier's first job comes before anyone's second, so a long plan can't crowd out the
// others.
fn Unsealed.in_turns(self) -> List<Source> {
  claim @lists_jobs(result)

  var sources = List<Source>()
  for index, entry in @entries {
    invariant sources.all_distinct(source => source)

    for job in 0..entry.plan.jobs.size {
      invariant every source: Source {
        sources.has(source)
          == (@has_job(source)
            and (source.entry < index or (source.entry == index and source.index < job)))
      }

      sources.push(Source { entry: index, index: job })
    }
  }

  sources.sorted_by(source => (source.index, source.entry))
}

fn Unsealed.all_links(self) -> List<Source> {
  claim @lists_links(result)

  var sources = List<Source>()
  for e, entry in @entries {
    for index in 0..entry.plan.links.size {
      invariant every source: Source {
        sources.has(source)
          == (@has_link(source)
            and (source.entry < e or (source.entry == e and source.index < index)))
      }

      sources.push(Source { entry: e, index })
    }
  }

  sources
}

fn Unsealed.link(self, source: Source) -> read Link {
  @entries[source.entry].plan.links[source.index]
}

// Gives each customer that has a fixed pair the number of one such pair.
fn number_customers(pairs: [Pair]) -> Map<Text, Size> {
  claim numbers_customers(result, pairs)

  var customers = Map<Text, Size>()
  for p, pair in pairs {
    if pair.route is :fixed { customers[pair.customer] = p }
  }

  customers
}

fn layer_for(pair: Pair, customers: Map<Text, Size>) -> Layer {
  match pair.route {
    :any => :whole
    :fixed => :customer(customers.get(pair.customer) else panic("a fixed pair has a layer"))
  }
}

// The sealed links come first, so that each keeps its number, and then their copies.
fn Unsealed.all_strands(self, sources: [Source], customers: Map<Text, Size>) -> List<Strand> {
  claim every strand: Strand {
    result.has(strand) == @has_strand(strand, sources, customers)
  }

  var strands = List.filled_by(sources.size, original => Strand { original, layer: :whole })
  for original, source in sources {
    invariant every strand: Strand {
      strands.has(strand)
        == (@has_strand(strand, sources, customers)
          and (strand.layer is :whole or strand.original < original))
    }

    strands += copies_of(original, @link(source), customers)
  }

  strands
}

fn copies_of(original: Size, link: Link, customers: Map<Text, Size>) -> List<Strand> {
  claim every strand: Strand {
    result.has(strand)
      == (strand.original == original
        and strand.layer is :customer(number)
        and any name in link.customers { customers.get(name) == number })
  }

  link.customers.filter_map(name => Strand { original, layer: :customer(try customers.get(name)) })
}

fn Unsealed.number_links(
  self,
  strands: [Strand],
  sources: [Source],
  edit nodes: Map<Node, Size>,
) -> List<Ends> {
  proved require is_numbering(nodes)
  claim is_numbering(nodes) and @has_links(result, strands, sources, nodes)

  junctions = @entries.map(entry => Set<Name>.of(entry.plan.junctions))
  var links = List<Ends>()
  for i, strand in strands {
    invariant is_numbering(nodes) and links.size == i
    invariant every done in 0..i { @has_ends(strands[done], links[done], sources, nodes) }

    source = sources[strand.original]
    link = @link(source)
    own = junctions[source.entry]
    a = number_of(edit nodes, strand.layer, place_named(link.a, source.entry, own))
    b = number_of(edit nodes, strand.layer, place_named(link.b, source.entry, own))
    links.push(Ends { a, b })
  }

  links
}

fn number_pairs(pairs: [Pair], layers: [Layer], edit nodes: Map<Node, Size>) -> List<Ends> {
  proved require is_numbering(nodes) and layers.size == pairs.size
  claim is_numbering(nodes) and extends(nodes, old nodes)
  claim result.size == pairs.size
    and every p, pair in pairs { has_sites(pair, layers[p], result[p], nodes) }

  var numbered = List<Ends>()
  for p, pair in pairs {
    invariant is_numbering(nodes) and extends(nodes, old nodes) and numbered.size == p
    invariant every done in 0..p { has_sites(pairs[done], layers[done], numbered[done], nodes) }

    a = number_of(edit nodes, layers[p], :site(pair.a))
    b = number_of(edit nodes, layers[p], :site(pair.b))
    numbered.push(Ends { a, b })
  }

  numbered
}

// A junction may really be the site that was listed under its name after it was sealed. It still
// joins nobody else's links, but the cautious rule has to keep it joined as it would that site.
fn Unsealed.sites_among(self, nodes: Map<Node, Size>) -> List<SiteNode> {
  claim @lists_sites(result, nodes)

  listed = Set<Text>.of(@sites)
  nodes.filter_map((node, number) => {
    if node.place is :junction(_, name) and not listed.has(name) { return none }
    SiteNode { node: number, layer: node.layer }
  })
}

fn place_named(name: Name, entry: Size, junctions: Set<Name>) -> Place {
  if junctions.has(name) { :junction(entry, name) } else { :site(name) }
}

fn number_of(edit nodes: Map<Node, Size>, layer: Layer, take place: Place) -> Size {
  proved require is_numbering(nodes)
  claim is_numbering(nodes) and extends(nodes, old nodes)
  claim nodes.get(Node { layer, place: old place }) == result

  next = nodes.size
  nodes.get_or_insert(Node { layer, place }, next)
}

// Returns, for each entry, the number of each of its links.
fn Unsealed.links_by_id(self, sources: [Source]) -> List<Map<Text, Size>> {
  claim result.size == @entries.size
  claim every e, numbers in result {
    every id: Text {
      if numbers.get(id) is some(i) { @is_named(sources, i, e, id) }
    }
  }

  claim every source in sources {
    @has_link(source) and result[source.entry].has(@link(source).id)
  }

  var by_id = List.filled(@entries.size, Map<Text, Size>())
  for i, source in sources { by_id[source.entry][@link(source).id] = i }
  by_id
}

// This panics only for a plan that doesn't fit its week, and no stored plan is like that.
fn Unsealed.work_for(
  self,
  source: Source,
  link_numbers: Map<Text, Size>,
  checked_at: Moment?,
) -> Work {
  proved require @has_job(source)
  proved require every link in @entries[source.entry].plan.links { link_numbers.has(link.id) }
  claim before unfit(_) { not promises.plans_fit(self) }
  claim has_times_of(result, @job(source), @week, checked_at)
    and result.links.size == @job(source).links.size
  claim every n, id in @job(source).links { link_numbers.get(id) == result.links[n] }

  job = @job(source)
  Work {
    links: job.links.map(id => link_numbers.get(id) else unfit("a sealed job's links exist")),
    duration: job.minutes,
    overrun: job.overrun_minutes,
    requested: if has_passed(job.starts_at, checked_at) {
      none
    } else {
      offered_minute(@week, job.starts_at)
    },
    alternatives: job.alternatives
      .filter(time => not has_passed(time, checked_at))
      .map(time => offered_minute(@week, time)),
  }
}

// Whether the minute that starts at this time was over when the check began.
fn has_passed(start: Moment, checked_at: Moment?) -> Bool {
  checked_at is some(began) and began.micros() - start.micros() >= micros_per_minute
}

fn offered_minute(week: Week, time: Moment) -> Minutes {
  week.minute_of(time) else unfit("a sealed job's times are in its week")
}

fn unfit(assumed: Literal) -> never { panic(assumed) }
