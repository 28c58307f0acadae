// Why a timetable for the numbered workload is safe just when the decisions that are made from it
// are safe for the sealed plans.
part of pool

// What the workload's numbers stand for.
pub data Numbering {
  nodes: Map<Node, Size>,
  customers: Map<Text, Size>,
  links: List<Source>,  // the sealed links
  strands: List<Strand>,
}

// The layer that has just the links of this scope, if there's one.
spec fn Numbering.layer(self, scope: Scope) -> Layer? {
  match scope {
    :all_links => :whole
    :naming(name) => :customer(try @customers.get(name))
  }
}

spec fn Numbering.number(self, scope: Scope, place: Place) -> Size? {
  @nodes.get(Node { layer: try @layer(scope), place })
}

// The nodes are numbered from 0, and no two have the same number.
spec fn is_numbering(nodes: Map<Node, Size>) -> Bool {
  every node: Node {
    if nodes.get(node) is some(number) {
      number < nodes.size and every other: Node {
        if nodes.get(other) == number { other == node }
      }
    }
  }
}

spec fn extends(nodes: Map<Node, Size>, earlier: Map<Node, Size>) -> Bool {
  every node: Node {
    if earlier.get(node) is some(number) { nodes.get(node) == number }
  }
}

// Each customer that has a fixed pair has a number, and no two have the same.
spec fn numbers_customers(customers: Map<Text, Size>, pairs: [Pair]) -> Bool {
  (every pair in pairs { pair.route is :any or customers.has(pair.customer) })
    and every name: Text {
      if customers.get(name) is some(p) { p < pairs.size and pairs[p].customer == name }
    }
}

spec fn Unsealed.lists_sites(self, sites: [SiteNode], nodes: Map<Node, Size>) -> Bool {
  every site: SiteNode {
    sites.has(site) == any place: Place {
      promises.may_be_site(self, place)
        and nodes.get(Node { layer: site.layer, place }) == site.node
    }
  }
}

spec fn Unsealed.has_job(self, source: Source) -> Bool {
  source.entry < @entries.size and source.index < @entries[source.entry].plan.jobs.size
}

spec fn Unsealed.has_link(self, source: Source) -> Bool {
  source.entry < @entries.size and source.index < @entries[source.entry].plan.links.size
}

// Each job of each plan is in the list once.
spec fn Unsealed.lists_jobs(self, sources: [Source]) -> Bool {
  sources.all_distinct(source => source)
    and every source: Source { sources.has(source) == @has_job(source) }
}

spec fn Unsealed.lists_links(self, sources: [Source]) -> Bool {
  sources.all_distinct(source => source)
    and every source: Source { sources.has(source) == @has_link(source) }
}

// Whether there's such a sealed link, and it belongs in that layer.
spec fn Unsealed.has_strand(
  self,
  strand: Strand,
  sources: [Source],
  customers: Map<Text, Size>,
) -> Bool {
  source = sources.get(strand.original) else return false
  :customer(number) = strand.layer else return true
  @has_link(source) and any name in @entries[source.entry].plan.links[source.index].customers {
    customers.get(name) == number
  }
}

// Whether `ends` are the numbers of the ends of that link, in its layer.
spec fn Unsealed.has_ends(
  self,
  strand: Strand,
  ends: Ends,
  sources: [Source],
  nodes: Map<Node, Size>,
) -> Bool {
  Strand { original, layer } = strand
  source = sources.get(original) else return false
  if not @has_link(source) { return false }
  plan = @entries[source.entry].plan
  link = plan.links[source.index]
  nodes.get(Node { layer, place: promises.place(source.entry, plan, link.a) }) == ends.a
    and nodes.get(Node { layer, place: promises.place(source.entry, plan, link.b) }) == ends.b
}

spec fn Unsealed.has_links(
  self,
  links: [Ends],
  strands: [Strand],
  sources: [Source],
  nodes: Map<Node, Size>,
) -> Bool {
  links.size == strands.size
    and every i, strand in strands { @has_ends(strand, links[i], sources, nodes) }
}

spec fn has_sites(pair: Pair, layer: Layer, ends: Ends, nodes: Map<Node, Size>) -> Bool {
  nodes.get(Node { layer, place: :site(pair.a) }) == ends.a
    and nodes.get(Node { layer, place: :site(pair.b) }) == ends.b
}

spec fn are_numbered(scope: Scope, a: Place, b: Place, ends: Ends, numbering: Numbering) -> Bool {
  numbering.number(scope, a) == ends.a and numbering.number(scope, b) == ends.b
}

spec fn has_times_of(work: Work, job: Job, week: Week, checked_at: Moment?) -> Bool {
  times = promises.times_left(checked_at, job)
  work.duration == job.minutes
    and work.overrun == job.overrun_minutes
    and (work.requested is none) == promises.had_passed(checked_at, job.starts_at)
    and work.offers().size == times.size
    and every i, time in times {
      time.micros() == week.starts_at.micros() + work.offers()[i] * micros_per_minute
    }
}

// Whether link `i` of the workload is the one that has this id in that entry's plan.
spec fn Unsealed.is_named(self, links: [Source], i: Int, entry: Int, id: Text) -> Bool {
  links.get(i) is some(source)
    and source.entry == entry
    and @has_link(source)
    and @entries[entry].plan.links[source.index].id == id
}

spec fn Unsealed.has_work(
  self,
  source: Source,
  work: Work,
  links: [Source],
  checked_at: Moment?,
) -> Bool {
  if not @has_job(source) { return false }
  job = @entries[source.entry].plan.jobs[source.index]
  has_times_of(work, job, @week, checked_at)
    and work.links.size == job.links.size
    and every n, id in job.links { @is_named(links, work.links[n], source.entry, id) }
}

spec fn Unsealed.is_pooled(self, pool: Pool) -> Bool {
  Pool { workload, layout, sources, checked_at, numbering } = pool
  Numbering { nodes, customers, links, strands } = numbering
  is_numbering(nodes)
    and workload.node_count == nodes.size
    and numbers_customers(customers, @pairs)
    and @lists_sites(layout.sites, nodes)
    and @lists_links(links)
    and (every strand: Strand { strands.has(strand) == @has_strand(strand, links, customers) })
    and @has_links(workload.links, strands, links, nodes)
    and (every i, strand in strands { workload.originals.get(i) == strand.original })
    and workload.pairs.size == @pairs.size
    and layout.pair_layers.size == @pairs.size
    and (every p, pair in @pairs {
      numbering.layer(scope_of(pair)) == layout.pair_layers[p]
        and has_sites(pair, layout.pair_layers[p], workload.pairs[p], nodes)
    })
    and @lists_jobs(sources)
    and workload.jobs.size == sources.size
    and every j, source in sources { @has_work(source, workload.jobs[j], links, checked_at) }
}

// Whether each job's decision has the time that the timetable gives it.
spec fn Unsealed.follows(
  self,
  decisions: [List<Decision>],
  sources: [Source],
  timetable: Timetable,
) -> Bool {
  promises.answers_all(self, decisions)
    and timetable.size == sources.size
    and every j, source in sources {
      @has_job(source)
        and has_start(decisions[source.entry][source.index].outcome, timetable[j], @week)
    }
}

spec fn has_start(outcome: Outcome, given: Minutes?, week: Week) -> Bool {
  match outcome {
    :approved(start) | :moved(start) => given is some(minute)
      and start.micros() == week.starts_at.micros() + minute * micros_per_minute
    :held(_) => given is none
  }
}

spec fn is_in_minute(micros: Int, minute: Int, week: Week) -> Bool {
  0 <= micros - week.starts_at.micros() - minute * micros_per_minute < micros_per_minute
}

// The state of the network in both forms: the same links are down in each.
spec data Outages {
  timetable: Timetable,
  minute: Int,
  decisions: List<List<Decision>>,
  micros: Int,
}

spec fn Unsealed.is_alike_at(self, pool: Pool, outages: Outages, i: Int) -> Bool {
  strand = pool.numbering.strands.get(i) else return false
  source = pool.numbering.links.get(strand.original) else return false
  if not @has_link(source) { return false }
  plan = @entries[source.entry].plan
  safety.may_be_down(pool.workload, outages.timetable, outages.minute, i) == promises.may_be_down(
    plan,
    outages.decisions.get(source.entry) else [],
    outages.micros,
    plan.links[source.index],
  )
}

spec fn Unsealed.are_alike(self, pool: Pool, outages: Outages) -> Bool {
  every i in 0..pool.workload.links.size { @is_alike_at(pool, outages, i) }
}

proof fn link_is_alike(unsealed: Unsealed, pool: Pool, outages: Outages, i: Int) {
  require unsealed.is_pooled(pool) and promises.plans_fit(unsealed)
  require unsealed.follows(outages.decisions, pool.sources, outages.timetable)
  require is_in_minute(outages.micros, outages.minute, unsealed.week)
  require 0 <= i < pool.workload.links.size
  claim unsealed.is_alike_at(pool, outages, i)

  links = pool.numbering.links
  original = pool.numbering.strands[i].original
  source = links[original]
  plan = unsealed.entries[source.entry].plan
  id = plan.links[source.index].id

  prove every j, from in pool.sources {
    unsealed.has_job(from)
      and pool.workload.jobs[j].links.has(original)
        == (from.entry == source.entry and plan.jobs[from.index].links.has(id))
  }

  prove every k in 0..plan.jobs.size { pool.sources.has(Source { entry: source.entry, index: k }) }
}

// Each link that counts in a scope is in that scope's layer.
proof fn link_is_in_layer(
  unsealed: Unsealed,
  pool: Pool,
  scope: Scope,
  layer: Layer,
  source: Source,
) {
  require unsealed.is_pooled(pool) and pool.numbering.layer(scope) == layer
  require unsealed.has_link(source)
    and promises.counts(scope, unsealed.entries[source.entry].plan.links[source.index])
  claim any strand in pool.numbering.strands {
    strand.layer == layer and pool.numbering.links.get(strand.original) == source
  }

  original = pool.numbering.links.find(source) else 0
  prove pool.numbering.strands.has(Strand { original, layer })
}

// Whether the places that are inside a border are just those on the side that has this number.
spec fn is_same_border(
  inside: [Place],
  sides: [Size],
  side: Size?,
  layer: Layer,
  nodes: Map<Node, Size>,
) -> Bool {
  every place: Place {
    if nodes.get(Node { layer, place }) is some(number) {
      inside.has(place) == (sides.get(number) == side)
    }
  }
}

// A border that separates two places in the plans also splits them in the workload.
proof fn cut_to_numbers(
  unsealed: Unsealed,
  pool: Pool,
  outages: Outages,
  scope: Scope,
  a: Place,
  b: Place,
  ends: Ends,
  inside: List<Place>,
) {
  require unsealed.is_pooled(pool) and unsealed.are_alike(pool, outages)
  require are_numbered(scope, a, b, ends, pool.numbering)
  require safety.keeps_path(pool.workload, outages.timetable, outages.minute, ends)
  require inside.has(a) != inside.has(b)
  claim promises.is_crossed(unsealed, outages.decisions, outages.micros, scope, inside)

  nodes = pool.numbering.nodes
  layer = pool.numbering.layer(scope) else return
  sides: List<Size> = range_list(0, nodes.size).map(number => {
    if inside.any(place => nodes.get(Node { layer, place }) == number) { Size(1) } else { Size(0) }
  })

  prove is_same_border(inside, sides, 1, layer, nodes)

  // The other layers are wholly outside, so none of their links crosses the border.
  prove every node: Node {
    if node.layer != layer and nodes.get(node) is some(number) { sides.get(number) == 0 }
  }

  if promises.is_crossed(unsealed, outages.decisions, outages.micros, scope, inside) { return }
  prove every i, link in pool.workload.links {
    safety.may_be_down(pool.workload, outages.timetable, outages.minute, i)
      or same_side(sides, link)
  } by {
    strand = pool.numbering.strands[i]
    prove unsealed.has_ends(strand, link, pool.numbering.links, nodes)
  }
}

// A split that separates two places in the workload also does so in the plans.
proof fn cut_to_names(
  unsealed: Unsealed,
  pool: Pool,
  outages: Outages,
  scope: Scope,
  a: Place,
  b: Place,
  ends: Ends,
  sides: List<Size>,
) {
  require unsealed.is_pooled(pool) and unsealed.are_alike(pool, outages)
  require are_numbered(scope, a, b, ends, pool.numbering)
  require promises.keeps_path(unsealed, outages.decisions, outages.micros, scope, a, b)
  require every i, link in pool.workload.links {
    safety.may_be_down(pool.workload, outages.timetable, outages.minute, i)
      or same_side(sides, link)
  }

  claim same_side(sides, ends)

  nodes = pool.numbering.nodes
  layer = pool.numbering.layer(scope) else return
  side = sides.get(ends.a)
  inside: List<Place> = nodes.keys()
    .map(node => node.place)
    .filter(place => sides.get(nodes.get(Node { layer, place }) else 0) == side)
  prove is_same_border(inside, sides, side, layer, nodes)
  prove every e, entry in unsealed.entries {
    every index, link in entry.plan.links {
      if promises.counts(scope, link) {
        not promises.crosses(inside, e, entry.plan, link)
          or promises.may_be_down(
            entry.plan,
            outages.decisions.get(e) else [],
            outages.micros,
            link,
          )
      }
    }
  } by {
    link_is_in_layer(unsealed, pool, scope, layer, Source { entry: e, index })
  }
}

proof fn paths_are_alike(
  unsealed: Unsealed,
  pool: Pool,
  outages: Outages,
  scope: Scope,
  a: Place,
  b: Place,
  ends: Ends,
) {
  require unsealed.is_pooled(pool) and unsealed.are_alike(pool, outages)
  require are_numbered(scope, a, b, ends, pool.numbering)
  claim promises.keeps_path(unsealed, outages.decisions, outages.micros, scope, a, b)
    == safety.keeps_path(pool.workload, outages.timetable, outages.minute, ends)

  if safety.keeps_path(pool.workload, outages.timetable, outages.minute, ends) {
    prove every inside: List<Place> {
      if inside.has(a) != inside.has(b) {
        promises.is_crossed(unsealed, outages.decisions, outages.micros, scope, inside)
      }
    } by {
      cut_to_numbers(unsealed, pool, outages, scope, a, b, ends, inside)
    }
  }

  if promises.keeps_path(unsealed, outages.decisions, outages.micros, scope, a, b) {
    prove every sides: List<Size> {
      if every i, link in pool.workload.links {
        safety.may_be_down(pool.workload, outages.timetable, outages.minute, i)
          or same_side(sides, link)
      } {
        same_side(sides, ends)
      }
    } by {
      cut_to_names(unsealed, pool, outages, scope, a, b, ends, sides)
    }
  }
}

proof fn usual_paths_are_alike(
  unsealed: Unsealed,
  pool: Pool,
  scope: Scope,
  a: Place,
  b: Place,
  ends: Ends,
) {
  require unsealed.is_pooled(pool) and are_numbered(scope, a, b, ends, pool.numbering)
  claim promises.has_path(unsealed, scope, a, b) == safety.has_path(pool.workload, ends)

  no_work = Outages { timetable: [], minute: 0, decisions: [], micros: 0 }
  paths_are_alike(unsealed, pool, no_work, scope, a, b, ends)
}

// A place that has no number in a layer has no link there, so a border around it alone is never
// crossed.
proof fn unnumbered_is_alone(
  unsealed: Unsealed,
  pool: Pool,
  scope: Scope,
  layer: Layer,
  place: Place,
) {
  require unsealed.is_pooled(pool) and pool.numbering.layer(scope) == layer
  require pool.numbering.number(scope, place) is none
  claim every other: Place {
    other == place
      or not (promises.has_path(unsealed, scope, place, other)
        or promises.has_path(unsealed, scope, other, place))
  }

  inside: List<Place> = [place]
  prove every e, entry in unsealed.entries {
    every index, link in entry.plan.links {
      if promises.counts(scope, link) { not promises.crosses(inside, e, entry.plan, link) }
    }
  } by {
    link_is_in_layer(unsealed, pool, scope, layer, Source { entry: e, index })
  }
}

proof fn joins_are_alike(
  unsealed: Unsealed,
  pool: Pool,
  outages: Outages,
  scope: Scope,
  a: Place,
  b: Place,
  ends: Ends,
) {
  require unsealed.is_pooled(pool) and unsealed.are_alike(pool, outages)
  require are_numbered(scope, a, b, ends, pool.numbering)
  claim promises.stay_joined(unsealed, outages.decisions, outages.micros, scope, a, b)
    == if safety.has_path(pool.workload, ends) {
      safety.keeps_path(pool.workload, outages.timetable, outages.minute, ends)
    }

  usual_paths_are_alike(unsealed, pool, scope, a, b, ends)
  paths_are_alike(unsealed, pool, outages, scope, a, b, ends)
}

proof fn sites_are_alike(
  unsealed: Unsealed,
  pool: Pool,
  outages: Outages,
  scope: Scope,
  layer: Layer,
) {
  require unsealed.is_pooled(pool) and unsealed.are_alike(pool, outages)
  require pool.numbering.layer(scope) == layer
  claim promises.keeps_sites_joined(unsealed, outages.decisions, outages.micros, scope)
    == caution.keeps_sites_joined(
      pool.workload, pool.layout.sites, layer, outages.timetable, outages.minute,
    )

  nodes = pool.numbering.nodes
  prove every a: Place {
    every b: Place {
      promises.stay_joined(unsealed, outages.decisions, outages.micros, scope, a, b)
        == if nodes.get(Node { layer, place: a }) is some(from)
            and nodes.get(Node { layer, place: b }) is some(to)
            and safety.has_path(pool.workload, Ends { a: from, b: to }) {
              safety.keeps_path(pool.workload, outages.timetable, outages.minute, Ends {
                a: from,
                b: to,
              })
            }
    }
  } by {
    match (pool.numbering.number(scope, a), pool.numbering.number(scope, b)) {
      (some(from), some(to)) =>
        joins_are_alike(unsealed, pool, outages, scope, a, b, Ends { a: from, b: to })
      (none, _) => unnumbered_is_alone(unsealed, pool, scope, layer, a)
      (_, none) => unnumbered_is_alone(unsealed, pool, scope, layer, b)
    }
  }

  prove every place: Place {
    if promises.may_be_site(unsealed, place) and nodes.get(Node { layer, place }) is some(node) {
      pool.layout.sites.has(SiteNode { node, layer })
    }
  }

  prove every site in pool.layout.sites {
    any place: Place {
      promises.may_be_site(unsealed, place)
        and nodes.get(Node { layer: site.layer, place }) == site.node
    }
  }
}

proof fn routes_are_alike(unsealed: Unsealed, pool: Pool) {
  require unsealed.is_pooled(pool)
  claim every p, pair in unsealed.pairs {
    promises.has_route(unsealed, pair) == safety.has_path(pool.workload, pool.workload.pairs[p])
  } by {
    usual_paths_are_alike(
      unsealed,
      pool,
      scope_of(pair),
      :site(pair.a),
      :site(pair.b),
      pool.workload.pairs[p],
    )
  }
}

proof fn rule_is_alike(unsealed: Unsealed, pool: Pool, outages: Outages) {
  require unsealed.is_pooled(pool) and unsealed.are_alike(pool, outages)
  claim promises.is_cautious_at(unsealed, outages.decisions, outages.micros)
    == caution.keeps_rule(pool.workload, pool.layout, outages.timetable, outages.minute)

  Outages { timetable, minute, decisions, micros } = outages
  Layout { sites, pair_layers } = pool.layout
  routes_are_alike(unsealed, pool)
  sites_are_alike(unsealed, pool, outages, :all_links, :whole)
  prove every p, pair in unsealed.pairs {
    promises.keeps_sites_joined(unsealed, decisions, micros, scope_of(pair))
      == caution.keeps_sites_joined(pool.workload, sites, pair_layers[p], timetable, minute)
  } by {
    // The prover can do without this step, but it's what ties a pair's scope to its layer.
    sites_are_alike(unsealed, pool, outages, scope_of(pair), pair_layers[p])
  }
}

proof fn safety_is_alike(unsealed: Unsealed, pool: Pool, outages: Outages) {
  require unsealed.is_pooled(pool) and promises.plans_fit(unsealed)
  require unsealed.follows(outages.decisions, pool.sources, outages.timetable)
  require is_in_minute(outages.micros, outages.minute, unsealed.week)
  claim promises.serves_pairs_at(unsealed, outages.decisions, outages.micros)
    == safety.is_safe_at(pool.workload, outages.timetable, outages.minute)
  claim promises.is_cautious_at(unsealed, outages.decisions, outages.micros)
    == caution.keeps_rule(pool.workload, pool.layout, outages.timetable, outages.minute)

  prove every i in 0..pool.workload.links.size { unsealed.is_alike_at(pool, outages, i) } by {
    link_is_alike(unsealed, pool, outages, i)
  }

  rule_is_alike(unsealed, pool, outages)
  prove every p, pair in unsealed.pairs {
    promises.stay_joined(
      unsealed,
      outages.decisions,
      outages.micros,
      scope_of(pair),
      :site(pair.a),
      :site(pair.b),
    )
      == if safety.has_path(pool.workload, pool.workload.pairs[p]) {
        safety.keeps_path(pool.workload, outages.timetable, outages.minute, pool.workload.pairs[p])
      }
  } by {
    joins_are_alike(
      unsealed,
      pool,
      outages,
      scope_of(pair),
      :site(pair.a),
      :site(pair.b),
      pool.workload.pairs[p],
    )
  }
}

spec fn uses_own_starts(workload: Workload, timetable: Timetable) -> Bool {
  every j, job in workload.jobs {
    if timetable.get(j) is some(some(start)) { job.offers().has(start) }
  }
}

proof fn decisions_are_in_time(
  unsealed: Unsealed,
  pool: Pool,
  timetable: Timetable,
  decisions: [List<Decision>],
) {
  require unsealed.is_pooled(pool) and unsealed.follows(decisions, pool.sources, timetable)
  require uses_own_starts(pool.workload, timetable)
  claim promises.are_in_time(unsealed, pool.checked_at, decisions)

  prove every e, entry in unsealed.entries {
    every k, job in entry.plan.jobs {
      if promises.start_at(decisions, e, k) is some(start) {
        promises.times_left(pool.checked_at, job).has(start)
      }
    }
  } by {
    prove pool.sources.has(Source { entry: e, index: k })
  }
}

proof fn decisions_are_safe(
  unsealed: Unsealed,
  pool: Pool,
  planned: Workload,
  timetable: Timetable,
  decisions: [List<Decision>],
) {
  require unsealed.is_pooled(pool) and promises.plans_fit(unsealed)
  require unsealed.follows(decisions, pool.sources, timetable)
  require caution.applies_rule(planned, pool.workload, pool.layout)
  require safety.is_safe(planned, timetable)
  claim promises.is_safe(unsealed, decisions)

  prove every micros: Int { promises.is_safe_at(unsealed, decisions, micros) } by {
    minute = (micros - unsealed.week.starts_at.micros()).floor_div(micros_per_minute)
    safety_is_alike(unsealed, pool, Outages { timetable, minute, decisions, micros })
  }
}

// The converse, which carries "that time would be unsafe" over to the plans.
proof fn timetable_is_safe(
  unsealed: Unsealed,
  pool: Pool,
  planned: Workload,
  timetable: Timetable,
  decisions: [List<Decision>],
) {
  require unsealed.is_pooled(pool) and promises.plans_fit(unsealed)
  require unsealed.follows(decisions, pool.sources, timetable)
  require caution.applies_rule(planned, pool.workload, pool.layout)
  require promises.is_safe(unsealed, decisions)
  claim safety.is_safe(planned, timetable)

  prove every minute: Int { safety.is_safe_at(planned, timetable, minute) } by {
    // No job is under way in any other minute.
    if 0 <= minute <= 3 * minutes_per_week {
      micros = unsealed.week.starts_at.micros() + minute * micros_per_minute
      safety_is_alike(unsealed, pool, Outages { timetable, minute, decisions, micros })
    }
  }
}

// The same for "that time would cut a protected pair off".
proof fn timetable_serves_pairs(
  unsealed: Unsealed,
  pool: Pool,
  timetable: Timetable,
  decisions: [List<Decision>],
) {
  require unsealed.is_pooled(pool) and promises.plans_fit(unsealed)
  require unsealed.follows(decisions, pool.sources, timetable)
  require promises.serves_pairs(unsealed, decisions)
  claim safety.is_safe(pool.workload, timetable)

  prove every minute: Int { safety.is_safe_at(pool.workload, timetable, minute) } by {
    if 0 <= minute <= 3 * minutes_per_week {
      micros = unsealed.week.starts_at.micros() + minute * micros_per_minute
      safety_is_alike(unsealed, pool, Outages { timetable, minute, decisions, micros })
    }
  }
}

proof fn time_is_best(
  unsealed: Unsealed,
  pool: Pool,
  planned: Workload,
  timetable: Timetable,
  decisions: [List<Decision>],
  j: Size,
) {
  require unsealed.is_pooled(pool) and promises.plans_fit(unsealed)
  require unsealed.follows(decisions, pool.sources, timetable)
  require caution.applies_rule(planned, pool.workload, pool.layout)
  require j < pool.sources.size and safety.has_best_time(planned, timetable, j)
  claim promises.has_best_time(
    unsealed,
    pool.checked_at,
    decisions,
    pool.sources[j].entry,
    pool.sources[j].index,
    unsealed.job(pool.sources[j]),
  )

  Source { entry: e, index: k } = pool.sources[j]
  job = unsealed.job(pool.sources[j])
  work = pool.workload.jobs[j]
  prove every i, time in promises.times_left(pool.checked_at, job) {
    if promises.is_safe(unsealed, promises.with_time(decisions, e, k, job, time)) {
      safety.is_safe(planned, timetable.with_item_at(j, some(work.offers()[i])))
    }
  } by {
    changed = promises.with_time(decisions, e, k, job, time)
    timetable_is_safe(
      unsealed,
      pool,
      planned,
      timetable.with_item_at(j, some(work.offers()[i])),
      changed,
    )
  }
}

proof fn job_always_clashes(
  unsealed: Unsealed,
  pool: Pool,
  timetable: Timetable,
  decisions: [List<Decision>],
  j: Size,
) {
  require unsealed.is_pooled(pool) and promises.plans_fit(unsealed)
  require unsealed.follows(decisions, pool.sources, timetable)
  require j < pool.sources.size
    and timetable[j] is none
    and safety.has_best_time(pool.workload, timetable, j)
  claim promises.always_clashes(
    unsealed,
    pool.checked_at,
    decisions,
    pool.sources[j].entry,
    pool.sources[j].index,
    unsealed.job(pool.sources[j]),
  )

  Source { entry: e, index: k } = pool.sources[j]
  job = unsealed.job(pool.sources[j])
  work = pool.workload.jobs[j]
  prove every i, time in promises.times_left(pool.checked_at, job) {
    if promises.serves_pairs(unsealed, promises.with_time(decisions, e, k, job, time)) {
      safety.is_safe(pool.workload, timetable.with_item_at(j, some(work.offers()[i])))
    }
  } by {
    changed = promises.with_time(decisions, e, k, job, time)
    timetable_serves_pairs(
      unsealed,
      pool,
      timetable.with_item_at(j, some(work.offers()[i])),
      changed,
    )
  }
}

proof fn job_is_hopeless(unsealed: Unsealed, pool: Pool, j: Size) {
  require unsealed.is_pooled(pool) and promises.plans_fit(unsealed)
  require j < pool.sources.size and safety.is_hopeless(pool.workload, j)
  claim promises.is_hopeless(unsealed, pool.sources[j].entry, pool.sources[j].index)

  Source { entry: e, index: k } = pool.sources[j]
  prove every others: List<List<Decision>> {
    if promises.answers_all(unsealed, others) and promises.start_at(others, e, k) is not none {
      not promises.serves_pairs(unsealed, others)
    }
  } by {
    timetable: Timetable = pool.sources.map(source => minute_at(others, source, unsealed.week))

    if promises.serves_pairs(unsealed, others) {
      timetable_serves_pairs(unsealed, pool, timetable, others)
    }
  }
}

spec fn minute_at(decisions: [List<Decision>], source: Source, week: Week) -> Minutes? {
  week.minute_of(try promises.start_at(decisions, source.entry, source.index))
}

proof fn decisions_are_needed(
  unsealed: Unsealed,
  pool: Pool,
  planned: Workload,
  timetable: Timetable,
  decisions: [List<Decision>],
) {
  require unsealed.is_pooled(pool) and promises.plans_fit(unsealed)
  require unsealed.follows(decisions, pool.sources, timetable)
  require caution.applies_rule(planned, pool.workload, pool.layout)
  require uses_own_starts(pool.workload, timetable)
  require every j, source in pool.sources {
    safety.has_best_time(planned, timetable, j)
      and if decisions[source.entry][source.index].outcome is :held(reason) {
        caution.is_true(reason, pool.workload, timetable, j)
      }
  }

  claim promises.are_needed(unsealed, pool.checked_at, decisions)

  routes_are_alike(unsealed, pool)
  prove every e, entry in unsealed.entries {
    every k, job in entry.plan.jobs {
      promises.has_best_time(unsealed, pool.checked_at, decisions, e, k, job)
        and promises.has_true_reason(unsealed, pool.checked_at, decisions, e, k, job)
    }
  } by {
    source = Source { entry: e, index: k }
    prove pool.sources.has(source)
    j = pool.sources.find(source) else 0
    time_is_best(unsealed, pool, planned, timetable, decisions, j)
    if decisions[e][k].outcome == :held(:only_path) { job_is_hopeless(unsealed, pool, j) }
    if decisions[e][k].outcome == :held(:clash) {
      job_always_clashes(unsealed, pool, timetable, decisions, j)
    }
  }
}
