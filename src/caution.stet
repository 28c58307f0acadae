// The cautious rule, for a week in which some protected pair has no sealed path. The missing line
// could run between any listed sites, so no two that the sealed links join may be separated. If
// the pair is fixed, the same goes for the links that name its customer.
import ./clashes { Finder }
import ./decision { Reason }
import ./network { components, Ends }
import ./planner { Placement }
import ./safety
import ./workload { Layer, Minutes, Timetable, Workload }

// A node that's a listed site, or a junction that has the name of one.
pub data SiteNode { node: Size, layer: Layer }

// The sites of every layer, and the layer that each of the workload's pairs is in.
pub data Layout { sites: List<SiteNode>, pair_layers: List<Layer> }

pub spec fn has_unknown_route(workload: Workload) -> Bool {
  any pair in workload.pairs { not safety.has_path(workload, pair) }
}

// A pair that has no path puts its own layer under the rule, and the whole network too.
pub spec fn is_under_rule(workload: Workload, layout: Layout, layer: Layer) -> Bool {
  any p, pair in workload.pairs {
    not safety.has_path(workload, pair) and (layer is :whole or layout.pair_layers.get(p) == layer)
  }
}

pub spec fn keeps_sites_joined(
  workload: Workload,
  sites: [SiteNode],
  layer: Layer,
  timetable: Timetable,
  minute: Int,
) -> Bool {
  every a in sites {
    every b in sites {
      ends = Ends { a: a.node, b: b.node }
      if a.layer == layer and b.layer == layer and safety.has_path(workload, ends) {
        safety.keeps_path(workload, timetable, minute, ends)
      }
    }
  }
}

pub spec fn keeps_rule(
  workload: Workload,
  layout: Layout,
  timetable: Timetable,
  minute: Int,
) -> Bool {
  every layer: Layer {
    if is_under_rule(workload, layout, layer) {
      keeps_sites_joined(workload, layout.sites, layer, timetable, minute)
    }
  }
}

// Whether what's safe for `planned` is just what's safe for the workload under the rule.
pub spec fn applies_rule(planned: Workload, workload: Workload, layout: Layout) -> Bool {
  planned.jobs == workload.jobs and every timetable: Timetable {
    every minute: Int {
      safety.is_safe_at(planned, timetable, minute)
        == (safety.is_safe_at(workload, timetable, minute)
          and keeps_rule(workload, layout, timetable, minute))
    }
  }
}

// The workload to give the planner. Under the cautious rule it has more pairs, so a time that would
// break the rule is unsafe like any other.
pub fn to_plan(finder: Finder, layout: Layout) -> Workload {
  claim applies_rule(result, finder.workload, layout)
  claim if not has_unknown_route(finder.workload) { result == finder.workload }

  workload = finder.workload
  if finder.unprotected.is_empty() { return workload }
  pathless = Set<Layer>.of(finder.unprotected.map(pair => layout.pair_layers[pair]))
  sites = layout.sites.filter(site => site.layer is :whole or pathless.has(site.layer))
  prove every layer: Layer {
    is_under_rule(workload, layout, layer) == (layer is :whole or pathless.has(layer))
  }

  prove every site: SiteNode {
    sites.has(site) == (layout.sites.has(site) and is_under_rule(workload, layout, site.layer))
  }

  added = site_pairs(workload, sites)
  prove every timetable: Timetable {
    every minute: Int {
      keeps_rule(workload, layout, timetable, minute)
        == every pair in added { safety.keeps_path(workload, timetable, minute, pair) }
    }
  } by {
    site_pairs_keep_rule(workload, layout, sites, added, timetable, minute)
  }

  Workload { ..workload, pairs: workload.pairs + added }
}

proof fn site_pairs_keep_rule(
  workload: Workload,
  layout: Layout,
  sites: [SiteNode],
  pairs: [Ends],
  timetable: Timetable,
  minute: Int,
) {
  require are_site_pairs(pairs, workload, sites)
  require every site: SiteNode {
    sites.has(site) == (layout.sites.has(site) and is_under_rule(workload, layout, site.layer))
  }

  claim keeps_rule(workload, layout, timetable, minute)
    == every pair in pairs { safety.keeps_path(workload, timetable, minute, pair) }
}

// Pairs each site with the first in its layer that it's joined to. While those stay joined, so do
// all the rest.
fn site_pairs(workload: Workload, sites: [SiteNode]) -> List<Ends> {
  claim are_site_pairs(result, workload, sites)

  labels = components(workload.node_count, workload.links, List.filled(workload.links.size, false))
  var firsts = Map<(Layer, Size), Size>(), pairs = List<Ends>()
  for i, site in sites {
    invariant every key: (Layer, Size) {
      if firsts.get(key) is some(first) {
        sites.has(SiteNode { node: first, layer: key.0 }) and labels.get(first) == key.1
      }
    }

    invariant pairs.size == i and every done in 0..i {
      pairs[done].b == sites[done].node
        and labels.get(sites[done].node) is some(label)
        and firsts.get((sites[done].layer, label)) == pairs[done].a
    }

    first = firsts.get_or_insert((site.layer, labels[site.node]), site.node)
    pairs.push(Ends { a: first, b: site.node })
  }

  pairs
}

spec fn are_site_pairs(pairs: [Ends], workload: Workload, sites: [SiteNode]) -> Bool {
  pairs.size == sites.size and every i, pair in pairs {
    pair.b == sites[i].node
      and sites.has(SiteNode { node: pair.a, layer: sites[i].layer })
      and safety.has_path(workload, pair)
      and every k, other in pairs {
        if sites[k].layer == sites[i].layer
            and safety.has_path(workload, Ends { a: pair.b, b: other.b }) {
          other.a == pair.a
        }
      }
  }
}

pub spec fn is_true(reason: Reason, workload: Workload, timetable: Timetable, j: Size) -> Bool {
  job = workload.jobs.get(j) else return false
  if job.offers().is_empty() { return reason is :too_late }
  match reason {
    :too_late => false
    :only_path => safety.is_hopeless(workload, j)
    :clash => safety.has_best_time(workload, timetable, j)
    :route_unknown => has_unknown_route(workload)
  }
}

// Why a job was held. The finder knows only of the protected pairs, and the placement is for the
// workload that `to_plan` made from it.
pub fn reason_for(finder: Finder, placement: Placement, job: Size) -> Reason {
  proved require if not has_unknown_route(finder.workload) {
    safety.has_best_time(finder.workload, placement.timetable, job)
      and if placement.hopeless.get(job) == true { safety.is_hopeless(finder.workload, job) }
  }

  claim is_true(result, finder.workload, placement.timetable, job)

  starts = finder.workload.jobs[job].starts()
  if starts.is_empty() { return :too_late }

  // Without the cautious rule, the planner had just the protected pairs, so its answers stand.
  is_hopeless = placement.hopeless[job]
  if finder.unprotected.is_empty() {
    return if is_hopeless { :only_path } else { :clash }
  }

  // With the rule it had more, so the finder is asked whether a protected one is at stake.
  if is_hopeless and finder.cuts_alone(job) { return :only_path }
  is_clash = starts.all(start => clashes_at(finder, placement.timetable, job, start))
  if is_clash { :clash } else { :route_unknown }
}

// Whether a protected pair would be cut off while the job is under way, if it had this time.
fn clashes_at(finder: Finder, timetable: Timetable, job: Size, start: Minutes) -> Bool {
  claim if result {
    job < timetable.size
      and not safety.is_safe(finder.workload, timetable.with_item_at(job, some(start)))
  }

  var tried = copy timetable
  tried[job] = start
  finder.first_clash(tried, job).clash is not none
}
