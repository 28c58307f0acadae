// The network as a search for clashes sees it, with the nodes that working links join merged.
import ./network { components, Ends, same_side }
import ./safety
import ./workload { Workload }

// What's left of the network after some merging. The ids are the numbers in the workload, in
// order.
pub data Graph {
  node_count: Size = 0,
  links: List<Ends> = [],
  link_ids: List<Size> = [],
  pairs: List<Ends> = [],
  pair_ids: List<Size> = [],
  nodes: ProofOnly<List<Size>> = proof_only([]),  // what each of the workload's was merged into
}

// Whether the graph is the network with some nodes merged, and some of its pairs that have a path.
pub spec fn Graph.stands_for(self, workload: Workload) -> Bool {
  @pairs.is_empty()
    or (@nodes.size == workload.node_count <= Size.max_items()
      and are_merged(@links, @link_ids, workload.links, @nodes)
      and are_merged(@pairs, @pair_ids, workload.pairs, @nodes)
      and (every i, link in workload.links { @link_ids.has(i) or @nodes[link.a] == @nodes[link.b] })
      and every id in @pair_ids { safety.has_path(workload, workload.pairs[id]) })
}

// Whether it has nothing that `whole` doesn't, and is as true to the network.
pub spec fn Graph.is_part_of(self, whole: Graph) -> Bool {
  (every workload: Workload {
    if whole.stands_for(workload) { @stands_for(workload) }
  })
    and (every id in @link_ids { whole.link_ids.has(id) })
    and if every pair in whole.pairs { pair.a != pair.b } {
      every pair in @pairs { pair.a != pair.b }
    }
}

pub spec fn are_merged(merged: [Ends], ids: [Size], all: [Ends], nodes: [Size]) -> Bool {
  merged.size == ids.size and every i, id in ids {
    all.get(id) is some(ends) and is_renumbered(merged[i], ends, nodes)
  }
}

spec fn is_renumbered(now: Ends, was: Ends, numbers: [Size]) -> Bool {
  numbers.get(was.a) == now.a and numbers.get(was.b) == now.b
}

// Merges the nodes that working links join, and keeps only the links and pairs that are still
// apart.
pub fn Graph.merged(self, is_down: [Bool]) -> Graph {
  claim every workload: Workload {
    if @stands_for(workload) { result.stands_for(workload) }
  }

  claim every pair in result.pairs { pair.a != pair.b }
  claim if not result.pairs.is_empty() { not @pairs.is_empty() }
  claim every id in result.link_ids {
    any g, link in @link_ids { link == id and is_down.get(g) == true }
  }

  labels = components(@node_count, @links, is_down)
  if @pairs.all(pair => labels[pair.a] == labels[pair.b]) { return Graph {} }
  @grouped(labels)
}

// Merges the nodes that have the same label, which has to be the lowest of them.
fn Graph.grouped(self, labels: [Size]) -> Graph {
  claim every workload: Workload {
    if @stands_for(workload) { result.stands_for(workload) }
  }

  claim every pair in result.pairs { pair.a != pair.b }
  claim if not result.pairs.is_empty() { not @pairs.is_empty() }
  claim every id in result.link_ids {
    any g, link in @links { @link_ids.get(g) == id and not same_side(labels, link) }
  }

  var graph = Graph {}, numbers = List<Size>()
  for node, label in labels {
    invariant numbers.size == node and every done in 0..node {
      labels[done] <= done and numbers[done] == numbers[labels[done]]
    }

    numbers.push(if label == node { graph.node_count } else { numbers[label] })
    if label == node { graph.node_count += 1 }
  }

  graph.nodes = proof_only(@nodes.map(node => numbers.get(node) else 0))
  (graph.links, graph.link_ids) = still_apart(@links, @link_ids, numbers)
  (graph.pairs, graph.pair_ids) = still_apart(@pairs, @pair_ids, numbers)
  graph
}

fn still_apart(all: [Ends], ids: [Size], numbers: [Size]) -> (List<Ends>, List<Size>) {
  claim result.0.size == result.1.size
  claim every k, ends in result.0 {
    ends.a != ends.b and any i, was in all {
      ids.get(i) == result.1[k] and is_renumbered(ends, was, numbers)
    }
  }

  claim every i, ends in all {
    same_side(numbers, ends) or (ids.get(i) is some(id) and result.1.has(id))
  }

  var kept = List<Ends>(), kept_ids = List<Size>()
  for i, ends in all {
    if numbers[ends.a] == numbers[ends.b] { continue }
    kept.push(Ends { a: numbers[ends.a], b: numbers[ends.b] })
    kept_ids.push(ids[i])
  }

  (kept, kept_ids)
}

// The links at each node, as linked lists. Exit `2 * i` leaves link i's `a`, and the next its `b`.
pub data Exits { first: List<Size?>, next: List<Size?> }

pub fn Graph.exits(self) -> Exits {
  var first = List<Size?>.filled(@node_count, none), next = List<Size?>()
  for link in @links {
    for node in [link.a, link.b] { next.push(replace(edit first[node], some(next.size))) }
  }

  Exits { first, next }
}

// Returns the links out of the pair's first node that lead on to its second, and not to a dead end.
// It walks back from the second, so it never visits the graph's other layers.
pub fn Graph.nearest_cut(self, pair: Ends, exits: Exits) -> List<Size> {
  var cut = List<Size>(), waiting: List<Size> = [pair.b], seen = List.filled(@node_count, false)
  seen[pair.b] = true
  while waiting.pop() is some(node) {
    var next = exits.first[node]
    while next is some(exit) {
      link = @links[exit / 2]
      far_end = if link.a == node { link.b } else { link.a }
      if far_end == pair.a {
        cut.push(@link_ids[exit / 2])
      } else if not replace(edit seen[far_end], true) {
        waiting.push(far_end)
      }

      next = exits.next[exit]
    }
  }

  cut
}

pub fn Graph.retain_pairs(edit self, are_kept: [Bool]) {
  claim @link_ids == old @link_ids and every pair in @pairs { (old @pairs).has(pair) }
  claim every workload: Workload {
    if (old self).stands_for(workload) { @stands_for(workload) }
  }

  kept = List<Size>.filled_by(@pairs.size, i => i).filter(i => are_kept[i])
  (@pairs, @pair_ids) = (kept.map(i => @pairs[i]), kept.map(i => @pair_ids[i]))
}

// Merges all that no pair's sites lead to into one node, such as the layers of pairs that have
// gone.
pub fn Graph.around_pairs(self) -> Graph {
  claim result.is_part_of(self)

  parts = components(@node_count, @links, List.filled(@links.size, false))
  var has_pair = List.filled(@node_count, false)
  for pair in @pairs { has_pair[parts[pair.a]] = true }
  rest = parts.find_where(part => not has_pair[part]) else return self
  labels = List<Size>.filled_by(@node_count, i => if has_pair[parts[i]] { i } else { rest })
  @grouped(labels)
}

// Whether this link of the workload, which the graph must have, ends at that node of the graph.
pub fn Graph.ends_at(self, link: Size, node: Size) -> Bool {
  ends = @links[@link_ids.partition_point(id => id < link)]
  ends.a == node or ends.b == node
}
