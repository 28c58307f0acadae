// Which nodes of a network can reach each other. Nodes and links are numbered from 0.

// The nodes at the two ends of a link, or of a protected pair.
pub data Ends { a: Size, b: Size }

// `sides` splits the nodes up, by giving each a number. This says whether both ends are on one
// side.
pub spec fn same_side(sides: [Size], ends: Ends) -> Bool { sides.get(ends.a) == sides.get(ends.b) }

// Whether no working link joins two sides. Two nodes have a path between them exactly when every
// such split leaves them on the same side, which is how the claims here speak of paths.
pub spec fn is_split(sides: [Size], links: [Ends], is_down: [Bool]) -> Bool {
  every i, link in links { is_down.get(i) == some(true) or same_side(sides, link) }
}

// Returns a label for each node. Two nodes have the same label if and only if working links join
// them, and the label is the lowest of the nodes that are so joined.
pub fn components(node_count: Size, links: [Ends], is_down: [Bool]) -> List<Size> {
  require is_down.size == links.size
  require every link in links { link.a < node_count and link.b < node_count }
  claim result.size == node_count
  claim is_split(result, links, is_down)
  claim every sides: List<Size> {
    if is_split(sides, links, is_down) { follows(sides, result) }
  }

  var parents = List<Size>.filled_by(node_count, node => node)
  for i, link in links {
    invariant every sides: List<Size> {
      follows(sides, parents) == is_split(sides, links[..i], is_down)
    }

    if not is_down[i] { join(edit parents, link) }
  }

  flatten(edit parents)
  parents
}

// The rest is a union-find structure. A node's parent is never higher than it, and a root is its
// own.
spec fn is_forest(parents: [Size]) -> Bool {
  every node, parent in parents { parent <= node }
}

// Whether each node is on the same side as its parent.
pub spec fn follows(sides: [Size], parents: [Size]) -> Bool {
  every node, parent in parents { sides.get(parent) == sides.get(node) }
}

fn join(edit parents: List<Size>, link: Ends) {
  proved require is_forest(parents) and link.a < parents.size and link.b < parents.size
  claim is_forest(parents) and parents.size == old parents.size
  claim every sides: List<Size> {
    follows(sides, parents) == (follows(sides, old parents) and same_side(sides, link))
  }

  a = root(edit parents, link.a)
  b = root(edit parents, link.b)
  parents[max(a, b)] = min(a, b)
}

// This halves the way to the root as it goes, so that the next search is quicker.
fn root(edit parents: List<Size>, start: Size) -> Size {
  proved require is_forest(parents) and start < parents.size
  claim is_forest(parents) and parents.size == old parents.size
  claim result < parents.size and parents[result] == result
  claim every node, parent in old parents {
    if parent == node { parents[node] == node }
  }

  claim every sides: List<Size> { follows(sides, parents) == follows(sides, old parents) }
  claim every sides: List<Size> {
    if follows(sides, parents) { sides.get(result) == sides.get(start) }
  }

  var at = start
  while parents[at] != at {
    skip_parent(edit parents, at)
    at = parents[at]
  }

  at
}

// Points each node straight at its root.
fn flatten(edit parents: List<Size>) {
  proved require is_forest(parents)
  claim parents.size == old parents.size and follows(parents, parents)
  claim every sides: List<Size> { follows(sides, parents) == follows(sides, old parents) }

  for node in 0..parents.size {
    // A node's parent is done before it, so its grandparent is a root.
    invariant every done in 0..node { parents[parents[done]] == parents[done] }

    skip_parent(edit parents, node)
  }
}

fn skip_parent(edit parents: List<Size>, node: Size) {
  proved require is_forest(parents) and node < parents.size
  claim parents == (old parents).with_item_at(node, (old parents)[(old parents)[node]])
  claim every sides: List<Size> { follows(sides, parents) == follows(sides, old parents) }

  parents[node] = parents[parents[node]]
}
