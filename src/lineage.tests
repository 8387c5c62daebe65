import random

fn walk(parents: [Size?], above: Size?, edit visited: List<Int>) {
  for id, parent in parents {
    if parent != above { continue }
    walk(parents, id, edit visited)
    visited.push(id)
  }
}

// Each node's parent is one of the last `reach` nodes, so a short reach makes a deep tree.
test "nodes are in the order of a plain walk that visits children first" (seed: u32) {
  var rng = random.new(seed), lineage = Lineage(), parents = List<Size?>()
  reach = rng.between(1, 8)
  for id in 0..80 {
    parents.push(if rng.chance(0.03) { none } else { Size.of(id - rng.between(1, reach)) })
    lineage.add(parents[id])
  }

  var visited = List<Int>()
  walk(parents, none, edit visited)
  for i, first in visited {
    for j, second in visited { expect lineage.is_before(first, second) == (i < j) }
  }
}
