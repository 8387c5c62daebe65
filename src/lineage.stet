// Compares spans by their places in the tree. A chain of calls may be very long, with all of its
// timeouts due at one instant, so a comparison takes only about log(depth) steps.

// `jump` is a shortcut to an ancestor, as in Myers' skew-binary lists. How far up it goes depends
// only on the depth. A root's leads to itself.
type Node { parent: Size, jump: Size, depth: Size }

// A node's id is the number of nodes that were added before it.
pub type Lineage { nodes: List<Node> = [] }

pub fn Lineage.new() -> Lineage { Lineage {} }

pub fn Lineage.add(edit self, parent: Size?) {
  above = parent else return @nodes.push(Node { parent: @nodes.size, jump: @nodes.size, depth: 0 })
  near = @nodes[above]
  far = @nodes[near.jump]
  are_jumps_equal = near.depth - far.depth == far.depth - @nodes[far.jump].depth
  jump = if are_jumps_equal { far.jump } else { above }
  @nodes.push(Node { parent: above, jump, depth: near.depth + 1 })
}

// A node comes after all that's below it. Of two roots, or two children of one node, the older
// comes first, with all that's below it. So a node with one child makes no difference to the rest.
pub fn Lineage.is_before(self, first: Size, second: Size) -> Bool {
  depth = min(@nodes[first].depth, @nodes[second].depth)
  var left = @ancestor(first, depth), right = @ancestor(second, depth)
  if left == right { return @nodes[first].depth > @nodes[second].depth }

  loop {
    (a, b) = (@nodes[left], @nodes[right])
    if a.depth == 0 or a.parent == b.parent { return left < right }
    (left, right) = if a.jump == b.jump { (a.parent, b.parent) } else { (a.jump, b.jump) }
  }
}

fn Lineage.ancestor(self, of: Size, depth: Size) -> Size {
  var id = of
  while @nodes[id].depth > depth {
    node = @nodes[id]
    id = if @nodes[node.jump].depth >= depth { node.jump } else { node.parent }
  }

  id
}
