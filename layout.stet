// How a forest's nodes and alternatives are stored, and how they're collected.

part of forest

// Unlike a Forest's, its nodes needn't be part of any tree, as when a filter is halfway done.
internal type Layout {
  nodes: List<Node>,

  // The alternatives of node n are those from `offsets[n]` up to `offsets[n + 1]`.
  offsets: List<Size>,
  packed: List<Alternative>,
}

fn Layout.alternatives(self, id: NodeId) -> [Alternative] {
  @packed[@offsets[Int(id)]..@offsets[Int(id) + 1]]
}

// Chooses an alternative for each node, so that following the choices never goes round a cycle. A
// node gets none if it's a token or has no finite tree.
fn Layout.finishing_alternatives(self) -> SideTable<NodeId, Size?> {
  var clauses = List<horn.Clause>()
  for id: NodeId, _ in @nodes {
    for Alternative { prefix, last, .. } in @alternatives(id) {
      clauses.push(horn.Clause {
        conclusion: u32(id),
        first: @premise(prefix),
        second: @premise(last),
      })
    }
  }

  SideTable { items: horn.solve(@nodes.size, clauses).map(reason => reason?.clause) }
}

// Returns a child's number, unless it's a token or absent, and so needs no tree of its own.
fn Layout.premise(self, child: NodeId?) -> u32? {
  id = try child
  if @nodes[id].kind is :token { none } else { u32(id) }
}

// Builds the layout of all that a root leads to. A node is named by a key, and equal keys share one
// node. While there's a `next_key`, add that node's alternatives, and then end it.
internal type Builder<K: Key + Copy + Owned> {
  keys: Set<K>,
  nodes: List<Node> = [],
  offsets: List<Size> = [0],
  packed: List<Alternative> = [],
}

internal fn Builder.new(root: K) -> Builder<K> { Builder { keys: Set.of([root]) } }

internal fn Builder.next_key(self) -> K? {
  if @nodes.size < @keys.size { copy @keys.key_at(@nodes.size) } else { none }
}

internal fn Builder.add(edit self, rule: u32, prefix: K?, last: K?) {
  @packed.push(Alternative {
    rule,
    prefix: id_of(edit @keys, prefix),
    last: id_of(edit @keys, last),
  })
}

fn id_of<K: Key + Copy + Owned>(edit keys: Set<K>, key: K?) -> NodeId? {
  NodeId(number_of(edit keys, try key))
}

internal fn Builder.end_node(edit self, node: Node) {
  @nodes.push(node)
  @offsets.push(@packed.size)
}

internal fn Builder.finish(take self) -> Layout {
  Builder { nodes, offsets, packed, .. } = take self
  Layout { nodes, offsets, packed }
}
