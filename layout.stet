// How a forest's nodes and alternatives are stored, and how they're collected.

part of forest

// Unlike a Forest's, its nodes needn't be part of any tree, as when a filter is halfway done.
internal type Layout {
  internal readonly nodes: List<Node>,

  // The alternatives of node n are those from `offsets[n]` up to `offsets[n + 1]`.
  offsets: List<Size>,
  packed: List<Alternative>,
}
  claim 0 < @nodes.size < 1 << 32, are_offsets(@offsets, @nodes.size, @packed.size)

fn Layout.alternatives(self, id: NodeId) -> [Alternative] {
  claim Int(id) < @nodes.size and result == @row(Int(id))

  @packed[@offsets[Int(id)]..@offsets[Int(id) + 1]]
}

// Returns where in `packed` a node's alternative is, given where it is among the node's own.
fn Layout.position(self, id: NodeId, at: Size) -> Size { @offsets[Int(id)] + at }

// Chooses the position of an alternative for each node, so that following the choices never goes
// round a cycle. A node gets none if it's a token or has no finite tree.
fn Layout.finishing_alternatives(self) -> SideTable<NodeId, Size?> {
  proved require @is_well_formed()
  claim marks_what_is_alive(self, result.items)

  var clauses = List<horn.Clause>()
  for id: NodeId, _ in @nodes {
    spec before = clauses
    for done, alternative in @alternatives(id) {
      invariant every clause: horn.Clause {
        clauses.has(clause)
          == (before.has(clause)
            or any at in 0..done { clause == clause_for(self, Int(id), @row(Int(id))[at]) })
      }

      clauses.push(horn.Clause {
        conclusion: u32(id),
        first: @premise(alternative.prefix),
        second: @premise(alternative.last),
      })
    }
  }

  reasons = horn.solve(@nodes.size, clauses)
  proof finds_what_is_alive(self, clauses, reasons)
  SideTable { items: reasons.map(reason => reason?.clause) }
}

// Returns a child's number, unless it's a token or absent, and so needs no tree of its own.
fn Layout.premise(self, child: NodeId?) -> u32? {
  claim result == premise_for(self, child)

  id = try child
  if @nodes[id].kind is :token { none } else { u32(id) }
}

// Builds the layout of all that a root leads to. A node is named by a key, and equal keys share one
// node. While there's a `next_key`, add that node's alternatives, and then end it.
internal type Builder<K: Key + Copy + Owned> {
  keys: Set<K>,
  nodes: List<Node> = [],
  offsets: List<Size> = [0],
  packed: List<Alternative> = [],

  // What it has been told of the nodes that have ended, and of the next.
  internal readonly rows: ProofOnly<List<Row<K>>> = proof_only([]),
  internal readonly ways: ProofOnly<List<Way<K>>> = proof_only([]),
}
  claim @keys.size > 0, @rows.size == @nodes.size <= @keys.size
  claim @nodes.size < @keys.size or @ways.size == 0
  claim are_offsets(@offsets, @nodes.size, @packed.size - @ways.size)
  claim every at, row in @rows {
    row.key == @keys.key_at(at)
      and row.node == @nodes[at]
      and @offsets[at + 1] == @offsets[at] + row.ways.size
  }
  claim every at, row in @rows { are_ways(@keys.keys(), @packed, @offsets[at], row.ways) }
  claim are_ways(@keys.keys(), @packed, @offsets[@nodes.size], @ways)
  claim every id in 1..@keys.size {
    is_mentioned(@packed, @offsets.get(id) else @packed.size, id)
  }

internal fn Builder.new(root: K) -> Builder<K> {
  claim result.root() == root, result.key() == root, result.rows.size == 0, result.ways.size == 0

  var keys = Set<K>()
  keys.add(root)
  Builder { keys }
}

internal fn Builder.next_key(self) -> K? {
  claim result == @key()

  if @nodes.size < @keys.size { copy @keys.key_at(@nodes.size) } else { none }
}

internal fn Builder.add(edit self, rule: u32, prefix: K?, last: K?) {
  require @nodes.size < @keys.size
  claim @is_at_same_node(old self), @ways == old @ways + [Way { rule, prefix, last }]

  alternative = Alternative {
    rule,
    prefix: id_of(edit @keys, prefix),
    last: id_of(edit @keys, last),
  }

  @packed.push(alternative)
  @ways = proof_only(@ways + [Way { rule, prefix, last }])
}

fn id_of<K: Key + Copy + Owned>(edit keys: Set<K>, key: K?) -> NodeId? {
  claim is_child(keys.keys(), result, key), (old keys).keys().is_prefix_of(keys.keys())
  claim keys.size == old keys.size
    or (keys.size == old keys.size + 1 and result is some(id) and Int(id) == old keys.size)

  NodeId(number_of(edit keys, try key))
}

internal fn Builder.end_node(edit self, node: Node) {
  require @nodes.size < @keys.size
  claim @root() == (old self).root(), @ways.size == 0
  claim (old self).key() is some(key) and @rows == old @rows + [Row { key, node, ways: old @ways }]

  @rows = proof_only(@rows + [Row { key: @keys.key_at(@nodes.size), node, ways: @ways }])
  @ways = proof_only([])
  @nodes.push(node)
  @offsets.push(@packed.size)
}

internal fn Builder.finish(take self) -> Layout {
  require @nodes.size == @keys.size
  claim result.is_drawn_from(@rows), result.is_connected(), @rows[0].key == @root()

  spec keys = @keys.keys()
  spec rows = @rows
  layout = Layout { nodes: take @nodes, offsets: take @offsets, packed: take @packed }
  proof is_drawn(layout, keys, rows)
  proof mentioned_are_connected(layout)
  layout
}

internal spec fn Builder.root(self) -> K { @keys.key_at(0) }
internal spec fn Builder.key(self) -> K? { @keys.keys().get(@nodes.size) }

internal spec fn Builder.is_at_same_node(self, earlier: Builder<K>) -> Bool {
  @root() == earlier.root() and @key() == earlier.key() and @rows == earlier.rows
}

// An alternative and a node, with keys in place of ids.
internal spec data Way<K: Key + Copy + Owned> { rule: u32, prefix: K?, last: K? }
internal spec data Row<K: Key + Copy + Owned> { key: K, node: Node, ways: List<Way<K>> }

// Whether it has a node for each row, and an alternative for each of that row's ways.
internal spec fn Layout.is_drawn_from<K: Key + Copy + Owned>(self, rows: [Row<K>]) -> Bool {
  @nodes.size == rows.size and every id, row in rows {
    @nodes[id] == row.node
      and @row(id).size == row.ways.size
      and every at, way in row.ways { is_way(keys_of(rows), @row(id)[at], way) }
  }
}

internal spec fn keys_of<K: Key + Copy + Owned>(rows: [Row<K>]) -> [K] { rows.map(row => row.key) }

internal spec fn is_way<K: Key + Copy + Owned>(
  keys: [K],
  alternative: Alternative,
  way: Way<K>,
) -> Bool {
  alternative.rule == way.rule
    and is_child(keys, alternative.prefix, way.prefix)
    and is_child(keys, alternative.last, way.last)
}

spec fn is_child<K: Key + Copy + Owned>(keys: [K], child: NodeId?, key: K?) -> Bool {
  id = child else return key is none
  Int(id) < keys.size and key == keys[Int(id)]
}

spec fn are_ways<K: Key + Copy + Owned>(
  keys: [K],
  packed: [Alternative],
  offset: Int,
  ways: [Way<K>],
) -> Bool {
  0 <= offset <= packed.size - ways.size
    and every at, way in ways { is_way(keys, packed[offset + at], way) }
}

spec fn is_mentioned(packed: [Alternative], limit: Int, id: Int) -> Bool {
  any at in 0..min(limit, packed.size) { packed[at].has_child(id) }
}

spec fn are_offsets(offsets: [Size], count: Int, total: Int) -> Bool {
  offsets.size == count + 1
    and count >= 0
    and offsets[0] == 0
    and offsets[count] == total
    and every later in 0..=count {
      every earlier in 0..later { offsets[earlier] <= offsets[later] }
    }
}
